// Splits the rule about clearance into one for each point of the floor: once a domino stands too
// near to it, the cart never comes there. That can be put together from parts of the moves.
part of moves

pub spec fn visits(moves: [Move], point: Point) -> Bool {
  opaque

  any move in moves { is_on_line(point, move.from, move.to) }
}

pub spec fn blocks(dominoes: Dominoes, moves: [Move], point: Point) -> Bool {
  opaque

  any move in moves {
    move.lays is some(id) and not are_apart(point, dominoes.piece(id).center)
  }
}

pub spec fn is_safe_at(dominoes: Dominoes, moves: [Move], point: Point) -> Bool {
  opaque

  every now, move in moves {
    every earlier in 0..=now {
      if moves[earlier].lays is some(id) and is_on_line(point, move.from, move.to) {
        are_apart(point, dominoes.piece(id).center)
      }
    }
  }
}

pub proof fn safe_at_each_point_is_enough(dominoes: Dominoes, moves: [Move]) {
  require every point: Point { is_safe_at(dominoes, moves, point) }
  claim keep_clear(dominoes, moves)
}

pub proof fn join_at(dominoes: Dominoes, first: [Move], then: [Move], point: Point) {
  claim visits(first + then, point) == (visits(first, point) or visits(then, point))
  claim blocks(dominoes, first + then, point)
    == (blocks(dominoes, first, point) or blocks(dominoes, then, point))
  claim is_safe_at(dominoes, first + then, point)
    == (is_safe_at(dominoes, first, point)
      and is_safe_at(dominoes, then, point)
      and not (blocks(dominoes, first, point) and visits(then, point)))
}

// Moves that stay away from a point, or that block nothing, are safe there.
pub proof fn harmless_at(dominoes: Dominoes, moves: [Move], point: Point) {
  claim is_safe_at(dominoes, moves, point)
    or (visits(moves, point) and blocks(dominoes, moves, point))
}

pub proof fn laying_at(dominoes: Dominoes, id: Int, stand: Point, point: Point) {
  claim visits(laying(id, stand), point) == is_on_line(point, stand, stand)
  claim blocks(dominoes, laying(id, stand), point)
    == not are_apart(point, dominoes.piece(id).center)
}

pub proof fn join_everywhere(dominoes: Dominoes, first: [Move], then: [Move]) {
  claim every point: Point {
    visits(first + then, point) == (visits(first, point) or visits(then, point))
      and blocks(dominoes, first + then, point)
        == (blocks(dominoes, first, point) or blocks(dominoes, then, point))
      and is_safe_at(dominoes, first + then, point)
        == (is_safe_at(dominoes, first, point)
          and is_safe_at(dominoes, then, point)
          and not (blocks(dominoes, first, point) and visits(then, point)))
  }
}
