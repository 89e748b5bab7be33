// Shows that the field's index leads to every domino.
part of field

spec fn Cluster.has(self, id: Int) -> Bool { @first <= id < @first + @count }

spec fn square_with(x: Int, y: Int) -> Place {
  Place {
    x: (x.floor_div(cell_size) + square_shift) >> tile_bits,
    y: (y.floor_div(cell_size) + square_shift) >> tile_bits,
  }
}

spec fn home_of(dominoes: Dominoes, id: Int) -> Place {
  square_with(dominoes.piece(id).center.x, dominoes.piece(id).center.y)
}

spec fn slot_for(square: Place, slot_count: Int) -> Int {
  opaque

  (square.x + square.y * 0x9e37_79b1) & (slot_count - 1)
}

// Says whether a point is within `slack` of the box between two others.
spec fn is_by(point: Point, start: Point, finish: Point, slack: Int) -> Bool {
  min(start.x, finish.x) - slack <= point.x <= max(start.x, finish.x) + slack
    and min(start.y, finish.y) - slack <= point.y <= max(start.y, finish.y) + slack
}

spec fn is_tight(dominoes: Dominoes, first: Int, count: Int, slack: Int) -> Bool {
  (start, finish) = (dominoes.piece(first).center, dominoes.piece(first + count - 1).center)
  every id in first..first + count {
    home_of(dominoes, id) == home_of(dominoes, first)
      and is_by(dominoes.piece(id).center, start, finish, slack)
  }
}

spec fn are_clusters_of(dominoes: Dominoes, clusters: [Cluster], from: Int, to: Int) -> Bool {
  (every cluster in clusters {
    is_tight(dominoes, cluster.first, cluster.count, cluster.slack)
  })
    and every id in from..to {
      any cluster in clusters { cluster.has(id) }
    }
}

// Says whether the chain from one cluster on comes to another. Each leads to an earlier one.
spec fn leads_to(clusters: [Cluster], from: Int, to: Int) -> Bool {
  decreases from

  cluster = clusters.get(from) else return false
  from != end_of_chain
    and (from == to or cluster.next < from and leads_to(clusters, cluster.next, to))
}

spec fn is_indexed(dominoes: Dominoes, clusters: [Cluster], slots: [u32], at: Int) -> Bool {
  clusters.get(at) is some(cluster)
    and slots.get(slot_for(home_of(dominoes, cluster.first), slots.size)) is some(head)
    and leads_to(clusters, head, at)
}

// A point that's within `aside` of the line from 0,0 to dx,dy, and within `past` of its ends, is
// within `slack` of its box. The first two are multiplied by the line's length.
proof fn strays_no_farther(
  x: Int,
  y: Int,
  dx: Int,
  dy: Int,
  aside: Int,
  past: Int,
  root: Int,
  slack: Int,
) {
  spec squared = dx * dx + dy * dy
  spec along = x * dx + y * dy
  spec across = x * dy - y * dx

  require root > 0, root * root <= squared < (root + 1) * (root + 1)
  require past >= 0, across.abs() <= aside, -past <= along <= squared + past
  require slack >= 0, aside + past <= slack * root

  claim min(dx, 0) - slack <= x <= max(dx, 0) + slack

  product_is_within(across, aside, dy, root)
  inside = along.clamp(0, squared)
  product_is_within(along - inside, past, dx, root)
  mul_monotonic(root * root, squared, slack)
}

proof fn product_is_within(a: Int, a_limit: Int, b: Int, b_limit: Int) {
  require a.abs() <= a_limit, b.abs() <= b_limit
  claim -(a_limit * b_limit) <= a * b <= a_limit * b_limit
}

spec fn lists(found: [Id], id: Int) -> Bool {
  any listed in found { listed == id }
}

spec fn Field.is_wanted(self, id: Int, point: Point, range: Int) -> Bool {
  is_within(@dominoes.piece(id).center, point, range)
}

spec fn Field.has_wanted(self, cluster: Cluster, point: Point, range: Int, found: [Id]) -> Bool {
  every id in Int(cluster.first)..cluster.first + cluster.count {
    if @is_wanted(id, point, range) { lists(found, id) }
  }
}

spec fn Field.are_wanted(self, ids: [Id], point: Point, range: Int) -> Bool {
  every id in ids { id < @dominoes.packed.size and @is_wanted(id, point, range) }
}
