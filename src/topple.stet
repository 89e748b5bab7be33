// Topples the dominoes that were laid. It knows nothing of paths: a domino strikes whatever stands
// in its way. Each tick updates only the dominoes that are in motion.
import ./domino { Domino }
import ./field { Field, Id }
import ./geometry { Heading }
import ./tipping { Motion }

// When a domino began to fall, and which way. One that was started by hand has no striker.
pub data Fall { tick: Int, heading: Heading, striker: Id? }

pub data Toppling {
  falls: List<Fall?>,  // by Id
  ticks: Int,
  most_in_motion: Int,
}

// Its neighbors aren't looked at again until its top has traveled as far as `next_gap`.
data Falling { id: Id, motion: Motion = Motion(), next_gap: Int = 0 }

// Each domino that has fallen was laid, and was either started or struck.
pub spec fn all_have_causes(
  dominoes: [Domino],
  is_laid: [Bool],
  starts: [Id],
  falls: [Fall?],
) -> Bool {
  falls.size == dominoes.size and is_laid.size == dominoes.size and every id, entry in falls {
    if entry is some(fall) {
      is_laid[id]
        and if fall.striker is some(striker) {
          striker < falls.size
            and falls[striker] is some(earlier)
            and earlier.tick < fall.tick
            and dominoes[striker].facing(earlier.heading).gap_to(dominoes[id]) is not none
        } else {
          fall.tick == 0 and any start in starts { start == id }
        }
    }
  }
}

spec fn all_fell_by(moving: [Falling], falls: [Fall?], tick: Int) -> Bool {
  every falling in moving {
    falling.id < falls.size and falls[falling.id] is some(fall) and fall.tick <= tick
  }
}

spec fn only_adds(before: [Fall?], after: [Fall?]) -> Bool {
  before.size == after.size and every id, fall in before { fall is none or after[id] == fall }
}

pub fn topple(field: Field, is_laid: [Bool], starts: [Id]) -> Toppling {
  require is_laid.size == field.dominoes.size
  claim all_have_causes(field.dominoes, is_laid, starts, result.falls)

  var falls = List<Fall?>.filled(is_laid.size, none), moving = List<Falling>()
  for id in starts {
    invariant every entry in falls { entry?.striker is none }

    if not is_laid[id] { continue }
    falls[id] = Fall { tick: 0, heading: field.dominoes[id].heading, striker: none }
    moving.push(Falling { id })
  }

  var tick = 0, most_in_motion = 0, near = List<Id>()
  while not moving.is_empty() {
    invariant all_fell_by(moving, falls, tick)

    tick += 1
    moving_count = moving.size
    most_in_motion = max(most_in_motion, moving_count)
    for at in 0..moving_count {
      invariant all_fell_by(moving, falls, tick)
      invariant moving_count <= moving.size and all_fell_by(moving[..moving_count], falls, tick - 1)

      moving[at].motion.tick()
      falling = moving[at]
      if falling.motion.reach() < falling.next_gap { continue }

      near.clear()
      field.each_near(field.dominoes[falling.id].center, domino.strike_range, id => near.push(id))
      next_gap = strike(
        field.dominoes,
        is_laid,
        falling,
        near,
        tick,
        edit falls,
        edit moving,
        proof_only(starts),
      )
      moving[at].next_gap = next_gap
    }

    moving.retain(falling => not falling.motion.is_flat())
  }

  Toppling { falls, ticks: tick, most_in_motion }
}

// Sets off each standing neighbor that the striker has reached, and returns the gap to the next.
fn strike(
  dominoes: [Domino],
  is_laid: [Bool],
  striker: Falling,
  neighbors: [Id],
  tick: Int,
  edit falls: List<Fall?>,
  edit moving: List<Falling>,
  starts: ProofOnly<[Id]>,
) -> Int {
  proved require all_have_causes(dominoes, is_laid, starts, falls)
  proved require all_fell_by([striker], falls, tick - 1) and all_fell_by(moving, falls, tick)
  claim all_have_causes(dominoes, is_laid, starts, falls) and all_fell_by(moving, falls, tick)
  claim only_adds(old falls, falls) and moving.starts_with(old moving)

  fall = falls[striker.id] else panic("a domino in motion has a fall")
  pose = dominoes[striker.id].facing(fall.heading)
  var next_gap = Int.max_value()
  for id in neighbors {
    invariant only_adds(old falls, falls) and moving.starts_with(old moving)

    if not is_laid[id] or falls[id] is not none { continue }
    gap = pose.gap_to(dominoes[id]) else continue
    if gap > striker.motion.reach() {
      next_gap = min(next_gap, gap)
      continue
    }

    falls[id] = Fall { tick, heading: dominoes[id].fall_heading(pose.heading), striker: striker.id }
    moving.push(Falling { id })
  }

  next_gap
}
