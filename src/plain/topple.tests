// Topples the dominoes that were laid. It knows nothing of paths: a domino strikes whatever stands
// in its way. Each tick updates only the dominoes that are in motion.
import ./domino { Domino }
import ./field { Field, Id }
import ./geometry { Heading }
import ./tipping { Motion }

// When a domino began to fall, and which way. One that was started by hand has no striker.
pub data Fall { tick: Int, heading: Heading, striker: Id? }

pub data Toppling {
  falls: List<Fall?>,  // by Id
  ticks: Int,
  most_in_motion: Int,
}

// Its neighbors aren't looked at again until its top has traveled as far as `next_gap`.
data Falling { id: Id, motion: Motion = Motion(), next_gap: Int = 0 }

pub fn topple(field: Field, is_laid: [Bool], starts: [Id], waits: Map<Id, Int>) -> Toppling {
  require is_laid.size == field.dominoes.size

  var falls = List<Fall?>.filled(is_laid.size, none), moving = List<Falling>()
  for id in starts {
    if not is_laid[id] { continue }
    wait = waits.get(id) else 0
    falls[id] = Fall { tick: wait, heading: field.dominoes[id].heading, striker: none }
    if wait == 0 { moving.push(Falling { id }) }
  }

  var tick = 0, most_in_motion = 0, near = List<Id>()
  held = waits.keys().filter(id => waits.get(id) != 0).sorted()
  while not moving.is_empty() or held.any(id => falls[id] is some(fall) and fall.tick > tick) {
    tick += 1
    moving_count = moving.size
    most_in_motion = max(most_in_motion, moving_count)
    for at in 0..moving_count {
      moving[at].motion.tick()
      falling = moving[at]
      if falling.motion.reach() < falling.next_gap { continue }

      near.clear()
      field.each_near(field.dominoes[falling.id].center, domino.strike_range, id => near.push(id))
      next_gap =
        strike(field.dominoes, is_laid, waits, falling, near, tick, edit falls, edit moving)
      moving[at].next_gap = next_gap
    }

    moving.retain(falling => not falling.motion.is_flat())
    for id in held {
      if falls[id]?.tick == tick { moving.push(Falling { id }) }
    }
  }

  Toppling { falls, ticks: tick, most_in_motion }
}

// Sets off each standing neighbor that the striker has reached, and returns the gap to the next.
fn strike(
  dominoes: [Domino],
  is_laid: [Bool],
  waits: Map<Id, Int>,
  striker: Falling,
  neighbors: [Id],
  tick: Int,
  edit falls: List<Fall?>,
  edit moving: List<Falling>,
) -> Int {
  fall = falls[striker.id] else panic("a domino in motion has a fall")
  pose = dominoes[striker.id].facing(fall.heading)
  timers = neighbors.filter(id => is_laid[id] and waits.has(id))
  gaps_to_timers = timers.filter_map(id => pose.gap_to(dominoes[id]))
  var next_gap = Int.max_value()
  for id in neighbors {
    if not is_laid[id] or falls[id] is not none { continue }
    gap = pose.gap_to(dominoes[id]) else continue
    if gaps_to_timers.any(nearer => nearer < gap) { continue }
    if gap > striker.motion.reach() {
      next_gap = min(next_gap, gap)
      continue
    }

    (wait, heading) = (waits.get(id) else 0, dominoes[id].fall_heading(pose.heading))
    falls[id] = Fall { tick: tick + wait, heading, striker: striker.id }
    if wait == 0 { moving.push(Falling { id }) }
  }

  next_gap
}
