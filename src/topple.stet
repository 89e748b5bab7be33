// Topples the dominoes that were laid. It knows nothing of paths: a domino strikes whatever stands
// in its way. Only the dominoes in motion take any work. Every fall is alike, so when one begins,
// the strikes that it will make are put down for the ticks that they're due at. A timer holds its
// domino for a while between the first strike and the fall.
part proofs/calendar

import bitset { BitSet }
import ./domino { Domino }
import ./dominoes { Dominoes, Id }
import ./falls { Fall, Falls }
import ./field { Field }
import ./geometry { is_within, opposite }
import ./tipping { ticks_to_cross, ticks_to_fall }

// It keeps what it was given, so that its claims can be about that.
pub type Toppling {
  pub readonly scene: Scene,
  pub readonly falls: Falls,
  pub readonly fallen_count: Int,
  pub readonly last_strike: Int,
  pub readonly most_in_motion: Int,
}
  claim all_have_causes(@scene, @falls)
  claim all_starts_fall(@scene, @falls) and none_is_spared(@scene, @falls)
  claim @fallen_count == count_of(@falls, @scene.field.dominoes.packed.size)

pub data Scene {
  field: Frozen<Field>,
  in_single_file: BitSet,
  laid: BitSet,
  starts: List<Id>,
  waits: Map<Id, Size>,  // for each timer's domino
}

pub inline fn Scene.wait_of(self, id: Id) -> Size { @waits.get(id) else 0 }

// Returns when the last domino lay flat.
pub fn Toppling.ticks(self) -> Int {
  if @fallen_count == 0 { 0 } else { @last_strike + ticks_to_fall }
}

// Returns the domino, facing the way that it falls.
pub inline fn pose(piece: Domino, is_backward: Bool) -> Domino {
  if is_backward { piece.facing(opposite(piece.heading)) } else { piece }
}

// Each domino that has fallen was laid. It fell the way that it was started or struck, and just
// its wait after that.
pub spec fn all_have_causes(scene: Scene, falls: Falls) -> Bool {
  every id: Id {
    if falls.of(id) is some(fall) {
      scene.has(id)
        and has_a_cause(scene, falls, id, fall.tick - scene.wait_of(id), fall.is_backward)
    }
  }
}

pub spec fn has_a_cause(scene: Scene, falls: Falls, id: Id, tick: Int, is_backward: Bool) -> Bool {
  tick == 0 and not is_backward and scene.starts.has(id) or any striker: Id {
    falls.of(striker) is some(earlier)
      and blow(scene.field.dominoes, striker, earlier.is_backward, id) is some(struck)
      and tick == earlier.tick + struck.delay
      and is_backward == struck.is_backward
      and not is_shielded(scene, striker, earlier.is_backward, id)
  }
}

// Each start that was laid falls as soon as it has waited.
pub spec fn all_starts_fall(scene: Scene, falls: Falls) -> Bool {
  every start in scene.starts {
    not scene.has(start) or is_set_off_by(scene, falls, start, 0)
  }
}

// Each laid domino that's struck has fallen by then, plus its wait, unless the striker passes it
// over.
pub spec fn none_is_spared(scene: Scene, falls: Falls) -> Bool {
  every striker: Id, target: Id {
    if falls.of(striker) is some(fall)
        and is_due(scene, striker, fall.is_backward, target) is some(delay) {
      is_set_off_by(scene, falls, target, fall.tick + delay)
    }
  }
}

// Returns how long after its own fall one domino has to have set off another, if it does.
// - It doesn't strike those that a timer shields.
// - It passes over those that are out of its range. That it can't reach them is only tested.
// - If it's in single file, it also passes over all but those that follow it. That's only tested
//   too.
pub spec fn is_due(scene: Scene, striker: Id, is_backward: Bool, target: Id) -> Int? {
  opaque

  claim if result is some(delay) { 1 <= delay <= ticks_to_fall and scene.has(target) }

  dominoes = scene.field.dominoes
  is_looked_at = if scene.in_single_file.has(striker) and not is_backward {
    striker < target and every id in striker + 1..=target { is_in_range(dominoes, striker, id) }
  } else {
    is_in_range(dominoes, striker, target)
  }

  if not (scene.has(target) and is_looked_at) { return none }
  if is_shielded(scene, striker, is_backward, target) { return none }
  blow(dominoes, striker, is_backward, target)?.delay
}

// A falling domino that reaches a timer's domino strikes nothing farther off.
pub spec fn is_shielded(scene: Scene, striker: Id, is_backward: Bool, target: Id) -> Bool {
  opaque

  any timer: Id { shields(scene, timer, striker, is_backward, target) }
}

spec fn shields(scene: Scene, timer: Id, striker: Id, is_backward: Bool, target: Id) -> Bool {
  dominoes = scene.field.dominoes
  scene.waits.has(timer)
    and scene.has(timer)
    and is_in_range(dominoes, striker, timer)
    and blow(dominoes, striker, is_backward, timer) is some(caught)
    and blow(dominoes, striker, is_backward, target) is some(struck)
    and caught.gap < struck.gap
}

spec fn is_in_range(dominoes: Dominoes, striker: Int, target: Int) -> Bool {
  is_within(dominoes.piece(target).center, dominoes.piece(striker).center, domino.strike_range)
}

pub spec data Blow { gap: Int, delay: Int, is_backward: Bool }

// Returns when and how a falling domino strikes another, by their geometry and the tipping model.
pub spec fn blow(dominoes: Dominoes, striker: Id, is_backward: Bool, target: Id) -> Blow? {
  opaque

  claim if result is some(struck) { 1 <= struck.delay <= ticks_to_fall }

  (falling, other) = (pose(dominoes.piece(striker), is_backward), dominoes.piece(target))
  gap = try falling.gap_to(other)
  Blow { gap, delay: ticks_to_cross(gap), is_backward: other.falls_backward(falling.heading) }
}

pub spec fn Scene.has(self, id: Id) -> Bool { id < @field.dominoes.packed.size and @laid.has(id) }

pub spec fn is_set_off_by(scene: Scene, falls: Falls, id: Id, tick: Int) -> Bool {
  falls.of(id) is some(fall) and fall.tick <= tick + scene.wait_of(id)
}

pub spec fn count_of(falls: Falls, size: Int) -> Int {
  range_list(0, size).count(id => falls.of(id) is not none)
}

data Strike { target: Id, is_backward: Bool }

// A strike that's due after a delay.
data Contact { delay: Int, strike: Strike }

// A strike that a timer holds until a tick.
data Hold { until: Size, strike: Strike }

fn ends_sooner(a: Hold, b: Hold) -> Bool {
  a.until < b.until or a.until == b.until and a.strike.target < b.strike.target
}

// The calendar has a list for each tick, and wraps around after longer than a fall takes.
const calendar_size = 128

type Calendar = List<List<Strike>>

pub simd fn topple(take scene: Scene) -> Toppling {
  claim identical(result.scene, old scene)

  var falls = Falls(scene.field.dominoes.count()), fallen_count = 0, last_strike = 0
  var calendar = List.filled(calendar_size, List<Strike>()), fell_at = [0; calendar_size]
  var due = List<Strike>(), contacts = List<Contact>(), holds = Heap<Hold>()
  var tick: Size = 0, in_motion = 0, most_in_motion = 0
  by_timers = near_timers(scene)
  calendar[0] = scene.starts.map(target => Strike { target, is_backward: false })
  while tick <= last_strike + ticks_to_fall or not holds.is_empty() {
    invariant due.is_empty() and calendar.size == calendar_size and 0 <= last_strike <= tick
    invariant is_sound(scene, falls, calendar, tick) and ends_by(calendar, tick, last_strike)
    invariant is_complete(scene, falls, calendar, [], holds.items(), tick)
    invariant are_waiting(scene, falls, holds.items(), tick) and is_heap(holds.items(), ends_sooner)
    invariant fallen_count == count_of(falls, scene.field.dominoes.packed.size)

    // While nothing is in motion, there's nothing to do until the next timer lets go.
    if tick > last_strike + ticks_to_fall and holds.peek() is some(next) {
      proof first_ends_soonest(holds.items())
      proof nothing_is_due(scene, falls, calendar, holds.items(), tick, last_strike, next.until)
      (tick, fell_at) = (next.until, [0; calendar_size])
    }

    // The strikes are in the order that their strikers fell, and the first on a target counts.
    swap(edit due, edit calendar[tick % calendar_size])
    var fell = 0
    for at, strike in due {
      invariant calendar.size == calendar_size and calendar[tick % calendar_size].is_empty()
      invariant is_sound(scene, falls, calendar, tick)
      invariant fell >= 0 and ends_by(calendar, tick, if fell > 0 { tick } else { last_strike })
      invariant is_complete(scene, falls, calendar, due[at..], holds.items(), tick)
      invariant are_waiting(scene, falls, holds.items(), tick)
        and is_heap(holds.items(), ends_sooner)
      invariant every each in due {
        has_a_cause(scene, falls, each.target, tick, each.is_backward)
      }

      invariant fallen_count == count_of(falls, scene.field.dominoes.packed.size)

      if falls.has(strike.target) or not scene.laid.has(strike.target) { continue }
      spec unstruck = falls
      spec booked = calendar
      spec held = holds.items()
      hold = Hold { until: tick + scene.wait_of(strike.target), strike }
      falls.set(strike.target, Fall { tick: hold.until, is_backward: strike.is_backward })
      fallen_count += 1
      proof one_more_set_off(scene, unstruck, falls, calendar, due[at..], held, hold, tick)
      if hold.until > tick {
        holds.push(hold, ends_sooner)
        proof same_holds(scene, falls, calendar, due[at + 1..], held + [hold], holds.items(), tick)
        continue
      }

      fell += 1
      find_contacts(scene, by_timers, falls, strike, edit contacts)
      book(edit calendar, tick, contacts)
      proof one_more_fall(scene, falls, booked, calendar, due[at + 1..], held, hold, contacts)
    }

    due.clear()
    while holds.peek()?.until == tick {
      invariant calendar.size == calendar_size and calendar[tick % calendar_size].is_empty()
      invariant is_sound(scene, falls, calendar, tick)
      invariant fell >= 0 and ends_by(calendar, tick, if fell > 0 { tick } else { last_strike })
      invariant is_complete(scene, falls, calendar, [], holds.items(), tick)
      invariant are_waiting(scene, falls, holds.items(), tick)
        and is_heap(holds.items(), ends_sooner)

      spec booked = calendar
      spec held = holds.items()
      hold = holds.pop(ends_sooner) else panic("it was just seen")
      proof same_holds(scene, falls, calendar, [], held, holds.items() + [hold], tick)
      fell += 1
      find_contacts(scene, by_timers, falls, hold.strike, edit contacts)
      book(edit calendar, tick, contacts)
      proof one_more_fall(scene, falls, booked, calendar, [], holds.items(), hold, contacts)
    }

    proof first_ends_soonest(holds.items())
    fell_at[tick % calendar_size] = fell
    in_motion += fell - fell_at[(tick + calendar_size - ticks_to_fall) % calendar_size]
    most_in_motion = max(most_in_motion, in_motion)
    if fell > 0 { last_strike = tick }
    tick += 1
  }

  Toppling { scene, falls, fallen_count, last_strike, most_in_motion }
}

inline fn book(edit calendar: Calendar, tick: Size, contacts: [Contact]) {
  proved require calendar.size == calendar_size
    and every contact in contacts { 1 <= contact.delay <= ticks_to_fall }
  claim adds(old calendar, calendar, tick, contacts)

  for contact in contacts {
    calendar[(tick + contact.delay) % calendar_size].push(contact.strike)
  }
}

// Lists the strikes of a domino that has just begun to fall.
inline fn find_contacts(
  scene: Scene,
  by_timers: BitSet,
  falls: Falls,
  striker: Strike,
  edit contacts: List<Contact>,
) {
  proved require has_all_near_timers(scene, by_timers)
  claim striker.target < scene.field.dominoes.packed.size
  claim are_real(scene.field.dominoes, striker, contacts)
    and are_unshielded(scene, striker, contacts)
  claim every target: Id {
    if is_due(scene, striker.target, striker.is_backward, target) is some(delay)
        and falls.of(target) is none {
      has_contact(contacts, target, delay)
    }
  }

  is_found = not striker.is_backward
    and scene.in_single_file.has(striker.target)
    and find_contacts_ahead(scene.field.dominoes, striker, edit contacts)
  if not is_found {
    find_contacts_around(scene.field, falls, striker, edit contacts)
  }

  if by_timers.has(striker.target) {
    contacts.retain(contact => not is_past_a_timer(scene, striker, contact.strike.target))
  }
}

// Lists the strikes of a domino in single file that falls forward. Returns false if their order
// isn't settled by their delays.
inline fn find_contacts_ahead(
  dominoes: Dominoes,
  striker: Strike,
  edit contacts: List<Contact>,
) -> Bool {
  proved require not striker.is_backward
  claim striker.target < dominoes.packed.size and are_real(dominoes, striker, contacts)
  claim every target: Id {
    if result
        and striker.target < target < dominoes.packed.size
        and (every id in striker.target + 1..=target {
          is_in_range(dominoes, striker.target, id)
        }) {
      covers(dominoes, striker, contacts, target)
    }
  }

  piece = dominoes.at(striker.target)
  contacts.clear()
  var latest = 0
  for id in Int(striker.target) + 1..dominoes.count() {
    invariant every done: Id {
      if striker.target < done < id { covers(dominoes, striker, contacts, done) }
    }

    other = dominoes.at(id)
    if other.center.squared_distance(piece.center) >= domino.strike_range * domino.strike_range {
      break
    }

    proof unfold blow(dominoes, striker.target, false, u32(id))
    contact = contact_of(piece, u32(id), other) else continue
    if replace(edit latest, contact.delay) >= contact.delay { return false }
    contacts.push(contact)
  }

  true
}

// Lists the strikes of any domino, in the order of their targets' ranks.
simd fn find_contacts_around(
  field: Field,
  falls: Falls,
  striker: Strike,
  edit contacts: List<Contact>,
) {
  claim striker.target < field.dominoes.packed.size and are_real(field.dominoes, striker, contacts)
  claim every target: Id {
    if target < field.dominoes.packed.size
        and is_in_range(field.dominoes, striker.target, target)
        and falls.of(target) is none {
      covers(field.dominoes, striker, contacts, target)
    }
  }

  piece = pose(field.dominoes.at(striker.target), striker.is_backward)
  contacts.clear()
  near = field.near(piece.center, domino.strike_range)
  for at, id in near {
    invariant are_real(field.dominoes, striker, contacts)
    invariant every done in near[..at] {
      falls.of(done) is not none or covers(field.dominoes, striker, contacts, done)
    }

    if falls.has(id) { continue }
    proof unfold blow(field.dominoes, striker.target, striker.is_backward, id)
    if contact_of(piece, id, field.dominoes.at(id)) is some(contact) { contacts.push(contact) }
  }

  contacts.sort_by(contact => field.rank(contact.strike.target))
}

// Returns the dominoes that have a timer's domino in range.
fn near_timers(scene: Scene) -> BitSet {
  claim has_all_near_timers(scene, result)

  var found = BitSet.new()
  timers = scene.waits.keys()
  for at, timer in timers {
    invariant every done in timers[..at] { has_all_near(scene.field.dominoes, done, found) }

    near = scene.field.near(scene.field.dominoes.center(timer), domino.strike_range)
    spec before = found
    for count, id in near {
      invariant (every done in near[..count] { found.has(done) }) and every other: Int {
        if before.has(other) { found.has(other) }
      }

      found.add(id)
    }

    prove every id: Id {
      is_in_range(scene.field.dominoes, id, timer) == is_in_range(scene.field.dominoes, timer, id)
    }
  }

  found
}

// A timer shields those beyond it even once it has let go, or a short wait could be overtaken.
fn is_past_a_timer(scene: Scene, striker: Strike, target: Id) -> Bool {
  claim result == is_shielded(scene, striker.target, striker.is_backward, target)

  dominoes = scene.field.dominoes
  near = scene.field.near(dominoes.center(striker.target), domino.strike_range)
  for at, id in near {
    invariant every done in near[..at] {
      not shields(scene, done, striker.target, striker.is_backward, target)
    }

    if scene.waits.has(id) and scene.laid.has(id) and is_nearer(dominoes, striker, id, target) {
      return true
    }
  }

  false
}

// Says whether a falling domino would reach two others, and one before the other.
fn is_nearer(dominoes: Dominoes, striker: Strike, one: Id, other: Id) -> Bool {
  claim result
    == (blow(dominoes, striker.target, striker.is_backward, one) is some(first)
      and blow(dominoes, striker.target, striker.is_backward, other) is some(second)
      and first.gap < second.gap)

  piece = pose(dominoes.at(striker.target), striker.is_backward)
  piece.gap_to(dominoes.at(one)) is some(near)
    and piece.gap_to(dominoes.at(other)) is some(far)
    and near < far
}

inline fn contact_of(falling: Domino, target: Id, other: Domino) -> Contact? {
  gap = try falling.gap_to(other)
  is_backward = other.falls_backward(falling.heading)
  Contact { delay: ticks_to_cross(gap), strike: Strike { target, is_backward } }
}
