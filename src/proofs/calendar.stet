// Shows that the calendar has every strike that's still to come, and no others.
part of topple

spec fn is_booked(calendar: [List<Strike>], tick: Int, strike: Strike) -> Bool {
  calendar.get(tick.floor_mod(calendar_size)) is some(strikes) and strikes.has(strike)
}

spec fn has_strike_on(calendar: [List<Strike>], tick: Int, target: Id) -> Bool {
  is_booked(calendar, tick, Strike { target, is_backward: false })
    or is_booked(calendar, tick, Strike { target, is_backward: true })
}

// All that has fallen, and all that's booked, has a cause.
spec fn is_sound(scene: Scene, falls: Falls, calendar: [List<Strike>], now: Int) -> Bool {
  all_have_causes(scene, falls) and every tick in now..now + calendar_size {
    every strike: Strike {
      if is_booked(calendar, tick, strike) {
        has_a_cause(scene, falls, strike.target, tick, strike.is_backward)
      }
    }
  }
}

// Nothing is booked for longer than a fall takes after the last one began.
spec fn ends_by(calendar: [List<Strike>], now: Int, last_strike: Int) -> Bool {
  every tick in now..now + calendar_size {
    every strike: Strike {
      if is_booked(calendar, tick, strike) { tick <= last_strike + ticks_to_fall }
    }
  }
}

// Each domino with a fall has been set off by now, and those that are held fall when they're let
// go.
spec fn are_waiting(scene: Scene, falls: Falls, holds: [Hold], now: Int) -> Bool {
  (every id: Id { falls.of(id) is none or is_set_off_by(scene, falls, id, now) })
    and every hold in holds {
      hold.until >= now
        and falls.of(hold.strike.target)
          == Fall { tick: hold.until, is_backward: hold.strike.is_backward }
    }
}

spec fn is_held(holds: [Hold], id: Id) -> Bool {
  any hold in holds { hold.strike.target == id }
}

// A domino that has to be set off by a tick has been, or a strike on it is due now or booked for
// then.
spec fn is_in_hand(
  scene: Scene,
  falls: Falls,
  calendar: [List<Strike>],
  due: [Strike],
  now: Int,
  target: Id,
  tick: Int,
) -> Bool {
  is_set_off_by(scene, falls, target, tick)
    or tick == now and due.any(strike => strike.target == target)
    or now <= tick < now + calendar_size and has_strike_on(calendar, tick, target)
}

spec fn is_complete(
  scene: Scene,
  falls: Falls,
  calendar: [List<Strike>],
  due: [Strike],
  holds: [Hold],
  now: Int,
) -> Bool {
  (every start in scene.starts {
    not scene.has(start) or is_in_hand(scene, falls, calendar, due, now, start, 0)
  })
    and every striker: Id, target: Id {
      if falls.of(striker) is some(fall)
          and is_due(scene, striker, fall.is_backward, target) is some(delay) {
        is_held(holds, striker)
          or is_in_hand(scene, falls, calendar, due, now, target, fall.tick + delay)
      }
    }
}

spec fn adds(before: [List<Strike>], after: [List<Strike>], now: Int, contacts: [Contact]) -> Bool {
  after.size == calendar_size
    and before.size == calendar_size
    and after[now.floor_mod(calendar_size)] == before[now.floor_mod(calendar_size)]
    and every tick in now..now + calendar_size {
      every strike: Strike {
        is_booked(after, tick, strike)
          == (is_booked(before, tick, strike)
            or any contact in contacts { contact.strike == strike and now + contact.delay == tick })
      }
    }
}

spec fn are_real(dominoes: Dominoes, striker: Strike, contacts: [Contact]) -> Bool {
  every contact in contacts {
    blow(dominoes, striker.target, striker.is_backward, contact.strike.target) is some(struck)
      and struck.delay == contact.delay
      and struck.is_backward == contact.strike.is_backward
  }
}

spec fn are_unshielded(scene: Scene, striker: Strike, contacts: [Contact]) -> Bool {
  every contact in contacts {
    not is_shielded(scene, striker.target, striker.is_backward, contact.strike.target)
  }
}

spec fn has_all_near_timers(scene: Scene, found: BitSet) -> Bool {
  every timer: Id {
    if scene.waits.has(timer) { has_all_near(scene.field.dominoes, timer, found) }
  }
}

spec fn has_all_near(dominoes: Dominoes, timer: Id, found: BitSet) -> Bool {
  every id: Id {
    if id < dominoes.packed.size and is_in_range(dominoes, id, timer) { found.has(id) }
  }
}

spec fn has_contact(contacts: [Contact], target: Id, delay: Int) -> Bool {
  any contact in contacts { contact.strike.target == target and contact.delay == delay }
}

spec fn covers(dominoes: Dominoes, striker: Strike, contacts: [Contact], target: Id) -> Bool {
  if blow(dominoes, striker.target, striker.is_backward, target) is some(struck) {
    has_contact(contacts, target, struck.delay)
  }
}

// The first of the strikes that are due has set off its target, which is held for its wait, if any.
proof fn one_more_set_off(
  scene: Scene,
  unstruck: Falls,
  falls: Falls,
  calendar: [List<Strike>],
  due: [Strike],
  holds: [Hold],
  hold: Hold,
  now: Size,
) {
  spec strike = hold.strike
  spec size = scene.field.dominoes.packed.size

  require due.size > 0, due[0] == strike, hold.until == now + scene.wait_of(strike.target)
  require scene.has(strike.target), unstruck.of(strike.target) is none
  require falls.of(strike.target) == Fall { tick: hold.until, is_backward: strike.is_backward }
  require every other: Int {
    other == strike.target or falls.of(other) == unstruck.of(other)
  }

  require has_a_cause(scene, unstruck, strike.target, now, strike.is_backward)
  require is_sound(scene, unstruck, calendar, now), are_waiting(scene, unstruck, holds, now)
  require is_complete(scene, unstruck, calendar, due, holds, now)

  claim is_sound(scene, falls, calendar, now)
  claim are_waiting(scene, falls, holds + [hold], now)
  claim is_complete(scene, falls, calendar, due[1..], holds + [hold], now)
  claim every id: Id, is_backward: Bool {
    if has_a_cause(scene, unstruck, id, now, is_backward) {
      has_a_cause(scene, falls, id, now, is_backward)
    }
  }

  claim count_of(falls, size) == count_of(unstruck, size) + 1

  count_differs_at(
    range_list(0, size),
    strike.target,
    id => falls.of(id) is not none,
    id => unstruck.of(id) is not none,
  )
}

// A domino has been let go, and its own strikes have been booked.
proof fn one_more_fall(
  scene: Scene,
  falls: Falls,
  booked: [List<Strike>],
  calendar: [List<Strike>],
  due: [Strike],
  holds: [Hold],
  hold: Hold,
  contacts: [Contact],
) {
  spec strike = hold.strike
  spec now = hold.until

  require is_sound(scene, falls, booked, now), are_waiting(scene, falls, holds + [hold], now)
  require is_complete(scene, falls, booked, due, holds + [hold], now)
  require ends_by(booked, now, now), adds(booked, calendar, now, contacts)
  require are_real(scene.field.dominoes, strike, contacts), are_unshielded(scene, strike, contacts)
  require every target: Id {
    if is_due(scene, strike.target, strike.is_backward, target) is some(delay)
        and falls.of(target) is none {
      has_contact(contacts, target, delay)
    }
  }

  claim is_sound(scene, falls, calendar, now)
  claim ends_by(calendar, now, now)
  claim are_waiting(scene, falls, holds, now)
  claim is_complete(scene, falls, calendar, due, holds, now)
}

// The order of the holds makes no difference.
proof fn same_holds(
  scene: Scene,
  falls: Falls,
  calendar: [List<Strike>],
  due: [Strike],
  before: [Hold],
  after: [Hold],
  now: Int,
) {
  require is_permutation(after, before), are_waiting(scene, falls, before, now)
  require is_complete(scene, falls, calendar, due, before, now)
  claim are_waiting(scene, falls, after, now)
  claim is_complete(scene, falls, calendar, due, after, now)
}

proof fn first_ends_soonest(holds: [Hold]) {
  require is_heap(holds, ends_sooner)
  claim every hold in holds { holds[0].until <= hold.until }
}

// Once the last fall is over, the calendar is empty, and time can skip to when a hold ends.
proof fn nothing_is_due(
  scene: Scene,
  falls: Falls,
  calendar: [List<Strike>],
  holds: [Hold],
  now: Size,
  last_strike: Int,
  later: Size,
) {
  require calendar.size == calendar_size, last_strike + ticks_to_fall < now <= later
  require is_sound(scene, falls, calendar, now), ends_by(calendar, now, last_strike)
  require is_complete(scene, falls, calendar, [], holds, now), are_waiting(scene, falls, holds, now)
  require every hold in holds { later <= hold.until }
  claim is_sound(scene, falls, calendar, later)
  claim ends_by(calendar, later, last_strike)
  claim is_complete(scene, falls, calendar, [], holds, later)
  claim are_waiting(scene, falls, holds, later)

  prove every tick: Int, strike: Strike { not is_booked(calendar, tick, strike) } by {
    same_slot = now + (tick - now).floor_mod(calendar_size)
    prove not is_booked(calendar, same_slot, strike)
  }
}
