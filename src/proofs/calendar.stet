// Shows that the calendar has every strike that's still to come, and no others.
part of topple

spec fn is_booked(calendar: [List<Strike>], tick: Int, strike: Strike) -> Bool {
  calendar.get(tick.floor_mod(calendar_size)) is some(strikes) and strikes.has(strike)
}

spec fn has_strike_on(calendar: [List<Strike>], tick: Int, target: Id) -> Bool {
  is_booked(calendar, tick, Strike { target, is_backward: false })
    or is_booked(calendar, tick, Strike { target, is_backward: true })
}

// All that has fallen, and all that's booked, has a cause.
spec fn is_sound(scene: Scene, falls: Falls, calendar: [List<Strike>], now: Int) -> Bool {
  all_have_causes(scene, falls) and every tick in now..now + calendar_size {
    every strike: Strike {
      if is_booked(calendar, tick, strike) {
        has_a_cause(scene, falls, strike.target, tick, strike.is_backward)
      }
    }
  }
}

// A domino that has to fall by a tick has fallen, or a strike on it is due now or booked for then.
spec fn is_in_hand(
  scene: Scene,
  falls: Falls,
  calendar: [List<Strike>],
  due: [Strike],
  now: Int,
  target: Id,
  tick: Int,
) -> Bool {
  is_set_off_by(scene, falls, target, tick)
    or tick == now and due.any(strike => strike.target == target)
    or now <= tick < now + calendar_size and has_strike_on(calendar, tick, target)
}

spec fn is_complete(
  scene: Scene,
  falls: Falls,
  calendar: [List<Strike>],
  due: [Strike],
  now: Int,
) -> Bool {
  (every start in scene.starts {
    not scene.has(start) or is_in_hand(scene, falls, calendar, due, now, start, 0)
  })
    and every striker: Id, target: Id {
      if falls.of(striker) is some(fall)
          and is_due(scene, striker, fall.is_backward, target) is some(delay) {
        is_in_hand(scene, falls, calendar, due, now, target, fall.tick + delay)
      }
    }
}

spec fn adds(before: [List<Strike>], after: [List<Strike>], now: Int, contacts: [Contact]) -> Bool {
  after.size == calendar_size
    and before.size == calendar_size
    and after[now.floor_mod(calendar_size)] == before[now.floor_mod(calendar_size)]
    and every tick in now..now + calendar_size {
      every strike: Strike {
        is_booked(after, tick, strike)
          == (is_booked(before, tick, strike)
            or any contact in contacts { contact.strike == strike and now + contact.delay == tick })
      }
    }
}

spec fn are_real(dominoes: Dominoes, striker: Strike, contacts: [Contact]) -> Bool {
  every contact in contacts {
    blow(dominoes, striker.target, striker.is_backward, contact.strike.target) is some(struck)
      and struck.delay == contact.delay
      and struck.is_backward == contact.strike.is_backward
  }
}

spec fn has_contact(contacts: [Contact], target: Id, delay: Int) -> Bool {
  any contact in contacts { contact.strike.target == target and contact.delay == delay }
}

spec fn covers(dominoes: Dominoes, striker: Strike, contacts: [Contact], target: Id) -> Bool {
  if blow(dominoes, striker.target, striker.is_backward, target) is some(struck) {
    has_contact(contacts, target, struck.delay)
  }
}

// The first of the strikes that are due has felled its target, whose own strikes have been booked.
proof fn one_more_fall(
  scene: Scene,
  unstruck: Falls,
  falls: Falls,
  booked: [List<Strike>],
  calendar: [List<Strike>],
  due: [Strike],
  contacts: [Contact],
  now: Size,
) {
  require due.size > 0

  spec strike = due[0]
  spec size = scene.field.dominoes.packed.size

  require scene.has(strike.target), unstruck.of(strike.target) is none
  require falls.of(strike.target) == Fall { tick: now, is_backward: strike.is_backward }
  require every other: Int {
    other == strike.target or falls.of(other) == unstruck.of(other)
  }

  require every id: Id {
    if unstruck.of(id) is some(fall) { fall.tick <= now }
  }

  require has_a_cause(scene, unstruck, strike.target, now, strike.is_backward)
  require is_sound(scene, unstruck, booked, now), is_complete(scene, unstruck, booked, due, now)
  require adds(booked, calendar, now, contacts), are_real(scene.field.dominoes, strike, contacts)
  require every target: Id {
    if is_due(scene, strike.target, strike.is_backward, target) is some(delay)
        and falls.of(target) is none {
      has_contact(contacts, target, delay)
    }
  }

  claim is_sound(scene, falls, calendar, now)
  claim is_complete(scene, falls, calendar, due[1..], now)
  claim every id: Id, is_backward: Bool {
    if has_a_cause(scene, unstruck, id, now, is_backward) {
      has_a_cause(scene, falls, id, now, is_backward)
    }
  }

  claim count_of(falls, size) == count_of(unstruck, size) + 1

  count_differs_at(
    range_list(0, size),
    strike.target,
    id => falls.of(id) is not none,
    id => unstruck.of(id) is not none,
  )
}
