// Topples the dominoes that were laid. It knows nothing of paths: a domino strikes whatever stands
// in its way. Only the dominoes in motion take any work. Every fall is alike, so when one begins,
// the strikes that it will make are put down for the ticks that they're due at.
import bitset { BitSet }
import ./domino { Domino }
import ./dominoes { Dominoes, Id }
import ./falls { Fall, Falls }
import ./field { Field }
import ./geometry { opposite }
import ./tipping { ticks_to_cross, ticks_to_fall }

pub data Toppling {
  falls: Falls,
  fallen_count: Int = 0,
  last_strike: Int = 0,
  most_in_motion: Int = 0,
}

// Returns when the last domino lay flat.
pub fn Toppling.ticks(self) -> Int {
  if @fallen_count == 0 { 0 } else { @last_strike + ticks_to_fall }
}

// Returns the domino, facing the way that it falls.
pub inline fn pose(piece: Domino, is_backward: Bool) -> Domino {
  if is_backward { piece.facing(opposite(piece.heading)) } else { piece }
}

// Each domino that has fallen was laid, and was either started or struck.
pub spec fn all_have_causes(dominoes: Dominoes, laid: BitSet, starts: [Id], falls: Falls) -> Bool {
  every id in 0..dominoes.count() {
    if falls.get(u32(id)) is some(fall) {
      laid.has(id)
        and (fall.tick == 0 and starts.has(u32(id)) or any striker in 0..dominoes.count() {
          falls.get(u32(striker)) is some(earlier)
            and earlier.tick < fall.tick
            and pose(dominoes.at(striker), earlier.is_backward).gap_to(dominoes.at(id)) is not none
        })
    }
  }
}

data Strike { target: Id, is_backward: Bool }

// A strike that's due after a delay.
data Contact { delay: Int, strike: Strike }

// The calendar has a list for each tick, and wraps around after longer than a fall takes.
const calendar_size = 128

pub simd fn topple(field: Field, in_single_file: BitSet, laid: BitSet, starts: [Id]) -> Toppling {
  tested claim all_have_causes(field.dominoes, laid, starts, result.falls)

  var toppling = Toppling { falls: Falls(field.dominoes.count()) }
  var calendar = List.filled(calendar_size, List<Strike>()), fell_at = [0; calendar_size]
  var due = List<Strike>(), contacts = List<Contact>(), tick = 0, in_motion = 0
  calendar[0] = starts.map(target => Strike { target, is_backward: false })
  while tick == 0 or in_motion > 0 {
    // The strikes are in the order that their strikers fell, and the first on a target counts.
    swap(edit due, edit calendar[tick % calendar_size])
    var fell = 0
    for strike in due {
      if toppling.falls.has(strike.target) or not laid.has(strike.target) { continue }
      toppling.falls.set(strike.target, Fall { tick, is_backward: strike.is_backward })
      fell += 1

      is_found = not strike.is_backward
        and in_single_file.has(strike.target)
        and find_contacts_ahead(field.dominoes, strike.target, edit contacts)
      if not is_found { find_contacts(field, toppling.falls, strike, edit contacts) }
      for contact in contacts {
        calendar[(tick + contact.delay) % calendar_size].push(contact.strike)
      }
    }

    due.clear()
    fell_at[tick % calendar_size] = fell
    in_motion += fell - fell_at[(tick + calendar_size - ticks_to_fall) % calendar_size]
    toppling.most_in_motion = max(toppling.most_in_motion, in_motion)
    toppling.fallen_count += fell
    if fell > 0 { toppling.last_strike = tick }
    tick += 1
  }

  toppling
}

// Lists the strikes of a domino in single file that falls forward. Returns false if their order
// isn't settled by their delays.
inline fn find_contacts_ahead(
  dominoes: Dominoes,
  striker: Id,
  edit contacts: List<Contact>,
) -> Bool {
  piece = dominoes.at(striker)
  contacts.clear()
  var latest = 0
  for id in Int(striker) + 1..dominoes.count() {
    other = dominoes.at(id)
    if other.center.squared_distance(piece.center) >= domino.strike_range * domino.strike_range {
      break
    }

    contact = contact_of(piece, u32(id), other) else continue
    if replace(edit latest, contact.delay) >= contact.delay { return false }
    contacts.push(contact)
  }

  true
}

// Lists the strikes of any domino, in the order of their targets' ranks.
simd fn find_contacts(field: Field, falls: Falls, striker: Strike, edit contacts: List<Contact>) {
  piece = pose(field.dominoes.at(striker.target), striker.is_backward)
  contacts.clear()
  for id in field.near(piece.center, domino.strike_range) {
    if falls.has(id) { continue }
    if contact_of(piece, id, field.dominoes.at(id)) is some(contact) { contacts.push(contact) }
  }

  contacts.sort_by(contact => field.rank(contact.strike.target))
}

inline fn contact_of(falling: Domino, target: Id, other: Domino) -> Contact? {
  gap = try falling.gap_to(other)
  is_backward = other.falls_backward(falling.heading)
  Contact { delay: ticks_to_cross(gap), strike: Strike { target, is_backward } }
}
