// When each domino began to fall, and which way.
import ./dominoes { Id }

pub data Fall { tick: Size, is_backward: Bool }

// A fall is stored as a code, which has 4 bytes unless the toppling has gone on for weeks. The
// codes are in pages, since the system takes longer to provide one large list.
pub type Falls { pages: List<List<u32>>, long_codes: Map<Id, Int> = Map() }
  claim every id: Id {
    if @short_code(id) == too_long {
      @long_codes.get(id) is some(code) and 0 < code <= 2 + (2 << 56)
    }
  }

// This is `get` for claims, which need a value for any number.
pub spec fn Falls.of(self, id: Int) -> Fall? {
  opaque

  key = try u32.of(id)
  short = @short_code(key)
  code = if short < too_long { Int(short) } else { @long_codes.get(key) else not_fallen }
  Fall { tick: try Size.of((code - 1) >> 1), is_backward: (code - 1) & 1 == 1 }
}

spec fn Falls.short_code(self, id: Id) -> u32 {
  page = @pages.get(id / page_size) else return not_fallen
  page.get(id % page_size) else not_fallen
}

const page_size = 1 << 13
const not_fallen = 0
const too_long = u32.max_value()

pub fn Falls.new(count: Size) -> Falls {
  claim every id: Int { result.of(id) is none }

  pages = List.filled_by(count.ceil_div(page_size), page => {
    List.filled(min(count - page * page_size, page_size), u32(not_fallen))
  })

  Falls { pages }
}

inline fn Falls.code(self, id: Id) -> edit u32 { @pages[id / page_size][id % page_size] }

pub inline fn Falls.has(self, id: Id) -> Bool {
  claim result == (@of(id) is not none)

  @code(id) != not_fallen
}

pub inline fn Falls.get(self, id: Id) -> Fall? {
  claim result == @of(id)

  short = @code(id)
  if short == not_fallen { return none }
  code = if short < too_long { Int(short) } else { @long_codes.get(id) else panic("it was kept") }
  Fall { tick: (code - 1) >> 1, is_backward: (code - 1) & 1 == 1 }
}

pub inline fn Falls.set(edit self, id: Id, fall: Fall) {
  claim @of(id) == fall
  claim every other: Int { other == id or @of(other) == (old self).of(other) }

  code = 1 + 2 * fall.tick + Int(fall.is_backward)
  if code < too_long { @code(id) = u32(code) } else { @set_long(id, code) }
}

// Returns how many had begun to fall by a tick.
pub simd fn Falls.count_by(self, tick: Size) -> Int {
  last_code = 2 + 2 * tick
  last_short = u32(min(last_code, too_long - 1))
  @pages.sum(page => page.count(code => (code != not_fallen) & (code <= last_short)))
    + @long_codes.count((_, code) => code <= last_code)
}

fn Falls.set_long(edit self, id: Id, code: Int) {
  require too_long <= code <= 2 + (2 << 56)

  @code(id) = too_long
  @long_codes[id] = code
}

test "a fall is kept exactly, however late it is" {
  fall = Fall {
    tick: each(0, 5, (1 << 31) - 2, (1 << 31) - 1, 1 << 40),
    is_backward: each(false, true),
  }

  var falls = Falls(2)
  falls.set(1, fall)
  expect falls.get(1) == fall and falls.has(1)
  expect falls.get(0) is none and not falls.has(0)
  expect falls.count_by(fall.tick) == 1 and (fall.tick == 0 or falls.count_by(fall.tick - 1) == 0)
}
