// The integer tipping model. A domino pivots on its front edge, and a tick is a millisecond. Every
// strike gives the same kick, so the time to the next strike depends only on the gap.
import ./domino
import ./geometry { quarter_turn, sine_scale, sines, turned }

const fine = 1024         // Tilts are in 1024ths of a tenth of a degree.
const kick = 8 * fine     // 14 radians a second
const gravity = 177       // 302 radians a second squared, as for a block of a domino's size
const balance_angle = 95  // Until it leans 9.5 degrees, its weight holds it back.

pub type Motion { tilt: Int, spin: Int }

pub fn Motion.new() -> Motion { Motion { tilt: 0, spin: kick } }

pub fn Motion.tick(edit self) {
  @spin += gravity * Int(sines[turned(0, @tilt / fine - balance_angle)]) / sine_scale
  @tilt = min(@tilt + @spin, quarter_turn * fine)
}

pub fn Motion.is_flat(self) -> Bool { @tilt == quarter_turn * fine }

// Returns how far its top has traveled.
pub fn Motion.reach(self) -> Int { domino.height * Int(sines[@tilt / fine]) / sine_scale }

// The reach at each tick of a fall, from the strike until it lies flat.
pub const reach_after: List<Int> = trace_fall()
pub const ticks_to_fall = reach_after.size - 1

fn trace_fall() -> List<Int> {
  var motion = Motion(), reaches: List<Int> = [0]
  while not motion.is_flat() {
    motion.tick()
    reaches.push(motion.reach())
  }

  reaches
}

// Returns the time from a domino's being struck to its striking one that's `gap` away.
pub inline fn ticks_to_cross(gap: Int) -> Int {
  require 0 <= gap < domino.height
  claim never panics
  claim 1 <= result <= ticks_to_fall

  crossing_ticks[gap]
}

type Delay = u8 where 1 <= it <= ticks_to_fall

const crossing_ticks: List<Delay> = List.filled_by(domino.height, gap => {
  u8(1 + reach_after[1..].partition_point(reach => reach < gap))
})

test "a domino is flat in about a tenth of a second" {
  expect reach_after.is_sorted() and reach_after.last() == domino.height
  expect 85 <= reach_after.size <= 100
}

test ticks_to_cross {
  0   => 1
  60  => 10
  160 => 25
  300 => 48
}
