// Returns a leg for the tests that only look at its times.
pub fn leg(previous: Int?, fewest_ticks: Int, most_ticks: Int) -> Leg {
  span = Span { from: 0, to: spacing.min_pitch }
  Leg { branch: 0, span, previous, handover: 0, fewest_ticks, most_ticks }
}
