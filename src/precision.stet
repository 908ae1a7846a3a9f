// How finely the SVG gives each kind of measure. What's checked has to be what's written, so other
// modules round their measures to these steps, or else allow for `rounding`.

pub table Precision | decimals: Int | steps_per_unit: F64 {
  place             | 2             | 100.0  // where a letter's corner, a rule or a bead is
  width             | 3             | 1000.0  // how thick a rule or a bead is
  extent            | 4             | 10_000.0  // how far it is across a border, which is a picked design's viewBox
}

pub const place_step = 1.0 / Precision.place.steps_per_unit

// Writing two places can bring them a step closer along each axis. That's √2 steps in all, which
// this rounds up.
pub const rounding = 1.5 * place_step

pub fn Precision.nearest(self, measure: F64) -> F64 {
  (measure * @steps_per_unit).round() / @steps_per_unit
}

pub fn Precision.at_or_above(self, measure: F64) -> F64 {
  (measure * @steps_per_unit).ceil() / @steps_per_unit
}

pub fn Precision.above(self, measure: F64) -> F64 {
  ((measure * @steps_per_unit).floor() + 1.0) / @steps_per_unit
}

pub fn Precision.written(self, measure: F64) -> Text { measure.to_fixed(@decimals) }

expect Precision.place.nearest(each(1.246, 1.254)) == 1.25
expect Precision.place.at_or_above(each(1.241, 1.25)) == 1.25
expect Precision.place.above(each(1.25, 1.259)) == 1.26

test "a measure is written as its nearest step" {
  kind = each(Precision.all)
  expect kind.written(1.234567).to_float() == kind.nearest(1.234567)
}
