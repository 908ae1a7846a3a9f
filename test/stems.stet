// Finds a letter's stem in its ink, without asking the alphabet where that is.
import /src/geometry { Polygon, Segment }

// The letters that have one upright stem, by name.
const one_stemmed = "bdefijklprty"

// Returns the middle of the stem, which is halfway between the two upright lines that have the most
// of the ink's edge on them. It sees only what a sheet shows, which is hundredths.
pub fn stem_middle(name: Str, shapes: [Polygon]) -> F64? {
  if not one_stemmed.contains(name) { return none }

  uprights =
    shapes.flat_map(shape => shape.edges()).filter(edge => is_in_line(edge.start.x, edge.end.x))
  one = fullest_line(uprights)
  other = fullest_line(uprights.filter(edge => not is_in_line(edge.start.x, one)))
  ((one * 100.0).round() + (other * 100.0).round()) / 200.0
}

// Two points of one upright line may have been rounded opposite ways.
fn is_in_line(x: F64, other: F64) -> Bool { (x - other).abs() < 0.015 }

fn fullest_line(uprights: [Segment]) -> F64 {
  fullest = uprights.max_by(edge => {
    (
      uprights.filter(one => is_in_line(one.start.x, edge.start.x)).sum(one => one.length()),
      edge.length(),
    )
  })

  fullest?.start.x else panic("a stem has two edges")
}

// Whether each is strictly to the left of all that come after it.
pub fn are_in_order(middles: [F64]) -> Bool {
  every later in 0..middles.size { middles[..later].all(earlier => earlier < middles[later]) }
}
