// Finds a letter's stem in its ink, without asking the alphabet where that is.
import /src/geometry { Polygon }

// The letters that have one upright stem, by name.
const one_stemmed = "bdefijklprty"

// Returns the middle of the stem, which is halfway between the two upright lines that have the most
// of the ink's edge on them. It sees only what a sheet shows, which is hundredths.
pub fn stem_middle(name: Str, shapes: [Polygon]) -> F64? {
  if not one_stemmed.contains(name) { return none }

  var lengths = Map<Int, F64>()
  for shape in shapes {
    for index in 0..shape.corners.size {
      edge = shape.edge(index)
      x = hundredths(edge.start.x)
      if x == hundredths(edge.end.x) { lengths.get_or_insert(x, 0.0) += edge.length() }
    }
  }

  [one, other, ..] =
    lengths.entry_list().sorted_by(line => -line.value) else panic("a stem has two edges")
  F64(one.key + other.key) / 200.0
}

fn hundredths(x: F64) -> Int { (x * 100.0).round().to_int() else panic("ink is finite") }

// Whether each is strictly to the left of all that come after it.
pub fn are_in_order(middles: [F64]) -> Bool {
  every later in 0..middles.size { middles[..later].all(earlier => earlier < middles[later]) }
}
