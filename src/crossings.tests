import ./geometry { distance, point }
import ./stroke { Stroke, bar, curve, stem }

const pen = Pen { size: 1.0 }

// Each stroke is a letter by itself.
fn find_among(strokes: [Stroke]) -> List<Crossing> {
  find(strokes.map(skeleton => Glyph { ribbons: [Ribbon(skeleton, pen)] }), pen)
}

fn level(y: F64) -> Stroke { bar(-100, 100, y, :square, :square) }

fn upright(x: F64) -> Stroke { stem((x, -100), (x, 100), 1.0, :serif, :serif) }

// A hairline through the origin.
fn slanted(degrees: F64) -> Stroke {
  (x, y) = (100.0 * degrees.to_radians().cos(), 100.0 * degrees.to_radians().sin())
  stem((-x, -y), (x, y), 0.0, :joined, :joined)
}

test "a crossing has its place, its angle and a pass for each stroke" {
  found = find_among([level(10), upright(20)])
  expect found.size == 1
  expect distance(found[0].at, point(20.0, 10.0)) < 1e-9
  expect (found[0].angle - 90.0).abs() < 1e-9
  expect found[0].first.letter == 0 and found[0].second.letter == 1

  // The bar's zone has room for the stem, which is 11 wide, and a gap on each side.
  expect found[0].first.zone.contains(Span { from: 114.5 - pen.gap(), to: 125.5 + pen.gap() })
}

test "a letter's own strokes don't cross" {
  expect find([Glyph { ribbons: [Ribbon(level(0), pen), Ribbon(upright(0), pen)] }], pen) == []
}

test "an angle below 35 degrees is rejected, whichever way it leans" {
  expect find_among([level(0), slanted(each(36.0, 144.0))]).size == 1
  expect find_among([level(0), slanted(each(5.0, 34.0, 146.0))]) fails :shallow_angle
}

test "three strokes through one place, or nearly, are crowded" {
  expect find_among([level(0), upright(each(0.0, 8.0)), slanted(45)]) fails :crowded_junction
  expect find_among([level(0), upright(40), slanted(45)]).size == 3
}

test "two crossings with only a speck between them are crowded" {
  expect find_among([level(0), level(11), upright(0)]) fails :crowded_junction
  expect find_among([level(0), level(14), upright(0)]).size == 2
}

test "a crossing on a serif is crowded" {
  expect find_among([level(each(-95.0, 95.0)), upright(0)]) fails :crowded_junction
}

test "strokes that touch without crossing are rejected" {
  expect find_among([level(0), level(each(0.0, 3.0, 5.0))]) fails :near_miss
  expect find_among([level(0), level(7)]) == []

  // This bar stops inside the stem's ink, short of its center line.
  expect find_among([bar(-100, -2, 0, :square, :square), upright(0)]) fails :near_miss
}

test "a curve that crosses a stroke can't brush it somewhere else" {
  hook = curve([(0, -50, 90, 0), (0, 30, 90, 0), (30, 60, 0, 0), (60, 2, 270, 0)], :square, :square)
  expect find_among([level(0), hook]) fails :near_miss
}

test "a curve that crosses a stem and then turns to run beside it is rejected" {
  bend = curve([(0, -100, 90, 1), (0, 0, 90, 1), (-50, 50, 180, 1)], :square, :square)
  expect find_among([bend, stem((-55, -60), (15, 120), 1, :square, :square)]).size == 1

  // This crosses at 41 degrees, but the two are still too close where a gap would have to end.
  expect find_among([bend, stem((-34, -60), (36, 120), 1, :square, :square)]) fails :near_miss
}

test "a pass is on a feature if its gap would reach one" {
  marked = level(0).identifying(0.5, 1.0)
  expect find_among([marked, upright(each(-7.0, 50.0))])[0].first.is_feature
  expect not find_among([marked, upright(-15)])[0].first.is_feature
}
