// Judges designs that already keep the rules. The weights here are a matter of taste, and were set
// by looking at sheets.
import ./design { Design }
import ./frame { Frame }
import ./geometry { Point, distance, point }
import ./layout { Style }

// Higher is better.
pub fn score(judged: Design, style: Style) -> F64 {
  symmetry = match style {
    :stepped => 0.35
    :centered => 0.5
    :free => 0.0
  }

  marks = marks_along(judged)
  symmetry + presence(judged, marks) + legibility(judged, marks) + weaving(judged)
}

// A sample of a stroke's center line.
type Mark { letter: Size, at: Point, direction: Point }

const mark_spacing = 9.0

fn marks_along(judged: Design) -> List<Mark> {
  var marks = List<Mark>()
  for letter, glyph in judged.glyphs {
    for inked in glyph.ribbons {
      var along = mark_spacing / 2.0
      while along < inked.length() {
        at = inked.rung(along).center
        marks.push(Mark {
          letter,
          at,
          direction: (at - inked.rung(along - 1.0).center).normalize_or_zero(),
        })

        along += mark_spacing
      }
    }
  }

  marks
}

// Large, bold letters that leave no part of the frame empty.
fn presence(judged: Design, marks: [Mark]) -> F64 {
  spots = judged.placement.spots
  size = spots.sum(spot => (spot.size().x * spot.height).sqrt()) / F64(spots.size) / 100.0
  1.5 * size + 1.5 * judged.placement.pen.size + 3.0 * coverage(judged.frame, marks)
}

// The share of the frame that's near some stroke.
fn coverage(frame: Frame, marks: [Mark]) -> F64 {
  var total = 0.0, count = 0.0
  for column in -4..=4 {
    for row in -4..=4 {
      place = point(F64(column), F64(row)) / 5.0 * frame.half_size()
      if frame.reach(place) > 0.85 { continue }
      nearest = marks.map(mark => (mark.at - place).length_squared()).min()
        else panic("letters have strokes")
      total += 1.0 / (1.0 + nearest / (25.0 * 25.0))
      count += 1.0
    }
  }

  total / count
}

// Letters in their natural shapes, which stand apart and read to the right and downward.
fn legibility(judged: Design, marks: [Mark]) -> F64 {
  spots = judged.placement.spots
  distortion = spots.sum(spot => spot.stretch.ln().powi(2)) / F64(spots.size)
  swashes = F64(spots.count(spot => spot.form is :swash))
  climb = max(spots[spots.size - 1].center.y - spots[0].center.y, 0.0) / 100.0
  -3.0 * distortion - 0.1 * swashes - climb - 2.0 * overtaking(spots) - 4.0 * shadowing(marks)
}

// How far letters reach back past the start of the one before, which makes them seem to come first.
fn overtaking(spots: [design.Spot]) -> F64 {
  lefts = spots.map(spot => spot.center.x - spot.size().x / 2.0)
  var total = 0.0
  for index in 1..lefts.size {
    total += max(lefts[index - 1] + 20.0 - lefts[index], 0.0) / 100.0
  }

  total
}

// How much of the letters runs alongside another letter, where the two look like one fat stroke.
fn shadowing(marks: [Mark]) -> F64 {
  var total = 0.0
  for mark in marks {
    var worst = 0.0
    for other in marks {
      if other.letter == mark.letter { continue }
      closeness = max(1.0 - distance(mark.at, other.at) / 30.0, 0.0)
      worst = max(worst, closeness * mark.direction.dot(other.direction).powi(4))
    }

    total += worst
  }

  total / F64(marks.size)
}

// Enough crossings to look woven but not tangled, close to square, and over and under by turns.
fn weaving(judged: Design) -> F64 {
  crossings = judged.weave.crossings
  count = F64(crossings.size)
  ideal = if judged.glyphs.size == 2 { 5.0 } else { 8.0 }
  squareness = crossings.sum(woven => woven.crossing.angle.to_radians().sin()) / count
  squareness - 0.6 * (count / ideal).ln().powi(2) - 0.08 * F64(judged.weave.unevenness)
}

// Roughly how far each letter has to move or grow to turn one design into the other.
pub fn difference(a: Design, b: Design) -> F64 {
  var total = 0.0
  for index, spot in a.placement.spots {
    other = b.placement.spots[index]
    total += distance(spot.center, other.center) + distance(spot.size(), other.size()) / 2.0
    if spot.form != other.form { total += 20.0 }
  }

  total / F64(a.placement.spots.size)
}
