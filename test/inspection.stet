// Inspects a design's finished ink as a printer would. It takes nothing from the checks that the
// design passed: it draws the letters afresh, and finds and measures their crossings for itself.
import /src/alphabet { Letter }
import /src/design { Design, Placement, Spot }
import /src/frame { Frame }
import /src/geometry { Bounds, Point, Polygon, Segment, distance, point }
import /src/ribbon { Pen, Ribbon }
import ./features { features_of }
import ./stems

pub type Breach =
  | wrong_initials
  | out_of_order
  | stems_out_of_order
  | distorted_letter
  | wrong_frame
  | outside_frame
  | shallow_angle
  | not_one_upper_stroke
  | miscounted_crossings
  | never_over
  | never_under
  | hidden_feature
  | missing_ink
  | stray_ink
  | crowded_junction
  | speck
  | letters_touch

// The shapes that are filled for one letter.
pub type Ink = List<Polygon>

// A design as the stationer gets it, in a form that a test can spoil.
pub data Print {
  frame: Frame,
  placement: Placement,
  inks: List<Ink>,
  crossing_count: Size,
  // The finest that its gaps were cut wider for.
  widened_to: F64 = 0.0,
}

pub fn Print.of(made: Design) -> Print {
  Print {
    frame: made.frame,
    placement: made.placement,
    inks: List.filled_by(made.placement.spots.size, letter => made.ink(letter)),
    crossing_count: made.weave.crossings.size,
  }
}

// Returns every rule that's broken, as an answer to a request for these initials and this frame.
pub fn Print.breaches(self, initials: [Letter], frame: Frame) -> List<Breach> {
  (spots, pen) = (@placement.spots, @placement.pen)
  letters = spots.map(spot => uncut(spot, pen))
  met = meetings(letters, @inks)

  var found = placement_breaches(spots, initials) + weave_breaches(met, spots.size)
  if not stems.are_in_order(@stem_middles()) { found.push(:stems_out_of_order) }
  if @frame != frame { found.push(:wrong_frame) }
  if met.size != @crossing_count { found.push(:miscounted_crossings) }
  for letter, ink in @inks {
    corners = ink.flat_map(piece => piece.corners)
    if not corners.all(corner => frame.reach(corner) <= 1.0) { found.push(:outside_frame) }
    if not corners.all(corner => is_on(letters[letter], corner)) { found.push(:stray_ink) }
    if ink.any(piece => is_speck(piece, 2.0 * pen.gap())) { found.push(:speck) }
    if @inks[..letter].any(other => come_within(ink, other, 0.8 * pen.gap())) {
      found.push(:letters_touch)
    }

    for stroke in 0..letters[letter].size {
      found.append(@stroke_breaches(letter, stroke, letters, met))
    }
  }

  Breach.all.filter(breach => found.has(breach))
}

fn Print.stem_middles(self) -> List<F64> {
  var middles = List<F64>()
  for letter, spot in @placement.spots {
    if stems.stem_middle(spot.letter.name, @inks[letter]) is some(middle) { middles.push(middle) }
  }

  middles
}

fn placement_breaches(spots: [Spot], initials: [Letter]) -> List<Breach> {
  var found = List<Breach>()
  if spots.map(spot => spot.letter) != initials { found.push(:wrong_initials) }
  for index, spot in spots {
    if spots[..index].any(earlier => earlier.center.x > spot.center.x) { found.push(:out_of_order) }
    is_tall_enough = spots.all(other => spot.height > 0.549 * other.height)
    if not (is_tall_enough and 0.619 < spot.stretch < 1.601) { found.push(:distorted_letter) }
  }

  found
}

fn weave_breaches(met: [Meeting], letter_count: Size) -> List<Breach> {
  var found = List<Breach>()
  for meeting in met {
    // This leaves room only for rounding.
    if not (meeting.degrees > 35.0 - 1e-6) { found.push(:shallow_angle) }
    if meeting.ways.count(way => way.is_inked) != 1 { found.push(:not_one_upper_stroke) }
  }

  ways = met.flat_map(meeting => meeting.ways)
  for letter in 0..letter_count {
    if not ways.any(way => way.letter == letter and way.is_inked) { found.push(:never_over) }
    if not ways.any(way => way.letter == letter and not way.is_inked) { found.push(:never_under) }
  }

  found
}

// Walks along a stroke. It may be bare only where it goes under, and there by a gap of its own that
// spares its features and its ends.
fn Print.stroke_breaches(
  self,
  letter: Size,
  stroke: Size,
  letters: [List<Ribbon>],
  met: [Meeting],
) -> List<Breach> {
  (spot, pen, walked) = (@placement.spots[letter], @placement.pen, letters[letter][stroke])
  var uppers = List<Ribbon>(), dives = List<F64>()
  for meeting in met {
    for side, way in meeting.ways {
      if (way.letter, way.stroke) != (letter, stroke) or way.is_inked { continue }
      other = meeting.ways[1 - side]
      uppers.push(letters[other.letter][other.stroke])
      dives.push(way.along)
    }
  }

  // No gap is as short as one of these steps.
  steps = (walked.length() / (2.0 * pen.gap())).ceil().to_int() else panic("a stroke is finite")
  features = features_of(spot.letter, spot.form)
  var found = List<Breach>(), inked_alongs = List<F64>()
  for step in 0..steps {
    rung = walked.rung(walked.length() * (F64(step) + 0.5) / F64(steps))
    places = [rung.at(0.1), rung.at(0.5), rung.at(0.9)]
    bare = places.filter(place => not is_filled(@inks[letter], place))
    if bare.size < places.size { inked_alongs.push(rung.along) }
    if bare.is_empty() { continue }

    in_square = (rung.center - corner_of(spot)) / scale_of(spot)
    if features.any(feature => feature.has(in_square)) { found.push(:hidden_feature) }
    if not walked.body.has(rung.along) { found.push(:crowded_junction) }
    for place in bare {
      is_in_gap =
        uppers.any(upper => upper.outline.distance_to(place) < 1.2 * max(pen.gap(), @widened_to))
      if not is_in_gap { found.push(:missing_ink) }
    }
  }

  dives.sort_by(along => along)
  for next in 1..dives.size {
    are_apart = inked_alongs.any(along => dives[next - 1] < along < dives[next])
    if not are_apart { found.push(:crowded_junction) }
  }

  found
}

// How the letter's square, from 0 to 100, is laid on the sheet.
fn scale_of(spot: Spot) -> Point {
  point(spot.letter.width * spot.stretch * spot.height, spot.height) / 100.0
}

fn corner_of(spot: Spot) -> Point { spot.center - scale_of(spot) * 50.0 }

// A letter's strokes, as they'd be with no gaps.
pub fn uncut(spot: Spot, pen: Pen) -> List<Ribbon> {
  spot.letter.strokes(spot.form)
    .map(skeleton => Ribbon(skeleton.stretched(scale_of(spot), corner_of(spot)), pen))
}

// One stroke's way through a meeting, and whether its letter has ink there.
type Way { letter: Size, stroke: Size, along: F64, is_inked: Bool }

// A place where the center lines of two letters cross.
type Meeting { degrees: F64, ways: [Way; 2] }

// A straight piece of a center line.
type Link { letter: Size, stroke: Size, line: Segment, along: F64 }

fn meetings(letters: [List<Ribbon>], inks: [Ink]) -> List<Meeting> {
  var links = List<Link>(), found = List<Meeting>()
  for letter, ribbons in letters {
    for stroke, one in ribbons {
      for index in 0..one.rungs.size - 1 {
        links.push(Link { letter, stroke, line: one.link(index), along: one.rungs[index].along })
      }
    }
  }

  for a in links {
    for b in links {
      if b.letter >= a.letter { break }
      (fraction, _) = a.line.crossing(b.line) else continue
      place = a.line.at(fraction)
      ways = [a.way_through(place, inks), b.way_through(place, inks)]
      found.push(Meeting { degrees: degrees_between(a.line, b.line), ways })
    }
  }

  found
}

fn Link.way_through(self, place: Point, inks: [Ink]) -> Way {
  along = @along + distance(@line.start, place)
  Way { letter: @letter, stroke: @stroke, along, is_inked: is_filled(inks[@letter], place) }
}

// It goes by their compass headings, which isn't how the program works it out.
fn degrees_between(a: Segment, b: Segment) -> F64 {
  (one, other) = (a.end - a.start, b.end - b.start)
  turn = (one.y.atan2(one.x) - other.y.atan2(other.x)).to_degrees().abs()
  within_half_turn = if turn > 180.0 { turn - 180.0 } else { turn }
  min(within_half_turn, 180.0 - within_half_turn)
}

// A letter's pieces are filled as one SVG path, where two that run opposite ways leave a hole.
fn is_filled(ink: Ink, place: Point) -> Bool {
  var winding = 0
  for piece in ink {
    var from = piece.corners[piece.corners.size - 1]
    for to in piece.corners {
      if (from.y <= place.y) != (to.y <= place.y) {
        x = from.x + (to.x - from.x) * (place.y - from.y) / (to.y - from.y)
        if x > place.x {
          winding += if to.y > from.y { 1 } else { -1 }
        }
      }

      from = to
    }
  }

  winding != 0
}

fn is_on(ribbons: [Ribbon], place: Point) -> Bool {
  spot = Bounds { low: place, high: place }
  ribbons.any(one => one.bounds.is_near(spot, 0.01) and one.outline.distance_to(place) < 0.01)
}

fn is_speck(piece: Polygon, least: F64) -> Bool {
  bounds = Bounds.around(piece.corners)
  distance(bounds.low, bounds.high) < least
}

fn come_within(ink: Ink, other: Ink, least: F64) -> Bool {
  other_edges = other.flat_map(piece => piece.edges())
  ink.flat_map(piece => piece.edges()).any(a => {
    other_edges.any(b => a.bounds().is_near(b.bounds(), least) and a.bridge_to(b).length() < least)
  })
}
