// Inspects a design's finished ink as a printer would, without trusting the checks that it passed.
import ./design { Design }
import ./geometry { Bounds, Point, Polygon, distance }

fn is_inked(ink: [Polygon], place: Point) -> Bool { ink.any(piece => piece.contains(place)) }

// Returns the rule that the design breaks, if any.
pub fn broken_rule(made: Design) -> Text? {
  inks = List.filled_by(made.glyphs.size, letter => made.ink(letter))
  var overs = List<Size>(), unders = List<Size>()
  for (place, first, second) in meetings(made) {
    is_first_on_top = is_inked(inks[first], place)
    if is_first_on_top == is_inked(inks[second], place) {
      return "a crossing needs one upper stroke"
    }

    overs.push(if is_first_on_top { first } else { second })
    unders.push(if is_first_on_top { second } else { first })
  }

  if overs.size != made.weave.crossings.size { return "a crossing was missed" }
  for letter, ink in inks {
    if not overs.has(letter) { return "a letter never passes over" }
    if not unders.has(letter) { return "a letter never passes under" }
    if not shows_features(made, letter, ink) { return "a feature is hidden" }
    if ink.any(piece => piece.corners.any(corner => made.frame.reach(corner) > 1.0)) {
      return "ink is outside the frame"
    }

    pen = made.placement.pen
    if ink.any(piece => is_speck(piece, 2.0 * pen.gap())) { return "a piece is only a speck" }
    if inks[..letter].any(other => come_within(ink, other, 0.8 * pen.gap())) {
      return "two letters touch"
    }
  }

  none
}

// Every place where the center lines of two letters cross.
fn meetings(made: Design) -> List<(Point, Size, Size)> {
  lines = made.glyphs.map(glyph => {
    glyph.ribbons.flat_map(
      inked => List.filled_by(inked.rungs.size - 1, index => inked.link(index))
    )
  })

  var found = List<(Point, Size, Size)>()
  for second in 0..lines.size {
    for first in 0..second {
      for a in lines[first] {
        for b in lines[second] {
          if a.crossing(b) is some((fraction, _)) { found.push((a.at(fraction), first, second)) }
        }
      }
    }
  }

  found
}

fn shows_features(made: Design, letter: Size, ink: [Polygon]) -> Bool {
  for inked in made.glyphs[letter].ribbons {
    feature = inked.feature else continue
    for step in 1..50 {
      rung = inked.rung(geometry.mix(feature.from, feature.to, F64(step) / 50.0))
      if not [0.1, 0.5, 0.9].all(across => is_inked(ink, rung.at(across))) { return false }
    }
  }

  true
}

fn is_speck(piece: Polygon, least: F64) -> Bool {
  bounds = Bounds.around(piece.corners)
  distance(bounds.low, bounds.high) < least
}

fn come_within(ink: [Polygon], other: [Polygon], least: F64) -> Bool {
  other_edges = edges(other)
  edges(ink).any(a => {
    other_edges.any(b => a.bounds().is_near(b.bounds(), least) and a.bridge_to(b).length() < least)
  })
}

fn edges(ink: [Polygon]) -> List<geometry.Segment> {
  ink.flat_map(piece => List.filled_by(piece.corners.size, index => piece.edge(index)))
}
