// Finds where inked letters cross, and rejects overlaps that would be muddy in print.
import ./geometry { Point, Segment, Span }
import ./ribbon { Pen, Ribbon }

// One letter, inked in its place.
pub data Glyph { ribbons: List<Ribbon> }

// One stroke's way through a crossing. `letter` is its glyph's position in the monogram.
pub data Pass {
  letter: Size,
  stroke: Size,
  along: F64,
  // The part of the stroke that's close to the other one. If it goes under, its gap is in here.
  zone: Span,
  // Whether the zone takes in any of an identifying feature.
  is_feature: Bool,
}

pub spec fn Pass.is_among(self, glyphs: [Glyph]) -> Bool {
  @letter < glyphs.size and @stroke < glyphs[@letter].ribbons.size
}

// Whether its zone takes in any of the part that's marked as its stroke's feature.
pub spec fn Pass.reaches_feature(self, glyphs: [Glyph]) -> Bool {
  @is_among(glyphs)
    and glyphs[@letter].ribbons[@stroke].feature is some(feature)
    and feature.from <= @zone.to
    and @zone.from <= feature.to
}

// Whether its zone keeps off the serifs or joints at its stroke's ends.
pub spec fn Pass.spares_ends(self, glyphs: [Glyph]) -> Bool {
  @is_among(glyphs)
    and glyphs[@letter].ribbons[@stroke].body.from <= @zone.from
    and @zone.to <= glyphs[@letter].ribbons[@stroke].body.to
}

// `angle` is in degrees, from 0 to 90.
pub data Crossing { at: Point, angle: F64, first: Pass, second: Pass }
  where first.letter != second.letter

spec fn Crossing.knows_features(self, glyphs: [Glyph]) -> Bool {
  @first.is_feature == @first.reaches_feature(glyphs)
    and @second.is_feature == @second.reaches_feature(glyphs)
}

pub type Fault =
  | shallow_angle
  | crowded_junction  // A crossing is too close to another, or to a serif or a joint.
  | near_miss         // Two letters touch, or nearly, where they don't cross.

pub const min_angle = 35.0

// The least paper between two letters where they don't cross.
fn clearance(pen: Pen) -> F64 { 1.5 * pen.gap() }

pub fn find(glyphs: [Glyph], pen: Pen) -> List<Crossing> {
  claim if succeeds {
    every crossing in result { crossing.angle >= 35.0 }
  }

  claim if succeeds {
    every later in 0..result.size {
      every earlier in 0..later { not are_crowded(result[earlier], result[later]) }
    }
  }

  claim if succeeds {
    every crossing in result {
      crossing.knows_features(glyphs)
        and crossing.first.spares_ends(glyphs)
        and crossing.second.spares_ends(glyphs)
    }
  }

  pairs = stroke_pairs(glyphs, pen)
  var found = List<Crossing>()
  for pair in pairs {
    // This isn't needed, but it makes the proof much quicker.
    invariant every crossing in found { crossing.knows_features(glyphs) }

    found.append(pair.crossings(pen))
  }

  if not found.all(crossing => crossing.angle >= min_angle) { fail Fault.shallow_angle }
  if not found.all(
    crossing => is_in_body(crossing.first, glyphs) and is_in_body(crossing.second, glyphs)
  ) {
    fail Fault.crowded_junction
  }

  for later in 0..found.size {
    if found[..later].any(earlier => are_crowded(earlier, found[later])) {
      fail Fault.crowded_junction
    }
  }

  // This is by far the slowest check, so it comes last.
  if pairs.any(pair => pair.has_near_miss(found, pen)) { fail Fault.near_miss }
  found
}

fn is_in_body(pass: Pass, glyphs: [Glyph]) -> Bool {
  glyphs[pass.letter].ribbons[pass.stroke].body.contains(pass.zone)
}

// Two crossings on one stroke each need their own zone. A zone is longer than its gap, so that
// leaves more than a speck of the stroke between them.
pub fn are_crowded(a: Crossing, b: Crossing) -> Bool {
  claim result == any mine in [a.first, a.second] {
    any theirs in [b.first, b.second] {
      (mine.letter, mine.stroke) == (theirs.letter, theirs.stroke)
        and mine.zone.from <= theirs.zone.to
        and theirs.zone.from <= mine.zone.to
    }
  }

  collide(a.first, b.first)
    or collide(a.first, b.second)
    or collide(a.second, b.first)
    or collide(a.second, b.second)
}

fn collide(a: Pass, b: Pass) -> Bool {
  a.letter == b.letter and a.stroke == b.stroke and a.zone.overlaps(b.zone)
}

// A ribbon, and where it is among the glyphs.
type Strand { letter: Size, stroke: Size, ribbon: read Ribbon }

spec fn Strand.is_among(self, glyphs: [Glyph]) -> Bool {
  @letter < glyphs.size
    and @stroke < glyphs[@letter].ribbons.size
    and identical(@ribbon, glyphs[@letter].ribbons[@stroke])
}

type Pair { first: Strand, second: Strand }

spec fn Pair.is_among(self, glyphs: [Glyph]) -> Bool {
  @first.is_among(glyphs) and @second.is_among(glyphs)
}

// Returns the strokes of different letters that are close enough to matter to each other.
fn stroke_pairs(glyphs: [Glyph], pen: Pen) -> List<Pair> {
  claim every pair in result { pair.is_among(glyphs) }

  var strands = List<Strand>(), pairs = List<Pair>()
  for letter, glyph in glyphs {
    invariant every strand in strands { strand.is_among(glyphs) }

    for stroke, inked in glyph.ribbons { strands.push(Strand { letter, stroke, ribbon: inked }) }
  }

  for first in strands {
    for second in strands {
      is_near = first.ribbon.bounds.is_near(second.ribbon.bounds, clearance(pen))
      if first.letter < second.letter and is_near { pairs.push(Pair { first, second }) }
    }
  }

  pairs
}

// Returns each place where the two center lines cross.
fn Pair.crossings(self, pen: Pen) -> List<Crossing> {
  claim every crossing in result {
    @first.owns(crossing.first) and @second.owns(crossing.second)
  }

  (a, b) = (@first.ribbon, @second.ribbon)
  var found = List<Crossing>()
  for i in 0..a.rungs.size - 1 {
    link_a = a.link(i)
    if not link_a.bounds().is_near(b.bounds, 0.0) { continue }

    for j in 0..b.rungs.size - 1 {
      link_b = b.link(j)
      (fraction_a, fraction_b) = link_a.crossing(link_b) else continue
      here = Heading.new(a.rungs[i].mix(a.rungs[i + 1], fraction_a), link_a)
      there = Heading.new(b.rungs[j].mix(b.rungs[j + 1], fraction_b), link_b)
      found.push(Crossing {
        at: link_a.at(fraction_a),
        angle: here.sine(there).atan2(here.direction.dot(there.direction).abs()).to_degrees(),
        first: @first.pass(here, there, pen),
        second: @second.pass(there, here, pen),
      })
    }
  }

  found
}

// A stroke as it is at a crossing. `half` leads from its center line to its left edge.
type Heading { along: F64, direction: Point, half: Point }

fn Heading.new(rung: ribbon.Rung, link: Segment) -> Heading {
  direction = (link.end - link.start).normalize_or_zero()
  Heading { along: rung.along, direction, half: rung.left - rung.center }
}

fn Heading.sine(self, other: Heading) -> F64 { @direction.cross(other.direction).abs() }

// The zone is worked out as if both strokes were straight, with a little to spare. Curves that
// stay close for longer than that are rejected as a near miss.
fn Strand.pass(self, own: Heading, other: Heading, pen: Pen) -> Pass {
  ink = other.direction.cross(own.half).abs() + other.direction.cross(other.half).abs()
  reach = (ink + 2.5 * pen.gap()) / own.sine(other)
  zone = Span { from: own.along - reach, to: own.along + reach }
  is_feature = @ribbon.feature is some(feature) and feature.overlaps(zone)
  Pass { letter: @letter, stroke: @stroke, along: own.along, zone, is_feature }
}

// Whether the pass is on this strand, and is right about reaching its feature.
spec fn Strand.owns(self, pass: Pass) -> Bool {
  (pass.letter, pass.stroke) == (@letter, @stroke)
    and pass.is_feature == (@ribbon.feature is some(feature) and feature.overlaps(pass.zone))
}

fn Strand.makes(self, pass: Pass) -> Bool { pass.letter == @letter and pass.stroke == @stroke }

// Whether the two outlines come close anywhere but in the zones of a crossing that they share.
fn Pair.has_near_miss(self, found: [Crossing], pen: Pen) -> Bool {
  (a, b) = (@first.ribbon, @second.ribbon)
  shared = found.filter(crossing => @first.makes(crossing.first) and @second.makes(crossing.second))
  for crossing in shared {
    if not ends_clear(crossing.first.zone, a, b, pen)
        or not ends_clear(crossing.second.zone, b, a, pen) {
      return true
    }
  }

  edges_b = edges_near(b, a, pen)
  for (i, edge_a) in edges_near(a, b, pen) {
    for (j, edge_b) in edges_b {
      if not edge_a.bounds().is_near(edge_b.bounds(), clearance(pen)) { continue }
      bridge = edge_a.bridge_to(edge_b)
      if bridge.length() >= clearance(pen) { continue }

      (along_a, along_b) = (a.along_outline(i, bridge.start), b.along_outline(j, bridge.end))
      is_expected = shared.any(
        crossing => crossing.first.zone.has(along_a) and crossing.second.zone.has(along_b)
      )
      if not is_expected { return true }
    }
  }

  false
}

// Whether a stroke has got clear of the other by each end of its zone. Comparing edges can't tell,
// since a long edge may be closest inside the zone and still be too close beyond it.
fn ends_clear(zone: Span, inked: Ribbon, other: Ribbon, pen: Pen) -> Bool {
  [inked.rung(zone.from), inked.rung(zone.to)].all(rung => {
    across = Segment { start: rung.left, end: rung.right }
    not other.outline.contains(rung.center) and every index in 0..other.outline.corners.size {
      edge = other.outline.edge(index)
      not edge.bounds().is_near(across.bounds(), pen.gap())
        or edge.bridge_to(across).length() >= pen.gap()
    }
  })
}

fn edges_near(inked: Ribbon, other: Ribbon, pen: Pen) -> List<(Size, Segment)> {
  var edges = List<(Size, Segment)>()
  for index in 0..inked.outline.corners.size {
    edge = inked.outline.edge(index)
    if edge.bounds().is_near(other.bounds, clearance(pen)) { edges.push((index, edge)) }
  }

  edges
}
