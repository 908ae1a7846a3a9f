// Turns a placement of letters into a woven design, or says why it's rejected.
import ./alphabet { Form, Letter }
import ./crossings { Glyph }
import ./frame { Frame }
import ./gaps
import ./geometry { Point, Polygon, point }
import ./precision
import ./ribbon { Pen, Ribbon }
import ./stroke { Stroke }
import ./weave { Weave }

// Where one letter goes among the others. The units don't matter, since the whole group is then
// fitted to its frame. `stretch` multiplies the letter's natural width.
pub data Spot { letter: Letter, form: Form, center: Point, height: F64, stretch: F64 }

pub fn Spot.size(self) -> Point { point(@letter.width * @stretch, 1.0) * @height }

// Where the middle of its stem is, if it's one of the letters that have one upright stem.
fn Spot.stem_x(self) -> F64? {
  in_square = try alphabet.stem_x(@letter, @form)
  @center.x + (in_square - 50.0) / 100.0 * @size().x
}

// The pen is enlarged along with the letters.
pub data Placement { spots: List<Spot>, pen: Pen }

// Whether it has just these letters, in this order.
pub spec fn Placement.spells(self, initials: [Letter]) -> Bool {
  @spots.size == initials.size and every index, spot in @spots { spot.letter == initials[index] }
}

pub type Fault =
  | out_of_order        // A letter's middle is to the left of the one before it.
  | stems_out_of_order  // A letter's one stem isn't to the right of every earlier one.
  | outside_frame

pub type Design {
  pub readonly frame: Frame,
  // Its spots are in the frame's units.
  pub readonly placement: Placement,
  pub readonly glyphs: List<Glyph>,
  pub readonly weave: Weave,
}
  // So the weave's rules are about every letter that's drawn.
  claim @weave.letter_count == @glyphs.size == @placement.spots.size
  claim every woven in @weave.crossings { woven.crossing.angle >= 35.0 }
  // The lower stroke's zone keeps off that stroke's feature and its ends, and off the zone of every
  // other crossing. That its gap is cut inside the zone is only tested.
  claim every woven in @weave.crossings {
    not woven.under().reaches_feature(@glyphs) and woven.under().spares_ends(@glyphs)
  }
  claim every later, woven in @weave.crossings {
    every earlier in 0..later {
      not crossings.are_crowded(@weave.crossings[earlier].crossing, woven.crossing)
    }
  }
  // What's inked is the placement's letters, and they read from left to right.
  claim every index, spot in @placement.spots {
    identical(@glyphs[index], glyph_at(spot, @placement.pen))
  }
  claim every next in 1..@placement.spots.size {
    @placement.spots[next - 1].center.x <= @placement.spots[next].center.x
  }
  // So do the stems of any two one-stem letters, whether or not they're neighbors.
  claim every later, spot in @placement.spots {
    every earlier in 0..later {
      if @placement.spots[earlier].stem_x() is some(left) and spot.stem_x() is some(right) {
        left < right
      }
    }
  }
  // Every stroke is inside the frame.
  claim every glyph in @glyphs {
    every inked in glyph.ribbons {
      every corner in inked.outline.corners { @frame.reach(corner) <= 1.0 }
    }
  }

pub spec fn Design.answers(self, initials: [Letter], frame: Frame) -> Bool {
  @placement.spells(initials) and @frame == frame
}

pub fn Design.new(proposed: Placement, frame: Frame) -> Design {
  claim if succeeds { result.frame == frame }
  claim if succeeds { result.placement.spots.size == proposed.spots.size }
  claim if succeeds {
    every index, spot in proposed.spots { result.placement.spots[index].letter == spot.letter }
  }

  // Every crossing that's found is woven.
  claim if succeeds {
    identical(
      result.weave.crossings.map(woven => woven.crossing),
      crossings.find(result.glyphs, result.placement.pen),
    )
  }

  placement = fitted(proposed, frame)
  spots = placement.spots
  if not every next in 1..spots.size { spots[next - 1].center.x <= spots[next].center.x } {
    fail Fault.out_of_order
  }

  if not are_stems_in_order(spots) { fail Fault.stems_out_of_order }

  glyphs = spots.map(spot => glyph_at(spot, placement.pen))
  if not glyphs.all(glyph => glyph.ribbons.all(inked => fits(inked, frame))) {
    fail Fault.outside_frame
  }

  woven = Weave(crossings.find(glyphs, placement.pen), glyphs.size)
  Design { frame, placement, glyphs, weave: woven }
}

pub fn Design.has_swash(self) -> Bool {
  claim result == not every spot in @placement.spots { spot.form == :roman }

  @placement.spots.any(spot => spot.form is :swash)
}

// The shapes to fill for one of the letters.
pub fn Design.ink(self, letter: Size) -> List<Polygon> {
  gaps.pieces(letter, @glyphs, @weave, @placement.pen) catch _ {
    panic("gaps that aren't widened have room")
  }
}

// A sheet rounds each place, so stems that are any closer than this might be drawn in line.
const least_stem_step = 2.0 * precision.place_step

fn are_stems_in_order(spots: [Spot]) -> Bool {
  every later, spot in spots { spots[..later].all(earlier => is_stem_before(earlier, spot)) }
}

// It's true too if either letter doesn't have one stem.
fn is_stem_before(earlier: Spot, later: Spot) -> Bool {
  claim if result and earlier.stem_x() is some(left) and later.stem_x() is some(right) {
    left < right
  }

  (some(left), some(right)) = (earlier.stem_x(), later.stem_x()) else return true
  left + least_stem_step < right
}

fn glyph_at(spot: Spot, pen: Pen) -> Glyph {
  Glyph { ribbons: strokes_at(spot).map(skeleton => Ribbon(skeleton, pen)) }
}

fn fits(inked: Ribbon, frame: Frame) -> Bool {
  inked.outline.corners.all(corner => frame.reach(corner) <= 1.0)
}

fn strokes_at(spot: Spot) -> List<Stroke> {
  corner = spot.center - spot.size() / 2.0
  spot.letter.strokes(spot.form).map(skeleton => skeleton.stretched(spot.size() / 100.0, corner))
}

// Roughly how far ink reaches beyond a center line, for a pen of size 1. Sideways that's half of a
// thick stem with its serif, and up or down it's a drop's radius. It needn't be exact, since
// `Design.new` rejects any placement whose ink still leaves the frame.
const ink_margin = point(11.0, 4.0)

// Centers the letters, and makes them as large as they can be with room left for their ink.
fn fitted(placement: Placement, frame: Frame) -> Placement {
  var places = List<Point>()
  for spot in placement.spots {
    for skeleton in strokes_at(spot) {
      for node in skeleton.nodes { places.push(node.at) }
    }
  }

  middle = frame.middle_of(places)
  reach = places.map(place => frame.reach(place - middle)).max() else panic("letters have strokes")
  scale = 1.0 / (reach + frame.reach(ink_margin * placement.pen.size))
  spots = placement.spots.map(spot => Spot {
    ..spot,
    center: (spot.center - middle) * scale,
    height: spot.height * scale,
  })

  Placement { spots, pen: Pen { size: placement.pen.size * scale } }
}
