// A design as it's drawn, with the repairs that it needs to print. `finest` is the finest line or
// gap that the press can hold, in the frame's units.
import ./border { Border }
import ./design { Design }
import ./gaps
import ./geometry { Polygon }
import ./precision { place_step, rounding }

pub type Artwork {
  pub readonly design: Design,
  pub readonly border: Border,
  // The shapes to fill for each letter.
  pub readonly inks: List<List<Polygon>>,
}

pub fn Artwork.unrepaired(design: Design) -> Artwork {
  claim identical(result.design, design)

  inks = List.filled_by(design.glyphs.size, letter => design.ink(letter))
  Artwork { design, border: Border(design.frame), inks }
}

// Returns none if the repairs aren't enough.
pub fn Artwork.repaired(design: Design, finest: F64) -> Artwork? {
  claim (result is not none) == (finest <= coarsest_press(design))
  claim if result is some(made) { identical(made.design, design) and made.holds(finest) }

  limit = coarsest_press(design)
  if not (finest <= limit) { return none }

  // No known request needs a second try: none of the 46,784 designs for the 676 pairs did, each in
  // one frame and at six sizes. But only `limit` is known to work. The first try fails if a gap is
  // too narrow by a float's last bit, as one test arranges. It would also fail if a gap's corner
  // were too near some other ink, until a wider cut took it away.
  var least_gap = finest
  while least_gap < limit {
    if attempt(design, finest, least_gap) is some(made) { return made }
    least_gap += step
  }

  attempt(design, finest, limit) else panic("what prints on a coarser press prints on this one")
}

// The largest `finest` that a design can be repaired for. This alone decides whether it prints, so
// one that prints at some size prints at every larger one.
pub fn coarsest_press(design: Design) -> F64 {
  // No repair thickens a stroke, so it starts from the thinnest. It ends at the latest when
  // `finest` is below `-rounding`. No gap is then widened, and even a measure of 0 passes.
  var finest = thinnest_stroke(design) - rounding
  while attempt(design, finest, finest) is none { finest -= step }
  finest
}

// There's no use in trying widths that are closer together than a sheet can show.
const step = place_step

// Thickens the border to `finest`, widens the gaps to `least_gap`, and sees whether that's enough.
fn attempt(design: Design, finest: F64, least_gap: F64) -> Artwork? {
  claim if result is some(made) { identical(made.design, design) and made.holds(finest) }

  inks = List.filled_by(design.glyphs.size, letter => {
    gaps.pieces(letter, design.glyphs, design.weave, design.placement.pen, least_gap + rounding)
  }) catch _ {
    return none
  }

  made = Artwork { design, border: Border(design.frame, finest, reach_of(design)), inks }
  if made.holds(finest) { made } else { none }
}

// Whether no stroke, no part of the border and no paper between those is finer than `finest`.
pub fn Artwork.holds(self, finest: F64) -> Bool {
  edges = @inks.map(ink => ink.flat_map(piece => piece.edges()))
  var narrowest = thinnest_stroke(@design)
  for letter, own in edges {
    for other in edges[..letter] {
      narrowest = min(narrowest, geometry.least_distance(own, other))
    }

    for edge in own { narrowest = min(narrowest, @border.paper_around(edge.start)) }
  }

  narrowest - rounding >= finest and @border.holds(finest)
}

fn thinnest_stroke(design: Design) -> F64 {
  design.glyphs.flat_map(glyph => glyph.ribbons.map(inked => inked.thickness())).min()
    else panic("letters have strokes")
}

// It goes by the uncut letters, so the border doesn't depend on the gaps.
fn reach_of(design: Design) -> F64 {
  corners = design.glyphs.flat_map(glyph => glyph.ribbons.flat_map(inked => inked.outline.corners))
  corners.map(corner => design.frame.reach(corner)).max() else panic("letters have strokes")
}
