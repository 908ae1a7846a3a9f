// The border around a design: two rules, with a string of beads between them.
import math { tau }
import ./frame { Frame }
import ./geometry { Point, point }
import ./precision { Precision, rounding }

// `half` is the half width and half height of the line that it follows.
pub data Rule { half: Point, width: F64 }

pub type Border {
  pub readonly frame: Frame,
  pub readonly inner: Rule,
  pub readonly outer: Rule,
  // It's none if the beads are left out.
  pub readonly bead_radius: F64?,
}

// These are multiples of the frame's room.
const inner_scale = 1.05
pub const outer_scale = 1.17
const bead_scale = (inner_scale + outer_scale) / 2.0 - bead_inset

// The outer rule is the thicker, so the middle of the paper between the rules is further in than
// the middle of their lines. This centers the beads on it in the round frame, and nearly does in
// the others.
const bead_inset = (outer_width - inner_width) / 4.0 / Frame.round.half_width

const inner_width = 0.6
const outer_width = 1.8
const bead_width = 3.0
const bead_count = 64

// Returns the border, with any part that's finer than `finest` thickened. Its outside stays where
// it was, and it keeps clear of letters that have this `reach` in the frame. The rules may then be
// too close to each other, which `holds` tells.
pub fn Border.new(frame: Frame, finest: F64 = 0.0, reach: F64 = 0.0) -> Border {
  claim result.frame == frame

  even = Rule { half: frame.half_size() * inner_scale, width: at_least(inner_width, finest) }
  outward = shift(max(finest + rounding - paper_inside(even, reach, frame), 0.0), frame)
  inward = shift((at_least(outer_width, finest) - outer_width) / 2.0, frame)
  beaded = Border {
    frame,
    inner: Rule { ..even, half: even.half + outward },
    outer: Rule {
      half: frame.half_size() * outer_scale - inward,
      // It grows by twice as much as its line moved in, so that its outside stays where it was.
      width: Precision.width.nearest(outer_width + 2.0 * inward.x / miter(frame)),
    },
    bead_radius: at_least(bead_width, finest) / 2.0,
  }

  if beaded.holds(finest) { beaded } else { Border { ..beaded, bead_radius: none } }
}

// A width that's too fine becomes the next one above the finest that can be written.
fn at_least(width: F64, finest: F64) -> F64 {
  if width >= finest { width } else { Precision.width.above(finest) }
}

// What moves a rule's sides by at least this far. It's in whole steps, so that writing the rule's
// place can't move it back.
fn shift(sideways: F64, frame: Frame) -> Point {
  point(1.0, 1.0) * Precision.place.at_or_above(sideways * miter(frame))
}

// How far a rule's tips move when its sides move by 1. A diamond's corners are square.
fn miter(frame: Frame) -> F64 {
  match frame {
    :round | :oval => 1.0
    :diamond => F64(2).sqrt()
  }
}

// Half of the width and the height across the outside of a frame's border. It's rounded here, so
// that a size is converted by the same extent that a picked design's file gives.
pub fn half_extent(frame: Frame) -> Point {
  // The proof that a larger size prints too needs this.
  claim 100.0 < result.x < 200.0

  overhang = outer_width / 2.0 * miter(frame)
  exact = frame.half_size() * outer_scale + point(overhang, overhang)
  point(Precision.extent.nearest(exact.x), Precision.extent.nearest(exact.y))
}

// Whether none of its rules and beads, nor the paper between them, is finer than `finest`. The
// beads are always further from each other than from the rules.
pub fn Border.holds(self, finest: F64) -> Bool {
  if not (@inner.width >= finest and @outer.width >= finest) { return false }

  inside = depth(@inner.half, @frame) + @inner.width / 2.0
  outside = depth(@outer.half, @frame) - @outer.width / 2.0
  radius = @bead_radius else return outside - inside >= finest

  beads = depth(@frame.half_size() * bead_scale, @frame)
  paper = min(beads - radius - inside, outside - beads - radius)
  2.0 * radius >= finest and paper >= finest + rounding
}

// There's at least this much paper between the inner rule and a place inside it.
pub fn Border.paper_around(self, place: Point) -> F64 {
  paper_inside(@inner, @frame.reach(place), @frame)
}

fn paper_inside(rule: Rule, reach: F64, frame: Frame) -> F64 {
  depth(rule.half, frame) - rule.width / 2.0 - depth(frame.half_size() * reach, frame)
}

// How near a line of the frame's shape comes to the center. Two such lines are closest there too.
fn depth(half: Point, frame: Frame) -> F64 { min(half.x, half.y) / miter(frame) }

pub fn bead_places(frame: Frame) -> List<Point> {
  List.filled_by(bead_count, index => {
    turn = tau * F64(index) / F64(bead_count)
    unit = match frame {
      :round | :oval => point(turn.cos(), turn.sin())
      // These are triangle waves, which go along a diamond as cos and sin go around a circle.
      :diamond => point(turn.cos().asin(), turn.sin().asin()) * (4.0 / tau)
    }

    unit * frame.half_size() * bead_scale
  })
}
