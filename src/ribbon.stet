// A stroke's ink. It's kept as a ladder, with a rung from edge to edge every so often. The checks
// and the drawing both work from these rungs, so what was checked is what's printed.
import ./geometry { Bounds, Point, Polygon, Segment, Span, distance, point }
import ./stroke { End, Stroke }

// Every measure of the ink is in proportion to the pen's size, where 1 is a bold pen.
pub data Pen { size: F64 }

pub fn Pen.hairline(self) -> F64 { 3.2 * @size }

pub fn Pen.width(self, weight: F64) -> F64 { geometry.mix(@hairline(), 11.0 * @size, weight) }

// The bare paper on each side of an upper stroke.
pub fn Pen.gap(self) -> F64 { 1.9 * @size }

// `along` is the distance from the start of the stroke.
pub data Rung { along: F64, center: Point, left: Point, right: Point }

// 0 is the left edge, and 1 is the right.
pub fn Rung.at(self, across: F64) -> Point { @left.mix(@right, across) }

pub fn Rung.mix(self, other: Rung, fraction: F64) -> Rung {
  Rung {
    along: geometry.mix(@along, other.along, fraction),
    center: @center.mix(other.center, fraction),
    left: @left.mix(other.left, fraction),
    right: @right.mix(other.right, fraction),
  }
}

pub type Ribbon {
  pub readonly rungs: List<Rung>,
  pub readonly outline: Polygon,
  pub readonly bounds: Bounds,
  // The part between its two ends' serifs or joints, where it may be crossed.
  pub readonly body: Span,
  pub readonly feature: Span?,
} where rungs.size >= 2

pub fn Ribbon.new(skeleton: Stroke, pen: Pen) -> Ribbon {
  unfinished = match skeleton.kind {
    :stem => stem_rungs(skeleton, pen)
    :curve => curve_rungs(skeleton, pen)
  }

  length = unfinished[unfinished.size - 1].along
  start = Finish.new(skeleton.start, skeleton.kind, pen)
  end = Finish.new(skeleton.end, skeleton.kind, pen)

  var stops = unfinished.map(rung => rung.along)
  stops.append(start.stops(length))
  stops.append(end.stops(length).map(stop => length - stop))
  stops.sort_by(stop => stop)
  stops.dedup()

  rungs = stops.map(stop => end.shape(start.shape(rung_at(unfinished, stop), stop), length - stop))
  outline = Polygon {
    corners: rungs.map(rung => rung.right) + rungs.reversed().map(rung => rung.left),
  }

  Ribbon {
    rungs,
    bounds: Bounds.around(outline.corners),
    outline,
    body: Span { from: start.length, to: length - end.length },
    feature: skeleton.feature.map(part => Span { from: part.from * length, to: part.to * length }),
  }
}

pub fn Ribbon.length(self) -> F64 { @rungs[@rungs.size - 1].along }

pub fn Ribbon.rung(self, along: F64) -> Rung { rung_at(@rungs, along) }

// The least distance from one edge to the other. A drop narrows to nothing at its tip, so this
// leaves out the links that are wholly outside the body.
pub fn Ribbon.thickness(self) -> F64 {
  var lefts = List<Segment>(), rights = List<Segment>()
  for next in 1..@rungs.size {
    (from, to) = (@rungs[next - 1], @rungs[next])
    if to.along <= @body.from or from.along >= @body.to { continue }
    lefts.push(Segment { start: from.left, end: to.left })
    rights.push(Segment { start: from.right, end: to.right })
  }

  geometry.least_distance(lefts, rights)
}

// The piece of the center line that leads from this rung to the next.
pub fn Ribbon.link(self, index: Size) -> Segment {
  Segment { start: @rungs[index].center, end: @rungs[index + 1].center }
}

// How far along the stroke a point on this edge of its outline is.
pub fn Ribbon.along_outline(self, edge: Size, place: Point) -> F64 {
  side = @outline.edge(edge)
  fraction = if side.length() == 0.0 { 0.0 } else { distance(side.start, place) / side.length() }
  geometry.mix(@along_corner(edge), @along_corner((edge + 1) % @outline.corners.size), fraction)
}

// The outline goes up the right edge and comes back down the left.
fn Ribbon.along_corner(self, corner: Size) -> F64 {
  @rungs[min(corner, 2 * @rungs.size - 1 - corner)].along
}

fn rung_at(rungs: [Rung], along: F64) -> Rung {
  next = rungs[1..rungs.size - 1].partition_point(rung => rung.along <= along) + 1
  (before, after) = (rungs[next - 1], rungs[next])
  before.mix(after, (along - before.along) / (after.along - before.along))
}

fn stem_rungs(skeleton: Stroke, pen: Pen) -> List<Rung> {
  (foot, head) = (skeleton.nodes[0], skeleton.nodes[1])
  lean = (head.at.x - foot.at.x) / (head.at.y - foot.at.y)
  half = pen.width(foot.weight) * (1.0 + lean * lean).sqrt() / 2.0

  (to_bottom, bottom_half) = stem_foot(skeleton.start, half, lean, pen)
  (from_top, top_half) = stem_foot(skeleton.end, half, lean, pen)
  (bottom, top) = (foot.at + to_bottom, head.at - from_top)
  [level_rung(0.0, bottom, bottom_half), level_rung(distance(bottom, top), top, top_half)]
}

// How far a stem's foot is from its node, and its half width. A head is a foot turned round.
fn stem_foot(end: End, half: F64, lean: F64, pen: Pen) -> (Point, F64) {
  side = if lean < 0.0 { -1.0 } else { 1.0 }

  // It reaches down as far as a bar at that height does.
  overhang = -pen.hairline() / 2.0
  match end {
    :joined => (point(0.0, 0.0), half)
    // It steps aside, so that the thin stroke's outer edge runs into its corner.
    :apex => (point((half - pen.hairline() * 0.55) * side, overhang), half)
    // It starts at the upright's edge, and narrows if it would stick out of the other side.
    :branch => {
      room = pen.width(1.0) / 2.0
      (point(max(room - half, 0.0) * side, 0.0), min(half, room))
    }
    else => (point(0.0, overhang), half)
  }
}

fn level_rung(along: F64, center: Point, half: F64) -> Rung {
  Rung { along, center, left: center - point(half, 0.0), right: center + point(half, 0.0) }
}

fn curve_rungs(skeleton: Stroke, pen: Pen) -> List<Rung> {
  var nodes = copy skeleton.nodes
  last = nodes.size - 1
  if skeleton.start is :serif {
    nodes[0].at.y += serif_overhang(nodes[0].at - nodes[1].at, pen)
  }

  if skeleton.end is :serif {
    nodes[last].at.y += serif_overhang(nodes[last].at - nodes[last - 1].at, pen)
  }

  // A ring's two ends look past the seam, so that they get the same rung and leave no crack.
  is_ring = distance(nodes[0].at, nodes[last].at) < 1e-6
  (before_start, after_end) = if is_ring { (last - 1, 1) } else { (0, last) }

  var rungs = List<Rung>(), along = 0.0
  for index, node in nodes {
    before = nodes[if index == 0 { before_start } else { index - 1 }].at
    after = nodes[if index == last { after_end } else { index + 1 }].at
    direction = (node.at - before).normalize_or_zero() + (after - node.at).normalize_or_zero()
    half = direction.normalize_or_zero().perpendicular() * (pen.width(node.weight) / 2.0)
    if index > 0 { along += distance(before, node.at) }
    rungs.push(Rung { along, center: node.at, left: node.at + half, right: node.at - half })
  }

  rungs
}

// An upright serif on a curve, as in U, reaches as far as one on a stem.
fn serif_overhang(outward: Point, pen: Pen) -> F64 {
  outward.normalize_or_zero().y * pen.hairline() / 2.0
}

// The shape of one end. It takes up `length` of the stroke, and swells it by up to `swell`.
type Finish { end: End, length: F64, swell: F64 }

fn Finish.new(end: End, kind: stroke.Kind, pen: Pen) -> Finish {
  (length, swell) = match end {
    :joined | :square | :apex | :branch => (4.0, 0.0)
    :drop => (14.0, 4.2)
    :serif | :left_serif | :right_serif => if kind is :stem { (8.0, 6.0) } else { (11.0, 9.0) }
  }

  Finish { end, length: length * pen.size, swell: swell * pen.size }
}

// The distances from the tip at which the shape needs a rung. They're closest where it bends most.
fn Finish.stops(self, stroke_length: F64) -> List<F64> {
  if @swell == 0.0 { return [] }

  count = if @end is :drop { 16 } else { 8 }
  List
    .filled_by(count, index => @length * (F64(index + 1) / F64(count)).powi(2))
    .filter(stop => stop < stroke_length)
}

fn Finish.shape(self, rung: Rung, from_tip: F64) -> Rung {
  if from_tip >= @length { return rung }

  half = distance(rung.left, rung.center)
  leftward = (rung.left - rung.center).normalize_or_zero()
  if @end is :drop {
    radius = @drop_radius(from_tip, half)
    return Rung {
      ..rung,
      left: rung.center + leftward * radius,
      right: rung.center - leftward * radius,
    }
  }

  flare = leftward * @serif_flare(from_tip)
  Rung {
    ..rung,
    left: if @end.flares_left { rung.left + flare } else { rung.left },
    right: if @end.flares_right { rung.right - flare } else { rung.right },
  }
}

// Half a circle at the tip, which then narrows to the stroke's own half width.
fn Finish.drop_radius(self, from_tip: F64, half: F64) -> F64 {
  if from_tip < @swell { return max(from_tip * (2.0 * @swell - from_tip), 0.0).sqrt() }
  geometry.mix(@swell, half, geometry.ease((from_tip - @swell) / (@length - @swell)))
}

// A thin slab at the tip, and then a hollow curve back to the stroke.
fn Finish.serif_flare(self, from_tip: F64) -> F64 {
  slab = @length * 9.0 / 64.0
  if from_tip <= slab { return @swell }
  @swell * (1.0 - ((from_tip - slab) / (@length - slab)).pow(0.6)).powi(2)
}
