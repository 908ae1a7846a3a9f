// Points, segments and ranges on the plane. Throughout the program, y points up.
import vectors

pub type Point = vectors.Vec2<F64>

pub fn point(x: F64, y: F64) -> Point { vectors.vec2(x, y) }

pub fn distance(a: Point, b: Point) -> F64 { (a - b).length() }

pub fn mix(from: F64, to: F64, fraction: F64) -> F64 { from + (to - from) * fraction }

// Rises from 0 to 1 as its argument does, but starts and stops gently.
pub fn ease(fraction: F64) -> F64 { fraction * fraction * (3.0 - 2.0 * fraction) }

// A range of distances along a stroke.
pub data Span { from: F64, to: F64 }

pub fn Span.has(self, along: F64) -> Bool { @from <= along <= @to }

pub fn Span.overlaps(self, other: Span) -> Bool { @from <= other.to and other.from <= @to }

pub fn Span.contains(self, other: Span) -> Bool { @from <= other.from and other.to <= @to }

// An upright rectangle.
pub data Bounds { low: Point, high: Point }

pub fn Bounds.around(points: [Point]) -> Bounds {
  require not points.is_empty()

  var low = points[0], high = points[0]
  for each_point in points {
    low = low.min(each_point)
    high = high.max(each_point)
  }

  Bounds { low, high }
}

pub fn Bounds.center(self) -> Point { @low.mix(@high, 0.5) }

// Whether the rectangles come within `margin` of each other along both axes.
pub fn Bounds.is_near(self, other: Bounds, margin: F64) -> Bool {
  @low.x - margin <= other.high.x
    and other.low.x <= @high.x + margin
    and @low.y - margin <= other.high.y
    and other.low.y <= @high.y + margin
}

pub data Segment { start: Point, end: Point }

pub fn Segment.bounds(self) -> Bounds { Bounds { low: @start.min(@end), high: @start.max(@end) } }

pub fn Segment.at(self, fraction: F64) -> Point { @start.mix(@end, fraction) }

// Positive to the left of the segment's line, and negative to the right.
fn Segment.side(self, of: Point) -> F64 { (@end - @start).cross(of - @start) }

// Returns how far along each segment they cross, as fractions. An end that's exactly on the other
// segment counts as being to its right, so a chain that crosses at a corner crosses just once.
pub fn Segment.crossing(self, other: Segment) -> (F64, F64)? {
  (my_start, my_end) = (other.side(@start), other.side(@end))
  if (my_start > 0.0) == (my_end > 0.0) { return none }

  (its_start, its_end) = (@side(other.start), @side(other.end))
  if (its_start > 0.0) == (its_end > 0.0) { return none }

  (my_start / (my_start - my_end), its_start / (its_start - its_end))
}

pub fn Segment.nearest_to(self, target: Point) -> Point {
  direction = @end - @start
  if direction.length_squared() == 0.0 { return @start }
  @at(((target - @start).dot(direction) / direction.length_squared()).clamp(0.0, 1.0))
}

// Returns the shortest segment that leads from this one to the other.
pub fn Segment.bridge_to(self, other: Segment) -> Segment {
  if @crossing(other) is some((fraction, _)) {
    return Segment { start: @at(fraction), end: @at(fraction) }
  }

  bridges = [
    Segment { start: @start, end: other.nearest_to(@start) },
    Segment { start: @end, end: other.nearest_to(@end) },
    Segment { start: @nearest_to(other.start), end: other.start },
    Segment { start: @nearest_to(other.end), end: other.end },
  ]
  bridges.min_by(bridge => (bridge.end - bridge.start).length_squared())
    else panic("there are four")
}

pub fn Segment.length(self) -> F64 { distance(@start, @end) }

// The segments that join these points, in order.
pub fn chain(points: [Point]) -> List<Segment> {
  require not points.is_empty()

  List.filled_by(points.size - 1, index => Segment { start: points[index], end: points[index + 1] })
}

// The shortest way from any of these segments to any of those.
pub fn least_distance(these: [Segment], those: [Segment]) -> F64 {
  var least = F64.infinity()
  for one in these {
    for other in those {
      if not one.bounds().is_near(other.bounds(), least) { continue }
      least = min(least, one.bridge_to(other).length())
    }
  }

  least
}

// A closed shape, whose last corner leads back to its first.
pub data Polygon { corners: List<Point> }

pub fn Polygon.edge(self, index: Size) -> Segment {
  next = if index + 1 == @corners.size { 0 } else { index + 1 }
  Segment { start: @corners[index], end: @corners[next] }
}

pub fn Polygon.edges(self) -> List<Segment> { List.filled_by(@corners.size, index => @edge(index)) }

// Follows the nonzero rule, as SVG does when it fills a shape.
pub fn Polygon.contains(self, target: Point) -> Bool {
  var winding = 0
  for index in 0..@corners.size {
    edge = @edge(index)
    if edge.start.y <= target.y < edge.end.y and edge.side(target) > 0.0 { winding += 1 }
    if edge.end.y <= target.y < edge.start.y and edge.side(target) < 0.0 { winding -= 1 }
  }

  winding != 0
}

// It's 0 for a point inside.
pub fn Polygon.distance_to(self, target: Point) -> F64 {
  if @contains(target) { return 0.0 }

  var least = F64.infinity()
  for index in 0..@corners.size {
    least = min(least, (@edge(index).nearest_to(target) - target).length_squared())
  }

  least.sqrt()
}
