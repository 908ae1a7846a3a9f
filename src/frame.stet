// The frames. Each is centered on the origin.
import ./geometry { Bounds, Point, point }

// The sizes are those of the room inside, where the letters go.
pub table Frame | half_width: F64 | half_height: F64 {
  round         | 100.0           | 100.0
  oval          | 122.0           | 88.0
  diamond       | 128.0           | 128.0
}

pub fn Frame.half_size(self) -> Point { point(@half_width, @half_height) }

// It's 0 at the center and 1 at the edge of the room.
pub fn Frame.reach(self, place: Point) -> F64 {
  unit = place / @half_size()
  match self {
    :round | :oval => unit.length()
    :diamond => unit.x.abs() + unit.y.abs()
  }
}

// Returns the middle of these points as the frame sees it. The middle of their bounds would leave
// an A's feet in the frame and room to spare over its head, so this looks along the diagonals too.
pub fn Frame.middle_of(self, places: [Point]) -> Point {
  units = places.map(place => place / @half_size())
  turned = Bounds.around(units.map(unit => point(unit.x + unit.y, unit.x - unit.y))).center()
  diagonal = point(turned.x + turned.y, turned.x - turned.y) / 2.0
  share_of_diagonal = match self {
    :round | :oval => 0.6
    :diamond => 0.9
  }

  Bounds.around(units).center().mix(diagonal, share_of_diagonal) * @half_size()
}

test "a frame's room ends at its edge" {
  frame = each(Frame.all)
  expect frame.reach(point(frame.half_width, 0.0)) == 1.0
  expect frame.reach(point(0.0, -frame.half_height)) == 1.0
  expect (frame.reach(frame.half_size() * 0.6) > 1.0) == (frame == :diamond)
}
