fn segment(x1: F64, y1: F64, x2: F64, y2: F64) -> Segment {
  Segment { start: point(x1, y1), end: point(x2, y2) }
}

test "segments cross where they meet, and nowhere else" {
  floor = segment(0.0, 0.0, 4.0, 0.0)
  expect floor.crossing(segment(1.0, -1.0, 1.0, 1.0)) == (0.25, 0.5)
  expect floor.crossing(segment(5.0, -1.0, 5.0, 1.0)) is none
  expect floor.crossing(segment(1.0, 1.0, 1.0, 2.0)) is none
  expect floor.crossing(floor) is none
}

test "a chain that crosses a line at one of its corners crosses once" {
  floor = segment(0.0, 0.0, 4.0, 0.0)
  chain = [segment(1.0, -1.0, 2.0, 0.0), segment(2.0, 0.0, 2.0, 1.0)]
  expect chain.count(link => link.crossing(floor) is not none) == 1
}

test "no two points of two segments are closer than their bridge" (ends: [i8; 8]) {
  a = segment(F64(ends[0]), F64(ends[1]), F64(ends[2]), F64(ends[3]))
  b = segment(F64(ends[4]), F64(ends[5]), F64(ends[6]), F64(ends[7]))
  bridge = a.bridge_to(b)
  expect distance(a.nearest_to(bridge.start), bridge.start) < 1e-9
  expect distance(b.nearest_to(bridge.end), bridge.end) < 1e-9
  for i in 0..=10 {
    for j in 0..=10 {
      expect bridge.length() <= distance(a.at(F64(i) / 10.0), b.at(F64(j) / 10.0)) + 1e-9
    }
  }
}

test "the distance to a polygon is 0 inside it" {
  square = Polygon { corners: [point(0.0, 0.0), point(2.0, 0.0), point(2.0, 2.0), point(0.0, 2.0)] }
  expect square.distance_to(point(1.0, 1.5)) == 0.0
  expect square.distance_to(point(-1.0, 1.0)) == 1.0
  expect square.distance_to(point(5.0, 6.0)) == 5.0
}

test "the least distance between two chains is that of their closest segments" {
  floor = chain([point(0.0, 0.0), point(4.0, 0.0), point(9.0, 0.0)])
  expect least_distance(floor, chain([point(0.0, 5.0), point(6.0, 2.0), point(9.0, 5.0)])) == 2.0
  expect least_distance(floor, [segment(1.0, -1.0, 1.0, 1.0)]) == 0.0
}
