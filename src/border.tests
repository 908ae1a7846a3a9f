test "the beads lie between the border's two rules" {
  frame = each(Frame.all)
  expect bead_places(frame)
    .all(place => inner_scale + 0.03 < frame.reach(place) < outer_scale - 0.03)
}

test "a border that's thick enough is left as it is" {
  frame = each(Frame.all)
  expect Border(frame, each(0.3, 0.6)) == Border(frame)
}

test "only a part that's too fine is thickened, and no further than it has to be" {
  frame = each(Frame.all)
  (usual, fine, coarse) = (Border(frame), Border(frame, 1.4148), Border(frame, 2.2))
  expect fine == Border { ..usual, inner: Rule { ..usual.inner, width: 1.415 } }
  expect 2.2 <= coarse.outer.width < 2.23 and coarse.bead_radius == usual.bead_radius
}

test "a thickened border is no larger or smaller" {
  frame = each(Frame.all)
  outer = Border(frame, F64(each(0..50)) / 10.0).outer
  overhang = outer.width / 2.0 * if frame is :diamond { 1.41421 } else { 1.0 }
  expect geometry.distance(outer.half + point(overhang, overhang), half_extent(frame)) < 0.001
}

test "the beads are left out once they have no room, and later the rules have none" {
  (frame, for_beads, for_rules) =
    each((Frame.round, 2.8, 5.16), (Frame.oval, 2.34, 4.58), (Frame.diamond, 2.44, 4.7))
  expect Border(frame, for_beads - 0.02).bead_radius is not none
  expect Border(frame, for_beads + 0.01).bead_radius is none
  expect Border(frame, for_rules - 0.02).holds(for_rules - 0.02)
  expect not Border(frame, for_rules + 0.01).holds(for_rules + 0.01)
}

test "the inner rule is thickened outward, as far as it has to be to keep clear of the letters" {
  frame = each(Frame.all)
  expect Border(frame, 3.9, reach: 0.9).inner.half == Border(frame).inner.half

  tight = Border(frame, 3.9, reach: 1.0)
  expect 3.9 <= tight.paper_around(point(0.0, frame.half_height)) < 3.93 and tight.holds(3.9)
}
