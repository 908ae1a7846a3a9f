import /test/samples { design_of, linked_rings, spot }

test "two rings link, and fill their frame whatever size they were proposed at" {
  (frame, size) = (each(Frame.all), each(0.01, 1.0, 500.0))
  linked = linked_rings(frame, height: size)
  expect linked.weave.crossings.size == 2 and linked.weave.unevenness == 0

  reaches = (linked.ink(0) + linked.ink(1))
    .flat_map(piece => piece.corners)
    .map(corner => frame.reach(corner))
  expect reaches.max() is some(farthest) and 0.9 < farthest <= 1.0
}

test "letters that don't overlap aren't a monogram" {
  expect design_of([spot(:o, 0.0, 0.0), spot(:o, 2.0, 0.0)]) fails weave.Fault.too_few_crossings
}

test "a placement that hides the tail of a Q is rejected" {
  // This ring crosses the tail as well as the bowl. The tail stays on top, so that's allowed.
  ringed = design_of([spot(:q, 0.0, 0.0), spot(:o, 0.4, -0.7)])
  expect ringed.weave.crossings.any(woven => woven.over().letter == 0 and woven.over().stroke == 1)

  // The middle of this Z's diagonal lies across the tail, so one of them would be cut.
  expect design_of([spot(:q, 0.0, 0.0), spot(:z, 0.4, -0.55)]) fails weave.Fault.hidden_feature
}

test "a placement whose letters read from right to left is rejected" {
  expect design_of([spot(:o, 0.5, 0.0), spot(:o, 0.0, 0.0)]) fails Fault.out_of_order
}

test "a placement whose middles are in order and whose stems aren't is rejected" {
  spots: List<Spot> = each(
    [spot(:i, 0.0, 0.0), spot(:l, 0.2, -0.3)],
    [spot(:i, 0.0, 0.0), spot(:o, 0.1, 0.0), spot(:l, 0.2, -0.3)],
    // A swash L's stem is further in than a roman one's.
    [Spot { ..spot(:l, 0.0, 0.0), form: :swash }, spot(:l, 0.1, -0.3)],
  )
  expect design_of(spots) fails Fault.stems_out_of_order
}

test "stems that would be drawn in line are rejected, and any that a sheet tells apart are not" {
  (offset, is_in_order) = each((0.0, false), (0.009, false), (0.03, true))
  expect are_stems_in_order([spot(:y, 0.0, 0.0, 100.0), spot(:t, offset, -60.0, 100.0)])
    == is_in_order
}
