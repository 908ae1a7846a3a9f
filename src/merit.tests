// The weights are a matter of taste, so these test only which of two designs is preferred.
import /test/samples { linked_rings }

// These have a bolder pen than the other tests' rings.
fn rings(offset: Point = point(0.5, 0.0), stretch: F64 = 1.0, pen_size: F64 = 0.005) -> Design {
  linked_rings(:round, offset, stretch, pen_size)
}

test "natural, bold letters that stand apart and don't climb are preferred" {
  worse = each(
    rings(point(0.31, 0.0), stretch: 0.62),
    rings(point(0.8, 0.0), stretch: 1.6),
    rings(pen_size: 0.003),
    rings(point(0.33, 0.0)),
    rings(point(0.4, 0.3)),
  )
  expect score(rings(), :free) > score(worse, :free)
}

test "a symmetrical style is preferred" {
  expect score(rings(), each(Style.stepped, Style.centered)) > score(rings(), :free)
}

test "designs differ by about as much as their letters move on the sheet" {
  expect difference(rings(), rings(pen_size: 0.0051)) < 1.0
  expect 1.0 < difference(rings(), rings(point(0.52, 0.0))) < 5.0
  expect difference(rings(), rings(point(0.1, -0.5))) > 20.0
}
