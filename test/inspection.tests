// An inspection that passed everything would be no use, so these spoil a design in each way.
import ./samples { design_of, linked_rings, spot }

fn print_of(spots: [Spot]) -> Print { Print.of(design_of(spots)) }

fn Print.breaches_as_asked(self) -> List<Breach> {
  @breaches(@placement.spots.map(one => one.letter), @frame)
}

fn Print.leave_uncut(edit self, letter: Size) {
  @inks[letter] = uncut(@placement.spots[letter], @placement.pen).map(one => one.outline)
}

fn square(center: Point, side: F64) -> Polygon {
  corners: List<Point> = [point(-0.5, -0.5), point(0.5, -0.5), point(0.5, 0.5), point(-0.5, 0.5)]
  Polygon { corners: corners.map(corner => center + corner * side) }
}

test "a sound design passes, but only for its own initials and frame" {
  ringed = print_of([spot(:q, 0.0, 0.0), spot(:o, 0.4, -0.7)])
  expect ringed.breaches([:q, :o], :round) == []
  expect ringed.breaches([:o, :q], :round) == [Breach.wrong_initials]
  expect ringed.breaches([:q, :o], :diamond) == [Breach.wrong_frame, :outside_frame]
}

test "it notices letters that are out of order, squeezed or dwarfed" {
  (left, right) = (spot(:a, 0.0, 0.0), spot(:b, 0.5, 0.0))
  expect placement_breaches([right, left], [:b, :a]) == [Breach.out_of_order]

  odd = each(
    Spot { ..right, stretch: 0.6 },
    Spot { ..right, stretch: 1.7 },
    Spot { ..right, height: 0.5 },
  )
  expect placement_breaches([left, odd], [:a, :b]) == [Breach.distorted_letter]
}

test "it notices stems that are out of order or in line, even with a letter between them" {
  (offset, is_noticed) = each((-20.0, true), (0.0, true), (0.001, true), (0.02, false))
  spots = [spot(:i, 0.0, 0.0), spot(:o, 0.0, 0.0), spot(:t, offset, 0.0)].map(one => Spot {
    ..one,
    height: 100.0,
  })

  pen = Pen { size: 1.0 }
  inks = spots.map(one => uncut(one, pen).map(inked => inked.outline))
  piled = Print { frame: :round, placement: Placement { spots, pen }, inks, crossing_count: 0 }
  expect piled.breaches_as_asked().has(:stems_out_of_order) == is_noticed
}

test "it notices a letter that has no gap" {
  var spoiled = Print.of(linked_rings())
  spoiled.leave_uncut(each(0, 1))
  expect spoiled.breaches_as_asked() == [Breach.not_one_upper_stroke, :never_under, :letters_touch]
}

test "it notices a letter that's under at every crossing" {
  var spoiled = Print.of(linked_rings())
  spoiled.leave_uncut(0)
  ring = uncut(spoiled.placement.spots[1], spoiled.placement.pen)[0]
  spoiled.inks[1] = [square(ring.rung(ring.length() / 8.0).center, 5.0)]
  found = spoiled.breaches_as_asked()
  expect found.has(:never_over) and found.has(:never_under) and not found.has(:not_one_upper_stroke)
}

test "it notices a crossing that wasn't counted" {
  expect Print { ..Print.of(linked_rings()), crossing_count: 3 }.breaches_as_asked()
    == [Breach.miscounted_crossings]
}

test "it measures a crossing's angle, whichever way the strokes run" {
  level = Segment { start: point(0.0, 0.0), end: point(each(-1.0, 1.0), 0.0) }
  heading = each(30.0, 150.0, 210.0, 330.0).to_radians()
  slanted = Segment { start: point(0.0, 0.0), end: point(heading.cos(), heading.sin()) }
  expect (degrees_between(level, slanted) - 30.0).abs() < 1e-9
}

test "it notices rings that cross at a shallow angle" {
  var spoiled = Print.of(linked_rings())
  spoiled.placement.spots[1].center.x = spoiled.placement.spots[0].center.x + 20.0
  expect spoiled.breaches_as_asked().has(:shallow_angle)
}

test "it notices a Q that has lost its tail" {
  var spoiled = print_of([spot(:o, 0.0, 0.0), spot(:q, 0.5, 0.0)])
  _ = spoiled.inks[1].pop()
  expect spoiled.breaches_as_asked() == [Breach.hidden_feature, :missing_ink, :crowded_junction]
}

test "it notices the hole where two pieces run opposite ways" {
  var spoiled = print_of([spot(:o, 0.0, 0.0), spot(:q, 0.5, 0.0)])
  spoiled.inks[1][spoiled.inks[1].size - 1].corners.reverse()
  expect spoiled.breaches_as_asked().has(:missing_ink)
}

test "it notices a stray speck" {
  var spoiled = Print.of(linked_rings())
  spoiled.inks[0].push(square(point(0.0, 0.0), 1.0))
  expect spoiled.breaches_as_asked() == [Breach.stray_ink, :speck]
}
