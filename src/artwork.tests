import ./frame { Frame }
import ./search
import /test/samples { linked_rings }

test "a design that needs no repair gets none" {
  linked = linked_rings(each(Frame.all))
  expect Artwork.repaired(linked, each(0.0, 0.6)) == Artwork.unrepaired(linked)
}

test "a design prints until its thin strokes are too fine, with its gaps cut wider" {
  linked = linked_rings(each(Frame.all))
  hairline = linked.placement.pen.hairline()
  expect Artwork.repaired(linked, hairline) is none
  expect not Artwork.unrepaired(linked).holds(0.98 * hairline)

  made = Artwork.repaired(linked, 0.98 * hairline) else panic("it prints")
  expect made.holds(0.98 * hairline) and not made.holds(0.99 * hairline)
}

test "a gap that's too narrow by a float's last bit is widened on the second try" {
  // These gaps are just over 1 and `finest` is just under, where floats are twice as close. So its
  // last bit is lost when `rounding` is added, and the first try sees nothing to widen.
  linked = linked_rings(pen_size: 0.00408)
  edges = [0, 1].map(letter => linked.ink(letter).flat_map(piece => piece.edges()))
  paper = geometry.least_distance(edges[1], edges[0])
  finest = (paper - rounding).nextafter(paper)
  expect finest < 1.0 < paper
  expect attempt(linked, finest, finest) is none

  made = Artwork.repaired(linked, finest) else panic("it prints")
  expect made.holds(finest) and made == attempt(linked, finest, finest + step)
}

test "a design doesn't print if two letters are too close where no gap can be widened" {
  set_time_limit(120s)
  close = search.best_designs([:n, :k], :diamond)[8]
  hairline = close.placement.pen.hairline()
  expect Artwork.repaired(close, 0.9 * hairline) is none
  expect Artwork.repaired(close, 0.87 * hairline) is not none
}

test "a design doesn't print if a gap would have to reach a feature" {
  set_time_limit(120s)
  cramped = search.best_designs([:w, :g], :oval)[2]
  hairline = cramped.placement.pen.hairline()
  expect Artwork.repaired(cramped, 0.7 * hairline) is none
  expect Artwork.repaired(cramped, 0.65 * hairline) is not none
}
