import /src/geometry { Polygon, point }
import ./samples { design_for }

// A judge that passed everything would be no use.
test "it notices what's too fine in a design that wasn't repaired, and cuts that go too far" {
  made = design_for([:a, :q], :round)
  (unrepaired, pen) = (Artwork.unrepaired(made), made.placement.pen)
  expect flaws(unrepaired, 0.6) == []
  expect flaws(unrepaired, 0.61) == [Flaw.fine_border]
  expect flaws(unrepaired, pen.gap() + 0.02) == [Flaw.fine_paper, :fine_border]
  expect flaws(unrepaired, pen.hairline() + 0.02) == [Flaw.fine_stroke, :fine_paper, :fine_border]

  widened = Artwork.repaired(made, 1.4 * pen.gap()) else panic("it prints")
  expect flaws(widened, 1.4 * pen.gap()) == []
  expect flaws(widened, 1.1 * pen.gap()) == [Flaw.broken_rule, :needless_cut]
}

test "the ruler measures a piece's thickness or its length, whichever is less" {
  bar = Polygon { corners: [point(0, 0), point(90, 0), point(90, 4), point(0, 4)] }
  (length, narrowest) = each((9.0, 4.0), (1.0, 1.0))
  piece = Polygon {
    corners: [point(20, 0), point(20.0 + length, 0), point(20.0 + length, 4), point(20, 4)],
  }

  expect (ruler.narrowest_in(piece, bar.edges(), _ => false) - narrowest).abs() < 1e-9
}
