import ./alphabet { Letter }
import ./design { Placement, Spot }
import ./frame { Frame }
import ./geometry { point }
import ./ribbon { Pen }
import ./search

fn rings(frame: Frame) -> Design {
  spots: List<Spot> = [0.0, 0.5].map(x => {
    Spot { letter: Letter.o, form: :roman, center: point(x, 0.0), height: 1.0, stretch: 1.0 }
  })

  Design(Placement { spots, pen: Pen { size: 1.0 / 220.0 } }, frame)
}

test "a design that needs no repair gets none" {
  linked = rings(each(Frame.all))
  expect Artwork.repaired(linked, each(0.0, 0.6)) == Artwork.unrepaired(linked)
}

test "a design prints until its thin strokes are too fine, with its gaps cut wider" {
  linked = rings(each(Frame.all))
  hairline = linked.placement.pen.hairline()
  expect Artwork.repaired(linked, hairline) is none
  expect not Artwork.unrepaired(linked).holds(0.98 * hairline)

  made = Artwork.repaired(linked, 0.98 * hairline) else panic("it prints")
  expect made.holds(0.98 * hairline) and not made.holds(0.99 * hairline)
}

test "a design doesn't print if two letters are too close where no gap can be widened" {
  set_time_limit(120s)
  close = search.best_designs([:n, :k], :diamond)[8]
  hairline = close.placement.pen.hairline()
  expect Artwork.repaired(close, 0.9 * hairline) is none
  expect Artwork.repaired(close, 0.87 * hairline) is not none
}

test "a design doesn't print if a gap would have to reach a feature" {
  set_time_limit(120s)
  cramped = search.best_designs([:w, :g], :oval)[2]
  hairline = cramped.placement.pen.hairline()
  expect Artwork.repaired(cramped, 0.7 * hairline) is none
  expect Artwork.repaired(cramped, 0.65 * hairline) is not none
}
