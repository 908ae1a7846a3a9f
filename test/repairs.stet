// Judges a design's repairs as they're written in the SVG.
import /src/artwork { Artwork }
import /src/geometry { Point, distance }
import /src/ribbon { Rung }
import /src/sheet
import ./inspection { Print, uncut }
import ./proofreading { Monogram, monograms_on }
import ./ruler

pub type Flaw =
  | fine_stroke
  | fine_paper
  | fine_border
  | broken_rule
  | other_upper_stroke
  | needless_cut
  | cut_joint

// Returns all that's wrong with this artwork, for a press that holds `finest` of the frame's units.
pub fn flaws(made: Artwork, finest: F64) -> List<Flaw> {
  drawn = monograms_on(sheet.svg([sheet.Numbered { number: 1, artwork: made }]))[0]
  var found = cutting_flaws(made, finest)
  if not (finest_stroke(made, drawn) >= finest) { found.push(:fine_stroke) }
  if not (ruler.paper_between_letters(drawn) >= finest) { found.push(:fine_paper) }
  if not (ruler.finest_in_border(drawn) >= finest) { found.push(:fine_border) }

  printed = Print { ..Print.of(made.design), inks: made.inks, widened_to: finest }
  initials = made.design.placement.spots.map(spot => spot.letter)
  if not printed.breaches(initials, made.design.frame).is_empty() { found.push(:broken_rule) }
  for woven in made.design.weave.crossings {
    upper = drawn.initials[woven.over().letter]
    if not upper.shapes.any(shape => shape.contains(woven.crossing.at)) {
      found.push(:other_upper_stroke)
    }
  }

  Flaw.all.filter(flaw => found.has(flaw))
}

fn finest_stroke(made: Artwork, drawn: Monogram) -> F64 {
  pen = made.design.placement.pen
  var least = F64.infinity()
  for letter, spot in made.design.placement.spots {
    strokes = uncut(spot, pen)
    outlines = strokes.flat_map(one => one.outline.edges())
    tips = strokes.flat_map(one => [one.rung(0.0), one.rung(one.length())])
    for shape in drawn.initials[letter].shapes {
      narrowest = ruler.narrowest_in(shape, outlines, place => {
        tips.any(tip => distance(place, tip.center) < half_width(tip) + 3.0 * pen.size)
      })

      least = min(least, narrowest)
    }
  }

  least
}

// A serif may flare on just one side.
fn half_width(tip: Rung) -> F64 {
  max(distance(tip.left, tip.center), distance(tip.right, tip.center))
}

// A corner that the unrepaired design doesn't have is on a cut that was moved.
fn cutting_flaws(made: Artwork, finest: F64) -> List<Flaw> {
  var found = List<Flaw>()
  for letter, spot in made.design.placement.spots {
    (unrepaired, strokes) = (made.design.ink(letter), uncut(spot, made.design.placement.pen))
    for index, piece in made.inks[letter] {
      for corner in piece.corners {
        if unrepaired[index].corners.has(corner) { continue }
        if strokes.count(one => one.outline.distance_to(corner) < 0.001) != 1 {
          found.push(:cut_joint)
        }

        if paper_around(corner, letter, made) > 1.1 * finest + 0.02 { found.push(:needless_cut) }
      }
    }
  }

  found
}

fn paper_around(place: Point, letter: Size, made: Artwork) -> F64 {
  others = (made.inks[..letter] + made.inks[letter + 1..]).flat_map(ink => ink)
  others.map(piece => piece.distance_to(place)).min() else panic("there's another letter")
}
