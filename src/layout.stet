// Proposes placements. A layout is a style and a row of dials, and every setting of the dials gives
// letters that aren't too distorted to read, with their middles in order.
import random { Rng }
import ./alphabet { Form, Letter }
import ./design { Placement, Spot }
import ./geometry { Point, mix, point }
import ./ribbon { Pen }

pub type Initials = List<Letter> where 2 <= it.size <= 3

pub type Style =
  | stepped   // The letters are the same height, and evenly spaced along a line.
  | centered  // Two letters share a middle, or two small ones flank a large one.
  | free      // Each letter has its own size and place.

// Each dial goes from 0 to 1.
type Dials { spread: F64, rise: F64, height: F64, stretch: F64 }

fn Dials.random(edit rng: Rng) -> Dials {
  Dials { spread: rng.float(), rise: rng.float(), height: rng.float(), stretch: rng.float() }
}

pub type Layout {
  pub readonly style: Style,
  pub readonly initials: Initials,
  forms: List<Form>,
  dials: List<Dials>,
  boldness: F64,
}

const least_stretch = 0.62
const most_stretch = 1.6

// The height of the shortest letter, as a share of the tallest.
const least_height = 0.55

pub fn Layout.random(initials: Initials, edit rng: Rng) -> Layout {
  claim result.initials == initials

  style = Style.all[rng.below(Style.all.size)]
  var forms = List<Form>(), dials = List<Dials>()
  for letter in initials {
    forms.push(rng.choice(letter.forms()) else panic("every letter has a form"))
    dials.push(Dials.random(edit rng))
  }

  // Most overlaps are too tight for a bold pen, and a fine one can be made bolder later.
  Layout { style, initials, forms, dials, boldness: rng.float().powi(2) }
}

// Sets the last letter's dials afresh. In the free style, that doesn't move the other letters.
pub fn Layout.with_last_moved(self, edit rng: Rng) -> Layout {
  claim result.initials == @initials

  var next = self
  next.dials[@dials.size - 1] = Dials.random(edit rng)
  next
}

// Turns some of the dials, by about `amount`.
pub fn Layout.nudged(self, amount: F64, edit rng: Rng) -> Layout {
  claim result.initials == @initials

  var next = self
  for edit dials in next.dials {
    dials = Dials {
      spread: turned(dials.spread, amount, edit rng),
      rise: turned(dials.rise, amount, edit rng),
      height: turned(dials.height, amount, edit rng),
      stretch: turned(dials.stretch, amount, edit rng),
    }
  }

  next.boldness = turned(@boldness, 2.0 * amount, edit rng)
  next
}

// A dial stops at its ends.
fn turned(dial: F64, amount: F64, edit rng: Rng) -> F64 {
  if rng.chance(0.5) { dial } else { (dial + amount * (2.0 * rng.float() - 1.0)).clamp(0.0, 1.0) }
}

pub fn Layout.placement(self) -> Placement {
  claim result.spells(@initials)

  var spots = List<Spot>()
  for index, letter in @initials {
    stretch = least_stretch * (most_stretch / least_stretch).pow(@dials[index].stretch)
    spots.push(Spot {
      letter,
      form: @forms[index],
      center: point(0.0, 0.0),
      height: @height(index),
      stretch,
    })
  }

  for index in 1..spots.size {
    spots[index].center = spots[index - 1].center + @step_to(index, spots)
  }

  // A letter 120 high suits a pen of size 1, at the boldest.
  mean_height = spots.sum(spot => spot.height) / F64(spots.size)
  Placement { spots, pen: Pen { size: mean_height / 120.0 * mix(0.5, 1.0, @boldness) } }
}

fn Layout.height(self, index: Size) -> F64 {
  dial = match @style {
    :stepped => 1.0
    :centered if @initials.size == 3 => if index == 1 { 1.0 } else { @dials[0].height }
    :centered | :free => @dials[index].height
  }

  mix(least_height, 1.0, dial)
}

// The way from the letter before to this one. It never leads left, so their middles are in order.
fn Layout.step_to(self, index: Size, spots: [Spot]) -> Point {
  match @style {
    :stepped => @dials[1].step(spots)
    :centered if spots.size == 2 => point(0.0, 0.0)
    :centered => @dials[1].step(spots) * point(1.0, if index == 1 { 0.6 } else { -0.6 })
    :free => @dials[index].step(spots[index - 1..index + 1])
  }
}

// At the widest spread the letters are side by side, and only their flourishes meet.
fn Dials.step(self, neighbors: [Spot]) -> Point {
  size = point(neighbors.sum(spot => spot.size().x), neighbors.sum(spot => spot.height))
    / F64(neighbors.size)
  point(mix(0.1, 1.25, @spread), mix(-0.6, 0.5, @rise)) * size
}
