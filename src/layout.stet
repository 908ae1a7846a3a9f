// Proposes placements. A layout is a style and a row of dials, and every setting of the dials gives
// letters that are in order and not too distorted to read.
import random { Rng }
import ./alphabet { Form, Letter }
import ./design { Placement, Spot }
import ./geometry { mix, point }
import ./ribbon { Pen }

pub type Initials = List<Letter> where 2 <= it.size <= 3

pub type Style =
  | stepped   // The letters are the same height, and evenly spaced along a line.
  | centered  // Two letters share a middle, or two small ones flank a large one.
  | free      // Each letter has its own size and place.

// Each dial goes from 0 to 1.
type Dials { spread: F64, rise: F64, height: F64, stretch: F64 }

pub type Layout {
  pub readonly style: Style,
  initials: Initials,
  forms: List<Form>,
  dials: List<Dials>,
  boldness: F64,
}

const least_stretch = 0.62
const most_stretch = 1.6

// The height of the shortest letter, as a share of the tallest.
const least_height = 0.55

pub fn Layout.random(initials: Initials, edit rng: Rng) -> Layout {
  style = Style.all[rng.below(Style.all.size)]
  var forms = List<Form>(), dials = List<Dials>()
  for letter in initials {
    forms.push(rng.choice(letter.forms()) else panic("every letter has a form"))
    dials.push(Dials {
      spread: rng.float(),
      rise: rng.float(),
      height: rng.float(),
      stretch: rng.float(),
    })
  }

  // Most overlaps are too tight for a bold pen, and a fine one can be made bolder later.
  Layout { style, initials, forms, dials, boldness: rng.float().powi(2) }
}

// Turns some of the dials, by about `amount`.
pub fn Layout.nudged(self, amount: F64, edit rng: Rng) -> Layout {
  var next = self
  for edit dials in next.dials {
    dials = Dials {
      spread: turned(dials.spread, amount, edit rng),
      rise: turned(dials.rise, amount, edit rng),
      height: turned(dials.height, amount, edit rng),
      stretch: turned(dials.stretch, amount, edit rng),
    }
  }

  next.boldness = turned(@boldness, 2.0 * amount, edit rng)
  next
}

// A dial stops at its ends.
fn turned(dial: F64, amount: F64, edit rng: Rng) -> F64 {
  if rng.chance(0.5) { dial } else { (dial + amount * (2.0 * rng.float() - 1.0)).clamp(0.0, 1.0) }
}

pub fn Layout.placement(self) -> Placement {
  var spots = List<Spot>()
  for index, letter in @initials {
    (center, height) = match @style {
      :stepped => @stepped_place(index)
      :centered => if @initials.size == 2 { @nested_place(index) } else { @flanking_place(index) }
      :free => @free_place(index)
    }

    stretch = least_stretch * (most_stretch / least_stretch).pow(@dials[index].stretch)
    spots.push(Spot { letter, form: @forms[index], center, height, stretch })
  }

  (finest, boldest) = if @initials.size == 2 { (0.6, 1.1) } else { (0.45, 0.9) }
  Placement { spots, pen: Pen { size: mix(finest, boldest, @boldness) } }
}

// How far a letter is from the one before it. It's always to the right, so they read in order.
fn Dials.step(self) -> geometry.Point { point(mix(0.1, 0.8, @spread), mix(-0.55, 0.4, @rise)) }

fn Layout.stepped_place(self, index: Size) -> (geometry.Point, F64) {
  (@dials[0].step() * F64(index), 1.0)
}

fn Layout.nested_place(self, index: Size) -> (geometry.Point, F64) {
  (point(0.0, 0.0), mix(least_height, 1.0, @dials[index].height))
}

fn Layout.flanking_place(self, index: Size) -> (geometry.Point, F64) {
  if index == 1 { return (point(0.0, 0.0), 1.0) }

  step = @dials[0].step()
  (point(step.x * F64(index - 1), step.y * 0.6), mix(least_height, 1.0, @dials[0].height))
}

fn Layout.free_place(self, index: Size) -> (geometry.Point, F64) {
  var center = point(0.0, 0.0)
  for dials in @dials[..index] { center += dials.step() * 0.8 }
  (center, mix(least_height, 1.0, @dials[index].height))
}
