import random
import ./geometry { Bounds, Point }
import ./layout { Initials, Layout }
import ./ribbon { Pen, Ribbon }
import /test/features { features_of }
import /test/stems

// The letter is 100 high.
fn inked(letter: Letter, form: Form, pen: Pen, stretch: F64 = 1.0) -> List<Ribbon> {
  letter.strokes(form).map(skeleton => {
    Ribbon(skeleton.stretched(point(letter.width * stretch, 1.0), point(0.0, 0.0)), pen)
  })
}

// Whether a's center line runs into b's ink.
fn touches(a: Ribbon, b: Ribbon) -> Bool {
  any link in 0..a.rungs.size - 1 {
    any edge in 0..b.outline.corners.size {
      a.link(link).crossing(b.outline.edge(edge)) is not none
    }
  }
}

fn is_in_one_piece(take loose: List<Ribbon>) -> Bool {
  var joined: List<Ribbon> = [loose.remove(0)]
  while loose.find_where(a => joined.any(b => touches(a, b) or touches(b, a))) is some(next) {
    joined.push(loose.remove(next))
  }

  loose.is_empty()
}

expect Letter.all.map(letter => letter.capital()).join("") == "ABCDEFGHIJKLMNOPQRSTUVWXYZ"

// A letter's skeleton is stretched and its pen isn't, so joints have to be tried with all of these.
const stretches = [0.61, 0.8, 1.0, 1.3, 1.61]
const pen_sizes = [0.29, 0.4, 0.6, 0.9, 1.29]

test "no layout goes beyond the stretches and pens that are tried here" (
  initials: Initials,
  seed: u32,
) {
  var rng = random.new(seed)
  var proposal = Layout.random(initials, edit rng)
  for _ in 0..20 {
    // So large a nudge leaves most dials at one end or the other.
    proposal = proposal.nudged(5.0, edit rng)
    placement = proposal.placement()
    for spot in placement.spots {
      expect stretches[0] <= spot.stretch <= stretches[4]
      expect pen_sizes[0] <= placement.pen.size * 100.0 / spot.height <= pen_sizes[4]
    }
  }
}

test "every letter is in one piece, at any stretch and with any pen" {
  (letter, stretch, size) = (each(Letter.all), each(stretches), each(pen_sizes))
  for form in letter.forms() {
    expect is_in_one_piece(inked(letter, form, Pen { size }, stretch))
  }
}

test "a wide M, X, Y or Z holds together under a fine pen" {
  letter = each(Letter.m, Letter.x, Letter.y, Letter.z)
  for form in letter.forms() {
    expect is_in_one_piece(inked(letter, form, Pen { size: 0.31 }, stretch: 1.5))
  }
}

// Whether the end that's `along` one stroke is covered by the others, to a thousandth of the
// height.
fn is_buried(ribbons: [Ribbon], index: Size, along: F64) -> Bool {
  others = ribbons[..index] + ribbons[index + 1..]
  every step in 0..=10 {
    place = ribbons[index].rung(along).at(F64(step) / 10.0)
    others.any(other => other.outline.distance_to(place) < 0.1)
  }
}

test "no corner of a joint sticks out, at any stretch and with any pen" {
  (letter, stretch, size) = (each(Letter.all), each(stretches), each(pen_sizes))
  for form in letter.forms() {
    ribbons = inked(letter, form, Pen { size }, stretch)
    for index, skeleton in letter.strokes(form) {
      if skeleton == ring() { continue }  // It joins itself, and has its own test.
      if skeleton.start is :joined | :branch { expect is_buried(ribbons, index, 0.0) }
      if skeleton.end is :joined | :branch {
        expect is_buried(ribbons, index, ribbons[index].length())
      }
    }
  }
}

test "the leg of a wide, bold K doesn't come out through its stem" {
  [upright, _, leg] =
    inked(:k, :roman, Pen { size: 1.1 }, stretch: 1.55) else panic("a K has three strokes")
  expect leg.bounds.low.x > upright.rung(50.0).left.x - 1e-9
}

test "a letter's one stem is drawn where `stem_x` says, at any stretch and with any pen" {
  (letter, stretch, size) = (each(Letter.all), each(stretches), each(pen_sizes))
  for form in letter.forms() {
    shapes = inked(letter, form, Pen { size }, stretch).map(one => one.outline)
    drawn = stems.stem_middle(letter.name, shapes)
    expect (drawn is none) == (stem_x(letter, form) is none)
    if (drawn, stem_x(letter, form)) is (some(middle), some(x)) {
      expect (middle - x * letter.width * stretch).abs() < 0.01
    }
  }
}

test "every letter but O has an identifying feature" {
  letter = each(Letter.all)
  for form in letter.forms() {
    expect letter.strokes(form).any(skeleton => skeleton.feature is not none) == (letter != :o)
  }
}

test "a Q is an O with a tail, and all of the tail identifies it" {
  strokes = Letter.q.strokes(:roman)
  expect strokes.size == 2 and strokes[..1] == Letter.o.strokes(:roman)
  expect strokes[1].feature == geometry.Span { from: 0.0, to: 1.0 }
}

// A letter is 12 lines of text high, and a character is half as wide as a line is high.
const cell = point(100.0 / 24.0, 100.0 / 12.0)

// The character that shows how much ink there is in the cell around `center`.
fn shade(ribbons: [Ribbon], center: Point) -> Str {
  near = ribbons.filter(one => one.bounds.is_near(Bounds { low: center, high: center }, cell.y))
  dots = List.filled_by(24, dot => point(F64(dot % 3 - 1) / 3.0, (F64(dot / 3) - 3.5) / 8.0))
  match dots.count(dot => near.any(one => one.outline.contains(center + dot * cell))) {
    0..=1 => " "
    2..=5 => "."
    6..=15 => "+"
    else => "#"
  }
}

// Lines of equal length: the letter's name, and then its picture.
fn picture(letter: Letter, form: Form) -> List<Text> {
  ribbons = inked(letter, form, Pen { size: 0.85 })
  bounds = Bounds.around(ribbons.flat_map(one => one.outline.corners))
  columns = ((bounds.high.x - bounds.low.x) / cell.x).ceil().to_int() else panic("ink is finite")
  lines = List.filled_by(15, row => {
    List
      .filled_by(columns, column => {
        "{shade(ribbons, point(bounds.low.x, 100.0) + point(F64(column) + 0.5, -F64(row)) * cell)}"
      })
      .join("")
  })

  ["{letter.capital()} {form.name}".pad_end(columns)] + lines
}

// Every form of every letter, three abreast.
fn specimen() -> Text {
  var pictures = List<List<Text>>(), page = ""
  for form in Form.all {
    for letter in Letter.all {
      if letter.forms().has(form) { pictures.push(picture(letter, form)) }
    }
  }

  for shelf in pictures.chunks(3) {
    for row in 0..shelf[0].size {
      page.add("{shelf.map(lines => lines[row].pad_end(32)).join("  ").trim_end()}\n")
    }
  }

  "{page.trim_end()}\n"
}

// After redrawing a letter on purpose, replace that file by the text of `specimen()`, and read the
// difference: the letter still has to look like itself.
const approved_specimen: [u8] = embed "specimen.txt"

test "every letter looks as it does in specimen.txt" {
  expect specimen() == approved_specimen.utf8_lossy()
}

test "an O has no crack where its ring closes" {
  scale = point(Letter.o.width * each(0.62, 1.0, 1.6), 1.0)
  inked_ring = Ribbon(ring().stretched(scale, point(7.3, -2.1)), Pen { size: 0.8 })
  across = each(0.1, 0.9)
  (before, after) = (inked_ring.rung(inked_ring.length() - 0.7), inked_ring.rung(1.0))
  expect every step in 0..=100 {
    inked_ring.outline.contains(before.at(across).mix(after.at(across), F64(step) / 100.0))
  }
}

// A mark is a share of its stroke's length, so it slides along a curve as the letter is stretched.
test "every feature is drawn, and is marked wherever it could be crossed, at any stretch" {
  (letter, stretch) = (each(Letter.all), each(0.62, 1.0, 1.6))
  scale = point(letter.width * stretch, 1.0)
  for form in letter.forms() {
    for feature in features_of(letter, form) {
      var drawn = 0
      for skeleton in letter.strokes(form) {
        one = Ribbon(skeleton.stretched(scale, point(0.0, 0.0)), Pen { size: 0.4 })
        alongs = List
          .filled_by(401, step => geometry.mix(one.body.from, one.body.to, F64(step) / 400.0))
          .filter(along => feature.has(one.rung(along).center / scale))
        unmarked = alongs.filter(along => not (one.feature is some(mark) and mark.has(along)))
        expect unmarked.map(along => one.rung(along).center / scale) == []
        drawn += alongs.size
      }

      expect drawn > 0
    }
  }
}
