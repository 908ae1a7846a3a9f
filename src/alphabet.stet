// The built-in stroke alphabet. Each letter is designed in a square from 0 to 100, and lists its
// strokes in the order in which they'd be written. Strokes that join have to meet on their center
// lines, since any distance between those grows as the letter is stretched, and the ink doesn't.
import ./geometry { point }
import ./stroke { Stroke, bar, curve, stem }

// `width` is the letter's natural width, for a height of 1.
pub table Letter | width: F64 {
  a              | 0.95
  b              | 0.66
  c              | 0.84
  d              | 0.84
  e              | 0.66
  f              | 0.64
  g              | 0.88
  h              | 0.78
  i              | 0.52
  j              | 0.62
  k              | 0.76
  l              | 0.66
  m              | 1.05
  n              | 0.80
  o              | 0.92
  p              | 0.66
  q              | 0.92
  r              | 0.78
  s              | 0.62
  t              | 0.84
  u              | 0.78
  v              | 0.92
  w              | 1.30
  x              | 0.82
  y              | 0.86
  z              | 0.74
}

pub fn Letter.capital(self) -> Text { @name.upper_ascii() }

// A roman L can cross another only once, however they're stretched, and that's too few to weave.
// An H and a W cross only at shallow angles. A roman E can't be woven with a J whose stem comes
// first. So such letters have a swash form too.
pub type Form = roman | swash

pub fn Letter.forms(self) -> List<Form> {
  if swash_strokes(self) is none { [:roman] } else { [:roman, :swash] }
}

pub fn Letter.strokes(self, form: Form) -> List<Stroke> {
  match form {
    :roman => roman_strokes(self)
    :swash => swash_strokes(self) else panic("the form is one of the letter's forms")
  }
}

// Where the middle of the stem is in the letter's square, if it has just one upright stem. A J's is
// its straight part, and a Y's is the part below its fork.
pub table stem_x(letter: Letter, form: Form) -> F64? {
  :b or :d or :e or :f or :k or :p or :r | _      => 0.0
  :i or :y                               | _      => 50.0
  :j                                     | _      => 74.0
  :l                                     | :roman => 0.0
  :l                                     | :swash => 20.0
  :t                                     | :roman => 50.0
  :t                                     | :swash => 58.0
  _                                      | _      => none
}

const thin = 0.0
const thick = 1.0

fn roman_strokes(letter: Letter) -> List<Stroke> {
  match letter {
    :a => [
      stem((0, 0), (50, 100), thin, :serif, :square),
      stem((100, 0), (50, 100), thick, :serif, :apex),
      bar(17, 83, 34, :joined, :joined).identifying(),
    ]
    :b => [
      stem((0, 0), (0, 100), thick, :left_serif, :left_serif),
      bowl(88, 54).identifying(0.75, 1.0),  // the waist
      curve(
        [(42, 54, 0, thin), (100, 27, 270, thick), (48, 0, 180, thin), (0, 0, 180, thin)],
        :joined,
        :joined,
      ),
    ]
    :c => [
      curve(
        [
          (97, 84, 130, thin),
          (56, 101, 180, thin),
          (0, 50, 270, thick),
          (56, -1, 0, thin),
          (100, 20, 55, thin),
        ],
        :left_serif,
        :square,
      )
        .identifying(0.9, 1.0),  // the open lip
    ]
    :d => [
      stem((0, 0), (0, 100), thick, :left_serif, :left_serif).identifying(0.0, 0.12),  // the corner
      bowl(100, 0),
    ]
    :e => [
      stem((0, 0), (0, 100), thick, :left_serif, :left_serif),
      bar(0, 96, 100, :joined, :right_serif),
      bar(0, 74, 52, :joined, :serif).identifying(),
      bar(0, 100, 0, :joined, :left_serif).identifying(0.75, 1.0),
    ]
    :f => [
      stem((0, 0), (0, 100), thick, :serif, :left_serif),
      bar(0, 100, 100, :joined, :right_serif),
      bar(0, 78, 50, :joined, :serif).identifying(),
    ]
    :g => [
      curve(
        [
          (92, 84, 130, thin),
          (54, 101, 180, thin),
          (0, 50, 270, thick),
          (52, -1, 0, thin),
          (92, 30, 90, 0.9),
          (92, 44, 90, 0.9),
        ],
        :left_serif,
        :joined,
      )
        .identifying(0.9, 1.0),  // the throat
      bar(60, 106, 44, :square, :square).identifying(),
    ]
    :h => [
      stem((0, 0), (0, 100), thick, :serif, :serif),
      bar(0, 100, 52, :joined, :joined).identifying(),
      stem((100, 0), (100, 100), thick, :serif, :serif),
    ]
    // A bare stem would have too little to weave with, so the I has bars.
    :i => [
      bar(0, 100, 100, :square, :square).identifying(0.4, 0.6),
      stem((50, 0), (50, 100), thick, :serif, :serif),
      bar(0, 100, 0, :square, :square).identifying(0.4, 0.6),
    ]
    :j => [bar(26, 108, 100, :square, :square), hook()]
    :k => [
      stem((0, 0), (0, 100), thick, :serif, :serif),
      stem((0, 50), (90, 100), thin, :branch, :serif).identifying(0.0, 0.25),  // the knee
      stem((100, 0), (0, 50), thick, :serif, :branch).identifying(0.75, 1.0),
    ]
    :l => [
      stem((0, 0), (0, 100), thick, :left_serif, :serif),
      bar(0, 100, 0, :joined, :left_serif).identifying(0.75, 1.0),
    ]
    :m => [
      stem((0, 0), (0, 100), thin, :serif, :left_serif),
      stem((50, 10), (0, 100), thick, :apex, :apex).identifying(0.0, 0.2),  // the middle point
      stem((50, 10), (100, 100), thin, :square, :square).identifying(0.0, 0.2),
      stem((100, 0), (100, 100), thick, :serif, :right_serif),
    ]
    :n => [
      stem((0, 0), (0, 100), thin, :serif, :left_serif),
      stem((100, 0), (0, 100), thick, :apex, :apex).identifying(0.4, 0.6),
      stem((100, 0), (100, 100), thin, :square, :serif),
    ]
    // An O is known by having nothing added.
    :o => [ring()]
    :p => [
      stem((0, 0), (0, 100), thick, :serif, :left_serif),
      bowl(100, 44).identifying(0.85, 1.0),  // where the bowl closes
    ]
    :q => [
      ring(),
      // the tail
      curve([(52, 26, 345, thin), (80, 2, 305, thick), (110, -12, 10, thin)], :square, :square)
        .identifying(),
    ]
    :r => [
      stem((0, 0), (0, 100), thick, :serif, :left_serif),
      bowl(82, 50),
      stem((100, 0), (42, 50), thick, :right_serif, :joined).identifying(),  // the leg
    ]
    :s => [
      curve(
        [
          (90, 85, 135, thin),
          (48, 101, 180, thin),
          (4, 76, 270, 0.55),
          (51, 51, 349, thick),
          (100, 25, 270, 0.55),
          (52, -1, 180, thin),
          (2, 17, 130, thin),
        ],
        :left_serif,
        :left_serif,
      )
        .identifying(0.45, 0.53),  // the spine
    ]
    :t => [
      bar(0, 100, 100, :right_serif, :right_serif).identifying(0.4, 0.6),
      stem((50, 0), (50, 100), thick, :serif, :joined),
    ]
    :u => [
      curve(
        [
          (0, 100, 270, thick),
          (0, 38, 270, thick),
          (52, -1, 0, 0.1),
          (100, 38, 90, thin),
          (100, 100, 90, thin),
        ],
        :serif,
        :serif,
      )
        .identifying(0.47, 0.53),  // the round bottom
    ]
    :v => [
      stem((50, 0), (0, 100), thick, :apex, :serif).identifying(0.0, 0.2),  // the point
      stem((50, 0), (100, 100), thin, :square, :serif).identifying(0.0, 0.2),
    ]
    :w => [
      stem((25, 0), (0, 100), thick, :apex, :serif),
      stem((25, 0), (50, 92), thin, :square, :square).identifying(0.8, 1.0),  // the middle peak
      stem((75, 0), (50, 92), thick, :apex, :apex).identifying(0.8, 1.0),
      stem((75, 0), (100, 100), thin, :square, :serif),
    ]
    :x => [
      stem((100, 0), (4, 100), thick, :serif, :serif).identifying(0.38, 0.62),
      stem((0, 0), (96, 100), thin, :serif, :serif).identifying(0.38, 0.62),
    ]
    :y => [
      stem((50, 46), (0, 100), 0.8, :branch, :serif).identifying(0.0, 0.3),  // the fork
      stem((50, 46), (100, 100), thin, :branch, :serif).identifying(0.0, 0.3),
      stem((50, 0), (50, 46.5), thick, :serif, :joined),
    ]
    :z => [
      bar(2, 95, 100, :right_serif, :joined),
      stem((5, 0), (95, 100), thick, :square, :square).identifying(0.4, 0.6),
      bar(5, 100, 0, :joined, :left_serif),
    ]
  }
}

fn swash_strokes(letter: Letter) -> List<Stroke>? {
  match letter {
    :j => [
      curve(
        [(-8, 56, 170, thin), (-36, 78, 90, 0.5), (10, 100, 0, thin), (108, 100, 0, thin)],
        :drop,
        :square,
      ),
      hook(),
    ]
    :l => [
      curve([(-32, 70, 120, thin), (-4, 100, 0, thin), (20, 100, 0, thin)], :drop, :joined),
      stem((20, 0), (20, 100), thick, :left_serif, :square),
      curve([(20, 0, 0, thin), (84, 0, 0, thin), (118, 30, 100, thin)], :joined, :drop)
        .identifying(0.75, 1.0),
    ]
    :t => [
      curve(
        [(14, 48, 170, thin), (-8, 72, 90, 0.6), (28, 100, 0, thin), (104, 100, 0, thin)],
        :drop,
        :right_serif,
      ).identifying(0.62, 0.82),  // the head, on both sides of the stem
      stem((58, 0), (58, 100), thick, :serif, :joined),
    ]
    :a => [flourish(letter, :foot_left)] + roman_strokes(letter)
    :b | :d | :e | :f | :h | :k | :m | :p | :r | :u =>
      [flourish(letter, :head_left)] + roman_strokes(letter)
    :x => [flourish(letter, :head_left, inset: 4.0)] + roman_strokes(letter)
    :n | :v | :w =>
      [flourish(letter, :head_left)] + roman_strokes(letter) + [flourish(letter, :head_right)]
    // Its thin arm leans so far that a flourish from the very corner would leave a nick below.
    :y => [flourish(letter, :head_left)]
      + roman_strokes(letter)
      + [flourish(letter, :head_right, inset: 1.0)]
    else => none
  }
}

// Where a flourish starts, and which way it goes along each axis.
table Corner | x: F64 | y: F64 | sideways: F64 | vertically: F64 {
  head_left  | 0.0    | 100.0  | -1.0          | -1.0
  head_right | 100.0  | 100.0  | 1.0           | -1.0
  foot_left  | 0.0    | 0.0    | -1.0          | 1.0
}

// A hairline that leaves a corner sideways, and curls back toward the letter's middle height.
fn flourish(letter: Letter, corner: Corner, inset: F64 = 0.0) -> Stroke {
  curl = curve(
    [(0, 0, 0, thin), (16, 0, 0, thin), (44, 22, 90, 0.3), (30, 40, 170, thin)],
    :joined,
    :drop,
  )
  curl.stretched(
    point(corner.sideways / letter.width, corner.vertically),
    point(corner.x - corner.sideways * inset, corner.y),
  )
}

// Leaves the top of a stem, swells out to `right`, and comes back at the height `bottom`.
fn bowl(right: F64, bottom: F64) -> Stroke {
  shoulder = right * 0.45
  curve(
    [
      (0, 100, 0, thin),
      (shoulder, 100, 0, thin),
      (right, (100.0 + bottom) / 2.0, 270, thick),
      (shoulder, bottom, 180, thin),
      (0, bottom, 180, thin),
    ],
    :joined,
    :joined,
  )
}

// The stem of a J.
fn hook() -> Stroke {
  knots: [stroke.Knot; 4] = [
    (74, 100, 270, thick),
    (74, 32, 270, thick),
    (34, -1, 180, thin),
    (0, 28, 80, thin),
  ]
  curve(knots, :joined, :drop).identifying(0.8, 1.0)
}

// Nothing may cross the seam where a ring closes, so it's kept away from the top and the sides,
// where a centered letter would.
fn ring() -> Stroke {
  seam = (85.36, 14.64, 45.0, 0.5)
  curve(
    [seam, (100, 50, 90, thick), (50, 100, 180, thin), (0, 50, 270, thick), (50, 0, 0, thin), seam],
    :joined,
    :joined,
  )
}
