// Cuts a gap in the lower stroke at each crossing. The gaps are bare, and not painted over, so a
// monogram can be printed in one ink, on any paper, or sent to a cutter.
import ./crossings { Glyph, Pass }
import ./geometry { Point, Polygon, Segment, Span }
import ./precision { rounding }
import ./ribbon { Pen, Ribbon }
import ./weave { Weave }

// A cut is measured along these threads, from the left edge of a ribbon to its right, so that it
// can follow an upper stroke that's curved.
const threads = [0.0, 0.25, 0.5, 0.75, 1.0]

// Where a piece ends on each thread.
type Cut = List<F64>

// A gap can't be made wide enough, or would leave too short a piece.
pub type NoRoom {}

// Returns what's left of one letter's ink. The pieces all run counterclockwise, so they can be
// filled as one shape. A gap with less than `least_gap` of paper beside its upper stroke is cut
// wider, and no piece beside a gap may be shorter than that either.
pub fn pieces(
  letter: Size,
  glyphs: [Glyph],
  woven: Weave,
  pen: Pen,
  least_gap: F64 = 0.0,
) -> List<Polygon> {
  var all_pieces = List<Polygon>()
  for stroke, lower in glyphs[letter].ribbons {
    dives = woven.crossings
      .filter(one => one.under().letter == letter and one.under().stroke == stroke)
      .sorted_by(one => one.under().along)

    others = glyphs[letter].ribbons[..stroke] + glyphs[letter].ribbons[stroke + 1..]
    joined = others.flat_map(other => other.outline.edges())
    var previous = List.filled(threads.size, 0.0)
    for dive in dives {
      upper = glyphs[dive.over().letter].ribbons[dive.over().stroke]
      gap = threads.map(across => gap_in_thread(lower, across, dive.under(), upper, pen))
      room = room_around(dive.under(), lower, woven)
      before = cut_back(gap.map(span => span.from), room.from, joined, lower, upper, least_gap)
      if length_between(lower, previous, before) < least_gap { fail NoRoom {} }

      all_pieces.push(piece_between(lower, previous, before))
      previous = cut_back(gap.map(span => span.to), room.to, joined, lower, upper, least_gap)
    }

    tip = List.filled(threads.size, lower.length())
    if not dives.is_empty() and length_between(lower, previous, tip) < least_gap { fail NoRoom {} }

    all_pieces.push(piece_between(lower, previous, tip))
  }

  all_pieces
}

// Returns the part of a thread that's within the pen's gap of the upper stroke.
fn gap_in_thread(lower: Ribbon, across: F64, pass: Pass, upper: Ribbon, pen: Pen) -> Span {
  stops = List.filled_by(33, step => geometry.mix(pass.zone.from, pass.zone.to, F64(step) / 32.0))
  covered = stops.first_where(
    along => upper.outline.distance_to(lower.rung(along).at(across)) < pen.gap()
  ) else panic("a lower stroke meets the upper one inside its zone")

  Span {
    from: last_clear(pass.zone.from, covered, lower, across, upper, pen.gap()),
    to: last_clear(pass.zone.to, covered, lower, across, upper, pen.gap()),
  }
}

// Closes in on the edge of the gap, which is between a clear place and a covered one.
fn last_clear(
  clear: F64,
  covered: F64,
  lower: Ribbon,
  across: F64,
  upper: Ribbon,
  width: F64,
) -> F64 {
  var outside = clear, inside = covered
  for _ in 0..20 {
    middle = (outside + inside) / 2.0
    is_covered = upper.outline.distance_to(lower.rung(middle).at(across)) < width
    if is_covered { inside = middle } else { outside = middle }
  }

  outside
}

// The part of the lower stroke that a gap may spread over. It stops at the stroke's serifs, joints
// and feature, and at the zones of its other crossings.
fn room_around(dive: Pass, lower: Ribbon, woven: Weave) -> Span {
  var kept = List<Span>(), room = lower.body
  if lower.feature is some(feature) { kept.push(feature) }
  for one in woven.crossings {
    for pass in [one.over(), one.under()] {
      if (pass.letter, pass.stroke) == (dive.letter, dive.stroke) { kept.push(pass.zone) }
    }
  }

  for span in kept {
    if span.to < dive.along { room.from = max(room.from, span.to) }
    if span.from > dive.along { room.to = min(room.to, span.from) }
  }

  room
}

// Each round of `cut_back` asks for this much more than was lacking, or it might creep toward
// `least_gap` and never get there. It's too little for a sheet to show.
const overshoot = 0.001

// Moves one side of a gap toward `limit`, until it has `least_gap` of paper. A joint can reach into
// a stroke's body, so the cut also has to miss the `joined` edges of its letter's other strokes.
fn cut_back(
  take cut: Cut,
  limit: F64,
  joined: [Segment],
  lower: Ribbon,
  upper: Ribbon,
  least_gap: F64,
) -> Cut {
  var width = least_gap
  while paper_beside(cut, lower, upper) < least_gap {
    for index, across in threads {
      cut[index] = next_clear(cut[index], limit, lower, across, upper, width)
    }

    if geometry.least_distance(line_of(cut, lower), joined) < rounding { fail NoRoom {} }

    // A cut is straight between its threads, where a curve can bulge toward it.
    width += least_gap - paper_beside(cut, lower, upper) + overshoot
  }

  cut
}

// Returns the first place on the way to `limit` where a thread is `width` from the upper stroke.
fn next_clear(
  start: F64,
  limit: F64,
  lower: Ribbon,
  across: F64,
  upper: Ribbon,
  width: F64,
) -> F64 {
  var covered = start, next = start
  while upper.outline.distance_to(lower.rung(next).at(across)) < width {
    if next == limit { fail NoRoom {} }

    covered = next
    next = if limit > start {
      min(next + width / 4.0, limit)
    } else {
      max(next - width / 4.0, limit)
    }
  }

  last_clear(next, covered, lower, across, upper, width)
}

fn paper_beside(cut: Cut, lower: Ribbon, upper: Ribbon) -> F64 {
  geometry.least_distance(line_of(cut, lower), upper.outline.edges())
}

fn length_between(inked: Ribbon, start: Cut, end: Cut) -> F64 {
  geometry.least_distance(line_of(start, inked), line_of(end, inked))
}

fn line_of(cut: Cut, inked: Ribbon) -> List<Segment> {
  geometry.chain(List.filled_by(threads.size, index => inked.rung(cut[index]).at(threads[index])))
}

fn piece_between(inked: Ribbon, start: Cut, end: Cut) -> Polygon {
  (left, right) = (0, threads.size - 1)
  var corners = List<Point>()
  for index, across in threads { corners.push(inked.rung(start[index]).at(across)) }
  for rung in inked.rungs {
    if start[right] < rung.along < end[right] { corners.push(rung.right) }
  }

  for index, across in reverse threads { corners.push(inked.rung(end[index]).at(across)) }
  for rung in reverse inked.rungs {
    if start[left] < rung.along < end[left] { corners.push(rung.left) }
  }

  Polygon { corners }
}
