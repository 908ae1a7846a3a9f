// Cuts a gap in the lower stroke at each crossing. The gaps are bare, and not painted over, so a
// monogram can be printed in one ink, on any paper, or sent to a cutter.
import ./crossings { Glyph, Pass }
import ./geometry { Point, Polygon, Span }
import ./ribbon { Pen, Ribbon }
import ./weave { Weave }

// A cut is measured along these threads, from the left edge of a ribbon to its right, so that it
// can follow an upper stroke that's curved.
const threads = [0.0, 0.25, 0.5, 0.75, 1.0]

// The part that's missing from each thread.
type Gap = List<Span>

// Returns what's left of one letter's ink. The pieces all run counterclockwise, so they can be
// filled as one shape.
pub fn pieces(letter: Size, glyphs: [Glyph], woven: Weave, pen: Pen) -> List<Polygon> {
  var all_pieces = List<Polygon>()
  for stroke, lower in glyphs[letter].ribbons {
    dives = woven.crossings
      .filter(one => one.under().letter == letter and one.under().stroke == stroke)
      .sorted_by(one => one.under().along)

    var previous = List.filled(threads.size, Span { from: 0.0, to: 0.0 })
    for dive in dives {
      upper = glyphs[dive.over().letter].ribbons[dive.over().stroke]
      gap = threads.map(across => gap_in_thread(lower, across, dive.under(), upper, pen))
      all_pieces.push(piece_between(lower, previous, gap))
      previous = gap
    }

    tip = List.filled(threads.size, Span { from: lower.length(), to: lower.length() })
    all_pieces.push(piece_between(lower, previous, tip))
  }

  all_pieces
}

// Returns the part of a thread that's within the pen's gap of the upper stroke.
fn gap_in_thread(lower: Ribbon, across: F64, pass: Pass, upper: Ribbon, pen: Pen) -> Span {
  stops = List.filled_by(33, step => geometry.mix(pass.zone.from, pass.zone.to, F64(step) / 32.0))
  covered = stops.first_where(
    along => upper.outline.distance_to(lower.rung(along).at(across)) < pen.gap()
  ) else panic("a lower stroke meets the upper one inside its zone")

  Span {
    from: last_clear(pass.zone.from, covered, lower, across, upper, pen),
    to: last_clear(pass.zone.to, covered, lower, across, upper, pen),
  }
}

// Closes in on the edge of the gap, which is between a clear place and a covered one.
fn last_clear(
  clear: F64,
  covered: F64,
  lower: Ribbon,
  across: F64,
  upper: Ribbon,
  pen: Pen,
) -> F64 {
  var outside = clear, inside = covered
  for _ in 0..20 {
    middle = (outside + inside) / 2.0
    is_covered = upper.outline.distance_to(lower.rung(middle).at(across)) < pen.gap()
    if is_covered { inside = middle } else { outside = middle }
  }

  outside
}

fn piece_between(inked: Ribbon, before: Gap, after: Gap) -> Polygon {
  (left, right) = (0, threads.size - 1)
  var corners = List<Point>()
  for index, across in threads { corners.push(inked.rung(before[index].to).at(across)) }
  for rung in inked.rungs {
    if before[right].to < rung.along < after[right].from { corners.push(rung.right) }
  }

  for index, across in reverse threads { corners.push(inked.rung(after[index].from).at(across)) }
  for rung in reverse inked.rungs {
    if before[left].to < rung.along < after[left].from { corners.push(rung.left) }
  }

  Polygon { corners }
}
