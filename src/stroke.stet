// The skeleton of a stroke: the line that the pen follows, how hard it presses, and how it ends.
// A skeleton has no thickness, so a letter can be stretched without its strokes getting fatter.
import ./geometry { Point, Span, point }

// How a stroke starts or stops. Left and right are as the pen sees them on its way.
pub table End | flares_left: Bool | flares_right: Bool {
  joined      | false             | false  // It runs into another stroke of its letter.
  square      | false             | false
  apex        | false             | false  // It meets a thin stroke at a sharp corner, as in V.
  branch      | false             | false  // It's a stem that leaves a thick upright, as in Y.
  drop        | false             | false  // It swells into a teardrop.
  serif       | true              | true
  left_serif  | true              | false
  right_serif | false             | true
}

// A stem is straight, runs upward and has level ends, however it leans. A curve's ends are square
// to its direction.
pub type Kind = stem | curve

// A weight of 0 is a hairline, and 1 is the pen's full width.
pub data Node { at: Point, weight: F64 }

pub data Stroke {
  kind: Kind,
  nodes: List<Node>,
  start: End,
  end: End,
  // The part that tells this letter from others, in fractions of the stroke's length.
  feature: Span? = none,
} where nodes.size >= 2

pub fn stem(bottom: (F64, F64), top: (F64, F64), weight: F64, start: End, end: End) -> Stroke {
  require bottom.1 < top.1

  nodes: List<Node> = [
    Node { at: point(bottom.0, bottom.1), weight },
    Node { at: point(top.0, top.1), weight },
  ]
  Stroke { kind: :stem, nodes, start, end }
}

// A level hairline, drawn from left to right.
pub fn bar(left: F64, right: F64, y: F64, start: End, end: End) -> Stroke {
  curve([(left, y, 0.0, 0.0), (right, y, 0.0, 0.0)], start, end)
}

// A place that a curve goes through: x, y, its heading in degrees (0 is east and 90 is north), and
// its weight.
pub type Knot = (F64, F64, F64, F64)

// Enough that the facets can't be seen in print.
const steps_between_knots = 16

pub fn curve(knots: [Knot], start: End, end: End) -> Stroke {
  require knots.size >= 2

  var nodes: List<Node> = [Node { at: position(knots[0]), weight: knots[0].3 }]
  for index in 1..knots.size { nodes.append(arc(knots[index - 1], knots[index])) }
  Stroke { kind: :curve, nodes, start, end }
}

fn position(knot: Knot) -> Point { point(knot.0, knot.1) }

fn heading(knot: Knot) -> Point { point(knot.2.to_radians().cos(), knot.2.to_radians().sin()) }

// Returns the nodes after `from`, along a cubic Bézier curve that ends at `to`.
fn arc(from: Knot, to: Knot) -> List<Node> {
  (start, end) = (position(from), position(to))
  is_straight = from.2 == to.2 and heading(from).cross(end - start).abs() < 1e-6
  steps = if is_straight { 1 } else { steps_between_knots }
  (lead_out, lead_in) = handle_lengths(end - start, heading(from), heading(to))
  (first, second) = (start + heading(from) * lead_out, end - heading(to) * lead_in)

  List.filled_by(steps, step => {
    t = F64(step + 1) / F64(steps)
    middle = first.mix(second, t)
    Node {
      at: start.mix(first, t).mix(middle, t).mix(middle.mix(second.mix(end, t), t), t),
      weight: geometry.mix(from.3, to.3, geometry.ease(t)),
    }
  })
}

// A simple bend pulls toward the corner where its two headings meet, by the share that makes a
// quarter of an ellipse. An S-bend has no such corner.
fn handle_lengths(chord: Point, leaving: Point, arriving: Point) -> (F64, F64) {
  turn = leaving.cross(arriving)
  if turn.abs() > 0.01 {
    (before_corner, after_corner) = (chord.cross(arriving) / turn, leaving.cross(chord) / turn)
    share = 4.0 / 3.0 / (1.0 + (2.0 / (1.0 + leaving.dot(arriving))).sqrt())
    if before_corner > 0.0 and after_corner > 0.0 {
      return (before_corner * share, after_corner * share)
    }
  }

  (chord.length() / 3.0, chord.length() / 3.0)
}

// Marks the part of the stroke that identifies its letter, which is all of it by default.
pub fn Stroke.identifying(self, from: F64 = 0.0, to: F64 = 1.0) -> Stroke {
  Stroke { ..self, feature: Span { from, to } }
}

// Multiplies x and y by those of `scale`, and then adds `shift`.
pub fn Stroke.stretched(self, scale: Point, shift: Point) -> Stroke {
  Stroke { ..self, nodes: @nodes.map(node => Node { ..node, at: node.at * scale + shift }) }
}

test "a curve through two knots of a circle follows that circle" {
  quarter = curve([(10.0, 0.0, 90.0, 1.0), (0.0, 10.0, 180.0, 0.0)], :square, :square)
  expect quarter.nodes.all(node => (node.at.length() - 10.0).abs() < 0.01)
  expect quarter.nodes[0].weight == 1.0 and quarter.nodes.last()?.weight == 0.0
}

test "stretching moves a stroke's nodes and keeps their weights" {
  moved =
    stem((0.0, 0.0), (1.0, 1.0), 0.5, :serif, :apex).stretched(point(2.0, 3.0), point(1.0, 1.0))
  expect moved == stem((1.0, 1.0), (3.0, 4.0), 0.5, :serif, :apex)
}
