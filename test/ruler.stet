// Measures a monogram that was read back from its SVG, in the SVG's units.
import math { tau }
import /src/geometry { Point, Polygon, Segment, chain, distance, least_distance, point }
import ./proofreading { Monogram, Rule }

pub fn paper_between_letters(drawn: Monogram) -> F64 {
  edges = drawn.initials.map(initial => initial.shapes.flat_map(shape => shape.edges()))
  var least = F64.infinity()
  for letter, own in edges {
    for other in edges[..letter] { least = min(least, least_distance(own, other)) }
  }

  least
}

// The finest of the border's rules and beads, and of the paper between those and the letters.
pub fn finest_in_border(drawn: Monogram) -> F64 {
  lines = drawn.rules.map(line_of)
  letters = drawn.initials.flat_map(initial => initial.shapes.flat_map(shape => shape.edges()))
  var found = copy drawn.rule_widths
  found.push(least_distance(letters, lines[0]) - drawn.rule_widths[0] / 2.0)
  found.push(least_distance(lines[0], lines[1]) - drawn.rule_widths.sum() / 2.0)
  for index, bead in drawn.beads {
    radius = drawn.bead_radii[index]
    found.push(2.0 * radius)
    found.push(distance(bead, drawn.beads[(index + 1) % drawn.beads.size]) - 2.0 * radius)
    for rule, line in lines {
      to_line = least_distance([Segment { start: bead, end: bead }], line)
      found.push(to_line - radius - drawn.rule_widths[rule] / 2.0)
    }
  }

  found.min() else panic("a border has rules")
}

fn line_of(rule: Rule) -> List<Segment> {
  match rule {
    :ellipse(half) => chain(around(720).map(unit => unit * half))
    :diamond(half) => chain(around(4).map(unit => unit * half))
  }
}

fn around(steps: Int) -> List<Point> {
  List.filled_by(steps + 1, step => {
    turn = tau * F64(step) / F64(steps)
    point(turn.cos(), turn.sin())
  })
}

// The shortest way through a piece between two edges that face each other. That's its thickness if
// they're on the `uncut` stroke's outline, and its length if neither is. One of each make a tip.
pub fn narrowest_in(shape: Polygon, uncut: [Segment], is_in_end: fn(Point) -> Bool) -> F64 {
  edges = shape.edges()
  is_cut = edges.map(edge => {
    least_distance([Segment { start: edge.at(0.5), end: edge.at(0.5) }], uncut) > 0.01
  })

  var least = F64.infinity()
  for index, edge in edges {
    // Rounding can turn a very short edge any way.
    if edge.length() < 0.3 or is_in_end(edge.at(0.5)) { continue }

    heading = (edge.end - edge.start) / edge.length()
    ray = Segment { start: edge.at(0.5), end: edge.at(0.5) + heading.perpendicular() * 20.0 }
    for other_index, other in edges {
      if other_index == index or is_cut[other_index] != is_cut[index] { continue }
      (fraction, _) = ray.crossing(other) else continue
      if heading.dot(other.end - other.start) < -0.95 * other.length() {
        least = min(least, fraction * ray.length())
      }
    }
  }

  least
}
