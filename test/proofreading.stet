// Reads a sheet's SVG back, so that tests can look at what a customer would see.
import /src/geometry { Bounds, Point, Polygon, point }
import ./stems

// `center` is on the paper. All else is measured from there, with y pointing up again.
pub data Monogram {
  center: Point,
  id: Text,
  rules: List<Rule>,
  rule_widths: List<F64>,
  beads: List<Point>,
  bead_radii: List<F64>,
  // Those of its rules, and then that of its beads.
  border_colors: List<Text>,
  initials: List<Initial>,
  caption: Text,
}

pub data Initial { name: Text, color: Text, shapes: List<Polygon> }

// A line of the border, with its half width and half height.
pub type Rule = ellipse(Point) | diamond(Point)

pub fn Rule.shape(self) -> Text {
  match self {
    :ellipse(half) if half.x == half.y => "circle"
    :ellipse(half) => if half.x > half.y { "wide oval" } else { "tall oval" }
    :diamond(_) => "diamond"
  }
}

// It's below 1 inside the line, and above 1 outside it.
pub fn Rule.reach(self, place: Point) -> F64 {
  match self {
    :ellipse(half) => (place / half).length()
    :diamond(half) => (place.x / half.x).abs() + (place.y / half.y).abs()
  }
}

pub fn Monogram.spelling(self) -> Text { @initials.map(initial => initial.name).join("") }

// The middles of its one-stem letters' stems, in the order of the initials.
pub fn Monogram.stems(self) -> List<F64> {
  @initials.filter_map(initial => stems.stem_middle(initial.name, initial.shapes))
}

// The part of the paper that its border takes up.
pub fn Monogram.bounds(self) -> Bounds {
  half = match @rules[@rules.size - 1] {
    :ellipse(size) | :diamond(size) => size
  }

  Bounds { low: @center - half, high: @center + half }
}

pub fn paper_size(page: Str) -> Point {
  view = numbers(attribute(tags(page, "svg")[0], "viewBox"))
  point(view[2], view[3])
}

// The width and height that the file gives, with their units.
pub fn printed_size(page: Str) -> (Text, Text) {
  (attribute(tags(page, "svg")[0], "width"), attribute(tags(page, "svg")[0], "height"))
}

// Reads a file that has one design by itself. Its center is measured from the paper's corner.
pub fn lone_monogram(page: Str) -> Monogram {
  view = numbers(attribute(tags(page, "svg")[0], "viewBox"))
  read_monogram(page, point(-view[0], -view[1]))
}

pub fn monograms_on(page: Str) -> List<Monogram> {
  page.split_text("<g transform=\"translate(").list()[1..].map(cell => {
    center = numbers(cell.cut(')').0)
    read_monogram(cell, point(center[0], center[1]))
  })
}

fn read_monogram(cell: Str, center: Point) -> Monogram {
  rule_tags = tags(cell, "ellipse") + tags(cell, "polygon")
  Monogram {
    center,
    id: attribute(tags(cell, "g")[0], "id"),
    rules: tags(cell, "ellipse").map(read_ellipse) + tags(cell, "polygon").map(read_diamond),
    rule_widths: rule_tags.map(tag => number(tag, "stroke-width")),
    beads: tags(cell, "circle").map(tag => point(number(tag, "cx"), -number(tag, "cy"))),
    bead_radii: tags(cell, "circle").map(tag => number(tag, "r")),
    border_colors: rule_tags.map(tag => attribute(tag, "stroke"))
      + [attribute(tags(cell, "g")[1], "fill")],
    initials: tags(cell, "path").map(read_initial),
    caption: tags(cell, "text").map(tag => tag.cut('>').1 else panic("a tag is closed")).join(""),
  }
}

fn read_ellipse(tag: Str) -> Rule { :ellipse(point(number(tag, "rx"), number(tag, "ry"))) }

fn read_diamond(tag: Str) -> Rule {
  corners = read_points(attribute(tag, "points"))
  half = Bounds.around(corners).high
  tips = [point(half.x, 0.0), point(0.0, -half.y), point(-half.x, 0.0), point(0.0, half.y)]
  if corners != tips[..] {
    panic("a border's polygon goes around the four tips of a diamond")
  }

  :diamond(half)
}

fn read_initial(tag: Str) -> Initial {
  outlines = attribute(tag, "d").strip_suffix("Z") else panic("the last shape is closed")
  Initial {
    name: attribute(tag, "class").trim_prefix("initial-"),
    color: attribute(tag, "fill"),
    shapes: outlines.split('Z').map(shape => Polygon {
      corners: read_points(shape.strip_prefix("M") else panic("a shape starts with a move")),
    }),
  }
}

fn read_points(text: Str) -> List<Point> {
  numbers(text).chunks(2).map(pair => point(pair[0], -pair[1]))
}

// Each tag that has this name, from its name up to the next tag.
fn tags(source: Str, name: Str) -> List<Text> {
  source.split('<').filter(tag => tag.starts_with("{name} ")).map(tag => "{tag}")
}

fn attribute(tag: Str, name: Str) -> Text {
  rest = tag.cut_text(" {name}=\"").1 else panic("the tag has no {name}")
  rest.cut('"').0
}

fn number(tag: Str, name: Str) -> F64 { numbers(attribute(tag, name))[0] }

fn numbers(text: Str) -> List<F64> {
  text.replace(",", " ").words().map(word => word.to_float() else panic("{word} isn't a number"))
}
