// Lays designs out as an SVG proof sheet, or writes one by itself.
import markup
import ./artwork { Artwork }
import ./border { Border, Rule }
import ./frame { Frame }
import ./geometry { Point, Polygon }
import ./palette { Color, Palette }
import ./precision { Precision }

const most_columns = 3
const margin = 30
const heading_height = 70
const caption_height = 40

// A design keeps its number, whichever others are shown with it.
pub data Numbered { number: Int, artwork: Artwork }

pub fn svg(designs: [Numbered], colors: Palette = Palette.standard()) -> Text {
  require not designs.is_empty()

  frame = designs[0].artwork.design.frame
  (half_width, half_height) = (half_cell(frame.half_width), half_cell(frame.half_height))
  (cell_width, cell_height) = (2 * half_width, 2 * half_height + caption_height)
  columns = min(designs.size, most_columns)
  width = 2 * margin + columns * cell_width
  height = 2 * margin + heading_height + designs.size.ceil_div(columns) * cell_height

  var cells = List<Html>()
  for index, shown in designs {
    x = margin + index % columns * cell_width + half_width
    y = margin + heading_height + index / columns * cell_height + half_height
    cells.push("""
      <g transform="translate({x} {y})">
      {monogram(shown, colors)}
      <text y="{half_height + 10}" font-size="13" font-style="italic">No. {shown.number}, with {shown.artwork.design.weave.crossings.size} crossings</text>
      </g>

      """)
  }

  title = designs[0].artwork.design.placement.spots.map(spot => spot.letter.capital()).join(" · ")
  page: Html = """
    <svg xmlns="http://www.w3.org/2000/svg" width="{width}" height="{height}" viewBox="0 0 {width} {height}" font-family="Georgia, serif" text-anchor="middle" fill="#5c5648">
    <title>Monograms for {title}</title>
    <rect width="{width}" height="{height}" fill="#fbf8f1"/>
    <text x="{width / 2}" y="{margin + 36}" font-size="28" letter-spacing="3">{title}</text>
    {cells}</svg>

    """
  page.xml()
}

// One design, `width` mm across, with nothing around it.
pub fn by_itself(shown: Numbered, width: F64, colors: Palette) -> Text {
  half = border.half_extent(shown.artwork.design.frame)
  page: Html = """
    <svg xmlns="http://www.w3.org/2000/svg" width="{width}mm" height="{width * (half.y / half.x)}mm" viewBox="{-half.x} {-half.y} {2.0 * half.x} {2.0 * half.y}">
    {monogram(shown, colors)}
    </svg>

    """
  page.xml()
}

// Half of a cell, for this half of a frame's room. It leaves space for the border, and around it.
fn half_cell(half_room: F64) -> Int {
  (half_room * border.outer_scale + 20.0).to_int() else panic("a frame's size is finite")
}

// A group that can be lifted out of the sheet as it is, with one path for each initial.
fn monogram(shown: Numbered, colors: Palette) -> Html {
  var letters = List<Html>()
  for index, spot in shown.artwork.design.placement.spots {
    letters.push(
      "<path class=\"initial-{spot.letter.name}\" fill=\"{colors.letters[index]}\" d=\"{outlines(shown.artwork.inks[index])}\"/>\n"
    )
  }

  "<g id=\"monogram-{shown.number}\">\n{drawn_border(shown.artwork.border, colors.border())}\n{letters}</g>"
}

fn outlines(pieces: [Polygon]) -> Text {
  pieces.map(piece => "M{piece.corners.map(coordinates).join(" ")}Z").join("")
}

// SVG's y points down.
fn coordinates(place: Point) -> Text { "{coordinate(place.x)},{coordinate(-place.y)}" }

fn coordinate(x_or_y: F64) -> Text { Precision.place.written(x_or_y) }

fn drawn_border(drawn: Border, color: Color) -> Html {
  var beads = List<Html>()
  if drawn.bead_radius is some(radius) {
    for place in border.bead_places(drawn.frame) {
      beads.push(
        "<circle cx=\"{coordinate(place.x)}\" cy=\"{coordinate(place.y)}\" r=\"{radius}\"/>"
      )
    }
  }

  rules = [drawn.inner, drawn.outer].map(rule => drawn_rule(rule, drawn.frame, color))
  "<g fill=\"{color}\">{rules}{beads}</g>"
}

fn drawn_rule(rule: Rule, frame: Frame, color: Color) -> Html {
  (x, y) = (coordinate(rule.half.x), coordinate(rule.half.y))
  match frame {
    :round | :oval => "<ellipse rx=\"{x}\" ry=\"{y}\" fill=\"none\" stroke=\"{color}\" stroke-width=\"{rule.width}\"/>"
    :diamond => "<polygon points=\"{x},0 0,{y} -{x},0 0,-{y}\" fill=\"none\" stroke=\"{color}\" stroke-width=\"{rule.width}\"/>"
  }
}
