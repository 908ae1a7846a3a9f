import ./search

// Reads back the shapes of each initial's path, with y pointing up again.
fn drawn_letters(page: Str) -> List<List<Polygon>> {
  page.lines().filter(line => line.starts_with("<path class=\"initial-")).map(line => {
    path = line.split('"').get(5) else panic("a path has a class, a fill and its data")
    path.trim_suffix("Z")
      .split('Z')
      .map(shape => Polygon { corners: shape.trim_prefix("M").words().map(read_point) })
  })
}

fn read_point(text: Str) -> Point {
  numbers = text.split(',').filter_map(number => number.to_float())
  point(numbers[0], -numbers[1])
}

test "the sheet draws each initial's ink exactly as it was cut" {
  made = search.first_design([:j, :q, :a], each(Frame.all)) else panic("they can be woven")
  page = svg([made])
  expect page.contains("<title>Monograms for J · Q · A</title>")

  drawn = drawn_letters(page)
  expect drawn.size == 3
  for letter, shapes in drawn {
    cut = made.ink(letter)
    expect shapes.map(shape => shape.corners.size) == cut.map(piece => piece.corners.size)
    wanted = cut.flat_map(piece => piece.corners)
    for index, corner in shapes.flat_map(shape => shape.corners) {
      expect geometry.distance(corner, wanted[index]) < 0.01
    }
  }
}

test "designs go in rows of three, and the sheet grows to hold them" {
  made = search.first_design([:c, :d], :round) else panic("they can be woven")
  expect svg([made]).contains("viewBox=\"0 0 334 444\"")

  page = svg(List.filled(4, made))
  expect page.contains("viewBox=\"0 0 882 758\"")
  expect page.contains("translate(715 237)\">\n<g id=\"monogram-3\">")
  expect page.contains("translate(167 551)\">\n<g id=\"monogram-4\">")
}

test "the beads lie between the border's two rules" {
  frame = each(Frame.all)
  expect bead_places(frame).all(place => inner_rule + 0.03 < frame.reach(place) < outer_rule - 0.03)
}
