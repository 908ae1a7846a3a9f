import ./alphabet { Letter }
import ./design { Design }
import ./selection
import /test/proofreading { lone_monogram, monograms_on, paper_size }
import /test/samples { design_for }

fn sheet_of(designs: [Design]) -> Text {
  svg(selection.choose(designs, :sheet(designs.size, none, :welcome)))
}

test "the sheet draws each initial's ink exactly as it was cut" {
  made = design_for([:j, :q, :a], each(Frame.all))
  page = sheet_of([made])
  expect page.contains("<title>Monograms for J · Q · A</title>")

  drawn = monograms_on(page)[0].initials.map(initial => initial.shapes)
  expect drawn.size == 3
  for letter, shapes in drawn {
    ink = made.ink(letter)
    expect shapes.map(shape => shape.corners.size) == ink.map(piece => piece.corners.size)
    wanted = ink.flat_map(piece => piece.corners)
    for index, corner in shapes.flat_map(shape => shape.corners) {
      expect geometry.distance(corner, wanted[index]) < 0.01
    }
  }
}

test "designs go in rows of three, and the sheet grows to hold them" {
  made = design_for([:c, :d], :round)
  expect sheet_of([made]).contains("viewBox=\"0 0 334 444\"")

  page = sheet_of(List.filled(4, made))
  expect page.contains("viewBox=\"0 0 882 758\"")
  expect page.contains("translate(715 237)\">\n<g id=\"monogram-3\">")
  expect page.contains("translate(167 551)\">\n<g id=\"monogram-4\">")
}

test "the initials are navy, gold and wine red, in that order" {
  made = design_for([:j, :q, :a], :round)
  drawn = monograms_on(sheet_of([made]))[0].initials
  expect drawn.map(initial => initial.name) == ["j", "q", "a"]
  expect drawn.map(initial => initial.color) == ["#1f3354", "#b08a3c", "#8a2f42"]
}

test "the initials have the inks that were chosen, and the border has the first" {
  made = design_for([:j, :q, :a], each(Frame.all))
  drawn = monograms_on(
    svg(
      selection.choose([made], :sheet(1, none, :welcome)),
      Palette.read("#2f4f3e,#C9A227,#5b2a4e", 3),
    )
  )[0]
  expect drawn.initials.map(initial => initial.color) == ["#2f4f3e", "#C9A227", "#5b2a4e"]
  expect drawn.border_colors == ["#2f4f3e", "#2f4f3e", "#2f4f3e"]
}

test "the border has the frame's shape, and the letters and beads keep to their sides of it" {
  (frame, shape) =
    each((Frame.round, "circle"), (Frame.oval, "wide oval"), (Frame.diamond, "diamond"))
  made = design_for([:w, :q], frame)
  drawn = monograms_on(sheet_of([made]))[0]
  expect drawn.rules.map(one => one.shape()) == [shape, shape]

  (inner, outer) = (drawn.rules[0], drawn.rules[1])
  expect drawn.beads.size > 0
  expect drawn.beads.all(bead => inner.reach(bead) > 1.02 and outer.reach(bead) < 0.98)

  // The letters fill the border, but stay clear of it.
  corners = drawn.initials.flat_map(initial => initial.shapes).flat_map(piece => piece.corners)
  expect corners.map(corner => inner.reach(corner)).max() is some(farthest)
    and 0.8 < farthest < 0.96
}

test "the designs are shown in the order given, each with its own number and caption" {
  designs = [[Letter.c, :d], [Letter.w, :m], [Letter.o, :x], [Letter.l, :l]].map(initials => {
    design_for(initials, :oval)
  })

  drawn = monograms_on(sheet_of(designs))
  expect drawn.map(one => one.id) == ["monogram-1", "monogram-2", "monogram-3", "monogram-4"]
  expect drawn.map(one => one.spelling()) == ["cd", "wm", "ox", "ll"]
  for index, made in designs {
    expect drawn[index].caption == "No. {index + 1}, with {made.weave.crossings.size} crossings"
  }
}

test "every border is on the sheet, and none runs into another" {
  made = design_for([:c, :d], each(Frame.all))
  page = sheet_of(List.filled(each(1, 2, 3, 4, 7), made))
  paper = geometry.Bounds { low: geometry.point(0.0, 0.0), high: paper_size(page) }
  cells = monograms_on(page).map(one => one.bounds())
  for index, cell in cells {
    expect geometry.Bounds.around([paper.low, paper.high, cell.low, cell.high]) == paper
    expect not cells[..index].any(earlier => earlier.is_near(cell, 10.0))
  }
}

test "a design by itself has nothing around it, and its border touches all four sides" {
  frame = each(Frame.all)
  made = design_for([:c, :d], frame)
  repaired = Artwork.repaired(made, each(0.0, artwork.coarsest_press(made))) else panic("it prints")
  page = by_itself(Numbered { number: 7, artwork: repaired }, 40.0, Palette.standard())
  expect not page.contains(each("<text", "<title", "<rect"))

  drawn = lone_monogram(page)
  expect drawn.id == "monogram-7" and drawn.center * 2.0 == paper_size(page)

  // A diamond's corners are mitered.
  overhang = drawn.rule_widths[1] / 2.0 * if frame is :diamond { 1.41421 } else { 1.0 }
  expect geometry.distance(drawn.bounds().low, geometry.point(overhang, overhang)) < 0.001
}
