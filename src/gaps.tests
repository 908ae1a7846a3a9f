import ./geometry { point }
import ./stroke { bar, curve, stem }

const pen = Pen { size: 1.0 }

// An arch, which a straight stroke crosses twice.
fn arch_and(straight: stroke.Stroke) -> List<Glyph> {
  arch = curve([(-50, -60, 90, 1), (0, 40, 0, 0), (50, -60, 270, 1)], :square, :square)
  [Glyph { ribbons: [Ribbon(arch, pen)] }, Glyph { ribbons: [Ribbon(straight, pen)] }]
}

fn distance_to_ink(ink: [Polygon], place: Point) -> F64 {
  ink.map(piece => piece.distance_to(place)).min() else F64.infinity()
}

test "the upper stroke is whole, and the lower one stops a gap short of it on both sides" {
  glyphs = arch_and(
    each(bar(-90, 90, 0, :square, :square), stem((-90, -30), (90, 10), 1, :joined, :joined))
  )
  woven = Weave(crossings.find(glyphs, pen), 2)
  inks = [pieces(0, glyphs, woven, pen), pieces(1, glyphs, woven, pen)]
  expect inks[0].size == 2 and inks[1].size == 2

  for one in woven.crossings {
    expect distance_to_ink(inks[one.over().letter], one.crossing.at) == 0.0
    expect distance_to_ink(inks[one.under().letter], one.crossing.at) > pen.gap()

    upper = glyphs[one.over().letter].ribbons[0]
    for piece in inks[one.under().letter] {
      at_gap = piece.corners.count(corner => {
        geometry.distance(corner, one.crossing.at) < 30.0
          and (upper.outline.distance_to(corner) - pen.gap()).abs() < 0.001
      })

      expect at_gap == threads.size
    }
  }
}

test "a stroke that's never crossed is left as it was" {
  var glyphs = arch_and(bar(-90, 90, 0, :square, :square))
  apart = Ribbon(stem((120, 0), (120, 90), 1, :serif, :serif), pen)
  glyphs[1].ribbons.push(apart)
  ink = pieces(1, glyphs, Weave(crossings.find(glyphs, pen), 2), pen)
  expect ink.size == 3
  expect apart.outline.corners.all(corner => ink[2].distance_to(corner) < 1e-9)
  expect ink[2].corners.all(corner => apart.outline.distance_to(corner) < 1e-9)
}

fn widened_to(glyphs: [Glyph], least_gap: F64) -> List<List<Polygon>> {
  woven = Weave(crossings.find(glyphs, pen), 2)
  [pieces(0, glyphs, woven, pen, least_gap), pieces(1, glyphs, woven, pen, least_gap)]
}

fn paper_between(inks: [List<Polygon>]) -> F64 {
  edges = inks.map(ink => ink.flat_map(piece => piece.edges()))
  geometry.least_distance(edges[0], edges[1])
}

test "a gap that's wide enough is left as it was, and a narrow one is cut just wide enough" {
  glyphs = arch_and(
    each(bar(-90, 90, 0, :square, :square), stem((-90, -30), (90, 10), 1, :joined, :joined))
  )
  expect widened_to(glyphs, 1.8) == widened_to(glyphs, 0.0)

  least_gap = each(1.9, 2.5, 3.2)
  expect least_gap <= paper_between(widened_to(glyphs, least_gap)) < least_gap + 0.005
}

test "a gap may go beyond its crossing's zone, where nothing is in the way" {
  expect 6.0 <= paper_between(widened_to(arch_and(bar(-90, 90, 0, :square, :square)), 6.0)) < 6.005
}

test "a piece is as long as the shortest way across it, even if its ends aren't parallel" {
  // This stem's level foot reaches to within 12 of the arch, though its middle is far away.
  glyphs = arch_and(stem((-90, -30), (90, 10), 1, :joined, :joined))
  foot = glyphs[1].ribbons[0].rungs[0].right
  expect glyphs[0].ribbons[0].outline.distance_to(foot) < 12.0
  expect widened_to(glyphs, 6.0) fails NoRoom { .. }
}

// An upright that goes under a bar at y = 0, and over one at y = `above`.
fn ladder(upright: stroke.Stroke, above: F64) -> List<Glyph> {
  bars = [bar(-50, 50, 0, :square, :square).identifying(), bar(-50, 50, above, :square, :square)]
  [Glyph { ribbons: [Ribbon(upright, pen)] }, Glyph { ribbons: bars.map(one => Ribbon(one, pen)) }]
}

test "a wider gap stops short of a serif, a feature and the next crossing" {
  // In each of these, there's 5 from the edge of the lower bar to what's in the way.
  glyphs = each(
    ladder(stem((0, -13), (0, 90), 1, :serif, :serif), 50),
    ladder(stem((0, -50), (0, 50), 1, :joined, :joined).identifying(0.1, 0.434), 30),
    ladder(stem((0, -50), (0, 90), 1, :serif, :serif), 12.95),
  )
  expect paper_between(widened_to(glyphs, 4.95)) >= 4.95
  expect widened_to(glyphs, 5.05) fails NoRoom { .. }
}

test "a wider gap stops short of another stroke that joins its own" {
  // This bar's edge is 5 from that of the one above it.
  var glyphs = ladder(stem((0, -50), (0, 90), 1, :serif, :serif), 50)
  glyphs[0].ribbons.push(Ribbon(bar(0, 40, -8.2, :joined, :square), pen))
  expect paper_between(widened_to(glyphs, 4.95)) >= 4.95
  expect widened_to(glyphs, each(4.995, 6.0)) fails NoRoom { .. }
}

test "wider gaps can't leave too short a piece between them, or at a stroke's end" {
  // There's 13.8 between the two bars that the upright goes under, or from the lower to its foot.
  (foot, second) = each((-50.0, 17.0), (-15.4, 60.0))
  var glyphs = ladder(stem((0, foot), (0, 120), 1, :joined, :joined), 90)
  glyphs[1].ribbons.push(Ribbon(bar(-50, 50, second, :square, :square).identifying(), pen))
  longest = if second == 17.0 { 4.6 } else { 6.9 }
  expect paper_between(widened_to(glyphs, longest - 0.05)) >= longest - 0.05
  expect widened_to(glyphs, longest + 0.05) fails NoRoom { .. }
}
