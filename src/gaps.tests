import ./geometry { point }
import ./stroke { bar, curve, stem }

const pen = Pen { size: 1.0 }

// An arch, which a straight stroke crosses twice.
fn arch_and(straight: stroke.Stroke) -> List<Glyph> {
  arch = curve([(-50, -60, 90, 1), (0, 40, 0, 0), (50, -60, 270, 1)], :square, :square)
  [Glyph { ribbons: [Ribbon(arch, pen)] }, Glyph { ribbons: [Ribbon(straight, pen)] }]
}

fn distance_to_ink(ink: [Polygon], place: Point) -> F64 {
  ink.map(piece => piece.distance_to(place)).min() else F64.infinity()
}

test "the upper stroke is whole, and the lower one stops a gap short of it on both sides" {
  glyphs = arch_and(
    each(bar(-90, 90, 0, :square, :square), stem((-90, -30), (90, 10), 1, :joined, :joined))
  )
  woven = Weave(crossings.find(glyphs, pen), 2)
  inks = [pieces(0, glyphs, woven, pen), pieces(1, glyphs, woven, pen)]
  expect inks[0].size == 2 and inks[1].size == 2

  for one in woven.crossings {
    expect distance_to_ink(inks[one.over().letter], one.crossing.at) == 0.0
    expect distance_to_ink(inks[one.under().letter], one.crossing.at) > pen.gap()

    upper = glyphs[one.over().letter].ribbons[0]
    for piece in inks[one.under().letter] {
      at_gap = piece.corners.count(corner => {
        geometry.distance(corner, one.crossing.at) < 30.0
          and (upper.outline.distance_to(corner) - pen.gap()).abs() < 0.001
      })

      expect at_gap == threads.size
    }
  }
}

test "a stroke that's never crossed is left as it was" {
  var glyphs = arch_and(bar(-90, 90, 0, :square, :square))
  apart = Ribbon(stem((120, 0), (120, 90), 1, :serif, :serif), pen)
  glyphs[1].ribbons.push(apart)
  ink = pieces(1, glyphs, Weave(crossings.find(glyphs, pen), 2), pen)
  expect ink.size == 3
  expect apart.outline.corners.all(corner => ink[2].distance_to(corner) < 1e-9)
  expect ink[2].corners.all(corner => apart.outline.distance_to(corner) < 1e-9)
}
