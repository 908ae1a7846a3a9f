// Designs for other tests to work on.
import /src/alphabet { Letter }
import /src/design { Design, Placement, Spot }
import /src/frame { Frame }
import /src/geometry { Point, point }
import /src/layout { Initials }
import /src/ribbon { Pen }
import /src/search

// A fine pen, for a letter that's 1 high.
const fine_pen_size = 1.0 / 220.0

pub fn spot(letter: Letter, x: F64, y: F64, height: F64 = 1.0) -> Spot {
  Spot { letter, form: :roman, center: point(x, y), height, stretch: 1.0 }
}

pub fn design_of(spots: [Spot], frame: Frame = :round, pen_size: F64 = fine_pen_size) -> Design {
  Design(Placement { spots, pen: Pen { size: pen_size * spots[0].height } }, frame)
}

// Two Os. The second is `offset` from the first, in multiples of their height.
pub fn linked_rings(
  frame: Frame = :round,
  offset: Point = point(0.5, 0.0),
  stretch: F64 = 1.0,
  pen_size: F64 = fine_pen_size,
  height: F64 = 1.0,
) -> Design {
  centers = [point(0.0, 0.0), offset * height]
  rings = centers.map(center => Spot { ..spot(:o, center.x, center.y, height), stretch })
  design_of(rings, frame, pen_size)
}

// Some design for these initials, which is much quicker to find than the best.
pub fn design_for(initials: Initials, frame: Frame) -> Design {
  search.first_design(initials, frame) else panic("they can be woven")
}
