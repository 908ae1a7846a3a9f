// How large a design is printed, and how fine a line or a gap the press can hold. Both are in mm.
import ./border
import ./frame { Frame }

pub const least_size = 5
pub const most_size = 1000
pub const usual_finest_mm = 0.15

pub type Width = F64 where 5.0 <= it <= 1000.0, "has to be from 5 to 1000"
pub type FinestMm = F64 where 0.0 <= it <= 1.0, "has to be from 0 to 1"

// A print job: a size, on some press. `size` is the width across the outside of the border.
pub data Job { size: Width, finest_mm: FinestMm }

// The finest line or gap, in the units that this frame is drawn in. Throughout the program, a
// `finest` is in those units, and a `finest_mm` is in mm.
pub fn Job.finest_in(self, frame: Frame) -> F64 {
  @finest_mm * 2.0 * border.half_extent(frame).x / @size
}

test "a round border is 235.8 units across" {
  expect (Job { size: 23.58, finest_mm: 0.2 }.finest_in(:round) - 2.0).abs() < 1e-9
}
