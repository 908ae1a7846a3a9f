// Where a reader looks to tell each letter from the others. These are written out apart from the
// alphabet's own marks, so that a mark can't shrink or go missing unnoticed.
import /src/alphabet { Form, Letter }
import /src/geometry { Point }

// A box in the letter's square, which goes from 0 to 100. The feature is whatever part of the
// letter's center lines is in it.
pub data Feature { name: Text, left: F64, right: F64, bottom: F64, top: F64 }

pub fn Feature.has(self, place: Point) -> Bool {
  @left <= place.x <= @right and @bottom <= place.y <= @top
}

fn box(name: Str, xs: (F64, F64), ys: (F64, F64)) -> Feature {
  Feature { name, left: xs.0, right: xs.1, bottom: ys.0, top: ys.1 }
}

pub fn features_of(letter: Letter, form: Form) -> List<Feature> {
  match letter {
    :a => [box("bar", (20, 80), (33, 35))]
    :b => [box("waist", (2, 39), (53, 55))]
    :c => [box("lip", (90, 101), (5, 21))]
    :d => [box("corner", (-1, 1), (1, 10))]
    :e => [box("middle bar", (2, 74), (51, 53)), box("foot", (76, 100), (-1, 1))]
    :f => [box("middle bar", (2, 78), (49, 51))]
    :g => [box("throat", (85, 95), (25, 42)), box("bar", (60, 106), (43, 45))]
    :h => [box("bar", (2, 98), (51, 53))]
    :i => [box("head", (41, 59), (99, 101)), box("foot", (41, 59), (-1, 1))]
    :j => [box("hook", (-2, 15), (3, 29))]
    :k => [box("knee", (5, 21), (40, 60))]
    :l if form is :swash => [box("foot", (110, 125), (16, 31))]
    :l => [box("foot", (76, 100), (-1, 1))]
    :m => [box("middle point", (38, 62), (8, 26))]
    :n => [box("diagonal", (40, 60), (42, 58))]
    :o => []
    :p => [box("bowl's close", (2, 32), (43, 45))]
    :q => [box("tail's root", (50, 72), (10, 27)), box("tail", (76, 112), (-15, 5))]
    :r => [box("leg", (44, 101), (-2, 48))]
    :s => [box("spine", (45, 57), (45, 57))]
    :t if form is :swash => [box("head", (50, 66), (99, 101))]
    :t => [box("head", (41, 59), (99, 101))]
    :u => [box("round bottom", (45, 55), (-2, 2))]
    :v => [box("point", (38, 62), (-2, 18))]
    :w => [box("middle peak", (43, 57), (76, 94))]
    :x => [box("cross", (38, 62), (40, 60))]
    :y => [box("fork", (34, 68), (48, 60))]
    :z => [box("diagonal", (40, 60), (42, 58))]
  }
}
