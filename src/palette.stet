// The colors that a design is printed in.

pub type Color = Text where is_color(it)

fn is_color(text: Str) -> Bool {
  text.size == 7
    and text.starts_with("#")
    and text.bytes[1..].all(digit => digit is '0'..='9' | 'a'..='f' | 'A'..='F')
}

// It has a color for each initial, in order.
pub type Palette { pub readonly letters: List<Color> } where not letters.is_empty()

pub fn Palette.border(self) -> Color { @letters[0] }

// Each initial has its own ink, which helps the eye to follow it through the weave.
pub fn Palette.standard() -> Palette { Palette { letters: ["#1f3354", "#b08a3c", "#8a2f42"] } }

pub table BadInks | message: LogLine {
  not_a_color     | "--ink takes colors such as #1f3354, with commas between them"
  wrong_count     | "--ink takes one color, or one for each initial"
}

// Reads one color for everything, or one for each initial.
pub fn Palette.read(text: Str, initial_count: Size) -> Palette {
  require initial_count > 0

  claim if succeeds { result.letters.size == initial_count }

  colors = text.split(',').map(word => Color.of(word) else fail BadInks.not_a_color)
  if colors.size == 1 {
    return Palette { letters: List.filled(initial_count, colors[0]) }
  }

  if colors.size != initial_count { fail BadInks.wrong_count }
  Palette { letters: colors }
}

expect Palette.read("#00aaFF", 3).letters == ["#00aaFF", "#00aaFF", "#00aaFF"]
expect Palette.read("#000000,#C9A227", 2).letters == ["#000000", "#C9A227"]
expect Palette.read("#000000,#C9A227", 3) fails :wrong_count
expect Palette.read("#000000,#111111,#222222", 2) fails :wrong_count

expect Palette.read(
  each("", "red", "#fff", "0000000", "#00000g", "#+12345", "#0000000"),
  2,
) fails :not_a_color

expect Palette.read(
  each("#000000,", "#000000, #111111", "#0000é", "#\"/><a>"),
  2,
) fails :not_a_color
