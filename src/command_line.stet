// Reads what was asked for:
//   monogram INITIALS [--frame round|oval|diamond] [--count N] [--size MM [--finest MM] [--pick N]]
//     [--ink COLORS] [--no-swashes] [--out FILE]
import cli
import ./alphabet { Letter }
import ./frame { Frame }
import ./layout { Initials }
import ./palette { Palette }
import ./press { FinestMm, Job, Width }
import ./selection { Count, Request, Swashes }

// Weaves two or three initials together, and writes an SVG sheet of the best designs.
pub data Options {
  initials: Text,         // two or three letters, such as AM, "a & m" or J.R.M.
  frame: Frame = :round,  // the shape around each design
  count: Count = 6,       // the most designs to show
  size: Width?,           // the printed width, across the outside of the border
  finest_mm: FinestMm?,   // the finest line or gap that the press can hold (0.15 by default)
  pick: Count?,           // write the design with this number by itself, in place of the sheet
  ink: Text?,             // one color such as #1f3354, or one for each initial with commas between
  no_swashes: Bool,       // pass over designs that have a swash, unless that would leave none
  out: cli.File?,         // where to save the sheet, in place of printing it
}
  where finest_mm is none or size is not none, "--finest needs --size",
    pick is none or size is not none, "--pick needs --size"

Options is cli.Cli {
  initials as "INITIALS",
  frame as "-f --frame",
  count as "-n --count",
  size as "--size MM",
  finest_mm as "--finest MM",
  pick as "--pick N",
  ink as "--ink COLORS",
  no_swashes as "--no-swashes",
  out as "-o --out"
}

pub fn Options.request(self) -> Request {
  // Swashes are avoided only if that was asked for, and never for a pick.
  claim result.avoids_swashes() == (@no_swashes and @pick is none)

  swashes: Swashes = if @no_swashes { :avoided } else { :welcome }
  size = @size else return :sheet(@count, none, swashes)
  job = Job { size, finest_mm: @finest_mm else press.usual_finest_mm }
  if @pick is some(number) { :pick(number, job) } else { :sheet(@count, job, swashes) }
}

pub table BadInitials | message: LogLine {
  unknown_letter      | "initials have to be letters from A to Z"
  wrong_count         | "give two or three initials"
}

// The characters that stand for initials, in lower case.
spec fn initials_in(text: Str) -> [Char] {
  text.char_list().filter(one => one is not ' ' | '.' | '&' | '+').map(one => one.lower_ascii())
}

pub fn read_initials(text: Str) -> Initials {
  // No initial is dropped, changed or moved.
  claim if succeeds {
    result.size == initials_in(text).size
      and every index, letter in result { letter.name == "{initials_in(text)[index]}" }
  }

  // Any two or three letters of the alphabet are accepted.
  claim succeeds
    == (2 <= initials_in(text).size <= 3
      and every one in initials_in(text) { Letter.from_name("{one}") is not none })

  var letters = List<Letter>()
  for character in text.chars {
    if character is ' ' | '.' | '&' | '+' { continue }
    letters.push(Letter.from_name("{character.lower_ascii()}") else fail BadInitials.unknown_letter)
  }

  Initials.of(letters) else fail BadInitials.wrong_count
}

pub fn read_colors(ink: Text?, initials: Initials) -> Palette {
  claim if ink is none { succeeds }

  if ink is some(text) { Palette.read(text, initials.size) } else { Palette.standard() }
}
