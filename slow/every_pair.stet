// Inspects all the designs that a user could get for any pair of initials, in every frame. The
// best dozen are inspected with their repairs too. It takes about a quarter of an hour.
import /src/alphabet { Letter }
import /src/frame { Frame }
import /test/survey { Survey }

fn main() -> u8 {
  var survey = Survey.new()
  for frame in Frame.all {
    for first in Letter.all {
      for second in Letter.all { survey.search_and_inspect([first, second], frame) }
    }
  }

  survey.report()
}
