// Inspects all the designs that a user could get for a sample of triples, which has every letter in
// every position three times in each frame. The best dozen are inspected with their repairs too.
// It takes about seven minutes.
import random
import /src/alphabet { Letter }
import /src/frame { Frame }
import /test/survey { Survey }

fn shuffled_alphabet(edit rng: random.Rng) -> List<Letter> {
  var letters = List<Letter>()
  letters.extend(Letter.all)
  rng.shuffle(edit letters)
  letters
}

fn main() -> u8 {
  var survey = Survey.new(), rng = random.new(1)
  for frame in Frame.all {
    for _ in 0..3 {
      seconds = shuffled_alphabet(edit rng)
      thirds = shuffled_alphabet(edit rng)
      for index, first in Letter.all {
        survey.search_and_inspect([first, seconds[index], thirds[index]], frame)
      }
    }
  }

  survey.report()
}
