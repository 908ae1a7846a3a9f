// Checks that all 17,576 sets of three initials have a design in every frame, and inspects the
// first that's found. It takes minutes.
import parallel
import /src/alphabet { Letter }
import /src/frame { Frame }
import /src/layout { Initials }
import /src/search
import /test/survey { Survey }

fn main() -> u8 {
  var survey = Survey.new()
  for frame in Frame.all {
    for first in Letter.all {
      var triples = List<Initials>()
      for second in Letter.all {
        for third in Letter.all { triples.push([first, second, third]) }
      }

      for index, found in parallel.map(triples, triple => search.first_design(triple, frame)) {
        survey.inspect(if found is some(made) { [made] } else { [] }, triples[index], frame)
      }
    }
  }

  survey.report()
}
