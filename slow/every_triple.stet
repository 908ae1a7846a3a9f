// Checks that all 17,576 sets of three initials have a design in every frame. It takes minutes.
import parallel
import /src/alphabet { Letter }
import /src/frame { Frame }
import /src/layout { Initials }
import /src/search

fn main() -> u8 {
  var triples = List<Initials>(), missing = 0
  for first in Letter.all {
    for second in Letter.all {
      for third in Letter.all { triples.push([first, second, third]) }
    }
  }

  for frame in Frame.all {
    for initials in parallel.filter(triples, triple => search.first_design(triple, frame) is none) {
      Log.line(
        "there's no {frame.name} design for {initials.map(letter => letter.capital()).join("")}"
      )
      missing += 1
    }
  }

  if missing == 0 { 0 } else { 1 }
}
