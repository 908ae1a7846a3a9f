// Chooses the designs that a request gets. Each is numbered by its place in the search's ranking.
import ./artwork { Artwork }
import ./design { Design }
import ./press { Finest, Press }
import ./sheet { Numbered }

// Nothing that was asked for prints. It would from this whole size, if there is one.
pub data TooSmall { prints_from: Int? }

pub fn first_plain(ranking: [Design], count: Int) -> List<Numbered> {
  require count >= 1

  List.filled_by(min(count, ranking.size), index => {
    Numbered { number: index + 1, artwork: Artwork.plain(ranking[index]) }
  })
}

pub fn first_that_print(ranking: [Design], count: Int, job: Press) -> List<Numbered> {
  require count >= 1

  var shown = List<Numbered>()
  for index, design in ranking {
    if shown.size == count { break }
    if Artwork.repaired(design, job.finest_in(design.frame)) is some(made) {
      shown.push(Numbered { number: index + 1, artwork: made })
    }
  }

  if shown.is_empty() {
    fail TooSmall { prints_from: smallest_size(ranking, job.finest) }
  }

  shown
}

// The smallest whole size at which any of these prints.
fn smallest_size(designs: [Design], finest: Finest) -> Int? {
  limits = designs.map(design => artwork.coarsest_press(design))
  for size in press.least_size..=press.most_size {
    job = Press { size: F64(size), finest }
    if any index, design in designs { job.finest_in(design.frame) <= limits[index] } { return size }
  }

  none
}
