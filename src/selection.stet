// Chooses the designs that a request gets. Each is numbered by its place in the search's ranking.
import ./artwork { Artwork }
import ./design { Design }
import ./press { Finest, Press }
import ./sheet { Numbered }

pub type Count = Int where it >= 1, "has to be at least 1"

pub type Request = plain_sheet(Count) | sheet_for(Count, Press) | pick(number: Count, Press)

pub type Refusal =
  | too_small(prints_from: Int?)  // It would succeed from this whole size, if there is one.
  | past_the_last(design_count: Size)

pub fn choose(ranking: [Design], request: Request) -> List<Numbered> {
  match request {
    :plain_sheet(count) => first_plain(ranking, count)
    :sheet_for(count, job) => first_that_print(ranking, count, job)
    :pick(number, job) => [picked(ranking, number, job)]
  }
}

pub fn first_plain(ranking: [Design], count: Count) -> List<Numbered> {
  List.filled_by(min(count, ranking.size), index => {
    Numbered { number: index + 1, artwork: Artwork.plain(ranking[index]) }
  })
}

fn first_that_print(ranking: [Design], count: Count, job: Press) -> List<Numbered> {
  var shown = List<Numbered>()
  for index, design in ranking {
    if shown.size == count { break }
    if Artwork.repaired(design, job.finest_in(design.frame)) is some(made) {
      shown.push(Numbered { number: index + 1, artwork: made })
    }
  }

  if shown.is_empty() { fail Refusal.too_small(smallest_size(ranking, job.finest)) }

  shown
}

fn picked(ranking: [Design], number: Count, job: Press) -> Numbered {
  design = ranking.get(number - 1) else fail Refusal.past_the_last(ranking.size)
  made = Artwork.repaired(design, job.finest_in(design.frame))
    else fail Refusal.too_small(smallest_size([design], job.finest))
  Numbered { number, artwork: made }
}

// The smallest whole size at which any of these prints.
fn smallest_size(designs: [Design], finest: Finest) -> Int? {
  limits = designs.map(design => artwork.coarsest_press(design))
  for size in press.least_size..=press.most_size {
    job = Press { size: F64(size), finest }
    if any index, design in designs { job.finest_in(design.frame) <= limits[index] } { return size }
  }

  none
}
