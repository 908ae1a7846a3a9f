// Chooses the designs that a request gets. Each is numbered by its place in the search's ranking.
import ./artwork { Artwork }
import ./design { Design }
import ./press { Finest, Press }
import ./sheet { Numbered }

pub type Count = Int where it >= 1, "has to be at least 1"

// They're only avoided while that leaves a design to show, since any initials get a monogram.
pub type Swashes = welcome | avoided

pub type Request = sheet(Count, Press?, Swashes) | pick(number: Count, Press)

pub type Refusal =
  | too_small(prints_from: Int?)  // It would succeed from this whole size, if there is one.
  // It's too small, and the first size that would succeed has only the swashes that it avoids.
  | swashes_print_first(prints_from: Int, without_swash_from: Int?)
  | past_the_last(design_count: Size)

// Why a sheet has swashes, though they were to be avoided.
pub type SwashCause = in_every_design | too_small(without_swash_from: Int?)

spec fn prints(design: Design, job: Press) -> Bool {
  job.finest_in(design.frame) <= artwork.coarsest_press(design)
}

// It's none for a sheet that has no size.
pub fn Request.job(self) -> Press? {
  match self {
    :sheet(_, job, _) => job
    :pick(_, job) => job
  }
}

pub fn Request.avoids_swashes(self) -> Bool { self is :sheet(_, _, :avoided) }

// Whether the design that has this number meets what the request insists on: it's the one that was
// picked, if any was, and it prints at the size, if there's one.
spec fn Request.is_met_by(self, number: Int, ranking: [Design]) -> Bool {
  1 <= number <= ranking.size
    and (if self is :pick(wanted, _) { number == wanted })
    and if @job() is some(job) { prints(ranking[number - 1], job) }
}

// Avoiding swashes is only a preference. A design is passed over for its swash just when another
// that meets the request has none.
spec fn Request.passes_over(self, design: Design, ranking: [Design]) -> Bool {
  @avoids_swashes()
    and design.has_swash()
    and any index, other in ranking { not other.has_swash() and @is_met_by(index + 1, ranking) }
}

spec fn Request.allows(self, number: Int, ranking: [Design]) -> Bool {
  @is_met_by(number, ranking) and not @passes_over(ranking[number - 1], ranking)
}

spec fn Request.most(self) -> Int {
  match self {
    :sheet(count, _, _) => count
    :pick(_, _) => 1
  }
}

// Whether these are the first designs that the request allows, up to its count, and each is under
// its own number.
pub spec fn Request.gets(self, shown: [Numbered], ranking: [Design]) -> Bool {
  1 <= shown.size <= @most()
    and (every one in shown {
      @allows(one.number, ranking) and identical(one.artwork.design, ranking[one.number - 1])
    })
    and (every next in 1..shown.size { shown[next - 1].number < shown[next].number })
    and every number in 1..ranking.size + 1 {
      if @allows(number, ranking) {
        (any one in shown { one.number == number })
          or (shown.size == @most() and shown[shown.size - 1].number < number)
      }
    }
}

// Whether the request would be given anything, if it were for this size.
spec fn Request.succeeds_at(self, size: Int, ranking: [Design]) -> Bool {
  5 <= size <= 1000 and match self {
    :sheet(_, none, _) => true
    :sheet(_, some(job), _) => any design in ranking {
      prints(design, Press { ..job, size: F64(size) })
    }
    :pick(number, job) =>
      number <= ranking.size and prints(ranking[number - 1], Press { ..job, size: F64(size) })
  }
}

// Whether this is the smallest whole size at which a design without a swash prints. It's none if
// there's no such size.
spec fn is_first_without_swash(named: Int?, ranking: [Design], finest: Finest) -> Bool {
  (if named is some(size) { prints_without_swash(size, ranking, finest) })
    and every smaller in 5..(named else 1001) { not prints_without_swash(smaller, ranking, finest) }
}

spec fn prints_without_swash(size: Int, ranking: [Design], finest: Finest) -> Bool {
  5 <= size <= 1000 and any design in ranking {
    not design.has_swash() and prints(design, Press { size: F64(size), finest })
  }
}

pub fn choose(ranking: [Design], request: Request) -> List<Numbered> {
  require not ranking.is_empty()

  claim if succeeds { request.gets(result, ranking) }

  // Nobody is refused for the sake of swashes.
  claim if fails {
    every number in 1..ranking.size + 1 { not request.is_met_by(number, ranking) }
  }

  // Nor is anybody shown a swash that they didn't want, while there's a design without one.
  claim if succeeds and request.avoids_swashes() {
    every index, design in ranking {
      if request.is_met_by(index + 1, ranking) and not design.has_swash() {
        every one in result { not one.artwork.design.has_swash() }
      }
    }
  }

  // The size that a refusal names is the smallest whole one that would do.
  claim if fails Refusal.too_small(named) {
    (if named is some(size) { request.succeeds_at(size, ranking) })
      and every smaller in 5..(named else 1001) { not request.succeeds_at(smaller, ranking) }
  }

  // Nobody who wants no swashes is just sent to a size that has nothing else.
  claim if fails Refusal.too_small(named) and request is :sheet(_, some(job), :avoided) {
    is_first_without_swash(named, ranking, job.finest)
  }

  // They're told that size, and then the larger one that has a design without, if there is one.
  claim if fails Refusal.swashes_print_first(size, larger) {
    request is :sheet(_, some(job), :avoided)
      and size == smallest_size(ranking, job.finest)
      and larger == smallest_without_swash(ranking, job.finest)
      and size < (larger else 1001)
  }

  claim if fails Refusal.past_the_last(count) {
    count == ranking.size and request is :pick(number, _) and number > count
  }

  // Nothing that's given for a size has skipped the check for that size.
  claim if succeeds and request.job() is some(job) {
    every one in result { one.artwork.holds(job.finest_in(one.artwork.design.frame)) }
  }

  match request {
    :sheet(count, job, swashes) => {
      shown = first_allowed(ranking, count, job, swashes)
      if shown.is_empty() and job is some(refused) {
        fail sheet_refusal(ranking, refused.finest, swashes)
      }

      shown
    }
    :pick(number, job) => [picked(ranking, number, job)]
  }
}

fn first_allowed(ranking: [Design], count: Count, job: Press?, swashes: Swashes) -> List<Numbered> {
  claim if not result.is_empty() { Request.sheet(count, job, swashes).gets(result, ranking) }
  claim if result.is_empty() {
    every design in ranking { not can_draw(design, job) }
  }

  claim if job is none and swashes is :welcome {
    identical(result.map(one => one.artwork.design), ranking[..min(count, ranking.size)])
  }

  claim if job is some(sized) {
    every one in result { one.artwork.holds(sized.finest_in(one.artwork.design.frame)) }
  }

  skips_swashes =
    swashes is :avoided and ranking.any(design => not design.has_swash() and can_draw(design, job))
  var shown = List<Numbered>()
  for index, design in ranking {
    invariant if job is none and swashes is :welcome {
      identical(shown.map(one => one.artwork.design), ranking[..index])
    }

    invariant every one in shown {
      1 <= one.number <= index and identical(one.artwork.design, ranking[one.number - 1])
    }

    invariant every one in shown {
      can_draw(one.artwork.design, job) and not (skips_swashes and one.artwork.design.has_swash())
    }

    invariant every next in 1..shown.size { shown[next - 1].number < shown[next].number }
    invariant every at in 0..index {
      if can_draw(ranking[at], job) and not (skips_swashes and ranking[at].has_swash()) {
        any one in shown { one.number == at + 1 }
      }
    }

    if shown.size == count { break }
    if skips_swashes and design.has_swash() { continue }
    if artwork_for(design, job) is some(made) {
      shown.push(Numbered { number: index + 1, artwork: made })
    }
  }

  shown
}

// Whether `artwork_for` would return any, without the cost of making it.
fn can_draw(design: Design, job: Press?) -> Bool {
  claim result == if job is some(sized) { prints(design, sized) }

  sized = job else return true
  sized.finest_in(design.frame) <= artwork.coarsest_press(design)
}

fn artwork_for(design: Design, job: Press?) -> Artwork? {
  claim (result is not none) == can_draw(design, job)
  claim if result is some(made) { identical(made.design, design) }

  sized = job else return Artwork.plain(design)
  Artwork.repaired(design, sized.finest_in(design.frame))
}

fn sheet_refusal(ranking: [Design], finest: Finest, swashes: Swashes) -> Refusal {
  least = smallest_size(ranking, finest)
  as_asked = if swashes is :avoided { smallest_without_swash(ranking, finest) } else { least }
  if least is some(size) and as_asked != least { return :swashes_print_first(size, as_asked) }
  :too_small(least)
}

// This is for a request that was given swashes in spite of avoiding them.
pub fn cause_of_swashes(ranking: [Design], request: Request) -> SwashCause {
  claim (result is :in_every_design)
    == (request is not :sheet(_, some(_), _) or every design in ranking { design.has_swash() })
  claim if result is :too_small(named) {
    request is :sheet(_, some(job), _) and is_first_without_swash(named, ranking, job.finest)
  }

  if request is :sheet(_, some(job), _) and ranking.any(design => not design.has_swash()) {
    :too_small(smallest_without_swash(ranking, job.finest))
  } else {
    :in_every_design
  }
}

fn picked(ranking: [Design], number: Count, job: Press) -> Numbered {
  design = ranking.get(number - 1) else fail Refusal.past_the_last(ranking.size)
  made = Artwork.repaired(design, job.finest_in(design.frame))
    else fail Refusal.too_small(smallest_size([design], job.finest))
  Numbered { number, artwork: made }
}

// The smallest whole size at which any of these prints.
fn smallest_size(designs: [Design], finest: Finest) -> Int? {
  claim if result is some(size) {
    5 <= size <= 1000
      and any design in designs { prints(design, Press { size: F64(size), finest }) }
  }

  claim every size in 5..(result else 1001) {
    every design in designs { not prints(design, Press { size: F64(size), finest }) }
  }

  limits = designs.map(design => artwork.coarsest_press(design))
  for size in press.least_size..=press.most_size {
    job = Press { size: F64(size), finest }
    if any index, design in designs { job.finest_in(design.frame) <= limits[index] } { return size }
  }

  none
}

fn smallest_without_swash(ranking: [Design], finest: Finest) -> Int? {
  claim is_first_without_swash(result, ranking, finest)

  smallest_size(ranking.filter(design => not design.has_swash()), finest)
}

// A design that prints at some size prints at every larger one.
pub proof fn larger_prints_too(design: Design, small: Press, large: Press) {
  require small.size <= large.size, identical(small.finest, large.finest)

  claim if prints(design, small) { prints(design, large) }
}

// The size that's named gives a sheet with no swash, and one mm less doesn't.
pub proof fn named_size_gives_no_swash(
  shown: [Numbered],
  ranking: [Design],
  count: Count,
  job: Press,
  named: Int,
) {
  require is_first_without_swash(named, ranking, job.finest)
  require Request.sheet(count, job, :avoided).gets(shown, ranking)

  claim if identical(job.size, F64(named)) {
    every one in shown { not one.artwork.design.has_swash() }
  }

  claim if identical(job.size, F64(named - 1)) {
    every one in shown { one.artwork.design.has_swash() }
  }
}
