// Chooses the designs that a request gets. Each is numbered by its place in the search's ranking.
import ./artwork { Artwork }
import ./design { Design }
import ./press { Job }
import ./sheet { Numbered }

pub type Count = Int where it >= 1, "has to be at least 1"

// They're only avoided while that leaves a design to show, since any initials get a monogram.
pub type Swashes = welcome | avoided

pub type Request = sheet(Count, Job?, Swashes) | pick(number: Count, Job)

pub spec fn prints(design: Design, job: Job) -> Bool {
  job.finest_in(design.frame) <= artwork.coarsest_press(design)
}

// It's none for a sheet that has no size.
pub fn Request.job(self) -> Job? {
  match self {
    :sheet(_, job, _) => job
    :pick(_, job) => job
  }
}

pub fn Request.avoids_swashes(self) -> Bool { self is :sheet(_, _, :avoided) }

// Whether the design that has this number meets what the request insists on: it's the one that was
// picked, if any was, and it prints at the size, if there's one.
spec fn Request.is_met_by(self, number: Int, ranking: [Design]) -> Bool {
  1 <= number <= ranking.size
    and (if self is :pick(wanted, _) { number == wanted })
    and if @job() is some(job) { prints(ranking[number - 1], job) }
}

pub spec fn Request.is_unmet(self, ranking: [Design]) -> Bool {
  every number in 1..ranking.size + 1 { not @is_met_by(number, ranking) }
}

// Avoiding swashes is only a preference. A design is passed over for its swash just when another
// that meets the request has none.
spec fn Request.passes_over(self, design: Design, ranking: [Design]) -> Bool {
  @avoids_swashes()
    and design.has_swash()
    and any index, other in ranking { not other.has_swash() and @is_met_by(index + 1, ranking) }
}

spec fn Request.allows(self, number: Int, ranking: [Design]) -> Bool {
  @is_met_by(number, ranking) and not @passes_over(ranking[number - 1], ranking)
}

spec fn Request.most(self) -> Int {
  match self {
    :sheet(count, _, _) => count
    :pick(_, _) => 1
  }
}

// Whether these are the first designs that the request allows, up to its count, and each is under
// its own number.
pub spec fn Request.gets(self, shown: [Numbered], ranking: [Design]) -> Bool {
  1 <= shown.size <= @most()
    and (every one in shown {
      @allows(one.number, ranking) and identical(one.artwork.design, ranking[one.number - 1])
    })
    and (every next in 1..shown.size { shown[next - 1].number < shown[next].number })
    and every number in 1..ranking.size + 1 {
      if @allows(number, ranking) {
        (any one in shown { one.number == number })
          or (shown.size == @most() and shown[shown.size - 1].number < number)
      }
    }
}

// Returns no designs if the request has to be refused.
pub fn choose(ranking: [Design], request: Request) -> List<Numbered> {
  claim if not result.is_empty() { request.gets(result, ranking) }

  // Nobody is refused for the sake of swashes.
  claim result.is_empty() == request.is_unmet(ranking)

  // Nor is anybody shown a swash that they didn't want, while there's a design without one.
  claim if request.avoids_swashes() {
    every index, design in ranking {
      if request.is_met_by(index + 1, ranking) and not design.has_swash() {
        every one in result { not one.artwork.design.has_swash() }
      }
    }
  }

  // Nothing that's given for a size has skipped the check for that size.
  claim if request.job() is some(job) {
    every one in result { one.artwork.holds(job.finest_in(one.artwork.design.frame)) }
  }

  match request {
    :sheet(count, job, swashes) => first_allowed(ranking, count, job, swashes)
    :pick(number, job) => {
      design = ranking.get(number - 1) else return []
      made = artwork_for(design, job) else return []
      [Numbered { number, artwork: made }]
    }
  }
}

fn first_allowed(ranking: [Design], count: Count, job: Job?, swashes: Swashes) -> List<Numbered> {
  claim if not result.is_empty() { Request.sheet(count, job, swashes).gets(result, ranking) }
  claim if result.is_empty() {
    every design in ranking { not can_draw(design, job) }
  }

  claim if job is none and swashes is :welcome {
    identical(result.map(one => one.artwork.design), ranking[..min(count, ranking.size)])
  }

  claim if job is some(sized) {
    every one in result { one.artwork.holds(sized.finest_in(one.artwork.design.frame)) }
  }

  skips_swashes =
    swashes is :avoided and ranking.any(design => not design.has_swash() and can_draw(design, job))
  var shown = List<Numbered>()
  for index, design in ranking {
    invariant if job is none and swashes is :welcome {
      identical(shown.map(one => one.artwork.design), ranking[..index])
    }

    invariant every one in shown {
      1 <= one.number <= index and identical(one.artwork.design, ranking[one.number - 1])
    }

    invariant every one in shown {
      can_draw(one.artwork.design, job) and not (skips_swashes and one.artwork.design.has_swash())
    }

    invariant every next in 1..shown.size { shown[next - 1].number < shown[next].number }
    invariant every at in 0..index {
      if can_draw(ranking[at], job) and not (skips_swashes and ranking[at].has_swash()) {
        any one in shown { one.number == at + 1 }
      }
    }

    if shown.size == count { break }
    if skips_swashes and design.has_swash() { continue }
    if artwork_for(design, job) is some(made) {
      shown.push(Numbered { number: index + 1, artwork: made })
    }
  }

  shown
}

// Whether `artwork_for` would return any, without the cost of making it.
fn can_draw(design: Design, job: Job?) -> Bool {
  claim result == if job is some(sized) { prints(design, sized) }

  sized = job else return true
  sized.finest_in(design.frame) <= artwork.coarsest_press(design)
}

fn artwork_for(design: Design, job: Job?) -> Artwork? {
  claim (result is not none) == can_draw(design, job)
  claim if result is some(made) { identical(made.design, design) }

  sized = job else return Artwork.unrepaired(design)
  Artwork.repaired(design, sized.finest_in(design.frame))
}
