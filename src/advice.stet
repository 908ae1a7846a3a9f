// Works out what to tell somebody who didn't get what they asked for, such as a size that would do.
import ./artwork
import ./design { Design }
import ./press { FinestMm, Job }
import ./selection { Count, Request, Swashes, prints }
import ./sheet { Numbered }

pub type Refusal =
  // It has `without_swash` if that size would give only the swashes that were to be avoided.
  | too_small(prints_from: Int, without_swash: WithoutSwash?)
  | never_prints
  | past_the_last(design_count: Size)

// What it would take to get a design without a swash. A refusal and a warning both tell of it.
pub type WithoutSwash =
  | prints_from(Int)
  | never_prints  // There are such designs, but none prints at any size that can be asked for.
  | no_such_design

// Whether this size can be asked for, and one of these designs prints at it. A design that has a
// swash counts only if those are welcome.
spec fn prints_at(size: Int, designs: [Design], finest_mm: FinestMm, swashes: Swashes) -> Bool {
  5 <= size <= 1000 and any design in designs {
    (swashes is :welcome or not design.has_swash())
      and prints(design, Job { size: F64(size), finest_mm })
  }
}

// Whether this is the smallest whole size at which one of these prints, or none if there isn't one.
spec fn is_smallest_size(
  named: Int?,
  designs: [Design],
  finest_mm: FinestMm,
  swashes: Swashes,
) -> Bool {
  (if named is some(size) { prints_at(size, designs, finest_mm, swashes) })
    and every size in 5..=1000 {
      if prints_at(size, designs, finest_mm, swashes) {
        named is some(smallest) and smallest <= size
      }
    }
}

spec fn Refusal.size_named(self) -> Int? {
  if self is :too_small(size, _) { size } else { none }
}

// Says why a request got no design. That only happens to one that has a size.
pub fn refusal(ranking: [Design], request: Request) -> Refusal {
  proved require request.job() is not none and request.is_unmet(ranking)

  // The size that's named is the smallest whole one that would do, as `smallest_size` claims.
  claim if request is :sheet(_, some(job), _) {
    result.size_named() == smallest_size(ranking, job.finest_mm)
  }

  claim if request is :pick(number, job) and result is not :past_the_last(_) {
    number <= ranking.size
      and result.size_named() == smallest_size([ranking[number - 1]], job.finest_mm)
  }

  // Nobody who wants no swashes is just sent to a size that has nothing else.
  claim if result is :too_small(size, none) and request is :sheet(_, some(job), :avoided) {
    without_swash(ranking, job.finest_mm) == :prints_from(size)
  }

  // They're told that size, and then the larger one that has a design without, if there is one.
  claim if result is :too_small(size, some(further)) {
    request is :sheet(_, some(job), :avoided)
      and further == without_swash(ranking, job.finest_mm)
      and if further is :prints_from(larger) { size < larger }
  }

  claim if result is :past_the_last(count) {
    count == ranking.size and request is :pick(number, _) and number > count
  }

  match request {
    :sheet(_, none, _) => panic("the request has a size")
    :sheet(_, some(job), swashes) => {
      size = smallest_size(ranking, job.finest_mm) else return :never_prints
      if swashes is :welcome { return :too_small(size, none) }

      further = without_swash(ranking, job.finest_mm)
      :too_small(size, if further == :prints_from(size) { none } else { further })
    }
    :pick(number, job) => {
      design = ranking.get(number - 1) else return :past_the_last(ranking.size)
      size = smallest_size([design], job.finest_mm) else return :never_prints
      :too_small(size, none)
    }
  }
}

// Returns none unless the request was shown a swash that it wanted to avoid.
pub fn warning(ranking: [Design], request: Request, shown: [Numbered]) -> WithoutSwash? {
  proved require request.gets(shown, ranking)

  claim (result is not none)
    == (request.avoids_swashes() and shown.any(one => one.artwork.design.has_swash()))
  claim if result is some(told) {
    (told is :no_such_design) == every design in ranking { design.has_swash() }
  }

  claim if result is some(told) and told is not :no_such_design {
    request.job() is some(job) and told == without_swash(ranking, job.finest_mm)
  }

  if not (request.avoids_swashes() and shown.any(one => one.artwork.design.has_swash())) {
    return none
  }

  // With no size to rule it out, any design without a swash would have been shown.
  job = request.job() else return :no_such_design
  without_swash(ranking, job.finest_mm)
}

fn without_swash(ranking: [Design], finest_mm: FinestMm) -> WithoutSwash {
  claim if result is :prints_from(size) { is_smallest_size(size, ranking, finest_mm, :avoided) }
  claim if result is :never_prints { is_smallest_size(none, ranking, finest_mm, :avoided) }
  claim (result is :no_such_design) == every design in ranking { design.has_swash() }

  romans = ranking.filter(design => not design.has_swash())
  if romans.is_empty() { return :no_such_design }
  if smallest_size(romans, finest_mm) is some(size) { :prints_from(size) } else { :never_prints }
}

fn smallest_size(designs: [Design], finest_mm: FinestMm) -> Int? {
  claim is_smallest_size(result, designs, finest_mm, :welcome)

  limits = designs.map(design => artwork.coarsest_press(design))
  for size in press.least_size..=press.most_size {
    job = Job { size: F64(size), finest_mm }
    if any index, design in designs { job.finest_in(design.frame) <= limits[index] } { return size }
  }

  none
}

// A design that prints at some size prints at every larger one.
pub proof fn larger_prints_too(design: Design, small: Job, large: Job) {
  require small.size <= large.size, identical(small.finest_mm, large.finest_mm)

  claim if prints(design, small) { prints(design, large) }
}

// The size that's named gives a sheet with no swash, and one mm less doesn't.
pub proof fn named_size_gives_no_swash(
  shown: [Numbered],
  ranking: [Design],
  count: Count,
  job: Job,
  named: Int,
) {
  require is_smallest_size(named, ranking, job.finest_mm, :avoided)
  require Request.sheet(count, job, :avoided).gets(shown, ranking)

  claim if identical(job.size, F64(named)) {
    every one in shown { not one.artwork.design.has_swash() }
  }

  claim if identical(job.size, F64(named - 1)) {
    every one in shown { one.artwork.design.has_swash() }
  }
}
