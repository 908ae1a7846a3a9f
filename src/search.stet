// Looks for the best designs: it tries many overlaps at random, and then polishes the promising
// ones. The random numbers are fixed, so the same request always gives the same designs.
import parallel
import random
import ./design { Design, Placement }
import ./frame { Frame }
import ./layout { Initials, Layout }
import ./merit
import ./geometry

type Candidate { layout: Layout, design: Design, score: F64 }
  claim @design.placement.spells(@layout.initials)
  claim identical(@score, merit.score(@design, @layout.style))

// Some initials are much harder to weave than others, so the search goes on in rounds until it has
// enough to choose from.
const tries_per_round = 4000
const most_rounds = 50
const enough_candidates = 1000
const tries_for_third_letter = 100

const candidates_to_polish = 60
const polishing_steps = 250

// Designs that differ by less than this look the same to a customer.
const noticeable_difference = 20.0

// Returns designs that are all clearly different, with the best first.
pub fn best_designs(initials: Initials, frame: Frame) -> List<Design> {
  claim every found in result { found.answers(initials, frame) }
  claim identical(result, ranked(initials, frame).map(candidate => candidate.design))

  // So a test of `first_design` shows that a user gets a sheet.
  claim if first_design(initials, frame) is not none { not result.is_empty() }

  ranked(initials, frame).map(candidate => candidate.design)
}

fn ranked(initials: Initials, frame: Frame) -> List<Candidate> {
  claim every one in result { one.design.answers(initials, frame) }
  claim is_best_first(result)
  claim are_apart(result, 20.0)
  claim if result.is_empty() {
    rejects_first(most_rounds * tries_per_round, initials, frame)
  }

  // Polishing moves a design a good way, so even close ones may end up different.
  varied = best_of_each_kind(rough_candidates(initials, frame), noticeable_difference / 2.0)
  promising = varied.first_items(candidates_to_polish)
  improved = parallel.filled_by(promising.size, index => polished(promising[index], index))
  best_of_each_kind(improved + varied, noticeable_difference)
}

// None has a higher score than one before it.
spec fn is_best_first(candidates: [Candidate]) -> Bool {
  every later in 0..candidates.size {
    every earlier in 0..later { not (candidates[later].score > candidates[earlier].score) }
  }
}

spec fn are_apart(candidates: [Candidate], least: F64) -> Bool {
  every later in 0..candidates.size {
    every earlier in 0..later {
      merit.difference(candidates[earlier].design, candidates[later].design) >= least
    }
  }
}

// Whether the search's first `count` tries are all rejected.
spec fn rejects_first(count: Int, initials: Initials, frame: Frame) -> Bool {
  every number in 0..min(count, most_rounds * tries_per_round) {
    attempt(initials, frame, number) is none
  }
}

fn rough_candidates(initials: Initials, frame: Frame) -> List<Candidate> {
  claim every one in result { one.design.answers(initials, frame) }
  claim if result.is_empty() {
    rejects_first(most_rounds * tries_per_round, initials, frame)
  }

  var found = List<Candidate>()
  for round in 0..most_rounds {
    // The rounds leave out no try, and keep every one that isn't rejected.
    invariant if found.is_empty() { rejects_first(round * tries_per_round, initials, frame) }

    tried = parallel.filled_by(
      tries_per_round,
      index => attempt(initials, frame, round * tries_per_round + index),
    )
    spec (outcomes, had_none) = (tried, found.is_empty())

    for at, outcome in take tried {
      invariant if found.is_empty() {
        had_none and every index in 0..at { outcomes[index] is none }
      }

      if take outcome is some(candidate) { found.push(candidate) }
    }

    if found.size >= enough_candidates { break }
  }

  found
}

// Returns the first design that the search comes across. It's a quick way to learn whether
// `best_designs` would find any.
pub fn first_design(initials: Initials, frame: Frame) -> Design? {
  claim if result is not none {
    not rejects_first(most_rounds * tries_per_round, initials, frame)
  }

  for number in 0..most_rounds * tries_per_round {
    if attempt(initials, frame, number) is some(candidate) { return candidate.design }
  }

  none
}

// The search's nth try, which is none if that placement is rejected.
fn attempt(initials: Initials, frame: Frame, number: Int) -> Candidate? {
  claim if result is some(found) { found.design.answers(initials, frame) }

  var rng = random.stream(1, number)
  proposal = Layout.random(initials, edit rng)
  if initials.size == 2 or proposal.style is not :free { return judge(proposal, frame) }

  // Three letters seldom fall into place at once, so the third gets many tries once two have.
  placement = proposal.placement()
  _ = Design(Placement { ..placement, spots: placement.spots[..2] }, frame) catch _ { return none }
  for _ in 0..tries_for_third_letter {
    if judge(proposal.with_last_moved(edit rng), frame) is some(candidate) { return candidate }
  }

  none
}

fn judge(proposal: Layout, frame: Frame) -> Candidate? {
  claim if result is some(found) { found.design.answers(proposal.initials, frame) }

  woven = Design(proposal.placement(), frame) catch _ { return none }
  Candidate { layout: proposal, score: merit.score(woven, proposal.style), design: woven }
}

// Keeps each nudge that helps, and makes them smaller as it goes.
fn polished(start: Candidate, number: Int) -> Candidate {
  claim result.design.answers(start.layout.initials, start.design.frame)

  var best = start, rng = random.stream(2, number)
  for step in 0..polishing_steps {
    amount = geometry.mix(0.12, 0.02, F64(step) / F64(polishing_steps))
    next = judge(best.layout.nudged(amount, edit rng), best.design.frame) else continue
    if next.score > best.score { best = next }
  }

  best
}

fn best_of_each_kind(take candidates: List<Candidate>, least_difference: F64) -> List<Candidate> {
  claim every one in result {
    any given in old candidates { identical(one, given) }
  }

  claim is_best_first(result) and are_apart(result, least_difference)
  claim result.is_empty() == (old candidates).is_empty()

  candidates.sort_by(candidate => -candidate.score)
  prove is_best_first(candidates)

  spec sorted = candidates
  var kept = List<Candidate>()
  for at, candidate in take candidates {
    invariant every one in kept {
      every later in at..sorted.size { not (sorted[later].score > one.score) }
    }

    if kept.all(other => merit.difference(other.design, candidate.design) >= least_difference) {
      kept.push(candidate)
    }
  }

  kept
}
