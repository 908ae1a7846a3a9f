import ./alphabet { Letter }
import /test/inspection { Print }

test "every pair of initials has a sound design in every frame" {
  set_time_limit(120s)
  (first, frame) = (each(Letter.all), each(Frame.all))
  for second in Letter.all {
    found = first_design([first, second], frame) else panic("nothing for {first}{second}")
    expect Print.of(found).breaches([first, second], frame) == []
  }
}

test "three initials have a sound design" (
  first: Letter,
  second: Letter,
  third: Letter,
  frame: Frame,
) {
  set_time_limit(120s)
  found = first_design([first, second, third], frame) else panic("nothing was found")
  expect Print.of(found).breaches([first, second, third], frame) == []
}

// Polishing presses a design up against the rules, so these are the likeliest to break one.
test "the best designs are sound, different, and of the initials in order" {
  set_time_limit(120s)
  initials: Initials =
    each([Letter.e, Letter.q], [Letter.l, Letter.l], [Letter.j, Letter.o, Letter.s])
  designs = best_designs(initials, :oval)
  expect designs.size >= 6
  for index, found in designs {
    expect Print.of(found).breaches(initials, :oval) == []
    expect designs[..index].all(better => merit.difference(better, found) >= noticeable_difference)
  }
}

test "polishing improves a design" {
  start =
    List.filled_by(200, number => number).filter_map(number => attempt([:c, :d], :round, number))[0]
  expect polished(start, 0).score > start.score
}

test "the first design is better than any that wasn't polished, and the rest follow in order" {
  set_time_limit(120s)
  best = ranked([:c, :d], :diamond)
  expect rough_candidates([:c, :d], :diamond).all(rough => best[0].score > rough.score)
  expect every next in 1..best.size { best[next - 1].score >= best[next].score }
}
