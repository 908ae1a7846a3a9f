test "every layout has the initials in order, and keeps their proportions readable" (
  initials: Initials,
  seed: u32,
  nudges: u8,
) {
  var rng = random.new(seed)
  var proposal = Layout.random(initials, edit rng)
  for _ in 0..nudges { proposal = proposal.nudged(0.5, edit rng) }

  spots = proposal.placement().spots
  expect spots.map(spot => spot.letter) == initials
  expect every index in 1..spots.size { spots[index - 1].center.x <= spots[index].center.x }
  expect spots.all(spot => 0.619 < spot.stretch < 1.601 and 0.549 < spot.height < 1.001)
  expect spots.all(spot => spot.letter.forms().has(spot.form))
}
