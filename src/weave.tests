import ./geometry { Span, point }

type Few = Int where 0 <= it <= 2

// A crossing between the letter `letter` and the next one, of three.
data Sketch { letter: Few, strokes: (Few, Few), alongs: (u8, u8), features: (Few, Few) }

fn pass(letter: Size, along: F64, is_feature: Bool = false, stroke: Size = 0) -> Pass {
  Pass { letter, stroke, along, zone: Span { from: along, to: along }, is_feature }
}

fn crossing(first: Pass, second: Pass) -> Crossing {
  Crossing { at: point(0.0, 0.0), angle: 90.0, first, second }
}

fn upper_letters(weave: Weave) -> List<Size> { weave.crossings.map(woven => woven.over().letter) }

test "two letters go over and under by turns, in the order that the pen meets the crossings" {
  weave = Weave([1.0, 3.0, 2.0, 4.0].map(along => crossing(pass(0, along), pass(1, along))), 2)
  expect upper_letters(weave) == [0, 0, 1, 1]
  expect weave.unevenness == 0
}

test "one crossing isn't enough, and nor is a letter that's left out" {
  expect Weave([], 2) fails :too_few_crossings
  expect Weave([crossing(pass(0, 1), pass(1, 1))], 2) fails :too_few_crossings
  twice = [crossing(pass(0, 1), pass(1, 1)), crossing(pass(0, 2), pass(1, 2))]
  expect Weave(twice, 3) fails :too_few_crossings
}

test "a feature goes on top, or else the placement is rejected" {
  on_feature = crossing(pass(0, 1), pass(1, 1, true))
  expect upper_letters(Weave([on_feature, crossing(pass(0, 2), pass(1, 2))], 2)) == [1, 0]

  // Letter 1 would never go under.
  expect Weave([on_feature, crossing(pass(0, 2), pass(1, 2, true))], 2) fails :hidden_feature

  // One of two features would have to give way.
  featureless = [2.0, 3.0].map(along => crossing(pass(0, along), pass(1, along)))
  expect Weave(
    featureless + [crossing(pass(0, 1, true), pass(1, 1, true))],
    2,
  ) fails :hidden_feature
}

// Follows each letter through the weave in which bit n of `choice` is set if the second stroke of
// crossing n is on top. Returns its unevenness, or none if it breaks a rule.
fn model_unevenness(found: [Crossing], choice: Int) -> Int? {
  var total = 0
  for letter in 0..3 {
    var journey = List<(Pass, Bool)>()
    for index, one in found {
      is_second_on_top = (choice >> index) % 2 == 1
      if one.first.letter == letter { journey.push((one.first, not is_second_on_top)) }
      if one.second.letter == letter { journey.push((one.second, is_second_on_top)) }
    }

    if journey.all(stop => stop.1) or journey.all(stop => not stop.1) { return none }
    if journey.any(stop => stop.0.is_feature and not stop.1) { return none }

    journey.sort_by(stop => (stop.0.stroke, stop.0.along))
    for index in 1..journey.size {
      (before, after) = (journey[index - 1], journey[index])
      if before.1 == after.1 {
        total += if before.0.stroke == after.0.stroke { 3 } else { 1 }
      }
    }
  }

  total
}

test "the weave is the most even of all that keep the rules, and is found if there's one" (
  sketches: [Sketch; 8],
  left_out: Few,
  has_features: Bool,
) {
  found = sketches[2 * left_out..].map(sketch => {
    crossing(
      pass(
        sketch.letter,
        F64(sketch.alongs.0),
        has_features and sketch.features.0 == 1,
        sketch.strokes.0,
      ),
      pass(
        (sketch.letter + 1) % 3,
        F64(sketch.alongs.1),
        has_features and sketch.features.1 == 2,
        sketch.strokes.1,
      ),
    )
  })

  least = List
    .filled_by(1 << found.size, choice => choice)
    .filter_map(choice => model_unevenness(found, choice))
    .min()

  weave = Weave(found, 3) catch fault {
    expect least is none
    expect has_features or fault == :too_few_crossings
    return
  }

  var chosen = 0
  for index, woven in weave.crossings {
    if woven.upper is :second { chosen += 1 << index }
  }

  expect model_unevenness(found, chosen) == least
  expect least == weave.unevenness
}
