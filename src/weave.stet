// Decides which stroke is on top at each crossing.
import ./crossings { Crossing, Pass }

pub type Side = first | second

pub data Woven { crossing: Crossing, upper: Side }

pub fn Woven.over(self) -> Pass {
  if @upper is :first { @crossing.first } else { @crossing.second }
}

pub fn Woven.under(self) -> Pass {
  if @upper is :first { @crossing.second } else { @crossing.first }
}

// Each crossing has exactly one upper stroke, and the other one, of another letter, is below it.
claim every woven: Woven {
  woven.over().letter != woven.under().letter
    and identical(woven.over(), woven.crossing.first)
      != identical(woven.over(), woven.crossing.second)
    and identical(woven.over(), woven.crossing.first)
      == identical(woven.under(), woven.crossing.second)
    and identical(woven.over(), woven.crossing.second)
      == identical(woven.under(), woven.crossing.first)
}

pub type Weave {
  pub readonly letter_count: Size,
  pub readonly crossings: List<Woven>,
  // How far it is from going over and under by turns. A perfect weave has 0.
  pub readonly unevenness: Int,
}
  // Every letter passes over another at least once, and under another at least once.
  claim every letter in 0..@letter_count {
    any woven in @crossings { woven.over().letter == letter }
  }
  claim every letter in 0..@letter_count {
    any woven in @crossings { woven.under().letter == letter }
  }
  // No identifying feature goes under another stroke.
  claim every woven in @crossings { not woven.under().is_feature }

pub type Fault =
  | too_few_crossings  // Some letter doesn't have the two that it needs.
  | hidden_feature     // The letters could be woven only by hiding a feature.

// Returns the most even weave that keeps the rules.
pub fn Weave.new(found: [Crossing], letter_count: Size) -> Weave {
  require every crossing in found {
    crossing.first.letter < letter_count and crossing.second.letter < letter_count
  }

  claim if succeeds {
    result.letter_count == letter_count and result.crossings.size == found.size
  }

  claim if succeeds {
    every index in 0..found.size { identical(result.crossings[index].crossing, found[index]) }
  }

  for letter in 0..letter_count {
    count =
      found.count(crossing => crossing.first.letter == letter or crossing.second.letter == letter)
    if count < 2 { fail Fault.too_few_crossings }
  }

  // With two crossings for each letter there's always a weave, unless features are in the way.
  best = most_even(found, letter_count) else fail Fault.hidden_feature
  woven =
    List.filled_by(found.size, index => Woven { crossing: found[index], upper: best.uppers[index] })
  Weave { letter_count, crossings: woven, unevenness: best.unevenness }
}

// Two crossings that a letter meets one after the other, and its side of each. It costs `cost` if
// the letter is on top at both, or at neither.
type Step { from: Size, from_side: Side, to: Size, to_side: Side, cost: Int }

// The eye follows one stroke more closely than it follows a letter from one stroke to the next.
const cost_along_stroke = 3
const cost_between_strokes = 1

fn steps(found: [Crossing]) -> List<Step> {
  var passes = List<(Pass, Size, Side)>(), all_steps = List<Step>()
  for index, crossing in found {
    passes.push((crossing.first, index, :first))
    passes.push((crossing.second, index, :second))
  }

  passes.sort_by(((pass, _, _)) => (pass.letter, pass.stroke, pass.along))
  for next in 1..passes.size {
    (before, from, from_side) = passes[next - 1]
    (after, to, to_side) = passes[next]
    if before.letter != after.letter { continue }
    cost = if before.stroke == after.stroke { cost_along_stroke } else { cost_between_strokes }
    all_steps.push(Step { from, from_side, to, to_side, cost })
  }

  all_steps
}

// The upper sides of the first few crossings, or of all of them.
type Choice { uppers: List<Side> = [], unevenness: Int = 0 }

spec fn Choice.spares_features(self, found: [Crossing]) -> Bool {
  @uppers.size <= found.size and every index, upper in @uppers {
    not Woven { crossing: found[index], upper }.under().is_feature
  }
}

spec fn goes_over(letter: Int, found: [Crossing], uppers: [Side]) -> Bool {
  uppers.size == found.size and any index, crossing in found {
    Woven { crossing, upper: uppers[index] }.over().letter == letter
  }
}

spec fn goes_under(letter: Int, found: [Crossing], uppers: [Side]) -> Bool {
  uppers.size == found.size and any index, crossing in found {
    Woven { crossing, upper: uppers[index] }.under().letter == letter
  }
}

spec fn Choice.keeps_rules(self, found: [Crossing], letter_count: Int) -> Bool {
  @uppers.size == found.size and @spares_features(found) and every letter in 0..letter_count {
    goes_over(letter, found, @uppers) and goes_under(letter, found, @uppers)
  }
}

// A branch and bound search, which settles one crossing at each level.
type Search { letter_count: Size, steps: List<Step>, best: Choice? = none }

fn most_even(found: [Crossing], letter_count: Size) -> Choice? {
  claim if result is some(best) { best.keeps_rules(found, letter_count) }

  if found.any(crossing => crossing.first.is_feature and crossing.second.is_feature) { return none }

  var search = Search { letter_count, steps: steps(found) }
  search.extend(found, Choice {})
  search.best
}

fn Search.extend(edit self, found: [Crossing], choice: Choice) {
  proved require choice.spares_features(found)
  proved require if @best is some(best) { best.keeps_rules(found, @letter_count) }
  claim @letter_count == old @letter_count
  claim if @best is some(best) { best.keeps_rules(found, @letter_count) }

  if @best is some(best) and best.unevenness <= choice.unevenness { return }
  if not every letter in 0..@letter_count { can_be_woven(letter, found, choice.uppers) } { return }

  if choice.uppers.size == found.size {
    @best = choice
    return
  }

  allowed = Side.all.filter(upper => may_be_upper(found[choice.uppers.size], upper))
  for next in allowed.map(upper => choice.then(upper, @steps)).sorted_by(next => next.unevenness) {
    @extend(found, next)
  }
}

fn may_be_upper(crossing: Crossing, upper: Side) -> Bool {
  not Woven { crossing, upper }.under().is_feature
}

// Whether the letter has gone over and under, or still could at the crossings that aren't settled.
fn can_be_woven(letter: Size, found: [Crossing], uppers: [Side]) -> Bool {
  spec is_settled = uppers.size == found.size
  claim if result and is_settled {
    goes_over(letter, found, uppers) and goes_under(letter, found, uppers)
  }

  var can_go_over = false, can_go_under = false
  for index, crossing in found {
    invariant if can_go_over and is_settled { goes_over(letter, found, uppers) }
    invariant if can_go_under and is_settled { goes_under(letter, found, uppers) }

    for upper in Side.all {
      is_open = if index < uppers.size {
        uppers[index] == upper
      } else {
        may_be_upper(crossing, upper)
      }

      woven = Woven { crossing, upper }
      if is_open and woven.over().letter == letter { can_go_over = true }
      if is_open and woven.under().letter == letter { can_go_under = true }
    }
  }

  can_go_over and can_go_under
}

// Settles the next crossing, and pays for the steps that it completes.
fn Choice.then(self, upper: Side, all_steps: [Step]) -> Choice {
  claim result.uppers == @uppers + [upper]

  var next = Choice { uppers: @uppers + [upper], unevenness: @unevenness }
  for step in all_steps {
    if max(step.from, step.to) != @uppers.size { continue }
    if (next.uppers[step.from] == step.from_side) == (next.uppers[step.to] == step.to_side) {
      next.unevenness += step.cost
    }
  }

  next
}
