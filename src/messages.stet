// Puts refusals and warnings into words.
import ./advice { Refusal, WithoutSwash }
import ./frame { Frame }

// Returns the exit code and the message.
pub fn explain(refusal: Refusal) -> (u8, LogLine) {
  too_fine: LogLine = "that's too fine for the press"
  match refusal {
    :too_small(size, none) => (1, "{too_fine}, but it prints from {size} mm")
    :too_small(size, some(:prints_from(larger))) =>
      (1, "{too_fine}, but it prints from {size} mm, or from {larger} mm without a swash")
    :too_small(size, some(:never_prints | :no_such_design)) =>
      (1, "{too_fine}, but it prints from {size} mm, though only with a swash")
    :never_prints => (1, "{too_fine}, and no size up to 1000 mm would do")
    :past_the_last(count) => (2, "--pick is past the last design: there are {count} in all")
  }
}

pub fn swash_warning(cause: WithoutSwash, shape: Frame) -> LogLine {
  outcome: LogLine = "so the sheet has swashes"
  at_that_size: LogLine = "no design without a swash prints at that size, {outcome}"
  match cause {
    :no_such_design =>
      "every design for these initials in the {shape.name} frame has a swash, {outcome}"
    :prints_from(size) => "{at_that_size}; one without prints from {size} mm"
    :never_prints => at_that_size
  }
}
