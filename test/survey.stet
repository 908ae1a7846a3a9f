// Inspects the designs for many requests, for the scripts here and in slow/.
import parallel
import /src/artwork { Artwork }
import /src/design { Design }
import /src/frame { Frame }
import /src/layout { Initials }
import /src/search
import ./inspection { Print }
import ./repairs

pub type Survey { inspected: Int, complaints: Int }

pub fn Survey.new() -> Survey { Survey { inspected: 0, complaints: 0 } }

// Inspects all the designs that a user could get, and the repairs to the best dozen.
pub fn Survey.search_and_inspect(edit self, initials: Initials, frame: Frame) {
  designs = search.best_designs(initials, frame)
  @inspect(designs, initials, frame)
  @inspect_repairs(designs.first_items(12), initials, frame)
}

// Logs a complaint if there are no designs, and one for each that breaks a rule.
pub fn Survey.inspect(edit self, designs: [Design], initials: Initials, frame: Frame) {
  verdicts = parallel.map(designs, made => {
    Print.of(made).breaches(initials, frame).map(breach => "{breach.name}")
  })

  @record(verdicts, initials, frame)
}

// Does the same for their repairs: at the smallest size that each prints at, and at two larger
// ones.
fn Survey.inspect_repairs(edit self, designs: [Design], initials: Initials, frame: Frame) {
  verdicts = parallel.map(designs, made => {
    limit = artwork.coarsest_press(made)
    [limit, 0.93 * limit, 0.62 * limit].flat_map(finest => {
      repaired = Artwork.repaired(made, finest) else panic("it prints at every larger size")
      repairs.flaws(repaired, finest).map(flaw => "{flaw.name} at {finest}")
    })
  })

  @record(verdicts, initials, frame)
}

fn Survey.record(edit self, verdicts: [List<Text>], initials: Initials, frame: Frame) {
  request = "{initials.map(letter => letter.capital()).join("")}-{frame.name}"
  if verdicts.is_empty() {
    Log.line("{request} has no design")
    @complaints += 1
  }

  for index, breaches in verdicts {
    @inspected += 1
    if breaches.is_empty() { continue }
    Log.line("No. {index + 1} of {request}: {breaches.join(", ")}")
    @complaints += 1
  }
}

// Returns the script's exit code.
pub fn Survey.report(self) -> u8 {
  Log.line("{@inspected} designs were inspected, with {@complaints} complaints")
  if @inspected > 0 and @complaints == 0 { 0 } else { 1 }
}
