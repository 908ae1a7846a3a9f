// Inspects the designs for many requests, for the scripts here and in slow/.
import parallel
import /src/design { Design }
import /src/frame { Frame }
import /src/layout { Initials }
import ./inspection { Print }

pub type Survey { inspected: Int, complaints: Int }

pub fn Survey.new() -> Survey { Survey { inspected: 0, complaints: 0 } }

// Logs a complaint if there are no designs, and one for each that breaks a rule.
pub fn Survey.inspect(edit self, designs: [Design], initials: Initials, frame: Frame) {
  request = "{initials.map(letter => letter.capital()).join("")}-{frame.name}"
  if designs.is_empty() {
    Log.line("{request} has no design")
    @complaints += 1
  }

  verdicts = parallel.map(designs, made => Print.of(made).breaches(initials, frame))
  for index, breaches in verdicts {
    @inspected += 1
    if breaches.is_empty() { continue }
    Log.line("No. {index + 1} of {request}: {breaches.map(breach => breach.name).join(", ")}")
    @complaints += 1
  }
}

// Returns the script's exit code.
pub fn Survey.report(self) -> u8 {
  Log.line("{@inspected} designs were inspected, with {@complaints} complaints")
  if @inspected > 0 and @complaints == 0 { 0 } else { 1 }
}
