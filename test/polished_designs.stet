// Inspects all the designs that a user could get, with every letter in every frame. Polishing
// presses a design up against the rules, so these are the likeliest to break one. The best dozen
// are inspected with their repairs too.
import /src/alphabet { Letter }
import /src/frame { Frame }
import /src/layout { Initials }
import ./survey { Survey }

fn requests(frame: Frame) -> List<Initials> {
  // Half of the alphabet is paired with the other half, in a different way for each frame.
  half = Letter.all.size / 2
  var all_requests = List<Initials>()
  for index in 0..half {
    (early, late) = (Letter.all[index], Letter.all[half + (index + 4 * Int(frame)) % half])
    all_requests.push(if (index + Int(frame)) % 2 == 0 { [early, late] } else { [late, early] })
  }

  all_requests.push(match frame {
    :round => [:j, :r, :m]
    :oval => [:t, :g, :t]
    :diamond => [:w, :q, :e]
  })

  all_requests
}

fn main() -> u8 {
  var survey = Survey.new()
  for frame in Frame.all {
    for initials in requests(frame) { survey.search_and_inspect(initials, frame) }
  }

  survey.report()
}
