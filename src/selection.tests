import ./frame { Frame }
import ./search

fn numbers_at(
  ranking: [Design],
  count: Int,
  size: F64,
  finest_mm: F64,
  swashes: Swashes = :welcome,
) -> List<Int> {
  choose(ranking, :sheet(count, Job { size, finest_mm }, swashes)).map(one => one.number)
}

test "a sheet has the first designs that print, and a larger size loses none of them" {
  set_time_limit(120s)
  ranking = search.best_designs([:j, :e], :round)
  expect numbers_at(ranking, 4, 25.0, 0.18) == [1, 2, 4, 5]
  expect numbers_at(ranking, 3, 5.0, 0.0) == [1, 2, 3]

  var smaller = List<Int>()
  for size in 24..60 by 2 {
    numbers = numbers_at(ranking, 99, F64(size), 0.18)
    expect smaller.all(number => numbers.has(number))
    smaller = numbers
  }

  expect smaller.size == ranking.size
}

test "a pick is the artwork that a sheet has under that number" {
  set_time_limit(120s)
  (ranking, job) = (search.best_designs([:j, :e], :round), Job { size: 25.0, finest_mm: 0.18 })
  for shown in choose(ranking, :sheet(99, job, :welcome)) {
    expect choose(ranking, :pick(shown.number, job)) == [shown]
    expect shown.artwork.design == ranking[shown.number - 1]
  }

  expect choose(ranking, :pick(22, Job { ..job, size: 100.0 })).map(one => one.number) == [22]
  expect choose(ranking, :pick(23, job)) == []
}

// A slow model of avoiding swashes: ask for every design, and strike out those that have one.
fn struck_out(every_design: [Numbered]) -> List<Numbered> {
  left = every_design.filter(one => {
    one.artwork.design.placement.spots.all(spot => spot.form == :roman)
  })

  if left.is_empty() { every_design } else { left }
}

test "avoiding swashes gives what's left of a long sheet, with the same numbers and repairs" {
  set_time_limit(120s)
  ranking = search.best_designs([:j, :w], each(Frame.all)).first_items(12)
  for count in [1, 3, 99] {
    expect choose(ranking, :sheet(count, none, :avoided))
      == struck_out(choose(ranking, :sheet(99, none, :welcome))).first_items(count)
    for size in [20.0, 25.0, 60.0] {
      job = Job { size, finest_mm: 0.15 }
      expect choose(ranking, :sheet(count, job, :avoided))
        == struck_out(choose(ranking, :sheet(99, job, :welcome))).first_items(count)
    }
  }
}

test "swashes are shown only at the sizes where nothing else prints" {
  set_time_limit(120s)
  ranking = search.best_designs([:j, :w], :round)
  expect numbers_at(ranking, 6, 12.0, 0.15, :avoided) == []
  expect numbers_at(ranking, 6, 13.0, 0.15, :avoided) == [3]
  expect numbers_at(ranking, 6, 15.0, 0.15, :avoided) == numbers_at(ranking, 6, 15.0, 0.15)
  expect numbers_at(ranking, 6, 17.0, 0.15, :avoided) == [6]
  expect numbers_at(ranking, 6, 25.0, 0.15, :avoided) == [2, 6, 9, 21]
}
