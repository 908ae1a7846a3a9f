import ./frame { Frame }
import ./search

fn numbers_at(ranking: [Design], count: Int, size: F64, finest: F64) -> List<Int> {
  first_that_print(ranking, count, Press { size, finest }).map(one => one.number)
}

test "a sheet has the first designs that print, and a larger size loses none of them" {
  set_time_limit(120s)
  ranking = search.best_designs([:j, :e], :round)
  expect numbers_at(ranking, 4, 25.0, 0.18) == [1, 2, 4, 5]
  expect numbers_at(ranking, 3, 5.0, 0.0) == [1, 2, 3]

  var smaller = List<Int>()
  for size in 24..60 by 2 {
    numbers = numbers_at(ranking, 99, F64(size), 0.18)
    expect smaller.all(number => numbers.has(number))
    smaller = numbers
  }

  expect smaller.size == ranking.size
}

test "a design prints from the size that its refusal names, and not from one mm less" {
  made = search.first_design([:k, :s], each(Frame.all)) else panic("they can be woven")
  finest = each(0.1, 0.15, 0.37, 1.0)
  size = smallest_size([made], finest) else panic("it prints at some size")
  expect numbers_at([made], 6, F64(size), finest) == [1]
  expect numbers_at([made], 6, each(5.0, F64(size - 1)), finest) fails :too_small(some(named))
    and named == size
}

test "a pick is the artwork that a sheet has under that number" {
  set_time_limit(120s)
  (ranking, job) = (search.best_designs([:j, :e], :round), Press { size: 25.0, finest: 0.18 })
  for shown in choose(ranking, :sheet_for(99, job)) {
    expect choose(ranking, :pick(shown.number, job)) == [shown]
    expect shown.artwork.design == ranking[shown.number - 1]
  }

  expect picked(ranking, 22, Press { ..job, size: 100.0 }).number == 22
  expect picked(ranking, 23, job) fails :past_the_last(22)
}

expect smallest_size([], 0.15) is none
