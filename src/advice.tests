import ./frame { Frame }
import ./search
import /test/samples { design_for }

fn sheet_at(size: F64, finest_mm: F64, swashes: Swashes = :welcome) -> Request {
  :sheet(6, Job { size, finest_mm }, swashes)
}

test "a design prints from the size that its refusal names, and not from one mm less" {
  made = design_for([:k, :s], each(Frame.all))
  finest_mm = each(0.1, 0.15, 0.37, 1.0)
  size = smallest_size([made], finest_mm) else panic("it prints at some size")
  expect selection.choose([made], sheet_at(F64(size), finest_mm)).map(one => one.number) == [1]

  too_small = sheet_at(each(5.0, F64(size - 1)), finest_mm)
  expect selection.choose([made], too_small) == []
  expect refusal([made], too_small) == :too_small(size, none)
}

test "a refusal and a warning name the same size for a design without a swash" {
  set_time_limit(120s)
  ranking = search.best_designs([:j, :w], :round)
  expect refusal(ranking, sheet_at(12.0, 0.15, :avoided)) == :too_small(13, :prints_from(16))

  (small, large) = (sheet_at(15.0, 0.15, :avoided), sheet_at(16.0, 0.15, :avoided))
  expect warning(ranking, small, selection.choose(ranking, small)) == :prints_from(16)
  expect warning(ranking, large, selection.choose(ranking, large)) is none
}

test "a pick that's past the last design is told how many there are" {
  set_time_limit(120s)
  ranking = search.best_designs([:j, :e], :round)
  expect refusal(ranking, :pick(23, Job { size: 25.0, finest_mm: 0.18 })) == :past_the_last(22)
}

expect smallest_size([], 0.15) is none
expect without_swash([], 0.15) == :no_such_design
expect refusal([], sheet_at(25.0, 0.15, :avoided)) == :never_prints
