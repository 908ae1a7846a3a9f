// These tests run the real main on a simulated machine. After the helpers, they're in five groups:
// sheets, sizes, picks, swashes and refusals. A search takes more steps than a test gets unless it
// sets a time limit, which Stet only allows in the test's own block.
import server/scenarios { CommandResult, main_host, read_file, run_command, write_file }
import ./geometry { Polygon }
import /test/proofreading { Monogram, lone_monogram, monograms_on, printed_size }
import /test/ruler
import /test/stems

with scenarios

fn with_tool(scene: fn()) { scenarios.run(main, autostart: false, scene) }

// Runs one command, on a machine of its own.
fn run(request: Str) -> CommandResult {
  var ended = CommandResult {}
  with_tool(() => { ended = run_command(request) })
  ended
}

// Runs a request with --out, and returns how it ended and the file, if it wrote one.
fn run_to_file(request: Str) -> (CommandResult, Text?) {
  var outcome: (CommandResult, Text?) = (CommandResult {}, none)
  with_tool(() => {
    outcome = (run_command("{request} --out out.svg"), read_file("out.svg"))
  })

  outcome
}

// Runs a request that has to succeed and print nothing, and returns the SVG that it saves.
fn saved(request: Str) -> Text {
  (ended, file) = run_to_file(request)
  expect ended == CommandResult {}
  file else panic("a request that succeeds saves its file")
}

fn Monogram.shapes(self) -> List<List<Polygon>> { @initials.map(initial => initial.shapes) }

fn frame_warning(shape: Str) -> Text {
  reason = "every design for these initials in the {shape} frame has a swash"
  "monogram: {reason}, so the sheet has swashes\n"
}

fn size_warning(size: Int) -> Text {
  reason = "no design without a swash prints at that size"
  "monogram: {reason}, so the sheet has swashes; one without prints from {size} mm\n"
}

// Sheets

test "it prints six designs in round frames, unless it's told otherwise" {
  set_time_limit(120s)
  best = search.best_designs([:c, :o], :round)
  expect run("CO")
    == CommandResult { stdout: sheet.svg(selection.choose(best, :sheet(6, none, :welcome))) }
}

test "it saves as many designs as were asked for, in the frame that was chosen" {
  set_time_limit(120s)
  best = search.best_designs([:h, :t], :diamond)
  expect saved("ht --frame diamond --count 2")
    == sheet.svg(selection.choose(best, :sheet(2, none, :welcome)))
}

test "the sheet that's printed has the initials in order, inside the frame that was chosen" {
  set_time_limit(120s)
  drawn = monograms_on(run("O.C. --frame oval --count 3").stdout)
  expect drawn.map(one => one.spelling()) == ["oc", "oc", "oc"]
  expect drawn.all(one => one.rules.map(rule => rule.shape()) == ["wide oval", "wide oval"])
}

test "the stems on a sheet stand in the order that was typed" {
  set_time_limit(120s)
  (request, stem_count, least_designs) = each(
    ("IL", 2, 6),
    ("YK --count 500", 2, 6),
    ("J&E", 2, 3),
    ("TE --frame oval", 2, 3),
    ("JBD --frame diamond", 3, 1),
    ("IOL --count 500", 2, 6),
  )
  drawn = monograms_on(saved(request))
  expect drawn.size >= least_designs
  expect drawn.all(one => one.stems().size == stem_count)
  expect drawn.filter(one => not stems.are_in_order(one.stems())).map(one => one.id) == []
}

test "one ink changes a sheet's letters and borders, and nothing else" {
  set_time_limit(120s)
  usual = run("CO").stdout
  expect run("CO --ink #000000")
    == CommandResult { stdout: usual.replace("#1f3354", "#000000").replace("#b08a3c", "#000000") }
}

// Sizes

test "a sheet for a size leaves out what doesn't print, and keeps the others' numbers" {
  set_time_limit(120s)
  drawn = monograms_on(saved("JE --size 25 --finest 0.18 --count 4"))
  expect drawn.map(one => one.id) == ["monogram-1", "monogram-2", "monogram-4", "monogram-5"]
  expect drawn[2].caption.starts_with("No. 4, ")
  expect drawn.all(one => ruler.paper_between_letters(one) * 25.0 / 235.8 >= 0.18)
  expect drawn.all(one => ruler.finest_in_border(one) * 25.0 / 235.8 >= 0.18)
}

test "a sheet for a size that needs no repairs is the sheet with no size" {
  set_time_limit(120s)
  expect run("CO --size 1000 --finest 1") == run("CO")
}

// Picks

test "a pick that needs no repair is what a sheet with no size has, whatever the count" {
  set_time_limit(120s)
  card = saved("AQ --pick 2 --size 60")
  expect printed_size(card) == ("60mm", "60mm")
  expect saved("AQ --pick 2 --size 60 --count 1") == card

  (drawn, on_sheet) = (lone_monogram(card), monograms_on(run("AQ").stdout)[1])
  expect drawn == Monogram { ..on_sheet, center: drawn.center, caption: "" }
}

test "a small pick has its gaps widened and its inner rule thickened" {
  set_time_limit(120s)
  seal = saved("AQ --pick 1 --size 25 --ink #000000")
  expect printed_size(seal) == ("25mm", "25mm")

  (drawn, on_sheet) = (lone_monogram(seal), monograms_on(run("AQ").stdout)[0])
  colors = drawn.border_colors + drawn.initials.map(initial => initial.color)
  expect colors.all(color => color == "#000000")
  expect drawn.beads == on_sheet.beads and drawn.rules == on_sheet.rules

  mm = 25.0 / 235.8
  expect 0.125 < ruler.paper_between_letters(on_sheet) * mm < 0.135
  expect 0.15 <= ruler.paper_between_letters(drawn) * mm < 0.153
  expect 0.15 <= drawn.rule_widths[0] * mm < 0.151 and drawn.rule_widths[1] == 1.8
}

test "an oval pick is as wide as was asked, and has an ink for each initial" {
  set_time_limit(480s)
  page = saved("J.R.M. --frame oval --pick 9 --size 63.5 --ink #2f4f3e,#C9A227,#5b2a4e")
  (width, height) = printed_size(page)
  expect width == "63.5mm" and height.starts_with("45.91") and height.ends_with("mm")

  drawn = lone_monogram(page)
  expect drawn.initials.map(initial => initial.color) == ["#2f4f3e", "#C9A227", "#5b2a4e"]
  expect drawn.border_colors.all(color => color == "#2f4f3e")
  expect drawn.shapes() == monograms_on(run("JRM -f oval -n 9").stdout)[8].shapes()
}

// Swashes

test "a sheet with no swashes goes on to later designs, and keeps their numbers" {
  set_time_limit(120s)
  (request, numbers) = each(
    ("SM --frame diamond", "2 3 4 5 6 9"),
    ("EMH --frame oval", "1 6 7 9 15 17"),
    ("LA", "1 10 13 20 35"),
    ("EG --frame oval --size 15", "1 2 4 7 16"),
    ("JW --size 16", "6"),
  )
  drawn = monograms_on(saved("{request} --no-swashes"))
  expect drawn.map(one => one.id) == numbers.words().map(number => "monogram-{number}")
}

test "a sheet with no swashes has a long sheet's designs, with no places left empty" {
  set_time_limit(120s)
  drawn = monograms_on(saved("--no-swashes 'K & L' --frame diamond --count 4 --ink #000000"))
  long = monograms_on(saved("KL --frame diamond --count 13 --ink #000000"))
  expect drawn.size == 4
  for place, number in [1, 2, 4, 13] {
    expect drawn[place] == Monogram { ..long[number - 1], center: long[place].center }
    colors = drawn[place].border_colors + drawn[place].initials.map(initial => initial.color)
    expect colors.all(color => color == "#000000")
  }
}

test "--no-swashes makes no difference to letters that have none, or to a pick" {
  set_time_limit(120s)
  request = each("CO", "SM --frame diamond --pick 1 --size 40")
  expect saved("{request} --no-swashes") == saved(request)
}

test "initials that have nothing but swashes to show get their sheet, and a warning" {
  set_time_limit(120s)
  (request, warning) = each(
    ("LL", frame_warning("round")),
    ("JE --size 25", frame_warning("round")),
    ("JW --size 15", size_warning(16)),
    ("LP -f diamond --size 24.5 --finest 0.18", size_warning(31)),
  )
  expect run("{request} --no-swashes") == CommandResult { stdout: saved(request), stderr: warning }
}

test "a warning that every design has a swash names the frame that was used" {
  set_time_limit(120s)
  (request, shape) = each(("VH", "round"), ("WM --frame oval", "oval"))
  (ended, file) = run_to_file("{request} --no-swashes")
  expect ended == CommandResult { stderr: frame_warning(shape) }
  expect file == saved(request)
}

// Refusals

test "a refused sheet is told if the size that's named gives only swashes" {
  set_time_limit(120s)
  (request, sizes) = each(
    ("JW --no-swashes --size 12", "13 mm, or from 16 mm without a swash"),
    ("JE --no-swashes --size 10", "13 mm, though only with a swash"),
    ("EG --frame oval --no-swashes --size 12", "13 mm"),
    ("JW --no-swashes --pick 3 --size 12", "13 mm"),
    ("JW --size 12", "13 mm"),
  )
  (refused, file) = run_to_file(request)
  expect refused == CommandResult {
    exit_code: 1,
    stderr: "monogram: that's too fine for the press, but it prints from {sizes}\n",
  }

  expect file is none
}

test "a bad request is refused with its reason, and writes nothing" {
  set_time_limit(120s)
  (request, reason) = each(
    ("A", "two or three initials"),
    ("A7", "from A to Z"),
    ("ÉA", "letters from A to Z"),
    ("AB --frame square", "round"),
    ("AB --count 0", "at least 1"),
    ("AB --size 4.9", "--size"),
    ("AB --size 1000.1", "--size"),
    ("AB --size 25mm", "--size"),
    ("AB --size nan", "--size"),
    ("AB --size 25 --finest -0.1", "--finest"),
    ("AB --size 25 --finest 1.01", "--finest"),
    ("AB --finest 0.15", "--finest needs --size"),
    ("AB --pick 1", "--pick needs --size"),
    ("AB --pick 0 --size 25", "--pick"),
    ("AB --pick 1.5 --size 25", "--pick"),
    ("JE --pick 23 --size 40", "there are 22"),
    ("AB --ink black", "--ink takes colors"),
    ("JRM --ink #000000,#b08a3c", "--ink takes one color, or one for each initial"),
  )
  (refused, file) = run_to_file(request)
  expect refused.exit_code == 2 and refused.stdout == "" and refused.stderr.contains(reason)
  expect file is none
}

test "a full disk is reported, and leaves the old sheet as it was" {
  set_time_limit(120s)
  with_tool(() => {
    write_file("sheet.svg", "the old sheet")
    main_host().edit_disk(disk => { disk.free_bytes = 100 })
    failed = run_command("IT --out sheet.svg")
    expect failed.exit_code == 3 and failed.stderr.contains("the disk is full")
    expect read_file("sheet.svg") == "the old sheet"
  })
}
