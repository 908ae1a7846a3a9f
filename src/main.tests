// These tests run the real main on a simulated machine.
import server/scenarios { CommandResult, main_host, read_file, run_command, write_file }
import ./geometry { Polygon }
import /test/proofreading { Monogram, lone_monogram, monograms_on, printed_size }
import /test/ruler
import /test/stems

fn with_tool(scene: fn()) { scenarios.run(main, autostart: false, scene) }

test "it prints six designs in round frames, unless it's told otherwise" with scenarios {
  set_time_limit(120s)
  with_tool(() => {
    best = search.best_designs([:c, :o], :round)
    expect run_command("CO")
      == CommandResult { stdout: sheet.svg(selection.choose(best, :sheet(6, none, :welcome))) }
  })
}

test "it saves as many designs as were asked for, in the frame that was chosen" with scenarios {
  set_time_limit(120s)
  with_tool(() => {
    best = search.best_designs([:h, :t], :diamond)
    expect run_command("ht --frame diamond --count 2 --out ht.svg") == CommandResult {}
    expect read_file("ht.svg") == sheet.svg(selection.choose(best, :sheet(2, none, :welcome)))
  })
}

test "the sheet that's printed has the initials in order, inside the frame that was chosen"
    with scenarios {
  set_time_limit(120s)
  with_tool(() => {
    drawn = monograms_on(run_command("O.C. --frame oval --count 3").stdout)
    expect drawn.map(one => one.spelling()) == ["oc", "oc", "oc"]
    expect drawn.all(one => one.rules.map(rule => rule.shape()) == ["wide oval", "wide oval"])
  })
}

test "the stems on a sheet stand in the order that was typed" with scenarios {
  set_time_limit(120s)
  (request, stem_count, least_designs) = each(
    ("IL", 2, 6),
    ("YK --count 500", 2, 6),
    ("J&E", 2, 3),
    ("TE --frame oval", 2, 3),
    ("JBD --frame diamond", 3, 1),
    ("IOL --count 500", 2, 6),
  )
  with_tool(() => {
    expect run_command("{request} --out sheet.svg") == CommandResult {}
    drawn = monograms_on(read_file("sheet.svg") else panic("the sheet was saved"))
    expect drawn.size >= least_designs
    expect drawn.all(one => one.stems().size == stem_count)
    expect drawn.filter(one => not stems.are_in_order(one.stems())).map(one => one.id) == []
  })
}

test "one ink changes a sheet's letters and borders, and nothing else" with scenarios {
  set_time_limit(120s)
  with_tool(() => {
    usual = run_command("CO").stdout
    expect run_command("CO --ink #000000")
      == CommandResult { stdout: usual.replace("#1f3354", "#000000").replace("#b08a3c", "#000000") }
  })
}

test "a sheet for a size leaves out what doesn't print, and keeps the others' numbers"
    with scenarios {
  set_time_limit(120s)
  with_tool(() => {
    expect run_command("JE --size 25 --finest 0.18 --count 4 --out je.svg") == CommandResult {}
    drawn = monograms_on(read_file("je.svg") else panic("the sheet was saved"))
    expect drawn.map(one => one.id) == ["monogram-1", "monogram-2", "monogram-4", "monogram-5"]
    expect drawn[2].caption.starts_with("No. 4, ")
    expect drawn.all(one => ruler.paper_between_letters(one) * 25.0 / 235.8 >= 0.18)
    expect drawn.all(one => ruler.finest_in_border(one) * 25.0 / 235.8 >= 0.18)
  })
}

test "a sheet for a size that needs no repairs is the sheet with no size" with scenarios {
  set_time_limit(120s)
  with_tool(() => {
    expect run_command("CO --size 1000 --finest 1") == run_command("CO")
  })
}

// Runs a request for one design, and returns its file.
fn artwork_for(request: Str) -> Text {
  expect run_command("{request} --out artwork.svg") == CommandResult {}
  read_file("artwork.svg") else panic("the artwork was saved")
}

fn Monogram.shapes(self) -> List<List<Polygon>> { @initials.map(initial => initial.shapes) }

test "a pick that needs no repair is what a sheet with no size has, whatever the count"
    with scenarios {
  set_time_limit(120s)
  with_tool(() => {
    card = artwork_for("AQ --pick 2 --size 60")
    expect printed_size(card) == ("60mm", "60mm")
    expect artwork_for("AQ --pick 2 --size 60 --count 1") == card

    (drawn, on_sheet) = (lone_monogram(card), monograms_on(run_command("AQ").stdout)[1])
    expect drawn == Monogram { ..on_sheet, center: drawn.center, caption: "" }
  })
}

test "a small pick has its gaps widened and its inner rule thickened" with scenarios {
  set_time_limit(120s)
  with_tool(() => {
    seal = artwork_for("AQ --pick 1 --size 25 --ink #000000")
    expect printed_size(seal) == ("25mm", "25mm")

    (drawn, on_sheet) = (lone_monogram(seal), monograms_on(run_command("AQ").stdout)[0])
    colors = drawn.border_colors + drawn.initials.map(initial => initial.color)
    expect colors.all(color => color == "#000000")
    expect drawn.beads == on_sheet.beads and drawn.rules == on_sheet.rules

    mm = 25.0 / 235.8
    expect 0.125 < ruler.paper_between_letters(on_sheet) * mm < 0.135
    expect 0.15 <= ruler.paper_between_letters(drawn) * mm < 0.153
    expect 0.15 <= drawn.rule_widths[0] * mm < 0.151 and drawn.rule_widths[1] == 1.8
  })
}

test "an oval pick is as wide as was asked, and has an ink for each initial" with scenarios {
  set_time_limit(480s)
  with_tool(() => {
    page = artwork_for("J.R.M. --frame oval --pick 9 --size 63.5 --ink #2f4f3e,#C9A227,#5b2a4e")
    (width, height) = printed_size(page)
    expect width == "63.5mm" and height.starts_with("45.91") and height.ends_with("mm")

    drawn = lone_monogram(page)
    expect drawn.initials.map(initial => initial.color) == ["#2f4f3e", "#C9A227", "#5b2a4e"]
    expect drawn.border_colors.all(color => color == "#2f4f3e")
    expect drawn.shapes() == monograms_on(run_command("JRM -f oval -n 9").stdout)[8].shapes()
  })
}

test "a sheet with no swashes goes on to later designs, and keeps their numbers" with scenarios {
  set_time_limit(120s)
  (request, numbers) = each(
    ("SM --frame diamond", "2 3 4 5 6 9"),
    ("EMH --frame oval", "1 6 7 9 15 17"),
    ("LA", "1 10 13 20 35"),
    ("EG --frame oval --size 15", "1 2 4 7 16"),
    ("JW --size 16", "6"),
  )
  with_tool(() => {
    drawn = monograms_on(artwork_for("{request} --no-swashes"))
    expect drawn.map(one => one.id) == numbers.words().map(number => "monogram-{number}")
  })
}

test "a sheet with no swashes has a long sheet's designs, with no places left empty"
    with scenarios {
  set_time_limit(120s)
  with_tool(() => {
    drawn =
      monograms_on(artwork_for("--no-swashes 'K & L' --frame diamond --count 4 --ink #000000"))
    long = monograms_on(artwork_for("KL --frame diamond --count 13 --ink #000000"))
    expect drawn.size == 4
    for place, number in [1, 2, 4, 13] {
      expect drawn[place] == Monogram { ..long[number - 1], center: long[place].center }
      colors = drawn[place].border_colors + drawn[place].initials.map(initial => initial.color)
      expect colors.all(color => color == "#000000")
    }
  })
}

test "--no-swashes makes no difference to letters that have none, or to a pick" with scenarios {
  set_time_limit(120s)
  request = each("CO", "SM --frame diamond --pick 1 --size 40")
  with_tool(() => {
    expect artwork_for("{request} --no-swashes") == artwork_for(request)
  })
}

test "initials that have nothing but swashes to show get their sheet, and a warning"
    with scenarios {
  set_time_limit(120s)
  frame_reason = "every design for these initials in the round frame has a swash"
  size_reason = "no design without a swash prints at that size"
  (request, reason, advice) = each(
    ("LL", frame_reason, ""),
    ("JE --size 25", frame_reason, ""),
    ("JW --size 15", size_reason, "; one without prints from 16 mm"),
    ("LP -f diamond --size 24.5 --finest 0.18", size_reason, "; one without prints from 31 mm"),
  )
  with_tool(() => {
    expect run_command("{request} --no-swashes") == CommandResult {
      stdout: artwork_for(request),
      stderr: "monogram: {reason}, so the sheet has swashes{advice}\n",
    }
  })
}

test "a warning that every design has a swash names the frame that was used" with scenarios {
  set_time_limit(120s)
  (request, shape) = each(("VH", "round"), ("WM --frame oval", "oval"))
  with_tool(() => {
    reason = "every design for these initials in the {shape} frame has a swash"
    expect run_command("{request} --no-swashes --out sheet.svg")
      == CommandResult { stderr: "monogram: {reason}, so the sheet has swashes\n" }
    expect read_file("sheet.svg") == artwork_for(request)
  })
}

test "a refused sheet is told if the size that's named gives only swashes" with scenarios {
  set_time_limit(120s)
  (request, sizes) = each(
    ("JW --no-swashes --size 12", "13 mm, or from 16 mm without a swash"),
    ("JE --no-swashes --size 10", "13 mm, though only with a swash"),
    ("EG --frame oval --no-swashes --size 12", "13 mm"),
    ("JW --no-swashes --pick 3 --size 12", "13 mm"),
    ("JW --size 12", "13 mm"),
  )
  with_tool(() => {
    expect run_command("{request} --out sheet.svg") == CommandResult {
      exit_code: 1,
      stderr: "monogram: that's too fine for the press, but it prints from {sizes}\n",
    }

    expect read_file("sheet.svg") is none
  })
}

test "a bad request is refused with its reason, and writes nothing" with scenarios {
  set_time_limit(120s)
  (request, reason) = each(
    ("A", "two or three initials"),
    ("A7", "from A to Z"),
    ("ÉA", "letters from A to Z"),
    ("AB --frame square", "round"),
    ("AB --count 0", "at least 1"),
    ("AB --size 4.9", "--size"),
    ("AB --size 1000.1", "--size"),
    ("AB --size 25mm", "--size"),
    ("AB --size nan", "--size"),
    ("AB --size 25 --finest -0.1", "--finest"),
    ("AB --size 25 --finest 1.01", "--finest"),
    ("AB --finest 0.15", "--finest needs --size"),
    ("AB --pick 1", "--pick needs --size"),
    ("AB --pick 0 --size 25", "--pick"),
    ("AB --pick 1.5 --size 25", "--pick"),
    ("JE --pick 23 --size 40", "there are 22"),
    ("AB --ink black", "--ink takes colors"),
    ("JRM --ink #000000,#b08a3c", "--ink takes one color, or one for each initial"),
  )
  with_tool(() => {
    refused = run_command("{request} --out sheet.svg")
    expect refused.exit_code == 2 and refused.stdout == "" and refused.stderr.contains(reason)
    expect read_file("sheet.svg") is none
  })
}

test "a full disk is reported, and leaves the old sheet as it was" with scenarios {
  set_time_limit(120s)
  with_tool(() => {
    write_file("sheet.svg", "the old sheet")
    main_host().edit_disk(disk => { disk.free_bytes = 100 })
    failed = run_command("IT --out sheet.svg")
    expect failed.exit_code == 3 and failed.stderr.contains("the disk is full")
    expect read_file("sheet.svg") == "the old sheet"
  })
}
