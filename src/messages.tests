expect "{explain(:too_small(34, none)).1}".contains("prints from 34 mm")
expect explain(:never_prints) is (1, message) and "{message}".contains("no size up to 1000 mm")

expect swash_warning(:no_such_design, :diamond).unquoted().contains("in the diamond frame")

expect swash_warning(:never_prints, :round).unquoted()
  == "no design without a swash prints at that size, so the sheet has swashes"
