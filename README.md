# Interlaced Monogram Maker

Weaves two or three initials together in a round, oval or diamond frame, and writes an SVG sheet of
the best designs. Build it with `stet build`, which writes tmp/main, and then:

    tmp/main AQ --out aq.svg
    tmp/main "K & L" --frame diamond --count 9 --out kl.svg
    tmp/main J.R.M. --frame oval > jrm.svg

The frame is round and the count is 6 unless you say otherwise. A pair takes about a second, and
three initials up to about ten. It exits with 2 for a bad request, 3 if the sheet can't be written,
and 1 if nothing could be woven.

Each design is a group, such as `monogram-1`, with one path for each initial. The gaps where a
stroke goes under are really cut out, so a design can be lifted from the sheet and printed in one ink.

## How a monogram reads

Twelve letters have one upright stem: B, D, E, F, I, J, K, L, P, R, T and Y. In every design, their
stems stand from left to right in the order that you typed. So do the middles of all the letters,
though two may share a middle. Look a design over before you offer it, since there are two limits:

- **The other fourteen letters are ordered by their middles alone.** An A may sit inside a Q, where
  nothing shows which comes first.
- **In one ink, two letters together can look like a third.** FL can look like an E, and OI like a Φ.
  Such designs aren't rejected.

## How it works

| In src/ | Its job |
|-|-|
| alphabet, stroke, ribbon | The letters, their identifying features, and their ink |
| layout, frame, design | Stretch and overlap the letters, and fit them to the frame |
| crossings | Find the crossings, and reject shallow angles, crowded junctions and near misses |
| weave, gaps | Choose the upper stroke at each crossing, and cut the lower one |
| search, merit | Try thousands of placements, polish the promising ones and rank them |
| sheet, main | Write the SVG |

## What's sure

**Proved,** for every request:
- Every design that's passed to the sheet has the initials that were typed, in their order, and was
  fitted to the frame that was asked for. That each initial is then drawn as itself is only tested.
- Those designs are the first few of the search's ranking, as many as were asked for if there are
  that many. None scores higher than one before it, and every two differ by the set amount. How
  they're scored and compared is only tested.
- Any two or three letters of the built-in alphabet are accepted and searched for. If the search finds
  a design, the sheet is handed over to be saved or printed, and the request succeeds only if that
  did. That its bytes end up in the right file is only tested.
- Each crossing that was found is woven, and has exactly one upper stroke, with another letter's
  stroke below it. Among those crossings, every letter passes over at least once and under at least once.
- No stroke goes under where the zone kept for its gap reaches a marked feature.

**Checked on every design as it's made,** with a proof that no design can skip the check:
- The letters' middles go from left to right, and their uncut outlines are inside the frame.
- For any two one-stem letters, the earlier one's stem is placed strictly to the left of the later
  one's. That goes by the alphabet's table of stems. That the table has the right twelve letters, that
  their ink is where it says, and that the order survives the sheet's rounding are only tested.
- No crossing's measured angle is below 35°. No two crossings' zones overlap on a stroke, and no lower
  stroke's zone reaches the serif or joint at its end.

The proofs are about runs that don't panic. They stop at the geometry and at the SVG, and they'd hold
if every placement were rejected.

**Only tested:**
- **The letters.** Each is compared with its picture in src/specimen.txt. Its marked features are
  compared with test/features.stet, which says separately where they are. From the narrowest stretch
  and the finest pen to the widest and boldest, it's tested to be in one piece, with the ends of its
  joining strokes covered, and with its one stem, if it has one, where the table says.
- **The geometry:** finding and measuring crossings and their zones, keeping letters apart, and cutting
  the gaps. test/inspection.stet judges the finished ink by NOTES.md's numbered rules, and finds and
  measures the crossings and the stems for itself. It does share the program's letters, ribbons,
  frames and segments.
- **That there's a design.** It's proved that a request gets a sheet if `first_design` finds one, and
  that it does is tested, as in the table below.
- **The SVG.** It's read back for its shapes, colors, border, captions and spacing, and for the order
  of its stems.
- **The weave's evenness,** against the best of all possible weaves, and **the score,** on a few plain
  preferences. Which designs are best is a matter of taste, and was otherwise judged by eye.

| What's inspected, in each frame | By the tests | By slow/ |
|-|-|-|
| The first design found for a pair | all 676 | |
| The first design found for a triple | a sample | all 17,576 |
| Every design that a user could get for a pair | 13, which have every letter | all 676 |
| Every design that a user could get for a triple | one | 78, which have every letter in every position |

`stet prove` checks the proofs, and `stet test --scripts` runs the tests. After changing a letter or
the geometry, also build and run each program in slow/, as in `stet build slow/every_pair.stet`.
