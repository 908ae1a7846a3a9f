# Interlaced Monogram Maker

Weaves two or three initials together in a round, oval or diamond frame, and writes an SVG sheet of
the best designs. Build it with `stet build`, which writes tmp/main, and then:

    tmp/main AQ --out aq.svg
    tmp/main "K & L" --frame diamond --count 9 --out kl.svg
    tmp/main J.R.M. --frame oval > jrm.svg

The frame is round and the count is 6 unless you say otherwise. A pair takes about a second, and
three initials up to about ten. It exits with 2 for a bad request, 3 if the sheet can't be written,
and 1 if nothing could be woven or nothing prints at the size. A refusal writes no file.

Each design is a group, such as `monogram-1`, with one path for each initial. The gaps where a
stroke goes under are really cut out, so a design can be lifted from the sheet and printed in one ink.

## A sheet without swashes

    tmp/main EMH --frame oval --no-swashes --out emh.svg

A swash is the curl that some letters, such as J, L and T, have in one design and not in another. It
gives them more to cross with. The hook of a J and the tail of a Q aren't swashes.

`--no-swashes` passes over the designs in which any letter has one, and goes on to later ones, up to
the count. They keep their numbers, so some may be skipped, and the sheet may be short. It works with
the other options, and makes no difference to `--pick`.

**If that would leave nothing, you get the usual sheet, with its swashes, and a warning.** Every design
for VH in the round frame has a swash. The warning names the frame, since another may do, as the oval
does for VH. It doesn't try the others. With `--size`, there's also a warning if only designs with
swashes print, as for JW at 15 mm. That one names the smallest whole size at which a design without a
swash prints, if there's one up to 1000 mm. A warning goes to standard error, and it exits with 0.

If nothing at all prints at your size, the sheet is refused as usual. Where the size that's named would
give only swashes, the refusal goes on "or from 16 mm without a swash", or "though only with a swash"
if no size up to 1000 mm would do.

## Printing at a real size

    tmp/main JE --size 25 --finest 0.18 --out je.svg
    tmp/main AQ --pick 1 --size 25 --ink '#000000' --out seal.svg

| Option | What it gives |
|-|-|
| `--size MM` | The printed width, across the outside of the border, from 5 to 1000. The sheet then shows only designs that print, with their repairs. They keep their numbers, so some may be skipped |
| `--finest MM` | The finest line or gap that the press can hold, from 0 to 1. It's 0.15 unless you give it, and needs `--size` |
| `--pick N` | No. N by itself, at its size in mm, with no heading, caption or background. It needs `--size` |
| `--ink COLORS` | One color for everything, or one for each initial with commas between. The border has the first. Each is # and six hex digits, so put them in quotes |

A design prints if none of these is less than the finest:
- the thickness of a stroke, and the length of a piece that the gaps leave of it;
- the paper between two letters, and between a letter and the border;
- the border's rules and beads, and the paper between them.

**Serifs, the tips of strokes and the paper within one letter aren't measured,** and may be finer than
the press can hold. The point that a slanting gap leaves on a stroke counts as a tip.

Where it's needed, a narrow gap is cut wider, the border is thickened without growing, and its beads
are left out if they have no room. The letters never move or change their weight. If that isn't enough,
you're told the smallest whole size that would do, as in "prints from 27 mm".

## How a monogram reads

Twelve letters have one upright stem: B, D, E, F, I, J, K, L, P, R, T and Y. In every design, their
stems stand from left to right in the order that you typed. So do the middles of all the letters,
though two may share a middle. Look a design over before you offer it, since there are two limits:

- **The other fourteen letters are ordered by their middles alone.** An A may sit inside a Q, where
  nothing shows which comes first.
- **In one ink, two letters together can look like a third.** FL can look like an E, and OI like a Φ.
  Such designs aren't rejected.

## How it works

| In src/ | Its job |
|-|-|
| alphabet, stroke, ribbon | The letters, their identifying features, and their ink |
| layout, frame, design | Stretch and overlap the letters, and fit them to the frame |
| crossings | Find the crossings, and reject shallow angles, crowded junctions and near misses |
| weave, gaps | Choose the upper stroke at each crossing, and cut the lower one |
| search, merit | Try thousands of placements, polish the promising ones and rank them |
| press, border, artwork | Repair a design for a size and a press, or find that it doesn't print |
| selection | Choose and number the designs that a request gets |
| palette, sheet, main | Write the SVG |

## What's sure

The search ranks the designs for your initials and frame, and a design's number is its place in that
ranking.

**Proved,** for every request:
- Every design has the initials that you typed, in their order, and the frame that you asked for.
- No design scores higher than one before it, and no two are alike by the program's measure. How
  they're scored and compared is only tested.
- With no `--size` or `--no-swashes`, a sheet has the best designs, as many as you asked for if there
  are that many.
- With `--size`, a sheet has the first designs that print. With `--no-swashes`, it has the first of
  those without a swash. With `--pick`, you get the design with that number. For these three, it's only
  tested that the count, number, size and finest that you typed are the ones used to choose.
- `--no-swashes` never causes a refusal. It shows swashes only if nothing else could be shown, and
  warns just then. That a letter's roman form has no curl is only tested.
- The warning blames the frame that you asked for just when every design in it has a swash, and
  otherwise blames the size.
- No. N is made from the same design, whatever the size, finest or inks, and with or without
  `--no-swashes`.
- A design that's accepted at some size is accepted at every larger one. A refusal for a size finds
  the smallest whole one that would be accepted, or that there's none up to 1000 mm. Both go by a limit
  that the program works out for each design. That it's the right limit is only tested.
- By that same limit, a warning or a refusal for the size of a sheet with `--no-swashes` finds the
  smallest whole size at which a design without a swash prints, or that there's none up to 1000 mm. The
  sheet for that size has no swash, and one mm less is refused or has only swashes.
 That good options, such as inks, are accepted is
  only tested.
- If the search finds a design that suits the request, the program tries to save or print it, and
  succeeds only if that worked. A refusal writes no file.
- Each crossing that was found has exactly one upper stroke, with another letter's stroke below it.
  Every letter passes over at least once, and under at least once.
- No stroke goes under at a part that's marked as an identifying feature.

**Checked on every design as it's made,** with a proof that no design can skip the check:
- The letters' middles go from left to right, and the letters are inside the frame.
- The stems of the one-stem letters go strictly from left to right. That goes by a table of where each
  stem is. That the table is right, and that the order survives the sheet's rounding, are only tested.
- No crossing is shallower than 35° where the center lines cross. The room that's kept for each gap is
  clear of the other crossings on its stroke, and of the serif or joint at each end.
- With `--size`, the strokes, the paper around each letter and the border's parts are no finer than the
  finest. If a design was accepted and its repairs then failed this check, the program would stop with
  an error. That these are measured rightly, and that the pieces of a stroke are long enough, are only
  tested.

**Where the proofs stop.** They're about the designs that are chosen, in runs that don't crash, and
they'd hold even if the search found nothing. It's only tested that the SVG shows those designs, with
the right letters, numbers, colors and size, and ends up in the right file. So is the wording of each
message, and the size that it names. So is that the repairs keep a design's look and the rules above,
and are the same with `--no-swashes`.

**Only tested:**
- **The letters.** Each is compared with its picture in src/specimen.txt. Its marked features are
  compared with test/features.stet, which says separately where they are. From the narrowest stretch
  and the finest pen to the widest and boldest, it's tested to be in one piece, with the ends of its
  joining strokes covered, and with its one stem, if it has one, where the table says.
- **The geometry:** finding and measuring crossings and their zones, keeping letters apart, and cutting
  the gaps. test/inspection.stet judges the finished ink by NOTES.md's numbered rules, and finds and
  measures the crossings and the stems for itself. It does share the program's letters, ribbons,
  frames and segments.
- **The repairs.** test/repairs.stet measures the SVG itself, at the smallest size that a design prints
  at and at two larger ones. It also inspects the repaired ink by the same rules, and checks that no gap
  is wider than it has to be or reaches a joint.
- **That there's a design.** It's proved that a request with no size gets a sheet if `first_design`
  finds one, and that it does is tested, as in the table below.
- **The messages about swashes.** test/advice.sh acts on them, for a sample of pairs: it tries the
  frames that they blame and the sizes that they offer.
- **The SVG.** It's read back for its shapes, colors, border, captions, spacing and size in mm, and for
  the order of its stems.
- **The weave's evenness,** against the best of all possible weaves, and **the score,** on a few plain
  preferences. Which designs are best is a matter of taste, and was otherwise judged by eye.

| What's inspected, in each frame | By the tests | By slow/ |
|-|-|-|
| The first design found for a pair | all 676 | |
| The first design found for a triple | a sample | all 17,576 |
| Every design that a user could get for a pair | 13, which have every letter | all 676 |
| Every design that a user could get for a triple | one | 78, which have every letter in every position |
| The repairs to the best dozen designs | those 13 pairs, and that triple | all 676 pairs, and those 78 triples |

`stet prove` checks the proofs, and `stet test --scripts` runs the tests. After changing a letter or
the geometry, also build and run each program in slow/, as in `stet build slow/every_pair.stet`.
