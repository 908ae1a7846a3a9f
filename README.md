# Interlaced Monogram Maker

This command makes monograms for a stationer. You give it a couple's two or three initials, and it
weaves them over and under each other inside a round, oval or diamond frame. It writes an SVG sheet of
numbered designs for the couple to choose from, and then the one that they choose, ready for the press.

## From initials to the press

Say that Anna and Quentin want a seal that's 25 mm across. Build the program, which writes tmp/main, and
ask it for a sheet:

    stet build
    tmp/main "A & Q" --out sheet.svg

Open sheet.svg in a browser. It shows six designs, with the best first. If they choose No. 2, ask for
that one by itself, at its real size and in black:

    tmp/main "A & Q" --pick 2 --size 25 --ink '#000000' --out seal.svg

The file seal.svg is the one to send to the press. The gaps where a stroke goes under are really cut
out, so it prints in one ink on any paper. If a design is too fine to print at your size, you're told the
smallest size that would do.

The frame is round unless you add `--frame oval` or `--frame diamond`. A design's number is its place in
the ranking for those initials and that frame, so give the same frame when you pick it. Add `--count 9`
for a longer sheet. Designs that look alike are shown once, so you may get fewer than you ask for.
Without `--out`, the SVG goes to standard output. Each design in it is a group, such as `monogram-1`,
with one path for each initial.

A pair takes about a second, and three initials take up to about ten. The command exits with 2 for a bad
request, 3 if the sheet can't be written, and 1 if nothing could be woven or nothing prints at the size.

## Printing at a real size

    tmp/main JE --size 25 --finest 0.18 --out je.svg

| Option | What it gives |
|-|-|
| `--size MM` | The printed width, across the outside of the border, from 5 to 1000. The sheet then shows only designs that print, with their repairs. They keep their numbers, so some may be skipped |
| `--finest MM` | The finest line or gap that the press can hold, from 0 to 1. It's 0.15 unless you give it, and needs `--size` |
| `--pick N` | No. N by itself, at its size in mm, with no heading, caption or background. It needs `--size` |
| `--ink COLORS` | One color for everything, or one for each initial with commas between. The border has the first. Each is # and six hex digits, so put them in quotes |

A design prints if none of these is less than the finest:
- the thickness of a stroke, and the length of a piece that the gaps leave of it;
- the paper between two letters, and between a letter and the border;
- the border's rules and beads, and the paper between them.

**Serifs, the tips of strokes and the paper within one letter aren't measured,** and may be finer than
the press can hold. The point that a slanting gap leaves on a stroke counts as a tip.

A design is repaired where it needs it: a narrow gap is cut wider, the border is thickened without
growing, and its beads are left out if they have no room. The letters never move or change their weight.
If that isn't enough, you're told the smallest whole size that would do, as in "prints from 27 mm".

## How a monogram reads

Twelve letters have one upright stem: B, D, E, F, I, J, K, L, P, R, T and Y. In every design, their
stems stand from left to right in the order that you typed. So do the middles of all the letters,
though two may share a middle. Look a design over before you offer it, since there are two limits:

- **The other fourteen letters are ordered by their middles alone.** An A may sit inside a Q, where
  nothing shows which comes first.
- **In one ink, two letters together can look like a third.** FL can look like an E, and OI like a Φ.
  Such designs aren't rejected.

## A sheet without swashes

    tmp/main EMH --frame oval --no-swashes --out emh.svg

A swash is the curl that some letters, such as J, L and T, have in one design and not in another. It
gives them more to cross with. The hook of a J and the tail of a Q aren't swashes.

`--no-swashes` passes over the designs in which any letter has one, and goes on to later ones, up to
the count. They keep their numbers, so some may be skipped, and the sheet may be short. It works with
the other options, and makes no difference to `--pick`.

**If that would leave nothing, you get the usual sheet, with its swashes, and a warning.** Every design
for VH in the round frame has a swash. The warning names the frame, since another may do, as the oval
does for VH. It doesn't try the others. With `--size`, there's also a warning if only designs with
swashes print, as for JW at 15 mm. That one names the smallest whole size at which a design without a
swash prints, if there's one up to 1000 mm. A warning goes to standard error, and it exits with 0.

If nothing at all prints at your size, the sheet is refused as usual. Where the size that's named would
give only swashes, the refusal goes on "or from 16 mm without a swash", or "though only with a swash"
if no size up to 1000 mm would do.

## What's proved, and what's only tested

**These are proved for every request:**
- Any two or three letters from A to Z are accepted.
- Every design has the initials that you typed, in their order, and the frame that you asked for.
- Each crossing that was found has exactly one upper stroke, with another letter's stroke below it. Every
  letter passes over at least once and under at least once, and never under at a marked feature.
- No design scores higher than one before it, and no two are alike by the program's measure.
- A sheet has the first designs that suit the request, up to its count, and a pick has the design with
  that number. No. N is made from the same design, whatever the size, finest, inks or `--no-swashes`.
- `--no-swashes` never causes a refusal. It shows swashes only if nothing else could be shown, and warns
  just then. The warning blames the frame just when every design in it has a swash.
- A design that's accepted at some size is accepted at every larger one. A refusal or a warning about the
  size finds the smallest whole one that would do, with swashes or without, or that none up to 1000 mm
  would.
- If the search finds a design that suits the request, the program tries to save or print it, and
  succeeds only if that worked. A refusal writes no file.

**These are checked on every design as it's made,** and it's proved that no design skips the check:
- The letters are inside the frame, and their middles and single stems go from left to right.
- No crossing is shallower than 35° where the center lines cross. The room that's kept for each gap is
  clear of the other crossings on its stroke, and of the serif or joint at each end.
- With `--size`, the strokes, the paper around each letter and the border's parts are no finer than the
  finest. If an accepted design's repairs failed this check, the program would stop with an error.

**Everything else is only tested.** The proofs are about which designs are chosen, in runs that don't
crash. They don't show:
- that the search finds any design at all;
- that the letters are well formed, or that their features, stems and swashes are marked rightly;
- that crossings are found, and ink is measured and cut, rightly, so that no two letters touch;
- that the limit which decides whether a design prints is the right one, that the pieces of a stroke are
  long enough, or that repairs keep a design's look and its rules, and are the same with `--no-swashes`;
- that the weave is even, or that designs are scored and compared well, which is partly a matter of taste;
- that good options are accepted or, with `--size` or `--no-swashes`, that the count, number, size and
  finest that you typed are the ones used to choose;
- that the SVG shows the chosen designs with the right numbers, colors and size, keeps their stems in
  order after rounding, and ends up in the right file;
- that a message is worded rightly, and names the size that was found.

## For programmers

`stet prove` checks the proofs, and `stet test --scripts` runs the tests. NOTES.md has the rules that
must always hold. After changing a letter or the geometry, also build and run each program in slow/, as
in `stet build slow/every_pair.stet`.

| In src/ | Its job |
|-|-|
| alphabet, stroke, ribbon | The letters, their identifying features, and their ink |
| layout, frame, design | Stretch and overlap the letters, and fit them to the frame |
| crossings | Find the crossings, and reject shallow angles, crowded junctions and near misses |
| weave, gaps | Choose the upper stroke at each crossing, and cut the lower one |
| search, merit | Try thousands of placements, polish the promising ones and rank them |
| press, border, artwork | Repair a design for a size and a press, or find that it doesn't print |
| selection | Choose and number the designs that a request gets |
| advice, messages | Work out what a refusal or a warning should say, and put it into words |
| palette, precision, sheet | Write the SVG |
| command_line, main, promises | Read a request, carry it out, and state what the command promises |

The tests compare each letter with its picture in src/specimen.txt, and its marked features with
test/features.stet. test/inspection.stet judges the finished ink by the rules in NOTES.md. It finds the
crossings and the stems for itself, though it shares the program's letters, ribbons, frames and segments.
test/repairs.stet measures the SVG itself, at the smallest size that a design prints at and at two larger
ones. test/advice.sh tries the frames and the sizes that the messages name.

| What's inspected, in each frame | By the tests | By slow/ |
|-|-|-|
| The first design found for a pair | all 676 | |
| The first design found for a triple | a sample | all 17,576 |
| Every design that a user could get for a pair | 13, which have every letter | all 676 |
| Every design that a user could get for a triple | one | 78, which have every letter in every position |
| The repairs to the best dozen designs | those 13 pairs, and that triple | all 676 pairs, and those 78 triples |
