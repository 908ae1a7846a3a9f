# Interlaced Monogram Maker

Weaves two or three initials together in a round, oval or diamond frame, and writes an SVG sheet of
the best designs. Build it with `stet build`, which writes tmp/main, and then:

    tmp/main AQ --out aq.svg
    tmp/main "K & L" --frame diamond --count 9 --out kl.svg
    tmp/main J.R.M. --frame oval > jrm.svg

The frame is round and the count is 6 unless you say otherwise. A pair takes about a second, and
three initials up to about ten. It exits with 2 for a bad request, 3 if the sheet can't be written,
and 1 if nothing could be woven.

Each design is a group, such as `monogram-1`, with one path for each initial. The gaps where a
stroke goes under are really cut out, so a design can be lifted from the sheet and printed in one ink.

## How it works

| In src/ | Its job |
|-|-|
| alphabet, stroke, ribbon | The letters, their identifying features, and their ink |
| layout, frame, design | Stretch and overlap the letters, and fit them to the frame |
| crossings | Find the crossings, and reject shallow angles, crowded junctions and near misses |
| weave, gaps | Choose the upper stroke at each crossing, and cut the lower one |
| search, merit | Try thousands of placements, polish the promising ones and rank them |
| sheet, main | Write the SVG |

## What's sure

**Proved:** weaving keeps every crossing that it's given. Each has exactly one upper stroke, with
another letter's stroke below it. A design has the letters of the placement that it was made from.

**Checked on every design as it's made,** with a proof that no design can skip the check:
- Every letter passes over another at least once, and under another at least once.
- No stroke goes under at a crossing that's marked as being on one of its identifying features.
- No crossing's measured angle is below 35°, and no two crossings' measured zones overlap on a stroke.

**Only tested:** all of the geometry. That's finding and measuring the crossings, marking the ones on
features, keeping letters apart and inside the frame, cutting the gaps and writing the SVG. The tests
inspect the finished ink of a design for all 676 pairs in each frame, and for a sample of triples.
They also test that letters stay in order, and compare the weave with one found by trying them all.
slow/every_triple.stet shows that all 17,576 triples have a design in each frame.

Which designs are best is a matter of taste, and was only judged by eye.
