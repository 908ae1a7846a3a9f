# Reviews

## 2027-01-08, at 65b1124

**No bug was found.**

### What was tried
- All 676 pairs and 128 triples, each in one frame, with a count of 500 and a random size and finest.
  A separate program measured all 36,517 designs in the SVG: the paper between letters and around the
  border, the rules and beads, and outlines that turn inside out. It didn't measure the strokes or
  judge the weave. Nothing was finer than the press, and no request panicked or took over 30 s.
- The same requests with `--no-swashes`. Each design had the same number and drawing as without it.
  Where a size was refused, the size that was named printed, and one mm less didn't.
- The ticket's cases, 18 picks against their sheets, and 55 rendered designs, by eye.
- Odd initials and options, and the ends of each range. Output to a link, a dangling link, a pipe, a
  folder, a full disk, and one file from four runs at once.

### For the owner to decide
README.md or NOTES.md allows each of these, but they could hurt. The worst is first.

1. **`--no-swashes` can give a sheet on which every design has a swash, and exit with 0.** The ticket
   says that such designs are passed over. The only sign is a line on standard error, and the sheet
   itself doesn't say so. This is the open question in NOTES.md. It happens in every frame for 21 pairs:
   HW, JB, JD, JE, JF, JL, JP, JR, JT, LE, LF, LL, TE, TF, TL, TT, VV, WH, YL, YV and YY. The size caused
   it in another 26 of the 804 requests above, such as `LP -f diamond --size 24.5 --finest 0.18`.
   Would you rather be refused?
2. **With `--no-swashes`, a refusal can name a size that gives only swashes.** `JW --no-swashes --size 12`
   says "prints from 13 mm". At 13 and 15 mm you get swashes and the warning. A design without one prints
   from 16 mm, and no message says so. Should it name that size?
3. **The warning blames the initials when another frame would do.** `VH --no-swashes` says "every design
   for these initials has a swash". That's true only of the round frame: the oval has at least four
   without one, and so does the diamond. A couple could be told that it can't be done. Should the
   warning name the frame?
4. **Serifs can be about a third of the finest.** `EG -f oval --size 13 --pick 1` is accepted for a press
   that holds 0.15 mm, and the serifs on the E's stem are 0.05 mm thick at their tips. You asked for
   serifs not to count, so this is only to say how fine they get.
5. **The best design can be one that misreads.** In one ink, No. 1 for `FL` looks like an E beside a
   stem, and No. 1 for `OI` like a Φ. No. 1 for `XK` has the K's stem at the far left, and can be read as
   KX. You've settled these rules, and they do reach the top of the sheet.

## 2027-01-08, at 68a212b

**No bug was found.** This one looked where the review above didn't: at the weave and the strokes.

### What was tried
- Every design for all 676 pairs and 185 triples, each in one frame. The triples included AAA to ZZZ,
  and all that can be made from WMH, JLT, VYW or EFB. A separate program rebuilt the weave of those
  90,795 designs from the SVG alone. Each gap had one upper stroke, the captions counted the gaps rightly,
  every letter went over and under, and the stems were in order. No gap entered a joint, or cut the tail
  of a Q, the leg of an R or the middle bar of an A, E, F, G or H. It didn't check the other features.
- The same requests near the smallest size that prints, which gave 23,589 repaired designs. They passed
  the same checks and kept their upper strokes. No stroke, and no piece between two gaps, was finer than
  the press. No request panicked or took over 12 s.
- 13,639 designs at 24 sizes each, through a caller that isn't committed, looking for a repair that
  had to widen the gaps past the finest. None did.
- "Byte for byte": 20 requests against the build from before each of the last three tickets, and five on
  one core against four. All were the same.
- Sizes and finests such as `2.5e1`, `25,5`, `-0` and `1e-300`, and about 80 rendered designs by eye, most
  of them the worst by some measure.

### For the owner to decide
The five above still stand. These two keep the rules, and are only matters of looks.

1. **Two curves can look shallower than 35°.** The rule goes by the point where their center lines cross.
   Measured across the whole gap, 123 of the 90,795 designs have a crossing under 33°. The worst is 29°,
   in No. 156 for `ZQT`, where the T's swash runs along the top of the Q. Among the first six of any
   sheet, the worst is 33.6°, in No. 5 for `FC`.
2. **A gap may all but touch a joint or another gap.** In No. 1 for `RW --size 18`, the widened gap in the
   R's bowl stops 0.002 mm short of its leg. In No. 139 for `MBH -f diamond`, two gaps leave a piece that's
   shorter at one edge than a hairline is wide. With `--size`, that piece does count toward whether the
   design prints.
