# Notes

## Open questions
There are none.

## Rules that must always hold
1. Every letter passes over another at least once, and under another at least once.
2. Each crossing has exactly one upper stroke. It's drawn whole, and the lower one has a gap.
3. No identifying feature, such as the tail of a Q, is hidden.
4. No strokes cross at a shallow angle, no junction is crowded, and no two letters' ink touches.
5. Any two or three initials get a monogram, in each of the three frames, unless none prints at the
   size that was asked for.
6. The monogram has the initials that were asked for, inside its frame and in order from left to right.
   Their middles are in order, though two may share one. The middles of the stems of any two one-stem
   letters are drawn strictly in order. That goes for a letter with a swash or without, for a repeated
   letter, and for the first and last of three.
7. Nothing that's given for a size has a line or a gap finer than the press can hold. README.md lists
   what's measured.
8. No. N is the same design on every sheet and by itself, whatever the size, finest or inks. A repair
   moves no letter, changes no weight and no upper stroke, and keeps rules 1 to 6.
9. --no-swashes changes only which designs a sheet shows, and not their numbers. It shows none that has
   a swash on any letter, unless rule 5 needs it: when every design has one, or at a size, every design
   that prints.
10. A design that prints at some size prints at every larger one, and the advice in a message is true.
    A size that it names gives a sheet or a pick, and one mm less is refused. A size that it names for a
    design without a swash gives a sheet with no swash and no warning, and one mm less doesn't. It says
    that every design in a frame has a swash, or that a sheet prints only with one, only when that's so.
11. No refusal writes or changes a file.

## Other rules
- Initials may be in either case, and a letter such as É is refused. Spaces, full stops, & and + among
  them are ignored.
- A crossing is crowded if its gap would run into another crossing's, or into a serif or a joint. A gap
  may stop just short of a joint or another gap.
- A feature is hidden if a gap would be cut in it, or if another letter touches it without crossing.
  One that crosses on top of another letter isn't hidden. An O has no identifying feature.
- A letter's own strokes join, and don't weave, so it's in one piece but for its gaps. No stroke comes
  out through one that it ends on.
- Strokes go over and under by turns, as far as the rules above allow.
- A J's stem is its straight part, and a Y's is the part below its fork.
- A letter is stretched to between 0.62 and 1.6 times its natural width, and is at least 0.55 times
  as tall as the tallest.
- In a message, "every design" means every one that has a number, and not every placement that the
  search tried.
- The oval is wider than it's tall. A diamond's size is taken between the points of its border.
- Unless --ink is given, the initials are navy, gold and wine red, in that order, and the border is navy.
  A sheet's paper, heading and captions keep their colors, whatever the inks.
- The same request always gives the same sheet, and a larger count only adds designs at the end.
- A piece's length is the shortest way from one of its ends to the other.
- Only a side of a gap that's too narrow is cut back. It stops short of a feature, a serif, a joint,
  and the room that's kept for the next crossing on its stroke, whether that goes over or under.
- The outer rule is thickened inward. The inner one is thickened evenly, or further outward if it would
  come too near a letter. Beads never move, and are all kept or all left out.
- A design is drawn to a hundredth of a unit. So stems within two hundredths of each other count as in
  line, and are rejected. Strokes and gaps need 0.015 units to spare, which is 0.002 mm at a size of
  25 mm.
