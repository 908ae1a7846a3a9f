# Notes

## Open questions
There are none.

## Rules that must always hold
1. Every letter passes over another at least once, and under another at least once.
2. Each crossing has exactly one upper stroke. It's drawn whole, and the lower one has a gap.
3. No identifying feature, such as the tail of a Q, is hidden.
4. No strokes cross at a shallow angle, no junction is crowded, and no two letters' ink touches.
5. Any two or three initials get a monogram, in each of the three frames, unless none prints at the
   size that was asked for.
6. The monogram has the initials that were asked for, in order from left to right, inside its frame.
7. B, D, E, F, I, J, K, L, P, R, T and Y have one upright stem. For any two of these in a design, the
   middle of the earlier initial's stem is drawn strictly to the left of the middle of the later one's.
   That goes for plain and swash forms, for a repeated letter, and for the first and last of three.
8. Nothing that's given for a size has a line or a gap finer than the press can hold. That goes for a
   stroke's thickness, the length of a piece of it, the paper between two letters or between a letter
   and the border, and the border's rules and beads and the paper between them.
9. No. N is the same design on every sheet and by itself, whatever the size, finest or inks, and with
   or without --no-swashes. A repair moves no letter, changes no weight and no upper stroke, and keeps
   rules 1 to 7.
10. A design that prints at some size prints at every larger one. When a request is said to print from
    some size, it does, and one mm less is refused.
11. A request with no --size, --finest, --pick, --ink or --no-swashes keeps its sheet, byte for byte,
    and no refusal writes or changes a file.
12. --no-swashes changes only which designs a sheet shows. It shows none that has a swash on any letter,
    unless rule 5 needs it: when every design has one, or at a size, every design that prints.
13. It's said that every design in a frame has a swash, or that a sheet prints only with one, only when
    that's true.
14. When a design without a swash is said to print from some size, that size gives a sheet with no swash
    and no warning, and one mm less doesn't.

## Other rules
- A crossing is shallow if it's below 35°, taken where the strokes' center lines cross. It's crowded if
  its gap would run into another crossing's, or into a serif or a joint. A gap may stop just short of a
  joint or another gap.
- Each letter's identifying features are named in test/features.stet, and marked on its strokes in
  src/alphabet.stet. An O has none.
- A feature is hidden if a gap would be cut in it, or if another letter touches it without crossing.
  One that crosses on top of another letter isn't hidden.
- A letter's own strokes join, and don't weave. A crossing is always between two letters.
- Two letters that together look like a third, such as FL or OI, aren't rejected for it.
- A letter is in one piece but for its gaps, and no stroke comes out through one that it ends on.
- Strokes go over and under by turns, as far as the rules above allow.
- "In order" in rule 6 goes by the middles of the letters. Two letters may share a middle, one inside
  the other, so long as they keep rule 7.
- A J's stem is its straight part, and a Y's is the part below its fork. A sheet is drawn to a
  hundredth of a unit, so stems within two hundredths of each other count as in line, and are rejected.
- A letter is stretched to between 0.62 and 1.6 times its natural width, and is at least 0.55 times
  as tall as the tallest. Some letters may appear with a swash, which gives them more to cross with.
- The curled forms of J, L and T count as swashes. The hook of a J and the tail of a Q don't.
- "Every design" means every one that has a number, and not every placement that the search tried.
- Initials are A to Z, in either case. Any other letter, such as É, is refused. Spaces, full stops,
  & and + among them are ignored.
- The oval is wider than it's tall. Unless --ink is given, the initials are navy, gold and wine red,
  in that order, and the border is navy.
- --ink colors the letters and the border. A sheet's paper, heading and captions keep their colors.
- The best design comes first.
- The same request always gives the same sheet, and a larger count only adds designs at the end.
- Designs that look alike are shown once, so a sheet may have fewer than the count asks for.
- A diamond's size is taken between the points of its border.
- A piece's length is the shortest way from one of its ends to the other. The point that a slanting
  cut leaves on a piece counts as a tip.
- Only a side of a gap that's too narrow is cut back. It stops short of a feature, a serif, a joint,
  and the room that's kept for the next crossing on its stroke, whether that goes over or under.
- The outer rule is thickened inward. The inner one is thickened evenly, or further outward if it would
  come too near a letter. Beads never move, and are all kept or all left out.
- The letters are drawn to a hundredth of a unit, so their strokes and gaps need 0.015 units to spare.
  That's 0.002 mm at a size of 25 mm.
