# Notes

## Open questions
- **Should accented and non-Latin initials be drawn?** The spec says "any pair of initials", and also
  "a small built-in stroke alphabet". The alphabet is A to Z. Any other letter, such as É, is refused
  with a message, since dropping the accent would quietly change someone's name.
- **Is a feature hidden if it crosses on top of another letter?** We say no, since all of it can be
  seen. It's hidden if a gap would be cut in it, or if another letter touches it without crossing.
- **Do a letter's own strokes weave, as in the middle of an X?** We say no. They're joined, and a
  crossing is always between two letters.
- **Must the order be plain at a glance?** The spec doesn't say, and we go by the letters' middles,
  which may coincide. So the first design for YK can be read as KY. Insisting that each letter starts
  well to the right of the one before would lose the designs that have one letter inside another.
- **Should a placement be rejected if two letters together look like a third?** We say no, as long as
  each shows its own features. But in one ink, an F with an L can look like an E, and an O with an I
  like a Φ. The stationer has to pass over those.

## Rules that must always hold
1. Every letter passes over another at least once, and under another at least once.
2. Each crossing has exactly one upper stroke. It's drawn whole, and the lower one has a gap.
3. No identifying feature, such as the tail of a Q, is hidden.
4. No strokes cross at a shallow angle, no junction is crowded, and no two letters' ink touches.
5. Any pair of initials gets a monogram, in each of the three frames.
6. The monogram has the initials that were asked for, in order from left to right, inside its frame.

## Other rules
- A crossing is shallow if it's below 35°. It's crowded if its gap would run into another crossing's,
  or into a serif or a joint.
- Each letter's identifying features are named in test/features.stet, and marked on its strokes in
  src/alphabet.stet. An O has none.
- A letter is in one piece but for its gaps, and no stroke comes out through one that it ends on.
- Strokes go over and under by turns, as far as the rules above allow.
- "In order" goes by the middles of the letters. Two letters may share a middle, one inside the other.
- A letter is stretched to between 0.62 and 1.6 times its natural width, and is at least 0.55 times
  as tall as the tallest. Some letters may appear with a swash, which gives them more to cross with.
- Initials may be in either case. Spaces, full stops, & and + among them are ignored.
- The oval is wider than it's tall. The initials are navy, gold and wine red, in that order.
- The best design comes first.
- The same request always gives the same sheet, and a larger count only adds designs at the end.
- Designs that look alike are shown once, so a sheet may have fewer than the count asks for.
