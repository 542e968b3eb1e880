# Notes

## Open questions
- **Can a string bend?** SPEC.md speaks of line segments, so a string is one straight segment between its two ends. A bent string has to be shared as several legs, and each leg has its own number.
- **How small is the plotter?** SPEC.md gives no size, so the caller names one in bytes.
- **Could an index be forged?** SPEC.md doesn't say who can touch one on its way. `load` refuses accidents, but doesn't search for each string to see that it's listed in the right squares. So rules 1 and 4 hold only for bytes that `build` made. That search wouldn't stop a forger, who could just leave a string out. It would take a signature.
- **Is `max_distance` a hard limit?** It limits the distance before rounding, so a diagonal string with a limit of 1 can move by 1.41. The alternative is to skip such a shift, which would often lose the last step.
- **Should a search for a shift give up?** It tries every step that it's asked to, even billions. The alternative is a limit on tries, and an answer that says it gave up.
- **What are the coordinates?** SPEC.md says only whole numbers. They're signed 32-bit numbers on a flat grid, in a unit of the caller's choice.

## Rules that must always hold
1. I'm told of every recorded string that mine would cross, even if the two only touch or overlap.
2. I'm never told of a string that mine would miss, however narrowly.
3. No string is reported twice, however many squares it passes through.
4. A suggested shift crosses no recorded string, and is parallel to my string and just as long.
5. The index is never larger than my plotter's room, and no string is dropped or moved to make it fit.
6. An index that was damaged on its way to my plotter is refused, and doesn't crash it.

## Other rules
- A string may have no length, as a single trap does. For shifting, it's taken to head north.
- A shift's x and y are each rounded to a whole number, so the string can land up to 0.71 of a unit from where its distance says, even past `max_distance`. It's the rounded string that's tested and returned.
- A shift that would put an end outside the 32-bit range is skipped.
- A shift may pass over recorded strings to reach clear bottom, and a gap that's narrower than `step` may be stepped over.
- Clear means not touching. No margin is kept, so a suggestion can lie very near another string.
- A crowded square stays whole if the strings that crowd it are much longer than it is, or if its part of the harbor would list strings in more than 16 squares each, on average. So a roomy budget may go unused.
- Identical strings are all kept, each under its own number.
- An index is at most 512 MiB, whatever `max_bytes` is, since its header counts bits in 32-bit fields.
