# Notes

## Open questions
None.

## Rules that must always hold
1. I'm told of every recorded string that mine would cross, even if the two only touch or overlap.
2. I'm never told of a string that mine would miss, however narrowly.
3. No string is reported twice, however many squares it passes through.
4. A suggested shift crosses no recorded string, and is parallel to my string and just as long.
5. The index is never larger than my plotter's room, and no string is dropped or moved to make it fit.
6. An index that was damaged on its way to my plotter is refused, and doesn't crash it. That includes damage to a berth.
7. I'm told, once, of every string that mine would be too close to, and of no other, however narrowly it misses.
8. A shift suggested with a berth is too close to no recorded string.
9. Every berth comes back as it was shared, in a chart that fits my plotter.
10. When I give a spacing, a suggestion starts on a mark.
11. When I give no spacing, or a spacing of 1, every answer for a string that has a length is as it was before there were spacings, and a single trap is moved to no mark.
12. I'm told that my string is unmoved only if it's just where I proposed it, and a side that I'm told is the side that the suggestion lies on.
13. A single trap gets none only if every place that's to be tried, in all four directions, is blocked or out of range.
14. A plotter that must not panic can load any bytes and ask any question.

## Other rules
- A string is straight. A bent one is shared as legs, each with its own number.
- Charts aren't signed, so rules 1, 4, 7 and 8 hold only for bytes that this package built.
- A berth is a whole number from 0 to 1,000,000, and is 0 if none was shared. One outside that range is the caller's mistake.
- Two strings are too close when the least distance between them is at most their two berths added together.
- A report of strings that are too close has those that cross first, then the smaller gap, then the lower number. A gap is rounded down, and has no berth taken off.
- A chart whose berths are all 0 has the same bytes as before there were berths. A plotter from before then refuses any other, as being in another version of the format.
- A shift's x and y are each rounded to a whole number, so the string can land up to 0.71 of a unit from where its distance says, even past `max_distance`. It's the rounded string that's tested and returned, or that goes to its mark.
- A spacing is a whole number from 1 to 1,000,000, and one outside that range is the caller's mistake. A mark is a point whose x and y are both multiples of it, counted from (0,0).
- With a spacing, each shift, even one of 0, goes on until the string starts at the nearest mark. A tie goes east or north. The distance that's reported and limited is still the multiple of `step`.
- It's the string on its mark that has to be clear or keep its berth, by rules 4 and 8. Whether it would have before it went there doesn't matter.
- A shift that would put an end outside the 32-bit range, before or after it goes to its mark, is skipped. Its berth may reach outside that range.
- A search for a shift never gives up early, even if it has billions of steps to try.
- A shift may pass over recorded strings to reach clear bottom, and a gap that's narrower than `step` may be stepped over.
- `crossings`, `is_clear` and `find_clear_shift` ignore berths, even on a chart that has them. For those, clear means not touching, so a suggestion can lie very near another string.
- A crowded square stays whole if the strings that crowd it are much longer than it is, or if its part of the harbor would list strings in more than 16 squares each, on average. So a roomy budget may go unused.
- Identical strings are all kept, each under its own number.
- An index is at most 512 MiB, whatever `max_bytes` is, since its header counts bits in 32-bit fields.
