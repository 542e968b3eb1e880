# Notes

## Open questions
None.

## Rules that must always hold
1. I'm told, once, of every recorded string that mine would cross, even if the two only touch or overlap, and of no other, however narrowly it misses.
2. I'm told, once, of every recorded string that mine would be too close to, and of no other, however narrowly it misses.
3. A suggested shift is parallel to my string and just as long, and crosses no recorded string. One that's suggested with a berth is too close to none.
4. When I give a spacing, a suggestion starts on a mark.
5. I'm told that my string is unmoved only if it's just where I proposed it, and a side that I'm told is the side that the suggestion lies on.
6. A single trap gets none only if every place that's to be tried, in all four directions, is blocked or out of range.
7. The index is never larger than my plotter's room, and every string and berth comes back as it was shared. None is dropped, moved or narrowed to make it fit.
8. An index that was damaged on its way to my plotter is refused, even if the damage is to a berth.
9. No bytes and no question can crash my plotter, so one that must not panic can load any bytes and ask any question.

## Other rules
- A shift's x and y are each rounded to a whole number, so the string can land up to 0.71 of a unit from where its distance says, even past `max_distance`. It's the rounded string that's tested and returned, or that goes to its mark.
- A shift's ends have to stay in the 32-bit range, but its berth may reach outside it.
- A shift may pass over recorded strings to reach clear bottom.
- A crowded square stays whole if the strings that crowd it are much longer than it is, or if its part of the harbor would list strings in more than 16 squares each, on average. So a roomy budget may go unused.
- Identical strings are all kept, each under its own number and with its own berth.
