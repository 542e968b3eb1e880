# Reviews

## 2027-01-08, at 5403148
**No bug found.**

### What was tried
The callers were programs outside this repository, which import the package.
- The ticket's six cases, and slow/importer.sh. A spacing of -1, 0 or 1,000,001 panics in the caller, as README.md says.
- 350,800 comparisons with an exact model in Python, of all six queries, on 8,770 charts that were built and then loaded. None differed. They had single traps, identical strings, both ends of the range, berths within 1 of the gap, 32 and 33 wide berths, steps up to 2^32 - 1 and spacings up to 1,000,000. Budgets went down to the least that `TooLarge` gives, and a byte less was always refused.
- A million strings, 200,000 identical ones, a crowded channel, and one string across the whole range beside an ordinary harbor. No build took much over a second, and no query a second.
- A small chart cut at every length, and with a change to each pair of its bytes: all were refused. 21,675 forgeries with a correct checksum: none caused a panic.
- A caller with no spacing, against this version and the one before. It builds, proves its own claims and gives the same answers with both. Its times and the benchmark's differed by no more than this machine's noise, which is 20 to 50%, so a small slowdown wouldn't have shown.

### Gaps for the owner to decide
README.md or NOTES.md allows each of these. Each was seen, and could hurt a user.
1. **With a spacing, a distance of 0 can come back for a string that crosses another.** With (12,0)–(12,100) recorded, propose the same string, with step 5, limit 0 and spacing 10. The answer is 0, to (10,0)–(10,100), which is clear. But demo/main.stet prints just "It's clear." for a distance of 0. Someone who copies it and adds a spacing would tell a skipper to set on top of another string. Should the demo compare the strings instead?
2. **A mark can take a string into a berth that it was keeping,** in the search that ignores berths. With (-1,0)–(-1,100) recorded with berth 30, (40,0)–(40,100) keeps that berth. `find_clear_shift` with spacing 100 moves it to (0,0)–(0,100), 1 away, and reports 0.
3. **None doesn't mean that there's no room.** With (10,0)–(10,100) recorded, (12,0)–(12,100) is clear, yet gets none with step 2, limit 2 and spacing 10. A step can also pass over a gap that's narrower than itself.
4. **The limit doesn't bound the move to a mark.** On an empty chart, with limit 0 and spacing 100, a start at (50,50) goes to (100,100). The ticket asks for this.
5. **A search with very many steps can't be stopped,** and a spacing can make a short one long. On an empty chart, propose (2147483646,0)–(2147483000,0), with step 1 and limit 4,294,967,295. That's answered at once with no spacing, and takes 61 s to give none with a spacing of 10. Among 40,000 parallel strings, 1 apart and 1,000,000 long, a search of 20,000 steps took 12 s.
6. **A forged chart can hide a string.** With one byte changed and the checksum redone, 10,971 of the 21,675 forgeries loaded. In 6,180 of those, `is_clear` was true of one of the chart's own strings.
