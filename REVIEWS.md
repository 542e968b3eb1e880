# Reviews

## 2027-01-08, at 5403148
**No bug found.**

### What was tried
The callers were programs outside this repository, which import the package.
- The ticket's six cases, and slow/importer.sh. A spacing of -1, 0 or 1,000,001 panics in the caller, as README.md says.
- 350,800 comparisons with an exact model in Python, of all six queries, on 8,770 charts that were built and then loaded. None differed. They had single traps, identical strings, both ends of the range, berths within 1 of the gap, 32 and 33 wide berths, steps up to 2^32 - 1 and spacings up to 1,000,000. Budgets went down to the least that `TooLarge` gives, and a byte less was always refused.
- A million strings, 200,000 identical ones, a crowded channel, and one string across the whole range beside an ordinary harbor. No build took much over a second, and no query a second.
- A small chart cut at every length, and with a change to each pair of its bytes: all were refused. 21,675 forgeries with a correct checksum: none caused a panic.
- A caller with no spacing, against this version and the one before. It builds, proves its own claims and gives the same answers with both. Its times and the benchmark's differed by no more than this machine's noise, which is 20 to 50%, so a small slowdown wouldn't have shown.

### Gaps for the owner to decide
README.md or NOTES.md allows each of these. Each was seen, and could hurt a user.
1. **With a spacing, a distance of 0 can come back for a string that crosses another.** With (12,0)–(12,100) recorded, propose the same string, with step 5, limit 0 and spacing 10. The answer is 0, to (10,0)–(10,100), which is clear. But demo/main.stet prints just "It's clear." for a distance of 0. Someone who copies it and adds a spacing would tell a skipper to set on top of another string. Should the demo compare the strings instead?
2. **A mark can take a string into a berth that it was keeping,** in the search that ignores berths. With (-1,0)–(-1,100) recorded with berth 30, (40,0)–(40,100) keeps that berth. `find_clear_shift` with spacing 100 moves it to (0,0)–(0,100), 1 away, and reports 0.
3. **None doesn't mean that there's no room.** With (10,0)–(10,100) recorded, (12,0)–(12,100) is clear, yet gets none with step 2, limit 2 and spacing 10. A step can also pass over a gap that's narrower than itself.
4. **The limit doesn't bound the move to a mark.** On an empty chart, with limit 0 and spacing 100, a start at (50,50) goes to (100,100). The ticket asks for this.
5. **A search with very many steps can't be stopped,** and a spacing can make a short one long. On an empty chart, propose (2147483646,0)–(2147483000,0), with step 1 and limit 4,294,967,295. That's answered at once with no spacing, and takes 61 s to give none with a spacing of 10. Among 40,000 parallel strings, 1 apart and 1,000,000 long, a search of 20,000 steps took 12 s.
6. **A forged chart can hide a string.** With one byte changed and the checksum redone, 10,971 of the 21,675 forgeries loaded. In 6,180 of those, `is_clear` was true of one of the chart's own strings.

## 2027-01-09, at 4a7cbcb
**No bug found.** This review looked where the one above didn't, and left README.md unchecked.

### What was tried
The callers were again programs outside this repository.
- **"As fast as today",** by counting instructions, which noise doesn't affect. With no spacing, a search runs at most 2% more than at 5fbd19e, or 4% (8 instructions) on an empty chart. The other queries, building and loading are unchanged. A caller that passes `Chart.find_clear_shift` as a function of four parameters still works.
- **Older versions of the package** (aa70498, b25f35b and 5fbd19e) and this one, on 60 harbors with no berths. Each loaded the others' charts and gave the same answers. From b25f35b on, they wrote the same bytes.
- **Other builds.** Plain, `--dev`, `--min`, release, Wasm and JavaScript builds gave the same answers and charts' checksums, for 10,000 proposals on 400 charts. Those had berths, spacings and both ends of the range. No ARM build was run.
- **An importer's proofs,** from an empty cache. `stet release` of README.md's example passes, as do `stet prove deps` and a caller's own `claim never panics` over `load` and a search.
- **Memory.** On 992 charts, with up to 65,538 strings in reach, `crossings` and `too_close` stayed within what README.md says.
- **Awkward harbors** of 200,000 to 500,000 strings: up to half with one end at (0,0), as after a lost fix; strays in the range's corners, on tight budgets; 33 traps to a spot; berths in rising order; and answers of 500,000 strings, numbered in seven orders to upset the sorts. No build took 2 s, and no query half a second, even a search with step 1 and no limit.

### More gaps for the owner to decide
Each was seen, and none breaks a rule in README.md or NOTES.md.

7. **With a spacing, `distance` can name the wrong side.** With (0,0)–(400,100) recorded, propose (-49,30)–(351,130), with step 5, limit 50 and spacing 100. The answer is -10, which is to port, yet its string, (-100,0)–(300,100), lies 17 to starboard of the proposed one. README.md says not to steer by `distance`, but its example and the demo print a side from it when there's no spacing. This goes with gap 1.
8. **A single trap is only ever shifted east or west.** With (-1000,0)–(1000,0) recorded, a trap at (0,0) gets none with step 5 and limit 500, though (0,5) is clear.
9. **A bent string's legs are shifted apart.** With (-20,-20)–(120,-20) recorded, step 10 and limit 50, the leg (0,-20)–(100,-20) goes 10 south, and the next, (100,-20)–(100,80), goes 30 east. Each is clear, but they no longer join, and no search moves them together.
10. **Clear can mean a hair's breadth.** With (0,0)–(3000,2999) recorded, `find_clear_shift` leaves (1,1)–(1,100) where it is, 0.0002 of a unit away. Only a berth keeps strings apart.
11. **One crew's berth can close the harbor.** With (500000,0)–(500100,0) shared with a berth of 1,000,000, the string (0,500)–(100,500) gets none from `find_shift_with_berth`, with step 100 and limit 100,000. `too_close` does name the cause.
12. **A plotter whose program says `must not panic` can't be released.** With that line above README.md's example, `stet prove` rejects five calls, among them `load` and `crossings`, for the guards that the package keeps. They are proved never to panic, but that line doesn't accept the proof. `claim never panics` on the caller's function works. Should README.md say so?
