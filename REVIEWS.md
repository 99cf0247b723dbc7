# Reviews

## 2027-01-08, at 6f3da81
One bug, of speed. I saw no wrong answer and no panic.

### Bug: one harvest entered a few years ahead makes a large plan take minutes
**Input.** A square grid of undated 15 ha blocks, with a limit of 120 ha, so no opening holds more
than eight blocks. The history has one event, a corner block's harvest in 2031. This prints the file:

```python
import json
w = 224
f = json.load(open("examples/los-robles.json"))
f["opening_limit_ha"] = 120
f["blocks"] = [{"name": f"b{i}", "area_ha": 15, "standard": "radiata",
  "neighbors": [f"b{i-1}"] * (i % w > 0) + [f"b{i-w}"] * (i >= w)} for i in range(w * w)]
f["history"] = [{"date": "2031-01-15", "block": "b0", "event": "harvest"}]
print(json.dumps(f))
```
Then run `tmp/main plan FILE --on 2027-01-07`.

**The right answer** is a plan in seconds. The same estate takes 0.3 s without that event, and
entering a planned harvest is ordinary use. README.md gives 15 s for its slow grid of this size, and
only rules out estates with openings of thousands of blocks.

**What it did.** It gave a plan after more than six minutes, with nothing printed meanwhile.

| `w` | Blocks | With no history | With that harvest |
|-|-|-|-|
| 45 | 2,025 | 0.01 s | 0.2 s |
| 100 | 10,000 | 0.06 s | 7 s |
| 141 | 19,881 | 0.2 s | 40 s |
| 224 | 50,176 | 0.3 s | 386 s |

Dated 2027-01-15, the harvest costs nothing. With 50,176 blocks of mixed areas and 2,441 harvests
entered over five years, the plan took 271 s. Only a very large estate is hurt: the plan's ticket
asked for 2,000 blocks in seconds, and that's met.

### For the owner to decide
These break no written rule, and most are deliberate, but each could hurt a user. The first four
err toward felling too much. A and B are neighbors of 30 ha, and C is 10 ha and stands apart. The limit,
standard and growth are those of Los Robles, and the day is 2027-01-07.

1. **Seedlings that only `planted` dates count as forest.** With A `planted` on 2026-07-01, or even
   2027-07-01, and no history, `check B` approves with no warning, beside 30 ha that never passed a
   survey. A's true survey, 1,100 stems at 0.4 m, is refused and stops the report. A forester who
   starts a file has to enter each young block's old harvest too. Should the program warn of it?
2. **A later survey can't undo a pass.** A passes, and a recount that day finds 1 stem a hectare at
   2 m. A stays standing and owes nothing, and `check B` approves with no warning. A remeasurement of
   1,000 stems at 1.45 m stops the report, which suggests a missing harvest or fire.
3. **A survey is believed the day after a harvest.** A is felled on 2026-12-01, and its inventory from
   before the felling, 950 stems at 28 m, is dated 2026-12-02. Its replanting duty vanishes, and
   `check` approves B, or A again, with no warning.
4. **`report` offers a block that would spoil an entered harvest.** With A's harvest entered for
   2027-06-01, it offers B, and only says that one event was left out. `check B` refuses.
5. **A slip in a later date can steer a plan without being named.** With A felled in 2024 and its
   planting typed as 2062-07-01, B "waits for room" until 2065, with no warning. With A open, a later
   passing survey of it frees B, and isn't named if an earlier one of C is also after the day.
6. **One spoiled harvest stops `check` and `plan` for the whole estate.** With A's harvest entered for
   2027-06-01, a fire in B on 2027-01-01 makes both refuse C. So does entering a plan's harvests (A on
   2027-01-07, B on 2030-07-07) without also entering a survey that hasn't happened yet.
7. **A count of stems 0 m tall clears overdue work.** A was felled in 2020 and never planted. After a
   survey of 900 stems at 0 m, nothing is overdue, though A stays open.
8. **A felling that's entered as a `loss` uses none of the yearly cut.** After A's loss and salvage in
   January 2027, `plan C --yearly-ha 30` still fells C that month, which makes 40 ha.
9. **A second `--yearly-ha` or `--on` silently replaces the first,** though a second `--closed-months`
   adds to it. `plan A C --yearly-ha 10 --yearly-ha 100` fells 40 ha at once.

### What I tried
- A separate Python model of README.md's rules, which plans by trying every day. It agreed with
  `report --json`, `plan --json` and `check`'s verdict on all of 7,847 random estates of up to 12
  blocks. They had many ties, month ends, shuffled and later events, changes of rule, yearly cuts and
  up to eleven closed months.
- Files that were cut short, doubled, nested, in other encodings, or reached by a link or a pipe, and
  the program's own output. Repeated and misspelled keys, odd numbers, dates and block names.
- Good and bad lists of months, both ends of the calendar, huge numbers of months, time zones, and a
  full or closed standard output.
- Grids of 2,000 to 50,000 blocks for `plan`, some with large burns or entered harvests, and one of
  200,000 for `report`.
- A caller of the library that enters a plan and replays it, and records repeated and late events.

## 2027-01-08, at 25e4a81
No new bug: I saw no wrong answer and no panic. The code is as it was for the review above, so its
slow plan is still open.

### A second input for whoever fixes the slow plan
Entered harvests also slow a plan of just 2,000 blocks, if openings can hold hundreds. This one took
19 s, where README.md's longest time for that size is 5 s. It's still seconds, so I don't count it as
another bug. Use the script above, with these lines before its `print`:

```python
import random
r, w = random.Random(1), 45
f["opening_limit_ha"] = 1800
f["blocks"] = [{"name": f"b{i}", "area_ha": 2, "standard": "radiata",
  "neighbors": [f"b{i-1}"] * (i % w > 0) + [f"b{i-w}"] * (i >= w)} for i in range(2000)]
f["history"] = [{"date": f"{r.randint(2028, 2032)}-{r.randint(1, 12):02}-{r.randint(1, 28):02}",
  "block": f"b{i}", "event": "harvest"} for i in r.sample(range(2000), 400)]
```

### For the owner to decide
These break no written rule, but each could hurt a user. The first four err toward felling too much.
A, B, the rules and the day are as above, and the numbers go on from that list.

10. **Giving a block another standard rewrites its past.** A was felled on 2022-02-01, and failed its
    survey of 2024 with 700 stems at 1.6 m. Give it a standard that asks for 600, as when it's to be
    replanted with another species. It now "passed its survey on 2024-05-01", its overdue replanting
    vanishes, and `check B` approves. Areas have no dates either: remeasuring Loma as 50.5 ha stops
    `report` and `check` over its harvest of 2019. Should such changes be dated, as the rules' are?
11. **What's entered ahead becomes fact once its day comes.** A is felled on 2027-01-07, and its
    expected pass is entered for 2030-07-07, as point 6 would need. From that day the report says that
    A passed, and `check B` approves with no warning, though nobody has measured it. Likewise, a
    planned planting that was never done keeps its replanting off the overdue list.
12. **A plan counts on a long-overdue survey passing tomorrow.** A was felled and planted in 2015, and
    never surveyed. `plan B` gives 2027-01-08, and doesn't say that A's survey is ten years late.
13. **Plans for different blocks know nothing of each other.** `plan A` and `plan B` each give
    2027-01-07, and together they'd open 60 ha. README.md warns of this only for `report`'s list.
14. **A stand that was thinned before any pass counts as bare ground.** A was felled and planted in
    2003, and its first survey on file, in 2026, finds 450 stems at 28 m. It's told to "replant by
    2005-02-01" and holds B back. Its own harvest is refused as "already open", and planned for 2049.
15. **"No day found" gives no reason.** `--yearly-ha 1.000`, which is a thousand as Chileans write it,
    is read as 1 ha. A and B get no day, and the plan doesn't show the yearly cut that it used.

### What I tried
- 300 random estates of 15 to 80 blocks, with three standards and up to five changes of rule. Each was
  planned again about once a year for 30 years, with part of each plan entered, along with fires,
  losses and failed surveys. Some ran through 2100, or into the calendar's last years. In those
  9,000 plans:
  - The printed `report` and `plan` said just what their JSON did, and `check`'s refusals for size gave
    the report's area, limit and neighbors.
  - Every plan could be entered, listed each block that was asked about once, and kept to the yearly
    cut and the closed months.
  - Shuffling the file's blocks, or dropping the last names, changed no named block's day or reason.
- Block names that look like options, commands, numbers or lists, or that hold control characters.
  Misspelled options, odd ways to write `--yearly-ha`, and nulls or wrong types in the file.
- About 220 plans of 2,000 blocks, with large openings, burns and up to 1,000 entered harvests. None
  took over 24 s. A block with 50,000 neighbors took under 1 s, and 50,000 blocks that are each over
  the yearly cut took 2.4 s.
- A caller of the library that saves a plan and a standing as JSON and reads them back, and that plans
  again over an entered plan. `Schedule.place` gives a block the same harvest twice if it's called
  twice, which its comment forbids and `plan.of` never does.
