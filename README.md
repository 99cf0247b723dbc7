# Harvest and Regrowth Standing

A pine estate limits how much connected land may lie bare at once. This program tells its forester
which blocks may be felled now, what replanting is overdue, and when each block's turn will come. It's
a Stet library with a small command.

You keep one JSON file with the estate's blocks, its rules and its history of harvests, fires,
plantings and surveys. A block is *open* from the day that it loses its trees until a survey finds
that enough have regrown, and otherwise it's *standing*. Open blocks that border each other make an
*opening*, and a harvest is refused if its opening would be over the limit.

## Getting started
Build the command, and ask for a report on the sample estate:

    stet build
    tmp/main report examples/los-robles.json --on 2027-01-07

```text
Standing on 2027-01-07, with openings limited to 50 ha

Openings
  32.5 ha  Alto, Bajo
  12 ha    Ñirre

Overdue work
  Alto  replant by 2026-03-10

Upcoming work
  Ñirre  survey by 2027-07-15
  Bajo   replant by 2028-02-03

May be felled, each on its own
  Estero  would make an opening of 41.75 ha
  Loma    would make an opening of 30 ha, passed its survey on 2022-05-16

Held back
  Cerro  would make an opening of 66.5 ha, held by Alto, Bajo, Ñirre

Too large to fell whole
  Pampa  64 ha
```
Ask `check` before you fell. A report judges each block on its own and leaves out later events, so it
may offer blocks that don't fit together, or one whose harvest would spoil a planned one.

    tmp/main check examples/los-robles.json Estero Loma --on 2027-01-07

```text
standing: the harvest of Loma on 2027-01-07 is refused: with Estero it would make an opening of 71.75 ha, and the limit is 50 ha
```
`plan` gives each block the earliest day that it can be felled:

    tmp/main plan examples/los-robles.json Estero Cerro Loma Pampa --on 2027-01-07

```text
Felling plan from 2027-01-07

Harvests
  2027-01-07  Estero  9.25 ha
  2030-01-07  Cerro   22 ha, waits for room
  2041-07-08  Loma    30 ha, waits for its trees

Expected regrowth
  2029-07-15  Ñirre
  2030-01-07  Alto
  2030-01-07  Bajo
  2030-07-07  Estero
  2033-07-07  Cerro
  2045-01-08  Loma

No day found
  Pampa  64 ha
```

## The file
Start from [examples/los-robles.json](examples/los-robles.json). Every field but `earlier_rules`,
`growth`, `earlier_standards` and `planted` is required.

| Field | What it holds |
|-|-|
| `opening_limit_ha` | The largest connected area that a harvest may leave open |
| `standards` | By name: `replant_within_months`, `survey_within_months`, `min_stems_per_ha` and `min_height_m` |
| `earlier_rules` | A list, in any order. Each has `until`, the last day that it applied, and `opening_limit_ha` and `standards`, written as above |
| `growth` | By standard: `planting_after_months`, `regrowth_months` and `felling_age_months`, each at least 1. Only `plan` and the warning of seedlings use it. `plan` needs it for every block's own `standard`. Earlier rules don't affect it |
| `blocks` | Each with `name`, `area_ha`, `standard` and `neighbors`. It's enough for one side of a border to name the other. `planted` dates its original trees, and `earlier_standards` lists the standards that it used to have |
| `history` | Each with `date`, `block` and `event`, which is `harvest`, `fire`, `loss`, `salvage`, `planting` or `survey`. A survey adds `stems_per_ha` and `height_m` |

Areas have up to four decimal places, and heights two.

### The history
Every block starts out standing, so when you start a file, enter each young block's clearing and
planting. Events are taken by date, and within a day as they're listed.

| Event | What it does |
|-|-|
| A harvest, a fire or a loss in a standing block | Opens it, and sets its replanting deadline. Only a harvest is held to the limit |
| A planting | A survey is due within `survey_within_months` |
| A survey that reaches both minimums | Passes, and the block is standing again |
| A survey with enough stems that are too short | Another is due within `survey_within_months` |
| A survey with too few stems, a fire or a loss in an open block | The planting has failed, and replanting is due by the original deadline |
| A salvage | Nothing. Any open block takes it, however large its opening, and a standing block refuses it |
| A survey of a standing block, thinned or not | Nothing. It's refused unless it finds at least one stem a hectare and reaches `min_height_m` |

A recount can't undo a pass, since the block is standing by then. If a passing survey was wrong,
correct that survey. And whatever is entered ahead counts as done once its day comes, with no warning,
so move or remove any harvest, planting or survey that didn't happen as entered.

Use `loss` when a block's trees are gone and it was neither a fire nor a harvest within the limit:
windthrow, disease, a landslide, or a felling that did break the limit. It does just what a fire
does. Don't use it for a felling that's still to come, since the limit wouldn't be checked. Use
`salvage` for taking the timber out afterward, since a `harvest` of an open block is refused.

### Changing a rule or a standard
When a rule changes, put the new one at the top and move the old one to `earlier_rules`:

    "earlier_rules": [{"until": "2020-12-31", "opening_limit_ha": 70, "standards": {}}]

- A day's rules are those of the entry with the earliest `until` on or after it, or else those at the
  top.
- A standard that an entry leaves out is as in the rules that come next in time. So before you change
  a standard at the top, write its old form in the entry that ends then.
- Each event is judged by its own day's rules, which also give any due date that it sets. A report
  shows and uses its own day's limit.
- Two entries with the same `until`, or a standard that the top lacks, make a bad file. So does an
  unknown standard in `growth`.

To give a block another standard, as when it's replanted with another species, put the new one in its
`standard` and move the old one to its `earlier_standards`, with the last day that it applied. If you
only change `standard`, the block's whole history is judged again by the new one.

    "standard": "eucalyptus", "earlier_standards": [{"until": "2026-12-31", "standard": "radiata"}]

- The list may be in any order. A block's standard on a day is that of its entry with the earliest
  `until` on or after it, or else its own `standard`. That day's rules give the figures.
- Each event, entered or planned, is judged by its own day's standard, which also gives any due date
  that it sets. The change itself opens no block, closes none and moves no due date.
- `growth` is taken, and needed, only for the block's own `standard`.
- An unknown standard, or the same `until` twice in one block, makes a bad file. So keep a standard
  at the top for as long as any block's list names it.

Areas and borders have no dates. Changing one changes it for the whole history, so an old harvest may
then be refused.

## The commands
    tmp/main report FILE [--on DATE] [--json]
    tmp/main check FILE BLOCKS... [--on DATE]
    tmp/main plan FILE [BLOCKS...] [--on DATE] [--yearly-ha AREA] [--closed-months 6,7,8] [--json]

Without `--on`, the day is today in the local time zone. A file of `-` is read from standard input. No
command changes the file. A second `--on` or `--yearly-ha` is a bad argument, even if it's equal, but a
second `--closed-months` adds to the first.

The exit code is 1 if a harvest or an event of the history is refused, and 2 for a bad file or
argument. It's 3 if output was lost, or 141 if it went to a pipe that was closed.

### Checking
`check` approves just when the whole file, to its last event, would be accepted with those harvests
entered last on that day. Otherwise it names the first refused event, even one that would be refused
anyway. It doesn't ask how old the trees are, since only `plan` heeds the felling age.

### Planning
A block's *base day* is the day asked for, or its last event's if that's later. Once it has been
cleared, its trees date from the first planting, or survey of enough stems, since it was last bare.
Each block that the file leaves open, or that the plan fells, is expected to pass a survey:
- A bare block's trees are expected `planting_after_months` after its latest clearing, or on its
  deadline if that's sooner, but not before its base day. It passes `regrowth_months` later.
- A growing block passes `regrowth_months` after its trees' date, but not before its next survey is
  due, nor before the day after its base day.

Blocks are placed one at a time, as they're named. With no names, all are, in the order that they
reach felling age: undated trees first, and ties in the file's order. A block with harvests entered
after the day asked for keeps the first, whose reason is `entered`. Any other gets one harvest, on
the earliest day with all of these. Its reason is the first that failed on the day before. A block
that gets no day is listed, and isn't a failure.

| Reason | What the day needs |
|-|-|
| `trees` | The base day has come, the block is standing, and its trees have reached felling age. Undated trees have |
| `room` | Entered last that day, the harvest fits, and those already placed still do. A block stands from the start of the day that it's expected to pass. But the file's harvests have to fit even if no expected regrowth comes, so one that's entered far ahead can hold its neighbors until then |
| `yearly_cut` | That calendar year's harvests, entered and placed, total at most `--yearly-ha` |
| `season` | Its month isn't one of `--closed-months` |

`--closed-months` takes one to eleven different months, as numbers from 1 to 12 in any order, and
closes them in every year. A harvest that would fall in one moves to the first day of the next open
month. If that day lacks room or yearly cut, it waits for the earliest open day with both, and may get
no day. Its regrowth counts from its new day. Entered harvests keep their days, and plantings and
passes may fall in any month.

Separate plans know nothing of each other, so their harvests may not fit together. Name all the blocks
in one plan, or enter the first plan's harvests before you make the next.

When a block passes on the day that a neighbor is felled, list the survey first.

### Warnings
Three warnings go to standard error, in this order. None of them changes the answer.
- `report` says how many events it left out for being after its day. It doesn't check them.
- `check` and `plan` take later events as they're written. When they succeed, they name the earliest
  fire, loss or survey after their day, since its date may be a slip. Of several on one day, they name
  the first listed.
- Any command that succeeds names each block that may only have seedlings, in the file's order. Such
  a block has no event up to the day asked for, and its `planted` plus `regrowth_months` is after that
  day. It still counts as standing, and holds no neighbor back. Without `planted`, or without `growth`
  for its standard, there's no warning.

[NOTES.md](NOTES.md) has the finer rules.

## The library
A Stet program can build an estate and record events without any file:
```stet
import time { Date }
import ./estate { Estate, Event }
import ./land { Area, Land, Listing }
import ./regrowth { Standard }
import ./standard_choice { StandardChoice }
import ./standing
import ./timeline { Period, Timeline }

fn held_back_by_felling_alto(today: Date) -> List<Text> {
  radiata = Timeline(Standard {
    replant_within_months: 24,
    survey_within_months: 12,
    min_stems_per_ha: 900,
    min_height_m: 1.5,
  })

  // The limit is 50 ha, and was 70 ha until the end of 2020.
  former = Period<Area> { until: Date { year: 2020, month: 12, day: 31 }, rule: 70 }
  limit = Timeline<Area>(50, [former])

  standard = StandardChoice(radiata)
  alto = Listing { name: "Alto", area: 30, standard, neighbors: ["Bajo"] }
  bajo = Listing { name: "Bajo", area: 25, standard, neighbors: [] }
  var pines = Estate(Land([alto, bajo]), limit)
  pines.record(Event { date: today, block: "Alto", action: :harvest })
  standing.of(pines, today).held_back.map(held => held.block)  // ["Bajo"]
}
```

A standard's Timeline holds its figures as they've changed, and a block's StandardChoice says which
standard it has. For a block that used to have others, write `StandardChoice(own, earlier)`, with a
Period for each. A Block's `standard_on(day)` gives its figures for a day.

A plan also takes each block's `growth.Crop`, in the land's order. Make them yourself, or read them:
```stet
import time { Date }
import ./plan { Request }
import ./records

fn felling_days(file: [u8], today: Date) -> List<Date> {
  given = records.read(file)
  request = Request { date: today, blocks: ["Estero", "Cerro"], yearly_ha: 30 }
  made = plan.of(given.land, given.limit, given.history, given.crops(), request)
  made.harvests.map(harvest => harvest.date)
}
```
To close months, add `closed_months: [6, 7, 8]` to the request. Its type rules out a repeated month,
or all twelve. `season.parse("6,7,8")` reads a list that someone typed, or fails with what's wrong.

| Module in src/ | Its job |
|-|-|
| regrowth | One block's cover and replanting duty, and how a survey is judged |
| timeline, standard_choice | The rules and a block's standard as they've changed, and which apply on a day |
| someday | Comparing times that may never come |
| land | The blocks, with their areas, standards and borders |
| openings | Joining open blocks into openings |
| estate | `record` for one event, `replay` up to a day, `check_history` for every day, and `after_felling` to try harvests, as `check` does |
| standing | The lists for one day |
| growth | One block's trees: their date, their expected pass and their felling age |
| forecast | When each block will be open |
| crowding, spoiling | Whether a harvest has room in a forecast, and whether it would spoil a later one |
| yearly_cut, season | How much each year has left, and the closed months |
| schedule | The earliest day for one block after another |
| plan | `of` for a whole plan |
| records, warnings | Reading the file, and finding what to warn of |
| report | Wording the answers and the warnings |
| main | The command |

## What's proved, and what's only tested
`stet prove` checks the proofs, and `stet test --scripts` runs the tests. The proofs start from the
file's decoded JSON, and stop at the answer before it's printed. They cover every call that returns.

### Proved
- **The file.** Its blocks, borders, growth and events reach the library unchanged, and each day has
  the limit and the standards that the file puts in force. Each command answers from all of that, for
  the day given by `--on`.
- **The limit.** No harvest leaves an opening over its day's limit, with each block counted once. None
  is refused for its size if it would fit.
- **Regrowth.** A harvest, a fire or a loss leaves its block open, and only a passing survey of a later
  day closes it. Its replanting deadline never moves. A change of rules or of standard opens no block,
  closes none and moves no due date.
- **The history.** Every event up to the day asked for counts, once and in order, and the first that's
  refused is the one that's named. A refused event changes nothing, and the library finds a true
  reason for it. An accepted one changes only its own block.
- **A report.** Each opening is whole and has the right area. Each open block has the one task that it
  owes, which is overdue just when its date has passed. Each standing block is listed once, in the
  right list and with the right area. One that's held back names just its open neighbors.
- **A check.** Harvests are approved just when the whole history would be accepted with them entered.
  Apart from showing help, `check` exits with 0 only if it approved just the named blocks.
- **A plan.** Given each block's growth, it's refused just for an unknown or repeated name, or a refused
  event. None of its harvests is in a closed month, unless the history has it on that day.
- **Each step of a plan,** for the figures that the step is given. A block is never placed in the past,
  before its trees are ready, or over the yearly cut. No earlier day would have done, nor any day if
  it gets none.

It's also proved that no input to the command can take an index or a sum in this project's code out of
range. That doesn't cover Stet's own libraries, running out of memory, or six deliberate checks at run
time. A caller of the library has to meet each function's `require`. For example, `standing.of` panics
if it's asked about a day before the estate's last event.

### Checked on every call
The program would panic sooner than give a plan that broke either of these rules:
- With passing surveys on the expected days, the plan's harvests can all be entered, and no day's
  report is refused.
- `check` approves, together, the harvests of the day asked for.

### Only tested
- Tests alone show that a plan passes those two checks, and that its steps are given the right figures:
  each block's trees and expected pass, the forecast of when it's open, and the yearly cut. The same
  goes for its order of placing, its reasons, the entered harvests that it keeps and its three lists.
- Reading the arguments and today's date is only tested, as is handing a plan its named blocks, its
  `--yearly-ha` and every list of closed months.
- Decoding the file is only tested, as are most of the reader's refusals, that it adds no border, and
  which typings of a name count as the same.
- So are the warnings, the printed text and JSON, the order of blocks in a list, the passing on and
  wording of a refusal's reason, and which failure has which exit code.

Besides examples, the tests compare the library and all three commands with two slow, separate models,
on random estates of up to eight blocks whose rules and standards change. One model works every answer
out from the events, and the other plans by trying each day in turn. On 60 blocks, the search for the
harvests that a block would spoil is compared with trying them all.

## Limits and timings
A report on 200,000 blocks and 100,000 events took 0.4 s and 155 MB, or 0.6 s and 195 MB with 5,000
earlier rules and an earlier standard for every block. `check` takes about as long.

A plan's time grows with the number of blocks and the size of their openings. These are square grids,
with harvests entered on random days over five years:

| Blocks | Blocks in a full opening | Harvests entered | Time |
|-|-|-|-|
| 2,000 | 8 | 400 | under 0.1 s |
| 2,000 | 300 or 900 | none or 400 | up to 3 s |
| 40,000 | 8 | none or 1 | 0.3 s |
| 40,000 | 8 | 2,000 or 10,000 | under 1 s |
| 40,000 | 50 | 2,000 | 3 s |
| 40,000 | 900 | none | 3 s |
| 40,000 | 900 | 1 or 2,000 | 20 to 45 s |

With small openings, 50,000 blocks with scattered planting dates took 1 s, and 200,000 in a row 2 s.
Closed months or a yearly cut changed little. One block with 10,000 neighbors and a harvest entered
among them took 6 s.

The program is meant for estates where no opening holds thousands of blocks, though it doesn't refuse
one. Each harvest walks the opening that it joins, so 100,000 harvests took 0.2 s in openings of about
50 blocks, 1 s in openings of 500, and 10 s in openings of 5,000.
