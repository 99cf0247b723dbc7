# Harvest and Regrowth Standing

A library, with a small command, for a pine estate that limits how much connected land may lie bare.
It folds a history of harvests, fires and other losses, plantings and surveys into the estate's
openings, its overdue work, the blocks that may be felled and the neighbors that hold back the
others. It also plans when each block can be felled.

## The command
`stet build` writes it to tmp/main.

    tmp/main report examples/los-robles.json --on 2027-01-07

```text
Standing on 2027-01-07, with openings limited to 50 ha

Openings
  32.5 ha  Alto, Bajo
  12 ha    Ñirre

Overdue work
  Alto  replant by 2026-03-10

Upcoming work
  Ñirre  survey by 2027-07-15
  Bajo   replant by 2028-02-03

May be felled, each on its own
  Estero  would make an opening of 41.75 ha
  Loma    would make an opening of 30 ha, passed its survey on 2022-05-16

Held back
  Cerro  would make an opening of 66.5 ha, held by Alto, Bajo, Ñirre

Too large to fell whole
  Pampa  64 ha
```
Blocks that may each be felled may not fit together. `check` tries several at once, and refuses
these two, which would open 71.75 ha:

    tmp/main check examples/los-robles.json Estero Loma --on 2027-01-07

`check` approves just when the whole file, to its last event, would be accepted with those harvests
entered last on that day. Otherwise it names the first refused event, even one that would be refused
anyway. `report` leaves later events out, so it may offer a block whose harvest would spoil a planned
one. Ask `check` before you fell.

`plan` gives each block the earliest day that it can be felled, as "Planning" below explains:

    tmp/main plan examples/los-robles.json Estero Cerro Loma Pampa --on 2027-01-07

```text
Felling plan from 2027-01-07

Harvests
  2027-01-07  Estero  9.25 ha
  2030-01-07  Cerro   22 ha, waits for room
  2041-07-08  Loma    30 ha, waits for its trees

Expected regrowth
  2029-07-15  Ñirre
  2030-01-07  Alto
  2030-01-07  Bajo
  2030-07-07  Estero
  2033-07-07  Cerro
  2045-01-08  Loma

No day found
  Pampa  64 ha
```
`check` and `plan` take later events as they're written. When they succeed, standard error names the
earliest fire, loss or survey after their day, since its date may be a slip.

When any command succeeds, standard error ends with a line for each block that may only have
seedlings, in the file's order:

    standing: counting Alto as forest, though it was planted on 2026-07-01

Such a block has no event up to the day asked for, and its `planted` plus `regrowth_months` is after
that day. It still counts as standing, and holds no neighbor back. Without `planted`, or without
`growth` for its standard, there's no warning. So when you start a file, enter each young block's
clearing and planting in the history.

Without `--on`, the day is today in the local time zone. `report` and `plan` print JSON with
`--json`, and `-` as the file reads standard input. No command changes the file. The exit code is 1
if a harvest or an event of the history is refused, 2 for a bad file or argument, and 3 if output
was lost, or 141 if it went to a pipe that was closed. A block with no day isn't a failure. A second
`--on` or `--yearly-ha` is a bad argument, even if it's equal, but a second `--closed-months` adds to
the first.

## The file
Start from [examples/los-robles.json](examples/los-robles.json). Every field but `earlier_rules`,
`growth`, `earlier_standards` and `planted` is required.

| Field | What it holds |
|-|-|
| `opening_limit_ha` | The largest connected area that a harvest may leave open |
| `standards` | By name: `replant_within_months`, `survey_within_months`, `min_stems_per_ha` and `min_height_m` |
| `earlier_rules` | A list, in any order. Each has `until`, the last day that it applied, and `opening_limit_ha` and `standards`, written as above |
| `growth` | By standard: `planting_after_months`, `regrowth_months` and `felling_age_months`, each at least 1. Only `plan` and the warning of seedlings use it. `plan` needs it for every block's own `standard`. Earlier rules don't affect it |
| `blocks` | Each with `name`, `area_ha`, `standard` and `neighbors`. It's enough for one side of a border to name the other. `planted` dates its original trees, and `earlier_standards` lists the standards that it used to have |
| `history` | Each with `date`, `block` and `event`, which is `harvest`, `fire`, `loss`, `salvage`, `planting` or `survey`. A survey adds `stems_per_ha` and `height_m` |

Areas have up to four decimal places, and heights two. Every block starts out standing. Events are
taken by date, and within a day as they're listed.

| Event | What it does |
|-|-|
| A harvest, a fire or a loss in a standing block | Opens it, and sets its replanting deadline. Only a harvest is held to the limit |
| A planting | A survey is due within `survey_within_months` |
| A survey that reaches both minimums | Passes, and the block is standing again |
| A survey with enough stems that are too short | Another is due within `survey_within_months` |
| A survey with too few stems, a fire or a loss in an open block | The planting has failed, and replanting is due by the original deadline |
| A salvage | Nothing. Any open block takes it, however large its opening, and a standing block refuses it |
| A survey of a standing block, thinned or not | Nothing. It's refused unless it finds at least one stem a hectare and reaches `min_height_m` |

A recount can't undo a pass, since the block is standing by then. If a passing survey was wrong,
correct that survey. And whatever is entered ahead counts as done once its day comes, with no warning,
so move or remove any harvest, planting or survey that didn't happen as entered.

Use `loss` when a block's trees are gone and it was neither a fire nor a harvest within the limit:
windthrow, disease, a landslide, or a felling that did break the limit. It does just what a fire
does. Don't use it for a felling that's still to come, since the limit wouldn't be checked. Use
`salvage` for taking the timber out afterward, since a `harvest` of an open block is refused.

When a rule changes, put the new one at the top and move the old one to `earlier_rules`:

    "earlier_rules": [{"until": "2020-12-31", "opening_limit_ha": 70, "standards": {}}]

- A day's rules are those of the entry with the earliest `until` on or after it, or else those at the
  top.
- A standard that an entry leaves out is as in the rules that come next in time. So before you change
  a standard at the top, write its old form in the entry that ends then.
- Each event is judged by its own day's rules, which also give any due date that it sets. A report
  shows and uses its own day's limit.
- Two entries with the same `until`, or a standard that the top lacks, make a bad file. So does an
  unknown standard in `growth`.

To give a block another standard, as when it's replanted with another species, put the new one in its
`standard` and move the old one to its `earlier_standards`, with the last day that it applied. If you
only change `standard`, the block's whole history is judged again by the new one.

    "standard": "eucalyptus", "earlier_standards": [{"until": "2026-12-31", "standard": "radiata"}]

- The list may be in any order. A block's standard on a day is that of its entry with the earliest
  `until` on or after it, or else its own `standard`. That day's rules give the figures.
- Each event, entered or planned, is judged by its own day's standard, which also gives any due date
  that it sets. The change itself opens no block, closes none and moves no due date.
- `growth` is taken, and needed, only for the block's own `standard`.
- An unknown standard, or the same `until` twice in one block, makes a bad file. So keep a standard
  at the top for as long as any block's list names it.

Areas and borders have no dates. Changing one changes it for the whole history, so an old harvest may
then be refused.

## Planning
    plan FILE [BLOCKS...] [--on DATE] [--yearly-ha AREA] [--closed-months 6,7,8] [--json]

A block's *base day* is the day asked for, or its last event's if that's later. Once it has been
cleared, its trees date from the first planting, or survey of enough stems, since it was last bare.
Each block that the file leaves open, or that the plan fells, is expected to pass a survey:
- A bare block's trees are expected `planting_after_months` after its latest clearing, or on its
  deadline if that's sooner, but not before its base day. It passes `regrowth_months` later.
- A growing block passes `regrowth_months` after its trees' date, but not before its next survey is
  due, nor before the day after its base day.

Blocks are placed one at a time, as they're named. With no names, all are, in the order that they
reach felling age: undated trees first, and ties in the file's order. A block with harvests entered
after the day asked for keeps the first, whose reason is `entered`. Any other gets one harvest, on
the earliest day with all of these. Its reason is the first that failed on the day before.

| Reason | What the day needs |
|-|-|
| `trees` | The base day has come, the block is standing, and its trees have reached felling age. Undated trees have |
| `room` | Entered last that day, the harvest fits, and those already placed still do. A block stands from the start of the day that it's expected to pass. But the file's harvests have to fit even if no expected regrowth comes, so one that's entered far ahead can hold its neighbors until then |
| `yearly_cut` | That calendar year's harvests, entered and placed, total at most `--yearly-ha` |
| `season` | Its month isn't one of `--closed-months` |

`--closed-months` takes one to eleven different months, as numbers from 1 to 12 in any order, and
closes them in every year. A harvest that would fall in one moves to the first day of the next open
month. If that day lacks room or yearly cut, it waits for the earliest open day with both, and may get
no day. Its regrowth counts from its new day. Entered harvests keep their days, and plantings and
passes may fall in any month.

Separate plans know nothing of each other, so their harvests may not fit together. Name all the blocks
in one plan, or enter the first plan's harvests before you make the next.

When a block passes on the day that a neighbor is felled, list the survey first.

[NOTES.md](NOTES.md) has the finer rules.

## The library
```stet
import time { Date }
import ./estate { Estate, Event }
import ./land { Area, Land, Listing }
import ./regrowth { Standard }
import ./standing
import ./timeline { Period, Timeline }

fn held_back_by_felling_alto(today: Date) -> List<Text> {
  standard = Timeline(Standard {
    replant_within_months: 24,
    survey_within_months: 12,
    min_stems_per_ha: 900,
    min_height_m: 1.5,
  })

  // The limit is 50 ha, and was 70 ha until the end of 2020.
  former = Period<Area> { until: Date { year: 2020, month: 12, day: 31 }, rule: 70 }
  limit = Timeline<Area>(50, [former])

  alto = Listing { name: "Alto", area: 30, standard, neighbors: ["Bajo"] }
  bajo = Listing { name: "Bajo", area: 25, standard, neighbors: [] }
  var pines = Estate(Land([alto, bajo]), limit)
  pines.record(Event { date: today, block: "Alto", action: :harvest })
  standing.of(pines, today).held_back.map(held => held.block)  // ["Bajo"]
}
```

For a block that has changed its standard, add `earlier_standards` to its Listing: a Period for each,
whose `rule` is that standard's Timeline. A Block's `standard_on(day)` gives its figures for a day.

A plan also takes each block's `growth.Crop`, in the land's order. Make them yourself, or read them:
```stet
import time { Date }
import ./plan { Request }
import ./records

fn felling_days(file: [u8], today: Date) -> List<Date> {
  given = records.read(file)
  request = Request { date: today, blocks: ["Estero", "Cerro"], yearly_ha: 30 }
  made = plan.of(given.land, given.limit, given.history, given.crops(), request)
  made.harvests.map(harvest => harvest.date)
}
```
To close months, add `closed_months: [6, 7, 8]` to the request. Its type rules out a repeated month,
or all twelve. `season.parse("6,7,8")` reads a list that someone typed, or fails with what's wrong.

| Module in src/ | Its job |
|-|-|
| regrowth | One block's cover and replanting duty, and how a survey is judged |
| timeline | The limit or a standard as it has changed, and which applies on a day |
| land | The blocks, with their areas, standards and borders |
| openings | Joining open blocks into openings |
| estate | `record` for one event, `replay` for a history, and `after_felling` to try harvests against a whole history, as `check` does |
| standing | The lists for one day |
| growth | One block's trees: their date, their expected pass and their felling age |
| forecast, yearly_cut | When each block will be open, and how much each year has left |
| season | The closed months, and reading a list of them |
| schedule | The earliest day for one block after another |
| plan | `of` for a whole plan |
| records, report | Reading the file and finding its seedlings, and writing the lists as text |

## What's proved, and what's only tested
These are proved for every call that returns.

**The file**
- Once its JSON is decoded, each of its blocks, borders and events reaches the library unchanged,
  with the events in their order, unless the file is refused.
- Each day's limit, and each block's standard and its figures, are those that the file puts in force
  that day. Two entries of one list with the same `until` are refused, and so is a block's unknown
  standard, earlier or not.
- Each block's crop has its `planted` and its own standard's growth. An unknown standard in
  `growth` is refused.

**The map**
- It keeps each block's area and standards, has every listed border in both directions, and has no
  other border.
- It's refused just when a name is blank or repeated, a neighbor is unknown or the block itself, two
  of a block's standards end on one day, or the areas are too large to add up. Which other typings of
  a name count as repeating it is only tested.

**One event,** by the limit and the standard of its own day
- After a harvest, the connected open ground around the block is within the limit, with each block's
  area counted once.
- An event is refused if it's dated before one that's already recorded, or would set a deadline after
  the year 9999. Otherwise:
  - The harvest of a standing block that fits is always accepted, and so is any fire or loss.
  - An open block takes any salvage, any planting, any survey of too few stems, and any other survey
    that's dated after its latest clearing.
  - A standing block takes just the surveys that find a stem and reach the minimum height, and no
    planting or salvage.
- A harvest, a fire or a loss leaves its block open. A survey that reaches both minimums, dated after
  the latest clearing, closes it, and nothing else does.
- A salvage, or a survey of a standing block, leaves the block just as it was.
- The replanting deadline is the standard's number of months after the block opened, and never
  moves while the block is open.
- In an open block, a planting of bare ground or a survey of enough short trees sets the date of the
  next survey, and planting again doesn't put it off. A fire, a loss or too few stems leaves the
  block bare.
- The reason for a refusal is true. One for size has the right area and limit, and names just the
  block's open neighbors.
- A refused event changes nothing, and an accepted one changes no block but its own.

**A history**
- A replay takes every event up to its day, once, by date and then as listed, and takes no later one.
  It fails just when one of them is refused, and names the first.
- Afterward, a block is open just when it was cleared and no survey of a later day has passed it.
  Its deadline is counted from the earliest such clearing.
- Two days with no event between them have the same open blocks and due dates, whatever rules or
  blocks' standards changed. Nor do those depend on the standard of any day but the events' own.

**Several harvests together**
- They're approved just when every event of the history, later ones included, is accepted with them
  entered last on their day. Otherwise the first refused event is named.
- Once approved harvests are entered, no day's replay is refused.
- Each approved block is a different standing one, and its opening fits with all of them felled. If
  the history is sound and has no later event, that's enough, whatever order they're named in, unless
  a deadline would be after the year 9999.
- The estate that's returned is that day's, with those blocks felled and no other changed.

**The lists for a day,** by that day's limit
- Each opening is whole, holds no standing block and has the right area. Each open block is in just
  one of them.
- Each open block has one task, the planting or survey that it owes, and no other block has any. A
  task is overdue just when its date has passed, and the earliest due comes first.
- Each standing block is listed once: as one that may be felled if it fits, as too large if it's over
  the limit by itself, and otherwise as held back. The area that's given for it is right.
- A block that's held back names all its open neighbors and no other block, and there's at least one.

**A plan**
- Given each block's crop, it fails just when a name is unknown or repeated, or an event is refused.
  The event that it names is the first refused one.
- No harvest of a plan is in a closed month, unless the history has that block's harvest on that day.

**The steps of a plan**
- A planting, or a survey of enough stems, dates a bare block's trees, and they keep that date until
  it's bare again. No block is expected to pass on or before its base day.
- When a block is placed, its day isn't before the day asked for. By then its base day has come, it's
  expected to be standing, and its trees have reached felling age.
- Each harvest, entered or placed, counts toward its own year's cut, and placing a block never takes
  a year over it.
- No earlier day outside the closed months had trees, room and enough of the yearly cut. If the block
  gets no day, none had.

Those four are proved of each step, for the figures that it's given, and not of the finished plan.
It's only tested that the steps are given the right figures:
- the yearly cut that was asked for
- each block's own growth, `planted` date and events
- the expected dates of plantings and passes
- the forecast of when each block is open, by which room is judged

Two rules are checked on every call, against the finished plan. The program would panic sooner than
give a plan that broke one:
- With passing surveys on the expected days, the plan's harvests can all be entered, and no day's
  replay is refused.
- `check` approves, together, the harvests of the day asked for.

**The command**
- `report`'s estate is the replay of the whole history that the reader returned. `check` only writes
  an approval for blocks that passed their trial together against that whole history.
- `plan`'s answer is the library's plan for the whole history and the crops that the reader returned.
- A list of months that's accepted closes just those that it names. Which lists are refused, and
  that each `--closed-months` reaches that list, are only tested.
- It uses the day given by `--on`. It works out the lists from that estate for `report`, and from the
  trial's outcome for `check`.
- Once its arguments are read, `check` exits with 0 only if it approved just the named blocks.
  Asking for help, with `-h` or `--help`, also exits with 0, and checks nothing.

The proofs start from the decoded JSON, and stop at the lists, before they're printed. The
rest is only tested:
- reading the arguments, and finding today's date
- that `plan` hands the named blocks and `--yearly-ha` to the library
- reading and decoding the file, which other files the reader refuses, and that it adds no border
- that the command prints the library's lists, the text and JSON themselves, and which failure has
  which exit code
- that a replay or a trial passes on an event's reason for refusal unchanged, and how that's worded
- that blocks are listed in the forester's order, as are tasks that are due on the same day
- a plan's order of placing, its reasons, the entered harvests that it keeps, and its three lists,
  including that no block is left out
- that a plan passes its two checks, and that the harvests which they try are the ones it lists
- the warnings of seedlings, and of a later fire, loss or survey

A slow, separate model checks the whole standing and each refusal on random estates of up to eight
blocks that change their standards, with up to four changes of rule: after each event, after a replay
of a shuffled history, after a trial of several harvests, and through `report` and `check` from a
random file. A second model plans such estates by trying every day in turn, with and without closed
months. The library's plan and the command's have to equal it. On 60 blocks, a plan's search for the
harvests that a block would spoil is also compared with trying them all.

It's proved that no input to the command can make an index or a sum in this project's code go out of
range. That doesn't cover Stet's own libraries, running out of memory, or six checks at run time: that
each open block is in an opening, and five in planning, of which one tries the finished plan. A
caller of the library has to meet each function's `require`. For example, `standing.of` panics if
it's asked about a day before the estate's last event.

A report on 200,000 blocks and 100,000 events took 0.4 s and 155 MB, or 0.6 s and 195 MB with 5,000
earlier rules and an earlier standard for every block. `check` takes about as long.

A plan's time grows with the number of blocks and the size of their openings. These are square grids,
with harvests entered on random days over five years:

| Blocks | Blocks in a full opening | Harvests entered | Time |
|-|-|-|-|
| 2,000 | 8 | 400 | under 0.1 s |
| 2,000 | 300 or 900 | none or 400 | up to 3 s |
| 40,000 | 8 | none or 1 | 0.3 s |
| 40,000 | 8 | 2,000 or 10,000 | under 1 s |
| 40,000 | 50 | 2,000 | 3 s |
| 40,000 | 900 | none | 3 s |
| 40,000 | 900 | 1 or 2,000 | 20 to 45 s |

With small openings, 50,000 blocks with scattered planting dates took 1 s, and 200,000 in a row 2 s.
Closed months or a yearly cut changed little. One block with 10,000 neighbors and a harvest entered
among them took 6 s.

The program is meant for estates where no opening holds thousands of blocks, though it doesn't refuse
one. Each harvest walks the opening that it joins, so 100,000 harvests took 0.2 s in openings of about
50 blocks, 1 s in openings of 500, and 10 s in openings of 5,000.
