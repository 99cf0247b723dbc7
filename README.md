# Harvest and Regrowth Standing

A library, with a small command, for a pine estate that limits how much connected land may lie bare.
It folds a history of harvests, fires, plantings and seedling surveys into the estate's openings,
its overdue work, the blocks that may be felled and the neighbors that hold back the others.

## The command
`stet build` writes it to tmp/main.

    tmp/main report examples/los-robles.json --on 2027-01-07

```text
Standing on 2027-01-07, with openings limited to 50 ha

Openings
  32.5 ha  Alto, Bajo
  12 ha    Ñirre

Overdue work
  Alto  replant by 2026-03-10

Upcoming work
  Ñirre  survey by 2027-07-15
  Bajo   replant by 2028-02-03

May be felled, each on its own
  Estero  would make an opening of 41.75 ha
  Loma    would make an opening of 30 ha, passed its survey on 2022-05-16

Held back
  Cerro  would make an opening of 66.5 ha, held by Alto, Bajo, Ñirre

Too large to fell whole
  Pampa  64 ha
```
Blocks that may each be felled may not fit together. `check` tries several at once, and refuses
these two, which would open 71.75 ha:

    tmp/main check examples/los-robles.json Estero Loma --on 2027-01-07

Without `--on`, the day is today in the local time zone. `report --json` prints JSON, and `-` as the
file reads standard input. Neither command changes the file. The exit code is 1 if a harvest or an
event of the history is refused, 2 for a bad file or argument, and 3 if output was lost.

## The file
Start from [examples/los-robles.json](examples/los-robles.json). Every field is required.

| Field | What it holds |
|-|-|
| `opening_limit_ha` | The largest connected area that a harvest may leave open |
| `standards` | By name: `replant_within_months`, `survey_within_months`, `min_stems_per_ha` and `min_height_m` |
| `blocks` | Each with `name`, `area_ha`, `standard` and `neighbors`. It's enough for one side of a border to name the other |
| `history` | Each with `date`, `block` and `event`, which is `harvest`, `fire`, `planting` or `survey`. A survey adds `stems_per_ha` and `height_m` |

Areas have up to four decimal places, and heights two. Every block starts out standing. Events are
taken by date, and within a day as they're listed.

| Event | What it does |
|-|-|
| A harvest or a fire in a standing block | Opens it, and sets its replanting deadline. Only a harvest is held to the limit |
| A planting | A survey is due within `survey_within_months` |
| A survey that reaches both minimums | Passes, and the block is standing again |
| A survey with enough stems that are too short | Another is due within `survey_within_months` |
| A survey with too few stems, or a fire in an open block | The planting has failed, and replanting is due by the original deadline |

[NOTES.md](NOTES.md) has the finer rules, and the questions that the spec leaves open.

## The library
```stet
import time { Date }
import ./estate { Estate, Event }
import ./land { Land, Listing }
import ./regrowth { Standard }
import ./standing

fn held_back_by_felling_alto(today: Date) -> List<Text> {
  standard = Standard {
    replant_within_months: 24,
    survey_within_months: 12,
    min_stems_per_ha: 900,
    min_height_m: 1.5,
  }

  alto = Listing { name: "Alto", area: 30, standard, neighbors: ["Bajo"] }
  bajo = Listing { name: "Bajo", area: 25, standard, neighbors: [] }
  var pines = Estate(Land([alto, bajo]), 50)
  pines.record(Event { date: today, block: "Alto", action: :harvest })
  standing.of(pines, today).held_back.map(held => held.block)  // ["Bajo"]
}
```

| Module in src/ | Its job |
|-|-|
| regrowth | One block's cover and replanting duty, and how a survey is judged |
| land | The blocks, their areas and their borders |
| openings | Joining open blocks into openings |
| estate | `record` for one event, `replay` for a history, and `after_felling` for a trial |
| standing | The lists for one day |
| records, report | Reading the file, and writing the lists as text |

## What's proved, and what's only tested
These are proved of the library, for every call that returns:
- After a harvest, the connected open ground around the block is within the limit, with each block's
  area counted once.
- The harvest of a standing block that fits is always accepted, unless it's dated before an event
  that's already recorded, or its deadline would be after the year 9999.
- A block is listed as one that may be felled just when it's standing and fits.
- A harvest or a fire leaves its block open. A survey that reaches both minimums, dated after the
  latest clearing, closes it, and nothing else does.
- The replanting deadline is the standard's number of months after the block opened, and never
  moves while the block is open.
- A block that's bare after its deadline is listed as overdue, and nothing is overdue on or before
  its due date.
- A refused event changes nothing, and an accepted one changes no block but its own.
- The map keeps each block's area and standard, and has every listed border in both directions.

The rest is only tested: the order and the cutoff day of a replay, when surveys are due, that a
sparse survey fails a planting, the other lists and the areas that they show, reading the file, and
the command and its output. A slow, separate model checks the whole standing after each event of
random histories.

A report on 200,000 blocks and 100,000 events took 0.2 s and 170 MB. Each harvest walks the opening
that it joins, so felling 20,000 blocks into a single opening took 5 s.
