# Notes

## Rules that must always hold
1. An opening is all the open blocks that are joined by neighbors, with each block's area counted once. The map has every border that was listed, and no other.
2. No harvest leaves an opening larger than its own day's limit, and none is refused for its size if it would fit. A report offers just the standing blocks that would fit.
3. A block whose trees were felled, burned or lost is open, and only a passing survey ends that.
4. Each open block owes a planting or a survey, which is overdue once its date has passed. Its replanting deadline never moves, however many plantings fail.
5. Only an accepted event opens a block, closes it or moves a due date, and it changes no block but its own. A refused event does none of that, and nor does a change of rules or of a block's standard.
6. Every event up to the day asked for counts, once and in order of date.
7. `check` approves blocks together just when the whole file, to its last event, would be accepted with their harvests entered last on that day. So they're standing, they all fit, and once they're entered no day's report is refused.
8. A plan can be carried out. `check` approves, together, its harvests of the day asked for. With passing surveys entered on the expected days, all its harvests can be entered, and no day's report is refused.
9. A plan places no harvest before its trees reach felling age, none that takes its year over the yearly cut, and none in a closed month. One that's already entered keeps its day.
10. No block of a plan could have had an earlier day within these rules, given those placed before it.

## Other rules
### The file
- A name has to be typed exactly as in its block's entry. A blank or repeated block name, an unknown neighbor, and a block that names itself as a neighbor are refused.
- Two blocks' names count as repeated if they differ only in extra spaces, in the kind of space, in invisible characters or in how an accent was typed. A different case or accent makes a different name.
- A standard has to ask for at least one stem a hectare, and allow at least a month for each job.
- `planted` is ignored once the block has been cleared, even if it's dated after the clearing.

### Surveys and deadlines
- A deadline that lands on a day that its month lacks is that month's last day. An event whose deadline would be after the year 9999 is refused.
- Work that's done on its due date is on time, and work that was done late is no longer listed as overdue.
- A survey that follows a harvest, a fire or a loss on the same day is refused if it finds enough stems, since those can't be regrowth. From the next day on, it's believed. One that's listed before the clearing counts as usual, so if it passes, the clearing starts a new duty.
- Natural regeneration counts: a survey is judged by what it measured, whether or not a planting was recorded. So enough stems of any height, even 0 m, turn an overdue replanting into an upcoming survey.
- Short trees with enough stems haven't failed, however long they stay short. Planting again among growing trees doesn't put off the survey that's due.

### Reports and checks
- An opening that's over the limit, from a fire, a loss or a lowered limit, stops the harvests that would join it, and no others.
- A block that's held back lists all its open neighbors, though the regrowth of fewer, or of a block beyond them, may free it. One that's larger than the limit blames no neighbor.
- A refused event stops the reports from its date on. It doesn't stop `check` if the harvests that are asked about would make it acceptable, as they might a later planting.
- `check` refuses a block that's named twice, as it would a second harvest of it.
- The warning of seedlings also names a block whose `planted` is still to come, or whose regrowth would end after the year 9999, and one that `check` or `plan` is asked to fell.

### Plans
- The yearly cut counts every harvest that the file has in that year, before or after the day asked for, and whether or not its block was named. Fires, losses and salvage don't count.
- An earlier standard's `until` may be still to come. A plan then takes deadlines and surveys from that standard, and growth from the block's own.
- A plan has no horizon but the calendar's. A pass that would fall after the year 9999 isn't listed, and its block stays open. A day on which a harvest's deadline would fall after 9999 counts as having no room.
- `plan` reports a wrong block name or a missing `growth` ahead of a refused event, and a bad `--closed-months` before it reads the file.
- A closed month is written in digits alone, so `06` is June, and a space, a sign or a spare comma is refused. No month may be given twice, even in separate lists.
