# Notes

## Open questions for the owner
None.

## Rules that must always hold
1. No harvest leaves a connected opening larger than its own day's limit, and none is refused for its size if it would fit.
2. An opening is all the open blocks that are joined by neighbors, with each block's area counted once.
3. A block whose trees were felled, burned or lost is open, and only a passing survey ends that.
4. A block's replanting deadline never moves while it's open, however many plantings fail.
5. A block is listed as one that may be felled just when it's standing and its opening would fit that day's limit.
6. No open block drops out of sight: each owes a planting or a survey, which is overdue once its date has passed.
7. A refused event changes nothing, and an accepted one changes only its own block.
8. The map has every border that was listed, and no other.
9. Every event up to the day asked for counts, once and in order of date. None is skipped.
10. Several blocks are approved together just when the whole file, to its last event, would be accepted with their harvests entered last on that day. So they're standing, and all fit once felled.
11. When one set of rules, or a block's standard, gives way to the next, that opens no block, closes none and moves no due date.
12. Harvests that `check` approves can be entered in the file, and no day's report is then refused.
13. With passing surveys entered on the expected days, a plan's harvests can all be entered, and no day's report is refused.
14. No block of a plan could have had an earlier day outside the closed months, given those placed before it.
15. `check` approves, together, the harvests that a plan places on the day asked for.
16. A plan places no harvest before its trees reach felling age, and none that takes its year over the yearly cut.
17. A plan places no harvest in a closed month. One that's already entered keeps its day.

## Other rules
- An opening of exactly the limit is allowed, and work that's done on its due date is on time.
- An opening that's over the limit, from a fire, a loss or a lowered limit, stops the harvests that would join it, and no others.
- `check` refuses a block that's named twice, as it would a second harvest of it.
- A deadline that lands on a day that its month lacks is that month's last day. An event whose deadline would be after the year 9999 is refused.
- `report` leaves out the events dated after its day, unchecked, and standard error says how many. `check` prints no such count.
- `check` and `plan` take later events as they're written. When they succeed, standard error names the earliest fire, loss or survey after their day, and of several on one day the first listed.
- The warning of seedlings also names a block whose `planted` is still to come, or whose regrowth would end after the year 9999, and one that `check` or `plan` is asked to fell.
- A refused event stops the reports from its date on. It stops `check` for any day, unless the harvests that are asked about would make it acceptable, as they might a later planting. Both name the first one.
- A survey that follows a harvest, a fire or a loss on the same day is refused if it finds enough stems, since those can't be regrowth. One that's listed before the clearing counts as usual, so if it passes, the clearing starts a new duty.
- Natural regeneration counts: a survey is judged by what it measured, whether or not a planting was recorded. So enough stems of any height, even 0 m, turn an overdue replanting into an upcoming survey.
- A fire or a loss in an open block gives no new deadline. Once the block has passed a survey, either starts a new duty.
- A survey is believed, however soon after the day of clearing it's dated.
- Short trees with enough stems haven't failed, however long they stay short. Their block stays open, and owes only its next survey.
- Only `plan` heeds the felling age. `report`, `check` and the history let a block be felled as soon as it has passed its survey.
- Planting again among growing trees doesn't put off the survey that's due.
- Work that was done late is no longer listed as overdue.
- A block that's held back lists all its open neighbors, though the regrowth of fewer, or of a block beyond them, may free it.
- A block that's larger than the limit is listed apart, and blames no neighbor.
- A name has to be typed exactly as in its block's entry. A blank or repeated block name, an unknown neighbor or standard, and a block that names itself as a neighbor are refused.
- Two blocks' names count as repeated if they differ only in extra spaces, in the kind of space, in invisible characters or in how an accent was typed. A different case or accent makes a different name.
- An earlier standard's `until` may be still to come. A plan then takes deadlines and surveys from that standard, and growth from the block's own.
- A standard has to ask for at least one stem a hectare, and allow at least a month for each job.
- `planted` is ignored once the block has been cleared, even if it's dated after the clearing.
- The yearly cut counts every harvest that the file has in that year, before or after the day asked for, and whether or not its block was named. Fires, losses and salvage don't count.
- A plan has no horizon but the calendar's. A pass that would fall after the year 9999 isn't listed, and its block stays open. A day on which a harvest's deadline would fall after 9999 counts as having no room.
- `plan` reports a wrong block name or a missing `growth` ahead of a refused event, and a bad `--closed-months` before it reads the file.
- A closed month is written in digits alone, so `06` is June, and a space, a sign or a spare comma is refused.
- If `--closed-months` is given more than once, its lists count as one, so no month may be in two of them. `--json` may be repeated.
