# Notes

## Open questions for the owner
- **What if the history holds a harvest that broke the limit?** It's refused like any other, and no report is given. Skipping it would count bare ground as forest, and offer its neighbors for felling. If it really happened, it can be entered as a fire, which the limit doesn't apply to.
- **Does natural regeneration count?** Here it does. A survey is judged by what it measured, whether or not a planting was recorded.
- **Does a fire in young trees give a new deadline?** Not while the block is open, since that's a failed planting. Once the block has passed a survey, a fire starts a new duty.
- **Is there a minimum age for felling?** The spec gives none, so a block may be felled as soon as it has passed its survey. The report shows when it passed.
- **Is salvaging burned timber a harvest?** Not here. A harvest of an open block is refused, so leave salvage out of the history.

## Rules that must always hold
1. No harvest leaves a connected opening larger than the limit, and none is refused for its size if it would fit.
2. An opening is all the open blocks that are joined by neighbors, with each block's area counted once.
3. A felled or burned block is open, and only a passing survey ends that.
4. A block's replanting deadline never moves while it's open, however many plantings fail.
5. A block is listed as one that may be felled just when it's standing and its opening would fit the limit.
6. No open block drops out of sight: each owes a planting or a survey, which is overdue once its date has passed.
7. A refused event changes nothing, and an accepted one changes only its own block.
