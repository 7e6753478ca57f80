# Notes

## Open questions
- **When does product stop waiting?** The spec doesn't say. Its wait runs from when it falls into a hopper until its bag is sealed, which is the stricter reading. A wait of exactly the limit is allowed.
- **Can a bag be too heavy?** The spec gives no upper limit, so there is none. All that's above the label counts as given away.

## Rules that must always hold
1. No bag is accepted below its labeled weight, even by a tenth of a gram.
2. A hopper is used only after it has settled.
3. A hopper is never promised to two bags.
4. Product that has waited beyond the limit never reaches a customer. It's discarded and counted.
5. Every tenth of a gram that was fed is accounted for.
6. The line never makes more good bags than were ordered, and only calls the order complete when it has made them all.
