# Notes

## Open questions for the owner
- **Is a variety earlier if its last span ends on the very day that the other's first begins?** Not here. Visits are kept by the day, so nobody knows which plot was seen first.
- **Do "close" and "flowering" on the same day contradict each other?** They do here, for the same reason, and the breeder chooses.
- **What should become of a plot that dies, or never flowers?** It stays on the walk until the trial is closed, and its variety is never called earlier. The brief says "all its plots", so there's no way to write one off.
- **May scouts know what grows in a plot?** Not here. They score blind, so that what they expect of a variety can't color a report.

## Rules that must always hold
Who may see and do what:
- Only people who were invited can see anything. They all see every trial.
- A **scout** sees the walk, the plots and everyone's reports, checks in on plots, and can withdraw a report of their own.
- A scout can't find out which variety grows in a plot, or how the varieties compare.
- A **breeder** can do all that a scout can. Only a breeder sets up a trial, its limit and its plots, and chooses between reports. Breeders invite scouts.
- An **admin** is a breeder who also gives out roles.

Reports:
- No report is ever rewritten or deleted. One that's withdrawn or set aside stays in the plot's history, and stops counting.
- Nobody reports in another person's name, or withdraws another person's report.
- No report is dated in the future or before scouting starts, and a closed trial takes none.

Spans and the walk:
- A plot's span runs from the last visit without flowers to the first with them. "Close" is a visit without flowers.
- A plot is on today's walk if waiting for the next walk could make its span wider than the limit.

Disputes:
- Two reports contradict each other if one saw flowers, and the other saw none on that day or a later one.
- Both are kept, and the plot is left out of comparisons until a breeder chooses. Nothing that a scout does can end a dispute.
- A breeder never chooses between reports that have changed since they looked.

Comparisons:
- One variety is called earlier only when all its plots' spans end before any of the other's begin.
- A variety whose plots are all in dispute is neither earlier nor later than any other.

## Other rules that a user would notice
