# Notes

## Rules that must always hold
Who may see and do what:
- Only people who were invited can see anything. They all see every trial.
- A **scout** sees the walk, the plots and everyone's reports, checks in on plots, and flags them as lost.
- Scouts score blind. They can't find out which variety grows in a plot, how the varieties compare, or the reason for a write-off.
- A **breeder** can do all that a scout can. Only a breeder sets up a trial, its limit and its plots, rules on a report by choosing it or setting it aside, dismisses a flag, and writes off or restores a plot. Breeders invite scouts.
- An **admin** is a breeder who also gives out roles.
- Nobody reports or rules in another person's name.

A plot's history:
- No report is ever rewritten or deleted. One that's withdrawn, moved or set aside stays in the history, and stops counting.
- Each flag, dismissal, write-off and restoring stays there too, with who did it and when.
- Once a plot has a report, a flag or a write-off, even one that no longer counts, neither it nor its trial is ever deleted, and the trial's time zone never changes. That binds admins, closed trials and the sample too.
- No report is taken for a day in the future or before scouting starts. A closed trial takes no report, withdrawal, move or flag.
- One person makes at most 500 reports on one plot, including any that no longer count or were moved away.
- A breeder rules on a report only if they saw the plot's reports as they then stood. To dismiss, write off or restore, they have to have seen its flags and write-offs too.

Withdrawals and moves:
- A report is withdrawn or moved only by the person who made it, and only while it counts and has no ruling. That binds breeders too.
- A contradicted report can't be withdrawn. It can be moved only if the others would still leave its plot in dispute.
- Both are final. The report never counts on that plot again, even by a breeder's choice.
- A report moves only to another plot of its trial, which takes it just as it would that person's check-in for that day. It then counts there, with its scout, day, stage and note unchanged. A refused move changes neither plot.

Lost plots:
- A flag changes no span, walk or verdict. A plot has one open flag at most.
- A lost plot never has a "Flowering" report that counts, so a plot that has one, as in any dispute, can't be written off.
- A lost plot is on no walk. It takes no check-in, withdrawal, ruling, flag or second write-off, and no report is moved to it or from it.
- Writing off or restoring a plot never changes a report, so a restored plot's reports count just as before.
- The day of loss is never in the future. Once scouting has started, no plot is written off from a day before its first.
- Several plots are written off all together, or not at all.
- Accepting the suggested day for several plots never gives a verdict that writing off each alone, on its own suggested day, would hold back.

Spans and the walk:
- A plot's span runs from the last visit without flowers to the first with them. "Close" is a visit without flowers.
- A plot is on today's walk if waiting for the next walk could make its span wider than the limit.
- No earlier visit, entered or moved in, takes a checked plot off that day's walk.

Disputes:
- Two reports contradict each other if one saw flowers, and the other saw none on that day or a later one. So "Close" and "Flowering" on one day are a dispute, even from the same scout.
- Both are kept, and the plot is left out of comparisons. Only a breeder's ruling ends a dispute.

Comparisons:
- Names that match, by the rule that README.md gives, are one variety on every screen and in every verdict.
- One variety is called earlier only when all its plots' spans end before any of the other's begin. Spans that only share a day give no verdict.
- A lost plot is left out of "all its plots", and never stops its variety from being later.
- No variety is called earlier than another if one of its lost plots was seen alive, without flowers, on or after the day that the other's first compared span begins. A plot was seen alive at each visit that counts from before its day of loss.
- A variety whose plots are all lost or in dispute is neither earlier nor later than any other. It's "not compared", where one whose spans settle nothing is "can't tell".

## Other rules that a user would notice
Spans and days:
- A span's width is the days between its two visits, and may equal the limit. With a limit of 3, a plot without flowers on Monday is due on Thursday, and overdue from Friday.
- The limit is 1 to 30 days. Changing it changes the walk, and which spans are too wide, at once.
- A span that's too wide is still compared. A plot that was in flower at its first visit is too wide.
- A span is open on a side that has had no visit. So a plot that hasn't flowered stops its variety from being earlier, and one that was never seen without flowers stops it from being later.
- "Today" is the day in the trial's time zone. A tap on the walk is dated by the server, and a plot's own form takes earlier days too. It suggests the day on which the stage was chosen, even if it's sent later.
- A trial's forms say when its time zone will be fixed. Once it is, Settings shows the zone and why, and doesn't offer to change it. A save from an older screen that would change it is refused whole, and the form then puts the zone back and keeps the rest, so a second Save goes through.

The walk:
- There's no walk before scouting starts, or in a closed trial. Otherwise a plot that nobody has visited is due for a first look, and one that never flowers keeps coming due until it's written off.
- A plot in dispute keeps coming due until someone reports flowers after its last visit without them.
- "Close" doesn't make a plot due sooner, but a scout can add the close plots to their walk.
- The walk assumes that the next one is tomorrow. A scout can choose a longer break, up to the limit or a week, and keeps it if the limit is then lowered. A trial's card in the list always counts for tomorrow.
- "Next walk", "Add close plots" and "From the far end" are kept for each person and trial, in that browser, until the field's day ends. They outlast other screens, a reload and a sign-out, and aren't in the address. A later day starts afresh, even in a tab that was left open.
- The walk goes up one row and back down the next that has a stop.
- A plot that's on the walk when it's checked stays for the rest of the day, while any of the day's check-ins counts. Checking another doesn't add it. A write-off, a ruling or a new limit may still take it off, and so may withdrawing or moving away the earlier report that put it there.
- A plot with a report that's dated tomorrow, as an earlier release could leave it, counts as checked today.

Reports and disputes:
- Scouts can read a breeder's check-in note, even once it's withdrawn. So one that names the variety gives it away.
- A saved report still counts if the start of scouting is put after it. It's offered "Wrong plot?", though the move is refused. That button isn't offered on a lost plot, in a closed trial, or on a report that a dispute depends on.
- A plot's check-in form and a move ask before they contradict a report. A tap on the walk never asks.
- A moved report is marked only with the plot that it last came from. Cancel closes the dialog, but doesn't recall a move that's been sent.
- Choosing a report sets aside those that contradict it. A breeder can also set aside a report that nothing contradicts, or choose one that was set aside. To reject both sides of a dispute, they choose one and then set it aside. A new contradiction starts a new dispute.
- Disputes has one card for the reports whose choice would set aside the same others. Its button chooses the one that's nearest to flowering: the last without flowers, or the first with them. A plot's page can choose any of them.

Flags and write-offs:
- The reason for a flag or a write-off is 1 to 300 characters, and not blank. Everyone can read a flag's, even if a breeder wrote it.
- A plot can be flagged before scouting starts, or once it has flowered. A flag doesn't hold up a choice between reports that's being made at the time.
- Writing a plot off closes its flag, and restoring the plot doesn't reopen that.
- For one plot, the write-off form suggests the day of its open flag, or else today. If scouting has started since that flag, it suggests the first day of scouting. For several, it suggests the latest of their own days. The breeder can enter an earlier one.
- Several plots are written off by ticking them in the table of plots, or in the list of flags. If one changes after it's ticked, the write-off is refused, with its number, until the breeder says that they've read it again.
- A new search or filter clears every tick, even on a plot that's still listed. A change that takes a ticked plot out of the filter drops just that tick.
- In the table of plots and its download, a lost plot's "Last without flowers" is its last visit alive. The chart marks that day.
- A variety's findings name every lost plot in the trial, since they cover every other variety. They say which lost plots are all that hold a verdict back, whichever of the two varieties is picked.

Trials and their plots:
- A field has up to 50 rows of 40 plots. A plan that overlaps an existing plot adds nothing.
- A plan's cells are split at tabs if it has any, and otherwise at commas, so a single column of names with commas needs quotes. A cell in quotes is one plot, and a quote that's left open is refused.
- The varieties, the table of plots and its download spell a variety as its first plot does. A screen that names a plot on its own, or lists flags or disputes, spells it as it was typed for that plot.
- A trial can be closed, and reopened. In a closed one, a breeder can still rule on reports, dismiss flags, and write off or restore plots.
- The sample trial is offered while there are no trials. It comes with reports by three made-up scouts, so it can be closed, but not deleted. Two breeders who load it at the same moment get one each.
