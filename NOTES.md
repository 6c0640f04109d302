# Notes

## Open questions for the owner
There are none.

## Rules that must always hold
Who may see and do what:
- Only people who were invited can see anything. They all see every trial.
- A **scout** sees the walk, the plots and everyone's reports, checks in on plots, flags them as lost, and can withdraw or move a report of their own.
- Scouts score blind. They can't find out which variety grows in a plot, how the varieties compare, or the reason for a write-off.
- A **breeder** can do all that a scout can. Only a breeder sets up a trial, its limit and its plots, chooses between reports, dismisses a flag, and writes off or restores a plot. Breeders invite scouts.
- An **admin** is a breeder who also gives out roles.

Reports:
- No report is ever rewritten or deleted. One that's withdrawn, moved or set aside stays in the plot's history, and stops counting.
- Nobody reports or rules in another person's name, or withdraws or moves another person's report. That binds breeders too. A withdrawal is final.
- No report is taken for a day in the future or before scouting starts, and a closed trial takes none.
- One person makes at most 500 reports on one plot, including any that no longer count.

Moves:
- Just after a move, the report counts on the right plot and not on the first, with its scout, day, stage and note unchanged.
- The first plot keeps it in its history, where it never counts again, even by a breeder's choice.
- Only a report that counts and has no ruling is moved, and only to another plot of its trial. That plot takes it just as it would that person's check-in for that day.
- A refused move changes neither plot.

Lost plots:
- A flag changes no span, walk or verdict. A plot has one open flag at most, and a closed trial takes none.
- A lost plot never has a "Flowering" report that counts.
- Writing off or restoring a plot never changes a report, so a restored plot's reports count just as before.
- A lost plot takes no check-in, withdrawal, ruling, flag or second write-off, and no report is moved to it or from it.
- The day of loss is never in the future. Once scouting has started, no plot is written off from a day before its first. Write-offs that are already saved keep their days.
- Several plots are written off all together, or not at all.
- Accepting the suggested day for several plots never gives a verdict that writing off each alone, on its own suggested day, would hold back.
- No flag is dismissed, and no plot is written off or restored, unless the breeder saw its reports, flags and write-offs as they then stood.
- Each of those steps stays in the plot's history, with who took it and when. A plot that has one is never deleted, and nor is its trial.

Time zones:
- Once a trial has a report, a flag or a write-off, its time zone never changes, whoever asks and by whatever means. One that's withdrawn, set aside, dismissed or undone fixes it too. This binds admins, closed trials and the sample.

Spans and the walk:
- A plot's span runs from the last visit without flowers to the first with them. "Close" is a visit without flowers.
- A plot is on today's walk if waiting for the next walk could make its span wider than the limit. A lost plot never is.
- No earlier visit, entered or moved in, takes a checked plot off that day's walk.

Disputes:
- Two reports contradict each other if one saw flowers, and the other saw none on that day or a later one. So "close" and "flowering" on one day are a dispute.
- Both are kept, and the plot is left out of comparisons until a breeder chooses. Nothing that a scout does can end a dispute, and nor can a breeder's own withdrawal or move.
- No report is upheld or set aside unless the breeder saw the plot's reports as they then stood.

Comparisons:
- Names that match, by the rule that README.md gives, are one variety on every screen and in every verdict. That goes for saved trials too.
- One variety is called earlier only when all its plots' spans end before any of the other's begin. Spans that only share a day give no verdict.
- A lost plot is left out of "all its plots", and never stops its variety from being later.
- No variety is called earlier than another if one of its lost plots was seen alive, without flowers, on or after the day that the other's first compared span begins. A plot was seen alive at each visit that counts from before its day of loss.
- A variety whose plots are all lost or in dispute is neither earlier nor later than any other. It's "not compared", where one whose spans settle nothing is "can't tell".

## Other rules that a user would notice
- A span's width is the days between its two visits, and may equal the limit. With a limit of 3, a plot without flowers on Monday is due on Thursday, and overdue from Friday.
- The limit is 1 to 30 days. Changing it changes the walk, and which spans are too wide, at once.
- A span that's too wide is still compared. A plot that was in flower at its first visit is too wide.
- A span is open on a side that has had no visit. So a plot that hasn't flowered stops its variety from being earlier, and one that was never seen without flowers stops it from being later.
- "Today" is the day in the trial's time zone. A tap on the walk is dated by the server, and a plot's own form takes earlier days too. It suggests the day on which the stage was chosen, even if it's sent later.
- A save that would change a fixed time zone is refused whole. If that's from a screen that was opened before the first report, the form then puts the zone back and keeps the rest, so a second Save goes through.
- Until the first report, flag or write-off, a trial's forms say that the zone will be fixed then. Afterwards, Settings shows the zone and why it's fixed, and doesn't offer to change it.
- A trial that an earlier release moved keeps the zone that it has now, and its reports keep their days. A plot with a report that's dated tomorrow counts as checked today.
- There's no walk before scouting starts. From then on, a plot that nobody has visited is due for a first look. Reports that are already saved still count if the start is put after them.
- "Close" doesn't make a plot due sooner, but a scout can add the close plots to their walk.
- The walk assumes that the next one is tomorrow. A scout can choose a longer break, up to the limit or a week. A trial's card in the list always counts for tomorrow.
- "Next walk", "Add close plots" and "From the far end" are kept for each person and trial, in that browser, until the field's day ends. They outlast other screens, a reload and a sign-out, and aren't in the address. A later day starts afresh, even in a tab that was left open.
- The walk goes up one row and back down the next that has a stop.
- A plot that's on the walk when it's checked stays for the rest of the day, while any of the day's check-ins counts. Checking another doesn't add it. A write-off, a ruling or a new limit may still take it off, and so may withdrawing or moving away the earlier report that put it there.
- A plot that dies or never flowers stays on the walk until it's written off or the trial is closed.
- A plot in dispute keeps coming due until someone reports flowers after its last visit without them.
- A scout's own reports can contradict each other, and that's a dispute like any other.
- Nobody can withdraw a report that's contradicted, that a breeder has ruled on, or that's in a closed trial. That goes for a breeder's own reports too.
- A contradicted report can be moved if the others would still leave its plot in dispute. "Wrong plot?" isn't offered where every move would be refused: on a lost plot, in a closed trial, or on a report that a dispute depends on.
- A report from before the first day of scouting can't be moved. It's still offered "Wrong plot?", and the move is refused.
- Cancel doesn't recall a move that's been sent. The dialog closes, and the report may still be moved.
- A move that contradicts a report on the right plot is asked about first. A moved report is marked only with the plot that it last came from, and counts towards its scout's 500 on both plots.
- Choosing a report sets aside those that contradict it. A breeder can also set aside a report that nothing contradicts, or choose one that was set aside. To reject both sides of a dispute, they choose one and then set it aside. A new contradiction starts a new dispute.
- Disputes has one card for the reports whose choice would set aside the same others. Its button chooses the one that's nearest to flowering: the last without flowers, or the first with them. A plot's page can choose any of them.
- Scouts can read a breeder's check-in note, even once it's withdrawn. So one that names the variety gives it away.
- The reason for a flag or a write-off is 1 to 300 characters, and not blank. Everyone can read a flag's, even if a breeder wrote it.
- A plot can be flagged before scouting starts, or once it has flowered. A flag doesn't hold up a choice between reports that's being made at the time.
- Writing a plot off closes its flag, and restoring the plot doesn't reopen that.
- For one plot, the write-off form suggests the day of its open flag, or else today. If scouting has started since that flag, it suggests the first day of scouting. For several, it suggests the latest of their own days. The breeder can enter an earlier one.
- A plot with a "Flowering" report that counts can't be written off, so neither can one in dispute. Dismissing, writing off and restoring work in a closed trial too.
- Several plots are written off by ticking them in the table of plots, or in the list of flags. If one changes after it's ticked, the write-off is refused, with its number, until the breeder says that they've read it again.
- A search or a filter drops the ticks that it hides, and so does a change that takes a ticked plot out of the filter.
- In the table of plots and its download, a lost plot's "Last without flowers" is its last visit alive. The chart marks that day.
- A variety's findings name every lost plot in the trial, since they cover every other variety. They say which lost plots are all that hold a verdict back, whichever of the two varieties is picked.
- A field has up to 50 rows of 40 plots. Plot 203 is the third in row 2. A plan that overlaps an existing plot adds nothing.
- A plan's cells are split at tabs if it has any, and otherwise at commas, so a single column of names with commas needs quotes. A cell in quotes is one plot, and a quote that's left open is refused.
- The varieties, the table of plots and its download spell a variety as its first plot does. A screen that names a plot on its own, or lists flags or disputes, spells it as it was typed for that plot.
- A plot or a trial can be deleted only until its first report, flag or write-off. After that a trial can be closed, and reopened. Disputes can still be settled in a closed one.
- The sample trial is offered while there are no trials. Its first reports are by three made-up scouts, and like any others they're never deleted. So it can be closed, but not deleted. Two breeders who load it at the same moment get one each.
