# Reviews

The owner has since settled every question below, and NOTES.md has the rules as they stand. Of the bugs, only the invitation's link under `--watch` is left in the code, and README.md's command avoids it.

## 2027-01-09, of 1a3cfd2

Two bugs, both about variety names. I found none in moves, spans, the walk, disputes or write-offs.

### What I tried
- In scenes: moves with odd numbers, cancelled, raced and on a poor signal; two plots swapped; taps with no signal; a check-in left overnight and then reloaded; lost replies and a second Save; ticked plots that change, vanish or are laid out again; inviting an address that's taken; a demoted breeder's open tab; odd plans, names and dates; the download; random clicks; and the walk and a plot's page at a phone's size.
- On the built server: a stranger, a call from another site, a repeated move, four moves of one report at once, a kill and a restart, and a journal that's cut short, on which it refuses to start. In Chromium: double taps on the walk, and the Varieties screen of three fields of 2,000 plots with 500 lost, each of which opened in under a second.

### Bugs
1. **A Turkish name in capitals becomes a second variety, which gives a false "definitely earlier".**
   - Input: lay out `Kızıltan 91, Bingo, KIZILTAN 91`. Give 101 a span of February 16 to 18, 102 one of 20 to 22, and 103 one of 24 to 26.
   - Right answer: two varieties that can't be told apart. NOTES.md says that names are one variety if they differ only in case, and SPEC.md that all of a variety's plots have to be earlier. That's the answer if 103 is `kızıltan 91`.
   - What it did: it lists three varieties, and says that Kızıltan 91 is "Definitely earlier than Bingo and KIZILTAN 91".
2. **The download doesn't mark a variety that reads as a date with a month's name.**
   - Input: lay out `MAR-12`, `12-Mar`, `Dec-1`, `SEPT2`, `Oct 24` and `3-4`, and press Download under Plots.
   - Right answer: each has a ' before it. NOTES.md promises that for a variety that a spreadsheet would take for a date, and Excel is known to turn such codes into dates.
   - What it did: only `3-4` has one. The others are bare, as in `101,MAR-12,Not visited,,,,`. I read the file's text, and had no spreadsheet to open it in.

### For the owner to decide
I saw each of these. An owner could fairly want them as they are, so I don't count them as bugs.
1. **Should plots that are written off together share the earliest flag's day?** It's what you asked for, but accepting it can free a verdict. Lay out `Avola, Avola, Bingo, Cleo`, with 101 pinned to February 16 to 18. Flag 104 on March 1, report "Close" on 102 and 103 on March 3, and flag 102 on March 5. Written off alone, 102 is suggested March 5, and holds Avola back. Ticked with 104 it's suggested March 1, and Avola is "Definitely earlier than Bingo". The dialog shows 102's visit of March 3, but doesn't say that it will stop counting as a visit alive.
2. **May a scout's move end a dispute?** This is the first open question in NOTES.md, and it stops two likely slips from being put right.
   - Ann swaps two plots, with "Not yet" on 101 and "Flowering" on 102 on one day. Her first move puts a plot in dispute, and the second is then refused. She can't move the first back, or withdraw either report.
   - Ann's "Flowering" on 102 was meant for 101, and Bo later finds no flowers on 102. Her report then has no "Wrong plot?" button, and the page doesn't say why.
3. **Should names that only look alike be one variety?** `Hunter's Gold` and `Hunter’s Gold` are two, with the same false verdict as in bug 1. Phones and word processors often type the second apostrophe. `CF-41` with a non-breaking hyphen is a separate name too.
4. **Should a tap on the walk ask before it starts a dispute?** It never does. If Bo reports "Flowering" while Ann has no signal, her "Not yet" that day is saved with no question, and she can't undo it. A move isn't asked about either if the other report arrives while the move is on its way.
5. **Should Cancel be offered once a move has been sent?** Press "Move it" on a signal that loses the request, and then Cancel. The dialog closes, but the page keeps trying, and the report is moved with no message.
6. **Should ticks outlast a search?** Under Plots, search for 101 and tick it, and then do the same for 203. Only 203 is left to write off. A ticked plot that changes, and so leaves the filter, is dropped too, where NOTES.md has the write-off refused. The dialog does list just what it will write off.

## 2027-01-09, second review, of c91e477

Two more bugs, both small. Neither loses data or gives a wrong span or verdict. The code hasn't changed since the review above, so its bugs and questions still stand.

### What I tried
All of it was on the running server, and the screens were in Chromium.
- Accounts: invitations that are repeated, withdrawn or disabled; two admins who demote or disable each other at once; a session that ends mid-walk; Back after signing out; a scout who replays a breeder's call; a mail relay that's down over a restart, or refuses one address; and README.md's first steps, from a clean checkout.
- Saved data: upgrades from before flags and from before moves, with old tabs left open; going back a release; a second server on one folder; and DATA_THERE with no data. I didn't try `out/backup` or the Dockerfile.
- Screens: double clicks on Choose, Dismiss, Close and People; half-typed forms after Back and a reload; leaving with a tap unsent; the table's sorting, search, filters and download with odd names; markup in names and notes; and ten screens at widths from 320 to 1,280.
- Days: every time zone on the list, browsers in five zones, and tabs left open over a real midnight.
- Size: 100 trials with 240,000 reports, whose list came in 26 ms; two varieties of 1,000 plots each; and a walk of 2,000 stops on a slowed browser and signal while someone else reports, where a tap showed in about 1.5 seconds.

### Bugs
1. **If the app is started as README.md says, an invitation's link opens a blank page.**
   - Input: in a clean checkout, run README.md's `stet run --watch` command and sign in on port 8081. Invite someone from People, and open the link that's printed in the log.
   - Right answer: the "Choose a password" form. README.md gives this as the way to add the others until mail is set up, and nobody can join without a link.
   - What it did: the link is to port 8080, where the page is still blank after 15 seconds, with no message. The same link works if its port is changed to 8081. Links work under `stet run` without `--watch`.
2. **A plot that was checked today leaves the walk when an earlier visit is entered for it.**
   - Input: with a limit of 3, lay out two rows of three. Give 102 and 103 "Not yet" yesterday, and the rest "Not yet" three days ago. Ann taps "Not yet" on 101 and 203, so her walk is 101, 203, 202, 201, with "2 of 4 checked". Bo then enters "Not yet" for yesterday on 101's page.
   - Right answer: her walk stays as it is. NOTES.md says that "a plot stays on it for the rest of the day once it's checked".
   - What it did: 101 vanishes with its Undo, and the count drops to "1 of 3 checked". It was its row's only stop, so the row that she's walking turns round too, to 201, 202, 203. Her tap still counts. The plot also vanishes if Bo moves yesterday's report from 102 to 101.

### For the owner to decide
I saw each of these, and don't count them as bugs.
1. **Should a scout's "Next walk" last for the day?** It can leave plots to go overdue. With a limit of 3, give 101 "Not yet" three days ago, and 102 and 103 "Not yet" yesterday. Choose "in 3 days", and all three are listed. Open 101, check in with a note, and press Walk. The choice is back at "tomorrow", and the screen says "Today's walk is done", though 102 and 103 will be overdue in three days. The browser's Back keeps the choice.
2. **Should a breeder be told that scouts read their notes?** On the page headed "Plot 101 · Avola", a breeder checks in with "Avola is in bud already". Every scout can read that for good, even once it's withdrawn, so the plot is no longer scored blind. A flag's reason says "Everyone can read this", and the two other forms on that page say that scouts can't. The note says nothing.
3. **Should correcting a variety be kept in the plot's history?** Lay out `Avola, Bingo, Avola`, with spans that follow one another, and close the trial. Correct 103 to Bingo, and "can't tell" becomes "Definitely earlier than Bingo". No screen shows that it was changed, by whom, or what it was.
4. **Should the walk keep its direction for the day?** Writing off the only stop in row 1 turns row 2 round while a scout is walking it, as in bug 2. That follows NOTES.md, but a scout who taps down the list could then report on the wrong plot.
5. **Should two people be allowed the same name?** A second "ann" can be invited, and no screen renames anyone. A dispute between the two shows "ann" on both sides.
6. **Should a report from before the start of scouting be movable?** If the start is put after a saved report's day, it still has "Wrong plot?", but the move is refused as "before the first day of scouting". NOTES.md says that moving the start doesn't affect saved reports, and also that a move has a check-in's refusals.
7. **Should the walk always give the last visit in days?** It says "1 week ago" for anything from 7 to 13 days, so with a limit of 10 a due plot and one that's three days overdue differ only in their badge.
