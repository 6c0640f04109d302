# Reviews

## 2027-01-09, of 1a3cfd2

Two bugs, both about variety names. I found none in moves, spans, the walk, disputes or write-offs.

### What I tried
- In scenes: moves with odd numbers, cancelled, raced and on a poor signal; two plots swapped; taps with no signal; a check-in left overnight and then reloaded; lost replies and a second Save; ticked plots that change, vanish or are laid out again; inviting an address that's taken; a demoted breeder's open tab; odd plans, names and dates; the download; random clicks; and the walk and a plot's page at a phone's size.
- On the built server: a stranger, a call from another site, a repeated move, four moves of one report at once, a kill and a restart, and a journal that's cut short, on which it refuses to start. In Chromium: double taps on the walk, and the Varieties screen of three fields of 2,000 plots with 500 lost, each of which opened in under a second.

### Bugs
1. **A Turkish name in capitals becomes a second variety, which gives a false "definitely earlier".**
   - Input: lay out `Kızıltan 91, Bingo, KIZILTAN 91`. Give 101 a span of February 16 to 18, 102 one of 20 to 22, and 103 one of 24 to 26.
   - Right answer: two varieties that can't be told apart. NOTES.md says that names are one variety if they differ only in case, and SPEC.md that all of a variety's plots have to be earlier. That's the answer if 103 is `kızıltan 91`.
   - What it did: it lists three varieties, and says that Kızıltan 91 is "Definitely earlier than Bingo and KIZILTAN 91".
2. **The download doesn't mark a variety that reads as a date with a month's name.**
   - Input: lay out `MAR-12`, `12-Mar`, `Dec-1`, `SEPT2`, `Oct 24` and `3-4`, and press Download under Plots.
   - Right answer: each has a ' before it. NOTES.md promises that for a variety that a spreadsheet would take for a date, and Excel is known to turn such codes into dates.
   - What it did: only `3-4` has one. The others are bare, as in `101,MAR-12,Not visited,,,,`. I read the file's text, and had no spreadsheet to open it in.

### For the owner to decide
I saw each of these. An owner could fairly want them as they are, so I don't count them as bugs.
1. **Should plots that are written off together share the earliest flag's day?** It's what you asked for, but accepting it can free a verdict. Lay out `Avola, Avola, Bingo, Cleo`, with 101 pinned to February 16 to 18. Flag 104 on March 1, report "Close" on 102 and 103 on March 3, and flag 102 on March 5. Written off alone, 102 is suggested March 5, and holds Avola back. Ticked with 104 it's suggested March 1, and Avola is "Definitely earlier than Bingo". The dialog shows 102's visit of March 3, but doesn't say that it will stop counting as a visit alive.
2. **May a scout's move end a dispute?** This is the first open question in NOTES.md, and it stops two likely slips from being put right.
   - Ann swaps two plots, with "Not yet" on 101 and "Flowering" on 102 on one day. Her first move puts a plot in dispute, and the second is then refused. She can't move the first back, or withdraw either report.
   - Ann's "Flowering" on 102 was meant for 101, and Bo later finds no flowers on 102. Her report then has no "Wrong plot?" button, and the page doesn't say why.
3. **Should names that only look alike be one variety?** `Hunter's Gold` and `Hunter’s Gold` are two, with the same false verdict as in bug 1. Phones and word processors often type the second apostrophe. `CF-41` with a non-breaking hyphen is a separate name too.
4. **Should a tap on the walk ask before it starts a dispute?** It never does. If Bo reports "Flowering" while Ann has no signal, her "Not yet" that day is saved with no question, and she can't undo it. A move isn't asked about either if the other report arrives while the move is on its way.
5. **Should Cancel be offered once a move has been sent?** Press "Move it" on a signal that loses the request, and then Cancel. The dialog closes, but the page keeps trying, and the report is moved with no message.
6. **Should ticks outlast a search?** Under Plots, search for 101 and tick it, and then do the same for 203. Only 203 is left to write off. A ticked plot that changes, and so leaves the filter, is dropped too, where NOTES.md has the write-off refused. The dialog does list just what it will write off.
