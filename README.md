# Caught in Flower

A walking board for seed trials. Scouts get today's walk, which has the plots whose flowering spans are about to grow too wide, and check in on each with one tap. Someone who stood at the wrong plot can move their report to the right one, from the plot's page. The breeder pastes in the field plan, sets the limit, chooses between reports that contradict each other, and sees which varieties are definitely earlier. Anyone can flag a plot that has drowned or been eaten, and the breeder can write it off, alone on its page or with others by ticking them under Plots or Flags. Scouts never see the varieties. NOTES.md has the rules.

    ADMIN_EMAIL=you@example.com ADMIN_PASSWORD=a-long-password \
      SMTP=log SITE_URL=http://127.0.0.1:8081 stet run --watch

Open http://127.0.0.1:8081, sign in with those, and load the sample trial. Invite the others from People. Until mail is set up, their links are printed in the log. Any admin can demote or disable another. `stet test` runs the tests, which need Chromium and Node 22.15 or later.

Check a trial's time zone before anyone reports. The first report, flag or write-off fixes it for good, even if it's later undone, since days that were counted in different zones can't be compared. Not even an admin can change it then.

Check the count of varieties under a pasted plan too. Two names are one variety if they differ only in case, in invisible characters, in the kind or amount of space around their words, or within one of these sets:
- the letters i, I, ı and İ
- the apostrophes ', ’, ‘ and ʼ
- the hyphens and dashes U+002D, U+2010 to U+2015, and U+2212

Any other difference makes two varieties, each with verdicts of its own. So `CF-41` isn't `CF 41`, and `Élan` isn't `Elan`.

In the download under Plots, a variety has a ' before it if a spreadsheet would take it for a formula or a number, or for a date that's all digits, such as `3-4`. So does one that has a digit from 0 to 9, and whose only letters are an English month's name, its first three letters or "Sept", in any case, such as `MAR-12` or `SEPT2`. No other name is marked, so a spreadsheet in another language may still take `Okt 24` for a date.

## What's proved
A report *counts* unless it has been withdrawn, moved or set aside. A breeder *rules* on one by choosing it or setting it aside. A plot is *lost* while it's written off.

### The rules, for any reports
These are about the functions in share/, src/history.stet, site/src/route.stet and site/src/day_of_loss.stet.

Spans:
- A span runs from the last visit without flowers to the first with them. A plot is in dispute, and has no span, exactly when two reports that count contradict each other.
- A plot's status is "Lost" exactly when it's written off. Otherwise it follows from its visits and the limit.

Verdicts, for which a plot is *compared* unless it's lost or in dispute:
- A variety is earlier than another exactly when both have a compared plot, all its compared spans end before any of the other's begin, and no lost plot holds it back.
- A lost plot holds its variety back if it was seen without flowers before its day of loss, and on or after the day that one of the other's compared spans begins. It never stops its variety from being later.
- If the reports are right, each compared plot of an earlier variety really did flower before each of the other's.
- A verdict is said to be held back exactly when the spans alone would give it, and it isn't given.
- One variety is later exactly when the other is earlier, and verdicts never go round in a circle.
- Two varieties are "not compared" exactly when one has only lost or disputed plots. Any other pair with no verdict is "can't tell".
- The day of loss that's suggested for several plots is the latest of those that each would be suggested alone. Writing them off from it gives no verdict that their own days would hold back.

The walk, for plots that aren't lost:
- Until it's checked, a plot goes by its visits before today. One that has none gets a first look.
- Any other unchecked plot is overdue exactly when flowers today would be too late for the limit. It's due exactly when they'd be in time today, but not at the next walk. That holds in a dispute too, and stops once flowers have been seen after the last visit without them.
- Just those three kinds of plot need a look, and only until they're checked.
- Checking a plot moves it neither on nor off the walk. That leaves out one that has a report dated tomorrow, as an earlier release could leave it.
- No visit that's entered for a checked plot, or moved to it, takes it off the walk. That holds for any break, with or without the close plots.
- A plot that needs no look today isn't overdue at the next walk, if the break is no longer than the limit.
- The walk lists each plot that needs a look once, and shows none of them as checked. Its count of what's left is those, and any unchecked close plots that the scout added.
- The walk goes up one row, and back down the next that has a stop.

A plot's history:
- Filing, withdrawing, moving or setting aside a report leaves every other report as it was.
- Once a breeder chooses a report, it counts. Those that counted and contradicted it are set aside, and the rest are as they were.
- Flagging, dismissing, writing off and restoring each add one step to the history, and change no report. A write-off makes the plot lost from the day that was given, and closes its flag.

### What the server answers, for any saved data
- The walking board and the list of plots have each of the trial's plots once. Each is judged by its own reports and write-off, the trial's limit and the field's day.
- A lost plot is on no walk, and a trial that's closed or hasn't started has none.
- A trial's card has the field's day and time zone, and says whether the trial has had a report, flag or write-off. It counts the open flags, and the plots that need a look.
- A plot's record has its span, its status and every report, with that report's day and stage, and whether it was withdrawn, moved or ruled on.
- A breeder always gets a trial's varieties. Each has all the plots whose names match its own, and no others. Which names match is only tested, and every verdict depends on it.
- A variety's "Earlier than" count is the number of listed varieties that it's earlier than.
- A breeder's list of disputes has just the plots in dispute, and offers each contradicted report with its own day and stage. Their list of flags has just the plots that are flagged or lost.
- Changing what grows in a plot changes no reply or refusal that a scout gets from the ten queries that read a trial. They're listed by hand in src/blind_scoring.stet.
- Only one function can read what grows in a plot, and only one why a plot was written off. Both give a scout nothing.

### What the server accepts
Each of these is accepted exactly when its line says, and changes no plot but those that it names. A breeder's decision is *up to date* if it has the plot's present revision, which stands for its reports. One about a flag or a loss needs the plot's present version, which stands for its flags and write-offs too.
- **A check-in:** the trial is open, the plot exists and isn't lost, the day is from the start of scouting to today, and the sender has fewer than 500 reports there. It's saved with the day, stage and note that were sent, and changes no other report, even if a breeder sends it.
- **A withdrawal:** the report is the sender's, counts, has no ruling and isn't contradicted. Its plot isn't lost, and the trial is open.
- **A move:** the report is the sender's, counts and has no ruling. Its plot isn't lost, and taking it away ends no dispute. It goes to another plot of the trial, which would accept the sender's check-in for that day.
  - It then counts there, with the same scout, day, stage and note, and no longer on the first plot. Each copy has the other plot's number.
  - No other report changes, and a refused move changes no plot.
- **A ruling:** it's a breeder's and up to date, the report isn't withdrawn or moved, and its plot isn't lost.
- **A flag:** the trial is open, and the plot exists, isn't lost and has no open flag.
- **Dismissing a flag, or restoring a plot:** it's a breeder's and up to date, and the plot has an open flag, or is lost.
- **A write-off:** it's a breeder's and up to date, for one or more different plots. None is lost, or has a "Flowering" report that counts. The day has come and, once scouting has started, isn't before its first. Each plot is then written off with the day and reason that were sent.

### What no change can break
These are proved for every change that the server can make (src/state.stet), and are also checked at each save.
- Only a breeder sets up or edits a trial, adds or removes its plots, or says what grows in them.
- Once a trial has a report, a flag or a write-off, even one that no longer counts, its time zone never changes.
- No report is rewritten or deleted.
- A new report has no ruling, and is in an open trial, on a day from the start of scouting to today. It's in its sender's name, except that a trial may be created with the sample's made-up scouts.
- No report is added to a plot that takes its scout past 500 there.
- Nobody, breeders included, withdraws another person's report, or one that's contradicted, ruled on or in a closed trial. A withdrawal is final.
- Nobody, breeders included, moves another person's report, or one that's withdrawn or ruled on. A move never ends a dispute.
- A moved report reaches the other plot in the same change, with the same scout, day, stage and note. The copy on the first plot never counts again.
- Only a breeder rules on a report, and only in their own name. A ruling can be replaced, but not wiped.
- All that a scout can do to a saved report is withdraw or move their own, and that never ends a dispute.
- A plot's revision goes up with each change to its reports, and never goes back.
- A lost plot has no "Flowering" report that counts, and its reports don't change.
- Only a breeder dismisses a flag, or writes off or restores a plot.
- Those steps, and flags, are in their sender's name, are dated today, and change none of the plot's reports. They're never rewritten or deleted, and nor is their plot.
- A plot isn't flagged while it's flagged or lost, or in a closed trial.
- A plot isn't written off while it's lost, or from a day in the future. Once scouting has started, it isn't written off from before its first day.

Code that's added later can't skip the test that a decision is up to date (src/history.stet and src/main.stet). Only two methods of a plot's history can rule, only three can dismiss, write off or restore, and each makes that test. Other files can't write a ruling or a step themselves, or pass off the present revision as seen with `Seen.of`.

### Where the proofs stop
- They take the library's word for the store, for who is signed in, and for the day in a time zone.
- They take the breeder's word for a day of loss. Visits from that day on hold no verdict back, so entering a day that's too early can free one.
- They say nothing of a call that panics, of how long a reply takes, or of what a screen draws.
- A plot's record and a dispute come with the revision that they were read at, but that the page sends it back is only tested. New code could use one plot's revision or version for another, or forge one, as by decoding it from JSON. A function in src/history.stet that isn't a method could also write a ruling or a step itself.
- The rules for every change are about this build's, and not about rows that another release saved.

## What's only checked at each save
That every plot has a trial and a variety, and that only a breeder sets someone else's name.

## What's only tested
src/season.tests plays random seasons, in which two scouts and two breeders report, withdraw, move reports, choose and change the settings, including the time zone, and the server restarts. In half of them they also flag, dismiss, write off and restore. After each step it compares the walk, the disputes and the varieties with a plain model, src/plain_trial.tests. src/season_page.tests does the same for those three screens, each evening of three seasons. These rest on that, or on examples:
- All that the page shows or downloads, including that it hands the proved functions the right plots, and sends the revision or version that the breeder saw.
- That a scout's choices for the walk last for the field's day, and are nobody else's. src/walk_choices.tests draws the ways of leaving and coming back.
- The scout, note and marks that each report is shown with, and which reports are offered "Wrong plot?".
- The question before contradicting a report. Only a plot's check-in form and the move dialog ask it, from the reports that they last read. A tap on the walk never asks.
- That undoing one of a plot's check-ins leaves it on the walk while another counts.
- Each stop's last report, a trial's counts of plots by status, the preview of each choice, and which choices share a card.
- Which names are one variety, the order of the varieties, that each is listed once, and which lost plots are named as holding a verdict back.
- That the field's day changes at its own midnight, the day that the check-in form suggests, and the day of loss that's suggested for one plot.
- The wording of each refusal, who and when a plot's history shows for each step, and that a refused write-off of several plots saves none of them.
- Reading a field plan, that a breeder is shown the variety which a plot was given, and that a valid change to a trial, its plots or its people is accepted.
- That a report or a move is saved once through lost replies and crashes, and that reports, withdrawals, moves, choices, flags, write-offs and changes of time zone which race each other end well.
- That each call refuses those whom it isn't for, and that no mutation gives away a variety or the reason for a write-off.

test/largest_trial.mjs gives the built server the largest field, with 2,000 varieties, 20,000 reports and 500 disputes. It checks each list's answers, tries to change its time zone, and uses the walk, varieties, disputes, flags and plot screens in Chromium, where it moves a report and writes off 1,000 flagged plots. It also makes the largest dispute that one person can, moves all of it that may be moved, enters 499 earlier visits for a checked plot, and writes off a whole field at once. It prints how long each took, but only fails on time if something hangs.

## The code
Start at share/flowering.stet, walking.stet and comparing.stet, which are the rules as plain functions. src/state.stet has the saved data, src/access.stet says who may see and do what, and the other files in src/ export what the screens in site/src/ call.

The page uses Stet's look, data table, combobox, dialogs, menus, toasts, tooltips and icons. It leaves these:
- widgets/tabs, since a trial's sections are screens with their own addresses, and so are links.
- extra/zoomable, since the field map is a grid of links that should stay large enough to tap. It scrolls instead.
- extra/data_table for the span chart, whose rows are one drawing on a shared axis.
- widgets/combobox for the right plot's number in a move, since that's read off a stake and typed on a keypad, and a list would cover a phone's screen.
- uploads, since a field plan is pasted, and can then be corrected before it's sent.

A scout's choices for the walk are kept in their browser's storage, so the walk is fetched just after the rest of its screen. A scout needs a connection. A tap that can't be sent within 30 seconds says so, and the plot stays unchecked.

## Putting it online
Stet's pages are experimental, and `stet doc KNOWN.pages` lists their known bugs.

For a hosting service, run `stet release --verify --target x86_64-linux-gnu` and then `stet deploy docker`, which adds a Dockerfile and out/backup. Ship everything in out/, and give it these settings. `stet doc DEPLOY BACKUPS` has the rest.
- HOST=0.0.0.0 serves other machines, and PORT is 8080 by default. HOSTS lists the names that people call it by, separated by commas, such as notes.example.com or a router's nas.lan or nas.fritz.box. The server refuses any other, apart from an address or a local name such as localhost.
- STET_BEHIND_PROXY=https says that a proxy in front of it handles TLS. With no proxy, as on a local network, set it to `none`. Passwords and cookies then travel unencrypted.
- DATA is the folder that it saves in, which has to be on a disk that lasts. After the first start, set DATA_THERE=1, so that it won't start empty if that disk is missing. Back it up with `out/backup --from FOLDER --to NEW_FOLDER`, and never with cp.
- ADMIN_EMAIL and ADMIN_PASSWORD add an admin. Use an address that's yours, since its mail can reset the password. If no admin can sign in, a new address adds another.
- SMTP is the mail relay's HOST:PORT, and SMTP_LOGIN is user:password@HOST if it needs a login. MAIL_FROM is the sender's address, and SITE_URL is where a mail's links lead.

Data from any earlier release opens as it is. Back it up first if you may want to go back, since an earlier release won't start on it once this one has saved a plot.
