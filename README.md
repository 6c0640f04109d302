# Caught in Flower

A walking board for seed trials. Scouts get today's walk, which has the plots whose flowering spans are about to grow too wide, and check in on each with one tap. Someone who stood at the wrong plot can move their report to the right one, from the plot's page. The breeder pastes in the field plan, sets the limit, chooses between reports that contradict each other, and sees which varieties are definitely earlier. Anyone can flag a plot that has drowned or been eaten, and the breeder can write it off, alone on its page or with others by ticking them under Plots or Flags. Scouts never see the varieties. NOTES.md has the rules.

    ADMIN_EMAIL=you@example.com ADMIN_PASSWORD=a-long-password stet run --watch

Open http://127.0.0.1:8081, sign in with those, and load the sample trial. Invite the others from People. Until mail is set up, their links are printed in the log. Any admin can demote or disable another. `stet test` runs the tests, which need Chromium and Node 22.15 or later.

Check a trial's time zone before anyone reports. The first report, flag or write-off fixes it for good, even if it's later undone, since days that were counted in different zones can't be compared. Not even an admin can change it then.

## What's proved
For any visits, of the functions that decide (share/, src/history.stet and site/src/route.stet):
- A span runs from the last visit without flowers to the first with them. A plot has no span exactly when two reports that count contradict each other. Its status is "Lost" exactly when it's written off, and otherwise follows from its visits and the limit.
- A variety is earlier exactly when both have a plot that's neither lost nor in dispute, all such spans of one end before any of the other's begin, and its lost plots' last visits alive come before that too. Each of its compared plots then did flower first, if the reports are right.
- No variety is earlier if a lost plot of its was seen without flowers before its day of loss, and on or after the day that a compared span of the other begins. A lost plot never stops its variety from being later.
- A verdict is held back by lost plots exactly when the spans would give it, and it isn't given. Which plots the screen then names is only tested.
- One variety is later exactly when the other is earlier, and verdicts never go round in a circle. Two are "not compared" exactly when one has only lost or disputed plots, and otherwise it's "can't tell".
- A plot that isn't lost is overdue exactly when flowers today would already be too late for the limit, and due when they'd be in time today but not at the next walk. That goes for a plot in dispute too, until flowers are seen after its last visit without them. One with no visit before today gets a first look.
- Each of those needs a look until it's checked, and no other plot does. Checking it doesn't move it off the walk. A plot that needs no look today isn't overdue at the next walk, if the break is no longer than the limit.
- The walk's list has each plot that needs a look exactly once, and shows none of them as checked. Its count of what's left is of just those, and of any close plots that the scout added and hasn't checked.
- The walking order loses and repeats no plot, and goes up one row and back down the next that has a stop.
- Filing, withdrawing, moving or setting aside a report leaves every other report as it was. After a breeder chooses one, it counts, those that counted and contradicted it are set aside, and the rest are as they were.
- Flagging, dismissing, writing off and restoring each add one step to the plot's history, and leave its reports as they were. A write-off makes the plot lost from the day that was given, and closes its flag.

For any saved data, of what the server answers:
- The board and the list of plots have each of the trial's plots once, judged by its own reports and write-off, the trial's limit and the field's day. A lost plot is on no walk, and a trial that's closed or hasn't started has none. Its card has the field's day and time zone, says whether it has had a report, flag or write-off, and counts its open flags and its plots that need a look.
- A breeder always gets a trial's varieties. Each is given all the plots that have its name, and no others, and its "Earlier than" count is of the listed varieties that it's earlier than.
- A breeder is shown just the plots that are in dispute, and offered each contradicted report with its own day and stage. A plot's own record has its span, its status and every report. Both come with the revision that they were read at.
- A breeder's list of flags has just the plots that have an open flag or are lost.
- A check-in is accepted exactly when the plot exists and isn't lost, the trial is open, the day is from the start of scouting to today, and its sender has fewer than 500 reports there. It's saved with the day, stage and note that were sent, and changes no other report, even if a breeder sends it.
- A withdrawal is accepted exactly when the report is the sender's, still stands as it was filed, isn't contradicted, and is on a plot that isn't lost, in an open trial.
- A choice or a setting aside is accepted exactly when a breeder sends it, for a report that isn't withdrawn or moved, on a plot that isn't lost, with the plot's present revision. None of these four calls changes another plot.
- A move is accepted exactly when the report is the sender's and still stands as it was filed, its plot isn't lost, taking it away ends no dispute, and it's to another plot of the trial that would accept their check-in for that day. It then counts on that plot, with the same scout, day, stage and note and the first plot's number, and no longer counts on the first, which has the other's number. No other report changes, and a refused move changes no plot.
- A flag is accepted exactly when the trial is open, and the plot exists, isn't lost and has no open flag. A dismissal or a restoring is accepted exactly when a breeder sends it, for a plot that has an open flag or is lost, with the plot's present version. A version stands for a plot's reports, flags and write-offs.
- A write-off is accepted exactly when a breeder sends it, for a day that has come and, once scouting has started, isn't before its first, with the present versions of one or more different plots, none of which is lost or has a "Flowering" report that counts. Each is then written off with the day and reason that were sent. None of these four calls changes another plot either.
- Changing what grows in a plot changes no reply or refusal that a scout gets from the ten queries that read a trial. They're listed by hand in src/blind_scoring.stet. Only two functions can open what's private. One reads what grows in a plot, the other why a plot was written off, and both give a scout nothing.

For every mutation (src/state.stet), and also checked at each save:
- Only a breeder changes a trial, its plots or its varieties.
- Once a trial has a report, a flag or a write-off, even one that no longer counts, its time zone never changes.
- No report is rewritten or deleted.
- A new report has no ruling, and is in an open trial, on a day from the start of scouting to today. It's in its sender's name, except that a trial may be created with the sample's made-up scouts.
- No report is added to a plot that takes its scout past 500 there.
- Nobody, breeders included, withdraws another person's report, or one that's contradicted, ruled on or in a closed trial. A withdrawal is final.
- Nobody, breeders included, moves another person's report, or one that's withdrawn or ruled on, and a move never ends a dispute. The change that strikes a report out as moved also files it on the other plot, with the same scout, day, stage and note. It never counts on the first again.
- Only a breeder rules on a report, and only in their own name. A ruling can be replaced, but not wiped.
- All that a scout can do to a saved report is withdraw or move their own, and that never ends a dispute.
- A plot's revision goes up with each change to its reports, and never goes back.
- A lost plot has no "Flowering" report that counts, and its reports don't change.
- Only a breeder dismisses a flag, or writes off or restores a plot. No change that does so, or that adds a flag, alters that plot's reports.
- Each of those steps is in its sender's name, is dated today, and is never rewritten or deleted, so its plot stays too. A plot isn't flagged while it's flagged or lost, or in a closed trial. It isn't written off while it's lost, from a day in the future, or, once scouting has started, from before its first day.

For every ruling or decision on a loss, including one by a mutation that's added later (src/history.stet and src/main.stet):
- No report is upheld or set aside unless the revision that the breeder sent is the plot's present one. Only two methods of a plot's history can rule, and each checks that. Code in other files can't write a saved report itself, or pass off the present revision as seen with `Seen.of`.
- The same goes for dismissing, writing off and restoring, which only three methods can do. Each checks the version that the breeder sent.

The proofs stop at these points:
- They take the library's word for the store, for who is signed in, and for the day in a time zone.
- They say nothing of a call that panics, of how long a reply takes, or of what a view draws.
- A revision or a version stands for what the breeder saw. Nothing stops new code from using one plot's for another, or forging one, as by decoding it from JSON. Nor is a function in src/history.stet stopped from writing a ruling or a step itself, unless it's a method.
- The rules for every mutation are about this build's changes, and not about rows that another release saved.

## What's only checked at each save
That every plot has a trial and a variety, and that only a breeder sets someone else's name.

## What's only tested
src/season.tests plays random seasons, in which two scouts and two breeders report, withdraw, move reports, choose and change the settings, including the time zone, and the server restarts. In half of them they also flag, dismiss, write off and restore. After each step it compares the walk, the disputes and the varieties with a plain model, src/plain_trial.tests. src/season_page.tests does the same for those three screens, each evening of three seasons. These rest on that, or on examples:
- All that the page shows or downloads, including that it hands the proved functions the right plots, and sends the revision or version that the breeder saw.
- Which reports are offered "Wrong plot?", the marks on a moved report, and the question before a check-in or a move that contradicts a report. Only the page asks that, from the reports that it has just read.
- Each stop's last report, the preview of each choice and which choices share a card, which names are one variety, the order of the varieties, and that each is listed once.
- That the field's day changes at its own midnight, and the days that the forms suggest.
- The wording of each refusal, who and when a plot's history shows for each step, and that a refused write-off of several plots saves none of them.
- Reading a field plan, that a breeder is shown the variety which a plot was given, and that a valid change to a trial, its plots or its people is accepted.
- That a report or a move is saved once through lost replies and crashes, and that reports, withdrawals, moves, choices, flags, write-offs and changes of time zone which race each other end well.
- That each call refuses those whom it isn't for, and that no mutation gives away a variety or the reason for a write-off.

test/largest_trial.mjs gives the built server the largest field, with 2,000 varieties, 20,000 reports and 500 disputes. It checks each list's answers, tries to change its time zone, and uses the walk, varieties, disputes, flags and plot screens in Chromium, where it moves a report and writes off 1,000 flagged plots. It also makes the largest dispute that one person can, moves all of it that may be moved, and writes off a whole field at once. It prints how long each took, but only fails on time if something hangs.

## The code
Start at share/flowering.stet, walking.stet and comparing.stet, which are the rules as plain functions. src/state.stet has the saved data, src/access.stet says who may see and do what, and the other files in src/ export what the screens in site/src/ call.

The page uses Stet's look, data table, combobox, dialogs, menus, toasts, tooltips and icons. It leaves these:
- widgets/tabs, since a trial's sections are screens with their own addresses, and so are links.
- extra/zoomable, since the field map is a grid of links that should stay large enough to tap. It scrolls instead.
- extra/data_table for the span chart, whose rows are one drawing on a shared axis.
- widgets/combobox for the right plot's number in a move, since that's read off a stake and typed on a keypad, and a list would cover a phone's screen.
- uploads, since a field plan is pasted, and can then be corrected before it's sent.

A scout needs a connection. A tap that can't be sent within 30 seconds says so, and the plot stays unchecked.

## Putting it online
Stet's pages are experimental, and `stet doc KNOWN.pages` lists their known bugs.

For a hosting service, run `stet release --verify --target x86_64-linux-gnu` and then `stet deploy docker`, which adds a Dockerfile and out/backup. Ship everything in out/, and give it these settings. `stet doc DEPLOY BACKUPS` has the rest.
- HOST=0.0.0.0 serves other machines, and PORT is 8080 by default. HOSTS lists the names that people call it by, separated by commas, such as notes.example.com or a router's nas.lan or nas.fritz.box. The server refuses any other, apart from an address or a local name such as localhost.
- STET_BEHIND_PROXY=https says that a proxy in front of it handles TLS. With no proxy, as on a local network, set it to `none`. Passwords and cookies then travel unencrypted.
- DATA is the folder that it saves in, which has to be on a disk that lasts. After the first start, set DATA_THERE=1, so that it won't start empty if that disk is missing. Back it up with `out/backup --from FOLDER --to NEW_FOLDER`, and never with cp.
- ADMIN_EMAIL and ADMIN_PASSWORD add an admin. Use an address that's yours, since its mail can reset the password. If no admin can sign in, a new address adds another.
- SMTP is the mail relay's HOST:PORT, and SMTP_LOGIN is user:password@HOST if it needs a login. MAIL_FROM is the sender's address, and SITE_URL is where a mail's links lead.

Data from before flags, write-offs or moves opens as it is. Back it up first if you may want to go back, since an earlier release won't start on it once this one has saved a plot.
