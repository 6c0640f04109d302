# Caught in Flower

Caught in Flower is a web app for seed trials that compare varieties by when they flower. Nobody can visit every plot every day, so it tells the scouts which plots can't wait, and tells the breeder which varieties are definitely earlier than others.

A scout *checks in* on a plot by reporting "Not yet", "Close" or "Flowering". The plot's *span* runs from its last visit without flowers to its first with them, and the breeder sets a *limit* on how many days wide that may be. Today's *walk* lists the plots whose spans are about to grow too wide. A variety gets the *verdict* "definitely earlier" only when all its plots' spans end before any of the other's begin.

If two reports contradict each other, their plot is *in dispute*, and is left out of comparisons until a breeder chooses. Anyone can flag a plot that has drowned or been eaten, and a breeder can then write it off as *lost*. Scouts never see the varieties. NOTES.md has the rest of the rules.

## Trying it
Start the app from this folder:

    ADMIN_EMAIL=you@example.com ADMIN_PASSWORD=a-long-password \
      SMTP=log SITE_URL=http://127.0.0.1:8081 stet run --watch

1. Open http://127.0.0.1:8081, and sign in with that address and password. You're an admin, who can do all that a breeder or a scout can.
2. Press **New trial**. Name it `Peas`, leave the limit at 3 days, and have scouting start a week ago. Check the time zone, since the first report fixes it for good, and press **Create trial**.
3. Type `Avola, Bingo` as the field plan, and press **Add these plots**. They become plots 101 and 102, the first and second in row 1.
4. Open **Walk**. It says "2 plots to check today", since nobody has visited either.
5. Press **101** to enter two earlier visits. Save a report of "Not yet" for three days ago, and then one of "Flowering" for yesterday. The plot's span is 2 days wide, so it's "Pinned down".
6. Go back to **Walk**, where only 102 is left, and press its **Not yet**. Today's walk is done.
7. Open **Varieties**. Avola is "Definitely earlier than" Bingo, since it flowered yesterday and Bingo still hasn't today.

To see a whole season, press **Load a sample trial** before you create a trial of your own. Invite other people from **People**. Until mail is set up, their links are printed in the log.

## Limits on names and the download
Check the count of varieties under a pasted plan. Two names are one variety if they differ only in case, in invisible characters, in the kind or amount of space around their words, or within one of these sets:
- the letters i, I, ı and İ
- the apostrophes ', ’, ‘ and ʼ
- the hyphens and dashes U+002D, U+2010 to U+2015, and U+2212

Any other difference makes two varieties, each with verdicts of its own. So `CF-41` isn't `CF 41`, and `Élan` isn't `Elan`.

In the download under Plots, a variety has a ' before it if a spreadsheet would take it for a formula or a number, or for a date that's all digits, such as `3-4`. So does one that has a digit from 0 to 9, and whose only letters are an English month's name, its first three letters or "Sept", in any case, such as `MAR-12` or `SEPT2`. No other name is marked, so a spreadsheet in another language may still take `Okt 24` for a date.

## What's proved
`stet prove` shows that these hold for every input, and the claims in the code have the details. A report *counts* unless it has been withdrawn, moved or set aside.

- **Spans.** A span is as described above, and a plot is in dispute exactly when two reports that count contradict each other.
- **Verdicts.** Leave out the plots that are lost or in dispute. A variety is then earlier exactly when both have a plot left, all its spans end before any of the other's begin, and none of its lost plots was seen alive, without flowers, once one of the other's had begun. If the reports are right, the plots that were compared really did flower in that order.
- **The walk.** It lists each plot that needs a look once, and no lost plot. A plot that needs no look today isn't overdue at the next walk, if the break is within the limit and it has no report that's dated tomorrow. No visit that's entered or moved in takes a checked plot off the walk.
- **What the server accepts.** A check-in, withdrawal, move, ruling, flag, dismissal, write-off or restoring is accepted exactly when its rules allow, and then changes only the plots that it names. A breeder's decision is refused if the plot's reports have changed since the version that it was sent with.
- **What no change can break.** No report, flag or write-off is rewritten or deleted, and a trial that has one keeps its time zone. Nobody withdraws or moves another person's report. Only a breeder sets up a trial, rules on a report, ends a dispute, or decides whether a plot is lost. These are checked at each save too.
- **Blind scoring.** Changing what grows in a plot changes no reply that a scout gets from the ten queries that read a trial. They're listed by hand in src/blind_scoring.stet.

The proofs take the library's word for the store, for who is signed in, and for the day in a time zone. They take the breeder's word for a day of loss, so one that's too early can free a verdict. They say nothing of a call that panics, of how long one takes, or of whether another release kept the rules. It's only checked at each save that every plot has a trial and a variety, and that only a breeder sets someone else's name.

## What's only tested
These rest on tests alone:
- which names are one variety, on which every verdict depends, and how a pasted plan is read
- all that the page shows, downloads or remembers, and that it sends the version of a plot that the breeder saw
- the order of the varieties, what each choice in a dispute would do, and which lost plots are named as holding a verdict back
- signing in, invitations, and that each call refuses those whom it isn't for
- that no save gives a scout a variety or the reason for a write-off
- that a report or a move is saved once through lost replies and crashes, that a refused write-off saves nothing, and that calls which race each other end well

`stet test --scripts` runs the tests, which need Chromium and Node 22.15 or later. Besides examples, they play random seasons and compare each step with a plain model, src/plain_trial.tests. They also give the built server the largest field, with 2,000 plots and 20,000 reports.

## The code
Start in share/, where flowering.stet, walking.stet, comparing.stet and variety_names.stet have the rules for spans, the walk, verdicts and names as plain functions. In src/, history.stet has what's saved for a plot, state.stet has the rules for every change, and access.stet says who may see and do what. Most of the other files there export what the screens in site/src/ call. AGENTS.md says how to make a change.

The page uses Stet's look, data table, combobox, dialogs, menus, toasts, tooltips and icons. It leaves out these parts:
- It has no widgets/tabs, since a trial's sections have their own addresses, and so are links.
- The field map scrolls without extra/zoomable, so that its plots stay large enough to tap.
- The span chart isn't a data table, since its rows are one drawing on a shared axis.
- A move asks for the plot's number without a combobox, whose list would cover a phone's screen.
- A field plan is pasted and not uploaded, so that it can be corrected before it's sent.

## Putting it online
Stet's pages are experimental. Scouts need a connection in the field: a tap that can't be sent within 30 seconds says so, and the plot stays unchecked.

For a hosting service, run `stet release --verify --target x86_64-linux-gnu` and then `stet deploy docker`, which adds a Dockerfile and out/backup. Ship everything in out/, and give it these settings:
- HOST=0.0.0.0 serves other machines, and PORT is 8080 by default. HOSTS lists the names that people call it by, separated by commas, such as notes.example.com or a router's nas.lan or nas.fritz.box. The server refuses any other, apart from an address or a local name such as localhost.
- STET_BEHIND_PROXY=https says that a proxy in front of it handles TLS. With no proxy, as on a local network, set it to `none`. Passwords and cookies then travel unencrypted.
- DATA is the folder that it saves in, which has to be on a disk that lasts. After the first start, set DATA_THERE=1, so that it won't start empty if that disk is missing. Back it up with `out/backup --from FOLDER --to NEW_FOLDER`, and never with cp.
- ADMIN_EMAIL and ADMIN_PASSWORD add an admin. Use an address that's yours, since its mail can reset the password. Any admin can demote or disable another, and if none can sign in, a new address adds one.
- SMTP is the mail relay's HOST:PORT, and SMTP_LOGIN is user:password@HOST if it needs a login. MAIL_FROM is the sender's address, and SITE_URL is where a mail's links lead.

Data from any earlier release opens as it is. Back it up first if you may want to go back, since an earlier release may not start on what this one has saved.
