# Caught in Flower

A walking board for seed trials. Scouts get today's walk, which has the plots whose flowering spans are about to grow too wide, and check in on each with one tap. The breeder pastes in the field plan, sets the limit, chooses between reports that contradict each other, and sees which varieties are definitely earlier. Scouts never see the varieties. NOTES.md has the rules, and some open questions.

    ADMIN_EMAIL=you@example.com ADMIN_PASSWORD=a-long-password stet run --watch

Open http://127.0.0.1:8081, sign in with those, and load the sample trial. Invite the others from People. Until mail is set up, their links are printed in the log. Any admin can demote or disable another. `stet test` runs the tests, which need Chromium and Node 22.15 or later.

## What's proved
For any visits, of the functions that decide (share/ and src/history.stet):
- A span runs from the last visit without flowers to the first with them. A plot has no span exactly when two reports that count contradict each other.
- A variety is earlier exactly when both have a plot that isn't in dispute, and all such spans of one end before any of the other's begin. Each of those plots then did flower first, if the reports are right.
- An undisputed plot that hasn't flowered needs a look exactly when flowers at the next walk would come too late for the limit, as long as the break until then isn't itself longer than the limit. An unvisited plot always needs one, and one that's known to be in flower never does.
- After a breeder chooses a report, it counts, nothing that counts contradicts it, and the reports that agreed with it are as they were.

For every mutation (src/state.stet), and also checked at each save:
- Only a breeder changes a trial, its plots or its varieties.
- No report is rewritten or deleted.
- A new report is in its sender's name, in an open trial, on a day from the start of scouting to today. The sample's made-up scouts are the one exception.
- All that a scout can do to a saved report is withdraw their own, and that never ends a dispute.

Only one function can read what grows in a plot, and it gives a scout nothing.

## What's only tested
- That the queries give those functions the right plots, limit and day, group plots by variety, and leave out the walk of a trial that's closed or hasn't started.
- That a check-in or a choice which should be accepted is, and is saved once, through races, lost replies and crashes. That a choice from an old screen is refused.
- That each call refuses those whom it isn't for, and that no reply or refusal gives a variety away.
- Reading a field plan, the walking order, when a disputed plot is due, and all that the page shows or downloads.

That every plot has a trial and a variety is checked at each save.

## The code
Start at share/flowering.stet, walking.stet and comparing.stet, which are the rules as plain functions. src/state.stet has the saved data, src/access.stet says who may see and do what, and the other files in src/ export what the screens in site/src/ call.

The page uses Stet's look, data table, combobox, dialogs, menus, toasts, tooltips and icons. It leaves these:
- widgets/tabs, since a trial's sections are screens with their own addresses, and so are links.
- extra/zoomable, since the field map is a grid of links that should stay large enough to tap. It scrolls instead.
- extra/data_table for the span chart, whose rows are one drawing on a shared axis.
- uploads, since a field plan is pasted, and can then be corrected before it's sent.

A scout needs a connection. A tap that can't be sent within 30 seconds says so, and the plot stays unchecked.

## Putting it online
Stet's pages are experimental, and `stet doc KNOWN.pages` lists their known bugs.

For a hosting service, run `stet release --verify --target x86_64-linux-gnu` and then `stet deploy docker`, which adds a Dockerfile and out/backup. Ship everything in out/, and give it these settings. `stet doc DEPLOY BACKUPS` has the rest.
- HOST=0.0.0.0 serves other machines, and PORT is 8080 by default. HOSTS lists the names that people call it by, separated by commas, such as notes.example.com or a router's nas.lan or nas.fritz.box. The server refuses any other, apart from an address or a local name such as localhost.
- STET_BEHIND_PROXY=https says that a proxy in front of it handles TLS. With no proxy, as on a local network, set it to `none`. Passwords and cookies then travel unencrypted.
- DATA is the folder that it saves in, which has to be on a disk that lasts. After the first start, set DATA_THERE=1, so that it won't start empty if that disk is missing. Back it up with `out/backup --from FOLDER --to NEW_FOLDER`, and never with cp.
- ADMIN_EMAIL and ADMIN_PASSWORD add an admin. Use an address that's yours, since its mail can reset the password. If no admin can sign in, a new address adds another.
- SMTP is the mail relay's HOST:PORT, and SMTP_LOGIN is user:password@HOST if it needs a login. MAIL_FROM is the sender's address, and SITE_URL is where a mail's links lead.
