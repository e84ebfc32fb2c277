# Build Slots

An order planner for a refrigerator line. The planner enters each station's limit, such as two ice makers in any five units, and defines the models. Sales staff order a few units by a shipping date. The app puts them in the earliest open positions that work, draws each day's sequence, and either promises a date or names the feature in the way.

NOTES.md has the rules, and the questions that the brief left open.

## Starting it

    ADMIN_EMAIL=you@example.com ADMIN_PASSWORD=… stet run --watch

Open http://127.0.0.1:8081 and sign in. Press "Load an example", or enter your own line under Line setup, and set the plant's time zone there. Then invite planners and sales staff under People. Nobody can join without an invitation, so with no ADMIN_EMAIL a new server starts but has no accounts. `stet run` prints its mail, and a built server does too if SMTP is set to `log`.

Admins give roles, and can demote or disable each other. `stet run --watch` and the tests need Node 22.15 or later.

## What's proved, checked and tested

Proved for every mutation (src/rules.stet):
- An order's positions and promised date never change, and it's never removed. So no later order can move it.
- Nobody orders in someone else's name, and sales staff cancel only their own orders.
- No order is placed or canceled once the day of its first unit has begun. Working out the plant's date is only tested.
- Only planners and admins change the features, the models and the calendar.

Proved for any row of positions (src/sequence.stet):
- An order's units go only in open positions, and no run that gets one goes over a limit.
- No position that works is passed over, and no other placement of that order would finish sooner.
- The search for a run that's over its limit finds one whenever there is one.

Laying the days, models and limits out as that row is only tested, against a plain planner on generated histories (src/histories.tests).

It's also proved that the one function that can read a saved customer does so only for its seller, a planner or an admin. That no reply gives a customer away is tested.

Checked on every change, which isn't saved if it fails:
- Every run that reaches today or later is within its limits, across days too.
- Every unit that's still to be built has a position that the line builds, and has it to itself.
- An order's units are built by its promised date, which is no later than its shipping date.
- A day that has begun keeps its positions and its limits, and its units keep their features.

Only tested: which feature is named, who may open which order, and everything that the page shows. The tests include orders that race, lost replies, crashes and midnight. test/busy_line.py runs a line of 500 units a day through the built server. Each order rereads the plan, which took about 25 ms on average while booking 50,000 units.

    stet prove --thorough
    stet test --thorough --scripts

## Finding your way

- src/state.stet and src/order.stet are what's saved, src/rules.stet guards it, and src/access.stet says who may see an order.
- An order goes from src/orders.stet to src/quotes.stet, which lays out the line with src/stretch.stet and places the units with src/sequence.stet. If they don't fit, src/obstacles.stet finds out why.
- site/src/ has a file for each screen, and share/ has what both sides use.
- After changing a saved type, run `stet accept`.

The page uses Stet's look, data tables, dialogs, toasts, tabs, menus, tooltips, combobox and icons. It leaves out extra/sortable, since a promised unit never moves, and extra/zoomable, since a long day folds into rows that stay readable and printable. The features are checkboxes and not a MultiSelect, since a line has few enough to show them all.

## Putting it online
Stet's pages are experimental, and `stet doc KNOWN.pages` lists their known bugs.

For a hosting service, run `stet release --verify --target x86_64-linux-gnu` and then `stet deploy docker`, which adds a Dockerfile and out/backup. Ship everything in out/, and give it these settings. `stet doc DEPLOY BACKUPS` has the rest.
- HOST=0.0.0.0 serves other machines, and PORT is 8080 by default. HOSTS lists the names that people call it by, separated by commas, such as slots.example.com or a router's nas.lan or nas.fritz.box. The server refuses any other, apart from an address or a local name such as localhost.
- STET_BEHIND_PROXY=https says that a proxy in front of it handles TLS. With no proxy, as on a local network, set it to `none`. Passwords and cookies then travel unencrypted.
- DATA is the folder that it saves in, which has to be on a disk that lasts. After the first start, set DATA_THERE=1, so that it won't start empty if that disk is missing. Back it up with `out/backup --from FOLDER --to NEW_FOLDER`, and never with cp.
- ADMIN_EMAIL and ADMIN_PASSWORD add an admin. Use an address that's yours, since its mail can reset the password. If no admin can sign in, a new address adds another.
- SMTP is the mail relay's HOST:PORT, and SMTP_LOGIN is user:password@HOST if it needs a login. MAIL_FROM is the sender's address, and SITE_URL is where a mail's links lead.
