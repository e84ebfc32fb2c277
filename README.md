# Build Slots

An order planner for a refrigerator line. The planner enters each station's limit, such as two ice makers in any five units, and defines the models. Sales staff order a few units by a shipping date. The app puts them in the earliest open positions that work, draws each day's sequence, and either promises a date or names the feature in the way. An order can be marked as able to wait until its shipping date, and may then be moved, within that promise, for a rush order that wouldn't otherwise fit. When a deal falls through, a customer's orders can be canceled in one go.

An order that's refused is offered the first later date, and the largest smaller quantity, that would be accepted, making room included. Each is found by trying them in turn. To answer within a second, **a search tries nothing more once it has checked 5 million positions against a limit.** It then offers what fits with nothing moved, says that another date may work, and doesn't call its own the earliest. It takes a large line, with a feature booked solid for months, to get that far.

Two names are one customer's if they differ only in case, in spacing, in straight or curled quotes (' ‘ ’ and " “ ”), or in characters that can't be seen, such as a zero-width space, a soft hyphen or a direction mark. Nothing else is guessed. So OBrien, O´Brien and O'Brien are three customers, Weiß and WEISS are two, and so are names with letters that only look alike, such as a Latin and a Cyrillic O.

NOTES.md has the rules.

## Starting it

    ADMIN_EMAIL=you@example.com ADMIN_PASSWORD=… stet run --watch

Open http://127.0.0.1:8081 and sign in. Press "Load an example", or enter your own line under Line setup, and set the plant's time zone there. Then invite planners and sales staff under People. Nobody can join without an invitation, so with no ADMIN_EMAIL a new server starts but has no accounts. `stet run` prints its mail, and a built server does too if SMTP is set to `log`.

Admins give roles, and can demote or disable each other. `stet run --watch` and the tests need Node 22.15 or later, and the tests of the drawings need Chromium.

## What's proved, checked and tested

Proved of every change that the server can make, including any that's added later (src/rules.stet):
- Every run of consecutive positions keeps each feature's limit, across days, weekends and closures, and on past days too. If a limit changes during a run, that's the limit of the day on which the run begins. Every unit has a position that the line builds, and no other order has it. src/line.stet says that in terms of the saved tables.
- A change that would break a limit or lose a position is refused before the server's last check, which would only answer 500.
- An order is never removed, and its promised date, its model, its quantity and whether it can wait never change.
- An order moves only if it can wait, isn't canceled and hasn't begun, and only along with a new order whose shipping date is before its promise. Each move is recorded, with the new order's number.
- A day that has begun keeps its positions and its limits, and its units keep their features. No order is placed or canceled for it, or moved to or from it. Until the first order, a change of time zone can take the plant back to the day before.
- Nobody orders in someone else's name, and sales staff cancel only their own orders.
- Only planners and admins change the features, the models and the calendar.

What's proved about limits and positions, here and below, holds for a line that has kept them from the start, as a new one does. Data from an earlier release can have a past run that's over its limit, since that release let a built model gain a feature. On such a line they're only checked, from today on.

Proved of an order (src/orders.stet, src/quotes.stet, src/moves.stet, src/offers.stet, src/order_form.stet and src/order_book.stet):
- It's accepted if its model is on sale and there's any way to build it by its shipping date, and within the next 180 days, without moving a unit. Nothing moves then.
- It's saved with the model and quantity that were asked for, and its last unit is no later than its shipping date. It's promised for that unit's day, or for its shipping date if it can wait. If nothing moved for it, no other choice of open positions would be sooner.
- The reply names each order that moved for it. Their units are still built by their promised dates, and no other order has changed.
- If it's refused, a later date or a smaller quantity that its quote offers would be accepted at that moment, and so would the date that's found for its refusal. That date is no later than the earliest that's possible with nothing moved, even if the search stops early. The date that it's said to miss is never beyond the 180 days.
- A quote promises a date only if the order could be placed for that date at that moment, within every limit, by moving just the movable orders that it names. That a quote does promise a date whenever the order would be accepted is only tested, and so is putting a refusal's dates into words.
- Its seller, planners and admins can open it, and can cancel it once, until the day of its first unit. Nobody else can do either.

Proved of canceling all for a customer (src/customer_orders.stet):
- The server's list has just that customer's orders that the person could cancel singly, lowest number first. For sales staff those are only their own. It's offered just when this order can be canceled and another would go with it.
- Either every order in the list that's sent is canceled, in the caller's name, or none is. Nothing else changes.
- That list is accepted just when the caller could cancel each of its orders singly, and they're all for one customer. So whatever is sent, no two customers lose an order by it.

Those proofs take it on trust which orders are for the same customer. Saving an order's customer, looking it up again (src/access.stet) and comparing two names (src/customer_names.stet) are only tested. So are each order's quantity and model in the list, which number a refusal names, and that the page sends the list that it showed.

Proved of the reason for a refusal, which is worked out with nothing moved (src/obstacles.stet):
- The line is called full just when the order wouldn't fit even with no features.
- Otherwise every feature that would make it late by itself is blamed, and no other. If there's none, some are blamed that do so together, and each of them plays a part.

Finding the open positions up to the shipping date for that, choosing which of a feature's limits to show, and putting the answer into words are only tested.

Proved of customers (src/privacy.stet and src/main.stet): only opening an order, listing orders, and offering, listing and canceling all for a customer can look inside a saved customer. What those tell a seller, even in a refusal, never depends on who another seller's customer is. That no other reply gives away a customer or an email address is only tested.

Where the proofs stop:
- They take the plant's date as given. Working it out from the clock and the time zone is only tested.
- They say nothing about a call that panics, which saves nothing and answers 500.
- They trust Stet's store, which saves changes one at a time, and its sign-in.

Checked on every change, which isn't saved if it fails:
- The rules in the first list, on any data. For limits and positions that covers the units from today on, and the check is proved to miss no conflict among them (src/conflicts.stet).
- No order has a unit after its promised date.
- An order's model exists, and so do that model's features. A release also checks that on the data that it starts with.

Also only tested:
- That making room follows the four steps in NOTES.md, and so which rush orders get room, which orders move, and which positions they all get.
- That no sooner date or larger quantity than the one that's offered would be accepted, and the days that a refused quote draws.
- That a planner's change is accepted whenever the booked units allow it, and is saved as it was asked for.
- The words of each refusal, the drawings, accounts and roles, and everything that the page shows.

src/histories.tests plays generated orders, cancellations and planners' changes through the real server, and compares the answers, the features and limits that are named, the dates and quantities that are offered, the moves and the drawn schedule with a plain planner's. Other tests have orders and cancellations that race, lost replies, crashes and midnight, and open the data in test/before_waiting/, which the release before orders could wait saved.

src/order_form.tests leaves a half-filled order in generated ways, and checks that it comes back as it was. src/drawings.tests measures each number and code in Chromium, on a desktop, on a phone and at each sheet's width. It can't split a page into sheets, so that was looked at by hand, in Chromium's PDFs.

The times here are the server's, and leave out drawing the page. test/busy_line.py runs a line of 500 units a day through the built server. Each order rereads the plan and glances at every earlier order, which took about 20 ms on average while booking 50,000 units. slow/solid_line.py, which is run by hand, books that line solid and checks that rush orders and their quotes take under a second. They took up to 0.1 s there, refused or not, and 0.2 s when the search for an offer had to stop early. On lines of up to 90,000 one-unit orders with 30 features, they took up to 0.6 s. It also cancels some 4,500 orders for one customer, which took 0.2 s, where 90,000 took 0.8 s. An order's page looks through all the orders that its reader may open for another with that customer, which took up to 0.07 s for 90,000.

    stet prove --thorough
    stet test --thorough --scripts

## Finding your way

- src/state.stet and src/order.stet are what's saved, src/rules.stet guards it, and src/access.stet says who may see an order.
- An order goes from src/orders.stet to src/quotes.stet, which lays out the line with src/stretch.stet and places the units with src/sequence.stet. If they don't fit, src/obstacles.stet finds out why.
- src/moves.stet then tries to make room. src/lifting.stet chooses the orders that have to move, and src/layout.stet takes them off the line and finds their new positions. A quote does all of that on a copy of the data.
- If that fails too, src/offers.stet looks for a later date and a smaller quantity.
- src/customer_orders.stet finds a customer's orders and cancels them in one go.
- src/line.stet, src/privacy.stet and the files that end in _proofs.stet are only for the prover.
- site/src/ has a file for each screen, and share/ has what both sides use.
- After changing a saved type, run `stet accept`.

The page uses Stet's look, drafts, data tables, dialogs, toasts, tabs, menus, tooltips, combobox and icons. It leaves out extra/sortable, since nobody moves a unit by hand, and extra/zoomable, since a long day folds into rows that stay readable and printable. The features are checkboxes and not a MultiSelect, since a line has few enough to show them all. The orders in a confirmation are a plain list and not a data table, since they're only to be read, in a fixed order.

## Putting it online
Stet's pages are experimental, and `stet doc KNOWN.pages` lists their known bugs.

For a hosting service, run `stet release --verify --target x86_64-linux-gnu` and then `stet deploy docker`, which adds a Dockerfile and out/backup. Ship everything in out/, and give it these settings. `stet doc DEPLOY BACKUPS` has the rest.
- HOST=0.0.0.0 serves other machines, and PORT is 8080 by default. HOSTS lists the names that people call it by, separated by commas, such as slots.example.com or a router's nas.lan or nas.fritz.box. The server refuses any other, apart from an address or a local name such as localhost.
- STET_BEHIND_PROXY=https says that a proxy in front of it handles TLS. With no proxy, as on a local network, set it to `none`. Passwords and cookies then travel unencrypted.
- DATA is the folder that it saves in, which has to be on a disk that lasts. After the first start, set DATA_THERE=1, so that it won't start empty if that disk is missing. Back it up with `out/backup --from FOLDER --to NEW_FOLDER`, and never with cp.
- ADMIN_EMAIL and ADMIN_PASSWORD add an admin. Use an address that's yours, since its mail can reset the password. If no admin can sign in, a new address adds another.
- SMTP is the mail relay's HOST:PORT, and SMTP_LOGIN is user:password@HOST if it needs a login. MAIL_FROM is the sender's address, and SITE_URL is where a mail's links lead.
