# Build Slots

Build Slots plans the orders for a refrigerator line, and gives each order a date that holds. It's a web app that a plant's planners and sales staff sign in to.

Some features slow a station down. For example, the ice maker's station may keep up with only two fitted units in any five. A planner enters such a limit for each feature, and defines the models. Sales staff then order a few units by a shipping date. The app puts the units in the earliest open positions that keep every limit, and draws each day's sequence. It either promises a date, or names the feature that's in the way and offers a later date or fewer units.

A seller can mark an order as able to wait until its shipping date. The app may then move it, within that promise, for a rush order that wouldn't otherwise fit. When a deal falls through, a customer's orders can be canceled in one go.

SPEC.md is the owner's brief, and NOTES.md has the rules in full.

## Trying it

### Start the server
You need Stet, and Node 22.15 or later. Run this in the project's folder, and wait until it prints `ready 8080`.

    ADMIN_EMAIL=admin@example.com ADMIN_PASSWORD=only-for-trying-it stet run

Open http://127.0.0.1:8080, and sign in with that address and password. Press "Load an example", which adds four features and six models. The line builds 24 units a day, Monday to Friday.

The server keeps its data in the folder data/. Nobody can join without an invitation, so a new server that's started with no ADMIN_EMAIL has no accounts.

### Invite a seller
1. Open People. Enter the name Ann and the address ann@example.com, leave the role as Sales, and press "Invite".
2. Find the invitation in the terminal, since `stet run` prints its mail and doesn't send it. Open the link that it has.
3. Choose a password of at least 8 characters, and press "Set password".
4. Press "Sign in with it", which signs the admin out. Sign in as ann@example.com.

### Place a first order
1. Open New order, and choose the model TF21, which has an ice maker.
2. Enter the customer Harbor Hotels and 4 units. Leave the shipping date as it is, two weeks away.
3. Read the quote, which promises the first weekday after today in UTC. The units get positions 1, 2, 6 and 7, since only two in any five may have an ice maker.
4. Press "Place the order". The app opens order 1001, and Schedule now shows its units.

### Set up your own line
Sign in as the admin, and enter your features, models and calendar under Line setup. Set the plant's time zone there too. Then invite your planners and sales staff under People. Admins give roles, and can demote or disable each other.

## Limits

### The search for an offer can stop early
An order that's refused is offered the first later date, and the largest smaller quantity, that would be accepted, making room included. The app finds each by trying them in turn. To answer within a second, a search tries nothing more once it has checked 5 million positions against a limit. It then offers what fits with nothing moved. If that was the search for a date, it says that another date may work, and doesn't call its own the earliest. It takes a large line, with a feature booked solid for months, to get that far.

### Customers are matched only by name
Two names are one customer's if they differ only in case, in spacing, in straight or curled quotes (' ‘ ’ and " “ ”), or in characters that can't be seen, such as a zero-width space, a soft hyphen or a direction mark. Nothing else is guessed. So OBrien, O´Brien and O'Brien are three customers, Weiß and WEISS are two, and so are names with letters that only look alike, such as a Latin and a Cyrillic O.

### Other known limits
- A rush order can be refused where a chain of moves would make room for it.
- A move can put an order on a sooner day, which brings forward the deadline for canceling it.
- A booked day can't be closed without canceling its orders, even if they can wait.
- Under a limit as long as 1 in any 20, the faded positions of a day's neighbors can show room where there's none.
- The dialogs that change a limit or the pace open with the last value that's planned, which may not be today's.
- A seller's search of their orders also matches their own name.
- An invitation that can't be delivered still says "invited".
- Two models' codes can differ by just a character that can't be seen.
- Between time zones that are 24 hours or more apart, "Try again after midnight there" never comes true.
- On the largest line, a quote that covers many days can take seconds to draw.
- A data file that's cut short, as by an unfinished copy, can lose orders.
- The server logs a panic when it tries to pre-draw New order, and leaves that screen to the browser.

### How fast it is
The times here are the server's, and leave out drawing the page. test/busy_line.py runs a line of 500 units a day through the built server. Each order rereads the plan and glances at every earlier order, which took about 20 ms on average while booking 50,000 units. slow/solid_line.py, which is run by hand, books that line solid and checks that rush orders and their quotes take under a second. They took up to 0.1 s there, refused or not, and 0.2 s when the search for an offer had to stop early. On lines of up to 90,000 one-unit orders with 30 features, they took up to 0.6 s. It also cancels some 4,500 orders for one customer, which took 0.2 s, where 90,000 took 0.8 s. An order's page looks through all the orders that its reader may open for another with that customer, which took up to 0.07 s for 90,000.

## What's proved, checked and tested

A rule that's proved holds for every input, and one that's tested holds for the inputs that were tried. These two commands run the proofs and the tests. The tests need Node 22.15 or later, and those of the drawings need Chromium.

    stet prove --thorough
    stet test --thorough --scripts

### Proved of every change
These hold for every change that the server can make, including any that's added later (src/rules.stet).
- Every run of consecutive positions keeps each feature's limit, across days, weekends and closures, and on past days too. If a limit changes during a run, that's the limit of the day on which the run begins. Every unit has a position that the line builds, and no other order has it. src/line.stet says that in terms of the saved tables.
- A change that would break a limit or lose a position is refused before the server's last check, which would only answer 500.
- An order is never removed, and its promised date, its model, its quantity and whether it can wait never change.
- An order moves only if it can wait, isn't canceled and hasn't begun, and only along with a new order whose shipping date is before its promise. Each move is recorded, with the new order's number.
- A day that has begun keeps its positions and its limits, and its units keep their features. No order is placed or canceled for it, or moved to or from it. Until the first order, a change of time zone can take the plant back to the day before.
- Nobody orders in someone else's name, and sales staff cancel only their own orders.
- Only planners and admins change the features, the models and the calendar.

What's proved about limits and positions, here and below, holds for a line that has kept them from the start, as a new one does. Data from an earlier release can have a past run that's over its limit, since that release let a built model gain a feature. On such a line they're only checked, from today on.

### Proved of an order
The claims are in src/orders.stet, src/booking.stet, src/quotes.stet, src/moves.stet, src/offers.stet, src/order_form.stet and src/order_book.stet.
- An order is accepted if its model is on sale and there's any way to build it by its shipping date, and within the next 180 days, without moving a unit. Nothing moves then.
- It's saved with the model and quantity that were asked for, and its last unit is no later than its shipping date. It's promised for that unit's day, or for its shipping date if it can wait. If nothing moved for it, no other choice of open positions would be sooner.
- The reply names each order that moved for it. Their units are still built by their promised dates, and no other order has changed.
- If it's refused, a later date or a smaller quantity that its quote offers would be accepted at that moment, and so would the date that's found for its refusal. That date is no later than the earliest that's possible with nothing moved, even if the search stops early. The date that it's said to miss is never beyond the 180 days.
- A quote promises a date only if the order could be placed for that date at that moment, within every limit, by moving just the movable orders that it names. That a quote does promise a date whenever the order would be accepted is only tested, and so is putting a refusal's dates into words.
- Its seller, planners and admins can open it, and can cancel it once, until the day of its first unit. Nobody else can do either.

### Proved of canceling all for a customer
The claims are in src/customer_orders.stet.
- The server's list has just that customer's orders that the person could cancel singly, lowest number first. For sales staff those are only their own. It's offered just when this order can be canceled and another would go with it.
- Either every order in the list that's sent is canceled, in the caller's name, or none is. Nothing else changes.
- That list is accepted just when the caller could cancel each of its orders singly, and they're all for one customer. So whatever is sent, no two customers lose an order by it.

Those proofs take it on trust which orders are for the same customer. Saving an order's customer, looking it up again (src/access.stet) and comparing two names (src/customer_names.stet) are only tested. So are each order's quantity and model in the list, which number a refusal names, and that the page sends the list that it showed.

### Proved of the reason for a refusal
The reason is worked out with nothing moved, in src/obstacles.stet.
- The line is called full just when the order wouldn't fit even with no features.
- Otherwise every feature that would make it late by itself is blamed, and no other. If there's none, some are blamed that do so together, and each of them plays a part.

Finding the open positions up to the shipping date for that, choosing which of a feature's limits to show, and putting the answer into words are only tested.

### Proved of customers
Only opening an order, listing orders, and offering, listing and canceling all for a customer can look inside a saved customer (src/main.stet). What those tell a seller, even in a refusal, never depends on who another seller's customer is (src/privacy.stet). That no other reply gives away a customer or an email address is only tested.

### Where the proofs stop
- The proofs take the plant's date as given. Working it out from the clock and the time zone is only tested.
- They say nothing about a call that panics, which saves nothing and answers 500.
- They trust Stet's store, which saves changes one at a time, and its sign-in.

### Checked on every change
The server runs these checks on each change, and doesn't save one that fails.
- It checks the rules in the first list above, on any data. For limits and positions that covers the units from today on, and the check is proved to miss no conflict among them (src/conflicts.stet).
- It checks that no order has a unit after its promised date.
- It checks that an order's model exists, and that the model's features do. A release also checks that on the data that it starts with.

### Only tested
Besides the parts that are named above, these are only tested.
- Making room follows the four steps in NOTES.md. That decides which rush orders get room, which orders move, and which positions they all get.
- No sooner date or larger quantity than the one that's offered would be accepted, and a refused quote draws the right days.
- A planner's change is accepted whenever the booked units allow it, and is saved as it was asked for.
- The words of each refusal, the drawings, accounts and roles, and everything that the page shows are only tested too.

src/histories.tests plays generated orders, cancellations and planners' changes through the real server, and compares the answers, the features and limits that are named, the dates and quantities that are offered, the moves and the drawn schedule with a plain planner's. Other tests have orders and cancellations that race, lost replies, crashes and midnight, and open the data in test/before_waiting/, which the release before orders could wait saved.

src/order_form_drafts.tests leaves a half-filled order in generated ways, and checks that it comes back as it was. src/drawings.tests measures each number and code in Chromium, on a desktop, on a phone and at each sheet's width. It can't split a page into sheets, so that was looked at by hand, in Chromium's PDFs.

## Finding your way

AGENTS.md has the habits to keep when you change the code. With `stet run --watch`, the page at http://127.0.0.1:8081 follows your edits.

- src/state.stet and src/order.stet are what's saved, src/rules.stet guards it, and src/access.stet says who may see an order.
- src/orders.stet places an order, and src/order_form.stet quotes one. Both go through src/booking.stet, which a quote runs on a copy of the data.
- Booking asks src/quotes.stet, which lays out the line with src/stretch.stet and places the units with src/sequence.stet. If they don't fit, src/obstacles.stet finds out why.
- src/moves.stet then tries to make room, in four steps. src/lifting.stet chooses the orders that have to move, and src/layout.stet takes them off the line and finds their new positions.
- If that fails too, src/offers.stet looks for a later date and a smaller quantity.
- src/customer_orders.stet finds a customer's orders and cancels them in one go.
- src/line.stet, src/privacy.stet and the files that end in _proofs.stet are only for the prover.
- site/src/ has a file for each screen, and share/ has what both sides use.
- After changing a saved type, run `stet accept`.

The page uses Stet's look, drafts, data tables, dialogs, toasts, tabs, menus, tooltips, combobox and icons. It leaves out extra/sortable, since nobody moves a unit by hand, and extra/zoomable, since a long day folds into rows that stay readable and printable. The features are checkboxes and not a MultiSelect, since a line has few enough to show them all. The orders in a confirmation are a plain list and not a data table, since they're only to be read, in a fixed order.

## Putting it online
Stet's pages are experimental, and `stet doc KNOWN.pages` lists their known bugs.

For a hosting service, run `stet release --verify --target x86_64-linux-gnu` and then `stet deploy docker`, which adds a Dockerfile and out/backup. Ship everything in out/, and give it these settings. `stet doc DEPLOY BACKUPS` has the rest.
- HOST=0.0.0.0 serves other machines, and PORT is 8080 by default. HOSTS lists the names that people call it by, separated by commas, such as slots.example.com or a router's nas.lan or nas.fritz.box. The server refuses any other, apart from an address or a local name such as localhost.
- STET_BEHIND_PROXY=https says that a proxy in front of it handles TLS. With no proxy, as on a local network, set it to `none`. Passwords and cookies then travel unencrypted.
- DATA is the folder that it saves in, which has to be on a disk that lasts. After the first start, set DATA_THERE=1, so that it won't start empty if that disk is missing. Back it up with `out/backup --from FOLDER --to NEW_FOLDER`, and never with cp.
- ADMIN_EMAIL and ADMIN_PASSWORD add an admin. Use an address that's yours, since its mail can reset the password. If no admin can sign in, a new address adds another.
- SMTP is the mail relay's HOST:PORT, and SMTP_LOGIN is user:password@HOST if it needs a login. MAIL_FROM is the sender's address, and SITE_URL is where a mail's links lead. A built server prints its mail instead if SMTP is set to `log`.
