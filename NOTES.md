# Notes

## Open questions about the brief
None is open.

## Rules that must always hold
Who may see and do what:
- Nobody gets in without an invitation, and a visitor sees nothing.
- Sales staff see the whole schedule, with each unit's model, order number and seller. They place orders in their own name, and open and cancel only their own.
- Only an order's seller, planners and admins can learn who its customer is.
- Only planners and admins change the features, the limits, the models and the calendar. They can also place orders, open and cancel anyone's, and invite or disable sales staff.
- Only admins give roles.

The line:
- No run of consecutive positions has more fitted units than a feature's limit allows, even after a move.
  - A run crosses from one build day to the next, however long the line stood still between them.
  - An open position counts in a run, as a unit with no features.
  - A run is held to the limit of the day on which it begins. So if 4 in any 5 becomes 1 in any 5 on Wednesday, Tuesday can end with four ice makers, and Wednesday's second unit can have another.
  - The one exception is a past run that an earlier release left over its limit. It's drawn as it is, and doesn't get in the way of new orders.
- A position holds at most one unit, and every unit is in a position that the line builds.
- A day that has begun keeps its positions and its limits, and its units keep their features.

Orders:
- An order's units go in the earliest open positions that work, from tomorrow on. It's placed whole or not at all.
- An order is promised no later than its shipping date. If that can't be done, its seller is told which feature is in the way, or that the line is full.
- A date or a quantity that's offered would be accepted at that moment, and offering it moves nothing.
- A promised date never changes, and every unit is built by it, even when orders arrive together.
- An order moves only if it's movable, and only for an accepted order that would otherwise have been refused. It keeps its model and quantity. A firm order never moves, and nothing that the planner changes moves a unit.
- An order is movable if it can wait, isn't canceled, its first unit's day hasn't begun, and its promised date is later than the new order's shipping date. It doesn't matter whose it is.
- An order can't be canceled once the day of its first unit has begun, and a canceled order stays canceled.
- When a customer's orders are canceled in one go, either every listed order is canceled or none is, and no other order changes. An order for a different customer is never canceled that way.

What the page shows:
- An order's form never changes its model or shipping date without saying so.
- A drawing shows every position of its day, and each unit's whole code.

## Other rules that a user would notice
The calendar:
- A new line builds 24 units a day, Monday to Friday, on UTC, until the planner says otherwise. It can build up to 500 a day.
- "Today" is the date at the plant. Today's sequence is on the floor already, so it takes no new orders.
- The line is planned 180 days ahead. A shipping date may be later than that, but the units have to fit within it. If they don't, the seller is told how far the line is planned.
- The line can be closed for up to two months at a time, which is counted as 62 days.
- Moving the plant to a time zone where it's already tomorrow begins that day at once, with no warning, so its orders can't be canceled. Once there are orders, the plant can't move to a zone where it's still an earlier date. So the move can't be undone until that date begins in the old zone, and between zones that are 24 hours or more apart, only by way of a third.

Limits and models:
- A limit is from 1 in 2 up to 20 in 20.
- A new limit, or a new number of units or set of build days, starts on a date that the planner picks, from tomorrow on. It replaces any that was to start on or after that date.
- A change to a limit, a model or the calendar is refused if the units that are already promised wouldn't fit it. That includes closing an empty day, if the days on each side would then break a limit, and reopening a day, if a run that begins on it would be over its limit.
- A model's features can change until the day of its first unit begins. The change applies to units that have been ordered too, and their sellers aren't told. After that day, the planner retires the model and adds a new one, which can have its code if the old one is given another.
- A retired model can't be ordered, and its orders are still built.
- A feature can be removed only while no model has it, so never once a built model has it.

Placing and canceling:
- An order is for 1 to 20 units of one model. One seller may book the whole line.
- A firm order is promised for the day on which its last unit is built, since a unit can ship that day.
- Canceling an order opens its positions for later orders, and the order says who canceled it. Other orders don't move up, and those that made room for it don't move back.
- An order's status, and the deadlines for canceling it and for changing its model's features, go by where its units are now.
- The server answers a quote or an order within a second, even if it's refused, on a line of 500 a day that's booked solid for 180 days. Drawing the page isn't counted.

Quotes and refusals:
- A quote holds no positions, and moves no order. If someone else orders first, the promise can be later than the quote, but never later than the shipping date.
- A quote that's on the screen follows the plan and the date, and is taken back if its order could no longer be placed.
- A refusal's reason is worked out with nothing moved. If the open positions are too few whatever the features, it says that and names none. Otherwise it names each feature that would make the order late by itself, or else those that do together, as in "A, B and C". It shows each limit that the order runs into, which may be an earlier day's, as in "2 in any 5, then 1 in any 4".
- Of the offers in README.md, a refused order gets the later date. A refused quote gets that and the smaller quantity, which is for the date asked for. A date after the one that's offered may still be refused.
- A refused quote draws the days as they would be for the date that it offers, or else the units that would fit at all.

Orders that can wait:
- An order is firm unless its seller ticks "Can wait until its shipping date", and that can't be changed later. Orders that were saved before there was a choice are firm.
- One that can wait is placed like any other, but is promised for its shipping date. Its quote and its confirmation also give the day of its last unit, and the promise's year if that's a different one.
- Room is made only when a new order, of either kind, doesn't fit the open positions by its shipping date. If step 1 or step 4 fails, the order is refused and nothing moves.
  1. Movable orders are lifted off the line, whole and one at a time, until it fits. The latest promise goes first, and of equal promises the newest order.
  2. It takes the earliest open positions that work.
  3. In the reverse order, each lifted order gets its old positions back, if they're all open and every limit is kept. It hasn't moved.
  4. The rest, in that same order, take the earliest open positions that work, from tomorrow on, by their promised date and within the 180 days. They have moved, perhaps to sooner positions.
- A quote that needs room names the orders that would move. It draws the new order's days, and every day on which a moved order would lose or gain a position, as they would be. The confirmation names the orders that did move, and then stays until it's dismissed.
- The list of orders and an order's page show whether it can wait, and the day of its last unit. The page lists each move: its date at the plant, the order that it was for, and the day of the last unit before and after.
- The drawings mark the units that can still move with a shape, which their legend explains. An order that can wait only until tomorrow isn't marked, since no new order can ship sooner.

A half-filled order:
- A new form begins with the first model on sale, 1 unit, and a shipping date 14 days away. It keeps that model and date while it's open.
- Once anything has been entered, the whole form comes back after Back, a reload or "New order", with the model and date that it showed. It's kept on the device until it's placed or discarded, or its seller signs out. "Discard" goes back to how that form began.
- If its tab was closed, and a new form would now begin differently, it waits for "Continue here".
- If its model has been retired, the form says so, selects no other, and places nothing until one is chosen.

Canceling all for a customer:
- An order's page has "Cancel all for this customer" only if that order can be canceled, and at least one more would go with it.
- It covers that customer's orders, firm or able to wait, that the person could cancel singly. So a seller's list has only their own, with no hint of any others, and a planner's or an admin's has every seller's.
- README.md says which names are one customer's. In detail:
  - Case is compared a letter at a time, and without Turkish rules for I and İ.
  - Spaces at either end don't count, nor how many are between words. Any kind of space is a space, such as a no-break one.
  - Accents matter, but not whether one was typed as a separate character.
  - The characters that can't be seen are Unicode's default-ignorable ones, and control characters that aren't spaces.
  - Names are saved and shown as they were typed.
- The confirmation lists each order's number, quantity and model, lowest number first, and the total of units. The list is made when the button is pressed, and stays as it is while it's open. Declining changes nothing.
- Accepting cancels just the listed orders, each as if it were canceled singly, and names them, as in "Orders 1001 and 1003 have been canceled."
- If one of them can no longer be canceled, none is, and the confirmation closes. The message names the lowest such number, as in "Order 1002 can no longer be canceled, so none were."

On paper and on a phone:
- A day of up to 500 units prints with every position's number, code and marks, on A4 and Letter, either way up. A drawing folds into rows of up to 36, or 24 if it has three-digit numbers.
- A long customer name wraps on a phone, even if it has no spaces. Both buttons for canceling, and a long list of orders to cancel, can be used there.
