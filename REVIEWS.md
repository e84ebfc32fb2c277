# Reviews

## January 9, 2027, after "Cancel all for this customer"

**No bug was found.**

### What was tried
- 14,000 random orders and cancellations of a whole customer, on 200 lines, through the built server. Every position, move and promise matched a planner that was written afresh from NOTES.md, and every quote matched its order. About 1,700 of the orders moved others.
- A stranger, another seller, a planner against an admin's invitation, a repeated call, 32 racing orders, `kill -9` and a restart, and a second server on the same data.
- The confirmation with Back, a double click, a slow, lost or offline call, leaving the page, midnight, a restart, a rush order, and its reader being demoted or disabled. It was also tried on a small phone both ways up, and with 4,501 orders in Chromium.
- Placing an order twice, two planners editing one thing, forms left open over midnight, the ends of the calendar, odd addresses, time zones and names, and a 500-unit day's build list.
- Lines of 500 a day with 12 features, and rush orders that moved up to 240 others. The server always answered within 0.4 s.

### For the owner to decide
Each of these follows the rules as they're written, but could hurt someone. Unless it's said otherwise, the line builds 5 a day, day 1 is tomorrow, and ICE has an ice maker, of which there can be 2 in any 5.

1. **A refusal's "earliest date" can be far too late,** since it leaves out making room. Two orders of 20 PLAIN can wait until day 30. An order of 6 by day 1 is told that "The earliest date for this order" is day 10, and is offered no smaller quantity. But 6 by day 2 is accepted, and 5 by day 1 is quoted as fitting. The seller may pass on the wrong date, and lose the sale.
2. **"Cancel all" silently leaves out a name that only looks the same.** "O'Brien Inn" and "O’Brien Inn", as many phones type it, are two customers, though searching the orders for o'brien finds both spellings. So are "Harbor" and the same word pasted with a zero-width space, a soft hyphen or a direction mark, and so are "Yıldız" and "YILDIZ", and "Weiß" and "WEISS". The order that's left out gets built.
3. **It also leaves out another seller's orders, with no hint.** Ann has 1001 and 1003 for Harbor, and Bo has 1002. Her list has only her two, so his gets built. This is the first open question in NOTES.md.
4. **A rush order can be refused when there's a way to make room.**
   - Day 1 has 5 PLAIN that can wait until day 3, day 2 has 5 that can wait until day 30, and day 3 is full and firm. An order of 5 by day 1 is refused. Moving the first to day 2 and the second to day 4 would keep every promise.
   - A later date can fail where a sooner one works. Order 5 PLAIN, then 2 PLAIN that can wait until day 3, then 3 PLAIN, then 2 ICE. One more ICE is now quoted for day 2 if it ships by day 2, but is refused if it ships by day 3.
5. **Someone else's rush order can bring forward the deadline for canceling.** Ann's order can wait, and its page says that it can be canceled until Wednesday. On Monday, Bo's rush order moves it to a gap on Tuesday. She isn't told, unless she opens the order again, and on Tuesday it's too late.
6. **A day can't be closed even if all of its orders can wait.** With the orders in item 1, closing day 8 for a repair is refused with "Order 1002 has been promised position 1" on that day, though its promise is day 30. The planner's only way is to cancel the order.
7. **On the largest line, the page can take much longer than the second that NOTES.md promises.** Book 500 a day solid with orders of about 20 that can wait, but for one gap on each day after the 14th. A rush order of 20 then spreads a moved order over some 20 days, and the form draws them all. The server answered in under 0.2 s, but headless Chromium took 3 to 5 s to show the confirmation, and 5 to 6 s to show the order. With the gaps all at the far end, those took 0.6 s and 1 s.

## January 9, 2027, a second review of the same code

**Four bugs were found, all in what the page shows.** None breaks a limit or a promise. Each was seen in Chromium on Linux, against the built server. Day 1 is tomorrow, and the line builds every day.

### Bugs, worst first
1. **A half-filled order can come back with a different model, and no warning.**
   - Input: load the example. Ann opens New order, leaves BF20 selected, and types Harbor and 4 units. She clicks Schedule, and a planner adds a model BF18. She presses Back, and then "Place the order".
   - Right: the form comes back with BF20, or says that it has changed, as a reload does if she has clicked a model. It looks like the order that she left, so she has no reason to read it again.
   - Seen: Harbor and 4 come back, with BF18 selected and no notice. 4 BF18 are booked, and the confirmation names no model. A reload does the same, and if BF20 is retired instead, she gets 4 FD26. A shipping date that she left as it was also changes: in a scene, a reload after midnight turned March 15 into March 16.
2. **A long day's printed drawing leaves out units.**
   - Input: load the example, build 200 a day, and fill a day with TF18. Open that day, and print it to a PDF on A4.
   - Right: all 200 positions, with numbers that can be read. README.md says that a long day's rows "stay readable and printable".
   - Seen: a scroll bar is printed over the last unit of each row, so positions 30, 65, 100 and so on are missing, along with their features' marks. The numbers from 101 on are printed over each other. The bar was there whenever the drawing ran onto a second page, as at 150 a day, or 100 in landscape, and on Letter too.
3. **A drawing can cut the first letter off a model's code, so that it reads as another model's.**
   - Input: add the models GWM28W, CWM28W and WM28W, order two of each, and open their day.
   - Right: three different codes. The form allows six characters, and the code is all that the drawing has to tell these models apart.
   - Seen: all six units read WM28W. RM280W loses most of its R. The tooltip and the build list have the whole code.
4. **A day's page can show room for a feature where there's none.**
   - Input: build 24 a day, and limit Wine rack to 1 in any 20. Order 19 PLAIN and then 1 WINE, which gets position 20 on day 1. Open day 3, and look at day 2's faded positions.
   - Right: positions 6 to 15 are marked "No room for the feature", as they are on day 2's own page. The next WINE is quoted position 16.
   - Seen: they have no mark, and their tooltips say just "open". It also happens to the faded positions after a day. No day's own positions were ever marked wrongly.

### For the owner to decide
These go on from the seven above.

8. **"Change the limit" starts from the last limit that's planned, but with tomorrow's date.** Touchscreen is 1 in any 6, and is to be 1 in any 9 from next month. The dialog opens with 1 in any 9 from tomorrow, and shows neither today's limit nor next month's date. "Change the pace" does the same, so a planner who only wants to add Saturdays can start next month's pace early.
9. **A seller's search also matches their own name,** though that column is hidden from them. Mark Hill searches for "hill" to find Hill House, and gets all 60 of his orders.
10. **An invitation that can't be delivered looks like any other.** When the mail relay refuses the address, People still says "invited", and the planner isn't told.
11. **A data file that's cut short loses promises, and only the log says so.** With state.1 cut in half, as by an unfinished copy, the server started with 5 of 40 orders. That's how Stet's store starts, and README.md does warn against cp.

### What was tried
- 3,100 random changes of pace, limits, closures and models among 3,000 orders, on 120 lines, through the built server. Each was accepted just when a model written afresh from NOTES.md allowed it, and every suggested later start that was tried worked. Each accepted order's days were drawn as its quote had drawn them. Checking every mark on three weeks of days found bug 4.
- Printing days of 24 to 500 units, the planner's screens on a small phone, and features and the pace changing under open drawings.
- The order form with a reload, Back, a second tab, the next person at the same browser, and odd quantities and dates. The list of orders with searches, sorting and odd pages.
- Invitations that were repeated, withdrawn or disabled, 150 in a row, odd addresses, and a relay that was down through a `kill -9`. Two admins removing each other at once, a changed password, and restarts with another ADMIN_EMAIL.
- A data file that was emptied, corrupted or removed, and a data folder that was linked, replaced while in use or unable to grow. The server either refused or kept every confirmed order.
- A nearly solid line of 500 a day with 30 features and 200 models. Rush orders and quotes took up to 0.4 s, and an order took 0.6 s among 20 other calls.
