# Reviews

## January 9, 2027, after "Cancel all for this customer"

**No bug was found.**

### What was tried
- 14,000 random orders and cancellations of a whole customer, on 200 lines, through the built server. Every position, move and promise matched a planner that was written afresh from NOTES.md, and every quote matched its order. About 1,700 of the orders moved others.
- A stranger, another seller, a planner against an admin's invitation, a repeated call, 32 racing orders, `kill -9` and a restart, and a second server on the same data.
- The confirmation with Back, a double click, a slow, lost or offline call, leaving the page, midnight, a restart, a rush order, and its reader being demoted or disabled. It was also tried on a small phone both ways up, and with 4,501 orders in Chromium.
- Placing an order twice, two planners editing one thing, forms left open over midnight, the ends of the calendar, odd addresses, time zones and names, and a 500-unit day's build list.
- Lines of 500 a day with 12 features, and rush orders that moved up to 240 others. The server always answered within 0.4 s.

### For the owner to decide
Each of these follows the rules as they're written, but could hurt someone. Unless it's said otherwise, the line builds 5 a day, day 1 is tomorrow, and ICE has an ice maker, of which there can be 2 in any 5.

1. **A refusal's "earliest date" can be far too late,** since it leaves out making room. Two orders of 20 PLAIN can wait until day 30. An order of 6 by day 1 is told that "The earliest date for this order" is day 10, and is offered no smaller quantity. But 6 by day 2 is accepted, and 5 by day 1 is quoted as fitting. The seller may pass on the wrong date, and lose the sale.
2. **"Cancel all" silently leaves out a name that only looks the same.** "O'Brien Inn" and "O’Brien Inn", as many phones type it, are two customers, though searching the orders for o'brien finds both spellings. So are "Harbor" and the same word pasted with a zero-width space, a soft hyphen or a direction mark, and so are "Yıldız" and "YILDIZ", and "Weiß" and "WEISS". The order that's left out gets built.
3. **It also leaves out another seller's orders, with no hint.** Ann has 1001 and 1003 for Harbor, and Bo has 1002. Her list has only her two, so his gets built. This is the first open question in NOTES.md.
4. **A rush order can be refused when there's a way to make room.**
   - Day 1 has 5 PLAIN that can wait until day 3, day 2 has 5 that can wait until day 30, and day 3 is full and firm. An order of 5 by day 1 is refused. Moving the first to day 2 and the second to day 4 would keep every promise.
   - A later date can fail where a sooner one works. Order 5 PLAIN, then 2 PLAIN that can wait until day 3, then 3 PLAIN, then 2 ICE. One more ICE is now quoted for day 2 if it ships by day 2, but is refused if it ships by day 3.
5. **Someone else's rush order can bring forward the deadline for canceling.** Ann's order can wait, and its page says that it can be canceled until Wednesday. On Monday, Bo's rush order moves it to a gap on Tuesday. She isn't told, unless she opens the order again, and on Tuesday it's too late.
6. **A day can't be closed even if all of its orders can wait.** With the orders in item 1, closing day 8 for a repair is refused with "Order 1002 has been promised position 1" on that day, though its promise is day 30. The planner's only way is to cancel the order.
7. **On the largest line, the page can take much longer than the second that NOTES.md promises.** Book 500 a day solid with orders of about 20 that can wait, but for one gap on each day after the 14th. A rush order of 20 then spreads a moved order over some 20 days, and the form draws them all. The server answered in under 0.2 s, but headless Chromium took 3 to 5 s to show the confirmation, and 5 to 6 s to show the order. With the gaps all at the far end, those took 0.6 s and 1 s.
