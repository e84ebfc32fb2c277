// Canceling a customer's orders in one go. For sales staff those are only their own, and nothing
// here shows whether another seller has the same customer.
import calls
import time { Date }
import server/backend { Now, Tx, User }
import ./access
import ./customer_names
import ./days
import ./order { Cancellation }
import ./order_book
import ./state { State }

pub data ListedOrder { key number: Int, quantity: Int, model_code: Text }

// Whether this order can be canceled, and at least one more would go with it.
export query has_more(user: User, now: Now, db: State, number: Int) -> Bool {
  today = days.today(db, now)
  access.may_cancel(db, user, number, today) and covered(db, user, today, number).size > 1
}

// This order and those that would go with it, lowest number first.
export query list(user: User, now: Now, db: State, number: Int) -> List<ListedOrder> {
  today = days.today(db, now)
  if access.cancel_refusal(access.order(db, user, number), today) is some(reason) {
    fail calls.invalid(reason)
  }

  covered(db, user, today, number).map(each => listed(db, each))
}

// `numbers` are the orders that were confirmed, so one that has been placed since is left alone.
export mutation cancel(user: User, edit db: State, edit tx: Tx, numbers: List<Int>) {
  today = days.today(db, tx.now)
  if numbers.filter(number => not access.may_cancel(db, user, number, today)).min()
      is some(lowest) {
    fail calls.invalid("Order {lowest} can no longer be canceled, so none were.")
  }

  if numbers.any(number => customer_of(db, user, number) != customer_of(db, user, numbers[0])) {
    fail calls.invalid("Those orders aren't all for one customer, so none were canceled.")
  }

  for number in numbers {
    var saved = db.orders.get(number) else panic("it was just checked")
    saved.cancellation = Cancellation { user_id: tx.user_id, at: tx.now }
    db.orders.put(number, saved)
  }
}

fn covered(db: State, user: User, today: Date, number: Int) -> List<Int> {
  customer = customer_of(db, user, number)
  access.order_numbers(db, user)
    .filter(other => {
      customer_of(db, user, other) == customer and access.may_cancel(db, user, other, today)
    })
    .sorted()
}

fn customer_of(db: State, user: User, number: Int) -> Text {
  customer_names.key(access.customer(db, user, number) else panic("they may open the order"))
}

fn listed(db: State, number: Int) -> ListedOrder {
  saved = db.orders.get(number) else panic("it was just listed")
  ListedOrder {
    number,
    quantity: saved.slots.size,
    model_code: order_book.model_of(db, saved).code,
  }
}
