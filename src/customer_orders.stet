// Canceling a customer's orders in one go. For sales staff those are only their own, and nothing
// here shows whether another seller has the same customer.
import calls
import time { Date }
import server/backend { Now, Tx, User }
import ./access
import ./customer_names
import ./days
import ./line
import ./order { Cancellation, Order }
import ./roles { Role }
import ./state { State }

pub data ListedOrder { key number: Int, quantity: Int, model_code: Text }

// This doesn't ask access.stet, or a mistake there would change the claims along with the code.
spec fn is_cancelable(db: State, user: User, today: Date, number: Int) -> Bool {
  db.orders.row(number) is some(order)
    and (order.seller_id == user.id or user.role >= Role.planner.rank())
    and order.cancellation is none
    and every slot in order.slots { slot.date > today }
}

spec fn is_same_customer(db: State, user: User, a: Int, b: Int) -> Bool {
  access.customer(db, user, a) is some(name)
    and access.customer(db, user, b) is some(other)
    and customer_names.key(name) == customer_names.key(other)
}

spec fn goes_with(db: State, user: User, today: Date, number: Int, other: Int) -> Bool {
  is_cancelable(db, user, today, other) and is_same_customer(db, user, number, other)
}

// Whether this order can be canceled, and at least one more would go with it.
export query has_more(user: User, now: Now, db: State, number: Int) -> Bool {
  claim succeeds
    and result
      == (is_cancelable(db, user, days.today(db, now), number) and any other: Int {
        other != number and goes_with(db, user, days.today(db, now), number, other)
      })

  today = days.today(db, now)
  access.may_cancel(db, user, number, today)
    and covered(db, user, today, number).any(other => other != number)
}

// This order and those that would go with it, lowest number first.
export query list(user: User, now: Now, db: State, number: Int) -> List<ListedOrder> {
  claim succeeds == is_cancelable(db, user, days.today(db, now), number)
  claim if succeeds {
    every other: Int {
      result.any(it => it.number == other)
        == goes_with(db, user, days.today(db, now), number, other)
    }
  }

  claim if succeeds {
    every i in 1..result.size { result[i - 1].number < result[i].number }
  }

  today = days.today(db, now)
  if access.cancel_refusal(access.order(db, user, number), today) is some(reason) {
    fail calls.invalid(reason)
  }

  covered(db, user, today, number).map(each => listed(db, each))
}

// `numbers` are the orders that were confirmed, so one that has been placed since is left alone.
export mutation cancel(user: User, edit db: State, edit tx: Tx, numbers: List<Int>) {
  claim if succeeds and line.is_sound(old db) { line.is_sound(db) } by {
    line.light_change_is_sound(old db, db)
  }

  claim succeeds == every number in numbers {
    goes_with(old db, user, days.today(old db, tx.now), numbers[0], number)
  }

  // Either every listed order is canceled or none is, and nothing else changes.
  claim if fails { identical(db, old db) }
  claim if succeeds {
    are_canceled(old db, db, numbers, Cancellation { user_id: tx.user_id, at: tx.now })
  }

  // Whatever list is sent, no two customers lose an order by it.
  claim every a: Int, b: Int {
    if db.orders.row(a) != (old db).orders.row(a) and db.orders.row(b) != (old db).orders.row(b) {
      is_same_customer(old db, user, a, b)
    }
  }

  today = days.today(db, tx.now)
  if numbers.filter(number => not access.may_cancel(db, user, number, today)).min()
      is some(lowest) {
    fail calls.invalid("Order {lowest} can no longer be canceled, so none were.")
  }

  if numbers.any(number => customer_of(db, user, number) != customer_of(db, user, numbers[0])) {
    fail calls.invalid("Those orders aren't all for one customer, so none were canceled.")
  }

  for done, number in numbers {
    invariant are_canceled(old db, db, numbers[..done], Cancellation {
      user_id: tx.user_id,
      at: tx.now,
    })

    var saved = db.orders.get(number) else panic("it was just checked")
    saved.cancellation = Cancellation { user_id: tx.user_id, at: tx.now }
    db.orders.put(number, saved)
  }
}

// Whether these orders have been canceled, and that's all that has changed.
spec fn are_canceled(
  before: State,
  after: State,
  numbers: [Int],
  cancellation: Cancellation,
) -> Bool {
  identical(after, State { ..before, orders: after.orders }) and every number: Int {
    if numbers.has(number) {
      before.orders.row(number) is some(was)
        and identical(after.orders.row(number), some(Order { ..was, cancellation }))
    } else {
      identical(after.orders.row(number), before.orders.row(number))
    }
  }
}

// The caller has to be allowed to open order `number`.
pub fn covered(db: State, user: User, today: Date, number: Int) -> List<Int> {
  claim every other: Int {
    result.has(other) == goes_with(db, user, today, number, other)
  }

  claim every i in 1..result.size { result[i - 1] < result[i] }

  customer = customer_of(db, user, number)
  access.order_numbers(db, user).filter(other => {
    customer_of(db, user, other) == customer and access.may_cancel(db, user, other, today)
  })
}

fn customer_of(db: State, user: User, number: Int) -> Text {
  customer_names.key(access.customer(db, user, number) else panic("they may open the order"))
}

fn listed(db: State, number: Int) -> ListedOrder {
  saved = db.orders.get(number) else panic("it was just listed")
  ListedOrder {
    number,
    quantity: saved.slots.size,
    model_code: db.ordered_model(saved.model_id).code,
  }
}
