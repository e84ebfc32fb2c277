// Who may see and do what with an order. Queries and mutations get their orders and customers from
// these functions, and don't test the user themselves. The exports that set up the line take
// `Staff`, which lets in only planners and admins.
import calls
import time { Date }
import server/backend { User }
import server/private_rows
import server/private_rows { Private }
import ./order { Order }
import ./roles { Role }
import ./state { Customer, State }

fn is_planner(user: User) -> Bool { user.role >= Role.planner.rank() }

// Whether `user` may open and cancel the orders that this person placed.
pub fn may_handle(user: User, seller_id: Str) -> Bool { seller_id == user.id or is_planner(user) }

// The schedule shows everyone which orders exist, so a refusal needn't hide that.
pub fn order(db: State, user: User, number: Int) -> Order {
  claim succeeds
    == (db.orders.row(number) is some(saved)
      and (saved.seller_id == user.id or user.role >= Role.planner.rank()))
  claim if succeeds { db.orders.row(number) == result }

  saved = db.orders.get(number) else fail calls.not_found("There's no order {number}.")
  if not may_handle(user, saved.seller_id) {
    fail calls.forbidden("That's someone else's order. You can open and cancel only your own.")
  }

  saved
}

// The orders that `user` may open, with their numbers.
pub fn orders(db: State, user: User) -> List<(Int, Order)> {
  order_numbers(db, user)
    .map(number => (number, db.orders.get(number) else panic("it was just listed")))
}

pub fn order_numbers(db: State, user: User) -> List<Int> {
  claim every number: Int {
    result.has(number)
      == (db.orders.row(number) is some(saved)
        and (saved.seller_id == user.id or user.role >= Role.planner.rank()))
  }

  claim every i in 1..result.size { result[i - 1] < result[i] }

  if is_planner(user) { return db.orders.all().keys() }
  db.orders.all_with_key(it => it.seller, user.id).keys()
}

// Returns why an order can't be canceled, even by its seller. The page asks this too, so it offers
// only what the server would allow.
pub fn cancel_refusal(saved: Order, today: Date) -> Str? {
  if saved.cancellation is not none { return "That order has already been canceled." }
  if saved.has_started(today) { return "It's too late to cancel, since building has begun." }
  none
}

// Whether there's such an order, and `user` could cancel it today.
pub fn may_cancel(db: State, user: User, number: Int, today: Date) -> Bool {
  db.orders.get(number) is some(saved)
    and may_handle(user, saved.seller_id)
    and cancel_refusal(saved, today) is none
}

// Returns none unless `user` placed the order or is a planner.
pub fn customer(db: State, user: User, number: Int) -> Text? {
  stored = try db.customers.get(number)
  open_customer(user, stored)?.name
}

// main.stet claims that nothing else can look inside a saved customer.
pub fn open_customer(user: User, stored: Private<Customer>) -> read Customer? {
  from stored

  claim (result is not none) == (stored.owner == user.id or user.role >= Role.planner.rank())

  if not may_handle(user, stored.owner) { return none }
  stored.read(private_rows.read_as(stored.owner))
}
