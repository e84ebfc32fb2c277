// Proves that an order's customer makes no difference to what other sales staff are sent. Nothing
// calls this code. It has the exports that can look inside a saved customer, and main.stet
// claims that nothing else can.
import time { Date }
import extra/data_table { Query }
import server/backend { Now, Tx, User }
import server/private_rows { Private }
import ./access
import ./customer_orders
import ./order_book
import ./roles { Role }
import ./state { Customer, State }
import ./days

type Outcome<T, E> = replied(T) | refused(E)

fn outcome<T, E>(call: fn() -> T fails E) -> Outcome<T, E> {
  :replied(call() catch failure { return :refused(failure) })
}

// Gives an order another customer, unless `user` may know who that is. This doesn't ask
// access.stet, or a mistake there would change the rule along with the code.
fn change_secret(edit db: State, user: User, number: Int, other: Customer) {
  stored = db.customers.get(number) else return
  if stored.owner == user.id or user.role >= Role.planner.rank() { return }
  db.customers.put(number, Private(stored.owner, other))
}

pub fn opening_an_order_tells_nothing(
  edit db: State,
  user: User,
  now: Now,
  asked: Int,
  number: Int,
  other: Customer,
) -> ProofOnly<Bool> fails nothing {
  claim result

  before = outcome(() => order_book.get(user, now, db, asked))
  change_secret(edit db, user, number, other)
  after = outcome(() => order_book.get(user, now, db, asked))
  proof_only(identical(before, after))
}

pub fn listing_orders_tells_nothing(
  edit db: State,
  user: User,
  now: Now,
  query: Query,
  number: Int,
  other: Customer,
) -> ProofOnly<Bool> fails nothing {
  claim result

  before = outcome(() => order_book.list(user, now, db, query))
  change_secret(edit db, user, number, other)
  after = outcome(() => order_book.list(user, now, db, query))
  proof_only(identical(before, after))
}

pub fn offering_to_cancel_all_tells_nothing(
  edit db: State,
  user: User,
  now: Now,
  asked: Int,
  number: Int,
  other: Customer,
) -> ProofOnly<Bool> fails nothing {
  claim result

  before = outcome(() => customer_orders.has_more(user, now, db, asked))
  change_secret(edit db, user, number, other)
  after = outcome(() => customer_orders.has_more(user, now, db, asked))
  proof_only(identical(before, after))
}

pub fn asking_to_cancel_all_tells_nothing(
  edit db: State,
  user: User,
  now: Now,
  asked: Int,
  number: Int,
  other: Customer,
) -> ProofOnly<Bool> fails nothing {
  claim result

  before = outcome(() => customer_orders.list(user, now, db, asked))
  change_secret(edit db, user, number, other)
  after = outcome(() => customer_orders.list(user, now, db, asked))
  proof if before is :replied(_) {
    covers_the_same(old db, db, user, days.today(db, now), asked)
  }

  proof_only(identical(before, after))
}

// Two lists that are in order and have the same numbers are the same list.
proof fn covers_the_same(a: State, b: State, user: User, today: Date, asked: Int) {
  require identical(a.orders, b.orders)
  require every number: Int {
    access.customer(a, user, number) == access.customer(b, user, number)
  }

  require customer_orders.covered(a, user, today, asked) returns _
  require customer_orders.covered(b, user, today, asked) returns _
  claim identical(
    customer_orders.covered(a, user, today, asked),
    customer_orders.covered(b, user, today, asked),
  )

  (first, second) =
    (customer_orders.covered(a, user, today, asked), customer_orders.covered(b, user, today, asked))
  prove every number: Int { first.has(number) == second.has(number) }
  same_members_sorted(first, second, (x, y) => x < y)
}

pub fn canceling_all_tells_nothing(
  edit db: State,
  edit tx: Tx,
  user: User,
  asked: List<Int>,
  number: Int,
  other: Customer,
) -> ProofOnly<Bool> fails nothing {
  claim result

  var changed = copy db

  // allow(lost-edit): only the replies are compared.
  change_secret(edit changed, user, number, other)
  before = outcome(() => customer_orders.cancel(user, edit db, edit tx, asked))
  after = outcome(() => customer_orders.cancel(user, edit changed, edit tx, asked))
  proof_only(identical(before, after))
}
