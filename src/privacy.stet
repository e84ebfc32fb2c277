// Proves that an order's customer makes no difference to what other sales staff are sent. Nothing
// calls this code. It has the queries that can look inside a saved customer, and main.stet
// claims that nothing else can.
import extra/data_table { Query }
import server/backend { Now, User }
import server/private_rows { Private }
import ./customer_orders
import ./order_book
import ./roles { Role }
import ./state { Customer, State }

type Outcome<T, E> = replied(T) | refused(E)

fn outcome<T, E>(call: fn() -> T fails E) -> Outcome<T, E> {
  :replied(call() catch failure { return :refused(failure) })
}

// Gives an order another customer, unless `user` may know who that is. This doesn't ask
// access.stet, or a mistake there would change the rule along with the code.
fn change_secret(edit db: State, user: User, number: Int, other: Customer) {
  stored = db.customers.get(number) else return
  if stored.owner == user.id or user.role >= Role.planner.rank() { return }
  db.customers.put(number, Private(stored.owner, other))
}

pub fn opening_an_order_tells_nothing(
  edit db: State,
  user: User,
  now: Now,
  asked: Int,
  number: Int,
  other: Customer,
) -> ProofOnly<Bool> fails nothing {
  claim result

  before = outcome(() => order_book.get(user, now, db, asked))
  change_secret(edit db, user, number, other)
  after = outcome(() => order_book.get(user, now, db, asked))
  proof_only(identical(before, after))
}

pub fn listing_orders_tells_nothing(
  edit db: State,
  user: User,
  now: Now,
  query: Query,
  number: Int,
  other: Customer,
) -> ProofOnly<Bool> fails nothing {
  claim result

  before = outcome(() => order_book.list(user, now, db, query))
  change_secret(edit db, user, number, other)
  after = outcome(() => order_book.list(user, now, db, query))
  proof_only(identical(before, after))
}

pub fn offering_to_cancel_all_tells_nothing(
  edit db: State,
  user: User,
  now: Now,
  asked: Int,
  number: Int,
  other: Customer,
) -> ProofOnly<Bool> fails nothing {
  claim result

  before = outcome(() => customer_orders.has_more(user, now, db, asked))
  change_secret(edit db, user, number, other)
  after = outcome(() => customer_orders.has_more(user, now, db, asked))
  proof_only(identical(before, after))
}

pub fn asking_to_cancel_all_tells_nothing(
  edit db: State,
  user: User,
  now: Now,
  asked: Int,
  number: Int,
  other: Customer,
) -> ProofOnly<Bool> fails nothing {
  claim result

  before = outcome(() => customer_orders.list(user, now, db, asked))
  change_secret(edit db, user, number, other)
  after = outcome(() => customer_orders.list(user, now, db, asked))
  proof_only(identical(before, after))
}
