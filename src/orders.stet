// Placing and canceling orders. Changes are saved one at a time, so of two orders that arrive
// together, the second is fitted around the first.
import calls
import time { Date }
import server/backend { Tx, User }
import server/private_rows { Private }
import ../share/dates
import ./access
import ./days
import ./line
import ./moves
import ./order { Cancellation, Order, Slot }
import ./quotes
import ./quotes { Answer, Miss, Request }
import ./roles { Role }
import ./state { Customer, CustomerName, State }

const first_number = 1001

// `date` is the promised date, and `last_day` is the day of the last unit. `moved` has the numbers
// of the orders that made room.
pub data Promise { number: Int, date: Date, last_day: Date, moved: List<Int> = [] }

// Orders are never removed, so no number is used twice.
pub fn next_number(db: State) -> Int { first_number + db.orders.size() }

export mutation place(
  edit db: State,
  edit tx: Tx,
  request: Request,
  customer: CustomerName,
) -> Promise {
  claim if succeeds and line.is_sound(old db) { line.is_sound(db) } by {
    line.new_order_is_sound(old db, db, days.today(old db, tx.now), result.number)
  }

  // The order is saved as it was asked for, in the earliest positions, and its seller is told the
  // day of its last unit. That's its promised date too, unless it can wait.
  spec today = days.today(old db, (old tx).now)
  claim if succeeds {
    db.orders.row(result.number) is some(order)
      and (order.model_id, order.slots.size, order.ship_by, order.can_wait)
        == (request.model_id, request.quantity, request.ship_by, request.can_wait)
      and order.cancellation is none
      and result.date == order.promised
      and result.last_day == order.slots.last()?.date
      and result.date == if request.can_wait { request.ship_by } else { result.last_day }
      and result.date <= request.ship_by
      and line.can_take(old db, today, request.model_id, order.slots)
      and quotes.is_soonest(old db, today, request, order.slots)
  }

  // It's never refused if the model is on sale and the line could build it in time.
  claim every slots: List<Slot> {
    if (old db).models.row(request.model_id)?.is_retired == false
        and slots.size == request.quantity
        and line.can_take(old db, today, request.model_id, slots)
        and every slot in slots { slot.date <= request.ship_by } {
      succeeds
    }
  }

  answer = quotes.answer(db, days.today(db, tx.now), request)
  promise = book(edit db, request, answer, tx.user_id, tx.now) catch miss {
    fail calls.invalid(refusal(miss))
  }

  db.customers.insert(promise.number, Private(tx.user_id, Customer { name: customer }))
  promise
}

// Saves the order where `answer` puts it, or else makes room for it. If it can't, this fails with
// the answer's miss, and `db` mustn't be saved.
pub fn book(
  edit db: State,
  request: Request,
  answer: Answer,
  seller_id: Str,
  now: Moment,
) -> Promise {
  number = next_number(db)
  var moved = List<Int>()
  if answer.miss is some(miss) {
    moved = moves.make_room(edit db, number, request, seller_id, now) else fail miss
  } else {
    db.orders.insert(number, request.as_order(answer.slots, seller_id, now))
  }

  placed = db.orders.get(number) else panic("it was just saved")
  Promise { number, date: placed.promised, last_day: placed.last_day(), moved: moved.sorted() }
}

fn refusal(miss: Miss) -> Text {
  match miss.earliest {
    some(date) => "{miss.reason} The earliest date for this order is {dates.short(date)}."
    none => "{miss.reason} This order can't be built in the next {days.days_ahead} days."
  }
}

export mutation cancel(user: User, edit db: State, edit tx: Tx, number: Int) {
  claim if succeeds and line.is_sound(old db) { line.is_sound(db) } by {
    line.light_change_is_sound(old db, db)
  }

  claim succeeds
    == ((old db).orders.row(number) is some(order)
      and (order.seller_id == user.id or user.role >= Role.planner.rank())
      and order.cancellation is none
      and every slot in order.slots { slot.date > days.today(old db, tx.now) })
  claim if succeeds {
    db.orders.row(number)?.cancellation?.user_id == tx.user_id
      and db.orders.differs_only_at(old db.orders, number)
  }

  var saved = access.order(db, user, number)
  if access.cancel_refusal(saved, days.today(db, tx.now)) is some(reason) {
    fail calls.invalid(reason)
  }

  saved.cancellation = Cancellation { user_id: tx.user_id, at: tx.now }
  db.orders.put(number, saved)
}
