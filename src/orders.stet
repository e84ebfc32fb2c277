// Placing and canceling orders. Changes are saved one at a time, so of two orders that arrive
// together, the second is fitted around the first.
import calls
import time { Date }
import server/backend { Tx, User }
import server/private_rows { Private }
import ../share/dates
import ../share/words
import ./access
import ./days
import ./line
import ./moves
import ./moves { Room }
import ./offers
import ./order { Cancellation, Order, Slot }
import ./quotes
import ./quotes { Miss, Request }
import ./roles { Role }
import ./state { Customer, CustomerName, State }

const first_number = 1001

// `date` is the promised date, and `last_day` is the day of the last unit. `moved` has the numbers
// of the orders that made room.
pub data Promise { number: Int, date: Date, last_day: Date, moved: List<Int> = [] }

// `slots` are where the units would go with nothing lifted, which is too late. `room` is none if no
// order can move.
pub data NoRoom { miss: Miss, slots: List<Slot>, room: Room? }

// Whether this is how `book` would refuse the request.
pub spec fn NoRoom.is_for(self, db: State, request: Request, now: Moment) -> Bool {
  today = days.today(db, now)
  request.ship_by > today
    and db.models.row(request.model_id)?.is_retired == false
    and @slots.size <= request.quantity
    and line.can_take(db, today, request.model_id, @slots)
    and @miss.in_time == @slots.count(slot => slot.date <= request.ship_by)
    and @miss.in_time < request.quantity
    and @miss.earliest == (if @slots.size == request.quantity { @slots.last()?.date } else { none })
    and offers.is_no_worse(db, today, request, @miss.earliest)
    and if @room is some(room) {
      room.shows(db, today) and identical(Room.of(db, today), some(room))
    }
}

// Orders are never removed, so no number is used twice.
pub fn next_number(db: State) -> Int { first_number + db.orders.size() }

// Whether the order has been saved as it was asked for, and `promise` is true of it and of the
// orders that moved. If none did, it's in the earliest open positions.
pub spec fn is_booked(
  before: State,
  after: State,
  request: Request,
  promise: Promise,
  seller_id: Str,
  now: Moment,
) -> Bool {
  order = after.orders.row(promise.number) else return false
  today = days.today(before, now)
  request.is_saved_as(order, seller_id, today)
    and promise.date == order.promised
    and promise.last_day == order.slots.last()?.date
    and moves.made_room(before, after, promise.number, promise.moved, request.ship_by, now)
    and if promise.moved.is_empty() {
      line.can_take(before, today, request.model_id, order.slots)
        and quotes.is_soonest(before, today, request, order.slots)
    }
}

// Whether the order fits as things are, or room can be made for it. `place` accepts any such order.
pub spec fn is_acceptable(db: State, request: Request, seller_id: Str, now: Moment) -> Bool {
  today = days.today(db, now)
  fits = any slots: List<Slot> {
    slots.size == request.quantity
      and line.can_take(db, today, request.model_id, slots)
      and every slot in slots { slot.date <= request.ship_by }
  }

  has_room = Room.of(db, today) is some(room)
    and room.try_out(db, next_number(db), request, seller_id, now) is not none
  db.models.row(request.model_id)?.is_retired == false
    and request.ship_by > today
    and (fits or has_room)
}

export mutation place(
  edit db: State,
  edit tx: Tx,
  request: Request,
  customer: CustomerName,
) -> Promise {
  claim if succeeds and line.is_sound(old db) { line.is_sound(db) }
  claim if succeeds { is_booked(old db, db, request, result, tx.user_id, tx.now) }

  // That says this too, but the proofs in rules.stet need it said of each row.
  claim if succeeds {
    every number: Int {
      identical(db.orders.row(number), (old db).orders.row(number))
        or moves.has_moved(old db, db, number, result.number, request.ship_by, tx.now)
        or (number == result.number and (old db).orders.row(number) is none)
    }
  }

  // Nobody who has a promise is worse off for it.
  claim if succeeds {
    every number: Int {
      if (old db).orders.row(number) is some(was) {
        db.orders.row(number) is some(order)
          and (order.promised, order.model_id, order.slots.size)
            == (was.promised, was.model_id, was.slots.size)
          and order.cancellation == was.cancellation
          and every slot in order.slots { slot.date <= was.promised }
          and (was.can_wait or order.slots == was.slots)
      }
    }
  }

  // It's never refused if the model is on sale and the line could build it in time, and then
  // nothing moves.
  spec today = days.today(old db, (old tx).now)
  claim every slots: List<Slot> {
    if (old db).models.row(request.model_id)?.is_retired == false
        and slots.size == request.quantity
        and line.can_take(old db, today, request.model_id, slots)
        and every slot in slots { slot.date <= request.ship_by } {
      succeeds and result.moved.is_empty()
    }
  }

  claim if is_acceptable(old db, request, (old tx).user_id, (old tx).now) { succeeds }

  before = copy db
  promise = book(edit db, request, tx.user_id, tx.now) catch NoRoom(refused) {
    fail calls.invalid(refusal(offers.later_date(before, request, refused, tx.user_id, tx.now).0))
  }

  db.customers.insert(promise.number, Private(tx.user_id, Customer { name: customer }))
  promise
}

// Saves an order, and makes room for it if need be. If this fails, `db` mustn't be saved.
pub fn book(edit db: State, request: Request, seller_id: Str, now: Moment) -> Promise {
  claim if succeeds {
    (old db).models.row(request.model_id)?.is_retired == false
      and line.is_safely_rebooked(old db, db)
      and is_booked(old db, db, request, result, seller_id, now)
  }

  claim if fails NoRoom(refused) { refused.is_for(old db, request, now) }
  claim if is_acceptable(old db, request, seller_id, now) { succeeds }

  answer = quotes.answer(db, days.today(db, now), request)
  number = next_number(db)
  var moved = List<Int>()
  if answer.miss is some(miss) {
    room = Room.of(db, days.today(db, now))
      else fail NoRoom { miss, slots: answer.slots, room: none }
    moved = moves.make_room(edit db, room, number, request, seller_id, now)
      else fail NoRoom { miss, slots: answer.slots, room }
  } else {
    db.orders.insert(number, request.as_order(answer.slots, seller_id, now))
    prove line.is_safely_rebooked(old db, db) by {
      if line.is_sound(old db) {
        line.new_order_is_sound(old db, db, days.today(old db, now), number)
      }
    }
  }

  placed = db.orders.get(number) else panic("it was just saved")
  prove request.is_saved_as(placed, seller_id, days.today(old db, now))
  prove placed.last_day() == placed.slots.last()?.date
  prove moves.made_room(old db, db, number, moved, request.ship_by, now)
  prove moves.made_room(old db, db, number, moved.sorted(), request.ship_by, now)
  Promise { number, date: placed.promised, last_day: placed.last_day(), moved: moved.sorted() }
}

fn refusal(miss: Miss) -> Text {
  offer = match (miss.earliest, miss.is_cut_short) {
    (some(date), false) => "The earliest date for this order is {dates.short(date)}."
    (none, false) => "This order can't be built in the next {days.days_ahead} days."
    (some(date), true) => "This order can be built by {dates.short(date)}. {words.cut_short}"
    (none, true) => "No later date was found for this order. {words.cut_short}"
  }

  "{miss.reason} {offer}"
}

export mutation cancel(user: User, edit db: State, edit tx: Tx, number: Int) {
  claim if succeeds and line.is_sound(old db) { line.is_sound(db) } by {
    line.light_change_is_sound(old db, db)
  }

  claim succeeds
    == ((old db).orders.row(number) is some(order)
      and (order.seller_id == user.id or user.role >= Role.planner.rank())
      and order.cancellation is none
      and every slot in order.slots { slot.date > days.today(old db, tx.now) })
  claim if succeeds {
    db.orders.row(number)?.cancellation?.user_id == tx.user_id
      and db.orders.differs_only_at(old db.orders, number)
  }

  var saved = access.order(db, user, number)
  if access.cancel_refusal(saved, days.today(db, tx.now)) is some(reason) {
    fail calls.invalid(reason)
  }

  saved.cancellation = Cancellation { user_id: tx.user_id, at: tx.now }
  db.orders.put(number, saved)
}
