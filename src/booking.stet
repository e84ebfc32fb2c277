// Saving a new order. Placing one does this to the saved data, and a quote does it to a copy.
import time { Date }
import ./days
import ./line
import ./moves
import ./moves { Room }
import ./order { Slot }
import ./quotes
import ./quotes { Request, Shortfall }
import ./state { State }

const first_number = 1001

// `date` is the promised date, and `last_day` is the day of the last unit. `moved` has the numbers
// of the orders that made room.
pub data Promise { number: Int, date: Date, last_day: Date, moved: List<Int> = [] }

// `slots` are where the units would go with nothing lifted, which is too late. `room` is none if no
// order can move.
pub data NoRoom { shortfall: Shortfall, slots: List<Slot>, room: Room? }

// Whether this is how `book` would refuse the request.
pub spec fn NoRoom.is_for(self, db: State, request: Request, now: Moment) -> Bool {
  today = days.today(db, now)
  request.ship_by > today
    and db.models.row(request.model_id)?.is_retired == false
    and @slots.size <= request.quantity
    and line.can_take(db, today, request.model_id, @slots)
    and @shortfall.deadline <= days.horizon(today)
    and @shortfall.units_in_time == @slots.count(slot => slot.date <= request.ship_by)
    and @shortfall.units_in_time < request.quantity
    and @shortfall.last_day
      == (if @slots.size == request.quantity { @slots.last()?.date } else { none })
    and quotes.is_no_worse(db, today, request, @shortfall.last_day)
    and if @room is some(room) {
      room.shows(db, today) and identical(Room.of(db, today), some(room))
    }
}

// Orders are never removed, so no number is used twice.
pub fn next_number(db: State) -> Int { first_number + db.orders.size() }

// Whether the order has been saved as it was asked for, and `promise` is true of it and of the
// orders that moved. If none did, it's in the earliest open positions.
pub spec fn is_booked(
  before: State,
  after: State,
  request: Request,
  promise: Promise,
  seller_id: Str,
  now: Moment,
) -> Bool {
  order = after.orders.row(promise.number) else return false
  today = days.today(before, now)
  request.is_saved_as(order, seller_id, today)
    and promise.date == order.promised
    and promise.last_day == order.slots.last()?.date
    and moves.made_room(before, after, promise.number, promise.moved, request.ship_by, now)
    and if promise.moved.is_empty() {
      line.can_take(before, today, request.model_id, order.slots)
        and quotes.is_soonest(before, today, request.model_id, request.quantity, order.slots)
    }
}

// Whether the order fits as things are, or room can be made for it. `place` accepts any such order.
pub spec fn is_acceptable(db: State, request: Request, seller_id: Str, now: Moment) -> Bool {
  today = days.today(db, now)
  fits = any slots: List<Slot> {
    slots.size == request.quantity
      and line.can_take(db, today, request.model_id, slots)
      and every slot in slots { slot.date <= request.ship_by }
  }

  has_room = Room.of(db, today) is some(room)
    and room.try_out(db, next_number(db), request, seller_id, now) is not none
  db.models.row(request.model_id)?.is_retired == false
    and request.ship_by > today
    and (fits or has_room)
}

// Saves an order, and makes room for it if need be. If this fails, `db` mustn't be saved.
pub fn book(edit db: State, request: Request, seller_id: Str, now: Moment) -> Promise {
  claim if succeeds {
    (old db).models.row(request.model_id)?.is_retired == false
      and line.is_safely_rebooked(old db, db)
      and is_booked(old db, db, request, result, seller_id, now)
  }

  claim if fails NoRoom(refused) { refused.is_for(old db, request, now) }
  claim if is_acceptable(old db, request, seller_id, now) { succeeds }

  answer = quotes.answer(db, days.today(db, now), request)
  number = next_number(db)
  var moved = List<Int>()
  if answer.shortfall is some(shortfall) {
    room = Room.of(db, days.today(db, now))
      else fail NoRoom { shortfall, slots: answer.slots, room: none }
    moved = moves.make_room(edit db, room, number, request, seller_id, now)
      else fail NoRoom { shortfall, slots: answer.slots, room }
  } else {
    db.orders.insert(number, request.as_order(answer.slots, seller_id, now))
    prove line.is_safely_rebooked(old db, db) by {
      if line.is_sound(old db) {
        line.new_order_is_sound(old db, db, days.today(old db, now), number)
      }
    }
  }

  placed = db.orders.get(number) else panic("it was just saved")
  prove request.is_saved_as(placed, seller_id, days.today(old db, now))
  prove placed.last_day() == placed.slots.last()?.date
  prove moves.made_room(old db, db, number, moved, request.ship_by, now)
  prove moves.made_room(old db, db, number, moved.sorted(), request.ship_by, now)
  Promise { number, date: placed.promised, last_day: placed.last_day(), moved: moved.sorted() }
}
