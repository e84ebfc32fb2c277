// Placing and canceling orders. Changes are saved one at a time, so of two orders that arrive
// together, the second is fitted around the first.
import calls
import server/backend { Tx, User }
import server/private_rows { Private }
import ../share/dates
import ../share/words
import ./access
import ./booking
import ./booking { NoRoom, Promise }
import ./days
import ./line
import ./moves
import ./offers
import ./offers { DateOffer }
import ./order { Cancellation, Slot }
import ./quotes { Request }
import ./roles { Role }
import ./state { Customer, CustomerName, State }

export mutation place(
  edit db: State,
  edit tx: Tx,
  request: Request,
  customer: CustomerName,
) -> Promise {
  claim if succeeds and line.is_sound(old db) { line.is_sound(db) }
  claim if succeeds {
    booking.is_booked(old db, db, request, result, tx.user_id, tx.now)
  }

  // That says this too, but the proofs in rules.stet need it said of each row.
  claim if succeeds {
    every number: Int {
      identical(db.orders.row(number), (old db).orders.row(number))
        or moves.has_moved(old db, db, number, result.number, request.ship_by, tx.now)
        or (number == result.number and (old db).orders.row(number) is none)
    }
  }

  // Nobody who has a promise is worse off for it.
  claim if succeeds {
    every number: Int {
      if (old db).orders.row(number) is some(was) {
        db.orders.row(number) is some(order)
          and (order.promised, order.model_id, order.slots.size)
            == (was.promised, was.model_id, was.slots.size)
          and order.cancellation == was.cancellation
          and every slot in order.slots { slot.date <= was.promised }
          and (was.can_wait or order.slots == was.slots)
      }
    }
  }

  // It's never refused if the model is on sale and the line could build it in time, and then
  // nothing moves.
  spec today = days.today(old db, (old tx).now)
  claim every slots: List<Slot> {
    if (old db).models.row(request.model_id)?.is_retired == false
        and slots.size == request.quantity
        and line.can_take(old db, today, request.model_id, slots)
        and every slot in slots { slot.date <= request.ship_by } {
      succeeds and result.moved.is_empty()
    }
  }

  claim if booking.is_acceptable(old db, request, (old tx).user_id, (old tx).now) { succeeds }

  before = copy db
  promise = booking.book(edit db, request, tx.user_id, tx.now) catch NoRoom(refused) {
    later = offers.later_date(before, request, refused, tx.user_id, tx.now)
    fail calls.invalid("{refused.shortfall.reason} {in_words(later)}")
  }

  db.customers.insert(promise.number, Private(tx.user_id, Customer { name: customer }))
  promise
}

fn in_words(offer: DateOffer) -> Text {
  match (offer.ship_by, offer.is_cut_short) {
    (some(date), false) => "The earliest date for this order is {dates.short(date)}."
    (none, false) => "This order can't be built in the next {days.days_ahead} days."
    (some(date), true) => "This order can be built by {dates.short(date)}. {words.cut_short}"
    (none, true) => "No later date was found for this order. {words.cut_short}"
  }
}

export mutation cancel(user: User, edit db: State, edit tx: Tx, number: Int) {
  claim if succeeds and line.is_sound(old db) { line.is_sound(db) } by {
    line.light_change_is_sound(old db, db)
  }

  claim succeeds
    == ((old db).orders.row(number) is some(order)
      and (order.seller_id == user.id or user.role >= Role.planner.rank())
      and order.cancellation is none
      and every slot in order.slots { slot.date > days.today(old db, tx.now) })
  claim if succeeds {
    db.orders.row(number)?.cancellation?.user_id == tx.user_id
      and db.orders.differs_only_at(old db.orders, number)
  }

  var saved = access.order(db, user, number)
  if access.cancel_refusal(saved, days.today(db, tx.now)) is some(reason) {
    fail calls.invalid(reason)
  }

  saved.cancellation = Cancellation { user_id: tx.user_id, at: tx.now }
  db.orders.put(number, saved)
}
