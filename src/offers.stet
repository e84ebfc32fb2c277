// What to offer for an order that's refused. A date can be refused though an earlier one isn't, and
// a quantity though a larger one isn't, so each is tried in turn. A quick trial proposes an offer,
// and making room for it on a copy of the data decides.
import time { Date }
import ./booking
import ./booking { NoRoom }
import ./days
import ./line
import ./moves { Rebooked }
import ./order { Slot }
import ./quotes
import ./quotes { Request }
import ./state { State }

// A search tries nothing more once it has checked this many positions against a limit, so that the
// largest line is answered within a second.
const usual_checks = 5_000_000

// `ship_by` is the first later date that would be accepted, if there's one. If the search
// `is_cut_short`, it's the date that works with nothing moved, and a sooner one may work too.
// `rebooked` has the order booked for that date, or with no date, the units that would fit at all.
pub data DateOffer { ship_by: Date?, is_cut_short: Bool, rebooked: Rebooked }

// Whether the date, if there's one, is later, and the order would be accepted with it.
pub spec fn is_good_date(
  db: State,
  request: Request,
  offer: Date?,
  seller_id: Str,
  now: Moment,
) -> Bool {
  ship_by = offer else return true
  ship_by > request.ship_by
    and booking.is_acceptable(db, Request { ..request, ship_by }, seller_id, now)
}

// Whether the quantity, unless it's 0, is smaller, and the order would be accepted with it.
pub spec fn is_good_quantity(
  db: State,
  request: Request,
  quantity: Int,
  seller_id: Str,
  now: Moment,
) -> Bool {
  quantity == 0
    or (0 < quantity < request.quantity
      and booking.is_acceptable(db, Request { ..request, quantity }, seller_id, now))
}

pub fn later_date(
  db: State,
  request: Request,
  refused: NoRoom,
  seller_id: Str,
  now: Moment,
  most_checks: Int = usual_checks,
) -> DateOffer {
  proved require refused.is_for(db, request, now)
  claim is_good_date(db, request, result.ship_by, seller_id, now)
  claim quotes.is_no_worse(db, days.today(db, now), request, result.ship_by)

  proof unmoved_date_is_good(db, request, refused, seller_id, now)
  room = refused.room
    else return unmoved_offer(db, request, refused, seller_id, now, is_cut_short: false)
  var search = room.search()

  // A date that adds no positions only leaves fewer orders movable. So there's no need to try a day
  // off, or any day beyond the horizon.
  for date in request.ship_by.through(days.horizon(days.today(db, now))) {
    if refused.shortfall.last_day is some(unmoved) and date >= unmoved { break }
    if date == request.ship_by or days.positions_on(db, date) == 0 { continue }
    if search.checks() >= most_checks {
      return unmoved_offer(db, request, refused, seller_id, now, is_cut_short: true)
    }

    later = Request { ..request, ship_by: date }
    if search.seems_to_have_room(db, later)
        and room.try_out(db, booking.next_number(db), later, seller_id, now) is some(rebooked) {
      return DateOffer { ship_by: date, is_cut_short: false, rebooked }
    }
  }

  unmoved_offer(db, request, refused, seller_id, now, is_cut_short: false)
}

// The largest smaller quantity that would be accepted by the same date, or 0.
pub fn fewer_units(
  db: State,
  request: Request,
  refused: NoRoom,
  seller_id: Str,
  now: Moment,
  most_checks: Int = usual_checks,
) -> Int {
  proved require refused.is_for(db, request, now)
  claim is_good_quantity(db, request, result, seller_id, now)
    and result >= refused.shortfall.units_in_time

  proof unmoved_quantity_is_good(db, request, refused, seller_id, now)
  unmoved = refused.shortfall.units_in_time
  room = refused.room else return unmoved
  var search = room.search()
  for quantity in reverse unmoved + 1..request.quantity {
    if search.checks() >= most_checks { break }

    fewer = Request { ..request, quantity }
    if search.seems_to_have_room(db, fewer)
        and room.try_out(db, booking.next_number(db), fewer, seller_id, now) is not none {
      return quantity
    }
  }

  unmoved
}

// ## What fits with nothing moved

fn unmoved_offer(
  db: State,
  request: Request,
  refused: NoRoom,
  seller_id: Str,
  now: Moment,
  is_cut_short: Bool,
) -> DateOffer {
  var trial = copy db
  if refused.slots.last() is some(last) {
    later = Request { ..request, ship_by: last.date }
    trial.orders.insert(booking.next_number(db), later.as_order(refused.slots, seller_id, now))
  }

  rebooked = Rebooked { db: trial, moved: [] }
  DateOffer { ship_by: refused.shortfall.last_day, is_cut_short, rebooked }
}

proof fn unmoved_date_is_good(
  db: State,
  request: Request,
  refused: NoRoom,
  seller_id: Str,
  now: Moment,
) {
  require refused.is_for(db, request, now)
  claim is_good_date(db, request, refused.shortfall.last_day, seller_id, now)

  slots = refused.slots
  if refused.shortfall.last_day is some(ship_by) {
    prove every i in 0..slots.size { slots[i].date <= ship_by }
    prove ship_by > request.ship_by
    prove booking.is_acceptable(db, Request { ..request, ship_by }, seller_id, now)
  }
}

// The units that are in time keep every limit without the rest.
proof fn unmoved_quantity_is_good(
  db: State,
  request: Request,
  refused: NoRoom,
  seller_id: Str,
  now: Moment,
) {
  require refused.is_for(db, request, now)
  claim is_good_quantity(db, request, refused.shortfall.units_in_time, seller_id, now)

  in_time = refused.slots.filter(slot => slot.date <= request.ship_by)
  prove every i in 0..refused.slots.size, j in 0..refused.slots.size {
    if i < j { line.is_before(refused.slots[i], refused.slots[j]) }
  }

  prove every i in 1..in_time.size { line.is_before(in_time[i - 1], in_time[i]) }
  prove every feature_id: Text, run: List<Slot> {
    run.count(slot => line.is_fitted(db, feature_id, slot) or in_time.has(slot))
      <= run.count(slot => line.is_fitted(db, feature_id, slot) or refused.slots.has(slot))
  }

  prove line.has_room(db, request.model_id, in_time)
  prove line.can_take(db, days.today(db, now), request.model_id, in_time)
}
