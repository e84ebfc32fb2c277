// What to offer for an order that's refused. A date can be refused though an earlier one isn't, and
// a quantity though a larger one isn't, so each is tried in turn. A quick trial proposes an offer,
// and making room for it on a copy of the data decides.
import ./days
import ./lifting { Trials }
import ./moves { Rebooked }
import ./orders
import ./orders { NoRoom }
import ./quotes { Miss, Request }
import ./state { State }

// A search tries nothing more once it has checked this many positions against a limit, so that the
// largest line is answered within a second.
const usual_checks = 5_000_000

// Returns the miss with the first later date that would be accepted. If that needs room, it also
// returns the data as it would then be.
pub fn later_date(
  db: State,
  request: Request,
  refused: NoRoom,
  seller_id: Str,
  now: Moment,
  most_checks: Int = usual_checks,
) -> (Miss, Rebooked?) {
  miss = refused.miss
  room = refused.room else return (miss, none)
  var trials = Trials(room.row())

  // A date that adds no positions only leaves fewer orders movable. So there's no need to try a day
  // off, or any day beyond the horizon.
  for date in request.ship_by.through(days.horizon(days.today(db, now))) {
    if date == miss.earliest { break }
    if date == request.ship_by or days.positions_on(db, date) == 0 { continue }
    if trials.checks >= most_checks { return (Miss { ..miss, is_cut_short: true }, none) }

    later = Request { ..request, ship_by: date }
    if room.seems_to_have(db, later, edit trials)
        and room.try_out(db, orders.next_number(db), later, seller_id, now) is some(rebooked) {
      return (Miss { ..miss, earliest: date }, rebooked)
    }
  }

  (miss, none)
}

// The largest smaller quantity that would be accepted by the same date, or 0.
pub fn fewer_units(
  db: State,
  request: Request,
  refused: NoRoom,
  seller_id: Str,
  now: Moment,
  most_checks: Int = usual_checks,
) -> Int {
  in_time = refused.miss.in_time
  room = refused.room else return in_time
  var trials = Trials(room.row())
  for quantity in reverse in_time + 1..request.quantity {
    if trials.checks >= most_checks { break }

    fewer = Request { ..request, quantity }
    if room.seems_to_have(db, fewer, edit trials)
        and room.try_out(db, orders.next_number(db), fewer, seller_id, now) is not none {
      return quantity
    }
  }

  in_time
}
