// The histories compare offers with the plain planner's. These compare them with what ordering
// does, on longer days, and stop the search at any point.
import ../share/pace { Pace }
import ./main { march }
import ./order { Order }
import ./quotes { Quantity }
import ./samples { cancel, monday_morning, order_at, sample_state }

const now = monday_morning

type Day = Int where 2 <= it <= 19
type Soon = Int where 2 <= it <= 5

fn model_id(is_icy: Bool) -> Text {
  if is_icy { "icy" } else { "plain" }
}

fn is_accepted_now(db: State, request: Request) -> Bool {
  var trial = copy db

  // allow(lost-edit): only the answer matters.
  _ = booking.book(edit trial, request, "ann", now) catch _ { return false }
  true
}

fn no_room_for(db: State, request: Request) -> NoRoom? {
  var trial = copy db

  // allow(lost-edit): only the answer matters.
  _ = booking.book(edit trial, request, "ann", now) catch NoRoom(refused) { return refused }
  none
}

fn DateOffer.told(self) -> (Date?, Bool) { (@ship_by, @is_cut_short) }

// A line of 12 a day, with whichever of these orders are accepted.
fn line_with(wanted: [(Bool, Quantity, Day, Bool)]) -> State {
  var db = State { features: sample_state().features, models: sample_state().models }
  db.paces.first = Pace { ..db.paces.first, units_per_day: 12 }
  for (is_icy, quantity, day, can_wait) in wanted {
    request = Request {
      model_id: model_id(is_icy),
      quantity: quantity.ceil_div(2),
      ship_by: march(day),
      can_wait,
    }

    if is_accepted_now(db, request) { _ = booking.book(edit db, request, "bo", now) }
  }

  db
}

test "an offer would be accepted, and it's the best unless the search stops early" (
  wanted: [(Bool, Quantity, Day, Bool); 20],
  is_icy: Bool,
  quantity: Quantity,
  day: Soon,
  most_checks: u8,
) {
  set_time_limit(120s)
  db = line_with(wanted)
  request = Request { model_id: model_id(is_icy), quantity, ship_by: march(day) }
  refused = no_room_for(db, request) else return
  unmoved = refused.shortfall.last_day else panic("these orders don't fill the line")
  dates = request.ship_by.through(unmoved)
    .filter(ship_by => is_accepted_now(db, Request { ..request, ship_by }))
  var quantities: List<Int> = [0]
  for fewer in 1..quantity {
    if is_accepted_now(db, Request { ..request, quantity: fewer }) { quantities.push(fewer) }
  }

  whole = later_date(db, request, refused, "ann", now).told()
  expect whole == (some(dates[0]), false)
  expect fewer_units(db, request, refused, "ann", now) == quantities.last()

  hurried = later_date(db, request, refused, "ann", now, most_checks: most_checks).told()
  expect hurried == whole or hurried == (some(unmoved), true)
  expect dates.has(unmoved) and quantities.has(refused.shortfall.units_in_time)
  in_time = fewer_units(db, request, refused, "ann", now, most_checks: most_checks)
  expect in_time == quantities.last() or in_time == refused.shortfall.units_in_time
}

// Each takes step 4 in its own way, one on a row and the other on the saved orders.
test "a quick trial finds room just when making room does" (
  wanted: [(Bool, Quantity, Day, Bool); 20],
  is_canceled: [Bool; 4],
  rushes: [(Bool, Quantity, Day); 12],
) {
  set_time_limit(120s)

  // Canceling the first orders leaves gaps, so that an order can move to sooner positions.
  var db = line_with(wanted)
  for i in 0..is_canceled.size {
    if is_canceled[i] { cancel(edit db, 1001 + i) }
  }

  room = moves.Room.of(db, march(1)) else return
  var search = room.search()
  for (is_icy, quantity, day) in rushes {
    request = Request { model_id: model_id(is_icy), quantity, ship_by: march(day) }
    if quotes.answer(db, march(1), request).shortfall is none { continue }
    expect search.seems_to_have_room(db, request) == is_accepted_now(db, request)
  }
}

// The generated lines above seldom come to this.
test "both find room if the only place for a moved order is sooner than it was" {
  var db = line_with([])
  db.orders.insert(1001, order_at("bo", "icy", 2, [1, 2, 6, 7, 11, 12]))
  db.orders.insert(1002, order_at("bo", "plain", 3, [1, 2, 3, 7, 8, 9, 10, 11, 12]))
  db.orders.insert(1003, order_at("bo", "plain", 4, List.filled_by(12, index => index + 1)))
  waiting = Order { ..order_at("bo", "plain", 3, [4, 5, 6]), promised: march(4), can_wait: true }
  db.orders.insert(1004, waiting)

  // Tuesday has gaps, but not for an ice maker.
  request = Request { model_id: "icy", quantity: 1, ship_by: march(3) }
  room = moves.Room.of(db, march(1)) else panic("order 1004 can wait")
  var search = room.search()
  expect search.seems_to_have_room(db, request)
  expect room.try_out(db, 1005, request, "ann", now)?.moved == some([1004])
}

test "a search that runs out of checks offers what fits with nothing moved" {
  db = line_with(List.filled(3, (false, Quantity(20), Day(19), true)))
  request = Request { model_id: "plain", quantity: 13, ship_by: march(2) }
  refused = no_room_for(db, request) else panic("a day has only 12 positions")
  (most_checks, day, is_cut_short, fewer) = each((1000, 3, false, 12), (0, 5, true, 0))
  offer = later_date(db, request, refused, "ann", now, most_checks: most_checks)
  expect offer.ship_by == march(day) and offer.is_cut_short == is_cut_short
  expect fewer_units(db, request, refused, "ann", now, most_checks: most_checks) == fewer
}

test "there's no later date to offer for one that's beyond the horizon" {
  var db = line_with([])
  db.paces.first = Pace { units_per_day: 1, weekdays: [:tuesday] }
  far = time.Date { year: 9999, month: 12, day: 31 }
  _ = booking.book(
    edit db,
    Request { model_id: "plain", quantity: 20, ship_by: far, can_wait: true },
    "bo",
    now,
  )

  // The 180 days have 26 Tuesdays.
  request = Request {
    model_id: "plain",
    quantity: 7,
    ship_by: time.Date { ..far, day: each(30, 31) },
  }

  refused = no_room_for(db, request) else panic("only 6 positions are open")
  expect later_date(db, request, refused, "ann", now).told() == (none, false)
  expect fewer_units(db, request, refused, "ann", now) == 6
}
