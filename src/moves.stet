// Making room for an order that doesn't fit, by the four steps in NOTES.md:
// 1. Movable orders are lifted off the line until it fits.
// 2. It takes the earliest open positions that work.
// 3. Each lifted order goes back where it was, if it can.
// 4. The rest move elsewhere.
//
// lifting.stet tries the first three on a row of positions, which tells `make_room` what's left for
// step 4. Only those orders and the new one are then changed in the saved data.
import time { Date }
import ./days
import ./layout { Layout }
import ./lifting
import ./lifting { Movable, Row, Rush, Trials }
import ./line
import ./order { Move, Order }
import ./quotes { Request }
import ./state { State }

// Whether order `number` is new, each of `moved` has moved for it, and no other order has changed.
pub spec fn made_room(
  before: State,
  after: State,
  number: Int,
  moved: [Int],
  ship_by: Date,
  now: Moment,
) -> Bool {
  before.orders.row(number) is none
    and every other in moved { has_moved(before, after, other, number, ship_by, now) }
    and every other: Int {
      other == number
        or moved.has(other)
        or identical(after.orders.row(other), before.orders.row(other))
    }
}

// Whether this order was movable, lists the move, and is otherwise the same but for its positions.
pub spec fn has_moved(
  before: State,
  after: State,
  number: Int,
  for_number: Int,
  ship_by: Date,
  now: Moment,
) -> Bool {
  (some(was), some(order)) = (before.orders.row(number), after.orders.row(number)) else return false
  today = days.today(before, now)
  was.can_wait
    and was.cancellation is none
    and was.promised > ship_by
    and every slot in was.slots { slot.date > today }
    and is_moved(was, order, for_number, today, now)
}

spec fn is_moved(was: Order, order: Order, for_number: Int, today: Date, now: Moment) -> Bool {
  every slot in order.slots { today < slot.date <= min(was.promised, days.horizon(today)) }
    and order.slots.size == was.slots.size
    and order == Order { ..was, slots: order.slots, moves: order.moves }
    and order.moves
      == was.moves + [Move { at: now, for_number, from: was.last_day(), to: order.last_day() }]
}

// The line and the orders that can still move, laid out once so that several rush orders can be
// tried. The latest promise comes first, and of equal promises the newest order.
pub type Room { layout: Layout, movable: List<Movable> }

pub spec fn Room.shows(self, db: State, today: Date) -> Bool {
  @layout.today == today and @layout.shows(db) and every listed in @movable {
    db.orders.row(listed.number) is some(order)
      and order.promised == listed.promised
      and order.can_still_move(today)
  }
}

// Returns none if no order can move.
pub fn Room.of(db: State, today: Date) -> Room? {
  claim if result is some(room) { room.shows(db, today) }

  var waiting = db.orders.all_by(it => it.waits_until).after(today).reversed().to_list()
  waiting.retain(((_, order)) => order.can_still_move(today))
  if waiting.is_empty() { return none }

  layout = Layout(db, today)
  movable = waiting.map(((number, order)) => Movable {
    number,
    promised: order.promised,
    features: layout.features_of(db, order.model_id),
    positions: order.slots.filter_map(slot => layout.ahead.find(slot)),
    end: layout.ahead.end_of(order.promised),
  })

  Room { layout, movable }
}

// Saves `request` as order `number`, and returns the numbers of the orders that moved for it. If
// there's no room, this returns none and may leave `db` half changed, so that mustn't be saved.
pub fn make_room(
  edit db: State,
  room: Room,
  number: Int,
  request: Request,
  seller_id: Str,
  now: Moment,
) -> List<Int>? {
  require not db.orders.has(number)
  proved require room.shows(db, days.today(db, now))
  claim if result is some(moved) {
    line.is_safely_rebooked(old db, db)
      and made_room(old db, db, number, moved, request.ship_by, now)
      and db.orders.row(number) is some(order)
      and request.is_saved_as(order, seller_id, days.today(old db, now))
      and if moved.is_empty() {
        line.can_take(old db, days.today(old db, now), request.model_id, order.slots)
      }
  }

  moving = try room.in_the_way(db, request)

  // Step 2 is taken again on the saved orders. Those that went back in step 3 fit around the new
  // one, so it gets the same positions with them left where they are.
  var layout = copy room.layout
  lifted = take_off(edit db, edit layout, moving)
  slots = try layout.find_slots(db, request.model_id, request.quantity, request.ship_by)
  layout.insert_order(edit db, number, request.as_order(slots, seller_id, now))

  if move_elsewhere(edit db, edit layout, lifted, number, now) { moving } else { none }
}

// Steps 1 to 3. Returns the numbers of the orders that are left for step 4, in the order that it
// takes them.
fn Room.in_the_way(self, db: State, request: Request) -> List<Int>? {
  proved require @shows(db, @layout.today)
  claim if result is some(numbers) {
    every number in numbers {
      db.orders.row(number) is some(order) and order.is_movable(@layout.today, request.ship_by)
    }
  }

  movable = @movable[..@movable_count(request.ship_by)]
  displaced = try lifting.displaced(@row(), movable, @rush(db, request))
  displaced.map(index => movable[index].number)
}

// An order that's off the line, as it `was` saved.
data Lifted { number: Int, was: Order }

fn take_off(edit db: State, edit layout: Layout, numbers: [Int]) -> List<Lifted> {
  proved require layout.shows(db)
  proved require every number in numbers { db.orders.row(number)?.cancellation is none }
  claim are_off(old db, db, numbers, result)
  claim layout.today == old layout.today and layout.shows(db)

  var lifted = List<Lifted>()
  for done, number in numbers {
    invariant are_off(old db, db, numbers[..done], lifted)
    invariant layout.today == old layout.today and layout.shows(db)

    lifted.push(Lifted { number, was: layout.remove_order(edit db, number) })
  }

  lifted
}

// Whether just these orders have been removed, and `lifted` has them as they were.
spec fn are_off(before: State, after: State, numbers: [Int], lifted: [Lifted]) -> Bool {
  line.is_safely_rebooked(before, after)
    and (not numbers.is_empty() or identical(after, before))
    and lifted.size == numbers.size
    and every i, order in lifted {
      order.number == numbers[i] and identical(before.orders.row(order.number), some(order.was))
    }
    and every number: Int {
      identical(after.orders.row(number), before.orders.row(number))
        or (numbers.has(number) and after.orders.row(number) is none)
    }
}

// Step 4. Returns false if an order has nowhere to go by its promised date. A search for offers
// takes this step by `can_move_elsewhere` in lifting.stet, so the two have to agree.
fn move_elsewhere(
  edit db: State,
  edit layout: Layout,
  lifted: [Lifted],
  for_number: Int,
  now: Moment,
) -> Bool {
  proved require layout.shows(db) and every order in lifted { order.was.cancellation is none }
  claim if result {
    are_back_on(old db, db, lifted, for_number, old layout.today, now)
  }

  for done, Lifted { number, was } in lifted {
    invariant are_back_on(old db, db, lifted[..done], for_number, old layout.today, now)
    invariant layout.today == old layout.today and layout.shows(db)

    slots = layout.find_slots(db, was.model_id, was.slots.size, was.promised) else return false
    layout.insert_order(edit db, number, was.moved_to(slots, for_number, now))
  }

  true
}

// Whether just these orders have been added, each with its move.
spec fn are_back_on(
  before: State,
  after: State,
  lifted: [Lifted],
  for_number: Int,
  today: Date,
  now: Moment,
) -> Bool {
  line.is_safely_rebooked(before, after)
    and every each in lifted {
      after.orders.row(each.number) is some(order)
        and is_moved(each.was, order, for_number, today, now)
    }
    and every number: Int {
      identical(after.orders.row(number), before.orders.row(number))
        or (before.orders.row(number) is none and any each in lifted { each.number == number })
    }
}

// The data as it would be with a new order, and the orders that would have moved for it.
pub data Rebooked { db: State, moved: List<Int> }

// Makes room on a copy of the data.
pub fn Room.try_out(
  self,
  db: State,
  number: Int,
  request: Request,
  seller_id: Str,
  now: Moment,
) -> Rebooked? {
  proved require @shows(db, days.today(db, now))

  var trial = copy db
  moved = try make_room(edit trial, self, number, request, seller_id, now)
  Rebooked { db: trial, moved }
}

// The orders that may move for this shipping date are the first so many.
fn Room.movable_count(self, ship_by: Date) -> Size {
  @movable.find_where(order => order.promised <= ship_by) else @movable.size
}

fn Room.row(self) -> Row {
  is_open = @layout.ahead.openings(after: @layout.today, through: days.horizon(@layout.today))
  Row { is_open, lanes: @layout.lanes }
}

fn Room.rush(self, db: State, request: Request) -> Rush {
  Rush {
    features: @layout.features_of(db, request.model_id),
    quantity: request.quantity,
    end: @layout.ahead.end_of(min(request.ship_by, days.horizon(@layout.today))),
  }
}

// ## Trying one request after another

// `trials` is on the row of this `room`, and of no other.
pub type Search { room: read Room, trials: Trials }

pub fn Room.search(self) -> Search { Search { room: self, trials: Trials(@row(), @movable) } }

// How often it has checked a position against a limit.
pub fn Search.checks(self) -> Int { @trials.checks }

// Tells whether `Room.try_out` would succeed for an order that doesn't fit as things are. It's much
// quicker, but only tested.
pub fn Search.seems_to_have_room(edit self, db: State, request: Request) -> Bool {
  count = @room.movable_count(request.ship_by)
  count > 0 and @trials.has_room(@room.rush(db, request), most: count)
}
