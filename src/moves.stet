// Making room for an order that doesn't fit, by moving orders that can wait.
import time { Date }
import ./days
import ./layout { Layout }
import ./lifting
import ./lifting { Movable, Row, Rush }
import ./line
import ./order { Move, Order }
import ./quotes { Request }
import ./state { State }

// Whether order `number` is new, each of `moved` has moved for it, and no other order has changed.
pub spec fn made_room(
  before: State,
  after: State,
  number: Int,
  moved: [Int],
  ship_by: Date,
  now: Moment,
) -> Bool {
  before.orders.row(number) is none
    and every other in moved { has_moved(before, after, other, number, ship_by, now) }
    and every other: Int {
      other == number
        or moved.has(other)
        or identical(after.orders.row(other), before.orders.row(other))
    }
}

// Whether this order was movable, lists the move, and is otherwise the same but for its positions.
pub spec fn has_moved(
  before: State,
  after: State,
  number: Int,
  for_number: Int,
  ship_by: Date,
  now: Moment,
) -> Bool {
  (some(was), some(order)) = (before.orders.row(number), after.orders.row(number)) else return false
  today = days.today(before, now)
  was.can_wait
    and was.cancellation is none
    and was.promised > ship_by
    and every slot in was.slots { slot.date > today }
    and every slot in order.slots { today < slot.date <= min(was.promised, days.horizon(today)) }
    and order.slots.size == was.slots.size
    and order == Order { ..was, slots: order.slots, moves: order.moves }
    and order.moves
      == was.moves + [Move { at: now, for_number, from: was.last_day(), to: order.last_day() }]
}

// Saves `request` as order `number`, and returns the numbers of the orders that moved for it. If
// there's no room, this returns none and may leave `db` half changed, so that mustn't be saved.
pub fn make_room(
  edit db: State,
  number: Int,
  request: Request,
  seller_id: Str,
  now: Moment,
) -> List<Int>? {
  require not db.orders.has(number)
  claim if result is some(moved) {
    line.is_safely_rebooked(old db, db)
      and made_room(old db, db, number, moved, request.ship_by, now)
      and db.orders.row(number) is some(order)
      and request.is_saved_as(order, seller_id, days.today(old db, now))
      and if moved.is_empty() {
        line.can_take(old db, days.today(old db, now), request.model_id, order.slots)
      }
  }

  today = days.today(db, now)
  movable = movable_orders(db, today, request.ship_by)
  if movable.is_empty() { return none }
  var layout = Layout(db, today)
  moving = try in_the_way(db, layout, movable, request)

  // The other lifted orders fit around the new one, so it gets the same positions with them left
  // where they are.
  var lifted = List<Order>()
  for done, other in moving {
    // The line is sound after each order comes off or goes on, and so it is at the end.
    invariant layout.today == today and layout.shows(db) and line.is_safely_rebooked(old db, db)
    invariant if done == 0 { identical(db, old db) }
    invariant lifted.size == done
      and every i, was in lifted { identical((old db).orders.row(moving[i]), some(was)) }
    invariant every each: Int {
      identical(db.orders.row(each), (old db).orders.row(each))
        or (moving.has(each) and db.orders.row(each) is none)
    }

    lifted.push(layout.remove_order(edit db, other))
  }

  rush = request.as_order(try layout.find_slots(db, request), seller_id, now)
  layout.insert_order(edit db, number, rush)

  for done, was in lifted {
    invariant layout.today == today and layout.shows(db) and line.is_safely_rebooked(old db, db)
    invariant identical(db.orders.row(number), some(rush))
    invariant every i in 0..done {
      has_moved(old db, db, moving[i], number, request.ship_by, now)
    }

    invariant every each: Int {
      each == number
        or moving.has(each)
        or identical(db.orders.row(each), (old db).orders.row(each))
    }

    again = Request { model_id: was.model_id, quantity: was.slots.size, ship_by: was.promised }
    slots = try layout.find_slots(db, again)
    layout.insert_order(edit db, moving[done], was.moved_to(slots, number, now))
  }

  moving
}

// The latest promise comes first, and of equal promises the newest order.
fn movable_orders(db: State, today: Date, ship_by: Date) -> List<(Int, Order)> {
  claim every (number, order) in result {
    identical(db.orders.row(number), some(order)) and order.is_movable(today, ship_by)
  }

  var found = db.orders.all_by(it => it.waits_until).after(ship_by).reversed().to_list()
  found.retain(((_, order)) => order.is_movable(today, ship_by))
  found
}

// The numbers of the orders that have to move, in the order that they choose their new positions.
fn in_the_way(db: State, layout: Layout, movable: [(Int, Order)], request: Request) -> List<Int>? {
  claim if result is some(numbers) {
    every number in numbers {
      any (listed, _) in movable { listed == number }
    }
  }

  ahead = layout.ahead
  horizon = days.horizon(layout.today)
  row = Row { is_open: ahead.openings(after: layout.today, through: horizon), lanes: layout.lanes }
  in_row = movable.map(((_, order)) => Movable {
    features: layout.features_of(db, order.model_id),
    positions: order.slots.filter_map(slot => ahead.find(slot)),
  })

  rush = Rush {
    features: layout.features_of(db, request.model_id),
    quantity: request.quantity,
    end: ahead.end_of(min(request.ship_by, horizon)),
  }

  displaced = try lifting.displaced(row, in_row, rush)
  displaced.map(index => movable[index].0)
}
