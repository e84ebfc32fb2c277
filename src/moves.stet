// Making room for an order that doesn't fit, by moving orders that can wait.
import time { Date }
import ./days
import ./layout { Layout }
import ./lifting
import ./lifting { Movable, Row, Rush }
import ./order { Order }
import ./quotes { Request }
import ./state { State }

// Saves `request` as order `number`, and returns the numbers of the orders that moved for it. If
// there's no room, this returns none and may leave `db` half changed, so that mustn't be saved.
pub fn make_room(
  edit db: State,
  number: Int,
  request: Request,
  seller_id: Str,
  now: Moment,
) -> List<Int>? {
  today = days.today(db, now)
  movable = movable_orders(db, today, request.ship_by)
  if movable.is_empty() { return none }
  var layout = Layout(db, today)
  moving = try in_the_way(db, layout, movable, request)

  // The other lifted orders fit around the new one, so it gets the same positions with them left
  // where they are.
  var lifted = List<Order>()
  for other in moving { lifted.push(layout.remove_order(edit db, other)) }
  rush = request.as_order(try layout.find_slots(db, request), seller_id, now)
  layout.insert_order(edit db, number, rush)

  for done, was in lifted {
    again = Request { model_id: was.model_id, quantity: was.slots.size, ship_by: was.promised }
    slots = try layout.find_slots(db, again)
    layout.insert_order(edit db, moving[done], was.moved_to(slots, number, now))
  }

  moving
}

// The latest promise comes first, and of equal promises the newest order.
fn movable_orders(db: State, today: Date, ship_by: Date) -> List<(Int, Order)> {
  var found = db.orders.all_by(it => it.waits_until).after(ship_by).reversed().to_list()
  found.retain(((_, order)) => order.is_movable(today, ship_by))
  found
}

// The numbers of the orders that have to move, in the order that they choose their new positions.
fn in_the_way(db: State, layout: Layout, movable: [(Int, Order)], request: Request) -> List<Int>? {
  ahead = layout.ahead
  horizon = days.horizon(layout.today)
  row = Row { is_open: ahead.openings(after: layout.today, through: horizon), lanes: layout.lanes }
  in_row = movable.map(((_, order)) => Movable {
    features: layout.features_of(db, order.model_id),
    positions: order.slots.filter_map(slot => ahead.find(slot)),
  })

  rush = Rush {
    features: layout.features_of(db, request.model_id),
    quantity: request.quantity,
    end: ahead.end_of(min(request.ship_by, horizon)),
  }

  displaced = try lifting.displaced(row, in_row, rush)
  displaced.map(index => movable[index].0)
}
