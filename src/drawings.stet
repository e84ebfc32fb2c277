// A day's sequence as the page draws it: a row of positions, and under it a lane for each feature.
import time { Date }
import server/backend { User }
import ../share/limits { Limit, max_span }
import ./access
import ./account
import ./features { Tag }
import ./sequence { Lane }
import ./state { State }
import ./stretch { Stretch, Unit }

// `blocked` is for an open position that can't take the feature, since a run through it is full.
pub type Mark = clear | fitted | blocked

pub data DrawnUnit {
  order_number: Int,
  model_code: Text,
  model_name: Text,
  seller: Text,
  is_mine: Bool,
  may_open: Bool,
  can_move: Bool,
}

// There's a mark for each of the drawing's lanes.
pub data Column { date: Date, position: Int, unit: DrawnUnit?, marks: List<Mark> }

pub data DrawnLane { tag: Tag, limit: Limit }

// `lead_in` and `lead_out` are the positions of other days that can share a run with this one's.
pub data Drawing {
  key date: Date,
  closed_for: Text?,
  lanes: List<DrawnLane>,
  lead_in: List<Column>,
  columns: List<Column>,
  lead_out: List<Column>,
}

// `nearby` has to be a stretch around all of `dates`. `penciled` is an order that's only being
// quoted, so there's none to open.
pub fn draw(
  db: State,
  user: User,
  today: Date,
  nearby: Stretch,
  dates: [Date],
  penciled: Int? = none,
) -> List<Drawing> {
  lanes = db.features.all().keys().map(id => nearby.lane(db, id))
  dates.map(date => {
    (start, end) = (nearby.start_of(date), nearby.end_of(date))
    (low, high) = reach_of_runs(lanes, start, end)
    columns = List.filled_by(high - low, index => {
      position = nearby.positions[low + index]
      takes_orders = position.unit is none and position.slot.date > today
      Column {
        date: position.slot.date,
        position: position.slot.position,
        unit: position.unit.map(unit => draw_unit(db, user, today, unit, penciled)),
        marks: lanes.map(lane => mark(lane, low + index, takes_orders)),
      }
    })

    Drawing {
      date,
      closed_for: db.closures.get(date),
      lanes: lanes_on(db, date),
      lead_in: columns[..start - low],
      columns: columns[start - low..end - low],
      lead_out: columns[end - low..],
    }
  })
}

// Widens `start..end` to the whole of each run that has one of those positions. A run's length
// comes from the day on which it begins, which may be an earlier one.
fn reach_of_runs(lanes: [Lane], start: Size, end: Size) -> (Size, Size) {
  var low = start, high = end
  if start == end { return (low, high) }
  for lane in lanes {
    for at in max(0, start - max_span)..end {
      if lane.run_end(at) > start { (low, high) = (min(low, at), max(high, lane.run_end(at))) }
    }
  }

  (low, high)
}

fn lanes_on(db: State, date: Date) -> List<DrawnLane> {
  db.features.all().map(row => {
    feature = row.value()
    tag = Tag { id: row.key(), name: feature.name, color: feature.color }
    DrawnLane { tag, limit: feature.limits.on(date) }
  })
}

fn mark(lane: Lane, at: Size, takes_orders: Bool) -> Mark {
  if lane.cells[at].is_fitted { return :fitted }
  if takes_orders and not lane.has_room([], at) { :blocked } else { :clear }
}

fn draw_unit(db: State, user: User, today: Date, unit: Unit, penciled: Int?) -> DrawnUnit {
  model = db.ordered_model(unit.model_id)
  DrawnUnit {
    order_number: unit.order_number,
    model_code: model.code,
    model_name: model.name,
    seller: account.name_of(db, unit.seller_id),
    is_mine: unit.seller_id == user.id,
    may_open: unit.order_number != penciled and access.may_handle(user, unit.seller_id),
    can_move: db.orders.read(unit.order_number, order => order.can_still_move(today)) == true,
  }
}
