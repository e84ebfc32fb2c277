// A stretch of the line: the positions of several days laid end to end, with what's in each. Days
// on which nothing is built leave no gap, so Friday's last position is next to Monday's first.
import time { Date }
import ../share/limits { max_span }
import ./days
import ./order { Slot }
import ./sequence { Cell, Lane }
import ./state { State }

pub data Unit { order_number: Int, model_id: Text, seller_id: Text }

// `unit` is none while the position is open.
pub data Position { slot: Slot, unit: Unit? }

pub type Stretch { pub readonly positions: List<Position> }

// Has the days from `first` through `last`, and enough days on each side that it includes every run
// that touches them.
pub fn around(db: State, first: Date, last: Date) -> Stretch {
  (start, end) = (a_run_away(db, first, step: -1), a_run_away(db, last, step: 1))
  units = units_between(db, start, end)
  var positions = List<Position>()
  for date in start.through(end) {
    for position in 1..=days.positions_on(db, date) {
      positions.push(Position { slot: Slot { date, position }, unit: units.get((date, position)) })
    }
  }

  Stretch { positions }
}

// Steps away from `from` until the days that it has passed could hold the longest run.
fn a_run_away(db: State, from: Date, step: Int = 1) -> Date {
  var date = from, passed = 0
  while passed < max_span {
    date = date.plus_days(step) else break
    passed += days.positions_on(db, date)
  }

  date
}

fn units_between(db: State, first: Date, last: Date) -> Map<(Date, Int), Unit> {
  var units = Map<(Date, Int), Unit>()
  for row in db.orders.all_by(it => it.slot).from((first, 0)).through((last, Int.max_value())) {
    units[row.walk_key()] = row.read(order => Unit {
      order_number: row.key(),
      model_id: order.model_id,
      seller_id: order.seller_id,
    })
  }

  units
}

// The index of the first position on `date`, or where it would be if that day had any.
pub fn Stretch.start_of(self, date: Date) -> Size {
  @positions.partition_point(position => position.slot.date < date)
}

// The index just after the last position on `date`.
pub fn Stretch.end_of(self, date: Date) -> Size {
  @positions.partition_point(position => position.slot.date <= date)
}

// Puts `unit` in each of `slots`, to show how an order would look.
pub fn Stretch.pencil_in(edit self, slots: [Slot], unit: Unit) {
  for edit position in @positions {
    if slots.has(position.slot) { position.unit = unit }
  }
}

// Whether each position is open and on one of these days.
pub fn Stretch.openings(self, after: Date, through: Date) -> List<Bool> {
  @positions.map(position => position.unit is none and after < position.slot.date <= through)
}

// The stretch as one feature's station sees it.
pub fn Stretch.lane(self, db: State, feature_id: Str) -> Lane {
  feature = db.features.get(feature_id) else panic("a model's features exist")
  fitted_models = Set.of(db.models.all().keys().filter(id => is_fitted(db, id, feature_id)))
  cells = @positions.map(position => Cell {
    is_fitted: position.unit is some(unit) and fitted_models.has(unit.model_id),
    limit: feature.limits.on(position.slot.date),
  })

  Lane { cells }
}

fn is_fitted(db: State, model_id: Str, feature_id: Str) -> Bool {
  db.models.get(model_id) is some(model) and model.feature_ids.has(feature_id)
}
