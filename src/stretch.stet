// A stretch of the line: the positions of several days laid end to end, with what's in each. Days
// on which nothing is built leave no gap, so Friday's last position is next to Monday's first.
part stretch_proofs

import time { Date }
import ../share/limits { max_span }
import ./days
import ./line
import ./order { Order, Slot }
import ./sequence { Cell, Lane }
import ./state { State }

pub data Unit { order_number: Int, model_id: Text, seller_id: Text }

pub fn Unit.of(number: Int, order: Order) -> Unit {
  Unit { order_number: number, model_id: order.model_id, seller_id: order.seller_id }
}

// `unit` is none while the position is open.
pub data Position { slot: Slot, unit: Unit? }

pub type Stretch { pub readonly positions: List<Position> }

pub spec fn Unit.is_as_saved(self, db: State) -> Bool {
  db.orders.row(@order_number) is some(order)
    and order.model_id == @model_id
    and order.seller_id == @seller_id
}

// Whether it has the one unit that's saved for it, or is open if there's none.
pub spec fn Position.is_as_saved(self, db: State) -> Bool {
  unit = @unit else return line.is_open(db, @slot)
  unit.is_as_saved(db) and line.holds(db, unit.order_number, @slot) and every number: Int {
    if line.holds(db, number, @slot) { number == unit.order_number }
  }
}

pub spec fn Stretch.is_in_order(self) -> Bool {
  every i in 0..@positions.size, j in 0..@positions.size {
    if i < j { line.is_before(@positions[i].slot, @positions[j].slot) }
  }
}

// Whether these are consecutive positions of the line, each with what's saved for it.
pub spec fn Stretch.is_as_saved(self, db: State) -> Bool {
  line.is_run(db, @positions.map(position => position.slot))
    and @is_in_order()
    and every position in @positions { position.is_as_saved(db) }
}

pub spec fn Stretch.has_run_at(self, run: [Slot], start: Int) -> Bool {
  0 <= start <= @positions.size - run.size
    and every i, slot in run { @positions[start + i].slot == slot }
}

// Whether it has the whole of every run that touches these days, up to the longest that a limit
// has.
pub spec fn Stretch.has_runs_through(self, db: State, first: Date, last: Date) -> Bool {
  every run: List<Slot> {
    if line.is_run(db, run)
        and run.size <= max_span
        and any slot in run { first <= slot.date <= last } {
      any start in 0..@positions.size { @has_run_at(run, start) }
    }
  }
}

// Has the days from `first` through `last`, and enough days on each side that it includes every run
// that touches them.
pub fn around(db: State, first: Date, last: Date) -> Stretch {
  require first <= last
  claim result.is_as_saved(db)
  claim result.has_runs_through(db, first, last)

  (start, lead_in) = days_before(db, first)
  (end, lead_out) = days_after(db, last)
  spec (before, after) = (lead_in, lead_out)
  var positions = lead_in
  for done, date in first.through(last) {
    invariant extends(db, positions, before, first.day_number(), first.day_number() + done)

    day = one_day(db, date)
    proof extended(db, positions, before, day, first.day_number(), date.day_number())
    positions.append(day)
  }

  spec middle = positions[before.size..]
  positions.append(lead_out)
  found = Stretch { positions }
  proof is_wide_enough(db, found, before, middle, after, start, first, last, end)
  found
}

// Goes back from `date` until it has as many positions as the longest run, or the calendar begins.
// Returns the day that it reached, and those positions.
fn days_before(db: State, date: Date) -> (Date, List<Position>) {
  claim result.0 <= date and lists(db, result.1, result.0.day_number(), date.day_number())
  claim result.1.size >= max_span or result.0.plus_days(-1) is none

  var start = date, positions = List<Position>()
  while positions.size < max_span {
    invariant start <= date and lists(db, positions, start.day_number(), date.day_number())

    start = start.plus_days(-1) else break
    day = one_day(db, start)
    proof joined(db, day, positions, start.day_number(), start.day_number() + 1, date.day_number())
    positions = day + positions
  }

  (start, positions)
}

// The same, going forward.
fn days_after(db: State, date: Date) -> (Date, List<Position>) {
  claim date <= result.0 and lists(db, result.1, date.day_number() + 1, result.0.day_number() + 1)
  claim result.1.size >= max_span or result.0.plus_days(1) is none

  var end = date, positions = List<Position>()
  while positions.size < max_span {
    invariant date <= end and lists(db, positions, date.day_number() + 1, end.day_number() + 1)

    end = end.plus_days(1) else break
    day = one_day(db, end)
    proof joined(db, positions, day, date.day_number() + 1, end.day_number(), end.day_number() + 1)
    positions.append(day)
  }

  (end, positions)
}

fn one_day(db: State, date: Date) -> List<Position> {
  claim lists(db, result, date.day_number(), date.day_number() + 1)

  var positions = List.filled_by(days.positions_on(db, date), at => {
    Position { slot: Slot { date, position: at + 1 }, unit: none }
  })

  numbers = db.orders.all_with_key(it => it.day, date).keys()
  prove every number: Int, slot: Slot {
    if slot.date == date and line.holds(db, number, slot) { numbers.has(number) }
  }

  for done, number in numbers {
    invariant positions.size == days.positions_on(db, date)
    invariant every at, position in positions {
      position.slot == Slot { date, position: at + 1 } and position.agrees_with(db, numbers[..done])
    }

    order = db.orders.get(number) else panic("an index finds only rows that exist")
    prove order.cancellation is none
    fill_in(edit positions, date, order.slots, Unit.of(number, order))
  }

  prove every position in positions { position.is_as_saved(db) }
  proof is_whole_day(db, positions, date)
  positions
}

// This skips a position that the line doesn't build, which conflicts.find reports.
fn fill_in(edit day: List<Position>, date: Date, slots: [Slot], unit: Unit) {
  claim is_filled_in(day, old day, date, slots, unit)

  for done, slot in slots {
    invariant is_filled_in(day, old day, date, slots[..done], unit)

    if slot.date != date or not (1 <= slot.position <= day.size) { continue }
    edit position = day[slot.position - 1]
    if position.unit is not none { panic("the store refuses two units in one position") }
    position.unit = unit
  }
}

// The index of the first position on `date`, or where it would be if that day had any.
pub fn Stretch.start_of(self, date: Date) -> Size {
  claim if @is_in_order() {
    every at, position in @positions { (at < result) == (position.slot.date < date) }
  }

  @positions.partition_point(position => position.slot.date < date)
}

// The index just after the last position on `date`.
pub fn Stretch.end_of(self, date: Date) -> Size {
  claim if @is_in_order() {
    every at, position in @positions { (at < result) == (position.slot.date <= date) }
  }

  @positions.partition_point(position => position.slot.date <= date)
}

// The index of `slot`, if the stretch has it.
pub fn Stretch.find(self, slot: Slot) -> Size? {
  claim if result is some(at) { at < @positions.size }
  claim if @is_in_order() {
    every index, position in @positions { (result == index) == (position.slot == slot) }
  }

  at = @positions.partition_point(
    it => (it.slot.date, it.slot.position) < (slot.date, slot.position)
  )
  if at < @positions.size and @positions[at].slot == slot { at } else { none }
}

pub fn Stretch.set_unit(edit self, at: Size, unit: Unit?) { @positions[at].unit = unit }

// Whether each position is open and on one of these days.
pub fn Stretch.openings(self, after: Date, through: Date) -> List<Bool> {
  claim result.size == @positions.size
  claim every at, position in @positions {
    result[at] == (position.unit is none and after < position.slot.date <= through)
  }

  @positions.map(position => position.unit is none and after < position.slot.date <= through)
}

pub spec fn Stretch.is_lane_of(self, db: State, feature_id: Str, lane: Lane) -> Bool {
  feature = db.features.row(feature_id) else return false
  lane.cells.size == @positions.size and every at, position in @positions {
    lane.cells[at].limit == feature.limits.on(position.slot.date)
      and lane.cells[at].is_fitted
        == (position.unit is some(unit) and line.has_feature(db, unit.model_id, feature_id))
  }
}

// The stretch as one feature's station sees it.
pub fn Stretch.lane(self, db: State, feature_id: Str) -> Lane {
  claim @is_lane_of(db, feature_id, result)

  feature = db.features.get(feature_id) else panic("a model's features exist")
  fitted_models = Set.of(db.models.all().keys().filter(id => is_fitted(db, id, feature_id)))
  cells = @positions.map(position => Cell {
    is_fitted: position.unit is some(unit) and fitted_models.has(unit.model_id),
    limit: feature.limits.on(position.slot.date),
  })

  Lane { cells }
}

pub fn is_fitted(db: State, model_id: Str, feature_id: Str) -> Bool {
  db.models.get(model_id) is some(model) and model.feature_ids.has(feature_id)
}
