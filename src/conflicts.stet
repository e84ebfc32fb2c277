// Whether the line can still build everything that has been promised. This looks only at what's
// saved, and not at how the units came to be placed, so it also checks the code that places them.
import time { Date }
import ../share/limits { Limit }
import ./days
import ./line
import ./order { Slot }
import ./sequence { Lane }
import ./state { State }
import ./stretch
import ./stretch { Stretch }

// A run that has `load` fitted units, which is more than its limit allows.
pub data Overload { feature_name: Text, limit: Limit, load: Int, first: Slot, last: Slot }

// An order that has a unit in a position that the line doesn't build.
pub data Stranded { order_number: Int, slot: Slot }

pub type Conflict = overload(Overload) | stranded(Stranded)

// Returns a conflict that's on `today` or later, if there's any.
pub fn find(db: State, today: Date) -> Conflict? {
  claim if result is none {
    line.has_positions_from(db, today) and line.keeps_limits_from(db, today)
  }

  claim if line.is_sound(db) { result is none }

  last = max(today, last_booked_day(db) else today)
  if find_stranded(db, today, last) is some(unit) { return :stranded(unit) }
  :overload(try find_overload(db, today, last))
}

fn find_stranded(db: State, first: Date, last: Date) -> Stranded? {
  claim if result is some(unit) {
    line.holds(db, unit.order_number, unit.slot) and not line.is_built(db, unit.slot)
  }

  claim if result is none {
    every number: Int, slot: Slot {
      if line.holds(db, number, slot) and first <= slot.date <= last { line.is_built(db, slot) }
    }
  }

  for done, date in first.through(last) {
    invariant every number: Int, slot: Slot {
      if line.holds(db, number, slot) and 0 <= slot.date.day_number() - first.day_number() < done {
        line.is_built(db, slot)
      }
    }

    if stranded_on(db, date) is some(unit) { return unit }
  }

  none
}

fn stranded_on(db: State, date: Date) -> Stranded? {
  claim if result is some(unit) {
    line.holds(db, unit.order_number, unit.slot) and not line.is_built(db, unit.slot)
  }

  claim if result is none {
    every number: Int, slot: Slot {
      if line.holds(db, number, slot) and slot.date == date { line.is_built(db, slot) }
    }
  }

  count = days.positions_on(db, date)
  numbers = db.orders.all_with_key(it => it.day, date).keys()
  for done, order_number in numbers {
    invariant every number in numbers[..done], slot: Slot {
      if line.holds(db, number, slot) and slot.date == date { line.is_built(db, slot) }
    }

    order = db.orders.get(order_number) else panic("an index finds only rows that exist")
    slot = order.slots.first_where(it => it.date == date and not (1 <= it.position <= count))
      else continue
    return Stranded { order_number, slot }
  }

  none
}

fn find_overload(db: State, first: Date, last: Date) -> Overload? {
  require first <= last
  claim if result is none {
    every feature_id: Text { line.keeps_limit_on(db, feature_id, first, last) }
  }

  claim if line.is_sound(db) { result is none }

  booked = stretch.around(db, first, last)
  ids = db.features.all().keys()
  for done, id in ids {
    invariant every earlier in ids[..done] { line.keeps_limit_on(db, earlier, first, last) }

    if overload_in(db, booked, id, first, last) is some(overload) { return overload }
  }

  none
}

fn overload_in(db: State, booked: Stretch, feature_id: Text, first: Date, last: Date) -> Overload? {
  proved require booked.is_as_saved(db) and booked.has_runs_through(db, first, last)
  claim if result is none { line.keeps_limit_on(db, feature_id, first, last) }
  claim if line.is_sound(db) { result is none }

  (lane, from) = (booked.lane(db, feature_id), booked.start_of(first))
  start = lane.first_overload(from) else {
    proof none_is_missed(db, booked, feature_id, lane, first, last, from)
    return none
  }

  proof is_real(db, booked, feature_id, lane, start)
  Overload {
    feature_name: (db.features.get(feature_id) else panic("it has a lane")).name,
    limit: lane.cells[start].limit,
    load: lane.load(start),
    first: booked.positions[start].slot,
    last: booked.positions[lane.run_end(start) - 1].slot,
  }
}

// This reads every order, since a proof can't tell that a walk through their index misses none.
pub fn last_booked_day(db: State) -> Date? {
  claim every number: Int, slot: Slot {
    if line.holds(db, number, slot) { result is some(last) and slot.date <= last }
  }

  var latest: Date? = none
  for row in db.orders.all() {
    invariant every number: Int, slot: Slot {
      if line.holds(db, number, slot) and _rest.rows_left().get(number) is none {
        latest is some(last) and slot.date <= last
      }
    }

    (is_canceled, day) = row.read(order => (order.cancellation is not none, order.last_day()))
    if not is_canceled { latest = max(latest else day, day) }
  }

  latest
}

// ## Proofs

proof fn none_is_missed(
  db: State,
  booked: Stretch,
  feature_id: Text,
  lane: Lane,
  first: Date,
  last: Date,
  from: Size,
) {
  require booked.is_as_saved(db)
    and booked.has_runs_through(db, first, last)
    and booked.is_lane_of(db, feature_id, lane)
  require every at, position in booked.positions {
    if position.slot.date >= first { at >= from }
  }

  require every start in 0..lane.cells.size {
    lane.run_end(start) <= from or lane.load(start) <= lane.cells[start].limit.most
  }

  claim line.keeps_limit_on(db, feature_id, first, last)

  prove every run: List<Slot>, start: Int {
    if booked.has_run_at(run, start) and any slot in run { first <= slot.date } {
      not line.is_overloaded(db, feature_id, run)
    }
  } by {
    if line.is_overloaded(db, feature_id, run) {
      stretch.counts_agree(db, booked, feature_id, lane, run, start)
      prove start + run.size <= lane.run_end(start)
      prove from < start + run.size
      prove lane.cells[start..start + run.size].count(cell => cell.is_fitted) <= lane.load(start)
    }
  }
}

proof fn is_real(db: State, booked: Stretch, feature_id: Text, lane: Lane, start: Size) {
  require booked.is_as_saved(db) and booked.is_lane_of(db, feature_id, lane)
  require start < lane.cells.size and lane.load(start) > lane.cells[start].limit.most
  claim not line.is_sound(db)

  run = booked.positions[start..lane.run_end(start)].map(position => position.slot)
  stretch.counts_agree(db, booked, feature_id, lane, run, start)
  prove line.is_run(db, run)
  prove line.is_overloaded(db, feature_id, run)
}
