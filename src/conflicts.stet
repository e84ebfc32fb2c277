// Whether the line can still build everything that has been promised. This looks only at what's
// saved, and not at how the units came to be placed, so it also checks the code that places them.
import time { Date }
import ../share/limits { Limit }
import ./days
import ./order { Slot }
import ./state { State }
import ./stretch

// A run that has `load` fitted units, which is more than its limit allows.
pub data Overload { feature_name: Text, limit: Limit, load: Int, first: Slot, last: Slot }

// An order that has a unit in a position that the line doesn't build.
pub data Stranded { order_number: Int, slot: Slot }

pub type Conflict = overload(Overload) | stranded(Stranded)

// Returns a conflict that's on `today` or later, if there's any.
pub fn find(db: State, today: Date) -> Conflict? {
  for row in db.orders.all_by(it => it.slot).from((today, 0)) {
    (date, position) = row.walk_key()
    if not (1 <= position <= days.positions_on(db, date)) {
      return :stranded(Stranded { order_number: row.key(), slot: Slot { date, position } })
    }
  }

  :overload(try find_overload(db, today))
}

fn find_overload(db: State, today: Date) -> Overload? {
  booked = stretch.around(db, today, max(today, last_booked_day(db) else today))
  for row in db.features.all() {
    lane = booked.lane(db, row.key())
    start = lane.first_overload(booked.start_of(today)) else continue
    return Overload {
      feature_name: row.value().name,
      limit: lane.cells[start].limit,
      load: lane.load(start),
      first: booked.positions[start].slot,
      last: booked.positions[lane.run_end(start) - 1].slot,
    }
  }

  none
}

pub fn last_booked_day(db: State) -> Date? {
  for row in db.orders.all_by(it => it.slot).reversed() { return row.walk_key().0 }
  none
}
