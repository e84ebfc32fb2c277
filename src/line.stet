// The brief's first rule, in terms of what's saved. Nothing here runs: it's what the proofs in
// stretch.stet, conflicts.stet, quotes.stet and rules.stet are about.
part line_proofs

import time { Date }
import ./days
import ./order { Order, Slot }
import ./state { State }

// Whether the line builds this position.
pub spec fn is_built(db: State, slot: Slot) -> Bool {
  1 <= slot.position <= days.positions_on(db, slot.date)
}

pub spec fn is_before(a: Slot, b: Slot) -> Bool {
  a.date < b.date or (a.date == b.date and a.position < b.position)
}

// Whether these are consecutive positions: the line builds each in turn, and nothing in between.
pub spec fn is_run(db: State, slots: [Slot]) -> Bool {
  every slot in slots { is_built(db, slot) }
    and every i in 1..slots.size { is_next(db, slots[i - 1], slots[i]) }
}

pub spec fn is_next(db: State, a: Slot, b: Slot) -> Bool {
  is_before(a, b) and every other: Slot {
    not (is_built(db, other) and is_before(a, other) and is_before(other, b))
  }
}

// Whether this order has a unit in this position.
pub spec fn holds(db: State, number: Int, slot: Slot) -> Bool {
  db.orders.row(number) is some(order) and order.cancellation is none and order.slots.has(slot)
}

pub spec fn is_open(db: State, slot: Slot) -> Bool {
  every number: Int { not holds(db, number, slot) }
}

pub spec fn has_feature(db: State, model_id: Str, feature_id: Str) -> Bool {
  db.models.row(model_id) is some(model) and model.feature_ids.has(feature_id)
}

// Whether there's a unit with this feature in this position.
pub spec fn is_fitted(db: State, feature_id: Str, slot: Slot) -> Bool {
  any number: Int {
    holds(db, number, slot)
      and db.orders.row(number) is some(order)
      and has_feature(db, order.model_id, feature_id)
  }
}

// A run is held to the limit of the day on which it begins.
pub spec fn is_overloaded(db: State, feature_id: Str, run: [Slot]) -> Bool {
  feature = db.features.row(feature_id) else return false
  if run.size == 0 { return false }
  limit = feature.limits.on(run[0].date)
  is_run(db, run)
    and run.size <= limit.span
    and run.count(slot => is_fitted(db, feature_id, slot)) > limit.most
}

// Whether a unit of this model in each of `added` would keep every run that gets one within its
// limits.
pub spec fn has_room(db: State, model_id: Str, added: [Slot]) -> Bool {
  every feature_id: Text, run: List<Slot> {
    if has_feature(db, model_id, feature_id)
        and db.features.row(feature_id) is some(feature)
        and is_run(db, run)
        and any slot in run { added.has(slot) } {
      limit = feature.limits.on(run[0].date)
      run.size > limit.span
        or run.count(slot => is_fitted(db, feature_id, slot) or added.has(slot)) <= limit.most
    }
  }
}

// Whether an order could be given these positions today.
pub spec fn can_take(db: State, today: Date, model_id: Str, slots: [Slot]) -> Bool {
  every slot in slots {
    is_built(db, slot) and is_open(db, slot) and today < slot.date <= days.horizon(today)
  }
    and every i in 1..slots.size { is_before(slots[i - 1], slots[i]) }
    and has_room(db, model_id, slots)
}

// Every run is within its limits, and every unit has a position to itself, on every day that there
// is.
pub spec fn is_sound(db: State) -> Bool {
  every feature_id: Text, run: List<Slot> { not is_overloaded(db, feature_id, run) }
    and every number: Int, slot: Slot {
      if holds(db, number, slot) { is_built(db, slot) }
    }
    and is_never_double_booked(db)
    and is_linked(db)
}

pub spec fn is_never_double_booked(db: State) -> Bool {
  every a: Int, b: Int, slot: Slot {
    if holds(db, a, slot) and holds(db, b, slot) { a == b }
  }
}

// Every order's model exists, and so does each of its features. A missing one would have no limit.
pub spec fn is_linked(db: State) -> Bool {
  every number: Int {
    if db.orders.row(number) is some(order) { db.models.row(order.model_id) is not none }
  }
    and every model_id: Text, feature_id: Text {
      if has_feature(db, model_id, feature_id) { db.features.row(feature_id) is not none }
    }
}

// Whether only the orders have changed, and the line is still sound if it was.
pub spec fn is_safely_rebooked(before: State, after: State) -> Bool {
  identical(after, State { ..before, orders: after.orders })
    and if is_sound(before) { is_sound(after) }
}

// The same as `is_sound`, for just the units that are built on `today` or later.
pub spec fn has_positions_from(db: State, today: Date) -> Bool {
  every number: Int, slot: Slot {
    if holds(db, number, slot) and slot.date >= today { is_built(db, slot) }
  }
}

pub spec fn keeps_limits_from(db: State, today: Date) -> Bool {
  every feature_id: Text, run: List<Slot> {
    if is_overloaded(db, feature_id, run) {
      every slot in run { slot.date < today or is_open(db, slot) }
    }
  }
}

// Whether every run that touches these days is within this feature's limit.
pub spec fn keeps_limit_on(db: State, feature_id: Text, first: Date, last: Date) -> Bool {
  every run: List<Slot> {
    if any slot in run { first <= slot.date <= last } { not is_overloaded(db, feature_id, run) }
  }
}
