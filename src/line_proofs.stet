// The kinds of change that leave a sound line sound. Each mutation that edits the line or its
// orders cites one of them, since rules.stet asks that of it.
part of line

pub proof fn run_is_in_order(db: State, run: [Slot]) {
  require is_run(db, run)
  claim every i in 0..run.size, j in 0..run.size {
    if i < j { is_before(run[i], run[j]) }
  }

  if run.size > 1 { run_is_in_order(db, run[..run.size - 1]) }
}

pub proof fn a_new_line_is_sound() { claim is_sound(State {}) }

// ## A change that's followed by a check of today and later

// Whether the days that have begun have the same positions, units and limits.
pub spec fn has_same_past(before: State, after: State, today: Date) -> Bool {
  every date: Date {
    if date <= today {
      days.positions_on(after, date) == days.positions_on(before, date)
    }
  }
    and every number: Int, slot: Slot {
      if slot.date <= today { holds(after, number, slot) == holds(before, number, slot) }
    }
    and every feature_id: Text, slot: Slot {
      if slot.date <= today {
        is_fitted(after, feature_id, slot) == is_fitted(before, feature_id, slot)
      }
    }
    and every feature_id: Text, date: Date {
      if date <= today
          and before.features.row(feature_id) is some(was)
          and after.features.row(feature_id) is some(now) {
        now.limits.on(date) == was.limits.on(date)
      }
    }
}

pub proof fn checked_change_is_sound(before: State, after: State, today: Date) {
  require is_sound(before) and is_linked(after) and has_same_past(before, after, today)
  require identical(after.orders, before.orders)
  require has_positions_from(after, today) and keeps_limits_from(after, today)
  claim is_sound(after)

  prove every feature_id: Text, run: List<Slot> { not is_overloaded(after, feature_id, run) } by {
    is_not_overloaded(before, after, today, feature_id, run)
  }
}

// A run that's over its limit still is without the unfitted positions at its end. So it either has
// a unit from today on, and the check finds it, or it's all in the past, and was over it before.
proof fn is_not_overloaded(
  before: State,
  after: State,
  today: Date,
  feature_id: Text,
  run: List<Slot>,
) {
  require is_sound(before)
    and has_same_past(before, after, today)
    and keeps_limits_from(after, today)
  claim not is_overloaded(after, feature_id, run)

  if is_overloaded(after, feature_id, run) {
    last = run.size - 1
    if is_fitted(after, feature_id, run[last]) {
      run_is_in_order(after, run)
      prove run[last].date < today
      prove every slot in run { slot.date < today }
      prove is_run(before, run)
      counts_no_more(before, after, feature_id, run)
      prove is_overloaded(before, feature_id, run)
    } else {
      is_not_overloaded(before, after, today, feature_id, run[..last])
      prove is_overloaded(after, feature_id, run[..last])
    }
  }
}

proof fn counts_no_more(before: State, after: State, feature_id: Text, run: [Slot]) {
  require every slot in run {
    if is_fitted(after, feature_id, slot) { is_fitted(before, feature_id, slot) }
  }

  claim run.count(slot => is_fitted(after, feature_id, slot))
    <= run.count(slot => is_fitted(before, feature_id, slot))
}

// ## A change that needs no check

// Whether the calendar and the limits are the same, and no position gains a unit or a feature.
pub spec fn adds_no_load(before: State, after: State) -> Bool {
  has_same_layout(before, after)
    and every number: Int, slot: Slot {
      if holds(after, number, slot) { holds(before, number, slot) }
    }
    and every feature_id: Text, slot: Slot {
      if is_fitted(after, feature_id, slot) { is_fitted(before, feature_id, slot) }
    }
}

pub spec fn has_same_layout(before: State, after: State) -> Bool {
  every date: Date {
    days.positions_on(after, date) == days.positions_on(before, date)
  }
    and every feature_id: Text {
      if before.features.row(feature_id) is some(was)
          and after.features.row(feature_id) is some(now) {
        identical(now.limits, was.limits)
      }
    }
}

pub proof fn light_change_is_sound(before: State, after: State) {
  require is_sound(before) and is_linked(after) and adds_no_load(before, after)
  claim is_sound(after)

  prove every feature_id: Text, run: List<Slot> {
    if is_overloaded(after, feature_id, run) { is_overloaded(before, feature_id, run) }
  } by {
    counts_no_more(before, after, feature_id, run)
    prove any slot in run { is_fitted(before, feature_id, slot) }
    prove is_run(before, run)
  }
}

// ## A new order

pub proof fn new_order_is_sound(before: State, after: State, today: Date, number: Int) {
  require is_sound(before) and after.orders.differs_only_at(before.orders, number)
  require after.orders.row(number) is some(order)
    and can_take(before, today, order.model_id, order.slots)
    and before.models.row(order.model_id) is not none
  require identical(after.paces, before.paces) and identical(after.closures, before.closures)
  require identical(after.models, before.models) and identical(after.features, before.features)
  claim is_sound(after)

  order = after.orders.row(number) else return
  prove has_same_layout(before, after)
  prove every feature_id: Text, slot: Slot {
    if is_fitted(after, feature_id, slot) {
      is_fitted(before, feature_id, slot)
        or (order.slots.has(slot) and has_feature(before, order.model_id, feature_id))
    }
  }

  prove every feature_id: Text, run: List<Slot> { not is_overloaded(after, feature_id, run) } by {
    if is_overloaded(after, feature_id, run) {
      prove is_run(before, run)
      if has_feature(before, order.model_id, feature_id)
          and any slot in run { order.slots.has(slot) } {
        prove run.count(slot => is_fitted(after, feature_id, slot))
          <= run.count(slot => is_fitted(before, feature_id, slot) or order.slots.has(slot))
      } else {
        counts_no_more(before, after, feature_id, run)
        prove is_overloaded(before, feature_id, run)
      }
    }
  }
}

// ## A change to anything else

pub proof fn untouched_is_sound(before: State, after: State) {
  claim if is_sound(before)
      and identical(after.paces, before.paces)
      and identical(after.closures, before.closures)
      and identical(after.models, before.models)
      and identical(after.features, before.features)
      and identical(after.orders, before.orders) {
    is_sound(after)
  } by {
    light_change_is_sound(before, after)
  }
}
