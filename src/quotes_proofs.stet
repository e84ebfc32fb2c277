// Carries what sequence.stet proves about a row of positions over to the saved line.
part of quotes

// Whether `ahead` has every day that takes orders, and `lanes` has one for each of the model's
// features.
pub spec fn is_laid_out(
  db: State,
  today: Date,
  model_id: Str,
  ahead: Stretch,
  lanes: [Lane],
) -> Bool {
  model = db.models.row(model_id) else return false
  ahead.is_as_saved(db)
    and ahead.has_runs_through(db, today, days.horizon(today))
    and lanes.size == model.feature_ids.size
    and every i, lane in lanes { ahead.is_lane_of(db, model.feature_ids[i], lane) }
}

// Whether `slots` are the positions that have these indexes in `ahead`.
spec fn are_at(ahead: Stretch, placed: [Size], slots: [Slot]) -> Bool {
  slots.size == placed.size and every i, at in placed {
    at < ahead.positions.size and ahead.positions[at].slot == slots[i]
  }
}

proof fn keeps_limits(
  db: State,
  today: Date,
  model_id: Str,
  ahead: Stretch,
  lanes: [Lane],
  placed: [Size],
  slots: [Slot],
) {
  require is_laid_out(db, today, model_id, ahead, lanes) and are_at(ahead, placed, slots)
  require every slot in slots { today < slot.date <= days.horizon(today) }
  require every lane in lanes { lane.allows(placed) }
  claim line.has_room(db, model_id, slots)

  prove every feature_id: Text, run: List<Slot>, start: Int, lane: Lane {
    if ahead.is_lane_of(db, feature_id, lane)
        and lane.allows(placed)
        and ahead.has_run_at(run, start)
        and any slot in run { slots.has(slot) }
        and run.size <= lane.cells[start].limit.span {
      run.count(slot => line.is_fitted(db, feature_id, slot) or slots.has(slot))
        <= lane.cells[start].limit.most
    }
  } by {
    run_fits(db, ahead, feature_id, lane, placed, slots, run, start)
  }
}

proof fn run_fits(
  db: State,
  ahead: Stretch,
  feature_id: Text,
  lane: Lane,
  placed: [Size],
  slots: [Slot],
  run: [Slot],
  start: Int,
) {
  require ahead.is_as_saved(db)
    and ahead.is_lane_of(db, feature_id, lane)
    and are_at(ahead, placed, slots)
  require lane.allows(placed)
    and ahead.has_run_at(run, start)
    and any slot in run { slots.has(slot) }
  require run.size <= lane.cells[start].limit.span
  claim run.count(slot => line.is_fitted(db, feature_id, slot) or slots.has(slot))
    <= lane.cells[start].limit.most

  end = start + run.size
  stretch.counts_agree(db, ahead, feature_id, lane, run, start)
  counts_added(ahead, placed, slots, run, start)
  sequence.counts_grow(placed)
  prove end <= lane.run_end(start)
  prove sequence.count_before(placed, end) <= sequence.count_before(placed, lane.run_end(start))
  prove run.count(slot => slots.has(slot)) > 0
  prove lane.cells[start..end].count(cell => cell.is_fitted) <= lane.load(start)
  prove run.count(slot => line.is_fitted(db, feature_id, slot) or slots.has(slot))
    <= run.count(slot => line.is_fitted(db, feature_id, slot)) + run.count(slot => slots.has(slot))
}

proof fn counts_added(ahead: Stretch, placed: [Size], slots: [Slot], run: [Slot], start: Int) {
  require ahead.is_in_order() and are_at(ahead, placed, slots) and ahead.has_run_at(run, start)
  claim run.count(slot => slots.has(slot))
    <= sequence.count_before(placed, start + run.size) - sequence.count_before(placed, start)

  if run.size > 0 {
    last = run.size - 1
    counts_added(ahead, placed, slots, run[..last], start)
    sequence.counts_grow(placed)
    prove if slots.has(run[last]) { placed.has(start + last) }
  }
}

// ## No other placement is sooner

proof fn is_no_sooner(
  db: State,
  today: Date,
  model_id: Str,
  quantity: Size,
  ahead: Stretch,
  lanes: [Lane],
  is_open: [Bool],
  placed: [Size],
  slots: [Slot],
  other: List<Slot>,
  date: Date,
) {
  require is_laid_out(db, today, model_id, ahead, lanes) and are_at(ahead, placed, slots)
  require is_open.size == ahead.positions.size and lanes.size <= Size.max_items()
  require every at, position in ahead.positions {
    is_open[at] == (position.unit is none and today < position.slot.date <= days.horizon(today))
  }

  require placed == sequence.place(is_open, lanes, quantity)
  require other.size <= quantity and line.can_take(db, today, model_id, other)
  claim other.count(slot => slot.date <= date) <= slots.count(slot => slot.date <= date)

  prove every slot in other {
    any position in ahead.positions { position.slot == slot }
  } by {
    prove line.is_run(db, [slot])
    prove any start in 0..ahead.positions.size { ahead.has_run_at([slot], start) }
  }

  theirs = other.map(slot => index_of(ahead, slot))
  prove are_at(ahead, theirs, other)
  is_rising(ahead, theirs, other)
  prove every at in theirs { at < is_open.size and is_open[at] }
  sequence.counts_once(theirs)
  model = db.models.row(model_id) else return
  prove every i in 0..lanes.size { lanes[i].allows(theirs) } by {
    is_allowed(db, model_id, ahead, model.feature_ids[i], lanes[i], theirs, other)
  }

  prove sequence.works(is_open, lanes, theirs)
  end = ahead.end_of(date)
  sequence.nothing_is_sooner(is_open, lanes, quantity, theirs, end)
  counts_by_date(ahead, theirs, other, date)
  counts_by_date(ahead, placed, slots, date)
}

spec fn index_of(ahead: Stretch, slot: Slot) -> Size {
  ahead.positions.find_where(position => position.slot == slot) else 0
}

proof fn is_rising(ahead: Stretch, placed: [Size], slots: [Slot]) {
  require ahead.is_in_order() and are_at(ahead, placed, slots)
  require every i in 1..slots.size { line.is_before(slots[i - 1], slots[i]) }
  claim every i in 1..placed.size { placed[i - 1] < placed[i] }
}

proof fn counts_by_date(ahead: Stretch, placed: [Size], slots: [Slot], date: Date) {
  require ahead.is_in_order() and are_at(ahead, placed, slots)
  claim slots.count(slot => slot.date <= date) == sequence.count_before(placed, ahead.end_of(date))

  if slots.size > 0 {
    counts_by_date(ahead, placed[..slots.size - 1], slots[..slots.size - 1], date)
  }
}

proof fn is_allowed(
  db: State,
  model_id: Str,
  ahead: Stretch,
  feature_id: Text,
  lane: Lane,
  placed: [Size],
  slots: [Slot],
) {
  require ahead.is_as_saved(db)
    and ahead.is_lane_of(db, feature_id, lane)
    and are_at(ahead, placed, slots)
  require line.has_feature(db, model_id, feature_id) and line.has_room(db, model_id, slots)
  require every slot in slots { line.is_open(db, slot) }
  require every i in 1..placed.size { placed[i - 1] < placed[i] }
  claim lane.allows(placed)

  prove every start in 0..lane.cells.size {
    added =
      sequence.count_before(placed, lane.run_end(start)) - sequence.count_before(placed, start)
    added == 0 or lane.load(start) + added <= lane.cells[start].limit.most
  } by {
    run = ahead.positions[start..lane.run_end(start)].map(position => position.slot)
    prove ahead.has_run_at(run, start) and line.is_run(db, run)
    stretch.counts_agree(db, ahead, feature_id, lane, run, start)
    counts_added_exactly(ahead, placed, slots, run, start)
    counts_apart(db, feature_id, slots, run)
    if run.count(slot => slots.has(slot)) > 0 {
      prove any slot in run { slots.has(slot) }
      prove run.count(slot => line.is_fitted(db, feature_id, slot) or slots.has(slot))
        <= lane.cells[start].limit.most
    }
  }
}

proof fn counts_added_exactly(
  ahead: Stretch,
  placed: [Size],
  slots: [Slot],
  run: [Slot],
  start: Int,
) {
  require ahead.is_in_order() and are_at(ahead, placed, slots) and ahead.has_run_at(run, start)
  require every i in 1..placed.size { placed[i - 1] < placed[i] }
  claim run.count(slot => slots.has(slot))
    == sequence.count_before(placed, start + run.size) - sequence.count_before(placed, start)

  if run.size > 0 {
    last = run.size - 1
    counts_added_exactly(ahead, placed, slots, run[..last], start)
    sequence.counts_once(placed)
    prove slots.has(run[last]) == placed.has(start + last)
  }
}

proof fn counts_apart(db: State, feature_id: Text, slots: [Slot], run: [Slot]) {
  require every slot in slots { line.is_open(db, slot) }
  claim run.count(slot => line.is_fitted(db, feature_id, slot) or slots.has(slot))
    == run.count(slot => line.is_fitted(db, feature_id, slot)) + run.count(slot => slots.has(slot))
}

proof fn is_refused_rightly(db: State, today: Date, request: Request, slots: [Slot]) {
  require is_soonest(db, today, request.model_id, request.quantity, slots)
    and slots.size <= request.quantity
  require every i in 1..slots.size { line.is_before(slots[i - 1], slots[i]) }
  claim every i in 0..slots.size { slots[i].date <= slots[slots.size - 1].date }
  claim every other: List<Slot> {
    if other.size == request.quantity and line.can_take(db, today, request.model_id, other) {
      slots.size == request.quantity
        and any slot in other { slots[slots.size - 1].date <= slot.date }
    }
  } by {
    last = other[other.size - 1].date
    prove every i in 0..other.size { other[i].date <= last }
    prove slots.count(slot => slot.date <= last) == request.quantity
  }
}
