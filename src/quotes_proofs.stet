// Carries what sequence.stet proves about a row of positions over to the saved line.
part of quotes

// Whether `ahead` has every day that takes orders, and `lanes` has one for each of the model's
// features.
spec fn is_laid_out(db: State, today: Date, model_id: Str, ahead: Stretch, lanes: [Lane]) -> Bool {
  model = db.models.row(model_id) else return false
  ahead.is_as_saved(db)
    and ahead.has_runs_through(db, today, days.horizon(today))
    and lanes.size == model.feature_ids.size
    and every i, lane in lanes { ahead.is_lane_of(db, model.feature_ids[i], lane) }
}

// Whether `slots` are the positions that have these indexes in `ahead`.
spec fn are_at(ahead: Stretch, placed: [Size], slots: [Slot]) -> Bool {
  slots.size == placed.size and every i, at in placed {
    at < ahead.positions.size and ahead.positions[at].slot == slots[i]
  }
}

proof fn keeps_limits(
  db: State,
  today: Date,
  model_id: Str,
  ahead: Stretch,
  lanes: [Lane],
  placed: [Size],
  slots: [Slot],
) {
  require is_laid_out(db, today, model_id, ahead, lanes) and are_at(ahead, placed, slots)
  require every slot in slots { today < slot.date <= days.horizon(today) }
  require every lane in lanes { lane.allows(placed) }
  claim line.has_room(db, model_id, slots)

  prove every feature_id: Text, run: List<Slot>, start: Int, lane: Lane {
    if ahead.is_lane_of(db, feature_id, lane)
        and lane.allows(placed)
        and ahead.has_run_at(run, start)
        and any slot in run { slots.has(slot) }
        and run.size <= lane.cells[start].limit.span {
      run.count(slot => line.is_fitted(db, feature_id, slot) or slots.has(slot))
        <= lane.cells[start].limit.most
    }
  } by {
    run_fits(db, ahead, feature_id, lane, placed, slots, run, start)
  }
}

proof fn run_fits(
  db: State,
  ahead: Stretch,
  feature_id: Text,
  lane: Lane,
  placed: [Size],
  slots: [Slot],
  run: [Slot],
  start: Int,
) {
  require ahead.is_as_saved(db)
    and ahead.is_lane_of(db, feature_id, lane)
    and are_at(ahead, placed, slots)
  require lane.allows(placed)
    and ahead.has_run_at(run, start)
    and any slot in run { slots.has(slot) }
  require run.size <= lane.cells[start].limit.span
  claim run.count(slot => line.is_fitted(db, feature_id, slot) or slots.has(slot))
    <= lane.cells[start].limit.most

  end = start + run.size
  stretch.counts_agree(db, ahead, feature_id, lane, run, start)
  counts_added(ahead, placed, slots, run, start)
  sequence.counts_grow(placed)
  prove end <= lane.run_end(start)
  prove sequence.count_before(placed, end) <= sequence.count_before(placed, lane.run_end(start))
  prove run.count(slot => slots.has(slot)) > 0
  prove lane.cells[start..end].count(cell => cell.is_fitted) <= lane.load(start)
  prove run.count(slot => line.is_fitted(db, feature_id, slot) or slots.has(slot))
    <= run.count(slot => line.is_fitted(db, feature_id, slot)) + run.count(slot => slots.has(slot))
}

proof fn counts_added(ahead: Stretch, placed: [Size], slots: [Slot], run: [Slot], start: Int) {
  require ahead.is_in_order() and are_at(ahead, placed, slots) and ahead.has_run_at(run, start)
  claim run.count(slot => slots.has(slot))
    <= sequence.count_before(placed, start + run.size) - sequence.count_before(placed, start)

  if run.size > 0 {
    last = run.size - 1
    counts_added(ahead, placed, slots, run[..last], start)
    sequence.counts_grow(placed)
    prove if slots.has(run[last]) { placed.has(start + last) }
  }
}
