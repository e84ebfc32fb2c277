// Why a stretch has every run that touches its days. Nothing here runs.
part of stretch

// Whether `positions` are all those from day number `from` up to `to`, in order, as they're saved.
spec fn lists(db: State, positions: [Position], from: Int, to: Int) -> Bool {
  opaque
  every position in positions {
    line.is_built(db, position.slot)
      and position.is_as_saved(db)
      and from <= position.slot.date.day_number() < to
  }
    and every i in 0..positions.size, j in 0..positions.size {
      if i < j { line.is_before(positions[i].slot, positions[j].slot) }
    }
    and every slot: Slot {
      if line.is_built(db, slot) and from <= slot.date.day_number() < to {
        has_slot(positions, slot)
      }
    }
}

spec fn has_slot(positions: [Position], slot: Slot) -> Bool {
  any position in positions { position.slot == slot }
}

// Whether it's right as far as these orders go.
spec fn Position.agrees_with(self, db: State, numbers: [Int]) -> Bool {
  every number in numbers {
    if line.holds(db, number, @slot) { @unit?.order_number == number }
  }
    and if @unit is some(unit) {
      unit.is_as_saved(db) and line.holds(db, unit.order_number, @slot)
    }
}

// Whether `day` is `was` with `unit` in those of `slots` that are on it, which were open.
spec fn is_filled_in(
  day: [Position],
  was: [Position],
  date: Date,
  slots: [Slot],
  unit: Unit,
) -> Bool {
  day.size == was.size and every at in 0..was.size {
    day[at].slot == was[at].slot
      and if slots.has(Slot { date, position: at + 1 }) {
        was[at].unit is none and day[at].unit == unit
      } else {
        day[at].unit == was[at].unit
      }
  }
}

proof fn is_whole_day(db: State, day: [Position], date: Date) {
  require day.size == days.positions_on(db, date)
  require every at, position in day {
    position.slot == Slot { date, position: at + 1 } and position.is_as_saved(db)
  }

  claim lists(db, day, date.day_number(), date.day_number() + 1)

  prove every slot: Slot {
    if line.is_built(db, slot) and slot.date.day_number() == date.day_number() {
      has_slot(day, slot)
    }
  } by {
    prove slot.date == date
    prove day[slot.position - 1].slot == slot
  }
}

proof fn joined(db: State, early: [Position], late: [Position], from: Int, middle: Int, to: Int) {
  require from <= middle <= to and lists(db, early, from, middle) and lists(db, late, middle, to)
  claim lists(db, early + late, from, to)

  prove every slot: Slot {
    if has_slot(early, slot) { has_slot(early + late, slot) }
  }

  prove every slot: Slot {
    if has_slot(late, slot) { has_slot(early + late, slot) }
  }

  prove every a in early, b in late { line.is_before(a.slot, b.slot) }
}

// Whether `positions` is `lead_in`, and then the days from `from` up to `to`.
spec fn extends(db: State, positions: [Position], lead_in: [Position], from: Int, to: Int) -> Bool {
  lead_in.size <= positions.size
    and positions[..lead_in.size] == lead_in
    and lists(db, positions[lead_in.size..], from, to)
}

proof fn extended(
  db: State,
  positions: [Position],
  lead_in: [Position],
  day: [Position],
  from: Int,
  to: Int,
) {
  require from <= to and extends(db, positions, lead_in, from, to) and lists(db, day, to, to + 1)
  claim extends(db, positions + day, lead_in, from, to + 1)

  joined(db, positions[lead_in.size..], day, from, to, to + 1)
  prove (positions + day)[lead_in.size..] == positions[lead_in.size..] + day
}

proof fn is_consecutive(db: State, positions: [Position], from: Int, to: Int) {
  require lists(db, positions, from, to)
  claim line.is_run(db, positions.map(position => position.slot))

  prove every i in 1..positions.size { line.is_next(db, positions[i - 1].slot, positions[i].slot) }
}

// Whether the positions go on for the longest run on each side of `at`, or as far as the line does.
spec fn has_margins(db: State, positions: [Position], at: Int) -> Bool {
  0 <= at < positions.size
    and (at >= max_span or every slot: Slot {
      not (line.is_built(db, slot) and line.is_before(slot, positions[0].slot))
    })
    and (at + max_span < positions.size or every slot: Slot {
      not (line.is_built(db, slot) and line.is_before(positions[positions.size - 1].slot, slot))
    })
}

proof fn is_wide_enough(
  db: State,
  stretch: Stretch,
  lead_in: [Position],
  middle: [Position],
  lead_out: [Position],
  start: Date,
  first: Date,
  last: Date,
  end: Date,
) {
  require start <= first <= last <= end and stretch.positions == lead_in + middle + lead_out
  require lists(db, lead_in, start.day_number(), first.day_number())
  require lists(db, middle, first.day_number(), last.day_number() + 1)
  require lists(db, lead_out, last.day_number() + 1, end.day_number() + 1)
  require lead_in.size >= max_span or start.plus_days(-1) is none
  require lead_out.size >= max_span or end.plus_days(1) is none
  claim stretch.is_as_saved(db) and stretch.has_runs_through(db, first, last)

  (from, to) = (start.day_number(), end.day_number() + 1)
  joined(db, lead_in, middle, from, first.day_number(), last.day_number() + 1)
  joined(db, lead_in + middle, lead_out, from, last.day_number() + 1, to)
  prove lists(db, stretch.positions, from, to)
  is_consecutive(db, stretch.positions, from, to)
  has_ends(db, stretch.positions, start, end)
  prove every at, position in stretch.positions {
    if first <= position.slot.date <= last { has_margins(db, stretch.positions, at) }
  } by {
    prove lead_in.size <= at < lead_in.size + middle.size
  }

  has_runs(db, stretch, first, last)
}

// The line has nothing beyond the ends of the calendar.
proof fn has_ends(db: State, positions: [Position], start: Date, end: Date) {
  require lists(db, positions, start.day_number(), end.day_number() + 1)
  claim if positions.size > 0 and start.plus_days(-1) is none {
    every slot: Slot {
      not (line.is_built(db, slot) and line.is_before(slot, positions[0].slot))
    }
  }

  claim if positions.size > 0 and end.plus_days(1) is none {
    every slot: Slot {
      not (line.is_built(db, slot) and line.is_before(positions[positions.size - 1].slot, slot))
    }
  }
}

proof fn has_runs(db: State, stretch: Stretch, first: Date, last: Date) {
  require line.is_run(db, stretch.positions.map(position => position.slot))
  require every slot: Slot {
    if line.is_built(db, slot) and first <= slot.date <= last { has_slot(stretch.positions, slot) }
  }

  require every at, position in stretch.positions {
    if first <= position.slot.date <= last { has_margins(db, stretch.positions, at) }
  }

  claim stretch.has_runs_through(db, first, last)

  prove every run: List<Slot>, i: Int, at: Int {
    if line.is_run(db, run)
        and 0 <= i < run.size <= max_span
        and has_margins(db, stretch.positions, at)
        and stretch.positions[at].slot == run[i] {
      stretch.has_run_at(run, at - i)
    }
  } by {
    agrees_before(db, stretch.positions, run, at, i, i)
    agrees_after(db, stretch.positions, run, at, i, run.size - 1 - i)
  }
}

// A position has only one before it, so a run that shares one with the stretch shares those too.
proof fn agrees_before(db: State, positions: [Position], run: [Slot], at: Int, i: Int, count: Int) {
  require line.is_run(db, positions.map(position => position.slot)) and line.is_run(db, run)
  require 0 <= count <= i < run.size <= max_span
    and has_margins(db, positions, at)
    and positions[at].slot == run[i]
  claim count <= at and every k in i - count..=i { positions[at - i + k].slot == run[k] }

  if count > 0 {
    agrees_before(db, positions, run, at, i, count - 1)
    prove line.is_next(db, run[i - count], run[i - count + 1]) and line.is_built(db, run[i - count])
    prove count <= at
    prove line.is_next(db, positions[at - count].slot, positions[at - count + 1].slot)
      and line.is_built(db, positions[at - count].slot)
    prove positions[at - count].slot == run[i - count]
  }
}

proof fn agrees_after(db: State, positions: [Position], run: [Slot], at: Int, i: Int, count: Int) {
  require line.is_run(db, positions.map(position => position.slot)) and line.is_run(db, run)
  require 0 <= i <= i + count < run.size <= max_span
    and has_margins(db, positions, at)
    and positions[at].slot == run[i]
  claim at + count < positions.size
    and every k in i..=i + count { positions[at - i + k].slot == run[k] }

  if count > 0 {
    agrees_after(db, positions, run, at, i, count - 1)
    prove line.is_next(db, run[i + count - 1], run[i + count]) and line.is_built(db, run[i + count])
    prove at + count < positions.size
    prove line.is_next(db, positions[at + count - 1].slot, positions[at + count].slot)
      and line.is_built(db, positions[at + count].slot)
    prove positions[at + count].slot == run[i + count]
  }
}

// A lane has as many fitted units in a run as the saved orders do.
pub proof fn counts_agree(
  db: State,
  stretch: Stretch,
  feature_id: Text,
  lane: Lane,
  run: [Slot],
  start: Int,
) {
  require stretch.is_as_saved(db)
    and stretch.is_lane_of(db, feature_id, lane)
    and stretch.has_run_at(run, start)
  claim run.count(slot => line.is_fitted(db, feature_id, slot))
    == lane.cells[start..start + run.size].count(cell => cell.is_fitted)

  if run.size > 0 {
    last = run.size - 1
    counts_agree(db, stretch, feature_id, lane, run[..last], start)
    prove stretch.positions[start + last].is_as_saved(db)
    prove line.is_fitted(db, feature_id, run[last]) == lane.cells[start + last].is_fitted
  }
}
