// Refuses a planner's change that would break a promise, and says why. `State.rules` would stop it
// anyway, but with no explanation.
import calls
import time { Date }
import ../share/dates
import ./conflicts
import ./conflicts { Conflict }
import ./line
import ./order { Slot }
import ./state { State }

// Call this once the change has been made to `db`. A refusal undoes it.
pub fn check_kept(db: State, today: Date) {
  claim if succeeds {
    line.has_positions_from(db, today) and line.keeps_limits_from(db, today)
  }

  claim if line.is_sound(db) { succeeds }

  if conflicts.find(db, today) is some(conflict) { fail calls.invalid(describe(conflict)) }
}

// The same for a change that starts on a date, which could start later instead.
pub fn check_kept_or_suggest_later(db: State, today: Date) {
  claim if succeeds {
    line.has_positions_from(db, today) and line.keeps_limits_from(db, today)
  }

  claim if line.is_sound(db) { succeeds }

  conflict = conflicts.find(db, today) else return
  last = conflicts.last_booked_day(db) else today
  fail calls.invalid(
    "{describe(conflict)} Nothing is booked after {dates.short(last)}, so any later start will work."
  )
}

fn describe(conflict: Conflict) -> Text {
  match conflict {
    :stranded(unit) => "Order {unit.order_number} has been promised {name(unit.slot)}."
    :overload(run) => {
      positions = "from {name(run.first)} to {name(run.last)}"
      "{run.feature_name} would be over {run.limit.label()}, with {run.load} promised units {positions}."
    }
  }
}

fn name(slot: Slot) -> Text { "position {slot.position} on {dates.short(slot.date)}" }
