// When the line builds. Only a planner changes that.
import calls { Edit, Seen }
import time { Date }
import tzdata
import server/backend { Now, Staff }
import ../share/dates { Weekday }
import ../share/pace { Pace }
import ../share/timeline { Timeline }
import ./days
import ./line
import ./promises
import ./state { State }

pub type Reason = state.Reason

pub data Closure { key date: Date, reason: Text }

// This has only what's still to come.
pub data Calendar { today: Date, time_zone: Text, paces: Timeline<Pace>, closures: List<Closure> }

export query get(_: Staff, now: Now, db: State) -> Calendar {
  today = days.today(db, now)
  closures =
    db.closures.all().after(today).map(row => Closure { date: row.key(), reason: row.value() })
  Calendar { today, time_zone: db.time_zone, paces: db.paces.since(today), closures }
}

// allow(mass-assignment): `seen` is only compared.
export mutation set_pace(
  _: Staff,
  now: Now,
  edit db: State,
  seen: Seen<Timeline<Pace>>,
  pace: Pace,
  from: Date,
) {
  claim if succeeds and line.is_sound(old db) { line.is_sound(db) } by {
    line.checked_change_is_sound(old db, db, days.today(old db, now))
  }

  today = days.today(db, now)
  seen.check_unchanged(db.paces.since(today))
  days.check_is_ahead(from, today, "from")
  weekdays = Weekday.all.filter(day => pace.weekdays.has(day))  // in order, and each only once
  db.paces.set_from(from, Pace { ..pace, weekdays })
  promises.check_kept_or_suggest_later(db, today)
}

// Closes the line from `first` through `last`, or just on `first`. Closing even an empty day can
// break a limit, since the days on each side of it become neighbors.
export mutation close(
  _: Staff,
  now: Now,
  edit db: State,
  first: Date,
  last: Date?,
  reason: Reason,
) {
  claim if succeeds and line.is_sound(old db) { line.is_sound(db) } by {
    line.checked_change_is_sound(old db, db, days.today(old db, now))
  }

  today = days.today(db, now)
  days.check_is_ahead(first, today, "first")
  end = last else first
  if not (0 <= time.days_between(first, end) < 62) {
    fail calls.invalid("Choose a last day within two months after the first.", field: "last")
  }

  for date in first.through(end) { db.closures.put(date, reason) }
  promises.check_kept(db, today)
}

// Even empty positions can break a limit, since the runs that begin in them are held to that day's.
export mutation reopen(_: Staff, now: Now, edit db: State, date: Date) {
  claim if succeeds and line.is_sound(old db) { line.is_sound(db) } by {
    line.checked_change_is_sound(old db, db, days.today(old db, now))
  }

  today = days.today(db, now)
  if date <= today {
    fail calls.invalid("It's too late to reopen {dates.short(date)}.")
  }

  db.closures.remove(date)
  promises.check_kept(db, today)
}

export query time_zones(_: Staff) -> List<Text> { tzdata.names() }

// The form's field has none while it's blank.
export mutation set_time_zone(_: Staff, now: Now, edit db: State, change: Edit<Text?>) -> Text? {
  name = change.over(db.time_zone) else ""
  if tzdata.load(name) is none { fail calls.invalid("Choose a time zone from the list.") }

  today = days.today(db, now)
  db.time_zone = name
  if days.today(db, now) < today and db.orders.size() > 0 {
    fail calls.invalid(
      "It's still yesterday there, so that would reopen a day that has begun. Try again after midnight there."
    )
  }

  name
}
