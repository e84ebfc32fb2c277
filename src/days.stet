// The plant's days: which is today, and how many positions each one has.
import calls
import time { Date }
import tzdata
import ../share/dates
import ./state { State }

pub const days_ahead = 180

pub fn date_at_plant(db: State, moment: Moment) -> Date {
  zone = tzdata.load(db.time_zone) else panic("only a known zone is saved")
  zone.to_local(moment).date
}

pub fn today(db: State, now: Moment) -> Date { date_at_plant(db, now) }

// The last day that can have orders.
pub fn horizon(today: Date) -> Date {
  claim result >= today
  claim if today.year < 9999 { time.days_between(today, result) == 180 }

  dates.add_days(today, days_ahead)
}

pub fn positions_on(db: State, date: Date) -> Size {
  spec pace_then = db.paces.on(date)
  spec is_day_off = not pace_then.weekdays.any(day => Int(day) + 1 == date.weekday())
  claim result
    == if is_day_off or db.closures.row(date) is not none { 0 } else { pace_then.units_per_day }

  pace = db.paces.on(date)
  is_building = pace.weekdays.has(dates.weekday(date)) and not db.closures.has(date)
  if is_building { pace.units_per_day } else { 0 }
}

// Today's sequence is on the floor already, so nothing about it can change. `field` names the
// form's field that has the date.
pub fn check_is_ahead(date: Date, today: Date, field: Str) {
  if date <= today {
    fail calls.invalid("Choose a date after today, which is {dates.short(today)}.", field: field)
  }
}
