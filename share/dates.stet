// Dates as the plant writes them. The server's messages and the page use the same words.
import time { Date }

pub table Weekday | label: Str {
  monday          | "Monday"
  tuesday         | "Tuesday"
  wednesday       | "Wednesday"
  thursday        | "Thursday"
  friday          | "Friday"
  saturday        | "Saturday"
  sunday          | "Sunday"
}

pub fn Weekday.short(self) -> Text { @label.first_bytes(3) }

pub fn weekday(date: Date) -> Weekday { Weekday.all[date.weekday() - 1] }

// As in "Mar 2".
pub fn month_and_day(date: Date) -> Text {
  "{time.month_names[date.month - 1].first_bytes(3)} {date.day}"
}

// As in "Tue, Mar 2".
pub fn short(date: Date) -> Text { "{weekday(date).short()}, {month_and_day(date)}" }

// As in "Tue, Mar 2, 2027".
pub fn full(date: Date) -> Text { "{short(date)}, {date.year}" }

// Gives the year only if it isn't that of `other`, which is shown next to it.
pub fn beside(date: Date, other: Date) -> Text {
  if date.year == other.year { short(date) } else { full(date) }
}

// This stops at the ends of the calendar, since an address can name any date.
pub fn add_days(date: Date, days: Int) -> Date { date.plus_days(days) else date }

expect full(Date { year: 2027, month: 3, day: 7 }) == "Sun, Mar 7, 2027"
