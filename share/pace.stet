// How much the line builds, and on which days of the week.
import ./dates { Weekday }

pub const max_units_per_day = 500

pub type UnitsPerDay = Int where 1 <= it <= max_units_per_day, "Enter from 1 to 500 units."
pub type BuildDays = List<Weekday> where not it.is_empty(), "Choose at least one day."

pub data Pace { units_per_day: UnitsPerDay, weekdays: BuildDays }

pub fn Pace.label(self) -> Text {
  "{@units_per_day.with_noun("unit", "units")} a day on {@weekdays.map(day => day.short()).join(", ")}"
}
