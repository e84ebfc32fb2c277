type Day = Int where 1 <= it <= 9

fn march(day: Day) -> Date { Date { year: 2027, month: 3, day } }

test "a change holds from its date on, and leaves earlier days alone" (edits: List<(Day, Bool)>) {
  var timeline = Timeline { first: false }, by_day = List.filled(10, false)
  for (from, value) in edits {
    timeline.set_from(march(from), value)
    for day in from..=9 { by_day[day] = value }
  }

  for day in 1..=9 {
    expect timeline.on(march(day)) == by_day[day]
    expect timeline.since(march(day)).first == by_day[day]
  }

  expect timeline.latest() == by_day[9]
}

test "going back to the present value drops a change that's still to come" {
  var timeline = Timeline { first: 24 }
  timeline.set_from(march(8), 30)
  timeline.set_from(march(2), 24)
  expect timeline.changes.is_empty()
}
