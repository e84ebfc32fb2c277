import server/scenarios { TestClient }
import ./account { joined, signed_in }
import ./main { march, play }

with scenarios

pub fn build_daily(planner: TestClient, units_per_day: Int, from: Date) {
  paces = planner.send(Server.calendar.get()).paces
  planner.send(
    Server.calendar.set_pace(Seen.of(paces), Pace { ..paces.first, units_per_day }, from)
  )
}

test "a day has positions if it's a build day and the line isn't closed" {
  var db = State {}
  db.paces.set_from(march(4), Pace { units_per_day: 10, weekdays: [:thursday, :friday, :sunday] })
  db.closures.put(march(2), "Maintenance")
  expect march(1).through(march(8)).map(date => days.positions_on(db, date))
    == [24, 0, 24, 10, 10, 0, 10, 0]
}

test "today and the past can't be changed" {
  play(() => {
    planner = signed_in("admin")
    expect build_daily(planner, 10, march(1)) fails e
      and e.message == "Choose a date after today, which is Mon, Mar 1."
    expect planner.send(Server.calendar.close(march(1), none, "Snow")) fails e
      and e.field == "first"
    planner.send(Server.calendar.close(march(2), none, "Snow"))
    scenarios.wait(24h)
    expect planner.send(Server.calendar.reopen(march(2))) fails e
      and e.message == "It's too late to reopen Tue, Mar 2."
  })
}

test "a closure can't end before it begins, or last for years" {
  play(() => {
    last = each(march(3), Date { year: 9999, month: 12, day: 31 })
    expect signed_in("admin").send(Server.calendar.close(march(4), last, "Refit")) fails e
      and e.field == "last"
  })
}

test "a planner can't undo a change of pace that they haven't seen" {
  play(() => {
    planner = signed_in("admin")
    stale = planner.send(Server.calendar.get()).paces
    build_daily(planner, 30, march(8))
    expect planner.send(Server.calendar.set_pace(Seen.of(stale), stale.first, march(2))) fails e
      and e.code == "changed_elsewhere"
  })
}

test "today is the date at the plant" {
  play(() => {
    planner = signed_in("admin")
    planner.send(Server.calendar.set_time_zone("Pacific/Honolulu"))
    expect planner.send(Server.calendar.get()).today == Date { year: 2027, month: 2, day: 28 }
    expect planner.send(Server.calendar.set_time_zone("Atlantis")) fails e and e.field == "name"
  })
}

test "sales staff can't change the calendar" {
  play(() => {
    ann = joined("ann")
    paces = signed_in("admin").send(Server.calendar.get()).paces
    for call in [
      Server.calendar.set_pace(Seen.of(paces), paces.first, march(2)),
      Server.calendar.close(march(2), none, "Picnic"),
      Server.calendar.reopen(march(2)),
      Server.calendar.set_time_zone("UTC"),
    ] {
      expect ann.send(call) fails e and e.kind is :forbidden
    }
  })
}
