import test_tabs { css }
import server/scenarios
import ./account { joined, signed_in }
import ./helpers { build_daily, line_of_five, move_plant, ordering, refusal_of }
import ./main { march, play }

with scenarios

test "a day has positions if it's a build day and the line isn't closed" {
  var db = State {}
  db.paces.set_from(march(4), Pace { units_per_day: 10, weekdays: [:thursday, :friday, :sunday] })
  db.closures.put(march(2), "Maintenance")
  expect march(1).through(march(8)).map(date => days.positions_on(db, date))
    == [24, 0, 24, 10, 10, 0, 10, 0]
}

test "today and the past can't be changed" {
  play(() => {
    planner = signed_in("admin")
    expect build_daily(planner, 10, march(1)) fails e
      and e.message == "Choose a date after today, which is Mon, Mar 1."
    expect planner.send(Server.calendar.close(march(1), none, "Snow")) fails e
      and e.field == "first"
    planner.send(Server.calendar.close(march(2), none, "Snow"))
    scenarios.wait(24h)
    expect planner.send(Server.calendar.reopen(march(2))) fails e
      and e.message == "It's too late to reopen Tue, Mar 2."
  })
}

test "a closure can't end before it begins, or last for years" {
  play(() => {
    last = each(march(3), Date { year: 9999, month: 12, day: 31 })
    expect signed_in("admin").send(Server.calendar.close(march(4), last, "Refit")) fails e
      and e.field == "last"
  })
}

test "a closure can last 62 days, and an order is then offered the day after it" {
  play(() => {
    line = line_of_five()
    (may_2, may_3) = (Date { year: 2027, month: 5, day: 2 }, Date { year: 2027, month: 5, day: 3 })
    expect refusal_of(() => line.planner.send(Server.calendar.close(march(2), may_3, "Refit")))
      == "Choose a last day within two months after the first."
    line.planner.send(Server.calendar.close(march(2), may_2, "Refit"))
    expect refusal_of(() => line.planner.send(ordering(line.plain, 1, 31)))
      == "The line has no open positions by Wed, Mar 31. The earliest date for this order is Mon, May 3."
  })
}

test "a planner can't undo a change of pace that they haven't seen" {
  play(() => {
    planner = signed_in("admin")
    stale = planner.send(Server.calendar.get()).paces
    build_daily(planner, 30, march(8))
    expect planner.send(Server.calendar.set_pace(Seen.of(stale), stale.first, march(2))) fails e
      and e.code == "changed_elsewhere"
  })
}

test "today is the date at the plant" {
  play(() => {
    planner = signed_in("admin")
    move_plant(planner, "Pacific/Honolulu")
    expect planner.send(Server.calendar.get()).today == Date { year: 2027, month: 2, day: 28 }
    expect move_plant(planner, "Atlantis") fails e
      and e.message == "Choose a time zone from the list."
  })
}

test "sales staff can't change the calendar" {
  play(() => {
    ann = joined("ann")
    paces = signed_in("admin").send(Server.calendar.get()).paces
    for call in [
      Server.calendar.set_pace(Seen.of(paces), paces.first, march(2)),
      Server.calendar.close(march(2), none, "Picnic"),
      Server.calendar.reopen(march(2)),
    ] {
      expect ann.send(call) fails e and e.kind is :forbidden
    }

    moving = Server.calendar.set_time_zone(Edit.of(some("UTC"), some("Asia/Tokyo")))
    expect ann.send(moving) fails e and e.kind is :forbidden
  })
}

// ## Through the page

test "a planner changes the pace from a later date" with test_tabs {
  play(() => {
    tab = signed_in("admin").open_tab("/line/features")
    tab.click("Calendar")
    tab.click("Change the pace")
    tab.type("Units a day", "30")
    tab.click("Sat")
    tab.click("Mon")
    tab.type(css("[name=from]"), "2027-03-08")
    tab.click("Save")
    expect tab.texts(css(".paces li")) == [
      "24 units a day on Mon, Tue, Wed, Thu, Fri Now",
      "30 units a day on Tue, Wed, Thu, Fri, Sat From Mon, Mar 8, 2027",
    ]
  })
}

test "a planner closes the line for three days, and reopens one" with test_tabs {
  play(() => {
    tab = signed_in("admin").open_tab("/line/calendar")
    tab.type("First day", "2027-03-09")
    tab.type("Last day, if later", "2027-03-11")
    tab.type("Reason", "Refit")
    tab.click("Close the line")
    tab.click("Reopen Wed, Mar 10, 2027")
    expect tab.texts(css(".closures li div"))
      == ["Tue, Mar 9, 2027 Refit", "Thu, Mar 11, 2027 Refit"]
  })
}

test "a planner picks the plant's time zone" with test_tabs {
  play(() => {
    tab = signed_in("admin").open_tab("/line/calendar")
    tab.type("The plant's time zone", "honol")
    tab.click("Pacific/Honolulu")
    tab.click("Save the time zone")
    expect tab.has_text(css("main"), "It's Sun, Feb 28 at the plant.")
  })
}
