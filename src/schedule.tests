import test_tabs { css }
import server/scenarios { anonymous, becomes_true }
import ./account { joined }
import ./calendar
import ./helpers {
  build_daily, catch_up_time, change_limit, line_of_five, ordering, read_drawing, small_line,
  wait_until_nearly_midnight,
}
import ./main { march, play }
import ./orders

with scenarios

test "the week shows each unit, each blocked position and the totals" with test_tabs {
  play(() => {
    (line, ann, bo) = (small_line(), joined("ann"), joined("bo"))
    _ = (ann.send(ordering(line.icy, 4, 9)), bo.send(ordering(line.plain, 1, 9)))
    ann.send(Server.orders.cancel(ann.send(ordering(line.plain, 2, 9)).number))
    line.planner.send(Server.calendar.close(march(5), none, "Maintenance"))

    tab = ann.open_tab("/")
    expect read_drawing(tab, "Tue, Mar 2") == "ICE* ICE* BASE .x .x ICE* ICE* .x"
    expect read_drawing(tab, "Wed, Mar 3") == ".x .x . . . . . ."
    expect tab.count(css(".sequence .mine")) == 4
    expect tab.texts(css(".lane-name"))[0] == "Ice maker 2 in 5"

    // Monday has 24 positions, which are no longer open.
    expect tab.texts(css(".stats dd")) == ["5 of 48", "19", "4"]
    expect tab.texts(css(".booked"))
      == ["0 of 24 booked", "5 of 8 booked", "0 of 8 booked", "0 of 8 booked"]
    expect tab.texts(css(".day-off"))
      == ["Fri, Mar 5: Maintenance", "Sat, Mar 6: not a build day", "Sun, Mar 7: not a build day"]
  })
}

test "each day shows its own limit, and today shows nothing as blocked" with test_tabs {
  play(() => {
    line = small_line()
    _ = line.planner.send(ordering(line.icy, 4, 9))
    change_limit(line.planner, line.ice_maker, 1, 4, march(3))
    scenarios.wait(24h)
    tab = line.planner.open_tab("/")
    expect tab.texts(css(".lane-name")) == ["Ice maker 2 in 5", "Ice maker 1 in 4"]
    expect read_drawing(tab, "Tue, Mar 2") == "ICE* ICE* . . . ICE* ICE* ."
    expect read_drawing(tab, "Wed, Mar 3") == ".x .x . . . . . ."
  })
}

test "a unit says what it is, and links only to an order that may be opened" with test_tabs {
  play(() => {
    (line, ann, bo) = (small_line(), joined("ann"), joined("bo"))
    _ = (ann.send(ordering(line.icy, 2, 9)), bo.send(ordering(line.plain, 1, 9)))
    tab = ann.open_tab("/")
    expect tab.attribute("Position 1: ICE with Ice maker. Order 1001, ann.", "href")
      == "/orders/1001"
    expect tab.attribute(css("[aria-label='Position 3: BASE. Order 1002, bo.']"), "href") is none
    expect tab.count(css("[aria-label='Position 4: open, but not for Ice maker.']")) == 1
  })
}

test "units are marked while they can move, and the legend says what that means" with test_tabs {
  play(() => {
    (line, ann, bo) = (line_of_five(), joined("ann"), joined("bo"))
    _ = ann.send(ordering(line.plain, 8, 12, can_wait: true))
    _ = ann.send(ordering(line.plain, 1, 12))
    wait_until_nearly_midnight()
    tab = bo.open_tab("/")
    expect tab.count(css(".sequence .can-move")) == 8
    expect tab.count(css("[aria-label='Position 5: BASE. Order 1001, ann. Can still move.']")) == 1
    expect tab.count(css(".legend .can-move")) == 1
    expect tab.is_visible("Can still move for a rush order")

    scenarios.wait(4m)  // Tuesday begins, which fixes Wednesday's units too.
    expect tab.count(css(".sequence .fridge")) == 9 and tab.count(css(".sequence .can-move")) == 0
  })
}

test "the marks follow a move, and leave out an order that can wait only until tomorrow"
    with test_tabs {
  play(() => {
    (line, ann) = (line_of_five(), joined("ann"))
    _ = ann.send(ordering(line.plain, 5, 3, can_wait: true))
    tab = ann.open_tab("/")
    _ = joined("bo").send(ordering(line.plain, 2, 2, can_wait: true))
    expect becomes_true(catch_up_time, () => read_drawing(tab, "Wed, Mar 3") == "BASE BASE . . .")
    expect tab.count(css("[aria-label='Sequence for Tue, Mar 2'] .can-move")) == 3
  })
}

test "the schedule follows other people's orders, and pages by week" with test_tabs {
  play(() => {
    (line, tab) = (small_line(), joined("ann").open_tab("/"))
    _ = joined("bo").send(ordering(line.plain, 3, 9))
    expect becomes_true(catch_up_time, () => tab.is_visible("3 of 8 booked"))
    tab.click("Later")
    expect tab.is_visible("Mon, Mar 8 to Sun, Mar 14, 2027")
    expect tab.texts(css(".stats dd")) == ["0 of 40", "40", "0"]
    tab.click("Earlier")
    expect tab.is_visible("3 of 8 booked")

    // The 180 days end on Saturday, August 28.
    tab.visit("/?from=2027-08-26")
    expect tab.texts(css(".stats dd")) == ["0 of 40", "16", "0"]
  })
}

test "a week can begin on any date, but a visitor can't see it" {
  play(() => {
    far = each(Date { year: 0, month: 1, day: 1 }, Date { year: 9999, month: 12, day: 31 })
    expect small_line().planner.send(Server.schedule.week(far)).first == far
    expect anonymous().send(Server.schedule.week(none)) fails e and e.kind is :signed_out
  })
}

test "a day lists its units, and draws the ends of the days on each side" with test_tabs {
  play(() => {
    (line, ann, bo) = (small_line(), joined("ann"), joined("bo"))
    line.planner.send(Server.calendar.close(march(3), none, "Maintenance"))
    _ = (ann.send(ordering(line.icy, 7, 9)), bo.send(ordering(line.plain, 5, 9)))

    tab = ann.open_tab("/")
    tab.click("Thu, Mar 4")
    expect tab.is_visible("4 of 8 booked. This can change until the day begins.")
    expect read_drawing(tab, "Thu, Mar 4")
      == "BASE ICE* ICE* BASE " + "BASE .x ICE* ICE* .x .x .x ICE* " + ". . . ."
    expect tab.count(css(".neighbor")) == 8
    expect tab.texts(css("tbody tr"))[..3]
      == ["1 BASE Model BASE 1002 bo", "2 Open", "3 ICE Model ICE Ice maker 1001 ann"]
    expect tab.texts(css("tbody a")) == ["1001", "1001", "1001"]

    tab.click("Tue, Mar 2")
    tab.click("Mon, Mar 1")
    expect tab.is_visible("0 of 24 booked. This sequence is final.")
    tab.visit("/days/2027-03-03")
    expect tab.is_visible("Nothing is built on this day: Maintenance.")
  })
}

test "a day draws the unit that blocks it under the limit of the day before" with test_tabs {
  play(() => {
    line = small_line()
    change_limit(line.planner, line.ice_maker, 1, 5, march(2))
    change_limit(line.planner, line.ice_maker, 1, 2, march(3))
    _ = (line.planner.send(ordering(line.plain, 5, 9)), line.planner.send(ordering(line.icy, 1, 9)))
    expect read_drawing(line.planner.open_tab("/days/2027-03-03"), "Wed, Mar 3")
      == "BASE ICE* .x .x " + ".x .x . . . . . . " + "."
  })
}

test "a long day is folded into rows, and loses no position" with test_tabs {
  play(() => {
    line = small_line()
    build_daily(line.planner, 75, march(2))
    tab = line.planner.open_tab("/orders/{line.planner.send(ordering(line.plain, 1, 9)).number}")
    expect tab.count(css(".belt")) == 3
    expect tab.texts(css(".position-number")) == List.filled_by(75, index => "{index + 1}")
  })
}
