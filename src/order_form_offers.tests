// What the form shows and offers for an order that won't fit.
import test_tabs { BrowserTab, css }
import server/scenarios
import ./account { joined }
import ./calendar
import ./helpers {
  Line, can_wait_box, fill_in, line_of_five, ordering, places_of, quote_in, slow_line, small_line,
}
import ./main { march, play }

with scenarios

test "an order that won't fit names the feature, and offers a later date or fewer units"
    with test_tabs {
  play(() => {
    _ = small_line()
    tab = joined("ann").open_tab("/new-order")
    fill_in(tab, 7, 2)
    expect quote_in(tab)
      == ["Can't be built by Tue, Mar 2", "Ice maker (2 in any 5) is in the way."]
    expect tab.is_disabled("Place the order")
    expect tab.texts(css(".day .badge")) == ["After the shipping date"]

    (offer, date) = each(("Ship by Wed, Mar 3", "Wed, Mar 3"), ("Order only 4", "Tue, Mar 2"))
    tab.click(offer)
    expect quote_in(tab) == ["Can be promised for", date, "That's the shipping date."]
    tab.click("Place the order")
    expect tab.is_visible("Order 1001 is promised for {date}.")
  })
}

fn offers_in(tab: BrowserTab) -> List<Text> { tab.texts(css(".quote button")) }

// Two orders of 20 fill the line through Thursday, March 11.
fn six_by_tuesday(line: Line, can_wait: Bool) -> BrowserTab {
  for _ in 0..2 {
    _ = line.planner.send(ordering(line.plain, 20, 31, can_wait: can_wait))
  }

  tab = joined("ann").open_tab("/new-order")
  fill_in(tab, 6, 2)
  tab.click("BASE")
  tab
}

test "the date and the quantity that are offered include making room, and move nothing"
    with test_tabs {
  play(() => {
    line = line_of_five()
    tab = six_by_tuesday(line, can_wait: true)
    expect quote_in(tab)[1] == "The line has no open positions by Tue, Mar 2."
    expect offers_in(tab) == ["Ship by Wed, Mar 3", "Order only 5"]
    expect tab.texts(css(".day h2")) == ["Tue, Mar 2", "Wed, Mar 3", "Fri, Mar 12", "Mon, Mar 15"]
    expect tab.texts(css(".batch"))
      == ["Positions 1, 2, 3, 4, 5", "Position 1", "Changes to make room", "Changes to make room"]
    expect line.planner.send(ordering(line.plain, 6, 2)) fails e
      and e.message.ends_with(" The earliest date for this order is Wed, Mar 3.")
    expect places_of(line.planner, 1001)[0] == (2, 1)

    (offer, date) = each(("Ship by Wed, Mar 3", "Wed, Mar 3"), ("Order only 5", "Tue, Mar 2"))
    tab.click(offer)
    tab.click("Place the order")
    expect tab.is_visible("Order 1003 is promised for {date}. Order 1001 moved to make room.")
  })
}

test "the date that's offered skips a closed day, and news of the move stays on the screen"
    with test_tabs {
  play(() => {
    line = line_of_five()
    line.planner.send(Server.calendar.close(march(3), none, "Snow"))
    tab = six_by_tuesday(line, can_wait: true)
    tab.click(can_wait_box)
    expect offers_in(tab) == ["Ship by Thu, Mar 4", "Order only 5"]
    tab.click("Ship by Thu, Mar 4")
    tab.click("Place the order")
    news = "Order 1003 is promised for Thu, Mar 4. Its last unit is planned for Thu, Mar 4. Order 1001 moved to make room."
    expect tab.is_visible(news)
    scenarios.wait(1m)
    expect tab.is_visible(news)
  })
}

test "behind firm orders, the only offer is the first date with open positions" with test_tabs {
  play(() => {
    tab = six_by_tuesday(line_of_five(), can_wait: false)
    expect offers_in(tab) == ["Ship by Mon, Mar 15"]
    expect tab.texts(css(".batch")) == ["Positions 1, 2, 3, 4, 5", "Position 1"]
  })
}

test "a date is offered even if the one after it would be refused" {
  play(() => {
    (line, ann) = (line_of_five(), joined("ann"))
    _ = (
      ann.send(ordering(line.plain, 5, 31)),
      ann.send(ordering(line.plain, 2, 4, can_wait: true)),
    )
    _ = (ann.send(ordering(line.plain, 3, 31)), ann.send(ordering(line.icy, 2, 31)))
    expect ann.send(ordering(line.icy, 1, 2)) fails e and e.message.ends_with(" is Wed, Mar 3.")
    expect ann.send(ordering(line.icy, 1, 4)) fails e and e.message.ends_with(" is Fri, Mar 5.")
    expect ann.send(ordering(line.icy, 1, 3)).moved == [1002]
  })
}

test "with no date to offer, a quote draws the units that would fit at all" with test_tabs {
  play(() => {
    tab = slow_line().planner.open_tab("/new-order")
    fill_in(tab, 20, 31)
    expect quote_in(tab)
      == ["Can't be built by Wed, Mar 31", "Ice maker (1 in any 10) is in the way."]
    expect offers_in(tab) == ["Order only 3"]
    days = tab.texts(css(".day h2"))
    expect days.size == 13 and days[12] == "Tue, Aug 17"
    expect tab.texts(css(".day .badge")) == List.filled(10, Text("After the shipping date"))
    tab.click("Order only 3")
    expect quote_in(tab)[..2] == ["Can be promised for", "Tue, Mar 30"]
  })
}

test "an order for next year is told that the line isn't planned that far" with test_tabs {
  play(() => {
    tab = slow_line().planner.open_tab("/new-order")
    fill_in(tab, 20, 9)
    tab.type("Ship by", "2028-03-09")
    expect quote_in(tab) == [
      "Can't be built by Sat, Aug 28",
      "Ice maker (1 in any 10) is in the way.",
      "The line isn't planned beyond that day yet.",
    ]
  })
}
