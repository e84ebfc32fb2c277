// Quotes and placing an order. The form's offers and its drafts each have a file beside this one.
import test_tabs { css }
import server/scenarios { becomes_true, wait }
import ./account { joined }
import ./helpers {
  can_wait_box, catch_up_time, edit_model, fill_in, let_pages_catch_up, line_of_five, ordering,
  quote_in, read_drawing, small_line, wait_until_nearly_midnight,
}
import ./main { play }
import ./order_book
import ./schedule

with scenarios

test "a seller sees the date and the positions, and then places the order" with test_tabs {
  play(() => {
    (line, ann) = (small_line(), joined("ann"))
    _ = ann.send(ordering(line.plain, 1, 9))
    tab = ann.open_tab("/")
    tab.click("New order")
    expect tab.value("Ship by") == "2027-03-15"
    fill_in(tab, 5, 5)
    expect quote_in(tab)
      == ["Can be promised for", "Wed, Mar 3", "That's 2 days before the shipping date."]
    expect read_drawing(tab, "Tue, Mar 2") == "BASE ICE* ICE* .x .x .x ICE* ICE*"
    expect tab.texts(css(".batch")) == ["Positions 2, 3, 7, 8", "Position 4"]
    expect tab.count(css(".highlighted[href]")) == 0
    expect ann.send(Server.order_book.get(1002)) fails e and e.kind is :not_found

    tab.click("Place the order")
    expect tab.address() == "/orders/1002"
      and tab.is_visible("Order 1002 is promised for Wed, Mar 3.")
    expect tab.texts(css(".batch")) == ["Positions 2, 3, 7, 8", "Position 4"]
    tab.click("New order")
    expect tab.value("Customer") == "" and tab.value("Units") == "1"
  })
}

test "an order that can wait is quoted its shipping date, however far off, and its last unit's day"
    with test_tabs {
  play(() => {
    (_, tab) = (small_line(), joined("ann").open_tab("/new-order"))
    (ship_by, promised) = each(
      ("2027-03-03", "Wed, Mar 3"),
      ("2027-03-12", "Fri, Mar 12"),
      ("9999-12-31", "Fri, Dec 31, 9999"),
    )

    expect not tab.is_checked(can_wait_box)
    fill_in(tab, 5, 9)
    tab.type("Ship by", ship_by)
    tab.click(can_wait_box)
    expect quote_in(tab) == [
      "Can be promised for",
      promised,
      "That's the shipping date. Its last unit would be planned for Wed, Mar 3.",
    ]

    tab.click("Place the order")
    expect tab.is_visible(
      "Order 1001 is promised for {promised}. Its last unit is planned for Wed, Mar 3."
    )
    facts = tab.texts(css(".stats dd"))
    expect facts[0] == promised and facts[2..4] == ["Wed, Mar 3", can_wait_box]
    tab.click("New order")
    expect not tab.is_checked(can_wait_box)
  })
}

test "a quote that needs room names who would move and draws the result, but moves nothing"
    with test_tabs {
  play(() => {
    (line, ann, bo) = (line_of_five(), joined("ann"), joined("bo"))
    _ = ann.send(ordering(line.plain, 5, 12, can_wait: true))
    week = bo.send(Server.schedule.week(none))
    tab = bo.open_tab("/new-order")
    fill_in(tab, 2, 2)
    tab.click("BASE")
    expect quote_in(tab) == [
      "Can be promised for",
      "Tue, Mar 2",
      "That's the shipping date.",
      "Order 1001 would move to make room.",
    ]
    expect tab.texts(css(".batch")) == ["Positions 1, 2", "Changes to make room"]
    expect read_drawing(tab, "Wed, Mar 3") == "BASE BASE . . ."
    expect tab.count(css(".fridge[href]")) == 0 and tab.count(css(".day .badge")) == 0
    expect bo.send(Server.schedule.week(none)) == week

    tab.click("Place the order")
    expect tab.is_visible("Order 1002 is promised for Tue, Mar 2. Order 1001 moved to make room.")
  })
}

test "a confirmation names the orders that did move, even if the quote named others"
    with test_tabs {
  play(() => {
    (line, ann) = (line_of_five(), joined("ann"))
    for _ in 0..5 { _ = ann.send(ordering(line.plain, 1, 12, can_wait: true)) }
    tab = joined("bo").open_tab("/new-order")
    fill_in(tab, 3, 2)
    tab.click("BASE")
    expect quote_in(tab)[3] == "Orders 1003, 1004 and 1005 would move to make room."
    tab.set_network(:late_request(2s))
    tab.click("Place the order")
    _ = ann.send(ordering(line.plain, 1, 2))
    news = "Order 1007 is promised for Tue, Mar 2. Orders 1002, 1003 and 1004 moved to make room."
    expect becomes_true(catch_up_time, () => tab.is_visible(news))
  })
}

test "a mistake is explained, and what was typed stays" with test_tabs {
  play(() => {
    _ = small_line()
    tab = joined("ann").open_tab("/new-order")
    fill_in(tab, 2, 1)
    expect quote_in(tab) == ["Choose a date after today, which is Mon, Mar 1."]
    fill_in(tab, 21, 9)
    tab.click("Place the order")
    expect tab.is_visible("Order from 1 to 20 units.") and tab.value("Customer") == "Harbor Hotels"
    expect tab.count(css(".sequence")) == 0
  })
}

test "a quote follows other people's orders" with test_tabs {
  play(() => {
    (line, tab) = (small_line(), joined("ann").open_tab("/new-order"))
    fill_in(tab, 2, 9)
    expect quote_in(tab)[1] == "Tue, Mar 2"
    _ = joined("bo").send(ordering(line.icy, 3, 9))
    expect becomes_true(catch_up_time, () => quote_in(tab)[1] == "Wed, Mar 3")
  })
}

test "an open quote is taken back when its model is retired" with test_tabs {
  play(() => {
    (line, tab) = (small_line(), joined("ann").open_tab("/new-order"))
    fill_in(tab, 2, 9)
    edit_model(line.planner, line.icy, model => model.is_retired = true)
    let_pages_catch_up()
    expect quote_in(tab) == ["ICE has been retired, so it can't be ordered."]
    expect tab.count(css(".sequence")) == 0
    tab.click("BASE")
    expect quote_in(tab)[..2] == ["Can be promised for", "Tue, Mar 2"]
  })
}

test "an open quote is taken back when its shipping date begins" with test_tabs {
  play(() => {
    (_, ann) = (small_line(), joined("ann"))
    wait_until_nearly_midnight()
    tab = ann.open_tab("/new-order")
    fill_in(tab, 2, 2)
    expect quote_in(tab)[..2] == ["Can be promised for", "Tue, Mar 2"]
    wait(4m)
    expect quote_in(tab) == ["Choose a date after today, which is Tue, Mar 2."]
  })
}

test "a seller who is overtaken is told of the later date, or of the refusal" with test_tabs {
  play(() => {
    (line, bo, tab) = (small_line(), joined("bo"), joined("ann").open_tab("/new-order"))
    (by_day, news) = each(
      (9, "Order 1002 is promised for Wed, Mar 3, and not Tue, Mar 2."),
      (2, "Ice maker (2 in any 5) is in the way. The earliest date for this order is Wed, Mar 3."),
    )

    fill_in(tab, 3, by_day)
    tab.set_network(:late_request(2s))
    tab.click("Place the order")
    _ = bo.send(ordering(line.icy, 3, 2))
    expect becomes_true(catch_up_time, () => tab.has_text(css("body"), news))
    expect bo.send(Server.order_book.get(1001)).summary.promised.day == 2
  })
}

test "an order is placed once, whatever the network does" with test_tabs {
  play(() => {
    (_, ann) = (small_line(), joined("ann"))
    tab = ann.open_tab("/new-order")
    fill_in(tab, 4, 2)
    tab.set_network(each(:lost_request(1), :lost_reply(1), :repeat(5s)))
    tab.click("Place the order")
    wait(45s)
    expect tab.address() == "/orders/1001"
    expect ann.send(Server.order_book.get(1002)) fails e and e.kind is :not_found
  })
}

test "a retired model isn't offered, and the server refuses it too" with test_tabs {
  play(() => {
    (line, ann) = (small_line(), joined("ann"))
    edit_model(line.planner, line.icy, model => model.is_retired = true)
    expect ann.open_tab("/new-order").texts(css(".model strong")) == ["BASE"]
    expect ann.send(ordering(line.icy, 1, 9)) fails e
      and e.message == "ICE has been retired, so it can't be ordered."
  })
}
