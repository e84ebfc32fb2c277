import test_tabs { BrowserTab, css }
import server/scenarios { wait }
import ./account { joined }
import ./helpers {
  let_pages_catch_up, line_of_five, move_plant, ordering, read_drawing, small_line,
}
import ./main { march, play }
import ./orders

with scenarios

fn numbers_in(tab: BrowserTab) -> List<Text> { tab.texts(css("tbody a")) }

test "sales staff list their own orders, and a planner everyone's" with test_tabs {
  play(() => {
    (line, ann, bo) = (small_line(), joined("ann"), joined("bo"))
    expect ann.open_tab("/orders").is_visible("There are no orders yet.")
    _ = ann.send(ordering(line.icy, 5, 9, customer: "Harbor Hotels"))
    _ = bo.send(ordering(line.plain, 1, 4, customer: "Summit Homes"))
    _ = ann.send(ordering(line.plain, 2, 5, customer: "Acme"))
    ann.send(Server.orders.cancel(1003))

    expect ann.open_tab("/orders").texts(css("tbody tr")) == [
      "1003 Acme BASE 2 Tue, Mar 2, 2027 Tue, Mar 2, 2027 Fri, Mar 5, 2027 No Canceled",
      "1001 Harbor Hotels ICE 5 Wed, Mar 3, 2027 Wed, Mar 3, 2027 Tue, Mar 9, 2027 No Scheduled",
    ]
    expect numbers_in(ann.open_tab("/orders?search=summit")).is_empty()

    tab = line.planner.open_tab("/orders")
    expect numbers_in(tab) == ["1003", "1002", "1001"]
    tab.click("Units")
    expect numbers_in(tab) == ["1002", "1003", "1001"]
    tab.visit("/orders?search=ann+harb")
    expect numbers_in(tab) == ["1001"]
    tab.visit("/orders?filter=status:scheduled&sort=ship_by")
    expect numbers_in(tab) == ["1002", "1001"]
  })
}

test "the list shows which orders can wait, and sorts by that or by their last units"
    with test_tabs {
  play(() => {
    (line, ann) = (small_line(), joined("ann"))
    _ = ann.send(ordering(line.icy, 5, 9, can_wait: true))
    _ = ann.send(ordering(line.plain, 1, 12, can_wait: true))
    _ = ann.send(ordering(line.icy, 4, 5))
    tab = ann.open_tab("/orders")
    tab.click("Last unit")
    expect tab.texts(css("tbody tr")) == [
      "1002 Acme BASE 1 Fri, Mar 12, 2027 Tue, Mar 2, 2027 Fri, Mar 12, 2027 Yes Scheduled",
      "1001 Acme ICE 5 Tue, Mar 9, 2027 Wed, Mar 3, 2027 Tue, Mar 9, 2027 Yes Scheduled",
      "1003 Acme ICE 4 Thu, Mar 4, 2027 Thu, Mar 4, 2027 Fri, Mar 5, 2027 No Scheduled",
    ]
    tab.click("Can wait")
    expect numbers_in(tab) == ["1003", "1001", "1002"]
  })
}

test "an order's page shows its promise, and picks out its units" with test_tabs {
  play(() => {
    (line, ann) = (small_line(), joined("ann"))
    _ = (ann.send(ordering(line.plain, 1, 9)), ann.send(ordering(line.icy, 5, 9)))
    tab = ann.open_tab("/orders")
    tab.click("1002")
    expect tab.is_visible("Acme. Placed by ann on Mon, Mar 1, 2027.")
    expect tab.texts(css(".stats dd")) == [
      "Wed, Mar 3",
      "To ship by Tue, Mar 9, 2027",
      "Wed, Mar 3",
      "Firm, so it never moves",
      "5 × ICE",
      "Ice maker",
      "Scheduled",
      "It can be canceled until building begins on Tue, Mar 2.",
    ]
    expect tab.texts(css(".batch")) == ["Positions 2, 3, 7, 8", "Position 4"]
    expect read_drawing(tab, "Tue, Mar 2") == "BASE ICE* ICE* .x .x .x ICE* ICE*"
    expect tab.count(css(".sequence .highlighted")) == 5
  })
}

test "an order's open page and the list follow a move, which is dated at the plant" with test_tabs {
  play(() => {
    (line, ann, bo) = (small_line(), joined("ann"), joined("bo"))
    move_plant(line.planner, "America/Chicago")
    _ = ann.send(ordering(line.plain, 8, 12, can_wait: true))
    wait(18h)  // It's Monday evening in Chicago, and Tuesday in UTC.
    (page, list) = (ann.open_tab("/orders/1001"), ann.open_tab("/orders"))
    expect not page.is_visible("Moves")

    _ = bo.send(ordering(line.plain, 2, 2))
    let_pages_catch_up()
    expect page.texts(css("[aria-label=Moves] li"))
      == ["Moved for order 1002 on Mon, Mar 1, 2027 Last unit: from Tue, Mar 2 to Wed, Mar 3"]
    expect page.texts(css(".batch")) == ["Positions 3, 4, 5, 6, 7, 8", "Positions 1, 2"]
    expect page.texts(css(".stats dd"))[..3]
      == ["Fri, Mar 12", "To ship by Fri, Mar 12, 2027", "Wed, Mar 3"]
    expect list.texts(css("tbody tr"))
      == ["1001 Acme BASE 8 Fri, Mar 12, 2027 Wed, Mar 3, 2027 Fri, Mar 12, 2027 Yes Scheduled"]
  })
}

test "a seller cancels an order, after being asked" with test_tabs {
  play(() => {
    (line, ann) = (small_line(), joined("ann"))
    _ = ann.send(ordering(line.icy, 2, 9))
    tab = ann.open_tab("/orders/1001")
    tab.click("Cancel the order")
    tab.click("Keep it")
    expect tab.is_visible("Scheduled")
    tab.click("Cancel the order")
    tab.click("Cancel it")
    expect tab.is_visible("ann canceled this order, so its positions have been given up.")
    expect not tab.is_visible("Cancel the order") and tab.count(css(".sequence")) == 0
  })
}

test "a canceled order's page keeps its dates and its moves, and draws no day" with test_tabs {
  play(() => {
    (line, ann) = (line_of_five(), joined("ann"))
    _ = ann.send(ordering(line.plain, 5, 12, can_wait: true))
    _ = joined("bo").send(ordering(line.plain, 2, 2))
    ann.send(Server.orders.cancel(1001))
    tab = ann.open_tab("/orders/1001")
    expect tab.texts(css(".stats dt"))[..2] == ["Was promised", "Last unit was due"]
    expect tab.texts(css(".stats dd"))[..3]
      == ["Fri, Mar 12", "To ship by Fri, Mar 12, 2027", "Wed, Mar 3"]
    expect tab.count(css(".day")) == 0
    expect tab.texts(css("[aria-label=Moves] li"))
      == ["Moved for order 1002 on Mon, Mar 1, 2027 Last unit: from Tue, Mar 2 to Wed, Mar 3"]
  })
}

test "a cancellation that arrives after midnight is refused" with test_tabs {
  play(() => {
    (line, ann) = (small_line(), joined("ann"))
    _ = ann.send(ordering(line.icy, 2, 9))
    wait(march(2).start_of_day() - Clock.now() - 2s)
    tab = ann.open_tab("/orders/1001")
    tab.click("Cancel the order")
    tab.set_network(:late_request(3s))
    tab.click("Cancel it")
    wait(4s)
    expect tab.has_text(css("body"), "It's too late to cancel, since building has begun.")
    expect ann.send(Server.order_book.get(1001)).summary.status is :building
  })
}

test "someone else's order can't be opened by its address" with test_tabs {
  play(() => {
    _ = joined("ann").send(ordering(small_line().icy, 2, 9))
    tab = joined("bo").open_tab("/orders/1001")
    expect tab.is_visible("That's someone else's order. You can open and cancel only your own.")
  })
}
