import test_tabs { BrowserTab, css }
import server/scenarios { TestClient, becomes_true, wait }
import ./account { joined, sign_in_by_form }
import ./helpers {
  Line, add_model, catch_up_time, edit_model, example_line, id_of, let_pages_catch_up, line_of_five,
  ordering, places_of, read_drawing, slow_line, small_line, wait_until_nearly_midnight,
}
import ./main { march, play }
import ./order_book
import ./schedule

with scenarios

const can_wait_box = "Can wait until its shipping date"

fn fill_in(tab: BrowserTab, quantity: Int, by_day: Int) {
  tab.click("ICE")
  tab.type("Customer", "Harbor Hotels")
  tab.type("Units", "{quantity}")
  tab.type("Ship by", "2027-03-{by_day.zero_pad(2)}")
}

fn quote_in(tab: BrowserTab) -> List<Text> { tab.texts(css(".quote p")) }

test "a seller sees the date and the positions, and then places the order" with test_tabs {
  play(() => {
    (line, ann) = (small_line(), joined("ann"))
    _ = ann.send(ordering(line.plain, 1, 9))
    tab = ann.open_tab("/")
    tab.click("New order")
    expect tab.value("Ship by") == "2027-03-15"
    fill_in(tab, 5, 5)
    expect quote_in(tab)
      == ["Can be promised for", "Wed, Mar 3", "That's 2 days before the shipping date."]
    expect read_drawing(tab, "Tue, Mar 2") == "BASE ICE* ICE* .x .x .x ICE* ICE*"
    expect tab.texts(css(".batch")) == ["Positions 2, 3, 7, 8", "Position 4"]
    expect tab.count(css(".featured[href]")) == 0
    expect ann.send(Server.order_book.get(1002)) fails e and e.kind is :not_found

    tab.click("Place the order")
    expect tab.address() == "/orders/1002"
      and tab.is_visible("Order 1002 is promised for Wed, Mar 3.")
    expect tab.texts(css(".batch")) == ["Positions 2, 3, 7, 8", "Position 4"]
    tab.click("New order")
    expect tab.value("Customer") == "" and tab.value("Units") == "1"
  })
}

test "an order that can wait is quoted its shipping date, however far off, and its last unit's day"
    with test_tabs {
  play(() => {
    (_, tab) = (small_line(), joined("ann").open_tab("/new-order"))
    (ship_by, promised) = each(
      ("2027-03-03", "Wed, Mar 3"),
      ("2027-03-12", "Fri, Mar 12"),
      ("9999-12-31", "Fri, Dec 31, 9999"),
    )

    expect not tab.is_checked(can_wait_box)
    fill_in(tab, 5, 9)
    tab.type("Ship by", ship_by)
    tab.click(can_wait_box)
    expect quote_in(tab) == [
      "Can be promised for",
      promised,
      "That's the shipping date. Its last unit would be planned for Wed, Mar 3.",
    ]

    tab.click("Place the order")
    expect tab.is_visible(
      "Order 1001 is promised for {promised}. Its last unit is planned for Wed, Mar 3."
    )
    facts = tab.texts(css(".stats dd"))
    expect facts[0] == promised and facts[2..4] == ["Wed, Mar 3", can_wait_box]
    tab.click("New order")
    expect not tab.is_checked(can_wait_box)
  })
}

test "a quote that needs room names who would move and draws the result, but moves nothing"
    with test_tabs {
  play(() => {
    (line, ann, bo) = (line_of_five(), joined("ann"), joined("bo"))
    _ = ann.send(ordering(line.plain, 5, 12, can_wait: true))
    week = bo.send(Server.schedule.week(none))
    tab = bo.open_tab("/new-order")
    fill_in(tab, 2, 2)
    tab.click("BASE")
    expect quote_in(tab) == [
      "Can be promised for",
      "Tue, Mar 2",
      "That's the shipping date.",
      "Order 1001 would move to make room.",
    ]
    expect tab.texts(css(".batch")) == ["Positions 1, 2", "Changes to make room"]
    expect read_drawing(tab, "Wed, Mar 3") == "BASE BASE . . ."
    expect tab.count(css(".fridge[href]")) == 0 and tab.count(css(".day .badge")) == 0
    expect bo.send(Server.schedule.week(none)) == week

    tab.click("Place the order")
    expect tab.is_visible("Order 1002 is promised for Tue, Mar 2. Order 1001 moved to make room.")
  })
}

test "a confirmation names the orders that did move, even if the quote named others"
    with test_tabs {
  play(() => {
    (line, ann) = (line_of_five(), joined("ann"))
    for _ in 0..5 { _ = ann.send(ordering(line.plain, 1, 12, can_wait: true)) }
    tab = joined("bo").open_tab("/new-order")
    fill_in(tab, 3, 2)
    tab.click("BASE")
    expect quote_in(tab)[3] == "Orders 1003, 1004 and 1005 would move to make room."
    tab.set_network(:late_request(2s))
    tab.click("Place the order")
    _ = ann.send(ordering(line.plain, 1, 2))
    news = "Order 1007 is promised for Tue, Mar 2. Orders 1002, 1003 and 1004 moved to make room."
    expect becomes_true(catch_up_time, () => tab.is_visible(news))
  })
}

test "an order that won't fit names the feature, and offers a later date or fewer units"
    with test_tabs {
  play(() => {
    _ = small_line()
    tab = joined("ann").open_tab("/new-order")
    fill_in(tab, 7, 2)
    expect quote_in(tab)
      == ["Can't be built by Tue, Mar 2", "Ice maker (2 in any 5) is in the way."]
    expect tab.is_disabled("Place the order")
    expect tab.texts(css(".day .badge")) == ["After the shipping date"]

    (offer, date) = each(("Ship by Wed, Mar 3", "Wed, Mar 3"), ("Order only 4", "Tue, Mar 2"))
    tab.click(offer)
    expect quote_in(tab) == ["Can be promised for", date, "That's the shipping date."]
    tab.click("Place the order")
    expect tab.is_visible("Order 1001 is promised for {date}.")
  })
}

fn offers_in(tab: BrowserTab) -> List<Text> { tab.texts(css(".quote button")) }

// Two orders of 20 fill the line through Thursday, March 11.
fn six_by_tuesday(line: Line, can_wait: Bool) -> BrowserTab {
  for _ in 0..2 {
    _ = line.planner.send(ordering(line.plain, 20, 31, can_wait: can_wait))
  }

  tab = joined("ann").open_tab("/new-order")
  fill_in(tab, 6, 2)
  tab.click("BASE")
  tab
}

test "the date and the quantity that are offered include making room, and move nothing"
    with test_tabs {
  play(() => {
    line = line_of_five()
    tab = six_by_tuesday(line, can_wait: true)
    expect quote_in(tab)[1] == "The line has no open positions by Tue, Mar 2."
    expect offers_in(tab) == ["Ship by Wed, Mar 3", "Order only 5"]
    expect tab.texts(css(".day h2")) == ["Tue, Mar 2", "Wed, Mar 3", "Fri, Mar 12", "Mon, Mar 15"]
    expect tab.texts(css(".batch"))
      == ["Positions 1, 2, 3, 4, 5", "Position 1", "Changes to make room", "Changes to make room"]
    expect line.planner.send(ordering(line.plain, 6, 2)) fails e
      and e.message.ends_with(" The earliest date for this order is Wed, Mar 3.")
    expect places_of(line.planner, 1001)[0] == (2, 1)

    (offer, date) = each(("Ship by Wed, Mar 3", "Wed, Mar 3"), ("Order only 5", "Tue, Mar 2"))
    tab.click(offer)
    tab.click("Place the order")
    expect tab.is_visible("Order 1003 is promised for {date}. Order 1001 moved to make room.")
  })
}

test "behind firm orders, the only offer is the first date with open positions" with test_tabs {
  play(() => {
    tab = six_by_tuesday(line_of_five(), can_wait: false)
    expect offers_in(tab) == ["Ship by Mon, Mar 15"]
    expect tab.texts(css(".batch")) == ["Positions 1, 2, 3, 4, 5", "Position 1"]
  })
}

test "a date is offered even if the one after it would be refused" {
  play(() => {
    (line, ann) = (line_of_five(), joined("ann"))
    _ = (
      ann.send(ordering(line.plain, 5, 31)),
      ann.send(ordering(line.plain, 2, 4, can_wait: true)),
    )
    _ = (ann.send(ordering(line.plain, 3, 31)), ann.send(ordering(line.icy, 2, 31)))
    expect ann.send(ordering(line.icy, 1, 2)) fails e and e.message.ends_with(" is Wed, Mar 3.")
    expect ann.send(ordering(line.icy, 1, 4)) fails e and e.message.ends_with(" is Fri, Mar 5.")
    expect ann.send(ordering(line.icy, 1, 3)).moved == [1002]
  })
}

test "an order for next year is told that the line isn't planned that far" with test_tabs {
  play(() => {
    tab = slow_line().planner.open_tab("/new-order")
    fill_in(tab, 20, 9)
    tab.type("Ship by", "2028-03-09")
    expect quote_in(tab) == [
      "Can't be built by Sat, Aug 28",
      "Ice maker (1 in any 10) is in the way.",
      "The line isn't planned beyond that day yet.",
    ]
  })
}

test "a mistake is explained, and what was typed stays" with test_tabs {
  play(() => {
    _ = small_line()
    tab = joined("ann").open_tab("/new-order")
    fill_in(tab, 2, 1)
    expect quote_in(tab) == ["Choose a date after today, which is Mon, Mar 1."]
    fill_in(tab, 21, 9)
    tab.click("Place the order")
    expect tab.is_visible("Order from 1 to 20 units.") and tab.value("Customer") == "Harbor Hotels"
    expect tab.count(css(".sequence")) == 0
  })
}

test "a quote follows other people's orders" with test_tabs {
  play(() => {
    (line, tab) = (small_line(), joined("ann").open_tab("/new-order"))
    fill_in(tab, 2, 9)
    expect quote_in(tab)[1] == "Tue, Mar 2"
    _ = joined("bo").send(ordering(line.icy, 3, 9))
    expect becomes_true(catch_up_time, () => quote_in(tab)[1] == "Wed, Mar 3")
  })
}

test "an open quote is taken back when its model is retired" with test_tabs {
  play(() => {
    (line, tab) = (small_line(), joined("ann").open_tab("/new-order"))
    fill_in(tab, 2, 9)
    edit_model(line.planner, line.icy, model => model.is_retired = true)
    let_pages_catch_up()
    expect quote_in(tab) == ["ICE has been retired, so it can't be ordered."]
    expect tab.count(css(".sequence")) == 0
    tab.click("BASE")
    expect quote_in(tab)[..2] == ["Can be promised for", "Tue, Mar 2"]
  })
}

test "an open quote is taken back when its shipping date begins" with test_tabs {
  play(() => {
    (_, ann) = (small_line(), joined("ann"))
    wait_until_nearly_midnight()
    tab = ann.open_tab("/new-order")
    fill_in(tab, 2, 2)
    expect quote_in(tab)[..2] == ["Can be promised for", "Tue, Mar 2"]
    wait(4m)
    expect quote_in(tab) == ["Choose a date after today, which is Tue, Mar 2."]
  })
}

test "a seller who is overtaken is told of the later date, or of the refusal" with test_tabs {
  play(() => {
    (line, bo, tab) = (small_line(), joined("bo"), joined("ann").open_tab("/new-order"))
    (by_day, news) = each(
      (9, "Order 1002 is promised for Wed, Mar 3, and not Tue, Mar 2."),
      (2, "Ice maker (2 in any 5) is in the way. The earliest date for this order is Wed, Mar 3."),
    )

    fill_in(tab, 3, by_day)
    tab.set_network(:late_request(2s))
    tab.click("Place the order")
    _ = bo.send(ordering(line.icy, 3, 2))
    expect becomes_true(catch_up_time, () => tab.has_text(css("body"), news))
    expect bo.send(Server.order_book.get(1001)).summary.promised.day == 2
  })
}

test "an order is placed once, whatever the network does" with test_tabs {
  play(() => {
    (_, ann) = (small_line(), joined("ann"))
    tab = ann.open_tab("/new-order")
    fill_in(tab, 4, 2)
    tab.set_network(each(:lost_request(1), :lost_reply(1), :repeat(5s)))
    tab.click("Place the order")
    wait(45s)
    expect tab.address() == "/orders/1001"
    expect ann.send(Server.order_book.get(1002)) fails e and e.kind is :not_found
  })
}

test "a retired model isn't offered, and the server refuses it too" with test_tabs {
  play(() => {
    (line, ann) = (small_line(), joined("ann"))
    edit_model(line.planner, line.icy, model => model.is_retired = true)
    expect ann.open_tab("/new-order").texts(css(".model strong")) == ["BASE"]
    expect ann.send(ordering(line.icy, 1, 9)) fails e
      and e.message == "ICE has been retired, so it can't be ordered."
  })
}

// ## A form that comes back

fn chosen_model(tab: BrowserTab) -> Text? { tab.texts(css(".model:has(:checked) strong")).first() }

fn other_entries(tab: BrowserTab) -> (Text, Text, Text, Bool) {
  (tab.value("Customer"), tab.value("Units"), tab.value("Ship by"), tab.is_checked(can_wait_box))
}

// Ann types Harbor and 4 units, and is away while `meanwhile` happens and Tuesday begins.
fn half_filled(by_reload: Bool, meanwhile: fn()) -> BrowserTab {
  tab = joined("ann").open_tab("/new-order")
  tab.type("Customer", "Harbor")
  tab.type("Units", "4")
  if not by_reload { tab.click("Schedule") }
  meanwhile()
  wait(16h)
  if by_reload { tab.reload() } else { tab.back() }
  tab
}

fn booked(planner: TestClient, number: Int) -> (Int, Text, Date) {
  summary = planner.send(Server.order_book.get(number)).summary
  (summary.quantity, summary.model_code, summary.ship_by)
}

test "a half-filled order comes back with the model and date that it showed" with test_tabs {
  play(() => {
    planner = example_line()
    tab = half_filled(each(false, true), () => { _ = add_model(planner, "BF18", []) })
    expect chosen_model(tab) == "BF20"
      and other_entries(tab) == ("Harbor", "4", "2027-03-15", false)
    tab.click("Place the order")
    expect booked(planner, 1001) == (4, "BF20", march(15))
    tab.click("New order")
    expect chosen_model(tab) == "BF18" and other_entries(tab) == ("", "1", "2027-03-16", false)
  })
}

test "if its model has been retired, it says so and places nothing until another is chosen"
    with test_tabs {
  play(() => {
    planner = example_line()
    tab = half_filled(each(false, true), () => {
      edit_model(planner, id_of(planner, "BF20"), model => model.is_retired = true)
    })

    expect chosen_model(tab) is none and other_entries(tab) == ("Harbor", "4", "2027-03-15", false)
    expect quote_in(tab) == ["BF20 has been retired, so it can't be ordered."]
    tab.click("Place the order")
    expect planner.send(Server.order_book.get(1001)) fails e and e.kind is :not_found
    tab.click("TF18")
    tab.click("Place the order")
    expect booked(planner, 1001) == (4, "TF18", march(15))
  })
}

test "it says so even if no model is left, and selects none that's added" with test_tabs {
  play(() => {
    line = small_line()
    tab = half_filled(each(false, true), () => {
      for id in [copy line.plain, copy line.icy] {
        edit_model(line.planner, id, model => model.is_retired = true)
      }
    })

    expect quote_in(tab) == ["BASE has been retired, so it can't be ordered."]
    _ = add_model(line.planner, "NEW", [])
    let_pages_catch_up()
    expect chosen_model(tab) is none
    tab.click("Discard")
    tab.reload()
    expect chosen_model(tab) == "NEW" and other_entries(tab) == ("", "1", "2027-03-16", false)
  })
}

test "an order from a closed tab waits to be continued, if a new form would begin differently"
    with test_tabs {
  play(() => {
    (planner, ann) = (example_line(), joined("ann"))
    closed = ann.open_tab("/new-order")
    closed.type("Customer", "Harbor")
    closed.close()
    _ = add_model(planner, "BF18", [])
    wait(16h)
    tab = ann.open_tab("/new-order")
    expect chosen_model(tab) == "BF18" and other_entries(tab) == ("", "1", "2027-03-16", false)
    tab.click("Continue here")
    expect chosen_model(tab) == "BF20"
      and other_entries(tab) == ("Harbor", "1", "2027-03-15", false)
  })
}

test "an order that may have been placed doesn't come back to be placed again" with test_tabs {
  play(() => {
    (_, tab) = (small_line(), joined("ann").open_tab("/new-order"))
    fill_in(tab, 4, 2)
    tab.set_network(:lost_reply(5))
    tab.click("Place the order")
    tab.set_network(:ok)
    tab.reload()
    wait(45s)
    expect tab.value("Customer") == "" and tab.has_text(css("form"), "may already have been saved")
  })
}

test "nor does one that was placed after she had left the form" with test_tabs {
  play(() => {
    (line, tab) = (small_line(), joined("ann").open_tab("/new-order"))
    fill_in(tab, 4, 2)
    tab.set_network(:late_request(2s))
    tab.click("Place the order")
    tab.click("Schedule")
    let_pages_catch_up()
    tab.back()
    expect booked(line.planner, 1001) == (4, "ICE", march(2)) and tab.value("Customer") == ""
  })
}

test "signing out erases a half-filled order" with test_tabs {
  play(() => {
    (_, tab) = (small_line(), joined("ann").open_tab("/new-order"))
    fill_in(tab, 4, 2)
    expect tab.stored_keys(:unsent)
      .any(key => (tab.stored(:unsent, key) else "").contains("Harbor"))
    tab.click("Sign out")
    sign_in_by_form(tab, "ann", "a-password")
    tab.click("New order")
    expect tab.value("Customer") == ""
  })
}

type Pick = Int where 0 <= it <= 2
type Entering = nothing | model(Pick) | customer | units(Pick) | date(Pick) | can_wait
type Meanwhile = nothing | new_first_model | retiring_its_model
type Return = stay | back | reload | link

test "whatever she enters and however she comes back, the form is as she left it, or says why not" (
  rounds: [(Entering, Meanwhile, Bool, Return); 4],
) with test_tabs {
  set_time_limit(120s)
  play(() => {
    (planner, ann) = (example_line(), joined("ann"))
    wait_until_nearly_midnight()  // Only a long break gets past midnight.
    tab = ann.open_tab("/new-order")
    var model = "BF20", retired = List<Text>()
    blank = (copy model, other_entries(tab))
    for round, (entering, meanwhile, is_long, way) in rounds {
      match entering {
        :nothing => {}
        :model(pick) => {
          model = tab.texts(css(".model strong"))[pick]
          tab.click(model)
        }
        :customer => tab.type("Customer", "Harbor {round}")
        :units(pick) => tab.type("Units", ["", "4", "21"][pick])
        :date(pick) => tab.type("Ship by", "2027-04-0{pick + 1}")
        :can_wait => tab.click(can_wait_box)
      }

      // A form that has nothing entered is a new one when it's next opened.
      left = other_entries(tab)
      if way is not :stay and (model, left) == blank { continue }

      if way is :back | :link { tab.click("Schedule") }
      match meanwhile {
        :nothing => {}
        :new_first_model => _ = add_model(planner, "A{9 - round}", [])
        :retiring_its_model => {
          edit_model(planner, id_of(planner, model), it => it.is_retired = true)
          retired.push(model)
        }
      }

      wait(if is_long { 2m } else { 5s })
      match way {
        :stay => {}
        :back => tab.back()
        :reload => tab.reload()
        :link => tab.click("New order")
      }

      expect other_entries(tab) == left
      if retired.has(model) {
        expect chosen_model(tab) is none
        expect quote_in(tab) == ["{model} has been retired, so it can't be ordered."]
      } else {
        expect chosen_model(tab) == model
      }
    }
  })
}
