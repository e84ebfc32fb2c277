// A half-filled order that's left, and comes back.
import test_tabs { BrowserTab, css }
import time { Date }
import server/scenarios { TestClient, wait }
import ./account { joined, sign_in_by_form }
import ./helpers {
  add_model, can_wait_box, edit_model, example_line, fill_in, id_of, let_pages_catch_up, quote_in,
  small_line, wait_until_nearly_midnight,
}
import ./main { march, play }
import ./order_book

with scenarios

fn chosen_model(tab: BrowserTab) -> Text? { tab.texts(css(".model:has(:checked) strong")).first() }

fn other_entries(tab: BrowserTab) -> (Text, Text, Text, Bool) {
  (tab.value("Customer"), tab.value("Units"), tab.value("Ship by"), tab.is_checked(can_wait_box))
}

// Ann types Harbor and 4 units, and is away while `meanwhile` happens and Tuesday begins.
fn half_filled(by_reload: Bool, meanwhile: fn()) -> BrowserTab {
  tab = joined("ann").open_tab("/new-order")
  tab.type("Customer", "Harbor")
  tab.type("Units", "4")
  if not by_reload { tab.click("Schedule") }
  meanwhile()
  wait(16h)
  if by_reload { tab.reload() } else { tab.back() }
  tab
}

fn booked(planner: TestClient, number: Int) -> (Int, Text, Date) {
  summary = planner.send(Server.order_book.get(number)).summary
  (summary.quantity, summary.model_code, summary.ship_by)
}

test "a half-filled order comes back with the model and date that it showed" with test_tabs {
  play(() => {
    planner = example_line()
    tab = half_filled(each(false, true), () => { _ = add_model(planner, "BF18", []) })
    expect chosen_model(tab) == "BF20"
      and other_entries(tab) == ("Harbor", "4", "2027-03-15", false)
    tab.click("Place the order")
    expect booked(planner, 1001) == (4, "BF20", march(15))
    tab.click("New order")
    expect chosen_model(tab) == "BF18" and other_entries(tab) == ("", "1", "2027-03-16", false)
  })
}

test "discarding it goes back to how its form began, and a reload then begins afresh"
    with test_tabs {
  play(() => {
    planner = example_line()
    tab = half_filled(by_reload: false, () => { _ = add_model(planner, "BF18", []) })
    tab.click("Discard")
    expect chosen_model(tab) == "BF20" and other_entries(tab) == ("", "1", "2027-03-15", false)
    tab.reload()
    expect chosen_model(tab) == "BF18" and other_entries(tab) == ("", "1", "2027-03-16", false)
  })
}

test "if its model has been retired, it says so and places nothing until another is chosen"
    with test_tabs {
  play(() => {
    planner = example_line()
    tab = half_filled(each(false, true), () => {
      edit_model(planner, id_of(planner, "BF20"), model => model.is_retired = true)
    })

    expect chosen_model(tab) is none and other_entries(tab) == ("Harbor", "4", "2027-03-15", false)
    expect quote_in(tab) == ["BF20 has been retired, so it can't be ordered."]
    tab.click("Place the order")
    expect planner.send(Server.order_book.get(1001)) fails e and e.kind is :not_found
    tab.click("TF18")
    tab.click("Place the order")
    expect booked(planner, 1001) == (4, "TF18", march(15))
  })
}

test "it says so even if no model is left, and selects none that's added" with test_tabs {
  play(() => {
    line = small_line()
    tab = half_filled(each(false, true), () => {
      for id in [copy line.plain, copy line.icy] {
        edit_model(line.planner, id, model => model.is_retired = true)
      }
    })

    expect quote_in(tab) == ["BASE has been retired, so it can't be ordered."]
    _ = add_model(line.planner, "NEW", [])
    let_pages_catch_up()
    expect chosen_model(tab) is none
    tab.click("Discard")
    tab.reload()
    expect chosen_model(tab) == "NEW" and other_entries(tab) == ("", "1", "2027-03-16", false)
  })
}

test "an order from a closed tab waits to be continued, if a new form would begin differently"
    with test_tabs {
  play(() => {
    (planner, ann) = (example_line(), joined("ann"))
    closed = ann.open_tab("/new-order")
    closed.type("Customer", "Harbor")
    closed.close()
    _ = add_model(planner, "BF18", [])
    wait(16h)
    tab = ann.open_tab("/new-order")
    expect chosen_model(tab) == "BF18" and other_entries(tab) == ("", "1", "2027-03-16", false)
    tab.click("Continue here")
    expect chosen_model(tab) == "BF20"
      and other_entries(tab) == ("Harbor", "1", "2027-03-15", false)
  })
}

test "an order that may have been placed doesn't come back to be placed again" with test_tabs {
  play(() => {
    (_, tab) = (small_line(), joined("ann").open_tab("/new-order"))
    fill_in(tab, 4, 2)
    tab.set_network(:lost_reply(5))
    tab.click("Place the order")
    tab.set_network(:ok)
    tab.reload()
    wait(45s)
    expect tab.value("Customer") == "" and tab.has_text(css("form"), "may already have been saved")
  })
}

test "nor does one that was placed after she had left the form" with test_tabs {
  play(() => {
    (line, tab) = (small_line(), joined("ann").open_tab("/new-order"))
    fill_in(tab, 4, 2)
    tab.set_network(:late_request(2s))
    tab.click("Place the order")
    tab.click("Schedule")
    let_pages_catch_up()
    tab.back()
    expect booked(line.planner, 1001) == (4, "ICE", march(2)) and tab.value("Customer") == ""
  })
}

test "signing out erases a half-filled order" with test_tabs {
  play(() => {
    (_, tab) = (small_line(), joined("ann").open_tab("/new-order"))
    fill_in(tab, 4, 2)
    expect tab.stored_keys(:unsent)
      .any(key => (tab.stored(:unsent, key) else "").contains("Harbor"))
    tab.click("Sign out")
    sign_in_by_form(tab, "ann", "a-password")
    tab.click("New order")
    expect tab.value("Customer") == ""
  })
}

type Pick = Int where 0 <= it <= 2
type Entering = nothing | model(Pick) | customer | units(Pick) | date(Pick) | can_wait
type Meanwhile = nothing | new_first_model | retiring_its_model
type Return = stay | back | reload | link

test "whatever she enters and however she comes back, the form is as she left it, or says why not" (
  rounds: [(Entering, Meanwhile, Bool, Return); 4],
) with test_tabs {
  set_time_limit(120s)
  play(() => {
    (planner, ann) = (example_line(), joined("ann"))
    wait_until_nearly_midnight()  // Only a long break gets past midnight.
    tab = ann.open_tab("/new-order")
    var model = "BF20", retired = List<Text>()
    blank = (copy model, other_entries(tab))
    for round, (entering, meanwhile, is_long, way) in rounds {
      match entering {
        :nothing => {}
        :model(pick) => {
          model = tab.texts(css(".model strong"))[pick]
          tab.click(model)
        }
        :customer => tab.type("Customer", "Harbor {round}")
        :units(pick) => tab.type("Units", ["", "4", "21"][pick])
        :date(pick) => tab.type("Ship by", "2027-04-0{pick + 1}")
        :can_wait => tab.click(can_wait_box)
      }

      // A form that has nothing entered is a new one when it's next opened.
      left = other_entries(tab)
      if way is not :stay and (model, left) == blank { continue }

      if way is :back | :link { tab.click("Schedule") }
      match meanwhile {
        :nothing => {}
        :new_first_model => _ = add_model(planner, "A{9 - round}", [])
        :retiring_its_model => {
          edit_model(planner, id_of(planner, model), it => it.is_retired = true)
          retired.push(model)
        }
      }

      wait(if is_long { 2m } else { 5s })
      match way {
        :stay => {}
        :back => tab.back()
        :reload => tab.reload()
        :link => tab.click("New order")
      }

      expect other_entries(tab) == left
      if retired.has(model) {
        expect chosen_model(tab) is none
        expect quote_in(tab) == ["{model} has been retired, so it can't be ordered."]
      } else {
        expect chosen_model(tab) == model
      }
    }
  })
}
