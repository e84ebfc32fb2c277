import test_tabs { css, open_tab }
import server/scenarios
import server/scenarios
import ./account { joined, mailed_code, sign_in_by_form, signed_in }
import ./helpers { quote_in }
import ./main { play }
import ./models

with scenarios

test "only a planner can load the example, and only into an empty line" with test_tabs {
  play(() => {
    (planner, ann) = (signed_in("admin"), joined("ann"))
    sellers_tab = ann.open_tab("/")
    expect sellers_tab.is_visible("The planner has to put a model on sale first.")
    expect not sellers_tab.is_visible("Load an example")
    expect ann.send(Server.example.load()) fails e and e.kind is :forbidden

    tab = planner.open_tab("/")
    tab.click("Load an example")
    expect tab.count(css(".day")) == 5
    expect planner.send(Server.models.list()).size == 6
    expect planner.send(Server.example.load()) fails e and e.kind is :invalid
  })
}

test "the first order in README.md goes as it says, on any day of the week" with test_tabs {
  (days_later, promised) = each(
    (0, "Tue, Mar 2"),
    (1, "Wed, Mar 3"),
    (2, "Thu, Mar 4"),
    (3, "Fri, Mar 5"),
    (4, "Mon, Mar 8"),
    (5, "Mon, Mar 8"),
    (6, "Mon, Mar 8"),
  )

  play(() => {
    scenarios.wait(24h * days_later, jumps: 1)
    (tab, since) = (open_tab("/"), scenarios.checkpoint())
    sign_in_by_form(tab, "admin", "a-password")
    tab.click("Load an example")

    tab.click("People")
    tab.type("Their name", "Ann")
    tab.type("Their email", "ann@example.com")
    tab.click("Invite")
    tab.visit("/reset#{mailed_code("ann", since)}")
    tab.type("Password", "her-password")
    tab.click("Set password")
    tab.click("Sign in with it")
    sign_in_by_form(tab, "ann", "her-password")

    tab.click("New order")
    tab.click("TF21")
    tab.type("Customer", "Harbor Hotels")
    tab.type("Units", "4")
    expect quote_in(tab)[..2] == ["Can be promised for", promised]
    expect tab.texts(css(".batch")) == ["Positions 1, 2, 6, 7"]
    tab.click("Place the order")
    expect tab.address() == "/orders/1001"
    tab.click("Schedule")
    expect tab.count(css(".sequence .mine")) == 4
  })
}
