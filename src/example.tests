import test_tabs { css }
import server/scenarios
import ./account { joined, signed_in }
import ./main { play }
import ./models

with scenarios

test "only a planner can load the example, and only into an empty line" with test_tabs {
  play(() => {
    (planner, ann) = (signed_in("admin"), joined("ann"))
    sellers_tab = ann.open_tab("/")
    expect sellers_tab.is_visible("The planner has to put a model on sale first.")
    expect not sellers_tab.is_visible("Load an example")
    expect ann.send(Server.example.load()) fails e and e.kind is :forbidden

    tab = planner.open_tab("/")
    tab.click("Load an example")
    expect tab.count(css(".day")) == 5
    expect planner.send(Server.models.list()).size == 6
    expect planner.send(Server.example.load()) fails e and e.kind is :invalid
  })
}
