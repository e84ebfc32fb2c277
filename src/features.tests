import test_tabs { css }
import server/scenarios { TestClient }
import ./account { joined, signed_in }
import ./main { play }

with scenarios

pub fn add_feature(planner: TestClient, name: Str, most: Int, span: Int) -> Text {
  planner.send(Server.features.add(name, Limit { most, span }))
}

test "a planner adds a feature, and its limit is listed" with test_tabs {
  play(() => {
    tab = signed_in("admin").open_tab("/line/features")
    tab.click("Add a feature")
    tab.type("Name", "Ice maker")
    tab.type("Fitted units, at most", "6")
    tab.type("In any run of", "5")
    tab.click("Add")
    expect tab.is_visible("A run can't hold more units than it has positions.")
    tab.type("Fitted units, at most", "2")
    tab.click("Add")
    expect tab.texts(css(".feature-card h3")) == ["Ice maker"]
    expect tab.texts(css(".feature-card .limit")) == ["2 in any 5"]
  })
}

test "two features can't have the same name, and there are at most twelve" {
  play(() => {
    planner = signed_in("admin")
    _ = add_feature(planner, "Ice maker", 2, 5)
    expect add_feature(planner, " ICE maker", 1, 2) fails e and e.field == "name"
    for number in 2..=12 { _ = add_feature(planner, "Feature {number}", 1, 2) }
    expect add_feature(planner, "Too many", 1, 2) fails e
      and e.message == "A line can have at most 12 features."
  })
}

test "sales staff can't add a feature" {
  play(() => {
    expect add_feature(joined("ann"), "Ice maker", 5, 5) fails e and e.kind is :forbidden
  })
}
