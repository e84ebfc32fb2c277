import test_tabs { css }
import server/scenarios
import ./account { joined, signed_in }
import ./helpers { add_feature, add_model, change_limit, edit_model }
import ./main { march, play }

with scenarios

test "a planner adds a feature, and its limit is listed" with test_tabs {
  play(() => {
    tab = signed_in("admin").open_tab("/line/features")
    tab.click("Add a feature")
    tab.type("Name", "Ice maker")
    tab.type("Fitted units, at most", "6")
    tab.type("In any run of", "5")
    tab.click("Add")
    expect tab.is_visible("A run can't hold more units than it has positions.")
    tab.type("Fitted units, at most", "2")
    tab.click("Add")
    expect tab.texts(css(".feature-card h3")) == ["Ice maker"]
    expect tab.texts(css(".feature-card .limit")) == ["2 in any 5"]
  })
}

test "two features can't have the same name, and share a color only when all are used" {
  play(() => {
    planner = signed_in("admin")
    _ = add_feature(planner, "Ice maker", 2, 5)
    expect add_feature(planner, " ICE maker", 1, 2) fails e
      and e.message == "There's already a feature with that name."
    for number in 2..=14 { _ = add_feature(planner, "Feature {number}", 1, 2) }
    expect planner.send(Server.features.list()).features.map(feature => feature.color)
      == [1, 2, 3, 4, 5, 6, 7, 8, 9, 10, 11, 12, 1, 2]
  })
}

test "a new limit waits for its date" with test_tabs {
  play(() => {
    planner = signed_in("admin")
    id = add_feature(planner, "Ice maker", 2, 5)
    expect change_limit(planner, id, 1, 5, march(1)) fails e and e.field == "from"

    tab = planner.open_tab("/line/features")
    tab.click("Change the limit of Ice maker")
    tab.type("Fitted units, at most", "3")
    tab.click("Save")
    expect tab.texts(css(".limit")) == ["2 in any 5"]
    expect tab.texts(css(".coming")) == ["3 in any 5 from Tue, Mar 2, 2027"]
    expect tab.count(css(".limit-picture span")) == 5 and tab.count(css(".fitted")) == 2

    tab.close()
    scenarios.wait(24h)
    later = planner.open_tab("/line/features")
    expect later.texts(css(".limit")) == ["3 in any 5"] and later.count(css(".coming")) == 0
  })
}

test "a feature can be renamed, and is removed only once no model has it" with test_tabs {
  play(() => {
    planner = signed_in("admin")
    model = add_model(planner, "FD28", [add_feature(planner, "Ice", 2, 5)])
    tab = planner.open_tab("/line/features")
    tab.click("More for Ice")
    tab.click("Rename")
    tab.type("Name", "Ice maker")
    tab.click("Save")
    expect tab.is_visible("Fitted to FD28")

    for is_fitted in [true, false] {
      if not is_fitted {
        edit_model(planner, model, details => details.feature_ids = [])
      }

      tab.click("More for Ice maker")
      tab.click("Remove")
      tab.click("Remove it")
      if is_fitted { expect tab.has_text(css("body"), "Take it off FD28 first.") }
      expect tab.count(css(".feature-card")) == Int(is_fitted)
    }
  })
}

test "a planner can't undo a change of limit that they haven't seen" {
  play(() => {
    planner = signed_in("admin")
    id = add_feature(planner, "Ice maker", 2, 5)
    stale = planner.send(Server.features.list()).features[0].limits
    change_limit(planner, id, 1, 5, march(8))
    expect planner.send(
      Server.features.set_limit(id, Seen.of(stale), stale.first, march(2))
    ) fails e and e.code == "changed_elsewhere"
  })
}

test "sales staff can't change the features" {
  play(() => {
    (ann, id) = (joined("ann"), add_feature(signed_in("admin"), "Ice maker", 2, 5))
    seen = Seen.of(Timeline { first: Limit { most: 2, span: 5 } })
    loosen = Server.features.set_limit(id, seen, Limit { most: 5, span: 5 }, march(2))
    expect add_feature(ann, "Screen", 5, 5) fails e and e.kind is :forbidden
    expect ann.send(loosen) fails e and e.kind is :forbidden
    expect ann.send(Server.features.rename(id, Edit.of("Ice maker", "Ice"))) fails e
      and e.kind is :forbidden
    expect ann.send(Server.features.remove(id)) fails e and e.kind is :forbidden
  })
}
