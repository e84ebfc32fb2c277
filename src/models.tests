import test_tabs { css }
import server/scenarios
import ./account { joined, signed_in }
import ./helpers { add_feature, add_model, edit_model, let_pages_catch_up }
import ./main { play }

with scenarios

test "a model needs a code of its own, and features that exist" {
  play(() => {
    planner = signed_in("admin")
    (_, other) = (add_model(planner, "FD28", []), add_model(planner, "TF18", []))
    expect add_model(planner, "fd28", []) fails e
      and e.message == "Another model has the code FD28."
    expect edit_model(planner, other, model => model.code = "FD28") fails e and e.kind is :invalid
    expect add_model(planner, "X1", ["unknown"]) fails e
      and e.message == "One of those features has been removed."
  })
}

test "a feature that's sent twice counts once" {
  play(() => {
    planner = signed_in("admin")
    ice = add_feature(planner, "Ice maker", 2, 5)
    _ = add_model(planner, "FD28", [copy ice, copy ice])
    expect planner.send(Server.models.list())[0].details.feature_ids == [ice]
  })
}

test "sales staff can't add or edit a model" {
  play(() => {
    (ann, id) = (joined("ann"), add_model(signed_in("admin"), "FD28", []))
    details = Details { code: "FD28", name: "Model FD28" }
    retiring = Server.models.update(id, Edit.of(details, Details { ..details, is_retired: true }))
    expect add_model(ann, "X1", []) fails e and e.kind is :forbidden
    expect ann.send(retiring) fails e and e.kind is :forbidden
  })
}

test "a planner adds a model, and then changes its features and retires it" with test_tabs {
  play(() => {
    planner = signed_in("admin")
    _ = (add_feature(planner, "Ice maker", 2, 5), add_feature(planner, "Screen", 1, 4))
    _ = add_model(planner, "TF18", [])
    tab = planner.open_tab("/line/models")
    tab.click("Add a model")
    tab.type("Code", "FD28")
    tab.type("Name", "French door")
    tab.click("Screen")
    tab.click("Add")
    expect tab.texts(css("tbody tr")) == [
      "FD28 French door Screen On sale Edit",
      "TF18 Model TF18 No limited features On sale Edit",
    ]

    tab.click("Edit FD28")
    tab.click("Ice maker")
    tab.click("Retired, so it can't be ordered")
    tab.click("Save")
    expect tab.texts(css("tbody tr"))[1] == "FD28 French door Ice maker Screen Retired Edit"
  })
}

test "a model can still be saved after a feature that was ticked has been removed" with test_tabs {
  play(() => {
    planner = signed_in("admin")
    (screen, _) = (add_feature(planner, "Screen", 1, 4), add_model(planner, "TF18", []))
    tab = planner.open_tab("/line/models")
    tab.click("Edit TF18")
    tab.type("Name", "Top freezer")
    tab.click("Screen")
    planner.send(Server.features.remove(screen))
    let_pages_catch_up()

    tab.click("Save")
    expect tab.is_visible("One of those features has been removed.")
    tab.click("A feature that has been removed")
    tab.click("Save")
    expect tab.texts(css("tbody tr")) == ["TF18 Top freezer No limited features On sale Edit"]
  })
}

test "a model's form sends no feature that it doesn't show, whichever are removed" with test_tabs {
  play(() => {
    planner = signed_in("admin")
    ids = ["Ice maker", "Screen"].map(name => add_feature(planner, name, 1, 4))
    _ = add_model(planner, "TF18", [])
    (opener, saver) = each(("Add a model", "Add"), ("Edit TF18", "Save"))
    tab = planner.open_tab("/line/models")
    tab.click(opener)
    tab.type("Code", "FD28")
    tab.type(css("dialog input[placeholder^=French]"), "French door")
    tab.click("Ice maker")
    tab.click("Screen")
    for id in ids[each(0, 1)..] { planner.send(Server.features.remove(id)) }
    let_pages_catch_up()

    for box in reverse 1..=tab.count(css("fieldset input")) {
      tab.click(css("fieldset label:nth-of-type({box}) input"))
    }

    tab.click(saver)
    expect tab.texts(css("tbody tr"))[0] == "FD28 French door No limited features On sale Edit"
  })
}
