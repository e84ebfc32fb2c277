// These tests break each rule in `State.rules` on purpose. The mutations never do, so nothing else
// would notice if a rule were weakened or removed.
import ./main { march }

const ice_maker = Feature {
  name: "Ice maker",
  color: 1,
  limits: Timeline { first: Limit { most: 2, span: 5 } },
}

fn model_with(feature_ids: List<Text>) -> Model {
  Model { code: "M1", name: "A model", feature_ids, is_retired: false }
}

fn sample_state() -> State {
  var db = State {}
  db.features.insert("ice", ice_maker)
  db.models.insert("icy", model_with(["ice"]))
  db
}

// Returns the rule that this edit breaks, if any. Pat is a planner, and the others are in sales.
fn broken_rule(user_id: Str, make_edit: fn(edit State)) -> Text? {
  before = sample_state()
  role = if user_id == "pat" { Role.planner } else { Role.sales }
  var after = copy before, tx = saved_state.fake_tx(user_id, Moment.epoch(), role.rank())
  make_edit(edit after)
  saved_state.run_rules(before, after, edit tx)
  tx.broken_rule.map(rule => Text(rule.text()))
}

test "only a planner can set someone else's name" {
  expect broken_rule(each("ann", "pat"), db => db.names.put("ann", "Ann")) is none
  expect broken_rule("bo", db => db.names.put("ann", "Ann")) is not none
}

test "only a planner can change the line" {
  user_id = each("pat", "ann")
  expected: Text? = if user_id == "ann" { "only a planner can change the line" } else { none }
  expect broken_rule(user_id, db => db.features.put("new", ice_maker)) == expected
  expect broken_rule(user_id, db => db.models.put("new", model_with([]))) == expected
  expect broken_rule(user_id, db => db.closures.put(march(9), "Snow")) == expected
  expect broken_rule(user_id, db => db.paces.first.units_per_day = 30) == expected
  expect broken_rule(user_id, db => db.time_zone = "Europe/London") == expected
}

test "a model's features exist" {
  expect broken_rule("pat", db => db.models.put("new", model_with(["unknown"])))
    == "a model's features exist"
  expect broken_rule("pat", db => db.features.remove("ice")) == "a model's features exist"
}
