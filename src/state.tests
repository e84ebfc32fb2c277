// These tests break each rule in rules.stet on purpose. The mutations never do, so nothing else
// would notice if a rule were weakened or removed.
import ./main { march }
import ./samples {
  build_from, cancel, ice_maker, limit_from, model_with, monday_morning, order_at, sample_state,
}

const cant_be_built = "every unit has a position, and every run is within its limits"

// Returns the rule that this edit breaks, if any. Pat is a planner, and the others are in sales.
fn broken_rule(user_id: Str, make_edit: fn(edit State)) -> Text? {
  broken_rule_in(sample_state(), user_id, make_edit)
}

fn broken_rule_in(before: State, user_id: Str, make_edit: fn(edit State)) -> Text? {
  role = if user_id == "pat" { Role.planner } else { Role.sales }
  var after = copy before, tx = saved_state.fake_tx(user_id, monday_morning, role.rank())
  make_edit(edit after)
  saved_state.run_rules(before, after, edit tx)
  tx.broken_rule.map(rule => Text(rule.text()))
}

fn broken_by_order(order: Order) -> Text? { broken_rule("bo", db => db.orders.put(4, order)) }

test "only a planner can set someone else's name" {
  expect broken_rule(each("ann", "pat"), db => db.names.put("ann", "Ann")) is none
  expect broken_rule("bo", db => db.names.put("ann", "Ann")) is not none
}

test "only a planner can change the line" {
  user_id = each("pat", "ann")
  expected: Text? = if user_id == "ann" { "only a planner can change the line" } else { none }
  expect broken_rule(user_id, db => db.features.put("new", ice_maker)) == expected
  expect broken_rule(user_id, db => db.models.put("new", model_with([]))) == expected
  expect broken_rule(user_id, db => db.closures.put(march(9), "Snow")) == expected
  expect broken_rule(user_id, db => build_from(edit db, 2, 30)) == expected
  expect broken_rule(user_id, db => db.time_zone = "Europe/London") == expected
}

test "a day that has begun keeps its positions and its limits" {
  rule = "a day that has begun keeps its positions and its limits"
  expect broken_rule("pat", db => build_from(edit db, 1, 30)) == rule
  expect broken_rule("pat", db => limit_from(edit db, 1, 1, 5)) == rule
  expect broken_rule("pat", db => db.closures.put(march(1), "Snow")) == rule
  expect broken_rule("pat", db => db.time_zone = "Pacific/Honolulu") == rule
}

test "a unit keeps its features once its day has begun" {
  rule = "a unit keeps its features once its day has begun"
  expect broken_rule("pat", db => db.models.put("plain", model_with(["ice"]))) == rule
  expect broken_rule("pat", db => db.models.put("icy", model_with([]))) is none
  retired = Model { ..model_with([]), is_retired: true }
  expect broken_rule("pat", db => db.models.put("plain", retired)) is none
}

test "nobody orders in someone else's name" {
  expect broken_by_order(order_at("bo", "icy", 2, [1])) is none
  expect broken_by_order(order_at("ann", "icy", 2, [1])) == "nobody orders in someone else's name"
}

test "an order is never changed, except to cancel it or move it" {
  (user_id, rule) =
    (each("ann", "pat"), "an order is never changed, except to cancel it or move it")
  expect broken_rule(user_id, db => db.orders.put(2, order_at("ann", "icy", 8, [1, 2]))) == rule
  expect broken_rule(user_id, db => db.orders.put(3, order_at("ann", "icy", 9, [1]))) == rule
  expect broken_rule(user_id, db => db.orders.remove(2)) == rule
  expect broken_rule(user_id, db => change_order(edit db, 2, it => it.can_wait = true)) == rule
  expect broken_by_move(it => it.promised = march(30)) == rule
  expect broken_by_move(it => it.model_id = "icy") == rule
  expect broken_by_move(it => it.slots = it.slots[..1]) == rule
}

fn change_order(edit db: State, number: Int, change: fn(edit Order)) {
  _ = db.orders.update(number, order => change(edit order))
}

fn broken_by_move(tamper: fn(edit Order)) -> Text? { broken_by_move_of(waiting, tamper) }

const waiting = Order { ..order_at("ann", "plain", 2, [1, 2]), promised: march(31), can_wait: true }

// Bo's new order 6 moves `was`, which is Ann's order 5, to the 3rd. `tamper` then changes hers.
fn broken_by_move_of(was: Order, tamper: fn(edit Order), ship_by: Int = 2) -> Text? {
  var before = sample_state()
  before.orders.insert(5, was)
  broken_rule_in(before, "bo", db => {
    db.orders.put(5, was.moved_to(order_at("ann", "plain", 3, [1, 2]).slots, 6, monday_morning))
    db.orders.put(6, Order { ..order_at("bo", "plain", 2, [1]), ship_by: march(ship_by) })
    change_order(edit db, 5, tamper)
  })
}

test "only a movable order moves, for a new order that it names" {
  rule = "only a movable order moves, for a new order that it names"
  expect broken_by_move_of(waiting, _ => {}, ship_by: each(2, 30)) is none
  expect broken_by_move_of(waiting, _ => {}, ship_by: 31) == rule
  expect broken_by_move_of(Order { ..waiting, can_wait: false }, _ => {}) == rule
  begun = Order { ..waiting, slots: order_at("ann", "plain", 1, [8, 9]).slots }
  expect broken_by_move_of(begun, _ => {}) == rule

  expect broken_by_move(it => it.moves = []) == rule
  expect broken_by_move(it => it.moves[0].to = march(4)) == rule
  expect broken_by_move(it => it.moves[0].for_number = 7) == rule

  // Order 2 is to ship by the 31st, but it isn't new.
  april = Date { year: 2027, month: 4, day: 1 }
  later = Order { ..waiting, promised: april, ship_by: april }
  expect broken_by_move_of(later, it => it.moves[0].for_number = 2) == rule
}

test "sales staff cancel only their own orders" {
  expect broken_rule(each("ann", "pat"), db => cancel(edit db, 2)) is none
  expect broken_rule("bo", db => cancel(edit db, 2)) == "sales staff cancel only their own orders"
}

test "no order is placed or canceled for a day that has begun" {
  rule = "no order is placed or canceled for a day that has begun"
  expect broken_by_order(order_at("bo", "plain", 1, [9])) == rule
  expect broken_rule(each("ann", "pat"), db => cancel(edit db, 1)) == rule
}

test "a customer belongs to the order's seller, and never changes" {
  other = Customer { name: "Other" }
  expect broken_rule("ann", db => db.customers.put(2, Private("ann", other))) is none
  expect broken_rule("bo", db => db.customers.put(2, Private("bo", other))) is not none
  expect broken_rule("ann", db => db.customers.put(1, Private("ann", other))) is not none
}

test "every run is within its limits, within a day or across a weekend" {
  expect broken_by_order(order_at("bo", "icy", 2, [1, 3, 6])) is none
  expect broken_by_order(order_at("bo", "icy", 2, [1, 3, 5])) == cant_be_built
  expect broken_by_order(order_at("bo", "icy", 8, [4])) is none
  expect broken_by_order(order_at("bo", "icy", 8, [3])) == cant_be_built
}

test "every unit has a position" {
  expect broken_by_order(order_at("bo", "plain", 2, [each(0, 25)])) == cant_be_built
  expect broken_by_order(order_at("bo", "plain", 6, [1])) == cant_be_built
}

test "the store refuses two units in one position, unless the first was canceled" {
  db = sample_state()
  expect db.orders.has_conflict(4, order_at("bo", "plain", 5, [24]))
  expect not db.orders.has_conflict(4, order_at("bo", "plain", 9, [1]))
}

// An earlier release let a model gain a feature after its units were built.
test "a run that's long been over its limit doesn't stop new orders" {
  var before = sample_state()
  before.models.put("plain", model_with(["ice"]))
  var after = copy before
  var tx = saved_state.fake_tx("bo", march(8).start_of_day(), Role.sales.rank())
  after.orders.put(4, order_at("bo", "icy", 9, [1]))
  saved_state.run_rules(before, after, edit tx)
  expect tx.broken_rule is none
}

test "a planner can't change the line out from under an order" {
  expect broken_rule("pat", db => limit_from(edit db, 2, 1, 5)) == cant_be_built
  expect broken_rule("pat", db => {
    db.features.put("screen", Feature {
      ..ice_maker,
      limits: Timeline { first: Limit { most: 1, span: 2 } },
    })

    db.models.put("icy", model_with(["ice", "screen"]))
  }) == cant_be_built

  expect broken_rule("pat", db => db.closures.put(march(5), "Snow")) == cant_be_built
  expect broken_rule("pat", db => build_from(edit db, 2, 23)) == cant_be_built
}

test "a model's features exist" {
  rule = "a model's features exist"
  expect broken_rule("pat", db => db.models.put("new", model_with(["unknown"]))) == rule
  expect broken_rule("pat", db => db.features.remove("ice")) == rule
}

test "an order's model exists" {
  expect broken_by_order(order_at("bo", "unknown", 2, [1])) == "an order's model exists"
  expect broken_rule("pat", db => db.models.remove("plain")) == "an order's model exists"
}
