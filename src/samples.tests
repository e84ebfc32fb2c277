// Saved data for the tests that need no server, and ways to change it.
import server/private_rows { Private }
import ../share/limits { Limit }
import ../share/pace { Pace }
import ../share/timeline { Timeline }
import ./main { march }
import ./order { Cancellation, Order, Slot }
import ./state { Customer, Feature, Model, State }

pub const monday_morning = march(1).start_of_day() + 9h

pub const ice_maker = Feature {
  name: "Ice maker",
  color: 1,
  limits: Timeline { first: Limit { most: 2, span: 5 } },
}

pub fn model_with(feature_ids: List<Text>) -> Model {
  Model { code: "M1", name: "A model", feature_ids, is_retired: false }
}

// An order of one unit for each position, all on the same day in March.
pub fn order_at(seller_id: Str, model_id: Str, day: Int, positions: [Int]) -> Order {
  slots = positions.map(position => Slot { date: march(day), position })
  (promised, ship_by) = (march(day), march(31))
  Order { seller_id, model_id, slots, promised, ship_by, placed_at: Moment.epoch() }
}

// Ann's first order is being built today, on Monday the 1st. Her second ends Friday the 5th with
// two ice makers, and her third has been canceled.
pub fn sample_state() -> State {
  var db = State {}
  db.features.insert("ice", ice_maker)
  db.models.insert("icy", model_with(["ice"]))
  db.models.insert("plain", model_with([]))
  db.orders.insert(1, order_at("ann", "plain", 1, [1, 2, 3]))
  db.orders.insert(2, order_at("ann", "icy", 5, [23, 24]))
  db.orders.insert(3, order_at("ann", "icy", 9, [1]))
  cancel(edit db, 3)
  db.customers.insert(1, Private("ann", Customer { name: "Acme" }))
  db
}

pub fn cancel(edit db: State, number: Int) {
  cancellation = Cancellation { user_id: "someone", at: Moment.epoch() }
  _ = db.orders.update(number, order => { order.cancellation = cancellation })
}

pub fn build_from(edit db: State, day: Int, units_per_day: Int) {
  db.paces.set_from(march(day), Pace { ..db.paces.first, units_per_day })
}

// Changes the ice maker's limit.
pub fn limit_from(edit db: State, day: Int, most: Int, span: Int) {
  _ = db.features.update("ice", it => it.limits.set_from(march(day), Limit { most, span }))
}
