// The days that take orders, laid out once and then kept in step with the saved orders. Making room
// can move hundreds of orders, and laying a full line out again for each would take too long.
import time { Date }
import ./days
import ./line
import ./order { Order, Slot }
import ./quotes
import ./sequence { Lane }
import ./state { State }
import ./stretch
import ./stretch { Stretch, Unit }

// There's a lane for each of `feature_ids`, which has all of the line's features.
pub type Layout {
  pub readonly today: Date,
  pub readonly ahead: Stretch,
  pub readonly lanes: List<Lane>,
  feature_ids: List<Text>,
}

// Whether it's in step with what's saved.
pub spec fn Layout.shows(self, db: State) -> Bool {
  @ahead.is_as_saved(db)
    and @ahead.has_runs_through(db, @today, days.horizon(@today))
    and @has_lanes(db)
}

pub spec fn Layout.has_lanes(self, db: State) -> Bool {
  @lanes.size == @feature_ids.size
    and every i, lane in @lanes { @ahead.is_lane_of(db, @feature_ids[i], lane) }
}

pub fn Layout.new(db: State, today: Date) -> Layout {
  claim result.today == today and result.shows(db)

  ahead = stretch.around(db, today, days.horizon(today))
  feature_ids = db.features.all().keys()
  Layout { today, lanes: feature_ids.map(id => ahead.lane(db, id)), ahead, feature_ids }
}

// The indexes of the lanes of this model's features.
pub fn Layout.features_of(self, db: State, model_id: Str) -> List<Size> {
  model = db.ordered_model(model_id)
  model.feature_ids.map(id => @feature_ids.find(id) else panic("a model's features exist"))
}

// The earliest open positions that work, or none if they aren't all by `deadline`.
pub fn Layout.find_slots(
  self,
  db: State,
  model_id: Str,
  quantity: Size,
  deadline: Date,
) -> List<Slot>? {
  proved require @shows(db)
  claim if result is some(found) {
    found.size == quantity
      and every slot in found { slot.date <= deadline }
      and db.models.row(model_id) is not none
      and line.can_take(db, @today, model_id, found)
      and quotes.is_soonest(db, @today, model_id, quantity, found)
  }

  lanes = @features_of(db, model_id).map(index => copy @lanes[index])
  slots = quotes.earliest_slots(db, @today, model_id, quantity, @ahead, lanes)
  if slots.size < quantity or slots.any(slot => slot.date > deadline) { return none }
  slots
}

pub fn Layout.remove_order(edit self, edit db: State, number: Int) -> Order {
  proved require @shows(db) and db.orders.row(number)?.cancellation is none
  claim identical((old db).orders.row(number), some(result)) and db.orders.row(number) is none
  claim db.orders.differs_only_at(old db.orders, number)
  claim line.is_safely_rebooked(old db, db) by {
    if line.is_sound(old db) { line.light_change_is_sound(old db, db) }
  }

  claim @today == old @today and @shows(db) by {
    stays_in_step(old self, self, old db, db, number, result.slots, none)
  }

  saved = db.orders.get(number) else panic("an order is removed only once")
  db.orders.remove(number)
  @fill(db, saved.slots, none)
  saved
}

pub fn Layout.insert_order(edit self, edit db: State, number: Int, order: Order) {
  proved require @shows(db) and line.can_take(db, @today, order.model_id, order.slots)
  proved require order.cancellation is none and db.models.row(order.model_id) is not none
  claim (old db).orders.row(number) is none and identical(db.orders.row(number), some(order))
  claim db.orders.differs_only_at(old db.orders, number)
  claim line.is_safely_rebooked(old db, db) by {
    if line.is_sound(old db) { line.new_order_is_sound(old db, db, @today, number) }
  }

  claim @today == old @today and @shows(db) by {
    stays_in_step(old self, self, old db, db, number, order.slots, Unit.of(number, order))
  }

  db.orders.insert(number, order)
  @fill(db, order.slots, Unit.of(number, order))
}

fn Layout.fill(edit self, db: State, slots: [Slot], unit: Unit?) {
  proved require @ahead.is_in_order() and @has_lanes(db)
  claim @is_filled(old self, slots, unit) and @has_lanes(db)

  for slot in slots {
    // An order can reach beyond the layout if the clock has been set back.
    if @ahead.find(slot) is some(at) { @set_unit(db, at, unit) }
  }
}

fn Layout.set_unit(edit self, db: State, at: Size, unit: Unit?) {
  proved require at < @ahead.positions.size and @has_lanes(db)
  claim @has_lanes(db) and @today == old @today
  claim @ahead.positions.size == old @ahead.positions.size
  claim every i, was in old @ahead.positions {
    @ahead.positions[i].slot == was.slot
      and @ahead.positions[i].unit == if i == at { unit } else { was.unit }
  }

  @ahead.set_unit(at, unit)
  for index, id in @feature_ids {
    @lanes[index].cells[at].is_fitted = unit is some(it) and stretch.is_fitted(db, it.model_id, id)
  }
}

// ## Proofs

// Whether this is `was` with `unit` in each of `slots`.
spec fn Layout.is_filled(self, was: Layout, slots: [Slot], unit: Unit?) -> Bool {
  @today == was.today
    and @ahead.positions.size == was.ahead.positions.size
    and every at, position in was.ahead.positions {
      @ahead.positions[at].slot == position.slot
        and @ahead.positions[at].unit == if slots.has(position.slot) { unit } else { position.unit }
    }
}

// Order `number` has taken `slots`, or has given them up if `unit` is none.
proof fn stays_in_step(
  was: Layout,
  layout: Layout,
  before: State,
  after: State,
  number: Int,
  slots: [Slot],
  unit: Unit?,
) {
  require was.shows(before) and layout.is_filled(was, slots, unit) and layout.has_lanes(after)
  require identical(after.paces, before.paces) and identical(after.closures, before.closures)
  require after.orders.differs_only_at(before.orders, number)
  require if unit is some(added) {
    added.order_number == number
      and added.is_as_saved(after)
      and before.orders.row(number) is none
      and every slot in slots { line.is_open(before, slot) }
      and every slot: Slot { line.holds(after, number, slot) == slots.has(slot) }
  } else {
    after.orders.row(number) is none
      and every slot: Slot { line.holds(before, number, slot) == slots.has(slot) }
  }

  claim layout.shows(after)

  prove every slot: Slot { line.is_built(after, slot) == line.is_built(before, slot) }
  prove every run: List<Slot> { line.is_run(after, run) == line.is_run(before, run) }
  prove layout.ahead.positions.map(it => it.slot) == was.ahead.positions.map(it => it.slot)
  prove every at, position in layout.ahead.positions { position.is_as_saved(after) } by {
    prove was.ahead.positions[at].is_as_saved(before)
  }

  prove layout.ahead.is_as_saved(after)
  prove every run: List<Slot>, start: Int {
    if was.ahead.has_run_at(run, start) { layout.ahead.has_run_at(run, start) }
  }
}
