// The days that take orders, laid out once and then kept in step with the saved orders. Making room
// can move hundreds of orders, and laying a full line out again for each would take too long.
import time { Date }
import ./days
import ./order { Order, Slot }
import ./quotes
import ./quotes { Request }
import ./sequence { Lane }
import ./state { State }
import ./stretch
import ./stretch { Stretch, Unit }

// There's a lane for each of `feature_ids`, which has all of the line's features.
pub type Layout {
  pub readonly today: Date,
  pub readonly ahead: Stretch,
  pub readonly lanes: List<Lane>,
  feature_ids: List<Text>,
}

pub fn Layout.new(db: State, today: Date) -> Layout {
  ahead = stretch.around(db, today, days.horizon(today))
  feature_ids = db.features.all().keys()
  Layout { today, lanes: feature_ids.map(id => ahead.lane(db, id)), ahead, feature_ids }
}

// The indexes of the lanes of this model's features.
pub fn Layout.features_of(self, db: State, model_id: Str) -> List<Size> {
  model = db.models.get(model_id) else panic("an order's model exists")
  model.feature_ids.map(id => @feature_ids.find(id) else panic("a model's features exist"))
}

// The earliest open positions that work, or none if they aren't all in time.
pub fn Layout.find_slots(self, db: State, request: Request) -> List<Slot>? {
  lanes = @features_of(db, request.model_id).map(index => copy @lanes[index])
  slots = quotes.earliest_slots(db, @today, request, @ahead, lanes)
  if slots.size < request.quantity or slots.any(slot => slot.date > request.ship_by) { return none }
  slots
}

pub fn Layout.remove_order(edit self, edit db: State, number: Int) -> Order {
  saved = db.orders.get(number) else panic("an order is removed only once")
  db.orders.remove(number)
  @fill(db, saved.slots, none)
  saved
}

pub fn Layout.insert_order(edit self, edit db: State, number: Int, order: Order) {
  unit = Unit { order_number: number, model_id: order.model_id, seller_id: order.seller_id }
  db.orders.insert(number, order)
  @fill(db, order.slots, unit)
}

fn Layout.fill(edit self, db: State, slots: [Slot], unit: Unit?) {
  for slot in slots {
    // An order can reach beyond the layout if the clock has been set back.
    at = @ahead.find(slot) else continue
    @ahead.set_unit(at, unit)
    for index, id in @feature_ids {
      @lanes[index].cells[at].is_fitted =
        unit is some(it) and stretch.is_fitted(db, it.model_id, id)
    }
  }
}
