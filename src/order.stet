// An order as it's saved. Its units stay in the positions that it was given, so what it says here
// is true for good.
import time { Date }
import server/store

// Positions count from 1 in each day.
pub data Slot { date: Date, position: Int }

// Each date once, in the order of `slots`.
pub fn dates_of(slots: [Slot]) -> List<Date> {
  var dates = List<Date>()
  for slot in slots {
    if not dates.has(slot.date) { dates.push(slot.date) }
  }

  dates
}

pub data Cancellation { user_id: Text, at: Moment }

// There's a slot for each unit, in the order that they're built.
pub data Order {
  seller_id: Text,
  model_id: Text,
  slots: List<Slot>,
  promised: Date,
  ship_by: Date,
  placed_at: Moment,
  cancellation: Cancellation? = none,
  can_wait: Bool = false,  // Otherwise it's firm.
} where not slots.is_empty() and slots.all(slot => slot.date <= promised) and promised <= ship_by

pub fn Order.has_started(self, today: Date) -> Bool {
  claim result == any slot in @slots { slot.date <= today }

  @slots.any(slot => slot.date <= today)
}

// The day of its last unit, which may be long before its promised date if it can wait.
pub fn Order.last_day(self) -> Date {
  claim every slot in @slots { slot.date <= result }
  claim any slot in @slots { slot.date == result }

  @slots.max_by(slot => slot.date)?.date else panic("an order has at least one unit")
}

// Only `seller` has canceled orders. `day` has an order under each day on which it has a unit.
pub data OrderIndexes {
  seller: store.Index<Text>,
  day: store.Index<Date>,
  slot: store.Index<(Date, Int)>,
}

pub OrderIndexes is store.Indexes<Int, Order> {
  fn add_keys(edit self, _number: Int, order: Order) {
    claim every id: Text {
      @seller.has(id) == ((old @seller).has(id) or id == order.seller_id)
    }

    claim every date: Date {
      @day.has(date)
        == ((old @day).has(date)
          or (order.cancellation is none and order.slots.any(slot => slot.date == date)))
    }

    @seller.add(order.seller_id)
    if order.cancellation is not none { return }
    for slot in order.slots { @day.add(slot.date) }

    // The store itself then refuses to put two units in one position.
    for slot in order.slots { @slot.add_unique((slot.date, slot.position)) }
  }
}
