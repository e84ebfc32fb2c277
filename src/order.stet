// An order as it's saved. Its promise is for good, and so are its positions unless it can wait.
import time { Date }
import server/store
import ../share/dates

// Positions count from 1 in each day.
pub data Slot { date: Date, position: Int }

// Each date once, in the order of `slots`.
pub fn dates_of(slots: [Slot]) -> List<Date> {
  var dates = List<Date>()
  for slot in slots {
    if not dates.has(slot.date) { dates.push(slot.date) }
  }

  dates
}

pub data Cancellation { user_id: Text, at: Moment }

// An order made room for order `for_number`. `from` and `to` are the days of its last unit.
pub data Move { at: Moment, for_number: Int, from: Date, to: Date }

// There's a slot for each unit, in the order that they're built.
pub data Order {
  seller_id: Text,
  model_id: Text,
  slots: List<Slot>,
  promised: Date,
  ship_by: Date,
  placed_at: Moment,
  cancellation: Cancellation? = none,
  can_wait: Bool = false,  // Otherwise it's firm.
  moves: List<Move> = [],
} where not slots.is_empty() and slots.all(slot => slot.date <= promised) and promised <= ship_by

pub fn Order.has_started(self, today: Date) -> Bool {
  claim result == any slot in @slots { slot.date <= today }

  @slots.any(slot => slot.date <= today)
}

// The day of its last unit, which may be long before its promised date if it can wait.
pub fn Order.last_day(self) -> Date {
  claim every slot in @slots { slot.date <= result }
  claim any slot in @slots { slot.date == result }

  @slots.max_by(slot => slot.date)?.date else panic("an order has at least one unit")
}

// Whether it may be moved for a new order that has this shipping date.
pub fn Order.is_movable(self, today: Date, ship_by: Date) -> Bool {
  @can_wait and @cancellation is none and not @has_started(today) and @promised > ship_by
}

// Whether any new order could move it. The soonest that one can ship is tomorrow.
pub fn Order.can_still_move(self, today: Date) -> Bool {
  @is_movable(today, dates.add_days(today, 1))
}

pub fn Order.moved_to(self, slots: [Slot], for_number: Int, at: Moment) -> Order {
  var moved = Order { ..self, slots }
  moved.moves.push(Move { at, for_number, from: @last_day(), to: moved.last_day() })
  moved
}

// Only `seller` has canceled orders. `day` has an order under each day on which it has a unit.
// `waits_until` has those that can wait, under their promised dates.
pub data OrderIndexes {
  seller: store.Index<Text>,
  day: store.Index<Date>,
  slot: store.Index<(Date, Int)>,
  waits_until: store.Index<Date>,
}

pub OrderIndexes is store.Indexes<Int, Order> {
  fn add_keys(edit self, _number: Int, order: Order) {
    claim every id: Text {
      @seller.has(id) == ((old @seller).has(id) or id == order.seller_id)
    }

    claim every date: Date {
      @day.has(date)
        == ((old @day).has(date)
          or (order.cancellation is none and order.slots.any(slot => slot.date == date)))
    }

    @seller.add(order.seller_id)
    if order.cancellation is not none { return }
    for slot in order.slots { @day.add(slot.date) }
    if order.can_wait { @waits_until.add(order.promised) }

    // The store itself then refuses to put two units in one position.
    for slot in order.slots { @slot.add_unique((slot.date, slot.position)) }
  }
}
