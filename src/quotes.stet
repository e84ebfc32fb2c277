// Where an order's units would go, or why they can't be built in time.
part quotes_proofs

import calls
import time { Date }
import ../share/dates
import ../share/words
import ./days
import ./line
import ./obstacles
import ./order { Order, Slot }
import ./sequence
import ./sequence { Lane }
import ./state { Model, State }
import ./stretch
import ./stretch { Stretch }

pub type Quantity = Int where 1 <= it <= 20, "Order from 1 to 20 units."

pub data Request { model_id: Text, quantity: Quantity, ship_by: Date, can_wait: Bool = false }

// With nothing moved, only `units_in_time` of an order's units can be built by `deadline`. Its last
// unit would be built on `last_day`, which is none if that's beyond the horizon.
pub data Shortfall { deadline: Date, reason: Text, units_in_time: Int, last_day: Date? }

// `slots` are the earliest that the units could have. `shortfall` is none if there's one for each
// unit, and they're all in time.
pub data Answer { slots: List<Slot>, shortfall: Shortfall? }

// The order as it would be saved, with its units in `slots`.
pub fn Request.as_order(self, slots: [Slot], seller_id: Str, now: Moment) -> Order {
  claim result.slots == slots
  claim every today: Date {
    if slots.size == @quantity
        and every i in 1..slots.size { line.is_before(slots[i - 1], slots[i]) }
        and every slot in slots { today < slot.date <= @ship_by } {
      @is_saved_as(result, seller_id, today)
    }
  }

  last_day = slots.last()?.date else panic("an order that fits has at least one unit")
  Order {
    seller_id,
    model_id: @model_id,
    slots,
    promised: if @can_wait { @ship_by } else { last_day },
    ship_by: @ship_by,
    placed_at: now,
    can_wait: @can_wait,
  }
}

// Whether `order` is what this seller asked for, with its units from tomorrow to the shipping date.
pub spec fn Request.is_saved_as(self, order: Order, seller_id: Str, today: Date) -> Bool {
  (order.model_id, order.slots.size, order.ship_by, order.can_wait)
      == (@model_id, @quantity, @ship_by, @can_wait)
    and order.seller_id == seller_id
    and order.cancellation is none
    and order.slots.last() is some(last)
    and every slot in order.slots { today < slot.date <= last.date <= @ship_by }
    and order.promised == if @can_wait { @ship_by } else { last.date }
}

// Whether no other placement of this order has more of its units built by any date.
pub spec fn is_soonest(
  db: State,
  today: Date,
  model_id: Str,
  quantity: Size,
  slots: [Slot],
) -> Bool {
  every other: List<Slot>, date: Date {
    if other.size <= quantity and line.can_take(db, today, model_id, other) {
      other.count(slot => slot.date <= date) <= slots.count(slot => slot.date <= date)
    }
  }
}

// Whether there's a date if the order could be built with nothing moved, and it's no later than
// that.
pub spec fn is_no_worse(db: State, today: Date, request: Request, offer: Date?) -> Bool {
  every slots: List<Slot> {
    if slots.size == request.quantity and line.can_take(db, today, request.model_id, slots) {
      offer is some(date) and any slot in slots { date <= slot.date }
    }
  }
}

pub fn answer(db: State, today: Date, request: Request) -> Answer {
  claim succeeds
    == (request.ship_by > today and db.models.row(request.model_id)?.is_retired == false)
  claim if succeeds {
    result.slots.size <= request.quantity
      and line.can_take(db, today, request.model_id, result.slots)
  }

  claim if succeeds {
    (result.shortfall is none)
      == (result.slots.size == request.quantity
        and every slot in result.slots { slot.date <= request.ship_by })
  }

  claim if succeeds {
    is_soonest(db, today, request.model_id, request.quantity, result.slots)
  }

  claim if succeeds and result.shortfall is some(shortfall) {
    shortfall.units_in_time == result.slots.count(slot => slot.date <= request.ship_by)
      and shortfall.last_day
        == if result.slots.size == request.quantity { result.slots.last()?.date } else { none }
  }

  // A refusal speaks for the shipping date if it can, and never for a day that isn't planned yet.
  claim if succeeds and result.shortfall is some(shortfall) {
    shortfall.deadline <= days.horizon(today)
      and (shortfall.deadline == request.ship_by
        or shortfall.deadline == days.horizon(today) < request.ship_by)
  }

  // Nobody is turned away, or offered a later date, when the line could have built their order.
  claim if succeeds and result.shortfall is some(shortfall) {
    every other: List<Slot> {
      if other.size == request.quantity and line.can_take(db, today, request.model_id, other) {
        shortfall.last_day is some(last_day)
          and request.ship_by < last_day
          and any slot in other { last_day <= slot.date }
      }
    }
  } by {
    is_refused_rightly(db, today, request, result.slots)
  }

  model = model_on_sale(db, request.model_id)
  days.check_is_ahead(request.ship_by, today, "ship_by")
  horizon = days.horizon(today)
  deadline = min(request.ship_by, horizon)

  ahead = stretch.around(db, today, horizon)
  lanes = model.feature_ids.map(id => ahead.lane(db, id))
  slots = earliest_slots(db, today, request.model_id, request.quantity, ahead, lanes)
  units_in_time = slots.count(slot => slot.date <= deadline)
  if units_in_time == request.quantity { return Answer { slots, shortfall: none } }

  is_open = ahead.openings(after: today, through: deadline)
  reason = explain(db, model, request.quantity, deadline, is_open, lanes)
  last_day = slots.get(request.quantity - 1)?.date
  Answer { slots, shortfall: Shortfall { deadline, reason, units_in_time, last_day } }
}

pub fn earliest_slots(
  db: State,
  today: Date,
  model_id: Str,
  quantity: Size,
  ahead: Stretch,
  lanes: [Lane],
) -> List<Slot> {
  proved require is_laid_out(db, today, model_id, ahead, lanes)
  claim result.size <= quantity and line.can_take(db, today, model_id, result)
  claim is_soonest(db, today, model_id, quantity, result)

  is_open = ahead.openings(after: today, through: days.horizon(today))
  placed = sequence.place(is_open, lanes, quantity)
  slots = placed.map(at => ahead.positions[at].slot)
  proof keeps_limits(db, today, model_id, ahead, lanes, placed, slots)
  prove every other: List<Slot>, date: Date {
    if other.size <= quantity and line.can_take(db, today, model_id, other) {
      other.count(slot => slot.date <= date) <= slots.count(slot => slot.date <= date)
    }
  } by {
    is_no_sooner(db, today, model_id, quantity, ahead, lanes, is_open, placed, slots, other, date)
  }

  slots
}

fn model_on_sale(db: State, id: Str) -> Model {
  model = db.models.get(id) else fail calls.invalid("Choose a model.")
  if model.is_retired { fail calls.invalid(words.retired(model.code)) }
  model
}

// `is_open` has the positions that would be in time, which are those up to `deadline`.
fn explain(
  db: State,
  model: Model,
  quantity: Size,
  deadline: Date,
  is_open: [Bool],
  lanes: [Lane],
) -> Text {
  require every lane in lanes { lane.cells.size == is_open.size }

  open_count = is_open.count(it => it)
  match obstacles.find(is_open, lanes, quantity) {
    :full if open_count == 0 => "The line has no open positions by {dates.short(deadline)}."
    :full => "The line has only {open_count.with_noun("open position", "open positions")} by {dates.short(deadline)}."
    :alone(named) => {
      names = named.map(index => name_features(db, model, quantity, is_open, lanes, [index]))
      "{words.listed(names)} {if named.size == 1 { "is" } else { "are each" }} in the way."
    }
    :together(named) =>
      "{name_features(db, model, quantity, is_open, lanes, named)} are in the way together."
  }
}

// As in "Ice maker (2 in any 5) and Touchscreen (1 in any 4, then 1 in any 6)". A limit can change
// from day to day, so this shows those that the order reaches when it has just the `named`
// features.
fn name_features(
  db: State,
  model: Model,
  quantity: Size,
  is_open: [Bool],
  lanes: [Lane],
  named: [Size],
) -> Text {
  placed = sequence.place(is_open, named.map(index => copy lanes[index]), quantity)
  names = named.map(index => {
    feature = db.features.get(model.feature_ids[index]) else panic("a model's features exist")
    limits = lanes[index].limits_reached(is_open, placed).map(limit => limit.label())
    "{feature.name} ({limits.join(", then ")})"
  })

  words.listed(names)
}
