// Where an order's units would go, or why they can't be built in time.
part quotes_proofs

import calls
import time { Date }
import ../share/dates
import ./days
import ./line
import ./obstacles
import ./obstacles { Obstacle }
import ./order { Slot }
import ./sequence
import ./sequence { Lane }
import ./state { Model, State }
import ./stretch
import ./stretch { Stretch }

pub type Quantity = Int where 1 <= it <= 20, "Order from 1 to 20 units."

pub data Request { model_id: Text, quantity: Quantity, ship_by: Date }

// `in_time` is how many of the units could be built by the shipping date. `earliest` is the first
// shipping date that would work for them all, if there's one within the horizon.
pub data Miss { reason: Text, in_time: Int, earliest: Date? }

// `slots` are the earliest that the units could have. `miss` is none if there's one for each unit,
// and they're all in time.
pub data Answer { slots: List<Slot>, miss: Miss? }

pub fn Answer.last_day(self) -> Date {
  @slots.last()?.date else panic("an order that fits has at least one unit")
}

// Whether no other placement of this order has more of its units built by any date.
pub spec fn is_soonest(db: State, today: Date, request: Request, slots: [Slot]) -> Bool {
  every other: List<Slot>, date: Date {
    if other.size <= request.quantity and line.can_take(db, today, request.model_id, other) {
      other.count(slot => slot.date <= date) <= slots.count(slot => slot.date <= date)
    }
  }
}

pub fn answer(db: State, today: Date, request: Request) -> Answer {
  claim succeeds
    == (request.ship_by > today and db.models.row(request.model_id)?.is_retired == false)
  claim if succeeds {
    result.slots.size <= request.quantity
      and line.can_take(db, today, request.model_id, result.slots)
  }

  claim if succeeds {
    (result.miss is none)
      == (result.slots.size == request.quantity
        and every slot in result.slots { slot.date <= request.ship_by })
  }

  claim if succeeds { is_soonest(db, today, request, result.slots) }
  claim if succeeds and result.miss is some(miss) {
    miss.in_time == result.slots.count(slot => slot.date <= request.ship_by)
      and miss.earliest
        == if result.slots.size == request.quantity { result.slots.last()?.date } else { none }
  }

  // Nobody is turned away, or offered a later date, when the line could have built their order.
  claim if succeeds and result.miss is some(miss) {
    every other: List<Slot> {
      if other.size == request.quantity and line.can_take(db, today, request.model_id, other) {
        miss.earliest is some(earliest)
          and request.ship_by < earliest
          and any slot in other { earliest <= slot.date }
      }
    }
  } by {
    is_refused_rightly(db, today, request, result.slots)
  }

  model = model_on_sale(db, request.model_id)
  days.check_is_ahead(request.ship_by, today, "ship_by")
  horizon = days.horizon(today)
  deadline = min(request.ship_by, horizon)

  ahead = stretch.around(db, today, horizon)
  lanes = model.feature_ids.map(id => ahead.lane(db, id))
  slots = earliest_slots(db, today, request, ahead, lanes)
  in_time = slots.count(slot => slot.date <= deadline)
  if in_time == request.quantity { return Answer { slots, miss: none } }

  is_open = ahead.openings(after: today, through: deadline)
  obstacle = obstacles.find(is_open, lanes, request.quantity)
  reason = describe(db, model, obstacle, deadline, is_open.count(it => it))
  earliest = slots.get(request.quantity - 1)?.date
  Answer { slots, miss: Miss { reason, in_time, earliest } }
}

fn earliest_slots(
  db: State,
  today: Date,
  request: Request,
  ahead: Stretch,
  lanes: [Lane],
) -> List<Slot> {
  proved require is_laid_out(db, today, request.model_id, ahead, lanes)
  claim result.size <= request.quantity and line.can_take(db, today, request.model_id, result)
  claim is_soonest(db, today, request, result)

  is_open = ahead.openings(after: today, through: days.horizon(today))
  placed = sequence.place(is_open, lanes, request.quantity)
  slots = placed.map(at => ahead.positions[at].slot)
  proof keeps_limits(db, today, request.model_id, ahead, lanes, placed, slots)
  prove every other: List<Slot>, date: Date {
    if other.size <= request.quantity and line.can_take(db, today, request.model_id, other) {
      other.count(slot => slot.date <= date) <= slots.count(slot => slot.date <= date)
    }
  } by {
    is_no_sooner(db, today, request, ahead, lanes, is_open, placed, slots, other, date)
  }

  slots
}

fn model_on_sale(db: State, id: Str) -> Model {
  model = db.models.get(id) else fail calls.invalid("Choose a model.")
  if model.is_retired {
    fail calls.invalid("{model.code} has been retired, so it can't be ordered.")
  }

  model
}

fn describe(db: State, model: Model, obstacle: Obstacle, deadline: Date, open_count: Int) -> Text {
  match obstacle {
    :full if open_count == 0 => "The line has no open positions by {dates.short(deadline)}."
    :full => "The line has only {open_count.with_noun("open position", "open positions")} by {dates.short(deadline)}."
    :alone(lanes) if lanes.size == 1 => "{name_features(db, model, lanes, deadline)} is in the way."
    :alone(lanes) => "{name_features(db, model, lanes, deadline)} are each in the way."
    :together(lanes) => "{name_features(db, model, lanes, deadline)} are in the way together."
  }
}

// As in "Ice maker (2 in any 5) and Touchscreen (1 in any 4)".
fn name_features(db: State, model: Model, lanes: [Size], date: Date) -> Text {
  names = lanes.map(index => {
    feature = db.features.get(model.feature_ids[index]) else panic("a model's features exist")
    "{feature.name} ({feature.limits.on(date).label()})"
  })

  names.join(" and ")
}
