// What a seller is shown while they fill in an order. Nothing here holds a position for them.
import time { Date }
import server/backend { Now, User }
import ./days
import ./drawings
import ./drawings { Drawing }
import ./line
import ./models
import ./models { ListedModel }
import ./order
import ./order { Slot }
import ./orders
import ./orders { Promise }
import ./quotes
import ./quotes { Miss, Request }
import ./state { State }
import ./stretch
import ./stretch { Unit }

pub data Choices { today: Date, models: List<ListedModel> }

export query choices(_: User, now: Now, db: State) -> Choices {
  on_sale = models.listed(db).filter(model => not model.details.is_retired)
  Choices { today: days.today(db, now), models: on_sale }
}

// `refused` is for a request that can't be planned at all, such as one for a retired model.
pub type Outcome = promised(Promise) | missed(Miss) | refused(reason: Text)

// `days` has the units where they'd go, under `order_number`, even if that's too late, and any
// orders that would move for them.
pub data Quote { request: Request, outcome: Outcome, order_number: Int, days: List<Drawing> }

// `request` is none until the form has been filled in.
export query quote(user: User, now: Now, db: State, request: Request?) -> Quote? {
  // If a query fails when it's run again, the page goes on showing its last result.
  claim succeeds

  // It promises a date only to an order that could be placed now, and whose last unit would be
  // built on the day that it gives.
  claim if succeeds and result?.outcome is some(:promised(Promise { date, last_day, .. })) {
    request is some(wanted)
      and db.models.row(wanted.model_id)?.is_retired == false
      and last_day <= wanted.ship_by
      and date == if wanted.can_wait { wanted.ship_by } else { last_day }
      and any slots: List<Slot> {
        slots.size == wanted.quantity
          and slots.last()?.date == last_day
          and line.can_take(db, days.today(db, now), wanted.model_id, slots)
          and quotes.is_soonest(db, days.today(db, now), wanted, slots)
      }
  }

  asked = try request
  today = days.today(db, now)
  order_number = orders.next_number(db)
  answer = quotes.answer(db, today, asked) catch refusal {
    return Quote { request: asked, outcome: :refused(refusal.message), order_number, days: [] }
  }

  var trial = copy db

  // allow(lost-edit): the order is tried on a copy, so that a quote is just what ordering would do.
  promise = orders.book(edit trial, asked, answer, user.id, now) catch miss {
    unit = Unit { order_number, model_id: asked.model_id, seller_id: user.id }
    late_days = preview_late(db, user, today, answer.slots, unit)
    return Quote { request: asked, outcome: :missed(miss), order_number, days: late_days }
  }

  changed_days = preview(db, trial, user, today, promise)
  Quote { request: asked, outcome: :promised(promise), order_number, days: changed_days }
}

// Draws each day on which `trial`, which has the order, differs from `db`.
fn preview(db: State, trial: State, user: User, today: Date, promise: Promise) -> List<Drawing> {
  var changed = slots_of(trial, promise.number)
  for number in promise.moved {
    (before, after) = (slots_of(db, number), slots_of(trial, number))
    changed.extend((before + after).filter(slot => before.has(slot) != after.has(slot)))
  }

  dates = order.dates_of(changed).sorted()
  shown = stretch.around(trial, dates[0], dates[dates.size - 1])
  drawings.draw(trial, user, today, shown, dates, penciled: promise.number)
}

fn slots_of(db: State, number: Int) -> List<Slot> {
  db.orders.get(number)?.slots else panic("a promise names only orders that exist")
}

fn preview_late(db: State, user: User, today: Date, slots: [Slot], unit: Unit) -> List<Drawing> {
  dates = order.dates_of(slots)
  (some(first), some(last)) = (dates.first(), dates.last()) else return []
  var shown = stretch.around(db, first, last)
  shown.pencil_in(slots, unit)
  drawings.draw(db, user, today, shown, dates, penciled: unit.order_number)
}
