// What a seller is shown while they fill in an order. Nothing here holds a position for them.
import time { Date }
import server/backend { Now, User }
import ./days
import ./drawings
import ./drawings { Drawing }
import ./line
import ./models
import ./models { ListedModel }
import ./order
import ./order { Slot }
import ./orders
import ./orders { Promise }
import ./quotes
import ./quotes { Miss, Request }
import ./state { State }
import ./stretch
import ./stretch { Unit }

pub data Choices { today: Date, models: List<ListedModel> }

export query choices(_: User, now: Now, db: State) -> Choices {
  on_sale = models.listed(db).filter(model => not model.details.is_retired)
  Choices { today: days.today(db, now), models: on_sale }
}

// `refused` is for a request that can't be planned at all, such as one for a retired model.
pub type Outcome = promised(Promise) | missed(Miss) | refused(reason: Text)

// `days` has the units where they'd go, under `order_number`, even if that's too late.
pub data Quote { request: Request, outcome: Outcome, order_number: Int, days: List<Drawing> }

// `request` is none until the form has been filled in.
export query quote(user: User, now: Now, db: State, request: Request?) -> Quote? {
  // If a query fails when it's run again, the page goes on showing its last result.
  claim succeeds

  // It promises a date only to an order that could be placed now, and whose last unit would be
  // built on the day that it gives.
  claim if succeeds and result?.outcome is some(:promised(Promise { date, last_day, .. })) {
    request is some(wanted)
      and db.models.row(wanted.model_id)?.is_retired == false
      and last_day <= wanted.ship_by
      and date == if wanted.can_wait { wanted.ship_by } else { last_day }
      and any slots: List<Slot> {
        slots.size == wanted.quantity
          and slots.last()?.date == last_day
          and line.can_take(db, days.today(db, now), wanted.model_id, slots)
          and quotes.is_soonest(db, days.today(db, now), wanted, slots)
      }
  }

  asked = try request
  today = days.today(db, now)
  order_number = orders.next_number(db)
  answer = quotes.answer(db, today, asked) catch refusal {
    return Quote { request: asked, outcome: :refused(refusal.message), order_number, days: [] }
  }

  unit = Unit { order_number, model_id: asked.model_id, seller_id: user.id }
  outcome: Outcome = if answer.miss is some(miss) {
    :missed(miss)
  } else {
    placed = asked.as_order(answer.slots, user.id, now)
    :promised(Promise { number: order_number, date: placed.promised, last_day: placed.last_day() })
  }

  Quote {
    request: asked,
    outcome,
    order_number,
    days: preview(db, user, today, answer.slots, unit),
  }
}

fn preview(db: State, user: User, today: Date, slots: [Slot], unit: Unit) -> List<Drawing> {
  dates = order.dates_of(slots)
  (some(first), some(last)) = (dates.first(), dates.last()) else return []
  var penciled = stretch.around(db, first, last)
  penciled.pencil_in(slots, unit)
  drawings.draw(db, user, today, penciled, dates)
}
