// What a seller is shown while they fill in an order. Nothing here holds a position for them.
import calls { CallError }
import time { Date }
import server/backend { Now, User }
import ./booking
import ./booking { NoRoom, Promise }
import ./days
import ./drawings
import ./drawings { Drawing }
import ./line
import ./models
import ./models { ListedModel }
import ./offers
import ./order
import ./order { Slot }
import ./quotes
import ./quotes { Request }
import ./state { State }
import ./stretch

// `models` are those on sale. A form that was begun earlier may have one of the `retired`.
pub data Choices { today: Date, models: List<ListedModel>, retired: List<ListedModel> }

export query choices(_: User, now: Now, db: State) -> Choices {
  listed = models.listed(db)
  Choices {
    today: days.today(db, now),
    models: listed.filter(model => not model.details.is_retired),
    retired: listed.filter(model => model.details.is_retired),
  }
}

// What a seller is told of an order that can't be built by `deadline`, and is offered instead.
pub data Miss {
  deadline: Date,
  reason: Text,
  in_time: Int,                // the smaller quantity that's offered, or 0
  earliest: Date?,             // the later date that's offered
  is_cut_short: Bool = false,  // whether the search for that date stopped early
}

// Whether each offer would be accepted, and the date is no worse than with nothing moved.
spec fn Miss.has_good_offers(
  self,
  db: State,
  request: Request,
  seller_id: Str,
  now: Moment,
) -> Bool {
  offers.is_good_date(db, request, @earliest, seller_id, now)
    and offers.is_good_quantity(db, request, @in_time, seller_id, now)
    and quotes.is_no_worse(db, days.today(db, now), request, @earliest)
}

// `refused` is for a request that can't be planned at all, such as one for a retired model.
pub type Outcome = promised(Promise) | missed(Miss) | refused(reason: Text)

// `days` has the units where they'd go, under `order_number`, and any orders that would move for
// them. For an order that's missed, that's as if it had the date that's offered.
pub data Quote { request: Request, outcome: Outcome, order_number: Int, days: List<Drawing> }

// `request` is none until the form has been filled in.
export query quote(user: User, now: Now, db: State, request: Request?) -> Quote? {
  // If a query fails when it's run again, the page goes on showing its last result.
  claim succeeds

  // It promises only what an order could be given now, with the moves that it names and no others.
  claim if succeeds and result?.outcome is some(:promised(promised)) {
    request is some(wanted)
      and db.models.row(wanted.model_id)?.is_retired == false
      and any after: State {
        line.is_safely_rebooked(db, after)
          and booking.is_booked(db, after, wanted, promised, user.id, now)
      }
  }

  claim if succeeds and result?.outcome is some(:missed(miss)) {
    request is some(wanted)
      and miss.has_good_offers(db, wanted, user.id, now)
      and miss.deadline <= days.horizon(days.today(db, now))
  }

  asked = try request
  today = days.today(db, now)
  order_number = booking.next_number(db)
  var trial = copy db

  // allow(lost-edit): the order is tried on a copy, so that a quote is just what ordering would do.
  promise = booking.book(edit trial, asked, user.id, now) catch failure {
    return match failure {
      CallError(refusal) => Quote {
        request: asked,
        outcome: :refused(refusal.message),
        order_number,
        days: [],
      }
      NoRoom(refused) => missed(db, user, now, asked, refused)
    }
  }

  changed_days = preview(db, trial, user, today, promise.moved)
  Quote { request: asked, outcome: :promised(promise), order_number, days: changed_days }
}

fn missed(db: State, user: User, now: Now, request: Request, refused: NoRoom) -> Quote {
  proved require refused.is_for(db, request, now)
  claim result.outcome is :missed(told)
    and told.has_good_offers(db, request, user.id, now)
    and told.deadline <= days.horizon(days.today(db, now))

  later = offers.later_date(db, request, refused, user.id, now)
  miss = Miss {
    deadline: refused.shortfall.deadline,
    reason: refused.shortfall.reason,
    in_time: offers.fewer_units(db, request, refused, user.id, now),
    earliest: later.ship_by,
    is_cut_short: later.is_cut_short,
  }

  Quote {
    request,
    outcome: :missed(miss),
    order_number: booking.next_number(db),
    days: preview(db, later.rebooked.db, user, days.today(db, now), later.rebooked.moved),
  }
}

// Draws each day on which `trial`, which has the order, differs from `db`.
fn preview(db: State, trial: State, user: User, today: Date, moved: [Int]) -> List<Drawing> {
  penciled = booking.next_number(db)
  var changed = trial.orders.get(penciled)?.slots else return []
  for number in moved {
    (before, after) = (slots_of(db, number), slots_of(trial, number))
    changed.extend((before + after).filter(slot => before.has(slot) != after.has(slot)))
  }

  dates = order.dates_of(changed).sorted()
  nearby = stretch.around(trial, dates[0], dates[dates.size - 1])
  drawings.draw(trial, user, today, nearby, dates, penciled: penciled)
}

fn slots_of(db: State, number: Int) -> List<Slot> {
  db.orders.get(number)?.slots else panic("a promise names only orders that exist")
}
