// What the line builds on each day. Everyone who is signed in sees the same units.
import time { Date }
import server/backend { Now, User }
import ../share/dates
import ./access
import ./days
import ./drawings
import ./drawings { Drawing }
import ./order
import ./roles { Role }
import ./state { State }
import ./stretch

// `horizon` is the last day that takes orders.
pub data Week {
  today: Date,
  horizon: Date,
  first: Date,
  last: Date,
  has_models: Bool,
  days: List<Drawing>,
}

// Gives seven days, which begin with today unless `from` says otherwise.
export query week(user: User, now: Now, db: State, from: Date?) -> Week {
  today = days.today(db, now)
  first = from else today
  last = dates.add_days(first, 6)
  drawn = drawings.draw(db, user, today, stretch.around(db, first, last), first.through(last))
  Week {
    today,
    horizon: days.horizon(today),
    first,
    last,
    has_models: db.models.size() > 0,
    days: drawn,
  }
}

// `previous` and `next` are the nearest build days.
pub data Day { today: Date, drawing: Drawing, previous: Date?, next: Date? }

export query day(user: User, now: Now, db: State, date: Date) -> Day {
  (today, nearby) = (days.today(db, now), stretch.around(db, date, date))
  Day {
    today,
    drawing: drawings.draw(db, user, today, nearby, [date])[0],
    previous: nearby.positions[..nearby.start_of(date)].last()?.slot.date,
    next: nearby.positions[nearby.end_of(date)..].first()?.slot.date,
  }
}

// Gives the days on which an order is built. A canceled one has none, since its positions may have
// gone to others.
export query days_of_order(user: User, now: Now, db: State, number: Int) -> List<Drawing> {
  claim succeeds
    == (db.orders.row(number) is some(asked)
      and (asked.seller_id == user.id or user.role >= Role.planner.rank()))

  saved = access.order(db, user, number)
  if saved.cancellation is not none { return [] }
  nearby = stretch.around(db, saved.slots[0].date, saved.last_day())
  drawings.draw(db, user, days.today(db, now), nearby, order.dates_of(saved.slots))
}
