// What the line builds on each day. Everyone who is signed in sees the same units.
import time { Date }
import server/backend { Now, User }
import ../share/dates
import ./days
import ./drawings
import ./drawings { Drawing }
import ./state { State }
import ./stretch

pub data Week { today: Date, first: Date, last: Date, has_models: Bool, days: List<Drawing> }

// Gives seven days, which begin with today unless `from` says otherwise.
export query week(user: User, now: Now, db: State, from: Date?) -> Week {
  today = days.today(db, now)
  first = from else today
  last = dates.add_days(first, 6)
  drawn = drawings.draw(db, user, today, stretch.around(db, first, last), first.through(last))
  Week { today, first, last, has_models: db.models.size() > 0, days: drawn }
}
