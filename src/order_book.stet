// Looking orders up.
import fields
import text_search
import time { Date }
import extra/data_table { Query, ServerPage }
import extra/text_order
import server/backend { Now, User }
import ./access
import ./account
import ./days
import ./features
import ./features { Tag }
import ./order { Order }
import ./roles { Role }
import ./state { State }

pub table Status | label: Str {
  scheduled      | "Scheduled"
  building       | "Building"
  built          | "Built"
  canceled       | "Canceled"
}

pub data Summary {
  key number: Int,
  customer: Text,
  seller: Text,
  model_code: Text,
  quantity: Int,
  promised: Date,
  last_day: Date,
  ship_by: Date,
  can_wait: Bool,
  status: Status,
}

pub Summary is fields.Fields

// The positions that an order was given on one day.
pub data Batch { key date: Date, positions: List<Int> }

// On the date `on`, the day of an order's last unit went from `from` to `to`.
pub data ListedMove { key for_number: Int, on: Date, from: Date, to: Date }

pub data Details {
  summary: Summary,
  model_name: Text,
  tags: List<Tag>,
  placed_on: Date,
  batches: List<Batch>,
  moves: List<ListedMove>,
  canceled_by: Text?,
  may_cancel: Bool,
}

export query list(user: User, now: Now, db: State, query: Query) -> ServerPage<Summary> {
  today = days.today(db, now)
  visible =
    access.orders(db, user).map(((number, saved)) => summarize(db, user, today, number, saved))

  search(visible, query)
}

fn search(take found: List<Summary>, query: Query) -> ServerPage<Summary> {
  (words, statuses) = (query.search_words(), query.filter_values("status"))
  found.retain(order => statuses.is_empty() or statuses.has(order.status.name))
  found.retain(order => words.all(word => order.mentions(word)))
  wanted = query.order("-number")
  sort(edit found, wanted.field)
  if wanted.is_descending { found.reverse() }
  query.page_of(found)
}

fn Summary.mentions(self, word: Str) -> Bool {
  text_search.contains("{@number} {@customer} {@seller} {@model_code}", word)
}

fn sort(edit orders: List<Summary>, field: Str) {
  match field {
    "customer" => text_order.sort_by(edit orders, order => order.customer)
    "seller" => text_order.sort_by(edit orders, order => order.seller)
    "model_code" => text_order.sort_by(edit orders, order => order.model_code)
    "quantity" => orders.sort_by(order => order.quantity)
    "promised" => orders.sort_by(order => order.promised)
    "last_day" => orders.sort_by(order => order.last_day)
    "ship_by" => orders.sort_by(order => order.ship_by)
    "can_wait" => orders.sort_by(order => order.can_wait)
    "status" => orders.sort_by(order => Int(order.status))
    else => orders.sort_by(order => order.number)
  }
}

export query get(user: User, now: Now, db: State, number: Int) -> Details {
  claim succeeds
    == (db.orders.row(number) is some(asked)
      and (asked.seller_id == user.id or user.role >= Role.planner.rank()))

  saved = access.order(db, user, number)
  (today, model) = (days.today(db, now), db.ordered_model(saved.model_id))
  Details {
    summary: summarize(db, user, today, number, saved),
    model_name: model.name,
    tags: features.tags(db, model.feature_ids),
    placed_on: days.date_at_plant(db, saved.placed_at),
    batches: batches_of(saved),
    moves: saved.moves.map(move => ListedMove {
      for_number: move.for_number,
      on: days.date_at_plant(db, move.at),
      from: move.from,
      to: move.to,
    }),
    canceled_by: saved.cancellation.map(it => account.name_of(db, it.user_id)),
    may_cancel: access.cancel_refusal(saved, today) is none,
  }
}

fn summarize(db: State, user: User, today: Date, number: Int, saved: Order) -> Summary {
  Summary {
    number,
    customer: access.customer(db, user, number) else panic("they may open the order"),
    seller: account.name_of(db, saved.seller_id),
    model_code: db.ordered_model(saved.model_id).code,
    quantity: saved.slots.size,
    promised: saved.promised,
    last_day: saved.last_day(),
    ship_by: saved.ship_by,
    can_wait: saved.can_wait,
    status: status_of(saved, today),
  }
}

fn status_of(saved: Order, today: Date) -> Status {
  if saved.cancellation is not none { return :canceled }
  if saved.last_day() < today { return :built }
  if saved.has_started(today) { :building } else { :scheduled }
}

fn batches_of(saved: Order) -> List<Batch> {
  var by_date = Map<Date, List<Int>>()
  for slot in saved.slots { by_date.get_or_insert(slot.date, []).push(slot.position) }
  by_date.map((date, positions) => Batch { date, positions })
}
