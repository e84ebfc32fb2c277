// Plays generated histories through the real server, and compares each answer with the plain
// planner's. A change that only `State.rules` stopped would answer 500, and fail here.
import time { Date }
import server/scenarios { TestClient }
import ../share/dates
import ./account { signed_in }
import ./booking { Promise }
import ./calendar
import ./customer_orders
import ./drawings { Column, Drawing }
import ./helpers { add_feature, add_model, build_daily, change_limit, edit_model, refusal_of }
import ./main { march, play }
import ./order_book
import ./order_form
import ./orders
import ./plain_planner { Blame, FeatureNumber, ModelNumber, Place, Plain, Small, Spacing, Step }
import ./plain_planner { Patience, feature_count }
import ./quotes { Request }
import ./schedule

with scenarios

// The ids are in the order of the plain planner's features and models.
data Game {
  planner: TestClient,
  plain: Plain,
  feature_ids: List<Text>,
  model_ids: List<Text>,
  last_number: Int = 1000,
}

// Two customers, and the ways in which each is typed.
const spellings: List<List<Text>> = [
  ["Al's Inn", " AL’S  inn", "al‘s i\u{ad}nn "],
  ["Al's Inns", "AL’S   INNS", "\u{200e} al's inns "],
]

fn date_of(day: Int) -> Date { dates.add_days(march(1), day) }
fn day_of(date: Date) -> Int { time.days_between(march(1), date) }
fn place_of(column: Column) -> Place { (day_of(column.date), column.position) }

fn new_game() -> Game {
  (planner, plain) = (signed_in("admin"), Plain {})
  build_daily(planner, plain.units[1], date_of(1))
  feature_ids = List.filled_by(feature_count, feature => {
    add_feature(planner, "F{feature}", plain.limits[feature][0].most, plain.limits[feature][0].span)
  })

  model_ids = List.filled_by(plain.models.size, model => {
    add_model(planner, "M{model}", plain.models[model].map(feature => copy feature_ids[feature]))
  })

  Game { planner, plain, feature_ids, model_ids }
}

fn Game.take(edit self, step: Step) {
  today = @plain.today
  match step {
    :order(model, quantity, days) => @order(model, quantity, today + days)
    :order_to_wait(model, quantity, days) => @order(model, quantity, today + days, can_wait: true)
    :cancel(back) => @cancel(@last_number + 1 - back)
    :cancel_all(back) => @cancel_all(@last_number + 1 - back)
    :wait(days) => {
      // Most waits are for a day, and the longest leaves every run behind.
      count = [1, 1, 1, 1, 2, 7][days - 1]
      scenarios.wait(24h * count, jumps: 1)
      @plain.today += count
      @planner = signed_in("admin")
    }
    :close(days) => {
      refusal =
        refusal_of(() => @planner.send(Server.calendar.close(date_of(today + days), none, "Snow")))
      expect (refusal is none) == @plain.try_to(it => it.closed.add(today + days))
    }
    :reopen(which) => @reopen(which)
    :set_pace(units, days) => @set_pace(units, today + days)
    :set_limit(feature, most, span, days) => {
      @set_limit(feature, Spacing { most: min(most, span), span: span + 1 }, today + days)
    }
    :refit(model, feature) => @refit(model, feature)
  }
}

fn Game.order(edit self, model: Int, quantity: Int, last_day: Int, can_wait: Bool = false) {
  request = Request { model_id: @model_ids[model], quantity, ship_by: date_of(last_day), can_wait }
  quote = @planner.send(Server.order_form.quote(request)) else panic("the form is filled in")
  number = @last_number + 1
  if @plain.with_order(number, model, quantity, last_day) is some(after) {
    built = date_of(after.places_of(number)[quantity - 1].0)
    moved = after.moves.filter(it => it.for_number == number).map(it => it.number).sorted()
    date = if can_wait { request.ship_by } else { built }
    customer = (model + quantity) % 2
    promise = @planner.send(Server.orders.place(request, spellings[customer][number % 3]))
    expect promise == Promise { number, date, last_day: built, moved }
    expect quote.outcome == :promised(promise)
    check_preview(quote.days, @plain, after)
    (@plain, @last_number) = (after, number)
    @plain.customers[number] = customer
    if can_wait { @plain.waits_until[number] = last_day }
    return
  }

  later = @plain.first_accepted_after(number, model, quantity, last_day)
  earliest = later.map(((day, _)) => date_of(day))
  in_time = @plain.most_accepted_below(number, model, quantity, last_day)
  :missed(miss) = quote.outcome else panic("an order that doesn't fit was quoted a date")
  blames = @plain.blames(@plain.models[model], quantity, last_day)
  expect blames.map(blame => @in_words(blame, quantity, last_day)).has(miss.reason)
  expect @is_explained_by(miss.reason, @plain.models[model], quantity, last_day)
  expect miss.in_time == in_time and miss.earliest == earliest
  if later is some((_, after)) { check_preview(quote.days, @plain, after) }

  offer = match earliest {
    some(date) => "The earliest date for this order is {dates.short(date)}."
    none => "This order can't be built in the next 180 days."
  }

  expect refusal_of(() => @planner.send(Server.orders.place(request, "Acme")))
    == "{miss.reason} {offer}"
}

// A quote draws just the days that its order would change, as they would then be.
fn check_preview(drawn: [Drawing], before: Plain, after: Plain) {
  row = after.row(max(before.last_booked_day(), after.last_booked_day()))
  changed = row.filter(place => before.booked.get(place) != after.booked.get(place))
  expected = row.filter(place => changed.any(other => other.0 == place.0))
  expect drawn.flat_map(day => day.columns).map(it => (place_of(it), it.unit?.order_number))
    == expected.map(place => (place, after.booked.get(place)?.number))
}

// Whether the order would still be late if the line had only the limits that `reason` shows.
fn Game.is_explained_by(self, reason: Str, features: [Int], quantity: Int, last_day: Int) -> Bool {
  var lifted = copy @plain
  for feature in 0..feature_count {
    shown = (reason.cut_text("F{feature} (").1 else "").cut(')').0
    for edit limit in lifted.limits[feature] {
      if not shown.contains(limit.label()) { limit = Spacing { most: 1, span: 1 } }
    }
  }

  lifted.find_places(features, quantity, last_day).size < quantity
}

fn Game.in_words(self, blame: Blame, quantity: Int, last_day: Int) -> Text {
  by = "by {dates.short(date_of(last_day))}"
  match blame {
    :full(0) => "The line has no open positions {by}."
    :full(1) => "The line has only 1 open position {by}."
    :full(count) => "The line has only {count} open positions {by}."
    :alone([feature]) => "{@names([feature], quantity, last_day)} is in the way."
    :alone(several) => {
      names = several.map(feature => @names([feature], quantity, last_day))
      "{in_a_list(names)} are each in the way."
    }
    :together(several) => "{@names(several, quantity, last_day)} are in the way together."
  }
}

fn Game.names(self, numbers: [Int], quantity: Int, last_day: Int) -> Text {
  places = @plain.find_places(numbers, quantity, last_day)
  names = numbers.map(feature => {
    labels = @plain.limits_reached(feature, places, last_day).map(limit => limit.label())
    "F{feature} ({labels.join(", then ")})"
  })

  in_a_list(names)
}

// The line has only three features.
fn in_a_list(names: [Text]) -> Text {
  if names is [a, b, c] { "{a}, {b} and {c}" } else { names.join(" and ") }
}

fn Game.cancel(edit self, number: Int) {
  if number <= 1000 { return }
  expect (refusal_of(() => @planner.send(Server.orders.cancel(number))) is none)
    == @plain.cancel(number)
}

fn Game.cancel_all(edit self, number: Int) {
  if number <= 1000 { return }
  before = copy @plain
  numbers = @plain.cancel_all(number)
  expect @planner.send(Server.customer_orders.has_more(number)) == (numbers.size > 1)
  if numbers.is_empty() {
    expect refusal_of(() => @planner.send(Server.customer_orders.cancel([number]))) is not none
    return
  }

  expect @planner.send(Server.customer_orders.list(number)).map(it => (it.number, it.quantity))
    == numbers.map(each => (each, before.places_of(each).size))
  @planner.send(Server.customer_orders.cancel(numbers))
}

fn Game.reopen(edit self, which: Int) {
  coming =
    List.filled_by(6, ahead => @plain.today + 1 + ahead).filter(day => @plain.closed.has(day))
  day = if coming.is_empty() { @plain.today + which } else { coming[(which - 1) % coming.size] }
  refusal = refusal_of(() => @planner.send(Server.calendar.reopen(date_of(day))))
  expect (refusal is none) == @plain.try_to(it => { _ = it.closed.swap_remove(day) })
}

fn Game.set_pace(edit self, units: Int, from: Int) {
  refusal = refusal_of(() => build_daily(@planner, units, date_of(from)))
  expect (refusal is none) == @plain.try_to(it => it.units[from..].fill(units))
  if refusal is some(message) { expect @offers_later_start(message) }
}

fn Game.set_limit(edit self, feature: Int, limit: Spacing, from: Int) {
  refusal = refusal_of(() => {
    change_limit(@planner, @feature_ids[feature], limit.most, limit.span, date_of(from))
  })

  expect (refusal is none) == @plain.try_to(it => it.limits[feature][from..].fill(limit))
  if refusal is some(message) { expect @offers_later_start(message) }
}

fn Game.offers_later_start(self, message: Str) -> Bool {
  last = dates.short(date_of(@plain.last_booked_day()))
  message.ends_with("Nothing is booked after {last}, so any later start will work.")
}

// Gives the model this feature, or takes it off.
fn Game.refit(edit self, model: Int, feature: Int) {
  fitted = [0, 1, 2].filter(each => @plain.models[model].has(each) != (each == feature))
  ids = fitted.map(each => copy @feature_ids[each])
  refusal = refusal_of(() => edit_model(@planner, @model_ids[model], it => it.feature_ids = ids))
  expect (refusal is none)
    == (not @plain.has_built(model) and @plain.try_to(it => it.models[model] = fitted))
}

// Compares each position that's drawn, from the first day on, with the plain planner's.
fn Game.check_schedule(self) {
  week_count = max(@plain.today, @plain.last_booked_day()) / 7 + 1
  var drawn = List<(Place, Int?, Bool, List<Bool>)>()
  for week in 0..week_count {
    for drawing in @planner.send(Server.schedule.week(date_of(week * 7))).days {
      for column in drawing.columns {
        fitted = column.marks.map(mark => mark is :fitted)
        drawn.push(
          (place_of(column), column.unit?.order_number, column.unit?.can_move == true, fitted)
        )
      }

      // The plain planner has no days before the first.
      if day_of(drawing.date) == 0 { continue }
      expect (drawing.lead_in + drawing.lead_out).map(column => place_of(column))
        == @plain.neighbors(day_of(drawing.date))
    }
  }

  expect drawn == @plain.row(week_count * 7 - 1).map(place => {
    fitted = List.filled_by(feature_count, feature => @plain.is_fitted(place, feature))
    number = @plain.booked.get(place)?.number
    (place, number, number is some(held) and @plain.is_movable(held, @plain.today + 1), fitted)
  })
}

fn Game.check_waiting_orders(self) {
  for number, promised in @plain.waits_until {
    details = @planner.send(Server.order_book.get(number))
    expect details.summary.last_day <= details.summary.promised == date_of(promised)
    expect details.moves.map(it => (it.for_number, day_of(it.on), day_of(it.from), day_of(it.to)))
      == @plain.moves
        .filter(it => it.number == number)
        .map(it => (it.for_number, it.day, it.from, it.to))
  }
}

fn play_history(steps: [Step]) {
  play(() => {
    var game = new_game()
    for step in steps { game.take(step) }
    game.check_schedule()
    game.check_waiting_orders()
  })
}

// An order comes before each step, so that the planner's changes have something to run into.
test "orders are placed, and changes refused, just as a plain planner would" (
  rounds: [(ModelNumber, Small, Small, Step); 40],
) {
  set_time_limit(120s)
  play_history(rounds.flat_map(((model, quantity, days, other)) => [
    Step.order(model, quantity, days),
    other,
  ]))
}

// The histories above seldom close a day that has a limit of its own, and then book the next one.
test "a closed day is reopened only if its own limit would be kept" (
  rounds: [(Small, Small, ModelNumber, Small); 4],
) {
  set_time_limit(120s)
  play_history(rounds.flat_map(((most, span, model, quantity)) => [
    Step.close(1),
    :set_limit(0, most, span, 1),
    :set_limit(0, 2, 4, 2),
    :order(1, quantity, 6),
    :order(model, quantity, 6),
    :reopen(1),
    :wait(6),
  ]))
}

// Nor do they often refuse an order whose days have different limits.
test "a refusal shows limits that explain it, however they change before the shipping date" (
  limits: [(FeatureNumber, Small, Small); 4],
) {
  set_time_limit(120s)
  var steps = List<Step>()
  for i, (feature, most, span) in limits { steps.push(:set_limit(feature, most, span, i + 1)) }
  for days in 1..=5 {
    for model in 1..=5 { steps.push(:order(model, 6, days)) }
  }

  play_history(steps)
}

// Nor do they often move several orders at once.
test "rush orders move the orders that a plain planner would, to the same positions" (
  rounds: [([(ModelNumber, Small, Patience); 6], [(Step, ModelNumber, Small, Small); 3]); 3],
) {
  set_time_limit(120s)
  var steps = List<Step>()
  for (waiting, rushes) in rounds {
    for (model, quantity, days) in waiting {
      steps.push(:order_to_wait(model, quantity.ceil_div(2), days))
    }

    for (other, model, quantity, days) in rushes {
      steps.extend([other, :order(model, quantity.ceil_div(2), days)])
    }
  }

  play_history(steps)
}

test "features that each leave room, but not in the same place, are named together" {
  play(() => {
    var game = new_game()

    // Tuesday is left with F1, open, taken, open, and Wednesday begins with F2.
    for model in [2, 0, 0, 0, 3] { game.order(model, 1, 2) }
    for number in [1002, 1004] { game.cancel(number) }
    expect game.plain.blames([0, 1, 2], 1, 1) == [:together([1, 2])]
    game.order(5, 1, 1)
  })
}
