// Plays generated histories against a slow, plain planner that shares no code with the real one. It
// covers what the proofs in sequence.stet don't: turning days, models and limits into lanes.
import ../share/dates
import ../share/pace { Pace }
import ../share/timeline { Timeline }
import ./main { march }
import ./order { Cancellation, Order }
import ./quotes
import ./quotes { Request }
import ./state { Feature, Model }

type Small = Int where 1 <= it <= 6
type Which = Int where 0 <= it <= 3
type FeatureNumber = Int where 0 <= it <= 1

// Each number of days counts from today.
type Step =
  | order(model: Which, quantity: Small, days: Small)
  | cancel(which: Which)
  | next_day
  | close(days: Small)
  | set_pace(units: Small, days: Small)
  | set_limit(feature: FeatureNumber, most: Small, span: Small, days: Small)
  | refit(model: Which, feature: FeatureNumber)

// Days are numbered from Monday, March 1, which is day 0. There's an item for each day in `units`
// and in each feature's `limits`. `booked` gives the order's number and its model.
data Plain {
  today: Int = 7,
  units: List<Int> = List.filled(day_count, 4),
  closed: Set<Int> = Set(),
  limits: List<List<(Int, Int)>> = [List.filled(day_count, (2, 5)), List.filled(day_count, (1, 3))],
  fitted: List<List<Bool>> = [[false, false], [true, false], [false, true], [true, true]],
  booked: Map<(Int, Int), (Int, Int)> = Map(),
}

const day_count = 35  // No history gets that far.

fn Plain.row(self) -> List<(Int, Int)> {
  var row = List<(Int, Int)>()
  for day in 0..day_count {
    if day % 7 >= 5 or @closed.has(day) { continue }
    for position in 1..=@units[day] { row.push((day, position)) }
  }

  row
}

fn Plain.is_valid(self) -> Bool {
  row = @row()
  if @booked.any((place, _) => not row.has(place)) { return false }
  for start, (day, _) in row {
    for feature in 0..2 {
      (most, span) = @limits[feature][day]
      run = row[start..min(start + span, row.size)]
      load = run.count(place => @booked.get(place) is some((_, model)) and @fitted[model][feature])
      if load > most and run.any(place => place.0 >= @today) { return false }
    }
  }

  true
}

// Tries each position in turn, and checks the whole line after each.
fn Plain.book(edit self, number: Int, model: Int, quantity: Int, last_day: Int) -> List<Slot> {
  var slots = List<Slot>()
  for place in @row() {
    if slots.size == quantity or not (@today < place.0 <= last_day) or @booked.has(place) {
      continue
    }

    @booked[place] = (number, model)
    if @is_valid() {
      slots.push(Slot { date: date_of(place.0), position: place.1 })
    } else {
      _ = @booked.swap_remove(place)
    }
  }

  slots
}

fn date_of(day: Int) -> Date { dates.add_days(march(1), day) }

fn starting_state(plain: Plain) -> State {
  var db = State {}
  db.paces.first.units_per_day = 4
  for number, by_day in plain.limits {
    limits = Timeline { first: Limit { most: by_day[0].0, span: by_day[0].1 } }
    db.features.insert("{number}", Feature { name: "Feature", color: 1, limits })
  }

  for model in 0..4 { save_model(edit db, plain, model) }
  db
}

fn save_model(edit db: State, plain: Plain, model: Int) {
  feature_ids = [0, 1].filter(feature => plain.fitted[model][feature]).map(feature => "{feature}")
  db.models.put("{model}", Model { code: "M", name: "Model", feature_ids, is_retired: false })
}

// Returns whether the order fits.
fn try_order(edit db: State, edit plain: Plain, model: Int, quantity: Int, days: Int) -> Bool {
  (number, ship_by) = (db.orders.size(), date_of(plain.today + days))
  expected = plain.book(number, model, quantity, plain.today + days)
  answer =
    quotes.answer(db, date_of(plain.today), Request { model_id: "{model}", quantity, ship_by })
  if expected.size < quantity {
    expect answer.miss?.in_time == expected.size
    return false
  }

  expect answer.miss is none and answer.slots == expected
  db.orders.insert(number, Order {
    seller_id: "ann",
    model_id: "{model}",
    slots: expected,
    promised: answer.last_day(),
    ship_by,
    placed_at: Moment.epoch(),
  })

  true
}

// Takes the step in both, and returns whether it should be kept.
fn take_step(edit db: State, edit plain: Plain, step: Step) -> Bool {
  match step {
    :order(model, quantity, days) => {
      if not try_order(edit db, edit plain, model, quantity, days) { return false }
    }
    :cancel(which) => {
      number = db.orders.size() - 1 - which
      plain.booked.retain((_, unit) => unit.0 != number)
      cancellation = Cancellation { user_id: "ann", at: Moment.epoch() }
      _ = db.orders.update(number, order => { order.cancellation = cancellation })
    }
    :next_day => plain.today += 1
    :close(days) => {
      plain.closed.add(plain.today + days)
      db.closures.put(date_of(plain.today + days), "Closed")
    }
    :set_pace(units, days) => {
      for day in plain.today + days..day_count { plain.units[day] = units }
      db.paces.set_from(date_of(plain.today + days), Pace {
        ..db.paces.first,
        units_per_day: units,
      })
    }
    :set_limit(feature, most, span, days) => {
      limit = Limit { most: min(most, span), span: span + 1 }
      from = plain.today + days
      for day in from..day_count { plain.limits[feature][day] = (limit.most, limit.span) }
      _ = db.features.update("{feature}", saved => saved.limits.set_from(date_of(from), limit))
    }
    :refit(model, feature) => {
      plain.fitted[model][feature] = not plain.fitted[model][feature]
      save_model(edit db, plain, model)
    }
  }

  is_valid = plain.is_valid()
  expect (find(db, date_of(plain.today)) is none) == is_valid
  is_valid
}

// An order comes before each step, so that the planner's changes have something to run into.
test "orders are placed, and changes refused, just as a plain planner would" (
  rounds: [(Which, Small, Small, Step); 15],
) {
  set_time_limit(120s)
  var plain = Plain {}
  var db = starting_state(plain)
  for (model, quantity, days, other) in rounds {
    for step in [Step.order(model, quantity, days), other] {
      var next_db = copy db, next_plain = copy plain
      if take_step(edit next_db, edit next_plain, step) { (db, plain) = (next_db, next_plain) }
    }
  }
}
