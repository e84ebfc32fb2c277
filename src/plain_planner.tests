// A slow, plain planner that's written from NOTES.md, for tests to compare the real one with. It
// shares no code with that. Days are numbered from Monday, March 1, which is day 0.

// A day, and a position on it.
pub type Place = (Int, Int)

// `most` fitted units in any `span` positions.
pub data Spacing { most: Int, span: Int }

pub fn Spacing.label(self) -> Text { "{@most} in any {@span}" }

pub data Booking { number: Int, model: Int }

// On `day`, order `number` moved for another, and its last unit went from one day to another.
pub data Shift { number: Int, for_number: Int, day: Int, from: Int, to: Int }

pub const feature_count = 3
const day_count = 500  // No history's horizon gets that far.

// There's an item for each day in `units`, and in each feature's `limits`. `models` has each one's
// features. Saturdays and Sundays are never build days.
pub data Plain {
  today: Int = 0,
  units: List<Int> = [24] + List.filled(day_count - 1, 4),
  closed: Set<Int> = Set(),
  limits: List<List<Spacing>> = [
    List.filled(day_count, Spacing { most: 2, span: 5 }),
    List.filled(day_count, Spacing { most: 1, span: 3 }),
    List.filled(day_count, Spacing { most: 1, span: 2 }),
  ],
  models: List<List<Int>> = [[], [0], [1], [2], [1, 2], [0, 1, 2]],
  booked: Map<Place, Booking> = Map(),
  waits_until: Map<Int, Int> = Map(),  // the promised day of each order that can wait
  moves: List<Shift> = [],
  customers: Map<Int, Int> = Map(),  // which customer each order is for
}

// Every position from the first day through `last_day`.
pub fn Plain.row(self, last_day: Int) -> List<Place> {
  var row = List<Place>()
  for day in 0..=last_day {
    if day % 7 >= 5 or @closed.has(day) { continue }
    for position in 1..=@units[day] { row.push((day, position)) }
  }

  row
}

pub fn Plain.last_booked_day(self) -> Int { @booked.keys().map(place => place.0).max() else 0 }

pub fn Plain.is_fitted(self, place: Place, feature: Int) -> Bool {
  @booked.get(place) is some(unit) and @models[unit.model].has(feature)
}

// The positions of other days that share a run with one of this day's.
pub fn Plain.neighbors(self, day: Int) -> List<Place> {
  row = @row(day + 30)
  var found = Set<Place>()
  for limits in @limits {
    for start, (first_day, _) in row {
      run = row[start..min(start + limits[first_day].span, row.size)]
      if not run.any(place => place.0 == day) { continue }
      for place in run { found.add(place) }
    }
  }

  row.filter(place => place.0 != day and found.has(place))
}

// Looks at every unit and every run, however long ago it was built.
pub fn Plain.is_valid(self) -> Bool {
  row = @row(@last_booked_day())
  if row.count(place => @booked.has(place)) < @booked.size { return false }
  for feature in 0..feature_count {
    fitted = row.map(place => @is_fitted(place, feature))
    for start, (day, _) in row {
      Spacing { most, span } = @limits[feature][day]
      if fitted[start..min(start + span, row.size)].count(it => it) > most { return false }
    }
  }

  true
}

// Where units with these features would go, by `last_day`. This tries each position in turn, and
// checks the whole line after each.
pub fn Plain.find_places(self, features: [Int], quantity: Int, last_day: Int) -> List<Place> {
  var trial = copy self, places = List<Place>()
  trial.models.push(features)
  for place in @row(last_day) {
    if places.size == quantity { break }
    if place.0 <= @today or @booked.has(place) { continue }
    trial.booked[place] = Booking { number: 0, model: @models.size }
    if trial.is_valid() { places.push(place) } else { _ = trial.booked.swap_remove(place) }
  }

  places
}

pub type Blame = full(open_count: Int) | alone(List<Int>) | together(List<Int>)

// Each right answer to why an order can't be built by `last_day`. There can be several, since
// different sets of features may be too much together.
pub fn Plain.blames(self, features: [Int], quantity: Int, last_day: Int) -> List<Blame> {
  open_count = @row(last_day).count(place => place.0 > @today and not @booked.has(place))
  if open_count < quantity { return [:full(open_count)] }

  too_much =
    subsets(features).filter(some_of => @find_places(some_of, quantity, last_day).size < quantity)
  culprits = features.filter(feature => too_much.has([feature]))
  if not culprits.is_empty() { return [:alone(culprits)] }

  smallest = too_much.filter(set => subsets(set).all(part => part == set or not too_much.has(part)))
  smallest.map(set => Blame.together(set))
}

// The limits that would be broken by one more unit with this feature, besides those in `places`, in
// any open position by `last_day`.
pub fn Plain.limits_reached(self, feature: Int, places: [Place], last_day: Int) -> List<Spacing> {
  row = @row(last_day + 30)
  var broken = List<Spacing>()
  for start, (day, _) in row {
    limit = @limits[feature][day]
    run = row[start..min(start + limit.span, row.size)]
    load = run.count(place => @is_fitted(place, feature) or places.has(place))
    could_take_one = run.any(place => {
      @today < place.0 <= last_day and not @booked.has(place) and not places.has(place)
    })

    if could_take_one and load + 1 > limit.most and not broken.has(limit) { broken.push(limit) }
  }

  broken
}

fn subsets(items: [Int]) -> List<List<Int>> {
  var found: List<List<Int>> = [[]]
  for item in items { found = found + found.map(subset => subset + [item]) }
  found
}

// ## Making room

pub fn Plain.places_of(self, number: Int) -> List<Place> {
  @booked.keys().filter(place => @booked[place].number == number).sorted()
}

pub fn Plain.is_movable(self, number: Int, last_day: Int) -> Bool {
  @waits_until.get(number) is some(promised)
    and promised > last_day
    and @places_of(number).first() is some(first)
    and first.0 > @today
}

// The line with a new order, or none if that's refused. This takes the four steps as they're
// written.
pub fn Plain.with_order(self, number: Int, model: Int, quantity: Int, last_day: Int) -> Plain? {
  var trial = copy self, lifted = List<Int>()
  var movable = @waits_until.keys().filter(other => @is_movable(other, last_day))
  movable.sort_by(other => (@waits_until[other], other))
  while trial.find_places(@models[model], quantity, last_day).size < quantity {
    next = try movable.pop()
    trial.booked.retain((_, unit) => unit.number != next)
    lifted.push(next)
  }

  trial.book(trial.find_places(@models[model], quantity, last_day), number, model)

  var rest = List<Int>()
  for other in lifted.reversed() {
    was = @places_of(other)
    is_back = was.all(place => not trial.booked.has(place))
      and trial.try_to(it => it.book(was, other, @booked[was[0]].model))
    if not is_back { rest.push(other) }
  }

  for other in rest {
    was = @places_of(other)
    (its_model, last) = (@booked[was[0]].model, was.size - 1)
    places = trial.find_places(@models[its_model], was.size, min(@waits_until[other], @today + 180))
    if places.size < was.size { return none }
    trial.book(places, other, its_model)
    trial.moves.push(Shift {
      number: other,
      for_number: number,
      day: @today,
      from: was[last].0,
      to: places[last].0,
    })
  }

  trial
}

// ## Offers
// These just try the order again, for each date or quantity in turn.

// The day, and the line as it would then be.
pub fn Plain.first_accepted_after(
  self,
  number: Int,
  model: Int,
  quantity: Int,
  last_day: Int,
) -> (Int, Plain)? {
  for day in last_day + 1..=@today + 180 {
    if @with_order(number, model, quantity, day) is some(after) { return (day, after) }
  }

  none
}

pub fn Plain.most_accepted_below(
  self,
  number: Int,
  model: Int,
  quantity: Int,
  last_day: Int,
) -> Int {
  for fewer in reverse 1..quantity {
    if @with_order(number, model, fewer, last_day) is not none { return fewer }
  }

  0
}

// ## Histories

pub type Small = Int where 1 <= it <= 6
pub type Patience = Int where 1 <= it <= 16
pub type ModelNumber = Int where 0 <= it <= 5
pub type FeatureNumber = Int where 0 <= it < feature_count

// Each number of days counts from today. `back` counts back from the latest order, which is 1, and
// `which` picks one of the closed days that are still to come.
pub type Step =
  | order(model: ModelNumber, quantity: Small, days: Small)
  | order_to_wait(model: ModelNumber, quantity: Small, days: Patience)
  | cancel(back: Small)
  | cancel_all(back: Small)
  | wait(days: Small)
  | close(days: Small)
  | reopen(which: Small)
  | set_pace(units: Small, days: Small)
  | set_limit(feature: FeatureNumber, most: Small, span: Small, days: Small)
  | refit(model: ModelNumber, feature: FeatureNumber)

pub fn Plain.book(edit self, places: [Place], number: Int, model: Int) {
  for place in places { @booked[place] = Booking { number, model } }
}

// Makes a change, unless it would leave the line invalid. Returns whether it did.
pub fn Plain.try_to(edit self, change: fn(edit Plain)) -> Bool {
  var changed = copy self
  change(edit changed)
  if not changed.is_valid() { return false }
  self = changed
  true
}

// Returns false if the order has no units, or has begun.
pub fn Plain.cancel(edit self, number: Int) -> Bool {
  places = @booked.keys().filter(place => @booked[place].number == number)
  if places.is_empty() or places.any(place => place.0 <= @today) { return false }
  @booked.retain((_, unit) => unit.number != number)
  true
}

// Cancels the orders for the same customer as this one, if it can be canceled. Returns their
// numbers.
pub fn Plain.cancel_all(edit self, number: Int) -> List<Int> {
  if not @cancel(number) { return [] }
  var canceled: List<Int> = [number]
  for other in @customers.keys() {
    if @customers[other] == @customers[number] and @cancel(other) { canceled.push(other) }
  }

  canceled.sorted()
}

pub fn Plain.has_built(self, model: Int) -> Bool {
  @booked.any((place, unit) => unit.model == model and place.0 <= @today)
}
