// What scenes share. The people in them come from account.tests and people.tests.
import calls { CallError, Edit, ExportCall, Seen }
import test_tabs { BrowserTab, css }
import time { Date }
import server/scenarios { TestClient, wait }
import ../share/limits { Limit }
import ../share/pace { Pace }
import ./account { signed_in }
import ./booking { Promise }
import ./calendar
import ./example
import ./features
import ./main { march }
import ./models { Details }
import ./order_book
import ./orders
import ./quotes { Request }

// ## Lines to begin with

// The ids are those of an ice maker, and of the models ICE, which has one, and BASE, which doesn't.
pub data Line { planner: TestClient, ice_maker: Text, icy: Text, plain: Text }

// Sets up a line that builds 8 a day, with two ice makers in any five. Since 5 doesn't divide 8,
// a run that was cut off at the end of a day would give different positions.
pub fn small_line() -> Line {
  planner = signed_in("admin")
  build_daily(planner, 8, march(2))
  ice_maker = add_feature(planner, "Ice maker", 2, 5)
  (icy, plain) = (add_model(planner, "ICE", [copy ice_maker]), add_model(planner, "BASE", []))
  Line { planner, ice_maker, icy, plain }
}

// Tuesday, Wednesday and Thursday are March 2, 3 and 4.
pub fn line_of_five() -> Line {
  line = small_line()
  build_daily(line.planner, 5, march(2))
  line
}

// Only 13 units of ICE fit in the 180 days, which end on Saturday, August 28.
pub fn slow_line() -> Line {
  line = small_line()
  build_daily(line.planner, 1, march(2))
  change_limit(line.planner, line.ice_maker, 1, 10, march(2))
  line
}

// Loads the example, and returns its planner.
pub fn example_line() -> TestClient {
  planner = signed_in("admin")
  planner.send(Server.example.load())
  planner
}

// ## A planner's changes

pub fn build_daily(planner: TestClient, units_per_day: Int, from: Date) {
  paces = planner.send(Server.calendar.get()).paces
  planner.send(
    Server.calendar.set_pace(Seen.of(paces), Pace { ..paces.first, units_per_day }, from)
  )
}

pub fn move_plant(planner: TestClient, name: Str) {
  was = planner.send(Server.calendar.get()).time_zone
  _ = planner.send(Server.calendar.set_time_zone(Edit.of(some(was), some(Text(name)))))
}

pub fn add_feature(planner: TestClient, name: Str, most: Int, span: Int) -> Text {
  planner.send(Server.features.add(name, Limit { most, span }))
}

pub fn change_limit(planner: TestClient, id: Str, most: Int, span: Int, from: Date) {
  listed = planner.send(Server.features.list()).features
  seen = (listed.first_where(feature => feature.id == id) else panic("not listed")).limits
  planner.send(Server.features.set_limit(id, Seen.of(seen), Limit { most, span }, from))
}

pub fn add_model(planner: TestClient, code: Str, feature_ids: List<Text>) -> Text {
  planner.send(Server.models.add(Details { code, name: "Model {code}", feature_ids }))
}

pub fn id_of(planner: TestClient, code: Str) -> Text {
  planner.send(Server.models.list()).first_where(it => it.details.code == code)?.id
    else panic("not listed")
}

pub fn edit_model(planner: TestClient, id: Str, make_edit: fn(edit Details)) {
  all_models = planner.send(Server.models.list())
  was = (all_models.first_where(model => model.id == id) else panic("not listed")).details
  var now = copy was
  make_edit(edit now)
  _ = planner.send(Server.models.update(id, Edit.of(was, now)))
}

// ## Orders

pub fn ordering(
  model_id: Str,
  quantity: Int,
  by_day: Int,
  customer: Str = "Acme",
  can_wait: Bool = false,
) -> ExportCall<Promise> {
  Server.orders.place(Request { model_id, quantity, ship_by: march(by_day), can_wait }, customer)
}

// An order's units, each as a day in March and a position.
pub fn places_of(client: TestClient, number: Int) -> List<(Int, Int)> {
  batches = client.send(Server.order_book.get(number)).batches
  batches.flat_map(batch => batch.positions.map(position => (Int(batch.date.day), position)))
}

// Returns none if the call was accepted. Any answer but that or a plain refusal fails the test.
pub fn refusal_of<T>(call: fn() -> T fails CallError) -> Text? {
  _ = call() catch e {
    expect e.kind is :invalid
    return e.message
  }

  none
}

// ## Time

// An open page hears of someone else's change, or gets the reply to a delayed call, within this.
pub const catch_up_time = 15s

pub fn let_pages_catch_up() { wait(catch_up_time) }

// A scene starts just after 09:00 on Monday, so this leaves under two minutes before Tuesday.
pub fn wait_until_nearly_midnight() { wait(14h + 58m) }

// ## Pages

// Reads a drawing back from the screen, as a word for each position. That's the model's code, or
// "." if it's open, and then "*" for each feature that's fitted, or "x" for each that's blocked.
pub fn read_drawing(tab: BrowserTab, date: Str) -> Text {
  belt = "[aria-label='Sequence for {date}'] .belt"
  var words = List<Text>()
  for child in 2..2 + tab.count(css("{belt} .position")) {
    column = "{belt} > :nth-child({child})"
    code = tab.texts(css("{column} .fridge")).first() else "."
    (fitted, blocked) = (tab.count(css("{column} .fitted")), tab.count(css("{column} .blocked")))
    words.push("{code}{"*".repeat(fitted)}{"x".repeat(blocked)}")
  }

  words.join(" ")
}

pub const can_wait_box = "Can wait until its shipping date"

// Enters an order of ICE in the form for a new order.
pub fn fill_in(tab: BrowserTab, quantity: Int, by_day: Int) {
  tab.click("ICE")
  tab.type("Customer", "Harbor Hotels")
  tab.type("Units", "{quantity}")
  tab.type("Ship by", "2027-03-{by_day.zero_pad(2)}")
}

pub fn quote_in(tab: BrowserTab) -> List<Text> { tab.texts(css(".quote p")) }
