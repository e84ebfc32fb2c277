import ../share/limits { Limit }
import ../share/pace { Pace }
import ../share/timeline { Timeline }
import ./main { march }
import ./samples { build_from, limit_from, order_at, sample_state }
import ./state { Feature }

// In the sample, Friday the 5th ends with two ice makers.
fn ask(db: State, today: Int, model_id: Str, quantity: Quantity, ship_by: Int) -> Answer {
  answer(db, march(today), Request { model_id, quantity, ship_by: march(ship_by) })
}

fn fits_at(places: [(Int, Int)]) -> Answer {
  Answer {
    slots: places.map(((day, position)) => Slot { date: march(day), position }),
    shortfall: none,
  }
}

test "units begin tomorrow, though today has open positions" {
  expect ask(sample_state(), 1, "plain", 2, 31) == fits_at([(2, 1), (2, 2)])
}

test "a run reaches back over the weekend, to units that have been built" {
  expect ask(sample_state(), each(5, 6, 7), "icy", 3, 8) == fits_at([(8, 4), (8, 5), (8, 9)])
}

test "a run reaches forward into the next day, past the shipping date" {
  var db = sample_state()
  db.orders.insert(4, order_at("ann", "plain", 2, List.filled_by(20, index => index + 1)))
  db.orders.insert(5, order_at("ann", "icy", 3, [1, 2]))
  expect ask(db, 1, "icy", 1, 2) == fits_at([(2, 21)])
  expect ask(db, 1, "icy", 2, 2).shortfall == Shortfall {
    deadline: march(2),
    reason: "Ice maker (2 in any 5) is in the way.",
    units_in_time: 1,
    last_day: march(3),
  }
}

test "a run can cover several short days, and skips one that's closed" {
  var db = sample_state()
  build_from(edit db, 6, 1)
  db.closures.put(march(9), "Snow")
  expect ask(db, 5, "icy", 1, 31) == fits_at([(12, 1)])
}

test "the longest run reaches back through weeks of short days" {
  var db = sample_state()
  build_from(edit db, 6, 1)
  limit_from(edit db, 8, 1, 20)
  db.orders.insert(4, order_at("ann", "icy", 8, [1]))

  // Twenty build days from March 8 end on Friday, April 2.
  last_day = Date { year: 2027, month: 4, day: 5 }
  expect ask(db, 30, "icy", 1, 31).shortfall == Shortfall {
    deadline: march(31),
    reason: "Ice maker (1 in any 20) is in the way.",
    units_in_time: 0,
    last_day,
  }
}

test "a run is held to the limit of the day on which it begins" {
  var db = sample_state()
  limit_from(edit db, 8, 1, 10)
  expect ask(db, 5, "icy", 2, 31) == fits_at([(8, 4), (8, 14)])
}

test "a line that's full says so, and blames no feature" {
  expect ask(sample_state(), 5, "icy", 1, 7).shortfall == Shortfall {
    deadline: march(7),
    reason: "The line has no open positions by Sun, Mar 7.",
    units_in_time: 0,
    last_day: march(8),
  }

  var db = sample_state()
  db.orders.insert(4, order_at("ann", "plain", 2, List.filled_by(23, index => index + 1)))
  expect ask(db, 1, "plain", 2, 2).shortfall == Shortfall {
    deadline: march(2),
    reason: "The line has only 1 open position by Tue, Mar 2.",
    units_in_time: 1,
    last_day: march(3),
  }
}

test "each feature that's in the way is named" {
  var db = sample_state()
  for (id, most) in [("loose", 4), ("screen", 1)] {
    db.features.insert(id, Feature {
      name: id,
      color: 2,
      limits: Timeline { first: Limit { most, span: 4 } },
    })
  }

  _ = db.models.update("icy", model => { model.feature_ids = ["ice", "loose", "screen"] })
  expect ask(db, 1, "icy", 7, 2).shortfall is some(one)
    and one.reason == "screen (1 in any 4) is in the way."
  expect ask(db, 1, "icy", 11, 2).shortfall is some(two)
    and two.reason == "Ice maker (2 in any 5) and screen (1 in any 4) are each in the way."

  _ = db.features.update("loose", feature => { feature.limits.first = Limit { most: 1, span: 3 } })
  expect ask(db, 1, "icy", 11, 2).shortfall?.reason
    == "Ice maker (2 in any 5), loose (1 in any 3) and screen (1 in any 4) are each in the way."
}

test "a refusal shows the limit that's in the way, and not one that has replaced it" {
  var db = sample_state()
  build_from(edit db, 6, 3)
  limit_from(edit db, 8, 5, 5)
  expect ask(db, 5, "icy", 1, 8).shortfall?.reason == "Ice maker (2 in any 5) is in the way."
}

test "a refusal shows each limit that's in the way, in the order of their dates" {
  var db = sample_state()
  limit_from(edit db, 3, 1, 10)
  limit_from(edit db, 4, 2, 5)
  limit_from(edit db, 6, 3, 4)
  expect ask(db, 1, "icy", 20, 3).shortfall?.reason
    == "Ice maker (2 in any 5, then 1 in any 10) is in the way."
  expect ask(db, 4, "icy", 20, 7).shortfall?.reason == "Ice maker (2 in any 5) is in the way."
}

test "nothing is placed beyond the horizon, however late the shipping date" {
  var db = State {}
  db.paces.first = Pace { units_per_day: 1, weekdays: [:tuesday] }
  db.features = sample_state().features
  db.models = sample_state().models
  request = Request {
    model_id: "icy",
    quantity: 20,
    ship_by: Date { year: 9999, month: 12, day: 31 },
  }

  // The 180 days have 26 Tuesdays.
  expect answer(db, march(1), request).shortfall is some(shortfall)
    and shortfall.units_in_time == 11
    and shortfall.last_day is none
}

test "a date that has begun, or a model that isn't on sale, is refused" {
  var db = sample_state()
  expect ask(db, 3, "icy", 1, each(2, 3)) fails e and e.field == "ship_by"
  expect ask(db, 1, "unknown", 1, 9) fails e and e.message == "Choose a model."
  _ = db.models.update("icy", model => { model.is_retired = true })
  expect ask(db, 1, "icy", 1, 9) fails e
    and e.message == "M1 has been retired, so it can't be ordered."
}
