import tasks
import server/scenarios { TestClient, kill, start, wait }
import ./account { joined, signed_in }
import ./calendar
import ./helpers {
  build_daily, edit_model, line_of_five, ordering, places_of, refusal_of, small_line,
}
import ./main { march, play }
import ./order_book
import ./order_form
import ./orders

with scenarios

// Each move as the order that it was for, and the days of the last unit before and after.
fn moves_of(client: TestClient, number: Int) -> List<(Int, Int, Int)> {
  moves = client.send(Server.order_book.get(number)).moves
  moves.map(move => (move.for_number, Int(move.from.day), Int(move.to.day)))
}

test "a rush order moves someone else's that can wait, and canceling it moves nothing back" {
  play(() => {
    (line, ann, bo) = (line_of_five(), joined("ann"), joined("bo"))
    expect ann.send(ordering(line.plain, 5, 12, can_wait: true)).date == march(12)
    expect bo.send(ordering(line.plain, 2, 2)).moved == [1001]
    expect places_of(bo, 1002) == [(2, 1), (2, 2)]
    expect places_of(ann, 1001) == [(2, 3), (2, 4), (2, 5), (3, 1), (3, 2)]
    expect ann.send(Server.order_book.get(1001)).summary.promised == march(12)
    expect moves_of(ann, 1001) == [(1002, 2, 3)]

    expect bo.send(Server.order_book.get(1001)) fails e and e.kind is :forbidden
    expect bo.send(Server.orders.cancel(1001)) fails e and e.kind is :forbidden
    bo.send(Server.orders.cancel(1002))
    expect places_of(ann, 1001) == [(2, 3), (2, 4), (2, 5), (3, 1), (3, 2)]
  })
}

test "a firm order makes no room" {
  play(() => {
    (line, ann, bo) = (line_of_five(), joined("ann"), joined("bo"))
    expect ann.send(ordering(line.plain, 5, 12)).date == march(2)
    expect refusal_of(() => bo.send(ordering(line.plain, 2, 2)))
      == "The line has no open positions by Tue, Mar 2. The earliest date for this order is Wed, Mar 3."
  })
}

test "nothing moves for an order that fits" {
  play(() => {
    (line, ann, bo) = (line_of_five(), joined("ann"), joined("bo"))
    _ = ann.send(ordering(line.plain, 5, 12, can_wait: true))
    expect bo.send(ordering(line.plain, 2, 3)).moved.is_empty()
    expect places_of(bo, 1002) == [(3, 1), (3, 2)]
    expect places_of(ann, 1001) == [(2, 1), (2, 2), (2, 3), (2, 4), (2, 5)]
  })
}

test "the latest promise is lifted first, and goes back if that didn't help" {
  play(() => {
    (line, ann) = (line_of_five(), joined("ann"))
    for (quantity, by_day) in [(3, 12), (2, 5), (5, 19)] {
      _ = ann.send(ordering(line.plain, quantity, by_day, can_wait: true))
    }

    expect ann.send(ordering(line.plain, 2, 2)).moved == [1001]
    expect places_of(ann, 1004) == [(2, 1), (2, 2)]
    expect places_of(ann, 1001) == [(2, 3), (4, 1), (4, 2)]
    expect places_of(ann, 1002) == [(2, 4), (2, 5)]
    expect places_of(ann, 1003) == [(3, 1), (3, 2), (3, 3), (3, 4), (3, 5)]
    expect moves_of(ann, 1003).is_empty()
  })
}

test "room is made when only a feature is in the way" {
  play(() => {
    (line, ann) = (line_of_five(), joined("ann"))
    _ = ann.send(ordering(line.icy, 2, 12, can_wait: true))
    expect ann.send(ordering(line.icy, 1, 2)).moved == [1001]
    expect places_of(ann, 1002) == [(2, 1)] and places_of(ann, 1001) == [(2, 2), (3, 1)]
  })
}

test "of two rush orders that race, only one gets room if the second would break a promise" {
  play(() => {
    (line, sellers) = (line_of_five(), [joined("ann"), joined("bo")])
    _ = line.planner.send(ordering(line.plain, 5, 3, can_wait: true))
    _ = line.planner.send(ordering(line.plain, 3, 3))
    simulate(only: [], () => {
      replies = tasks.map_index(2, i => sellers[i].post_call(ordering(line.plain, 2, 2)))
      expect replies.count(reply => reply.status() == 200) == 1
      expect replies.count(
        reply => reply.contains("The earliest date for this order is Thu, Mar 4.")
      ) == 1
      expect places_of(line.planner, 1003) == [(2, 1), (2, 2)]
      expect places_of(line.planner, 1001) == [(2, 3), (2, 4), (2, 5), (3, 4), (3, 5)]
      expect moves_of(line.planner, 1001) == [(1003, 2, 3)]
    })
  })
}

test "an order whose first day has begun makes no room, even on its later days" {
  play(() => {
    (line, ann) = (line_of_five(), joined("ann"))
    _ = ann.send(ordering(line.plain, 8, 12, can_wait: true))
    wait(24h)
    expect refusal_of(() => ann.send(ordering(line.plain, 3, 3)))
      == "The line has only 2 open positions by Wed, Mar 3. The earliest date for this order is Thu, Mar 4."
  })
}

test "of equal promises the newest moves first, and none moves for its own date" {
  play(() => {
    (line, ann) = (line_of_five(), joined("ann"))
    for quantity in [3, 2] {
      _ = ann.send(ordering(line.plain, quantity, 12, can_wait: true))
    }

    expect ann.send(ordering(line.plain, 2, 2, can_wait: true)).moved == [1002]
    expect places_of(ann, 1003) == [(2, 4), (2, 5)] and places_of(ann, 1002) == [(3, 1), (3, 2)]

    expect ann.send(ordering(line.plain, 3, 2)).moved == [1001]
    expect places_of(ann, 1004) == [(2, 1), (2, 2), (2, 3)]
    expect places_of(ann, 1001) == [(3, 3), (3, 4), (3, 5)]
    expect refusal_of(() => ann.send(ordering(line.plain, 1, 2)))
      == "The line has no open positions by Tue, Mar 2. The earliest date for this order is Wed, Mar 3."
  })
}

test "an order can move to a sooner day, and then can't be canceled once that begins" {
  play(() => {
    (line, ann) = (line_of_five(), joined("ann"))
    _ = (ann.send(ordering(line.icy, 2, 2)), ann.send(ordering(line.plain, 3, 2)))
    _ = ann.send(ordering(line.plain, 2, 12, can_wait: true))
    _ = ann.send(ordering(line.plain, 3, 3))
    ann.send(Server.orders.cancel(1002))  // That opens Tuesday 3 to 5, but not to an ice maker.

    expect ann.send(ordering(line.icy, 1, 3)).moved == [1003]
    expect places_of(ann, 1003) == [(2, 3), (2, 4)]
    wait(24h)
    expect ann.send(Server.orders.cancel(1003)) fails e
      and e.message == "It's too late to cancel, since building has begun."
  })
}

test "canceling and a planner's changes go by where the units are now" {
  play(() => {
    (line, ann) = (line_of_five(), joined("ann"))
    _ = ann.send(ordering(line.icy, 1, 12, can_wait: true))
    expect ann.send(ordering(line.plain, 5, 2)).moved == [1001]
    wait(24h)
    expect line.planner.send(Server.calendar.close(march(3), none, "Snow")) fails e
      and e.message == "Order 1001 has been promised position 1 on Wed, Mar 3."
    edit_model(line.planner, line.icy, model => model.feature_ids = [])
    ann.send(Server.orders.cancel(1001))
  })
}

test "no order is moved beyond the 180 days, however long it can wait" {
  play(() => {
    (line, ann) = (small_line(), joined("ann"))
    build_daily(line.planner, 1, march(2))
    next_year = Date { year: 2028, month: 3, day: 1 }

    // The 180 days have 129 build days, and these leave only the last one open.
    for quantity in [1, 1, 6, 20, 20, 20, 20, 20, 20] {
      request = Request { model_id: line.plain, quantity, ship_by: next_year, can_wait: true }
      _ = ann.send(Server.orders.place(request, "Acme"))
    }

    expect ann.send(ordering(line.plain, 1, 2)).moved == [1001]
    expect ann.send(Server.order_book.get(1001)).summary.last_day
      == Date { year: 2027, month: 8, day: 27 }
    expect refusal_of(() => ann.send(ordering(line.plain, 1, 3)))
      == "The line has no open positions by Wed, Mar 3. This order can't be built in the next 180 days."
    expect places_of(ann, 1002) == [(3, 1)]
  })
}

test "a move is saved whole and once, even if the server crashes or its disk fails" {
  play(() => {
    (line, ann) = (line_of_five(), joined("ann"))
    _ = ann.send(ordering(line.plain, 5, 12, can_wait: true))
    same_call = ann.with_header("idempotency-key", "rush-order")
    _ = simulate(() => same_call.post_call(ordering(line.plain, 2, 2)))
    expect same_call.send(ordering(line.plain, 2, 2)).moved == [1001]
    kill()
    start([])
    expect places_of(ann, 1001) == [(2, 3), (2, 4), (2, 5), (3, 1), (3, 2)]
    expect ann.send(ordering(line.plain, 1, 2)).moved == [1001]
    expect moves_of(ann, 1001) == [(1002, 2, 3), (1003, 3, 3)]
  })
}

// The release before orders could wait saved these in a scene. On `small_line`, the admin had
// ordered 5 ICE by March 12, and 4 BASE by March 19.
const old_state_0: [u8] = embed "../test/before_waiting/state.0"
const old_state_1: [u8] = embed "../test/before_waiting/state.1"

test "orders that an earlier release saved are firm, and keep their positions and promises" {
  play(() => {
    kill()
    scenarios.write_file("data/state.0", old_state_0)
    scenarios.write_file("data/state.1", old_state_1)
    start([])
    admin = signed_in("admin")
    base = admin.send(Server.order_form.choices()).models[0].id

    // Every scene makes up the same keys, and that one's are saved with its orders.
    with_new_key = admin.with_header("idempotency-key", "rush-order")
    expect refusal_of(() => with_new_key.send(ordering(base, 1, 2)))
      == "The line has no open positions by Tue, Mar 2. The earliest date for this order is Wed, Mar 3."
    expect places_of(admin, 1001) == [(2, 1), (2, 2), (2, 6), (2, 7), (3, 3)]
    expect places_of(admin, 1002) == [(2, 3), (2, 4), (2, 5), (2, 8)]
    for (number, day) in [(1001, 3), (1002, 2)] {
      summary = admin.send(Server.order_book.get(number)).summary
      expect summary.promised == march(day) and not summary.can_wait
    }
  })
}
