import tasks
import server/scenarios { anonymous, kill, start, wait }
import ./account { joined }
import ./helpers { move_plant, ordering, places_of, small_line }
import ./main { march, play }
import ./order_book

with scenarios

test "an order is spaced out across days, and later orders fill the gaps" {
  play(() => {
    (line, ann) = (small_line(), joined("ann"))
    expect ann.send(ordering(line.icy, 5, 9))
      == Promise { number: 1001, date: march(3), last_day: march(3) }
    expect ann.send(ordering(line.plain, 4, 2))
      == Promise { number: 1002, date: march(2), last_day: march(2) }
    expect places_of(ann, 1001) == [(2, 1), (2, 2), (2, 6), (2, 7), (3, 3)]
    expect places_of(ann, 1002) == [(2, 3), (2, 4), (2, 5), (2, 8)]
  })
}

test "an order that would be late is refused whole, and names the feature" {
  play(() => {
    (line, ann) = (small_line(), joined("ann"))
    expect ann.send(ordering(line.icy, 5, 2)) fails e
      and e.message
        == "Ice maker (2 in any 5) is in the way. The earliest date for this order is Wed, Mar 3."
    expect ann.send(ordering(line.icy, 4, 2))
      == Promise { number: 1001, date: march(2), last_day: march(2) }
  })
}

test "a search that was cut short doesn't call its date the earliest, or say that there's none" {
  (ship_by, offer) = each(
    (some(march(9)), "This order can be built by Tue, Mar 9."),
    (none, "No later date was found for this order."),
  )

  rebooked = moves.Rebooked { db: State {}, moved: [] }
  expect in_words(DateOffer { ship_by, is_cut_short: true, rebooked })
    == "{offer} The line is too busy to try every date, so another may work."
}

test "an urgent order doesn't push aside a firm one that has time to spare" {
  play(() => {
    (line, ann, bo) = (small_line(), joined("ann"), joined("bo"))
    _ = ann.send(ordering(line.icy, 4, 31))
    expect bo.send(ordering(line.icy, 1, 2)) fails e and e.kind is :invalid
    expect ann.send(Server.order_book.get(1001)).summary.promised == march(2)
  })
}

test "five people race for room that two can have, and exactly two are promised it" {
  play(() => {
    line = small_line()
    sellers = ["ann", "bo", "cy", "di", "ed"].map(name => joined(name))
    simulate(only: [], () => {
      replies = tasks.map_index(sellers.size, i => sellers[i].post_call(ordering(line.icy, 2, 2)))
      expect replies.count(reply => reply.status() == 200) == 2
      expect replies.count(reply => reply.contains("Ice maker (2 in any 5) is in the way.")) == 3
      expect places_of(line.planner, 1001) == [(2, 1), (2, 2)]
      expect places_of(line.planner, 1002) == [(2, 6), (2, 7)]
    })
  })
}

test "an order is placed once, even if the server crashes or its disk fails" {
  play(() => {
    (line, ann) = (small_line(), joined("ann"))
    same_call = ann.with_header("idempotency-key", "first-order")
    _ = simulate(() => same_call.post_call(ordering(line.icy, 2, 9)))
    expect same_call.send(ordering(line.icy, 2, 9)).number == 1001
    kill()
    start([])
    expect ann.send(ordering(line.icy, 1, 9)).number == 1002
    expect places_of(ann, 1002) == [(2, 6)]
  })
}

test "canceling opens an order's positions, and moves no other" {
  play(() => {
    (line, ann) = (small_line(), joined("ann"))
    _ = (ann.send(ordering(line.icy, 2, 9)), ann.send(ordering(line.icy, 2, 9)))
    ann.send(Server.orders.cancel(1001))
    expect places_of(ann, 1002) == [(2, 6), (2, 7)]
    expect places_of(ann, ann.send(ordering(line.icy, 3, 9)).number) == [(2, 1), (2, 2), (3, 3)]
    expect ann.send(Server.orders.cancel(1001)) fails e
      and e.message == "That order has already been canceled."
  })
}

test "sales staff open and cancel only their own orders, and a planner anyone's" {
  play(() => {
    (line, ann, bo) = (small_line(), joined("ann"), joined("bo"))
    _ = ann.send(ordering(line.icy, 2, 9))
    expect bo.send(Server.orders.cancel(1001)) fails e and e.kind is :forbidden
    expect bo.send(Server.order_book.get(1001)) fails e and e.kind is :forbidden
    expect bo.send(Server.orders.cancel(1002)) fails e and e.kind is :not_found
    expect anonymous().send(Server.orders.cancel(1001)) fails e and e.kind is :signed_out
    expect anonymous().send(ordering(line.icy, 1, 9)) fails e and e.kind is :signed_out
    line.planner.send(Server.orders.cancel(1001))
    expect ann.send(Server.order_book.get(1001)).canceled_by == "Admin"
  })
}

test "an order can be canceled until midnight at the plant, and is then built" {
  play(() => {
    (line, ann) = (small_line(), joined("ann"))
    move_plant(line.planner, "America/Chicago")
    _ = (ann.send(ordering(line.icy, 5, 9)), ann.send(ordering(line.plain, 1, 9)))
    wait(20h + 50m)  // It's 23:50 on Monday in Chicago, and Tuesday in UTC.
    ann.send(Server.orders.cancel(1002))
    expect ann.send(Server.order_book.get(1001)).summary.status is :scheduled

    wait(20m)
    expect not ann.send(Server.order_book.get(1001)).may_cancel
    expect ann.send(Server.orders.cancel(1001)) fails e
      and e.message == "It's too late to cancel, since building has begun."
    expect ann.send(ordering(line.plain, 1, 2)) fails e and e.field == "ship_by"

    for status in [order_book.Status.building, :building, :built] {
      expect ann.send(Server.order_book.get(1001)).summary.status == status
      wait(24h)
    }
  })
}

test "an order that can wait is promised for its shipping date, and built when its units are" {
  play(() => {
    (line, ann) = (small_line(), joined("ann"))
    expect ann.send(ordering(line.icy, 5, 31, can_wait: true))
      == Promise { number: 1001, date: march(31), last_day: march(3) }
    expect places_of(ann, 1001) == [(2, 1), (2, 2), (2, 6), (2, 7), (3, 3)]
    for status in [order_book.Status.scheduled, :building, :building, :built] {
      expect ann.send(Server.order_book.get(1001)).summary.status == status
      wait(24h)
    }
  })
}
