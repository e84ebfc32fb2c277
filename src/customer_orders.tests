import tasks
import server/scenarios { TestClient, kill, start, wait }
import ./account { joined }
import ./main { play }
import ./moves { line_of_five }
import ./order_book
import ./orders
import ./orders { ordering }

with scenarios

// Places an order that ships by March 12, and returns its number.
fn order(
  seller: TestClient,
  model_id: Str,
  quantity: Int,
  customer: Str = "Harbor Hotels",
  can_wait: Bool = false,
) -> Int {
  seller.send(ordering(model_id, quantity, 12, customer: customer, can_wait: can_wait)).number
}

fn numbers_with(client: TestClient, number: Int) -> List<Int> {
  client.send(Server.customer_orders.list(number)).map(it => it.number)
}

fn is_offered(client: TestClient, number: Int) -> Bool {
  client.send(Server.customer_orders.has_more(number))
}

// Who canceled each of the first `count` orders, or "-" if nobody has.
fn cancelers(planner: TestClient, count: Int) -> List<Text> {
  List.filled_by(count, i => planner.send(Server.order_book.get(1001 + i)).canceled_by else "-")
}

fn refusal_of(client: TestClient, numbers: List<Int>) -> Text? {
  client.send(Server.customer_orders.cancel(numbers)) catch e { return e.message }
  none
}

test "the list has the customer's orders that can still be canceled, firm or not" {
  play(() => {
    (line, ann) = (line_of_five(), joined("ann"))
    _ = order(ann, line.plain, 5)
    _ = order(ann, line.plain, 3, customer: " harbor  HOTELS ")
    _ = order(ann, line.plain, 1, customer: "Harbor Hotels East")
    ann.send(Server.orders.cancel(order(ann, line.plain, 1)))
    _ = order(ann, line.icy, 2, can_wait: true)
    wait(24h)

    expect ann.send(Server.customer_orders.list(1005)) == [
      ListedOrder { number: 1002, quantity: 3, model_code: "BASE" },
      ListedOrder { number: 1005, quantity: 2, model_code: "ICE" },
    ]
    expect [1001, 1002, 1003, 1004, 1005].filter(it => is_offered(ann, it)) == [1002, 1005]
    expect ann.send(Server.customer_orders.list(1001)) fails e
      and e.message == "It's too late to cancel, since building has begun."
    expect ann.send(Server.customer_orders.list(1004)) fails e
      and e.message == "That order has already been canceled."
  })
}

test "a seller's list has only their own orders, and a planner's has everyone's" {
  play(() => {
    (line, ann, bo) = (line_of_five(), joined("ann"), joined("bo"))
    _ = (order(ann, line.plain, 1), order(bo, line.plain, 1), order(ann, line.plain, 1))
    expect numbers_with(ann, 1001) == [1001, 1003]
    expect numbers_with(bo, 1002) == [1002] and not is_offered(bo, 1002)
    expect numbers_with(line.planner, 1002) == [1001, 1002, 1003] and is_offered(line.planner, 1002)
    expect bo.send(Server.customer_orders.list(1001)) fails e and e.kind is :forbidden
    expect not is_offered(bo, 1001) and not is_offered(bo, 1004)
  })
}

test "if some can no longer be canceled, none is, and the lowest is named" {
  play(() => {
    (line, ann) = (line_of_five(), joined("ann"))
    for quantity in [5, 1, 1, 1] { _ = order(ann, line.plain, quantity) }
    ann.send(Server.orders.cancel(1003))
    expect refusal_of(ann, [1001, 1002, 1003, 1004])
      == "Order 1003 can no longer be canceled, so none were."
    wait(24h)
    expect refusal_of(ann, [1004, 1003, 1001, 1002])
      == "Order 1001 can no longer be canceled, so none were."
    expect cancelers(ann, 4) == ["-", "-", "ann", "-"]
  })
}

test "a list that the page would never send cancels nobody else's order, and no other customer's" {
  play(() => {
    (line, ann, bo) = (line_of_five(), joined("ann"), joined("bo"))
    _ = (order(ann, line.plain, 1), order(bo, line.plain, 1), order(ann, line.plain, 1))
    _ = order(ann, line.plain, 1, customer: "Harbor Hotels East")
    expect refusal_of(ann, [1001, 1002]) == "Order 1002 can no longer be canceled, so none were."
    expect refusal_of(ann, [1001, 1005]) == "Order 1005 can no longer be canceled, so none were."
    for client in [ann, copy line.planner] {
      expect refusal_of(client, [1001, 1003, 1004])
        == "Those orders aren't all for one customer, so none were canceled."
    }

    expect refusal_of(ann, []) is none and cancelers(line.planner, 4) == ["-", "-", "-", "-"]
    expect refusal_of(ann, [1003, 1003]) is none
    expect cancelers(line.planner, 4) == ["-", "-", "ann", "-"]
  })
}

test "of three cancellations that race for one order, just one takes effect, and it does so whole" {
  play(() => {
    (line, ann) = (line_of_five(), joined("ann"))
    for _ in 0..3 { _ = order(ann, line.plain, 1) }
    simulate(only: [], () => {
      replies = tasks.map_index(3, i => match i {
        0 => ann.post_call(Server.customer_orders.cancel([1001, 1002]))
        1 => line.planner.post_call(Server.customer_orders.cancel([1002, 1003]))
        else => line.planner.post_call(Server.orders.cancel(1002))
      })

      expect (replies.map(reply => reply.status() < 300), cancelers(ann, 3)) is (
        [true, false, false],
        ["ann", "ann", "-"],
      )
        | ([false, true, false], ["-", "Admin", "Admin"])
        | ([false, false, true], ["-", "Admin", "-"])
    })
  })
}

test "all or none are canceled, even if the server crashes or its disk fails" {
  play(() => {
    (line, ann) = (line_of_five(), joined("ann"))
    numbers = List.filled_by(3, _ => order(ann, line.plain, 2))
    same_call = ann.with_header("idempotency-key", "deal-fell-through")
    _ = simulate(() => same_call.post_call(Server.customer_orders.cancel(numbers)))
    expect cancelers(ann, 3) is ["-", "-", "-"] | ["ann", "ann", "ann"]
    expect refusal_of(same_call, numbers) is none
    kill()
    start([])
    expect cancelers(ann, 3) == ["ann", "ann", "ann"]
  })
}
