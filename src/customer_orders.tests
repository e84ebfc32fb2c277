import server/scenarios { TestClient, wait }
import ./account { joined }
import ./main { play }
import ./moves { line_of_five }
import ./orders
import ./orders { ordering }

with scenarios

// Places an order that ships by March 12, and returns its number.
fn order(
  seller: TestClient,
  model_id: Str,
  quantity: Int,
  customer: Str = "Harbor Hotels",
  can_wait: Bool = false,
) -> Int {
  seller.send(ordering(model_id, quantity, 12, customer: customer, can_wait: can_wait)).number
}

fn numbers_with(client: TestClient, number: Int) -> List<Int> {
  client.send(Server.customer_orders.list(number)).map(it => it.number)
}

fn is_offered(client: TestClient, number: Int) -> Bool {
  client.send(Server.customer_orders.has_more(number))
}

test "the list has the customer's orders that can still be canceled, firm or not" {
  play(() => {
    (line, ann) = (line_of_five(), joined("ann"))
    _ = order(ann, line.plain, 5)
    _ = order(ann, line.plain, 3, customer: " harbor  HOTELS ")
    _ = order(ann, line.plain, 1, customer: "Harbor Hotels East")
    ann.send(Server.orders.cancel(order(ann, line.plain, 1)))
    _ = order(ann, line.icy, 2, can_wait: true)
    wait(24h)

    expect ann.send(Server.customer_orders.list(1005)) == [
      ListedOrder { number: 1002, quantity: 3, model_code: "BASE" },
      ListedOrder { number: 1005, quantity: 2, model_code: "ICE" },
    ]
    expect [1001, 1002, 1003, 1004, 1005].filter(it => is_offered(ann, it)) == [1002, 1005]
    expect ann.send(Server.customer_orders.list(1001)) fails e
      and e.message == "It's too late to cancel, since building has begun."
    expect ann.send(Server.customer_orders.list(1004)) fails e
      and e.message == "That order has already been canceled."
  })
}

test "a seller's list has only their own orders, and a planner's has everyone's" {
  play(() => {
    (line, ann, bo) = (line_of_five(), joined("ann"), joined("bo"))
    _ = (order(ann, line.plain, 1), order(bo, line.plain, 1), order(ann, line.plain, 1))
    expect numbers_with(ann, 1001) == [1001, 1003]
    expect numbers_with(bo, 1002) == [1002] and not is_offered(bo, 1002)
    expect numbers_with(line.planner, 1002) == [1001, 1002, 1003] and is_offered(line.planner, 1002)
    expect bo.send(Server.customer_orders.list(1001)) fails e and e.kind is :forbidden
    expect not is_offered(bo, 1001) and not is_offered(bo, 1004)
  })
}
