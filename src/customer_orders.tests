import tasks
import test_tabs { BrowserTab, css }
import server/scenarios { TestClient, kill, start, wait }
import ./account { joined }
import ./helpers { let_pages_catch_up, line_of_five, ordering, places_of, refusal_of }
import ./main { play }
import ./order_book
import ./orders
import ./people { invited }

with scenarios

// Places an order that ships by March 12, and returns its number.
fn order(
  seller: TestClient,
  model_id: Str,
  quantity: Int,
  customer: Str = "Harbor Hotels",
  can_wait: Bool = false,
) -> Int {
  seller.send(ordering(model_id, quantity, 12, customer: customer, can_wait: can_wait)).number
}

fn canceling(numbers: List<Int>) -> calls.ExportCall<()> { Server.customer_orders.cancel(numbers) }

fn numbers_with(client: TestClient, number: Int) -> List<Int> {
  client.send(Server.customer_orders.list(number)).map(it => it.number)
}

fn is_offered(client: TestClient, number: Int) -> Bool {
  client.send(Server.customer_orders.has_more(number))
}

// Who canceled each of the first `count` orders, or "-" if nobody has.
fn cancelers(planner: TestClient, count: Int) -> List<Text> {
  List.filled_by(count, i => planner.send(Server.order_book.get(1001 + i)).canceled_by else "-")
}

test "the list has the customer's orders that can still be canceled, firm or not" {
  play(() => {
    (line, ann) = (line_of_five(), joined("ann"))
    _ = order(ann, line.plain, 5)
    _ = order(ann, line.plain, 3, customer: " harbor  HOTELS ")
    _ = order(ann, line.plain, 1, customer: "Harbor Hotels East")
    ann.send(Server.orders.cancel(order(ann, line.plain, 1)))
    _ = order(ann, line.icy, 2, can_wait: true)
    wait(24h)

    expect ann.send(Server.customer_orders.list(1005)) == [
      ListedOrder { number: 1002, quantity: 3, model_code: "BASE" },
      ListedOrder { number: 1005, quantity: 2, model_code: "ICE" },
    ]
    expect [1001, 1002, 1003, 1004, 1005].filter(it => is_offered(ann, it)) == [1002, 1005]
    expect ann.send(Server.customer_orders.list(1001)) fails e
      and e.message == "It's too late to cancel, since building has begun."
    expect ann.send(Server.customer_orders.list(1004)) fails e
      and e.message == "That order has already been canceled."
  })
}

test "a seller's list has only their own orders, and a planner's has everyone's" {
  play(() => {
    (line, ann, bo) = (line_of_five(), joined("ann"), joined("bo"))
    _ = (order(ann, line.plain, 1), order(bo, line.plain, 1), order(ann, line.plain, 1))
    expect numbers_with(ann, 1001) == [1001, 1003]
    expect numbers_with(bo, 1002) == [1002] and not is_offered(bo, 1002)
    expect numbers_with(line.planner, 1002) == [1001, 1002, 1003] and is_offered(line.planner, 1002)
    expect bo.send(Server.customer_orders.list(1001)) fails e and e.kind is :forbidden
    expect not is_offered(bo, 1001) and not is_offered(bo, 1004)
  })
}

test "if some can no longer be canceled, none is, and the lowest is named" {
  play(() => {
    (line, ann) = (line_of_five(), joined("ann"))
    for quantity in [5, 1, 1, 1] { _ = order(ann, line.plain, quantity) }
    ann.send(Server.orders.cancel(1003))
    expect refusal_of(() => ann.send(canceling([1001, 1002, 1003, 1004])))
      == "Order 1003 can no longer be canceled, so none were."
    wait(24h)
    expect refusal_of(() => ann.send(canceling([1004, 1003, 1001, 1002])))
      == "Order 1001 can no longer be canceled, so none were."
    expect cancelers(ann, 4) == ["-", "-", "ann", "-"]
  })
}

test "a list that the page would never send cancels nobody else's order, and no other customer's" {
  play(() => {
    (line, ann, bo) = (line_of_five(), joined("ann"), joined("bo"))
    _ = (order(ann, line.plain, 1), order(bo, line.plain, 1), order(ann, line.plain, 1))
    _ = order(ann, line.plain, 1, customer: "Harbor Hotels East")
    expect refusal_of(() => ann.send(canceling([1001, 1002])))
      == "Order 1002 can no longer be canceled, so none were."
    expect refusal_of(() => ann.send(canceling([1001, 1005])))
      == "Order 1005 can no longer be canceled, so none were."
    for client in [ann, copy line.planner] {
      expect refusal_of(() => client.send(canceling([1001, 1003, 1004])))
        == "Those orders aren't all for one customer, so none were canceled."
    }

    expect refusal_of(() => ann.send(canceling([]))) is none
      and cancelers(line.planner, 4) == ["-", "-", "-", "-"]
    expect refusal_of(() => ann.send(canceling([1003, 1003]))) is none
    expect cancelers(line.planner, 4) == ["-", "-", "ann", "-"]
  })
}

test "of three cancellations that race for one order, just one takes effect, and it does so whole" {
  play(() => {
    (line, ann) = (line_of_five(), joined("ann"))
    for _ in 0..3 { _ = order(ann, line.plain, 1) }
    simulate(only: [], () => {
      replies = tasks.map_index(3, i => match i {
        0 => ann.post_call(canceling([1001, 1002]))
        1 => line.planner.post_call(canceling([1002, 1003]))
        else => line.planner.post_call(Server.orders.cancel(1002))
      })

      expect (replies.map(reply => reply.status() < 300), cancelers(ann, 3)) is (
        [true, false, false],
        ["ann", "ann", "-"],
      )
        | ([false, true, false], ["-", "Admin", "Admin"])
        | ([false, false, true], ["-", "Admin", "-"])
    })
  })
}

test "all or none are canceled, even if the server crashes or its disk fails" {
  play(() => {
    (line, ann) = (line_of_five(), joined("ann"))
    numbers = List.filled_by(3, _ => order(ann, line.plain, 2))
    same_call = ann.with_header("idempotency-key", "deal-fell-through")
    _ = simulate(() => same_call.post_call(canceling(numbers)))
    expect cancelers(ann, 3) is ["-", "-", "-"] | ["ann", "ann", "ann"]
    expect refusal_of(() => same_call.send(canceling(numbers))) is none
    kill()
    start([])
    expect cancelers(ann, 3) == ["ann", "ann", "ann"]
  })
}

// ## The page

const cancel_one = "Cancel the order"
const cancel_all = "Cancel all for this customer"

fn buttons(tab: BrowserTab) -> List<Text> { tab.texts(css("main > header button")) }

// The confirmation's orders, and then its total.
fn confirmation(tab: BrowserTab) -> List<Text> { tab.texts(css("dialog li, dialog strong")) }

fn asking(client: TestClient, number: Int) -> BrowserTab {
  tab = client.open_tab("/orders/{number}")
  tab.click(cancel_all)
  tab
}

fn statuses(client: TestClient) -> List<Text> {
  client.open_tab("/orders?sort=number").texts(css("tbody .status"))
}

test "accepting cancels the customer's orders and opens their positions, and moves no other"
    with test_tabs {
  play(() => {
    (line, ann) = (line_of_five(), joined("ann"))
    _ = order(ann, line.plain, 3)
    _ = order(ann, line.plain, 2, customer: "Acme")
    _ = order(ann, line.icy, 2, can_wait: true)
    tab = asking(ann, 1003)
    expect tab.is_visible("Cancel 2 orders for Harbor Hotels?")
    expect confirmation(tab) == ["Order 1001 3 × BASE", "Order 1003 2 × ICE", "5 units in all"]

    tab.click("Cancel them")
    expect tab.is_visible("Orders 1001 and 1003 have been canceled.")
    expect confirmation(tab).is_empty() and buttons(tab).is_empty()
    for page in [tab, ann.open_tab("/orders/1001")] {
      expect page.is_visible("ann canceled this order, so its positions have been given up.")
    }

    expect places_of(ann, 1002) == [(2, 4), (2, 5)]
    expect places_of(ann, order(ann, line.plain, 3)) == [(2, 1), (2, 2), (2, 3)]
  })
}

test "names match whatever their case and spacing, and declining changes nothing" with test_tabs {
  play(() => {
    (line, ann) = (line_of_five(), joined("ann"))
    for customer in ["Harbor Hotels", " harbor  HOTELS ", "Harbor Hotels East"] {
      _ = order(ann, line.plain, 1, customer: customer)
    }

    tab = asking(ann, 1001)
    expect confirmation(tab) == ["Order 1001 1 × BASE", "Order 1002 1 × BASE", "2 units in all"]
    tab.click("Keep them")
    expect confirmation(tab).is_empty() and buttons(tab) == [cancel_one, cancel_all]
    tab.click(cancel_all)
    tab.press("escape")
    expect confirmation(tab).is_empty()
    expect statuses(ann) == ["Scheduled", "Scheduled", "Scheduled"]
    expect buttons(ann.open_tab("/orders/1003")) == [cancel_one]
    expect ann.send(Server.order_book.get(1002)).summary.customer == " harbor  HOTELS "
  })
}

test "names match whichever apostrophe they have, and whatever can't be seen" with test_tabs {
  play(() => {
    (line, ann) = (line_of_five(), joined("ann"))
    for customer in [
      "O'Brien Inn",
      "O’BRIEN Inn",
      "O'B\u{200b}rien Inn",
      "OBrien Inn",
      "O'Brien Inns",
    ] {
      _ = order(ann, line.plain, 1, customer: customer)
    }

    _ = order(joined("bo"), line.plain, 1, customer: "O’Brien Inn")
    hers: List<Text> = ["Order 1001 1 × BASE", "Order 1002 1 × BASE", "Order 1003 1 × BASE"]
    expect confirmation(asking(line.planner, 1001))
      == hers + ["Order 1006 1 × BASE", "4 units in all"]
    tab = asking(ann, 1001)
    expect confirmation(tab) == hers + ["3 units in all"]
    tab.click("Cancel them")
    expect cancelers(line.planner, 6) == ["ann", "ann", "ann", "-", "-", "-"]
    expect ann.open_tab("/orders/1002").has_text(css("hgroup"), "O’BRIEN Inn")
  })
}

test "orders that are canceled or have begun are left out" with test_tabs {
  play(() => {
    (line, ann) = (line_of_five(), joined("ann"))
    for quantity in [5, 2, 2, 1] { _ = order(ann, line.plain, quantity) }
    ann.send(Server.orders.cancel(1004))
    wait(24h)
    expect buttons(ann.open_tab("/orders/1001")).is_empty()
    tab = asking(ann, 1002)
    expect confirmation(tab) == ["Order 1002 2 × BASE", "Order 1003 2 × BASE", "4 units in all"]
    tab.click("Cancel them")
    expect statuses(ann) == ["Building", "Canceled", "Canceled", "Canceled"]
  })
}

test "an order that's placed while the confirmation is open is neither listed nor canceled"
    with test_tabs {
  play(() => {
    (line, ann) = (line_of_five(), joined("ann"))
    for _ in 0..2 { _ = order(ann, line.plain, 1) }
    tab = asking(ann, 1001)
    _ = order(ann, line.plain, 1)
    let_pages_catch_up()
    expect confirmation(tab) == ["Order 1001 1 × BASE", "Order 1002 1 × BASE", "2 units in all"]
    tab.click("Cancel them")
    expect statuses(ann) == ["Canceled", "Canceled", "Scheduled"]
  })
}

test "if a listed order is canceled meanwhile, even the page's own, the rest are kept"
    with test_tabs {
  gone = each(1002, 1001)
  play(() => {
    (line, ann) = (line_of_five(), joined("ann"))
    for _ in 0..3 { _ = order(ann, line.plain, 1) }
    tab = asking(ann, 1001)
    listed = confirmation(tab)
    line.planner.send(Server.orders.cancel(gone))
    let_pages_catch_up()
    expect listed.size == 4 and confirmation(tab) == listed
    tab.click("Cancel them")
    expect tab.is_visible("Order {gone} can no longer be canceled, so none were.")
    expect confirmation(tab).is_empty()
    expect statuses(ann)
      == [1001, 1002, 1003].map(it => Text(if it == gone { "Canceled" } else { "Scheduled" }))
  })
}

test "a planner cancels a seller's orders, and her open list follows" with test_tabs {
  play(() => {
    (line, ann, (pat, _)) = (line_of_five(), joined("ann"), invited("pat", :planner))
    for _ in 0..2 { _ = order(ann, line.plain, 1) }
    her_list = ann.open_tab("/orders")
    asking(pat, 1002).click("Cancel them")
    let_pages_catch_up()
    expect cancelers(ann, 2) == ["pat", "pat"]
    expect her_list.texts(css("tbody .status")) == ["Canceled", "Canceled"]
  })
}

test "if the other order goes just as the button is pressed, this one is listed alone"
    with test_tabs {
  play(() => {
    (line, ann) = (line_of_five(), joined("ann"))
    for _ in 0..2 { _ = order(ann, line.plain, 1) }
    tab = ann.open_tab("/orders/1001")
    tab.set_network(:offline)
    tab.click(cancel_all)
    ann.send(Server.orders.cancel(1002))
    tab.set_network(:ok)
    let_pages_catch_up()
    expect confirmation(tab) == ["Order 1001 1 × BASE", "1 unit in all"]
    tab.click("Cancel them")
    expect tab.is_visible("Order 1001 has been canceled.")
  })
}

test "a lost reply isn't taken for a refusal" with test_tabs {
  play(() => {
    (line, ann) = (line_of_five(), joined("ann"))
    for _ in 0..3 { _ = order(ann, line.plain, 1) }
    tab = asking(ann, 1001)
    tab.set_network(:lost_reply(1))
    tab.click("Cancel them")
    expect scenarios.becomes_true(30s, () => {
      tab.is_visible("Orders 1001, 1002 and 1003 have been canceled.")
    })
  })
}
