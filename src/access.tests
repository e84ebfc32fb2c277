import calls { Edit, Seen }
import server/access_test
import server/scenarios { anonymous }
import server/two_worlds
import ../share/limits { Limit }
import ../share/timeline { Timeline }
import ./account { joined, signed_in }
import ./calendar
import ./customer_orders
import ./example
import ./features
import ./helpers { add_feature, add_model, change_limit, ordering, small_line }
import ./main { march, play }
import ./models { Details }
import ./order_book
import ./order_form
import ./orders
import ./people { invited }
import ./quotes { Request }

// This fails if a user can see or change what's another's, or use what's only for staff. It finds
// each export by itself. What everyone is meant to see is listed here.
test "each route keeps users apart" with scenarios {
  set_time_limit(5m)
  access_test.run(play, set_up_users, [
    :shared("/_calls/account/join"),
    :shared("/_calls/reset/*"),
    :shared("/_calls/order_form/*"),
    :shared("/_calls/schedule/*"),
    :shared_input("POST /_calls/orders/place", "model_id"),
  ])
}

// The test above lets a `:shared` route send anything. This one plays a scene twice, changing only
// a secret, and fails if any route then sends an outsider something different.
test "only a planner can tell what a member's email address is" with scenarios {
  set_time_limit(5m)
  two_worlds.run(play, worlds => {
    (line, (bo, _)) = (small_line(), invited("bo"))
    admin = line.planner
    _ = worlds.secretly_either(
      owner: admin,
      outsiders: [copy bo, anonymous()],
      () => admin.post_call(Server.people.invite("Ann", "ann@example.com", :sales)),
      () => admin.post_call(Server.people.invite("Ann", "amy@example.com", :sales)),
    )

    // The test can't make up arguments for these.
    (limit, details) = (Limit { most: 2, span: 5 }, Details { code: "BASE", name: "Model BASE" })
    request = Request { model_id: line.icy, quantity: 2, ship_by: march(9) }
    for outsider in [bo, anonymous()] {
      _ = outsider.post_call(Server.order_form.quote(request))
      _ = outsider.post_call(
        Server.calendar.set_time_zone(Edit.of(some("UTC"), some("Asia/Tokyo")))
      )
      _ = outsider.post_call(Server.example.load())
      _ = outsider.post_call(Server.features.add("Screen", limit))
      _ = outsider.post_call(
        Server.features.set_limit(
          line.ice_maker,
          Seen.of(Timeline { first: limit }),
          limit,
          march(8),
        )
      )
      _ = outsider.post_call(Server.models.update(line.plain, Edit.of(details, details)))
    }
  })
}

test "sales staff can't tell who another's customer is" with scenarios {
  set_time_limit(5m)
  two_worlds.run(play, worlds => {
    (line, ann, bo) = (small_line(), joined("ann"), joined("bo"))
    _ = worlds.secretly_either(
      owner: ann,
      outsiders: [copy bo, anonymous()],
      () => ann.post_call(ordering(line.icy, 2, 9, customer: "Harbor Hotels", can_wait: true)),
      () => ann.post_call(ordering(line.icy, 2, 9, customer: "Summit Homes", can_wait: true)),
    )

    // The test can't make up arguments for these.
    _ = bo.send(Server.order_form.quote(Request {
      model_id: line.icy,
      quantity: 2,
      ship_by: march(9),
    }))

    _ = bo.send(ordering(line.icy, 1, 9))
    rush = Request { model_id: line.icy, quantity: 3, ship_by: march(2) }
    _ = bo.send(Server.order_form.quote(rush))
    expect bo.send(Server.orders.place(rush, "Acme")).moved == [1001]
    _ = bo.post_call(Server.order_book.get(1001))
    _ = bo.post_call(Server.orders.cancel(1001))

    // Bo guesses the customer, and looks for Ann's order beside one of his own.
    guess = bo.send(ordering(line.plain, 1, 9, customer: "Harbor Hotels")).number
    _ = bo.send(Server.customer_orders.has_more(guess))
    _ = bo.send(Server.customer_orders.list(guess))
    _ = bo.post_call(Server.customer_orders.cancel([guess, 1001]))
  })
}

// List what a lower role may use after `except`, so that a route that's added later is refused too.
const only_for_admins = """
  /_calls/people/* except /_calls/people/list /_calls/people/invite /_calls/people/withdraw
  /_calls/people/set_disabled
  """

// This is called for each of two users, on one server. If the test can't make an export work, it
// prints a line to add here, and a release waits for that.
fn set_up_users(name: Str) -> access_test.Customer {
  (user, signed_out, admin) = (joined(name), joined("old-{name}"), signed_in("admin"))
  expect signed_out.post("/_calls/sign_out", "").status() == 204
  ((clerk, _), (leaver, leaver_id)) =
    (invited("clerk-{name}", :planner), invited("left-{name}", :planner))
  feature = add_feature(admin, "Feature of {name}", 2, 5)
  change_limit(admin, feature, 3, 5, march(8))
  model = add_model(admin, name.first_bytes(3), [feature])
  _ = user.send(ordering(model, 2, 31, customer: "Customer of {name}"))
  access_test.Customer {
    people: [user],
    staff: [copy admin, copy clerk],  // They may see every user's data.
    staff_only: [
      "/_calls/people/*", "/_calls/calendar/*", "/_calls/features/*", "/_calls/models/*",
      "/_calls/example/load",
    ],
    refused: [(signed_out, "/_calls/account/my_name"), (clerk, only_for_admins)],
    leavers: [(leaver, admin.new_call(Server.people.set_disabled(leaver_id, true)))],
  }
}
