// What happens when a planner changes a line that already has orders.
import tasks
import server/scenarios
import ./account { joined, signed_in }
import ./calendar
import ./helpers {
  add_model, build_daily, change_limit, edit_model, move_plant, ordering, places_of, small_line,
}
import ./main { march, play }
import ./orders

with scenarios

test "a limit can be tightened only from a day whose runs all fit it" {
  play(() => {
    line = small_line()
    _ = line.planner.send(ordering(line.icy, 4, 9))
    expect change_limit(line.planner, line.ice_maker, 1, 5, march(2)) fails e
      and e.message
        == "Ice maker would be over 1 in any 5, with 2 promised units from position 1 on Tue, Mar 2 to position 5 on Tue, Mar 2. Nothing is booked after Tue, Mar 2, so any later start will work."

    change_limit(line.planner, line.ice_maker, 1, 5, march(3))
    _ = line.planner.send(ordering(line.icy, 2, 9))
    expect places_of(line.planner, 1002) == [(3, 3), (3, 8)]
  })
}

test "a model can't gain a feature that its promised units have no room for" {
  play(() => {
    line = small_line()
    _ = line.planner.send(ordering(line.plain, 3, 9))
    expect edit_model(line.planner, line.plain, it => it.feature_ids = [
      copy line.ice_maker,
    ]) fails e
      and e.message.starts_with("Ice maker would be over 2 in any 5, with 3 promised units")

    line.planner.send(Server.orders.cancel(1001))
    _ = line.planner.send(ordering(line.plain, 2, 9))
    edit_model(line.planner, line.plain, it => it.feature_ids = [copy line.ice_maker])
    expect places_of(line.planner, line.planner.send(ordering(line.icy, 1, 9)).number) == [(2, 6)]
  })
}

test "a model can't gain or lose a feature once the day of one of its units has begun" {
  play(() => {
    line = small_line()
    _ = (line.planner.send(ordering(line.plain, 8, 9)), line.planner.send(ordering(line.icy, 1, 9)))

    // ICE's unit is built on Wednesday. By Monday, no run through either day reaches today.
    scenarios.wait(each(48h, 168h))
    planner = signed_in("admin")
    expect edit_model(planner, line.plain, it => it.feature_ids = [copy line.ice_maker]) fails e
      and e.message
        == "Building of BASE has begun, so its features can't change. Add a new model, and retire this one."
    expect edit_model(planner, line.icy, it => it.feature_ids = []) fails e
      and e.message.starts_with("Building of ICE has begun")

    edit_model(planner, line.icy, it => { (it.code, it.is_retired) = ("ICE-1", true) })
    _ = add_model(planner, "ICE", [])
  })
}

test "a model's features can change if its only order for a past day was canceled" {
  play(() => {
    line = small_line()
    _ = line.planner.send(ordering(line.plain, 8, 9))
    line.planner.send(Server.orders.cancel(1001))
    scenarios.wait(48h)
    expect edit_model(line.planner, line.plain, it => it.feature_ids = [
      copy line.ice_maker,
    ]) succeeds
  })
}

test "a promised position can't be closed or cut" {
  play(() => {
    line = small_line()
    _ = line.planner.send(ordering(line.icy, 4, 9))
    expect line.planner.send(Server.calendar.close(march(2), none, "Snow")) fails e
      and e.message == "Order 1001 has been promised position 1 on Tue, Mar 2."
    expect build_daily(line.planner, 6, march(2)) fails e
      and e.message.starts_with("Order 1001 has been promised position 7 on Tue, Mar 2.")
    build_daily(line.planner, 7, march(2))
  })
}

test "empty positions can't be taken away if that would crowd a station" {
  play(() => {
    (line, ann) = (small_line(), joined("ann"))
    for model in [line.plain, line.plain, line.plain, line.icy] {
      _ = ann.send(ordering(model, 2, 9))
    }

    _ = (ann.send(ordering(line.plain, 8, 9)), ann.send(ordering(line.icy, 1, 9)))
    ann.send(Server.orders.cancel(1005))

    // Tuesday ends with two ice makers, Wednesday is empty, and Thursday begins with one.
    expect line.planner.send(Server.calendar.close(march(3), none, "Snow")) fails e
      and e.message
        == "Ice maker would be over 2 in any 5, with 3 promised units from position 5 on Tue, Mar 2 to position 1 on Thu, Mar 4."
  })
}

test "a closed day can't be reopened if its own limit would then be broken" {
  play(() => {
    line = small_line()
    line.planner.send(Server.calendar.close(march(2), none, "Snow"))
    change_limit(line.planner, line.ice_maker, 1, 5, march(2))
    change_limit(line.planner, line.ice_maker, 2, 5, march(3))
    expect places_of(line.planner, line.planner.send(ordering(line.icy, 2, 9)).number)
      == [(3, 1), (3, 2)]

    expect line.planner.send(Server.calendar.reopen(march(2))) fails e
      and e.message
        == "Ice maker would be over 1 in any 5, with 2 promised units from position 6 on Tue, Mar 2 to position 2 on Wed, Mar 3."

    change_limit(line.planner, line.ice_maker, 2, 5, march(2))
    line.planner.send(Server.calendar.reopen(march(2)))
  })
}

test "a day that has begun isn't reopened by moving the plant west" {
  play(() => {
    line = small_line()
    _ = line.planner.send(ordering(line.plain, 1, 9))
    expect move_plant(line.planner, "Pacific/Honolulu") fails e
      and e.message.starts_with("It's still yesterday there")
    move_plant(line.planner, "America/Chicago")
  })
}

test "of an order and a closure that race for one day, exactly one wins" {
  play(() => {
    (line, ann) = (small_line(), joined("ann"))
    simulate(only: [], () => {
      statuses = tasks.map_index(2, i => {
        if i == 0 { return ann.post_call(ordering(line.icy, 1, 2)).status() }
        line.planner.post_call(Server.calendar.close(march(2), none, "Snow")).status()
      })

      expect statuses.count(status => status == 400) == 1
      expect statuses.count(status => status < 300) == 1
    })
  })
}

// Whichever comes second would put two ice makers in a run that allows one.
test "of an order and a reopening that race, exactly one wins" {
  play(() => {
    (line, ann) = (small_line(), joined("ann"))
    build_daily(line.planner, 2, march(2))
    line.planner.send(Server.calendar.close(march(2), none, "Snow"))
    change_limit(line.planner, line.ice_maker, 1, 5, march(2))
    change_limit(line.planner, line.ice_maker, 2, 5, march(3))
    simulate(only: [], () => {
      statuses = tasks.map_index(2, i => {
        if i == 0 { return ann.post_call(ordering(line.icy, 2, 3)).status() }
        line.planner.post_call(Server.calendar.reopen(march(2))).status()
      })

      expect statuses.count(status => status == 400) == 1
      expect statuses.count(status => status < 300) == 1
      if statuses[0] < 300 { expect places_of(ann, 1001) == [(3, 1), (3, 2)] }
    })
  })
}

test "a later start is worked out from where the units are, and not from a promise that can wait" {
  play(() => {
    line = small_line()
    _ = line.planner.send(ordering(line.plain, 8, 31, can_wait: true))
    expect build_daily(line.planner, 7, march(2)) fails e
      and e.message.ends_with("Nothing is booked after Tue, Mar 2, so any later start will work.")
  })
}
