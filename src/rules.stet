// The rules that run after every change. If one is broken, nothing is saved. A rule that's followed
// by `proved require` is also proved for every mutation, including any that's added later.
part of state

pub State is saved_state.Stored {
  keeps_members = true
  keeps_jobs = true
  staff_role = Role.planner.rank()  // The lowest rank for an export that takes `Staff`.

  fn rules(before: State, after: State, edit tx: saved_state.Tx) {
    State { names, orders, customers, .. } = after
    is_planner = tx.role >= Role.planner.rank()
    today = days.today(before, tx.now)

    only_own_name = names.all_changes(before.names, (member_id, _, _) => member_id == tx.user_id)
    kept_names =
      tx.keeps_rule("only a planner can set someone else's name", only_own_name or is_planner)
    proved require kept_names

    is_same_line = has_same_line(before, after)
    kept_line = tx.keeps_rule("only a planner can change the line", is_same_line or is_planner)
    proved require kept_line

    keeps_past = is_same_line or has_same_past(before, after, tx.now)
    kept_past = tx.keeps_rule("a day that has begun keeps its positions and its limits", keeps_past)
    proved require kept_past

    keeps_features = after.models.all_changes(before.models, (id, old_model, new_model) => {
      (some(was), some(model)) = (old_model, new_model) else return true
      model.feature_ids == was.feature_ids or not before.has_begun_building(id, today)
    })

    kept_features =
      tx.keeps_rule("a unit keeps its features once its day has begun", keeps_features)
    proved require kept_features

    in_own_name = orders.all_new_values(before.orders, it => it.seller_id, id => id == tx.user_id)
    kept_own_name = tx.keeps_rule("nobody orders in someone else's name", in_own_name)
    proved require kept_own_name

    keeps_terms = orders.all_changes(before.orders, (_, old_order, new_order) => {
      was = old_order else return true
      now = new_order else return false
      was.cancellation is none
        and now.promised == was.promised
        and now.slots.size == was.slots.size
        and (now == Order { ..was, cancellation: now.cancellation }
          or now == Order { ..was, slots: now.slots, moves: now.moves })
    })

    kept_promises =
      tx.keeps_rule("an order is never changed, except to cancel it or move it", keeps_terms)
    proved require kept_promises

    moves_fairly = orders.all_changes(before.orders, (_, old_order, new_order) => {
      (some(was), some(now)) = (old_order, new_order) else return true
      (now.slots == was.slots and now.moves == was.moves)
        or is_fair_move(before, after, was, now, tx.now)
    })

    kept_moves =
      tx.keeps_rule("only a movable order moves, for a new order that it names", moves_fairly)
    proved require kept_moves

    only_own_orders = orders.all_changes(before.orders, (_, old_order, new_order) => {
      was = old_order else return true
      was.seller_id == tx.user_id or new_order?.cancellation == was.cancellation
    })

    kept_own_orders =
      tx.keeps_rule("sales staff cancel only their own orders", only_own_orders or is_planner)
    proved require kept_own_orders

    none_has_started = orders.all_changes(before.orders, (_, _, new_order) => {
      new_order is some(order) and not order.has_started(today)
    })

    kept_in_time =
      tx.keeps_rule("no order is placed or canceled for a day that has begun", none_has_started)
    proved require kept_in_time

    stays_private = customers.all_changes(before.customers, (number, old_row, new_row) => {
      old_row is none and new_row?.owner == orders.get(number)?.seller_id
    })

    kept_private =
      tx.keeps_rule("a customer belongs to the order's seller, and never changes", stays_private)
    proved require kept_private

    // This reads the whole plan, so a change that can't affect it, such as a sign-in, skips it.
    is_same_plan = is_same_line and orders.all_changes(before.orders, (_, _, _) => false)
    can_be_built = is_same_plan or conflicts.find(after, today) is none
    tx.guard_rule("every unit has a position, and every run is within its limits", can_be_built)

    // Every mutation keeps that true of all days, past ones too, so none is left for the check
    // above to stop. This isn't a `keeps_rule`, since it rests on the line's having been sound
    // before.
    if not tx.skips_proof {
      proof line.untouched_is_sound(before, after)
      proved require if line.is_sound(before) { line.is_sound(after) and can_be_built }
    }
  }

  // These are true of all the rows, and a release tests them on the rows that it starts with.
  fn invariants(before: State, after: State, edit checks: saved_state.Checks) {
    State { features, models, orders, .. } = after

    features_exist = models.all_new_values(
      before.models,
      model => model.feature_ids,
      ids => ids.all(id => features.has(id)),
    )
    none_is_lost = features.all_changes(before.features, (id, _, feature) => {
      feature is not none or not models.all().values().any(model => model.feature_ids.has(id))
    })

    checks.guard_rule("a model's features exist", features_exist and none_is_lost)

    model_exists = orders.all_new_values(before.orders, it => it.model_id, id => models.has(id))
    none_is_removed = models.all_changes(before.models, (_, _, model) => model is not none)
    checks.guard_rule("an order's model exists", model_exists and none_is_removed)
  }
}

// This doesn't ask `Order.is_movable`, or a mistake there would change the rule along with the
// code.
fn is_fair_move(before: State, after: State, was: Order, moved: Order, at: Moment) -> Bool {
  for_number = moved.moves.last()?.for_number else return false
  rush = after.orders.get(for_number) else return false
  not before.orders.has(for_number)
    and was.can_wait
    and not was.has_started(days.today(before, at))
    and was.promised > rush.ship_by
    and moved.moves
      == was.moves + [Move { at, for_number, from: was.last_day(), to: moved.last_day() }]
}

fn has_same_line(before: State, after: State) -> Bool {
  // A new table won't compile until it's listed here.
  State { features, models, time_zone, paces, closures, names: _, orders: _, customers: _ } = after

  features.all_changes(before.features, (_, _, _) => false)
    and models.all_changes(before.models, (_, _, _) => false)
    and closures.all_changes(before.closures, (_, _, _) => false)
    and time_zone == before.time_zone
    and paces == before.paces
}

fn has_same_past(before: State, after: State, now: Moment) -> Bool {
  today = days.today(before, now)
  has_same_limits = after.features.all_changes(before.features, (_, old_feature, new_feature) => {
    (some(was), some(feature)) = (old_feature, new_feature) else return true
    feature.limits.through(today) == was.limits.through(today)
  })

  has_same_limits
    and after.paces.through(today) == before.paces.through(today)
    and after.closures.all_changes(before.closures, (date, _, _) => date > today)
    and (days.today(after, now) >= today or before.orders.size() == 0)
}
