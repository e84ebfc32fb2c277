// The four steps of making room (NOTES.md), tried on a row of positions without saving anything.
// As in sequence.stet, a position is an index into the row, and a feature is that of its lane.
import time { Date }
import ../share/limits { max_span }
import ./sequence { Lane }

// There's a lane for each of the line's features.
pub data Row { is_open: List<Bool>, lanes: List<Lane> }

// An order that may be lifted off the row. Its promise keeps it before `end`.
pub data Movable {
  number: Int,
  promised: Date,
  features: List<Size>,
  positions: List<Size>,
  end: Size,
}

// The new order, which needs positions before `end`.
pub data Rush { features: List<Size>, quantity: Size, end: Size }

// Steps 1 to 3. Returns the indexes of the `movable` orders that are left for step 4, in the order
// that it takes them, or none if `rush` never fits.
pub fn displaced(take row: Row, movable: [Movable], rush: Rush) -> List<Size>? {
  var trials = Trials(row, movable)
  fit = try trials.lift_until_it_fits(rush, most: movable.size)
  trials.booked.put_back_around(rush, fit.placed, movable[..fit.lifted])
}

// Tries one rush order after another on the same row. `movable` is in the order of step 1.
pub type Trials {
  movable: [Movable],
  booked: Row,  // The row as it's booked. A trial undoes what it does to this.

  // The row without the first `lifted` of `movable`. A trial leaves these as they are, since the
  // next one needs much the same.
  cleared: Row,
  lifted: Size = 0,

  pub readonly checks: Int = 0,  // how often a position has been checked against a limit
}

pub fn Trials.new(take row: Row, movable: [Movable]) -> Trials {
  Trials { movable, cleared: copy row, booked: row }
}

// Whether all four steps work, with no more than `most` of the orders lifted.
pub fn Trials.has_room(edit self, rush: Rush, most: Size) -> Bool {
  fit = @lift_until_it_fits(rush, most) else return false
  left_over = @booked.put_back_around(rush, fit.placed, @movable[..fit.lifted])
  moving = left_over.map(index => copy @movable[index])
  can_move = @can_move_elsewhere(moving)

  @booked.mark(rush.features, fit.placed, is_taken: false)
  @booked.mark_all(moving, is_taken: true)
  can_move
}

// ## Steps 1 and 2: orders are lifted until the rush order fits, and it takes its positions

// With the first `lifted` orders off the row, the earliest positions that work are `placed`.
data Fit { lifted: Size, placed: List<Size> }

// A line can have too many orders to lift in turn. But putting an order back never makes room, so
// this can begin with any number that's enough, and search down from there for the fewest.
fn Trials.lift_until_it_fits(edit self, rush: Rush, most: Size) -> Fit? {
  // The last trial's number is likely to be close, so that's tried first.
  var first_fit = @fit_with(min(@lifted, most), rush, from: 0)
  if first_fit is none and @lifted < most { first_fit = @fit_with(most, rush, from: 0) }
  var best = try first_fit

  // The answer is from `at_least` to `best.lifted`. Each try puts back `stride` more orders, which
  // doubles while the rush order still fits, so a close answer takes few tries and a far one not
  // many more. No try goes past halfway, so it ends as a binary search.
  var at_least = 0, stride = 1
  while at_least < best.lifted {
    count = max(best.lifted - stride, (at_least + best.lifted) / 2)

    // With more orders in its way, the rush order can't begin any sooner.
    if @fit_with(count, rush, from: best.placed[0]) is some(fit) {
      (best, stride) = (fit, stride * 2)
    } else {
      at_least = count + 1
    }
  }

  @set_lifted(best.lifted)
  best
}

fn Trials.fit_with(edit self, lifted: Size, rush: Rush, from: Size) -> Fit? {
  @set_lifted(lifted)
  placed = try @cleared.earliest(rush.features, rush.quantity, from, rush.end, edit @checks)
  Fit { lifted, placed }
}

fn Trials.set_lifted(edit self, count: Size) {
  @cleared.mark_all(@movable[min(count, @lifted)..max(count, @lifted)], is_taken: count < @lifted)
  @lifted = count
}

// ## Step 3: in the reverse order, each lifted order goes back if it can

// This row still has the `lifted` orders on it. Afterward it has `rush` in `placed`, and lacks the
// orders that can't go back, whose indexes are returned.
fn Row.put_back_around(edit self, rush: Rush, placed: [Size], lifted: [Movable]) -> List<Size> {
  // An order that shares no run with the rush order would only go straight back, so it stays on.
  var is_near = List.filled(@is_open.size, false)
  for at in placed {
    is_near[max(0, at + 1 - max_span)..min(at + max_span, is_near.size)].fill(true)
  }

  var near = List<Size>()
  for index, order in reverse lifted {
    if order.positions.any(at => is_near[at]) { near.push(index) }
  }

  for index in near {
    @mark(lifted[index].features, lifted[index].positions, is_taken: false)
  }

  @mark(rush.features, placed, is_taken: true)

  var left_over = List<Size>()
  for index in near {
    order = lifted[index]
    if @can_put_back(order, is_near) {
      @mark(order.features, order.positions, is_taken: true)
    } else {
      left_over.push(index)
    }
  }

  left_over
}

// A run that has none of the rush order's positions has no more units than it had before, so only
// the positions near them need a look.
fn Row.can_put_back(self, order: Movable, is_near: [Bool]) -> Bool {
  for done, at in order.positions {
    if not is_near[at] { continue }
    has_room = order.features.all(feature => @lanes[feature].has_room(order.positions[..done], at))
    if not (@is_open[at] and has_room) { return false }
  }

  true
}

// ## Step 4: the rest take the earliest open positions that work

// This has to agree with `move_elsewhere` in moves.stet, which takes the same step on the saved
// orders. If this were stricter, a date or a quantity that would be accepted wouldn't be offered.
// offers.tests compares the two.
fn Trials.can_move_elsewhere(edit self, moving: [Movable]) -> Bool {
  var moved = List<Movable>()
  for order in moving {
    quantity = order.positions.size
    positions = @booked.earliest(order.features, quantity, 0, order.end, edit @checks) else break
    @booked.mark(order.features, positions, is_taken: true)
    moved.push(Movable { ..order, positions })
  }

  @booked.mark_all(moved, is_taken: false)
  moved.size == moving.size
}

// ## The row

fn Row.mark_all(edit self, orders: [Movable], is_taken: Bool) {
  for order in orders { @mark(order.features, order.positions, is_taken) }
}

fn Row.mark(edit self, features: [Size], positions: [Size], is_taken: Bool) {
  for at in positions {
    @is_open[at] = not is_taken
    for feature in features { @lanes[feature].cells[at].is_fitted = is_taken }
  }
}

// The positions that `sequence.place` would give, or none if they're too few. That needs its own
// copy of the order's lanes, which takes longer than all the rest of a trial.
fn Row.earliest(
  self,
  features: [Size],
  quantity: Size,
  from: Size,
  end: Size,
  edit checks: Int,
) -> List<Size>? {
  var placed = List<Size>(), to_ask: List<Size> = features, next = from
  while placed.size < quantity {
    at = next + try @is_open[next..end].find(true)
    blocking = to_ask.find_where(feature => not @lanes[feature].has_room(placed, at))
    checks += 1 + (blocking else to_ask.size)

    // A feature that blocks one position often blocks thousands, so it's asked first next time.
    if blocking is some(turn) { to_ask[..turn + 1].rotate_right(1) } else { placed.push(at) }
    next = at + 1
  }

  placed
}
