// Which orders have to move for a rush order. Like sequence.stet, this sees only a row of
// positions, and a feature is given by the index of its lane.
import ../share/limits { max_span }
import ./sequence { Lane }

// There's a lane for each of the line's features.
pub data Row { is_open: List<Bool>, lanes: List<Lane> }

// An order that may be lifted off the row. Its promise keeps it before `end`.
pub data Movable { features: List<Size>, positions: List<Size>, end: Size }

// An order that needs positions before `end`.
pub data Rush { features: List<Size>, quantity: Size, end: Size }

// Lifts `movable` orders in turn until `rush` fits, and puts them back in the reverse order.
// Returns the indexes of those that can't go back, in that order, or none if `rush` never fits.
pub fn displaced(take row: Row, movable: [Movable], rush: Rush) -> List<Size>? {
  var trials = Trials(row)
  (count, placed) = try trials.lift_for(movable, movable.size, rush)
  trials.booked.displace(movable[..count], rush.features, placed)
}

// Tries one rush order after another on the same row and the same movable orders. `cleared` is the
// row without the first `lifted` of them, and is left as it is, since the next order needs much the
// same. `checks` counts how often a position has been checked against a limit.
pub type Trials { booked: Row, cleared: Row, lifted: Size = 0, pub readonly checks: Int = 0 }

pub fn Trials.new(take row: Row) -> Trials { Trials { cleared: copy row, booked: row } }

// Whether `rush` fits with no more than `most` of the orders lifted, and those that it displaces
// then fit too.
pub fn Trials.has_room(edit self, movable: [Movable], most: Size, rush: Rush) -> Bool {
  (count, placed) = @lift_for(movable, most, rush) else return false
  moving =
    @booked.displace(movable[..count], rush.features, placed).map(index => copy movable[index])
  var moved = List<Movable>()
  for order in moving {
    positions = @booked.earliest(
      order.features,
      order.positions.size,
      from: 0,
      order.end,
      edit @checks,
    ) else break
    @booked.mark(order.features, positions, is_taken: true)
    moved.push(Movable { ..order, positions })
  }

  @booked.mark(rush.features, placed, is_taken: false)
  @booked.mark_all(moved, is_taken: false)
  @booked.mark_all(moving, is_taken: true)
  moved.size == moving.size
}

// Returns the fewest orders that have to be lifted, and the positions that `rush` then gets.
fn Trials.lift_for(edit self, movable: [Movable], most: Size, rush: Rush) -> (Size, List<Size>)? {
  @lift(movable, min(@lifted, most))
  var first_try = @place_rush(rush, from: 0)
  if first_try is none and @lifted < most {
    @lift(movable, most)
    first_try = @place_rush(rush, from: 0)
  }

  // Putting an order back never makes room, or lets `rush` begin sooner. So this can stride to the
  // answer, on a line that has too many orders to try in turn.
  var placed = try first_try, enough = @lifted, low = 0, stride = 1
  while low < enough {
    @lift(movable, max(enough - stride, (low + enough) / 2))
    if @place_rush(rush, from: placed[0]) is some(found) {
      (enough, placed, stride) = (@lifted, found, stride * 2)
    } else {
      low = @lifted + 1
    }
  }

  @lift(movable, enough)
  (enough, placed)
}

fn Trials.place_rush(edit self, rush: Rush, from: Size) -> List<Size>? {
  @cleared.earliest(rush.features, rush.quantity, from, rush.end, edit @checks)
}

fn Trials.lift(edit self, movable: [Movable], count: Size) {
  @cleared.mark_all(movable[min(count, @lifted)..max(count, @lifted)], is_taken: count < @lifted)
  @lifted = count
}

// Gives `placed` to a rush order, and takes off those of `lifted` that can't then go back.
fn Row.displace(edit self, lifted: [Movable], features: [Size], placed: [Size]) -> List<Size> {
  // An order that shares no run with the rush order would only go straight back.
  var is_near = List.filled(@is_open.size, false)
  for at in placed {
    is_near[max(0, at + 1 - max_span)..min(at + max_span, is_near.size)].fill(true)
  }

  var near = List<Size>()
  for index, order in reverse lifted {
    if order.positions.any(at => is_near[at]) { near.push(index) }
  }

  for index in near {
    @mark(lifted[index].features, lifted[index].positions, is_taken: false)
  }

  @mark(features, placed, is_taken: true)

  var left_over = List<Size>()
  for index in near {
    order = lifted[index]
    if @can_put_back(order, is_near) {
      @mark(order.features, order.positions, is_taken: true)
    } else {
      left_over.push(index)
    }
  }

  left_over
}

fn Row.mark_all(edit self, orders: [Movable], is_taken: Bool) {
  for order in orders { @mark(order.features, order.positions, is_taken) }
}

fn Row.mark(edit self, features: [Size], positions: [Size], is_taken: Bool) {
  for at in positions {
    @is_open[at] = not is_taken
    for feature in features { @lanes[feature].cells[at].is_fitted = is_taken }
  }
}

// The positions that `sequence.place` would give, or none if they're too few. That needs its own
// copy of the order's lanes, which takes longer than all the rest of a trial.
fn Row.earliest(
  self,
  features: [Size],
  quantity: Size,
  from: Size,
  end: Size,
  edit checks: Int,
) -> List<Size>? {
  var placed = List<Size>(), to_ask: List<Size> = features, next = from
  while placed.size < quantity {
    at = next + try @is_open[next..end].find(true)
    blocking = to_ask.find_where(feature => not @lanes[feature].has_room(placed, at))
    checks += 1 + (blocking else to_ask.size)

    // A feature that blocks one position often blocks thousands, so it's asked first next time.
    if blocking is some(turn) { to_ask[..turn + 1].rotate_right(1) } else { placed.push(at) }
    next = at + 1
  }

  placed
}

// A run that has none of the rush order's positions has no more units than it had before, so only
// the positions near them need a look.
fn Row.can_put_back(self, order: Movable, is_near: [Bool]) -> Bool {
  for done, at in order.positions {
    if not is_near[at] { continue }
    has_room = order.features.all(feature => @lanes[feature].has_room(order.positions[..done], at))
    if not (@is_open[at] and has_room) { return false }
  }

  true
}
