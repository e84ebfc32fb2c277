// Which orders have to move for a rush order. Like sequence.stet, this sees only a row of
// positions, and a feature is given by the index of its lane.
import ../share/limits { max_span }
import ./sequence
import ./sequence { Lane }

// There's a lane for each of the line's features.
pub data Row { is_open: List<Bool>, lanes: List<Lane> }

// An order that may be lifted off the row.
pub data Movable { features: List<Size>, positions: List<Size> }

// An order that doesn't fit the open positions before `end`.
pub data Rush { features: List<Size>, quantity: Size, end: Size }

// Lifts `movable` orders in turn until `rush` fits, and puts them back in the reverse order.
// Returns the indexes of those that can't go back, in that order, or none if `rush` never fits.
pub fn displaced(row: Row, movable: [Movable], rush: Rush) -> List<Size>? {
  var trial = copy row
  count = try trial.lift_fewest(movable, rush)
  placed = trial.earliest(rush)
  trial.mark(rush.features, placed, is_taken: true)

  var left_over = List<Size>()
  for index, order in reverse movable[..count] {
    if trial.can_put_back(order, placed) {
      trial.mark(order.features, order.positions, is_taken: true)
    } else {
      left_over.push(index)
    }
  }

  left_over
}

// Lifting one more order never takes room away, so this can halve its way to the answer. A full
// line has tens of thousands of orders, which is too many to try in turn.
fn Row.lift_fewest(edit self, movable: [Movable], rush: Rush) -> Size? {
  @mark_all(movable, is_taken: false)
  if not @fits(rush) { return none }

  // The first `enough` are off the row, and fewer than `low` wouldn't do.
  var low = 0, enough = movable.size
  while low < enough {
    middle = (low + enough) / 2
    @mark_all(movable[middle..enough], is_taken: true)
    if @fits(rush) {
      enough = middle
    } else {
      @mark_all(movable[middle..enough], is_taken: false)
      low = middle + 1
    }
  }

  enough
}

fn Row.mark_all(edit self, orders: [Movable], is_taken: Bool) {
  for order in orders { @mark(order.features, order.positions, is_taken) }
}

fn Row.mark(edit self, features: [Size], positions: [Size], is_taken: Bool) {
  for at in positions {
    @is_open[at] = not is_taken
    for feature in features { @lanes[feature].cells[at].is_fitted = is_taken }
  }
}

fn Row.earliest(self, rush: Rush) -> List<Size> {
  in_time = List.filled_by(@is_open.size, at => at < rush.end and @is_open[at])
  sequence.place(in_time, rush.features.map(feature => copy @lanes[feature]), rush.quantity)
}

fn Row.fits(self, rush: Rush) -> Bool { @earliest(rush).size == rush.quantity }

// `placed` has the rush order's positions. A run that has none of them has no more units than it
// had before, so only the positions near them need a look.
fn Row.can_put_back(self, order: Movable, placed: [Size]) -> Bool {
  for done, at in order.positions {
    if placed.all(other => (other - at).abs() >= max_span) { continue }
    has_room = order.features.all(feature => @lanes[feature].has_room(order.positions[..done], at))
    if not (@is_open[at] and has_room) { return false }
  }

  true
}
