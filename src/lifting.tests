import ../share/limits { Limit }
import ./main { march }
import ./sequence { lane_of, open_in, two_in_five }

// Only moves.stet reads an order's number and its promise.
fn movable_at(positions: [Size], is_fitted: Bool, end: Size) -> Movable {
  features: List<Size> = if is_fitted { [0] } else { [] }
  Movable { number: 1001, promised: march(31), features, positions, end }
}

// Each of `orders` is given by its positions in the picture, and they're lifted in that order.
fn displaced_in(
  picture: Str,
  orders: [List<Size>],
  rush: Rush,
  limit: Limit = two_in_five,
) -> List<Size>? {
  movable =
    orders.map(positions => movable_at(positions, picture[positions[0]] == 'F', picture.size))

  displaced(Row { is_open: open_in(picture), lanes: [lane_of(picture, limit)] }, movable, rush)
}

fn plain(quantity: Size, end: Size) -> Rush { Rush { features: [], quantity, end } }
fn fitted(quantity: Size, end: Size) -> Rush { Rush { features: [0], quantity, end } }

test "orders are lifted only until the rush order fits, and those that didn't help go back" {
  expect displaced_in("uuuuu", [[4], [2], [1], [0]], plain(1, 3)) == some([1])
  expect displaced_in("uuuuu", [[4], [2], [1], [0]], plain(3, 3)) == some([3, 2, 1])
}

test "there's no answer if lifting every order isn't enough" {
  expect displaced_in("uuuuu", [[4], [2]], plain(2, 3)) is none
  expect displaced_in("FFuuu", [[2, 3, 4]], fitted(1, 5)) is none
  expect displaced_in("uu...", [], plain(1, 2)) is none
}

test "an order whose positions are still open can't go back if it would break a limit" {
  expect displaced_in(".FF..", [[1, 2]], fitted(1, 1)) == some([0])
}

test "of two lifted orders that can't both go back, the one that was lifted last does" {
  expect displaced_in("uFF..", [[1], [2], [0]], fitted(1, 1)) == some([2, 0])
}

test "a rush order reaches to the far end of the longest run, and no further" {
  longest = Limit { most: 1, span: 20 }
  expect displaced_in("{"u".repeat(19)}F", [[19], [0]], fitted(1, 1), longest) == some([1, 0])
  expect displaced_in("{"u".repeat(20)}F", [[20], [0]], fitted(1, 1), longest) == some([1])
}

// A position is open, or has a unit that's firm or belongs to one of six orders.
type Holder = Int where 0 <= it <= 7
type Few = Int where 1 <= it <= 4

// The odd orders have the feature. A unit is left out if it would break the limit.
fn row_of(holders: [Holder], limit: Limit) -> (Row, List<Movable>) {
  picture = ".".repeat(holders.size)
  var row = Row { is_open: open_in(picture), lanes: [lane_of(picture, limit)] }
  var orders = List.filled_by(7, index => movable_at([], index % 2 == 1, holders.size))

  for at, holder in holders {
    if holder == orders.size or (holder % 2 == 1 and not row.lanes[0].has_room([], at)) { continue }
    row.mark(orders[holder].features, [at], is_taken: true)
    orders[holder].positions.push(at)
  }

  (row, orders[..6].filter(order => not order.positions.is_empty()))
}

test "a trial's answer doesn't depend on those before it" (
  holders: [Holder; 16],
  rushes: List<(Bool, Few, Few, Holder)>,
) {
  (row, movable) = row_of(holders, two_in_five)
  var trials = Trials(row, movable)
  for (is_fitted, quantity, quarters, allowed) in rushes {
    rush = if is_fitted { fitted(quantity, quarters * 4) } else { plain(quantity, quarters * 4) }
    most = min(allowed, movable.size)
    var fresh = Trials(row, movable)
    expect trials.has_room(rush, most) == fresh.has_room(rush, most)
    expect trials.booked == row
  }
}
