import ../share/limits { Limit }
import ./sequence { lane_of, open_in, two_in_five }

// Each of `orders` is given by its positions in the picture, and they're lifted in that order.
fn displaced_in(
  picture: Str,
  orders: [List<Size>],
  rush: Rush,
  limit: Limit = two_in_five,
) -> List<Size>? {
  movable = orders.map(positions => Movable {
    features: if picture[positions[0]] == 'F' { [0] } else { [] },
    positions,
  })

  displaced(Row { is_open: open_in(picture), lanes: [lane_of(picture, limit)] }, movable, rush)
}

fn plain(quantity: Size, end: Size) -> Rush { Rush { features: [], quantity, end } }
fn fitted(quantity: Size, end: Size) -> Rush { Rush { features: [0], quantity, end } }

test "orders are lifted only until the rush order fits, and those that didn't help go back" {
  expect displaced_in("uuuuu", [[4], [2], [1], [0]], plain(1, 3)) == some([1])
  expect displaced_in("uuuuu", [[4], [2], [1], [0]], plain(3, 3)) == some([3, 2, 1])
}

test "there's no answer if lifting every order isn't enough" {
  expect displaced_in("uuuuu", [[4], [2]], plain(2, 3)) is none
  expect displaced_in("FFuuu", [[2, 3, 4]], fitted(1, 5)) is none
  expect displaced_in("uu...", [], plain(1, 2)) is none
}

test "an order whose positions are still open can't go back if it would break a limit" {
  expect displaced_in(".FF..", [[1, 2]], fitted(1, 1)) == some([0])
}

test "of two lifted orders that can't both go back, the one that was lifted last does" {
  expect displaced_in("uFF..", [[1], [2], [0]], fitted(1, 1)) == some([2, 0])
}

test "a rush order reaches to the far end of the longest run, and no further" {
  longest = Limit { most: 1, span: 20 }
  expect displaced_in("{"u".repeat(19)}F", [[19], [0]], fitted(1, 1), longest) == some([1, 0])
  expect displaced_in("{"u".repeat(20)}F", [[20], [0]], fitted(1, 1), longest) == some([1])
}
