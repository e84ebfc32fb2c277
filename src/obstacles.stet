// What keeps an order from being finished in time.
import ./sequence
import ./sequence { Lane }

// A feature is given by the index of its lane.
pub type Obstacle =
  | full                  // There are too few open positions, whatever the features.
  | alone(List<Size>)     // Any one of these would be enough to make it late.
  | together(List<Size>)  // No one feature would, but these do between them.

// Whether the order could be placed in any way at all, if it had only the features in `chosen`.
pub spec fn can_fit(chosen: [Size], is_open: [Bool], lanes: [Lane], quantity: Size) -> Bool {
  opaque
  any positions: List<Size> { is_placement(positions, chosen, is_open, lanes, quantity) }
}

pub spec fn is_placement(
  positions: [Size],
  chosen: [Size],
  is_open: [Bool],
  lanes: [Lane],
  quantity: Size,
) -> Bool {
  positions.size == quantity
    and every at in positions { at < is_open.size and is_open[at] }
    and every i in 1..positions.size { positions[i - 1] < positions[i] }
    and every index in chosen { index < lanes.size and lanes[index].allows(positions) }
}

pub spec fn without(chosen: [Size], spared: Size) -> [Size] {
  chosen.filter(index => index != spared)
}

// `is_open` has only the positions that would be in time. This is for an order that doesn't fit
// them.
pub fn find(is_open: [Bool], lanes: [Lane], quantity: Size) -> Obstacle {
  require every lane in lanes { lane.cells.size == is_open.size }
  claim (result is :full) == not can_fit([], is_open, lanes, quantity)
  claim if result is :alone(named) {
    not named.is_empty() and every index: Size {
      named.has(index) == (index < lanes.size and not can_fit([index], is_open, lanes, quantity))
    }
  }

  // Each feature that's named is needed to explain the refusal, and between them they do explain
  // it.
  claim if result is :together(named) {
    every index in 0..lanes.size { can_fit([index], is_open, lanes, quantity) }
      and every spared in named { can_fit(without(named, spared), is_open, lanes, quantity) }
  }

  claim if result is :together(named)
      and not can_fit(List.filled_by(lanes.size, index => Size(index)), is_open, lanes, quantity) {
    not can_fit(named, is_open, lanes, quantity)
  }

  if not fits_with([], is_open, lanes, quantity) { return :full }

  all_lanes = List.filled_by(lanes.size, index => Size(index))
  culprits = all_lanes.filter(index => not fits_with([index], is_open, lanes, quantity))
  prove every index: Size { all_lanes.has(index) == (index < lanes.size) } by {
    prove if index < lanes.size { all_lanes[index] == index }
  }

  prove every index in culprits {
    index < lanes.size and not can_fit([index], is_open, lanes, quantity)
  }

  prove every index in all_lanes {
    culprits.has(index) or can_fit([index], is_open, lanes, quantity)
  }

  if not culprits.is_empty() { return :alone(culprits) }

  // A feature is let off if the others are still too much without it.
  var blamed = copy all_lanes
  for suspect in 0..lanes.size {
    invariant every index in blamed { index < lanes.size }
    invariant every spared in blamed {
      spared >= suspect or can_fit(without(blamed, spared), is_open, lanes, quantity)
    }

    others = blamed.filter(index => index != suspect)
    prove every spared in blamed {
      if can_fit(without(blamed, spared), is_open, lanes, quantity) {
        can_fit(without(others, spared), is_open, lanes, quantity)
      }
    } by {
      fewer_fit(without(others, spared), without(blamed, spared), is_open, lanes, quantity)
    }

    if not fits_with(others, is_open, lanes, quantity) { blamed = others }
  }

  :together(blamed)
}

fn fits_with(chosen: [Size], is_open: [Bool], lanes: [Lane], quantity: Size) -> Bool {
  proved require every lane in lanes { lane.cells.size == is_open.size }
  proved require every index in chosen { index < lanes.size }
  claim result == can_fit(chosen, is_open, lanes, quantity)

  some_lanes = chosen.map(index => copy lanes[index])
  placed = sequence.place(is_open, some_lanes, quantity)
  prove if placed.size == quantity { is_placement(placed, chosen, is_open, lanes, quantity) }
  prove every other: List<Size> {
    if is_placement(other, chosen, is_open, lanes, quantity) { placed.size == quantity }
  } by {
    sequence.counts_once(other)
    sequence.nothing_is_sooner(is_open, some_lanes, quantity, other, is_open.size)
  }

  placed.size == quantity
}

proof fn fewer_fit(fewer: [Size], more: [Size], is_open: [Bool], lanes: [Lane], quantity: Size) {
  require can_fit(more, is_open, lanes, quantity) and every index in fewer { more.has(index) }
  claim can_fit(fewer, is_open, lanes, quantity)

  prove every positions: List<Size> {
    if is_placement(positions, more, is_open, lanes, quantity) {
      is_placement(positions, fewer, is_open, lanes, quantity)
    }
  }
}
