// What keeps an order from being finished in time.
import ./sequence
import ./sequence { Lane }

// A feature is given by the index of its lane.
pub type Obstacle =
  | full                  // There are too few open positions, whatever the features.
  | alone(List<Size>)     // Any one of these would be enough to make it late.
  | together(List<Size>)  // No one feature would, but these do between them.

// `is_open` has only the positions that would be in time. This is for an order that doesn't fit
// them.
pub fn find(is_open: [Bool], lanes: [Lane], quantity: Size) -> Obstacle {
  if not fits_with([], is_open, lanes, quantity) { return :full }

  all_lanes = List.filled_by(lanes.size, index => Size(index))
  culprits = all_lanes.filter(index => not fits_with([index], is_open, lanes, quantity))
  if not culprits.is_empty() { return :alone(culprits) }

  // A feature is let off if the others are still too much without it.
  var blamed = copy all_lanes
  for suspect in all_lanes {
    others = blamed.filter(index => index != suspect)
    if not fits_with(others, is_open, lanes, quantity) { blamed = others }
  }

  :together(blamed)
}

fn fits_with(chosen: [Size], is_open: [Bool], lanes: [Lane], quantity: Size) -> Bool {
  sequence.place(is_open, chosen.map(index => copy lanes[index]), quantity).size == quantity
}
