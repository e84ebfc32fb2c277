// Where units can go in a row of positions. This knows nothing of dates, orders or the store, so a
// run that crosses from one day to the next is a run like any other.
import ../share/limits { Limit, max_span }

// One position, as one feature's station sees it. `limit` is for the run that begins here.
pub data Cell { is_fitted: Bool, limit: Limit }

// The positions in order, as one feature's station sees them.
pub data Lane { cells: List<Cell> }

// The position just after the run that begins at `start`.
pub fn Lane.run_end(self, start: Size) -> Size {
  require start < @cells.size

  // The code and the claims below both rest on this and on `load`, so each has a claim of its own.
  claim start < result <= @cells.size
  claim every at in start..@cells.size { (at < result) == (at - start < @cells[start].limit.span) }

  min(start + @cells[start].limit.span, @cells.size)
}

// How many fitted units there are in the run that begins at `start`.
pub fn Lane.load(self, start: Size) -> Size {
  require start < @cells.size
  claim result
    == @cells[..@run_end(start)].count(it => it.is_fitted)
      - @cells[..start].count(it => it.is_fitted)

  @cells[start..@run_end(start)].count(cell => cell.is_fitted)
}

// How many more it can take, which is negative if it's over its limit.
fn Lane.spare(self, start: Size) -> Int {
  require start < @cells.size

  Int(@cells[start].limit.most) - @load(start)
}

// Returns the start of the first run that's over its limit. Runs that end before `from` are
// history, and are left out.
pub fn Lane.first_overload(self, from: Size) -> Size? {
  claim if result is some(start) {
    start < @cells.size and @load(start) > @cells[start].limit.most
  }

  claim (result is none) == every start in 0..@cells.size {
    @run_end(start) <= from or @load(start) <= @cells[start].limit.most
  }

  for start in 0..@cells.size {
    if @run_end(start) > from and @spare(start) < 0 { return start }
  }

  none
}

pub spec fn count_before(positions: [Size], end: Int) -> Int {
  positions.count(position => position < end)
}

// Whether one more fitted unit can go at `at`, after those in `placed`, which are all before it.
pub fn Lane.has_room(self, placed: [Size], at: Size) -> Bool {
  require at < @cells.size
  claim result == every start in 0..=at {
    at >= @run_end(start) or placed.size - count_before(placed, start) < @spare(start)
  }

  for start in max(0, at + 1 - max_span)..=at {
    if at >= @run_end(start) { continue }
    added = placed.size - placed.count(position => position < start)
    if added >= @spare(start) { return false }
  }

  true
}

// The limits of the runs that have an open position left, but no room for another fitted unit once
// those in `placed` are in. Each is given once, in the order of the row.
pub fn Lane.limits_reached(self, is_open: [Bool], placed: [Size]) -> List<Limit> {
  require is_open.size == @cells.size

  var reached = List<Limit>()
  for start, cell in @cells {
    if reached.has(cell.limit) { continue }
    end = @run_end(start)
    added = placed.count(position => start <= position < end)
    if @spare(start) <= added < is_open[start..end].count(it => it) { reached.push(cell.limit) }
  }

  reached
}

// Whether adding fitted units at `positions` keeps every run that gets one within its limit.
pub spec fn Lane.allows(self, positions: [Size]) -> Bool {
  every start in 0..@cells.size {
    added = count_before(positions, @run_end(start)) - count_before(positions, start)
    added == 0 or @load(start) + added <= @cells[start].limit.most
  }
}

// Whether a run through `at` is already full, given those of `positions` that come before `at`.
spec fn Lane.blocks(self, positions: [Size], at: Size) -> Bool {
  any start in 0..=at {
    start < @cells.size
      and at < @run_end(start)
      and @load(start) + count_before(positions, at) - count_before(positions, start)
        >= @cells[start].limit.most
  }
}

// Whether `at` is taken, is among `positions`, or is blocked by one of the features.
spec fn is_settled(is_open: [Bool], lanes: [Lane], positions: [Size], at: Size) -> Bool {
  at >= is_open.size
    or not is_open[at]
    or positions.has(at)
    or any lane in lanes { lane.blocks(positions, at) }
}

// Returns the earliest open positions for `quantity` units that have every feature in `lanes`. It
// returns fewer if the row ends first.
pub fn place(is_open: [Bool], lanes: [Lane], quantity: Size) -> List<Size> {
  require every lane in lanes { lane.cells.size == is_open.size }
  claim result.size <= quantity
  claim every position in result { position < is_open.size and is_open[position] }
  claim every i in 1..result.size { result[i - 1] < result[i] }
  claim every lane in lanes { lane.allows(result) }

  // While there are units left to place, no position that works is passed over.
  claim every at in 0..is_open.size {
    count_before(result, at) == quantity or is_settled(is_open, lanes, result, at)
  }

  // A feature that blocks one position often blocks thousands, so it's asked sooner each time.
  var to_ask = List.filled_by(lanes.size, index => Size(index))
  prove every index: Size { to_ask.has(index) == (index < lanes.size) } by {
    prove if index < lanes.size { to_ask[index] == index }
  }

  var placed = List<Size>()
  for at in 0..is_open.size {
    invariant placed.size <= quantity and every position in placed { position < at }
    invariant every earlier in 0..at { is_settled(is_open, lanes, placed, earlier) }
    invariant every index: Size { to_ask.has(index) == (index < lanes.size) }

    if placed.size == quantity { break }
    if not is_open[at] { continue }
    if to_ask.find_where(index => not lanes[index].has_room(placed, at)) is some(turn) {
      if turn > 0 { to_ask.swap(turn - 1, turn) }
    } else {
      proof stays_settled(is_open, lanes, placed, at)
      placed.push(at)
    }
  }

  placed
}

// A unit that's placed later doesn't change why an earlier position was passed over.
proof fn stays_settled(is_open: [Bool], lanes: [Lane], placed: [Size], at: Size) {
  require every earlier in 0..at { is_settled(is_open, lanes, placed, earlier) }
  claim every earlier in 0..at { is_settled(is_open, lanes, placed + [at], earlier) }

  prove every end in 0..=at {
    count_before(placed + [at], end) == count_before(placed, end)
  }
}

// ## No other placement is sooner
// Taking the earliest position each time might seem able to spoil a better plan. It can't, so an
// order that `place` can't finish by some position couldn't be finished by then in any other way.

// Whether `positions` has only open positions, none of them twice, and keeps every limit.
pub spec fn works(is_open: [Bool], lanes: [Lane], positions: [Size]) -> Bool {
  every at in 0..is_open.size {
    count_before(positions, at + 1) - count_before(positions, at) <= Int(is_open[at])
  } and every lane in lanes { lane.allows(positions) }
}

pub proof fn nothing_is_sooner(
  is_open: [Bool],
  lanes: [Lane],
  quantity: Size,
  other: [Size],
  end: Size,
) {
  require is_open.size <= Size.max_items() and lanes.size <= Size.max_items()
  require every lane in lanes { lane.cells.size == is_open.size }
  require end <= is_open.size and other.size <= quantity and works(is_open, lanes, other)
  claim count_before(other, end) <= count_before(place(is_open, lanes, quantity), end)

  stays_ahead(is_open, lanes, quantity, place(is_open, lanes, quantity), other, end)
}

// If the other placement uses a position that `ours` passed over, some run through it was full. The
// other has no more units in that run than ours has, and by induction no more before it either.
proof fn stays_ahead(
  is_open: [Bool],
  lanes: [Lane],
  quantity: Size,
  ours: [Size],
  other: [Size],
  end: Size,
) {
  require every lane in lanes { lane.cells.size == is_open.size }
  require end <= is_open.size and other.size <= quantity and works(is_open, lanes, other)
  require every at in 0..is_open.size {
    count_before(ours, at) == quantity or is_settled(is_open, lanes, ours, at)
  }

  claim every upto in 0..=end { count_before(other, upto) <= count_before(ours, upto) }

  if end > 0 {
    at = end - 1
    stays_ahead(is_open, lanes, quantity, ours, other, at)
    counts_grow(ours)
    counts_grow(other)
    prove count_before(other, end) <= count_before(ours, end)
  }
}

pub proof fn counts_grow(positions: [Size]) {
  claim every low: Int, high: Int {
    if low <= high {
      count_before(positions, low) <= count_before(positions, high)
    }
  }

  claim every at in positions {
    count_before(positions, at) < count_before(positions, at + 1)
  }

  if positions.size > 0 { counts_grow(positions[..positions.size - 1]) }
}

pub proof fn counts_once(positions: [Size]) {
  require every i in 1..positions.size { positions[i - 1] < positions[i] }
  claim every at: Size {
    count_before(positions, at + 1) - count_before(positions, at) == Int(positions.has(at))
  }

  if positions.size > 0 {
    last = positions.size - 1
    counts_once(positions[..last])
    prove every i in 0..last { positions[i] < positions[last] }
  }
}
