pub const two_in_five = Limit { most: 2, span: 5 }

// In a picture of a row, "F" is a fitted unit, "u" is any other unit, and "." is an open position.
pub fn lane_of(picture: Str, limit: Limit) -> Lane {
  Lane { cells: picture.bytes.map(mark => Cell { is_fitted: mark == 'F', limit }) }
}

pub fn open_in(picture: Str) -> List<Bool> { picture.bytes.map(mark => mark == '.') }

fn place_in(picture: Str, quantity: Size) -> List<Size> {
  place(open_in(picture), [lane_of(picture, two_in_five)], quantity)
}

test "units are spaced out, and take the earliest positions that work" {
  expect place_in("............", 5) == [0, 1, 5, 6, 10]
  expect place_in("FFu.........", 3) == [5, 6, 10]
  expect place(open_in("Fu.F..."), [], 3) == [2, 4, 5]
}

test "a unit keeps clear of those that come after it too" {
  expect place_in("...FF.....", 2) == [8, 9]
  expect place_in("....FF.....", 2) == [0, 9]
}

test "fewer are placed if the row ends first" {
  expect place_in(".....", 3) == [0, 1]
  expect place_in(each("", "uuu", "FF..."), 1).is_empty()
}

test "a unit with two features needs room at both stations" {
  lanes = [lane_of("Fu........", two_in_five), lane_of("uF........", Limit { most: 1, span: 3 })]
  expect place(open_in("uu........"), lanes, 3) == [4, 7]
}

test "an overloaded run is found, unless it's history" {
  lane = lane_of("uF.F.F...", two_in_five)
  expect lane.first_overload(each(0, 5)) == some(1)
  expect lane.first_overload(6) is none
  expect lane_of("FF...FF", two_in_five).first_overload(0) is none
}
