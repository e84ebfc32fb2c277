import ../share/limits { Limit }
import ./sequence { lane_of, open_in, two_in_five }

const one_in_three = Limit { most: 1, span: 3 }

test "with too few open positions, no feature is blamed" {
  expect find(open_in("FF.."), [lane_of("FF..", two_in_five)], 3) == :full
}

test "only the features that would make it late by themselves are blamed" {
  lanes = [lane_of(".....", two_in_five), lane_of(".....", Limit { most: 4, span: 5 })]
  expect find(open_in("....."), lanes, 3) == :alone([0])
  expect find(open_in("....."), lanes, 5) == :alone([0, 1])
}

test "features that each leave room, but not in the same place, are blamed together" {
  lanes = [
    lane_of("F.uu.u", one_in_three),
    lane_of("u.uu.u", one_in_three),
    lane_of("u.uu.F", one_in_three),
  ]
  expect find(open_in("u.uu.u"), lanes, 1) == :together([0, 2])
}
