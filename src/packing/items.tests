test "one child's spare socks don't cover the other, but the household's do" {
  demands = [
    Demand { needed: 4, own: 9 },
    Demand { needed: 4, own: 1 },
    Demand { needed: 4, own: 0 },
  ]
  expect share_out(demands, 5) == [
    Supply { own: 4, from_household: 0, missing: 0 },
    Supply { own: 1, from_household: 3, missing: 0 },
    Supply { own: 0, from_household: 2, missing: 2 },
  ]
}
