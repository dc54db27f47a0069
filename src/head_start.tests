test "a fair head start is all that was asked for, or else the longest that leaves a win" {
  (seed, expected) = each((u64(3), [0, 1, 2, 3, 4]), (5, [0, 1, 2, 3, 3]), (17, [0, 1, 2, 2, 2]))
  kitchen = deal(seed).kitchen
  for asked in 0..=4 {
    expect fair_head_start(kitchen, asked) == expected[asked]
    expect allows_head_start(seed, asked) == (expected[asked] == asked)
  }
}
