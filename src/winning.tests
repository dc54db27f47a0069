import ./fixtures { galley, quick_win, waits }

test "the replay accepts a win, and nothing less or more" {
  expect wins(Race.start(), galley(), quick_win)
  expect not wins(Race.start(), galley(), [])
  expect not wins(Race.start(), galley(), quick_win[..6])
  expect not wins(Race.start(), galley(), quick_win + [:wait])
  expect not wins(Race.start(), galley(), [:spill(:rack), :spill(:bowl)])
}

test "the replay rejects a dead heat and a loss" {
  expect wins(Race.start(), galley(), waits(1) + quick_win)
  expect not wins(Race.start(), galley(), waits(2) + quick_win)
  expect not wins(Race.start(), galley(), waits(9))
}
