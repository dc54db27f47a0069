import ./fixtures { galley, quick_win, waits, with_rye_waiting }
import ./kitchen { Edge }

test "the replay accepts a win, and nothing less or more" {
  expect wins(Race.start(), galley(), quick_win)
  expect not wins(Race.start(), galley(), [])
  expect not wins(Race.start(), galley(), quick_win[..6])
  expect not wins(Race.start(), galley(), quick_win + [:wait])
  expect not wins(Race.start(), galley(), [:spill(:rack), :spill(:bowl)])
}

test "the replay rejects a dead heat and a loss" {
  expect wins(Race.start(), galley(), waits(1) + quick_win)
  expect not wins(Race.start(), galley(), waits(2) + quick_win)
  expect not wins(Race.start(), galley(), waits(9))
}

test "the search finds a shortest win in a small kitchen" {
  expect find_win(Race.start(), galley())?.size == 7
}

test "the search finds a win that needs the salt" {
  // The rye's only way is slow enough for a dab to catch it, but quicker than yours.
  kitchen = Kitchen {
    ..galley(),
    edges: [
      Edge { from: :jar, to: :rack, rim: 8 },
      Edge { from: :rack, to: :bowl, rim: 8 },
      Edge { from: :shelf, to: :bowl, rim: 17 },
    ],
  }

  expect not habit_wins(Race.start(), Kitchen { ..kitchen, tins: [] })
  expect find_win(Race.start(), kitchen) is some(moves) and moves.has(:smear)
}

test "the search gives up on a lost position" {
  expect find_win(with_rye_waiting(waits(3), Race { ..Race.start(), turn: 31 }), galley()) is none
}
