import ./fixtures { galley, quick_win, waits, with_rye_waiting }
import ./kitchen { Edge }

test "the search finds a shortest win in a small kitchen" {
  expect find_win(Race.start(), galley())?.size == 7
}

test "the search finds a win that needs the salt" {
  // The rye's only way is slow enough for a dab to catch it, but quicker than yours.
  kitchen = Kitchen {
    ..galley(),
    edges: [
      Edge { from: :jar, to: :rack, rim: 8 },
      Edge { from: :rack, to: :bowl, rim: 8 },
      Edge { from: :shelf, to: :bowl, rim: 17 },
    ],
  }

  expect not habit_wins(Race.start(), Kitchen { ..kitchen, tins: [] })
  expect find_win(Race.start(), kitchen) is some(moves) and moves.has(:smear)
}

test "the search gives up on a lost position" {
  expect find_win(with_rye_waiting(waits(3), Race { ..Race.start(), turn: 31 }), galley()) is none
}
