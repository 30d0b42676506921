import ./season { Stoppage }
import ./tests/samples { contract, season_of }

fn schedule(promised: Contract) -> List<Int> {
  season = season_of([], games: 4)
  List.filled_by(5, game => Int(due_by(season, promised, game)))
}

fn chances(of: Contract, game: Game, timeouts_so_far: Int = 0) -> i128 {
  chances_left(season_of([]), of, game, Map.of_pairs([("timeout", timeouts_so_far)]))
}

test "a promise is spread evenly over its games" {
  expect schedule(contract("cola", 8)) == [0, 2, 4, 6, 8]
  expect schedule(contract("cola", 5)) == [0, 2, 3, 4, 5]
  expect schedule(contract("cola", 1)) == [0, 1, 1, 1, 1]
  expect schedule(Contract { ..contract("cola", 3), first_game: 2, last_game: 3 })
    == [0, 0, 2, 3, 3]
}

test "chances run out as breaks and games go by" {
  cola = contract("cola")
  expect chances(cola, 1) == 9
  expect chances(cola, 1, timeouts_so_far: 1) == 8
  expect chances(cola, 1, timeouts_so_far: 5) == 7
  expect chances(cola, 3, timeouts_so_far: 2) == 1
}

test "only a break that a contract could play in is a chance" {
  expect chances(Contract { ..contract("cola"), only_in: ["timeout"] }, 1) == 6
  expect chances(contract("cola", seconds: 61), 1) == 3
  expect chances(Contract { ..contract("cola", seconds: 61), shorter: [60] }, 1) == 9
  expect chances(contract("cola", seconds: 121), 1) == 0
}

test "chances end with a contract's last game, and its makeups have the rest of the season" {
  opening_night = Contract { ..contract("cola"), last_game: 1 }
  expect chances(opening_night, 1) == 3
  expect chances(opening_night, 2) == 6
}

test "the largest counts don't overflow" {
  most = (1 << 31) - 1
  stoppages = List.filled_by(8, i => Stoppage { kind: "{i}", seconds: 60, per_game: most })
  season = Season { ..season_of([], games: most), stoppages }
  expect due_by(season, contract("cola", most), most - 1) == most - 1
  expect chances_left(season, contract("cola"), 1, Map()) == i128(most) * most * 8
}
