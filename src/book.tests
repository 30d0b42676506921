// A book's calls, in and out of turn. The tests of each rule are in tests/, by topic.
import ./tests/samples { contract, describe, season_of }

test "calls out of turn are refused" {
  unsound = Season { ..season_of([]), contracts: [contract("nobody")] }
  expect Book(unsound) fails :unknown_sponsor("nobody")

  var book = Book(season_of([], games: 1))
  expect book.start_break("timeout") fails :no_game
  expect book.announce("exits", 5) fails :no_game
  expect book.end_game() fails :no_game
  book.start_game()
  expect book.start_game() fails :game_under_way
  expect book.resume(5) fails :no_break
  expect book.start_break("rain") fails :unknown_stoppage
  _ = book.start_break("timeout")
  expect book.start_break("timeout") fails :break_under_way
  expect book.end_game() fails :break_under_way
  _ = book.resume(0)
  book.end_game()
  expect book.start_game() fails :season_over
}

test "the example in README.md" {
  source = json.encode(season_of([contract("bank", 6, seconds: 15), contract("cars", 3)]))
  season = json.decode_strict<Season>(source)
  var book = Book(season)
  book.start_game()
  cues = book.start_break("timeout", expected: 45)
  playback = book.resume(40)
  book.end_game()
  owed = book.makeups()
  refunds = book.shortfalls()

  expect describe(season, cues) == "bank 15, cars 30"
  expect playback == Playback { completed: cues[..1], unfinished: cues[1..] }
  expect owed == [Makeup { contract: 0, spots: 1 }, Makeup { contract: 1, spots: 1 }]
  expect refunds == []
}
