import ./tests/samples {
  contract, describe, first_game, house_spots, logo, next_game, play, season_of, with_part_of,
}

test "a spot that's cut off isn't delivered, and is cued again" {
  var book = first_game(season_of([contract("bank"), contract("cars")]))
  expect play(edit book, "timeout", elapsed: 59) == "bank 30, cars 30"
  expect book.delivered() == [1, 0]
  expect play(edit book, "timeout", elapsed: 30) == "cars 30"
  expect book.showings == [
    Showing { game: 1, break_number: 1, cue: Cue { item: :spot(0), seconds: 30 } },
    Showing { game: 1, break_number: 2, cue: Cue { item: :spot(1), seconds: 30 } },
  ]
  expect play(edit book, "timeout") == ""
}

test "the contract that ends first goes first" {
  season = season_of([contract("bank", 9), Contract { ..contract("cars"), last_game: 1 }])
  var book = first_game(season)
  expect play(edit book, "timeout", expected: 30) == "cars 30"
}

test "a contract's last chance isn't shared with one that can play later" {
  at_halftime = Contract { ..contract("bank", 2), only_in: ["halftime"] }
  var book = first_game(season_of([at_halftime, contract("cars")], games: 1))
  expect play(edit book, "halftime", expected: 60) == "bank 30, bank 30"
  expect play(edit book, "timeout") == "cars 30"
  book.end_game()
  expect book.makeups() == []
}

test "chances are counted afresh at each break" {
  in_timeouts = Contract { ..contract("bank", 3), only_in: ["timeout"], last_game: 1 }
  in_any = Contract { ..contract("cars", 9), last_game: 1 }
  var book = first_game(season_of([in_any, in_timeouts]))
  expect play(edit book, "halftime", expected: 30) == "cars 30"

  // With halftime gone, each has one timeout after this one, and cars is owed more.
  expect play(edit book, "timeout", expected: 30) == "cars 30"

  var before_halftime = first_game(season_of([in_any, in_timeouts]))
  expect play(edit before_halftime, "timeout", expected: 30) == "bank 30"
}

test "a contract plays only in its kinds of break, and not before its first game" {
  season = season_of([Contract { ..contract("bank"), only_in: ["halftime"], first_game: 2 }])
  var book = first_game(season)
  expect play(edit book, "halftime") == ""
  next_game(edit book)
  expect play(edit book, "timeout") == ""
  expect play(edit book, "halftime") == "bank 30"
}

test "calls out of turn are refused" {
  unsound = Season { ..season_of([]), contracts: [contract("nobody")] }
  expect Book(unsound) fails :unknown_sponsor("nobody")

  var book = Book(season_of([], games: 1))
  expect book.start_break("timeout") fails :no_game
  expect book.announce("exits", 5) fails :no_game
  expect book.end_game() fails :no_game
  book.start_game()
  expect book.start_game() fails :game_under_way
  expect book.resume(5) fails :no_break
  expect book.start_break("rain") fails :unknown_stoppage
  _ = book.start_break("timeout")
  expect book.start_break("timeout") fails :break_under_way
  expect book.end_game() fails :break_under_way
  _ = book.resume(0)
  book.end_game()
  expect book.start_game() fails :season_over
}

test "what a game fell short by is owed at the next, until it's shown" {
  var book = first_game(season_of([contract("bank", 6), contract("cars", 3)]))
  expect play(edit book, "timeout", elapsed: 0) == "bank 30, cars 30"
  expect book.makeups() == []
  book.end_game()
  expect book.makeups() == [Makeup { contract: 0, spots: 2 }, Makeup { contract: 1, spots: 1 }]
  expect book.makeup_game() == 2

  book.start_game()
  expect play(edit book, "timeout") == "bank 30, cars 30"
  expect book.makeups() == [Makeup { contract: 0, spots: 1 }] and book.makeup_game() == 2
}

test "a makeup plays after its contract's last game" {
  var book = first_game(season_of([Contract { ..contract("bank"), last_game: 1 }]))
  next_game(edit book)
  expect play(edit book, "timeout") == "bank 30"
  expect book.makeups() == []
}

test "showings that played early cover a later game, and the season's end leaves the rest owed" {
  var book = first_game(season_of([contract("bank", 3)]))
  expect play(edit book, "timeout") == "bank 30, bank 30"
  next_game(edit book)
  next_game(edit book)
  expect book.makeups() == []
  book.end_game()
  expect book.makeups() == [Makeup { contract: 0, spots: 1 }] and book.makeup_game() is none
}

test "max_per_break leaves time empty, and what it keeps out is still owed" {
  bank = Contract { ..contract("bank", 3, seconds: 15), max_per_break: 1 }
  var book = first_game(season_of([bank, contract("auto", 2, 10)], games: 1))
  expect play(edit book, "timeout", elapsed: 60) == "bank 15, auto 10, auto 10"
  expect play(edit book, "timeout", elapsed: 60) == "bank 15"
  book.end_game()
  expect book.makeups() == [Makeup { contract: 0, spots: 1 }]
}

test "max_per_game counts only completed showings, and starts afresh in each game" {
  bank = Contract { ..contract("bank", 4, seconds: 20), max_per_game: 2 }
  var book = first_game(season_of([bank], games: 2))
  expect play(edit book, "timeout", elapsed: 39) == "bank 20, bank 20"
  expect play(edit book, "timeout", elapsed: 60) == "bank 20"
  expect play(edit book, "halftime") == ""
  next_game(edit book)
  expect play(edit book, "timeout") == "bank 20, bank 20"
}

test "max_per_game holds for makeups after the contract's last game" {
  season = season_of([Contract { ..contract("bank", 2), last_game: 2, max_per_game: 1 }])
  var book = first_game(season)
  next_game(edit book)
  next_game(edit book)
  expect play(edit book, "halftime") == "bank 30"
  expect book.makeups() == [Makeup { contract: 0, spots: 1 }]
}

test "max_ahead limits early showings, and 0 allows none" {
  bank = Contract { ..contract("bank", 4, seconds: 10), max_ahead: 1 }
  season = season_of([bank, Contract { ..contract("auto", 4, 10), max_ahead: 0 }], games: 4)
  var book = first_game(season)
  expect play(edit book, "timeout", elapsed: 60) == "bank 10, auto 10, bank 10"
  expect play(edit book, "timeout") == ""
  next_game(edit book)
  expect play(edit book, "timeout") == "auto 10, bank 10"
}

test "the largest limits keep nothing out" {
  most = Int.max_value()
  bank = Contract {
    ..contract("bank", 3),
    max_per_break: most,
    max_per_game: most,
    max_ahead: most,
  }

  var book = first_game(season_of([bank], games: (1 << 31) - 1))
  expect play(edit book, "halftime") == "bank 30, bank 30, bank 30"
  expect json.decode_saved<Book>(json.encode(book)) == book
}

test "the example in README.md" {
  source = json.encode(season_of([contract("bank", 6, seconds: 15), contract("cars", 3)]))
  season = json.decode_strict<Season>(source)
  var book = Book(season)
  book.start_game()
  cues = book.start_break("timeout", expected: 45)
  playback = book.resume(40)
  book.end_game()
  owed = book.makeups()
  refunds = book.shortfalls()

  expect describe(season, cues) == "bank 15, cars 30"
  expect playback == Playback { completed: cues[..1], unfinished: cues[1..] }
  expect owed == [Makeup { contract: 0, spots: 1 }, Makeup { contract: 1, spots: 1 }]
  expect refunds == []
}
