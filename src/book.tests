import ./tests/samples {
  contract, describe, first_game, house_spots, logo, next_game, play, season_of, with_part_of,
}

test "a spot that's cut off isn't delivered, and is cued again" {
  var book = first_game(season_of([contract("bank"), contract("cars")]))
  expect play(edit book, "timeout", elapsed: 59) == "bank 30, cars 30"
  expect book.delivered() == [1, 0]
  expect play(edit book, "timeout", elapsed: 30) == "cars 30"
  expect book.showings == [
    Showing { game: 1, break_number: 1, cue: Cue { item: :spot(0), seconds: 30 } },
    Showing { game: 1, break_number: 2, cue: Cue { item: :spot(1), seconds: 30 } },
  ]
  expect play(edit book, "timeout") == ""
}

test "the contract that ends first goes first" {
  season = season_of([contract("bank", 9), Contract { ..contract("cars"), last_game: 1 }])
  var book = first_game(season)
  expect play(edit book, "timeout", expected: 30) == "cars 30"
}

test "a contract's last chance isn't shared with one that can play later" {
  at_halftime = Contract { ..contract("bank", 2), only_in: ["halftime"] }
  var book = first_game(season_of([at_halftime, contract("cars")], games: 1))
  expect play(edit book, "halftime", expected: 60) == "bank 30, bank 30"
  expect play(edit book, "timeout") == "cars 30"
  book.end_game()
  expect book.makeups() == []
}

test "chances are counted afresh at each break" {
  in_timeouts = Contract { ..contract("bank", 3), only_in: ["timeout"], last_game: 1 }
  in_any = Contract { ..contract("cars", 9), last_game: 1 }
  var book = first_game(season_of([in_any, in_timeouts]))
  expect play(edit book, "halftime", expected: 30) == "cars 30"

  // With halftime gone, each has one timeout after this one, and cars is owed more.
  expect play(edit book, "timeout", expected: 30) == "cars 30"

  var before_halftime = first_game(season_of([in_any, in_timeouts]))
  expect play(edit before_halftime, "timeout", expected: 30) == "bank 30"
}

test "a contract plays only in its kinds of break, and not before its first game" {
  season = season_of([Contract { ..contract("bank"), only_in: ["halftime"], first_game: 2 }])
  var book = first_game(season)
  expect play(edit book, "halftime") == ""
  next_game(edit book)
  expect play(edit book, "timeout") == ""
  expect play(edit book, "halftime") == "bank 30"
}

test "calls out of turn are refused" {
  unsound = Season { ..season_of([]), contracts: [contract("nobody")] }
  expect Book(unsound) fails :unknown_sponsor("nobody")

  var book = Book(season_of([], games: 1))
  expect book.start_break("timeout") fails :no_game
  expect book.announce("exits", 5) fails :no_game
  expect book.end_game() fails :no_game
  book.start_game()
  expect book.start_game() fails :game_under_way
  expect book.resume(5) fails :no_break
  expect book.start_break("rain") fails :unknown_stoppage
  _ = book.start_break("timeout")
  expect book.start_break("timeout") fails :break_under_way
  expect book.end_game() fails :break_under_way
  _ = book.resume(0)
  book.end_game()
  expect book.start_game() fails :season_over
}

test "what a game fell short by is owed at the next, until it's shown" {
  var book = first_game(season_of([contract("bank", 6), contract("cars", 3)]))
  expect play(edit book, "timeout", elapsed: 0) == "bank 30, cars 30"
  expect book.makeups() == []
  book.end_game()
  expect book.makeups() == [Makeup { contract: 0, spots: 2 }, Makeup { contract: 1, spots: 1 }]
  expect book.makeup_game() == 2

  book.start_game()
  expect play(edit book, "timeout") == "bank 30, cars 30"
  expect book.makeups() == [Makeup { contract: 0, spots: 1 }] and book.makeup_game() == 2
}

test "a makeup plays after its contract's last game" {
  var book = first_game(season_of([Contract { ..contract("bank"), last_game: 1 }]))
  next_game(edit book)
  expect play(edit book, "timeout") == "bank 30"
  expect book.makeups() == []
}

test "showings that played early cover a later game, and the season's end leaves the rest owed" {
  var book = first_game(season_of([contract("bank", 3)]))
  expect play(edit book, "timeout") == "bank 30, bank 30"
  next_game(edit book)
  next_game(edit book)
  expect book.makeups() == []
  book.end_game()
  expect book.makeups() == [Makeup { contract: 0, spots: 1 }] and book.makeup_game() is none
}

// In the first of two games, bank and cola have their last chances, and one of pop's two is due.
fn pop_half_due() -> Season {
  bank = Contract { ..contract("bank", seconds: 15), last_game: 1 }
  cola = Contract { ..contract("cola", seconds: 15), last_game: 1 }
  season_of([bank, cola, contract("pop", 2, seconds: 10)], games: 2)
}

test "an early spot stays out if it can't follow the due ones, even if that leaves time empty" {
  var book = first_game(pop_half_due())
  expect play(edit book, "timeout", expected: 10, elapsed: 10) == "pop 10"
  expect play(edit book, "timeout", expected: 40, elapsed: 30) == "bank 15, cola 15"
  expect book.delivered() == [1, 1, 1]
}

test "a due spot takes an earlier place, but its contract's early one can't join it there" {
  var book = first_game(pop_half_due())
  expect play(edit book, "timeout", expected: 50) == "pop 10, bank 15, cola 15"
}

test "an early spot still separates two due rivals" {
  auto = contract("auto", 2)
  cola = Contract { ..contract("cola"), only_in: ["halftime"], last_game: 1 }
  pop = Contract { ..cola, name: "pop", sponsor: "pop" }
  var book = first_game(season_of([auto, contract("bank", 2, seconds: 10), cola, pop], games: 2))
  expect play(edit book, "timeout", expected: 40, elapsed: 40) == "auto 30, bank 10"
  expect play(edit book, "halftime", expected: 100) == "cola 30, auto 30, pop 30, bank 10"
}

test "a nearly empty season plays no early spot short, though a due one may be" {
  var book = first_game(season_of([Contract { ..contract("bank", 12), shorter: [15] }], games: 12))
  var short_break_first = copy book
  expect play(edit short_break_first, "timeout", expected: 29) == "bank 15"

  for _ in 0..2 { expect play(edit book, "timeout") == "bank 30, bank 30" }
  expect play(edit book, "halftime") == "bank 30, bank 30, bank 30, bank 30"
  next_game(edit book)
  expect play(edit book, "timeout", expected: 29) == ""
}

test "an early spot whose full length doesn't fit is passed over for the next" {
  bank = Contract { ..contract("bank", 2), shorter: [10] }
  var book = first_game(season_of([bank, contract("auto", 4, 10)], games: 2, house: [logo]))
  expect play(edit book, "timeout", expected: 65) == "auto 10, bank 30, auto 10, auto 10, logo 5"
}

test "the limit in README.md: an early spot isn't shortened even to separate due rivals" {
  (expected, cue_list) = each((70, "cola 20, auto 30, pop 20"), (50, "cola 20, auto 30"))
  auto = Contract { ..contract("auto", 2), shorter: [10] }
  cola = Contract { ..contract("cola", 1, 20), only_in: ["halftime"], last_game: 1 }
  season = season_of([auto, cola, Contract { ..cola, name: "pop", sponsor: "pop" }], games: 2)
  var book = first_game(season)
  expect play(edit book, "timeout", expected: 30, elapsed: 30) == "auto 30"
  expect play(edit book, "halftime", expected) == cue_list
}

test "max_per_break leaves time empty, and what it keeps out is still owed" {
  bank = Contract { ..contract("bank", 3, seconds: 15), max_per_break: 1 }
  var book = first_game(season_of([bank, contract("auto", 2, 10)], games: 1))
  expect play(edit book, "timeout", elapsed: 60) == "bank 15, auto 10, auto 10"
  expect play(edit book, "timeout", elapsed: 60) == "bank 15"
  book.end_game()
  expect book.makeups() == [Makeup { contract: 0, spots: 1 }]
}

test "max_per_game counts only completed showings, and starts afresh in each game" {
  bank = Contract { ..contract("bank", 4, seconds: 20), max_per_game: 2 }
  var book = first_game(season_of([bank], games: 2))
  expect play(edit book, "timeout", elapsed: 39) == "bank 20, bank 20"
  expect play(edit book, "timeout", elapsed: 60) == "bank 20"
  expect play(edit book, "halftime") == ""
  next_game(edit book)
  expect play(edit book, "timeout") == "bank 20, bank 20"
}

test "max_per_game holds for makeups after the contract's last game" {
  season = season_of([Contract { ..contract("bank", 2), last_game: 2, max_per_game: 1 }])
  var book = first_game(season)
  next_game(edit book)
  next_game(edit book)
  expect play(edit book, "halftime") == "bank 30"
  expect book.makeups() == [Makeup { contract: 0, spots: 1 }]
}

test "max_ahead limits early showings, and 0 allows none" {
  bank = Contract { ..contract("bank", 4, seconds: 10), max_ahead: 1 }
  season = season_of([bank, Contract { ..contract("auto", 4, 10), max_ahead: 0 }], games: 4)
  var book = first_game(season)
  expect play(edit book, "timeout", elapsed: 60) == "bank 10, auto 10, bank 10"
  expect play(edit book, "timeout") == ""
  next_game(edit book)
  expect play(edit book, "timeout") == "auto 10, bank 10"
}

test "the largest limits keep nothing out" {
  most = Int.max_value()
  bank = Contract {
    ..contract("bank", 3),
    max_per_break: most,
    max_per_game: most,
    max_ahead: most,
  }

  var book = first_game(season_of([bank], games: (1 << 31) - 1))
  expect play(edit book, "halftime") == "bank 30, bank 30, bank 30"
  expect json.decode_saved<Book>(json.encode(book)) == book
}

test "house spots close a break, with the least shown first, and are never owed or missed" {
  season = season_of([Contract { ..contract("bank"), shorter: [15] }], games: 1, house: house_spots)
  var book = first_game(season)
  expect play(edit book, "timeout", elapsed: 50) == "bank 30, noise 20, logo 5"
  expect book.showings.map(showing => showing.cue.item) == [:spot(0), :house(0)]
  expect play(edit book, "timeout", elapsed: 0) == "shop 15, logo 5, noise 20"
  book.end_game()
  expect book.makeups() == [] and book.missed == []
}

test "the shortest house spot separates due rivals, even at the cost of their length" {
  (expected, cue_list) = each(
    (35, "cola 15, logo 5, pop 15"),
    (70, "cola 30, logo 5, pop 15, noise 20"),
    (34, "cola 30"),
  )
  cola = Contract { ..contract("cola"), shorter: [15] }
  season = season_of([cola, contract("pop", seconds: 15)], games: 1, house: house_spots)
  var book = first_game(season)
  expect play(edit book, "timeout", expected) == cue_list
}

test "no early spot follows a house spot, even if that leaves time empty" {
  cola = Contract { ..contract("cola", seconds: 15), last_game: 1 }
  season = season_of([cola, contract("pop", 2, seconds: 10)], games: 2, house: house_spots)
  var book = first_game(season)
  expect play(edit book, "timeout", expected: 10, elapsed: 10) == "pop 10"
  expect play(edit book, "timeout", expected: 70) == "cola 15, noise 20, shop 15, logo 5"
}

test "a house spot doesn't stand in for an announcement that has its name" {
  var book = first_game(season_of([], games: 1, house: house_spots))
  book.announce("logo", 30)
  expect play(edit book, "timeout", expected: 5) == "logo 5"
  book.end_game()
  expect book.missed == [Missed { game: 1, name: "logo" }]
}

test "the example in README.md" {
  source = json.encode(season_of([contract("bank", 6, seconds: 15), contract("cars", 3)]))
  season = json.decode_strict<Season>(source)
  var book = Book(season)
  book.start_game()
  cues = book.start_break("timeout", expected: 45)
  playback = book.resume(40)
  book.end_game()
  owed = book.makeups()
  refunds = book.shortfalls()

  expect describe(season, cues) == "bank 15, cars 30"
  expect playback == Playback { completed: cues[..1], unfinished: cues[1..] }
  expect owed == [Makeup { contract: 0, spots: 1 }, Makeup { contract: 1, spots: 1 }]
  expect refunds == []
}
