// Which contracts may play in a break, and which of them go first.
import ../lineup { cue_list, owed }
import ../promises { Bid }
import ../season { Contract }
import ./samples { bank, cars, cola, contract, first_game, next_game, play, season_of }

test "a contract plays only in its kinds of break, and not before its first game" {
  season = season_of([Contract { ..contract("bank"), only_in: ["halftime"], first_game: 2 }])
  var book = first_game(season)
  expect play(edit book, "halftime") == ""
  next_game(edit book)
  expect play(edit book, "timeout") == ""
  expect play(edit book, "halftime") == "bank 30"
}

test "the fewest chances go first, then the most owed, then the first listed" {
  expect cue_list(89, [(cola, owed(5, 9)), (bank, owed(1, 2)), (cars, owed(1, 3))])
    == "bank 30, cars 30"
  expect cue_list(30, [(bank, owed(1, 2)), (cars, owed(2, 2))]) == "cars 30"
  expect cue_list(30, [(bank, owed(1, 2)), (cars, owed(1, 2))]) == "bank 30"
}

test "a spot that's too long doesn't hold up one that fits" {
  expect cue_list(45, [(contract("bank", seconds: 60), owed(1, 0)), (cars, owed(1, 9))])
    == "cars 30"
  expect cue_list(29, [(cars, owed(1, 9))]) == ""
}

test "the fewest chances get all that's due first, and only up to their limit" {
  expect cue_list(900, [(bank, owed(2, 1)), (cars, owed(1, 9))]) == "bank 30, bank 30, cars 30"
}

test "contracts with as many chances take turns, and so do early showings" {
  expect cue_list(900, [(bank, owed(2, 9)), (cars, owed(1, 9))]) == "bank 30, cars 30, bank 30"
  ahead = Bid { allowance: 2, due: 0, chances: 9 }
  expect cue_list(90, [(bank, ahead), (cars, Bid { ..ahead, chances: 1 })])
    == "cars 30, bank 30, cars 30"
}

test "the contract that ends first goes first" {
  season = season_of([contract("bank", 9), Contract { ..contract("cars"), last_game: 1 }])
  var book = first_game(season)
  expect play(edit book, "timeout", expected: 30) == "cars 30"
}

test "a contract's last chance isn't shared with one that can play later" {
  at_halftime = Contract { ..contract("bank", 2), only_in: ["halftime"] }
  var book = first_game(season_of([at_halftime, contract("cars")], games: 1))
  expect play(edit book, "halftime", expected: 60) == "bank 30, bank 30"
  expect play(edit book, "timeout") == "cars 30"
  book.end_game()
  expect book.makeups() == []
}

test "chances are counted afresh at each break" {
  in_timeouts = Contract { ..contract("bank", 3), only_in: ["timeout"], last_game: 1 }
  in_any = Contract { ..contract("cars", 9), last_game: 1 }
  var book = first_game(season_of([in_any, in_timeouts]))
  expect play(edit book, "halftime", expected: 30) == "cars 30"

  // With halftime gone, each has one timeout after this one, and cars is owed more.
  expect play(edit book, "timeout", expected: 30) == "cars 30"

  var before_halftime = first_game(season_of([in_any, in_timeouts]))
  expect play(edit before_halftime, "timeout", expected: 30) == "bank 30"
}
