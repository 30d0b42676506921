// A contract's limits, and what they leave no room to show.
import json
import server/scenarios { read_file, run_command, write_file }
import ../book { Book, Makeup }
import ../main { example, output, refusal, with_book }
import ../season { Contract, Season }
import ./samples { contract, first_game, next_game, play, season_of }

test "max_per_break leaves time empty, and what it keeps out is still owed" {
  bank = Contract { ..contract("bank", 3, seconds: 15), max_per_break: 1 }
  var book = first_game(season_of([bank, contract("auto", 2, 10)], games: 1))
  expect play(edit book, "timeout", elapsed: 60) == "bank 15, auto 10, auto 10"
  expect play(edit book, "timeout", elapsed: 60) == "bank 15"
  book.end_game()
  expect book.makeups() == [Makeup { contract: 0, spots: 1 }]
}

test "max_per_game counts only completed showings, and starts afresh in each game" {
  bank = Contract { ..contract("bank", 4, seconds: 20), max_per_game: 2 }
  var book = first_game(season_of([bank], games: 2))
  expect play(edit book, "timeout", elapsed: 39) == "bank 20, bank 20"
  expect play(edit book, "timeout", elapsed: 60) == "bank 20"
  expect play(edit book, "halftime") == ""
  next_game(edit book)
  expect play(edit book, "timeout") == "bank 20, bank 20"
}

test "max_per_game holds for makeups after the contract's last game" {
  season = season_of([Contract { ..contract("bank", 2), last_game: 2, max_per_game: 1 }])
  var book = first_game(season)
  next_game(edit book)
  next_game(edit book)
  expect play(edit book, "halftime") == "bank 30"
  expect book.makeups() == [Makeup { contract: 0, spots: 1 }]
}

test "max_ahead limits early showings, and 0 allows none" {
  bank = Contract { ..contract("bank", 4, seconds: 10), max_ahead: 1 }
  season = season_of([bank, Contract { ..contract("auto", 4, 10), max_ahead: 0 }], games: 4)
  var book = first_game(season)
  expect play(edit book, "timeout", elapsed: 60) == "bank 10, auto 10, bank 10"
  expect play(edit book, "timeout") == ""
  next_game(edit book)
  expect play(edit book, "timeout") == "auto 10, bank 10"
}

test "the largest limits keep nothing out" {
  most = Int.max_value()
  bank = Contract {
    ..contract("bank", 3),
    max_per_break: most,
    max_per_game: most,
    max_ahead: most,
  }

  var book = first_game(season_of([bank], games: (1 << 31) - 1))
  expect play(edit book, "halftime") == "bank 30, bank 30, bank 30"
  expect json.decode_saved<Book>(json.encode(book)) == book
}

// A season of three games, in which bank has a 10-second spot with these terms.
fn bank_season(terms: Str) -> Text {
  json.encode(Season { ..season_of([contract("bank")]), contracts: [] }).replace(
    `"contracts":[`,
    `"contracts":[{"name":"bank","sponsor":"bank","seconds":10,` + terms + "}",
  )
}

test "a max_per_game has to fit a contract's showings in its own games" with scenarios {
  games = each(`"first_game":2`, `"last_game":2`)
  with_book(example, [], () => {
    write_file("five", bank_season(`"showings":5,"max_per_game":2,` + games))
    reason = "the max_per_game of bank is too low to fit its showings in its games"
    expect run_command("other new five") == refusal(2, "the season can't be used: {reason}")
    expect read_file("other") is none

    write_file("four", bank_season(`"showings":4,"max_per_game":2,` + games))
    expect run_command("other new four").exit_code == 0
  })
}

test "a limit that's out of range makes no book" with scenarios {
  (field, least) = each(("max_per_break", 1), ("max_per_game", 1), ("max_ahead", 0))
  with_book(example, [], () => {
    write_file("bad", bank_season("\"showings\":0,\"{field}\":{least - 1}"))
    expect run_command("other new bad").exit_code == 2
    expect read_file("other") is none

    write_file("good", bank_season("\"showings\":0,\"{field}\":{least}"))
    expect run_command("other new good").exit_code == 0
  })
}

test "what can't be shown is printed last, until the season is over" with scenarios {
  season = bank_season(`"showings":5,"max_per_game":2`)
  with_book(season, [], () => {
    expect output("makeups") == "No makeups are owed."
    _ = output("start")
    expect output("makeups") == "No makeups are owed."

    one = "SPOTS  CONTRACT  SPONSOR\n1      bank      bank"
    warning = "\n\nCan't be shown this season:\n{one}"
    owed = "Makeups owed at game 2:\nSPOTS  CONTRACT  SPONSOR\n2      bank      bank{warning}"
    expect output("end") == "Games played: 1 of 3.\n{owed}"
    expect output("makeups") == owed

    play_two_of_bank(warning)
    expect output("makeups") == "No makeups are owed.{warning}"
    expect output("end").ends_with(warning)

    play_two_of_bank(warning)
    expect output("end") == "Games played: 3 of 3.\nStill owed, with no games left:\n{one}"
  })
}

// Starts a game, whose first timeout shows bank twice. `makeups` has to end the same way
// throughout.
fn play_two_of_bank(ending: Str) {
  _ = output("start")
  expect output("makeups").ends_with(ending)
  expect output("stoppage timeout")
    .ends_with("SPONSOR\n0s     10s     bank  bank\n10s    10s     bank  bank")
  expect output("makeups").ends_with(ending)
  _ = output("resume 60")
  expect output("makeups").ends_with(ending)
}

test "the limit in README.md: a lack of breaks gets no warning" with scenarios {
  bank = Contract { ..contract("bank", 20, 10), max_per_break: 1 }
  auto = Contract { ..contract("auto", 2, 90), only_in: ["timeout"] }
  with_book(json.encode(season_of([bank, auto], games: 2)), ["start"], () => {
    expect output("end") == """
      Games played: 1 of 2.
      Makeups owed at game 2:
      SPOTS  CONTRACT  SPONSOR
      10     bank      bank
      1      auto      auto
      """
  })
}
