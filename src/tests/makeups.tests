// What counts as delivered, and what's still owed.
import server/scenarios
import ../book { Makeup, Showing }
import ../cues { Cue }
import ../main { example, output, with_book }
import ../season { Contract }
import ./samples { bank, contract, describe, first_game, next_game, play, season_of }

test "a spot that's cut off isn't delivered, and is cued again" {
  var book = first_game(season_of([contract("bank"), contract("cars")]))
  expect play(edit book, "timeout", elapsed: 59) == "bank 30, cars 30"
  expect book.delivered() == [1, 0]
  expect play(edit book, "timeout", elapsed: 30) == "cars 30"
  expect book.showings == [
    Showing { game: 1, break_number: 1, cue: Cue { item: :spot(0), seconds: 30 } },
    Showing { game: 1, break_number: 2, cue: Cue { item: :spot(1), seconds: 30 } },
  ]
  expect play(edit book, "timeout") == ""
}

test "a shorter version is a whole showing, and a break that runs long gets no more cues" {
  season = season_of([Contract { ..bank, shorter: [15] }, contract("auto")], games: 1)
  var book = first_game(season)
  expect play(edit book, "timeout", expected: 20, elapsed: 200) == "bank 15"
  book.end_game()
  expect describe(season, book.showings.map(showing => showing.cue)) == "bank 15"
  expect book.makeups() == [Makeup { contract: 1, spots: 1 }]
}

test "the limit in README.md: a game that's sold exactly full can end up owing" {
  lengths = [("bank", 15), ("auto", 15), ("deli", 45), ("soda", 45), ("trust", 120)]
  contracts = lengths.map(((name, seconds)) => contract(name, 1, seconds))
  var book = first_game(season_of(contracts, games: 1))
  expect play(edit book, "timeout", elapsed: 60) == "bank 15, auto 15"
  expect play(edit book, "timeout", elapsed: 60) == "deli 45"
  expect play(edit book, "halftime", elapsed: 120) == "soda 45"
  book.end_game()
  expect book.makeups() == [Makeup { contract: 4, spots: 1 }]
}

test "what a game fell short by is owed at the next, until it's shown" {
  var book = first_game(season_of([contract("bank", 6), contract("cars", 3)]))
  expect play(edit book, "timeout", elapsed: 0) == "bank 30, cars 30"
  expect book.makeups() == []
  book.end_game()
  expect book.makeups() == [Makeup { contract: 0, spots: 2 }, Makeup { contract: 1, spots: 1 }]
  expect book.makeup_game() == 2

  book.start_game()
  expect play(edit book, "timeout") == "bank 30, cars 30"
  expect book.makeups() == [Makeup { contract: 0, spots: 1 }] and book.makeup_game() == 2
}

test "a makeup plays after its contract's last game" {
  var book = first_game(season_of([Contract { ..contract("bank"), last_game: 1 }]))
  next_game(edit book)
  expect play(edit book, "timeout") == "bank 30"
  expect book.makeups() == []
}

test "a makeup waits behind a contract that has as many chances and is owed more" {
  auto = Contract { ..contract("auto", 2), first_game: 2 }
  var book = first_game(season_of([Contract { ..bank, last_game: 1 }, auto], games: 2))
  book.end_game()
  expect book.makeups() == [Makeup { contract: 0, spots: 1 }]
  book.start_game()
  expect play(edit book, "timeout", expected: 30) == "auto 30"
}

test "showings that played early cover a later game, and the season's end leaves the rest owed" {
  var book = first_game(season_of([contract("bank", 3)]))
  expect play(edit book, "timeout") == "bank 30, bank 30"
  next_game(edit book)
  next_game(edit book)
  expect book.makeups() == []
  book.end_game()
  expect book.makeups() == [Makeup { contract: 0, spots: 1 }] and book.makeup_game() is none
}

test "the record has what was completed, and the rest is owed at the next game" with scenarios {
  with_book(example, ["start"], () => {
    expect output("record") == "Nothing has been shown."
    expect output("makeups") == "No makeups are owed."
    for command in ["stoppage timeout", "resume 47"] { _ = output(command) }
    owed = """
      Makeups owed at game 2:
      SPOTS  CONTRACT  SPONSOR
      3      fizz      Fizz Cola
      2      peak      Peak Pop
      1      ace-film  Ace Motors
      """
    expect output("end") == "Games played: 1 of 3.\n{owed}"
    expect output("makeups") == owed
    expect output("record") == """
      GAME  BREAK  LENGTH  CUE            SPONSOR
      1     1      10s     exits          (required)
      1     1      15s     harbor-opener  Harbor Bank
      1     1      15s     harbor-opener  Harbor Bank
      """
  })
}

test "a season with no breaks misses its announcements and owes everything" with scenarios {
  with_book(example, ["start", "end", "start", "end", "start"], () => {
    expect output("end") == """
      Games played: 3 of 3.
      MISSED ANNOUNCEMENT
      exits
      fan-night
      Still owed, with no games left:
      SPOTS  CONTRACT       SPONSOR
      9      fizz           Fizz Cola
      6      peak           Peak Pop
      2      harbor-opener  Harbor Bank
      3      ace-film       Ace Motors
      """
    expect output("record") == """
      Nothing has been shown.

      GAME  MISSED ANNOUNCEMENT
      1     exits
      2     exits
      3     exits
      3     fan-night
      """
  })
}
