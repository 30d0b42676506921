// Dropping a cue whose clip won't load.
import json
import server/scenarios { read_file, run_command }
import ../book { Book, Elapsed, Makeup, Playback }
import ../cues { Cue }
import ../main { output, refusal, with_book }
import ../season { Announcement, Contract }
import ./samples { contract, describe, first_game, house_spots, logo, play, season_of }

// Drops a cue, and returns the list that's left.
fn drop(edit book: Book, start: Elapsed) -> Text {
  cues = book.drop_cue(start)
  expect book.phase == :in_break(cues)
  describe(book.season, cues)
}

test "a dropped spot is still owed, and the cues after it move up" {
  contracts = [contract("bank", 1, 20), contract("auto", 1, 15), contract("deli", 1, 10)]
  var book = first_game(season_of(contracts, games: 1, rivals: []))
  cues = book.start_break("timeout")
  expect drop(edit book, 20) == "bank 20, deli 10"
  expect book.resume(30) == Playback { completed: [cues[0], cues[2]], unfinished: [] }
  book.end_game()
  expect book.makeups() == [Makeup { contract: 1, spots: 1 }]
}

test "a break that has lost all its cues is still under way, and still counts" {
  contracts = [contract("bank", 1, 20), contract("auto", 1, 15), contract("deli", 1, 10)]
  var book = first_game(season_of(contracts, games: 1, rivals: []))
  _ = book.start_break("timeout")
  expect drop(edit book, 0) == "auto 15, deli 10"
  expect drop(edit book, 15) == "auto 15"
  expect drop(edit book, 0) == ""
  expect book.drop_cue(0) fails :no_such_cue
  expect book.end_game() fails :break_under_way
  _ = book.resume(60)
  expect book.showings == []
  expect play(edit book, "timeout") == "bank 20, auto 15, deli 10"
  expect book.breaks.size == 2
}

test "the time that a drop frees lengthens no spot, and lets no other in" {
  bank = Contract { ..contract("bank"), shorter: [15] }
  contracts: List<Contract> = [bank, contract("auto"), contract("deli")]
  var book = first_game(season_of(contracts, games: 1, rivals: []))
  cues = book.start_break("timeout", expected: 45)
  expect describe(book.season, cues) == "bank 15, auto 30"
  expect drop(edit book, 15) == "bank 15"
}

test "a dropped spot uses up no limit" {
  season = season_of([Contract { ..contract("bank", 4, 20), max_per_game: 2 }], games: 2)
  var book = first_game(season)
  expect book.start_break("timeout").size == 2
  expect drop(edit book, 0) == "bank 20"
  _ = book.resume(60)
  expect play(edit book, "timeout", elapsed: 60) == "bank 20"
  book.end_game()
  expect book.makeups() == []
}

test "a dropped house spot doesn't count as shown" {
  var book = first_game(season_of([contract("bank")], games: 1, house: house_spots))
  _ = book.start_break("timeout")
  expect drop(edit book, 30) == "bank 30, logo 5"
  expect book.resume(35).completed.size == 2
  expect play(edit book, "timeout") == "noise 20, shop 15, logo 5"
}

test "a drop needs a break, and the very second at which a spot starts" {
  exits = Announcement { name: "exits", seconds: 10 }
  season = season_of([contract("bank", seconds: 20)], games: 1, announcements: [exits])
  var book = first_game(season)
  expect book.drop_cue(0) fails :no_break
  _ = book.start_break("timeout")
  expect book.drop_cue(0) fails :required_cue
  expect book.drop_cue(each(9, 11, 15, 30, Int.max_value())) fails :no_such_cue
  expect drop(edit book, 10) == "exits 10"
}

test "a spot between rivals can't be dropped until one of them is" {
  contracts = ["cola", "bank", "pop"].map(name => contract(name, seconds: 10))
  var book = first_game(season_of(contracts, games: 1))
  _ = book.start_break("timeout")
  expect book.drop_cue(10) fails :rivals_together
  expect drop(edit book, 0) == "bank 10, pop 10"
  expect drop(edit book, 0) == "pop 10"
}

test "a house spot between rivals can't be dropped until one of them is" {
  contracts = [contract("cola", 2, 10), contract("pop", seconds: 10)]
  var book = first_game(season_of(contracts, games: 1, house: house_spots))
  cues = book.start_break("timeout", expected: 55)
  expect describe(book.season, cues) == "cola 10, cola 10, logo 5, pop 10, noise 20"
  expect drop(edit book, 10) == "cola 10, logo 5, pop 10, noise 20"
  expect book.drop_cue(10) fails :rivals_together

  var cola_first = copy book
  expect drop(edit cola_first, 0) == "logo 5, pop 10, noise 20"
  expect drop(edit cola_first, 0) == "pop 10, noise 20"

  expect drop(edit book, 15) == "cola 10, logo 5, noise 20"
  expect drop(edit book, 0) == "logo 5, noise 20"
}

test "either of the due rivals around an early spot can be dropped" {
  cola = Contract { ..contract("cola"), only_in: ["halftime"] }
  pop = Contract { ..contract("pop"), only_in: ["halftime"] }
  var book = first_game(season_of([contract("bank", 2), cola, pop], games: 2))
  expect play(edit book, "timeout", expected: 30) == "bank 30"
  cues = book.start_break("halftime")
  expect describe(book.season, cues) == "cola 30, bank 30, pop 30"

  var cola_first = copy book
  expect drop(edit cola_first, 0) == "bank 30, pop 30"

  expect drop(edit book, 60) == "cola 30, bank 30"
  expect drop(edit book, 0) == "bank 30"
}

test "clips that won't load can still be dropped after other drops, and are then owed" {
  var contracts = ["trust", "soda", "cola", "bank"].map(name => contract(name, 2, 15))
  contracts.push(contract("pop", 1, 15))
  season = season_of(contracts, games: 2, rivals: [["cola", "pop", "soda"], ["bank", "trust"]])
  var book = first_game(season)
  expect play(edit book, "timeout", expected: 30, elapsed: 30) == "trust 15, soda 15"
  expect describe(season, book.start_break("halftime"))
    == "cola 15, bank 15, pop 15, trust 15, soda 15, bank 15, cola 15"

  _ = book.drop_cue(0)
  expect drop(edit book, 0) == "pop 15, trust 15, soda 15, bank 15, cola 15"
  expect book.drop_cue(45) fails :rivals_together
  expect drop(edit book, 60) == "pop 15, trust 15, soda 15, bank 15"
  expect drop(edit book, 45) == "pop 15, trust 15, soda 15"

  _ = book.resume(120)
  book.end_game()
  expect book.makeups() == [Makeup { contract: 2, spots: 1 }, Makeup { contract: 3, spots: 1 }]
}

test "a drop may leave a house spot ahead of a rival that's early" {
  diet = Contract { ..contract("pop", 2, 10), name: "diet" }
  cola = Contract { ..contract("cola"), only_in: ["halftime"] }
  pop = Contract { ..contract("pop"), only_in: ["halftime"] }
  var book = first_game(season_of([cola, pop, diet], games: 2, house: house_spots))
  expect play(edit book, "timeout", expected: 10) == "diet 10"
  cues = book.start_break("halftime", expected: 75)
  expect describe(book.season, cues) == "cola 30, logo 5, pop 30, diet 10"
  expect drop(edit book, 35) == "cola 30, logo 5, diet 10"
}

test "a drop may leave an early spot ahead of a due one" {
  var book = first_game(season_of([contract("bank", 2, 15), contract("auto", 2, 15)], games: 2))
  cues = book.start_break("timeout")
  expect describe(book.season, cues) == "bank 15, auto 15, bank 15, auto 15"
  (start, rest) = each((15, "bank 15, bank 15, auto 15"), (0, "auto 15, bank 15, auto 15"))
  expect drop(edit book, start) == rest
}

test "cues can be dropped from an earlier version's list that has early spots first" {
  var book = first_game(season_of([contract("bank", 3), contract("cars", 6)]))
  cues = book.start_break("halftime", expected: 150)
  early_first = [0, 0, 0, 1, 1].map(at => Cue { item: :spot(at), seconds: 30 })
  book =
    json.decode_saved<Book>(json.encode(book).replace(json.encode(cues), json.encode(early_first)))
  expect drop(edit book, 120) == "bank 30, bank 30, bank 30, cars 30"
}

test "the last cue of an earlier version's list can be dropped" {
  saved = `
    {"season":{"games":2,"stoppages":[{"kind":"timeout","seconds":60,"per_game":2},
    {"kind":"halftime","seconds":120,"per_game":1}],"sponsors":["cola","bank","pop"],
    "rivals":[["cola","pop"]],"contracts":[
    {"name":"cola","sponsor":"cola","showings":2,"seconds":15,"shorter":[],"first_game":1},
    {"name":"bank","sponsor":"bank","showings":2,"seconds":10,"shorter":[],"first_game":1},
    {"name":"pop","sponsor":"pop","showings":1,"seconds":15,"shorter":[],"first_game":1}],
    "announcements":[]},"game":1,"phase":{"in_break":[
    {"item":{"spot":0},"seconds":15},{"item":{"spot":0},"seconds":15},
    {"item":{"spot":1},"seconds":10},{"item":{"spot":2},"seconds":15}]},
    "breaks":["timeout"],"waiting":[],"showings":[],"missed":[]}
    `
  var book = json.decode_saved<Book>(saved)
  expect drop(edit book, 40) == "cola 15, cola 15, bank 10"
}

test "drop prints the new list, and status and resume go by it" with scenarios {
  contracts = [contract("bank", 1, 20), contract("auto", 1, 15), contract("deli", 1, 10)]
  with_book(json.encode(season_of(contracts, games: 1, rivals: [])), ["start"], () => {
    _ = output("stoppage timeout")
    cue_list = """
      Game 1, break 1.
      START  LENGTH  CUE   SPONSOR
      0s     20s     bank  bank
      20s    10s     deli  deli
      """
    expect output("drop 20") == cue_list
    expect output("status") == cue_list
    expect output("resume 30") == """
      RESULT     LENGTH  CUE   SPONSOR
      delivered  20s     bank  bank
      delivered  10s     deli  deli
      """
    expect output("end").ends_with("SPOTS  CONTRACT  SPONSOR\n1      auto      auto")
  })
}

test "a drop that's refused says why, and leaves the book alone" with scenarios {
  exits = Announcement { name: "exits", seconds: 10 }
  season = season_of([contract("bank", seconds: 20)], games: 1, announcements: [exits])
  with_book(json.encode(season), ["start"], () => {
    expect run_command("book drop 0") == refusal(1, "no break is under way")
    _ = output("stoppage timeout")
    before = read_file("book")
    expect run_command("book drop 0")
      == refusal(1, "that cue is a required announcement, which can't be dropped")
    for start in [15, 30] {
      expect run_command("book drop {start}") == refusal(1, "no cue starts at that second")
    }

    for bad in ["drop -1", "drop soon", "drop 10.5", "drop"] {
      expect run_command("book {bad}").exit_code == 2
    }

    expect read_file("book") == before
    expect output("drop 10").ends_with("SPONSOR\n0s     10s     exits  (required)")
  })
}

test "a drop from between rivals is refused, and a list empties from its end" with scenarios {
  season = season_of([contract("cola"), contract("pop")], house: house_spots)
  with_book(json.encode(season), ["start"], () => {
    _ = output("stoppage timeout 65")  // This cues cola 30, logo 5 and pop 30.
    before = read_file("book")
    expect run_command("book drop 30")
      == refusal(1, "dropping that cue would put rivals back to back")
    expect read_file("book") == before

    for command in ["drop 35", "drop 30"] { _ = output(command) }
    expect output("drop 0") == "Game 1, break 1.\nNothing to play."
  })
}

test "a drop may leave a house spot ahead of a sponsor's, and the book still opens" with scenarios {
  season = season_of([contract("cola", 1, 15), contract("pop", 1, 15)], games: 1, house: [logo])
  with_book(json.encode(season), ["start"], () => {
    _ = output("stoppage timeout")  // This cues cola, logo and pop.
    expect run_command("book drop 15")
      == refusal(1, "dropping that cue would put rivals back to back")
    cue_list = """
      Game 1, break 1.
      START  LENGTH  CUE   SPONSOR
      0s     5s      logo  (house)
      5s     15s     pop   pop
      """
    expect output("drop 0") == cue_list
    expect output("status") == cue_list

    _ = output("resume 20")
    expect output("end").ends_with("SPOTS  CONTRACT  SPONSOR\n1      cola      cola")
    expect output("record") == """
      GAME  BREAK  LENGTH  CUE   SPONSOR
      1     1      5s      logo  (house)
      1     1      15s     pop   pop
      """
  })
}
