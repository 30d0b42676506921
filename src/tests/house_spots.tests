// The club's own spots, which close a break or separate rivals.
import json
import server/scenarios { read_file, run_command, write_file }
import ../book { Missed }
import ../lineup { cue_list, early, owed }
import ../main { example, output, refusal, with_book }
import ../promises { Bid }
import ../season { Contract, HouseSpot }
import ./samples {
  bank, cars, cola, contract, first_game, house_spots, play, pop, season_of, three_rivals,
}

test "house spots close a break, with the least shown first, and are never owed or missed" {
  season = season_of([Contract { ..contract("bank"), shorter: [15] }], games: 1, house: house_spots)
  var book = first_game(season)
  expect play(edit book, "timeout", elapsed: 50) == "bank 30, noise 20, logo 5"
  expect book.showings.map(showing => showing.cue.item) == [:spot(0), :house(0)]
  expect play(edit book, "timeout", elapsed: 0) == "shop 15, logo 5, noise 20"
  book.end_game()
  expect book.makeups() == [] and book.missed == []
}

test "no early spot follows a house spot, even if that leaves time empty" {
  ending_cola = Contract { ..contract("cola", seconds: 15), last_game: 1 }
  season = season_of([ending_cola, contract("pop", 2, seconds: 10)], games: 2, house: house_spots)
  var book = first_game(season)
  expect play(edit book, "timeout", expected: 10, elapsed: 10) == "pop 10"
  expect play(edit book, "timeout", expected: 70) == "cola 15, noise 20, shop 15, logo 5"
}

test "the shortest house spot separates due rivals, even at the cost of their length" {
  (expected, cue_list) = each(
    (35, "cola 15, logo 5, pop 15"),
    (70, "cola 30, logo 5, pop 15, noise 20"),
    (34, "cola 30"),
  )
  flexible = Contract { ..contract("cola"), shorter: [15] }
  season = season_of([flexible, contract("pop", seconds: 15)], games: 1, house: house_spots)
  var book = first_game(season)
  expect play(edit book, "timeout", expected) == cue_list
}

const logo_shown_most: List<(HouseSpot, Size)> = [
  (HouseSpot { name: "shop", seconds: 15 }, 0),
  (HouseSpot { name: "logo", seconds: 5 }, 9),
  (HouseSpot { name: "wave", seconds: 5 }, 0),
]

test "each house spot separates rivals once, and a tie goes to the first listed" {
  rivals = [(cola, owed(1, 1)), (pop, owed(1, 2)), (cars, owed(1, 3))]
  expect cue_list(100, rivals, three_rivals, logo_shown_most)
    == "cola 30, logo 5, pop 30, wave 5, cars 30"
  expect cue_list(99, rivals, three_rivals, logo_shown_most)
    == "cola 30, logo 5, pop 30, shop 15, wave 5"
}

test "rivals are separated by a due spot before a house spot, and by that before an early one" {
  rivals: List<(Contract, Bid)> = [(cola, owed(1, 1)), (pop, owed(1, 2))]
  expect cue_list(95, rivals + [(bank, owed(1, 9))], three_rivals, logo_shown_most)
    == "cola 30, bank 30, pop 30, wave 5"
  expect cue_list(95, rivals + [(bank, early)], three_rivals, logo_shown_most)
    == "cola 30, logo 5, pop 30, bank 30"
}

test "no house spot makes a place for a due spot that its limit keeps out" {
  at_its_limit = Bid { allowance: 0, due: 1, chances: 2 }
  bids = [(cola, owed(1, 1)), (pop, at_its_limit), (bank, early)]
  expect cue_list(70, bids, three_rivals, logo_shown_most) == "cola 30, bank 30, wave 5, logo 5"
}

test "a house spot doesn't stand in for an announcement that has its name" {
  var book = first_game(season_of([], games: 1, house: house_spots))
  book.announce("logo", 30)
  expect play(edit book, "timeout", expected: 5) == "logo 5"
  book.end_game()
  expect book.missed == [Missed { game: 1, name: "logo" }]
}

test "house spots are printed with (house) as their sponsor" with scenarios {
  flexible = Contract { ..contract("bank"), shorter: [15] }
  season = json.encode(season_of([flexible], games: 1, house: house_spots))
  with_book(season, ["start"], () => {
    expect output("stoppage timeout") == """
      Game 1, break 1.
      START  LENGTH  CUE    SPONSOR
      0s     30s     bank   bank
      30s    20s     noise  (house)
      50s    5s      logo   (house)
      """
    expect output("resume 50") == """
      RESULT         LENGTH  CUE    SPONSOR
      delivered      30s     bank   bank
      delivered      20s     noise  (house)
      not delivered  5s      logo   (house)
      """
    expect output("end") == "Games played: 1 of 1.\nNo makeups are owed."
    expect output("record") == """
      GAME  BREAK  LENGTH  CUE    SPONSOR
      1     1      30s     bank   bank
      1     1      20s     noise  (house)
      """
  })
}

test "two house spots with one name make no book" with scenarios {
  with_book(example, [], () => {
    season = json.encode(season_of([], house: house_spots))
    write_file("bad", season.replace("shop", "logo"))
    expect run_command("other new bad")
      == refusal(2, "the season can't be used: \"logo\" is listed twice")
    expect read_file("other") is none
  })
}
