// Where rivals go in a break, and how long each spot plays. Other topics are in tests/.
import json
import ./book { Book }
import ./season { Contract, Count, HouseSpot, Name }
import ./tests/samples {
  bank, cars, cola, contract, describe, first_game, play, pop, season_of, three_rivals,
}

// A contract that's due this many spots, and may have no more.
pub fn owed(count: Count, chances: Int) -> Bid { Bid { allowance: count, due: count, chances } }

// A contract that's due nothing, and may have one spot.
pub const early = Bid { allowance: 1, due: 0, chances: 9 }

// Fills a break from these contracts' bids. The waiting announcements all have one rank, and each
// house spot comes with its completed showings.
pub fn cue_list(
  seconds: Seconds,
  bids: [(Contract, Bid)],
  rivals: List<List<Name>> = [["cola", "pop"]],
  house_spots: [(HouseSpot, Size)] = [],
  waiting: [Announcement] = [],
) -> Text {
  contracts = bids.map(((sold, _)) => sold)
  season = season_of(contracts, rivals: rivals, house: house_spots.map(((spot, _)) => spot))
  ranks = List.filled(waiting.size, i128(0))
  shown = house_spots.map(((_, showings)) => showings)
  describe(season, fill(season, seconds, waiting, ranks, bids.map(((_, bid)) => bid), shown))
}

test "rivals share a break only with someone between them" {
  rivals: List<(Contract, Bid)> = [(cola, owed(1, 1)), (pop, owed(1, 2))]
  expect cue_list(90, rivals) == "cola 30"
  expect cue_list(90, rivals + [(bank, owed(1, 8)), (cars, owed(1, 9))])
    == "cola 30, bank 30, pop 30"
}

test "a spot that can't go last takes an earlier place" {
  bids = [(bank, owed(1, 1)), (cola, owed(1, 2)), (pop, owed(1, 3))]
  expect cue_list(90, bids) == "pop 30, bank 30, cola 30"
}

test "rivalry is between sponsors, whatever their contracts are called" {
  diet = Contract { ..cola, name: "diet" }
  expect cue_list(90, [(diet, owed(1, 1)), (pop, owed(1, 2)), (cola, owed(1, 3))])
    == "diet 30, cola 30"
}

test "rivalry doesn't chain from one group to another" {
  contracts = ["cola", "soda", "pop"].map(name => contract(name, 1, 15))
  var book = first_game(season_of(contracts, games: 1, rivals: [["cola", "pop"], ["pop", "soda"]]))
  expect play(edit book, "timeout") == "cola 15, soda 15"
}

test "one break may end with a sponsor and the next begin with its rival" {
  var book = first_game(season_of([contract("cola", 1, 15), contract("pop", 1, 15)], games: 1))
  expect play(edit book, "timeout", elapsed: 15) == "cola 15"
  expect play(edit book, "timeout", elapsed: 15) == "pop 15"
  book.end_game()

  reopened = json.decode_saved<Book>(json.encode(book))
  expect describe(book.season, reopened.showings.map(showing => showing.cue)) == "cola 15, pop 15"
  expect reopened.makeups() == []
}

const flexible = Contract { ..bank, shorter: [10, 20] }

test "a spot plays its longest version that fits" {
  lists = [9, 10, 19, 29, 30].map(seconds => cue_list(seconds, [(flexible, owed(1, 1))]))
  expect lists == ["", "bank 10", "bank 10", "bank 20", "bank 30"]
}

test "a spot is shortened to make room for another that's due, but not for one that's early" {
  expect cue_list(50, [(flexible, owed(1, 1)), (cars, owed(1, 9))]) == "bank 20, cars 30"
  ahead = Bid { allowance: 1, due: 0, chances: 0 }
  expect cue_list(50, [(flexible, owed(1, 1)), (cars, ahead)]) == "bank 30"
  expect cue_list(50, [(flexible, ahead), (cars, owed(1, 9))]) == "cars 30"
}

test "a due spot that a rival had blocked gets its full length before more plays early" {
  rivals: List<(Contract, Bid)> = [
    (cola, owed(1, 1)),
    (Contract { ..pop, shorter: [10] }, owed(1, 2)),
  ]
  ahead = Bid { allowance: 3, due: 0, chances: 0 }
  expect cue_list(70, rivals + [(contract("bank", seconds: 10), ahead)])
    == "cola 30, bank 10, pop 30"
  expect cue_list(100, rivals + [(flexible, ahead)]) == "cola 30, bank 30, pop 30"

  // The early spot that lets it in can still cost it its length.
  expect cue_list(70, rivals + [(flexible, Bid { ..ahead, allowance: 1 })])
    == "cola 30, bank 30, pop 10"
}

test "a due spot that a rival had blocked stays short if that lets another one in" {
  bids: List<(Contract, Bid)> = [
    (cola, owed(1, 1)),
    (Contract { ..pop, shorter: [10] }, owed(1, 2)),
    (contract("cars", seconds: 10), owed(1, 3)),
    (contract("bank", seconds: 10), Bid { allowance: 3, due: 0, chances: 0 }),
  ]
  expect cue_list(70, bids, three_rivals) == "cola 30, bank 10, pop 10, bank 10, cars 10"
}

test "spare time lengthens the earlier spot first" {
  bids = [(Contract { ..cars, shorter: [10] }, owed(1, 9)), (flexible, owed(1, 1))]
  expect cue_list(45, bids) == "bank 30, cars 10"
}
