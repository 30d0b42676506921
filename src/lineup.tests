import ./tests/samples { contract, describe, season_of }
import ./season { Contract, HouseSpot, Name }

fn owed(count: Count, chances: Int) -> Bid { Bid { limit: count, due: count, chances } }

// Fills a break from these contracts' bids. The waiting announcements all have one rank, and each
// house spot comes with its completed showings.
fn cue_list(
  seconds: Seconds,
  bids: [(Contract, Bid)],
  rivals: List<List<Name>> = [["cola", "pop"]],
  house_spots: [(HouseSpot, Size)] = [],
  waiting: [Announcement] = [],
) -> Text {
  contracts = bids.map(((sold, _)) => sold)
  season = season_of(contracts, rivals: rivals, house: house_spots.map(((spot, _)) => spot))
  ranks = List.filled(waiting.size, i128(0))
  shown = house_spots.map(((_, showings)) => showings)
  describe(season, fill(season, seconds, waiting, ranks, bids.map(((_, bid)) => bid), shown))
}

const cola = contract("cola")
const pop = contract("pop")
const bank = contract("bank")
const cars = contract("cars")
const three_rivals: List<List<Name>> = [["cola", "pop", "cars"]]

test "the fewest chances go first, then the most owed, then the first listed" {
  expect cue_list(89, [(cola, owed(5, 9)), (bank, owed(1, 2)), (cars, owed(1, 3))])
    == "bank 30, cars 30"
  expect cue_list(30, [(bank, owed(1, 2)), (cars, owed(2, 2))]) == "cars 30"
  expect cue_list(30, [(bank, owed(1, 2)), (cars, owed(1, 2))]) == "bank 30"
}

test "a spot that's too long doesn't hold up one that fits" {
  expect cue_list(45, [(contract("bank", seconds: 60), owed(1, 0)), (cars, owed(1, 9))])
    == "cars 30"
  expect cue_list(29, [(cars, owed(1, 9))]) == ""
}

test "the fewest chances get all that's due first, and only up to their limit" {
  expect cue_list(900, [(bank, owed(2, 1)), (cars, owed(1, 9))]) == "bank 30, bank 30, cars 30"
}

test "contracts with as many chances take turns, and so do early showings" {
  expect cue_list(900, [(bank, owed(2, 9)), (cars, owed(1, 9))]) == "bank 30, cars 30, bank 30"
  ahead = Bid { limit: 2, due: 0, chances: 9 }
  expect cue_list(90, [(bank, ahead), (cars, Bid { ..ahead, chances: 1 })])
    == "cars 30, bank 30, cars 30"
}

test "a contract that's ahead gets only the time that's left over" {
  ahead = Bid { limit: 4, due: 0, chances: 1 }
  expect cue_list(90, [(bank, ahead), (cars, owed(2, 9))]) == "cars 30, cars 30, bank 30"
}

test "announcements come first, and one that doesn't fit waits" {
  waiting = [
    Announcement { name: "exits", seconds: 20 },
    Announcement { name: "anthem", seconds: 50 },
    Announcement { name: "parking", seconds: 10 },
  ]
  expect cue_list(60, [(bank, owed(2, 0))], waiting: waiting) == "exits 20, parking 10, bank 30"
  expect cue_list(80, [(bank, owed(2, 0))], waiting: waiting) == "exits 20, anthem 50, parking 10"
}

test "rivals share a break only with someone between them" {
  rivals: List<(Contract, Bid)> = [(cola, owed(1, 1)), (pop, owed(1, 2))]
  expect cue_list(90, rivals) == "cola 30"
  expect cue_list(90, rivals + [(bank, owed(1, 8)), (cars, owed(1, 9))])
    == "cola 30, bank 30, pop 30"
}

test "a spot that can't go last takes an earlier place" {
  bids = [(bank, owed(1, 1)), (cola, owed(1, 2)), (pop, owed(1, 3))]
  expect cue_list(90, bids) == "pop 30, bank 30, cola 30"
}

const early = Bid { limit: 1, due: 0, chances: 9 }

test "an early spot that can't go last takes an earlier place, if that's after all that are due" {
  expect cue_list(120, [(cars, owed(1, 1)), (bank, early), (cola, early), (pop, early)])
    == "cars 30, pop 30, bank 30, cola 30"
  expect cue_list(120, [(cars, owed(1, 1)), (cola, early), (pop, early)]) == "cars 30, cola 30"
}

test "an early spot that had no place goes in once another makes one" {
  expect cue_list(120, [(cars, owed(1, 1)), (cola, owed(1, 2)), (pop, early), (bank, early)])
    == "cars 30, cola 30, bank 30, pop 30"
}

test "the due rivals that early spots stand between needn't be the nearest due spots" {
  groups = "cola pop,cola soda,pop a,pop b,soda a,soda b c,soda b d"
  rivals: List<List<Name>> = groups.split(',').map(group => group.words().map(name => "{name}"))

  // Every early one but e is a rival of soda.
  bids = ["cola", "pop", "soda"].map(name => (contract(name, seconds: 1), owed(1, 1)))
    + ["a", "b", "c", "d", "e"].map(name => (contract(name, seconds: 1), early))
  expect cue_list(8, bids, rivals) == "cola 1, c 1, pop 1, d 1, a 1, b 1, e 1, soda 1"
}

test "rivalry is between sponsors, whatever their contracts are called" {
  diet = Contract { ..cola, name: "diet" }
  expect cue_list(90, [(diet, owed(1, 1)), (pop, owed(1, 2)), (cola, owed(1, 3))])
    == "diet 30, cola 30"
}

const flexible = Contract { ..bank, shorter: [10, 20] }

test "a spot plays its longest version that fits" {
  lists = [9, 10, 19, 29, 30].map(seconds => cue_list(seconds, [(flexible, owed(1, 1))]))
  expect lists == ["", "bank 10", "bank 10", "bank 20", "bank 30"]
}

test "a spot is shortened to make room for another that's due, but not for one that's early" {
  expect cue_list(50, [(flexible, owed(1, 1)), (cars, owed(1, 9))]) == "bank 20, cars 30"
  ahead = Bid { limit: 1, due: 0, chances: 0 }
  expect cue_list(50, [(flexible, owed(1, 1)), (cars, ahead)]) == "bank 30"
  expect cue_list(50, [(flexible, ahead), (cars, owed(1, 9))]) == "cars 30"
}

test "a due spot that a rival had blocked gets its full length before more plays early" {
  rivals: List<(Contract, Bid)> = [
    (cola, owed(1, 1)),
    (Contract { ..pop, shorter: [10] }, owed(1, 2)),
  ]
  ahead = Bid { limit: 3, due: 0, chances: 0 }
  expect cue_list(70, rivals + [(contract("bank", seconds: 10), ahead)])
    == "cola 30, bank 10, pop 30"
  expect cue_list(100, rivals + [(flexible, ahead)]) == "cola 30, bank 30, pop 30"

  // The early spot that lets it in can still cost it its length.
  expect cue_list(70, rivals + [(flexible, Bid { ..ahead, limit: 1 })])
    == "cola 30, bank 30, pop 10"
}

test "a due spot that a rival had blocked stays short if that lets another one in" {
  bids: List<(Contract, Bid)> = [
    (cola, owed(1, 1)),
    (Contract { ..pop, shorter: [10] }, owed(1, 2)),
    (contract("cars", seconds: 10), owed(1, 3)),
    (contract("bank", seconds: 10), Bid { limit: 3, due: 0, chances: 0 }),
  ]
  expect cue_list(70, bids, three_rivals) == "cola 30, bank 10, pop 10, bank 10, cars 10"
}

test "spare time lengthens the earlier spot first" {
  bids = [(Contract { ..cars, shorter: [10] }, owed(1, 9)), (flexible, owed(1, 1))]
  expect cue_list(45, bids) == "bank 30, cars 10"
}

const logo_shown_most: List<(HouseSpot, Size)> = [
  (HouseSpot { name: "shop", seconds: 15 }, 0),
  (HouseSpot { name: "logo", seconds: 5 }, 9),
  (HouseSpot { name: "wave", seconds: 5 }, 0),
]

test "each house spot separates rivals once, and a tie goes to the first listed" {
  rivals = [(cola, owed(1, 1)), (pop, owed(1, 2)), (cars, owed(1, 3))]
  expect cue_list(100, rivals, three_rivals, logo_shown_most)
    == "cola 30, logo 5, pop 30, wave 5, cars 30"
  expect cue_list(99, rivals, three_rivals, logo_shown_most)
    == "cola 30, logo 5, pop 30, shop 15, wave 5"
}

test "rivals are separated by a due spot before a house spot, and by that before an early one" {
  rivals: List<(Contract, Bid)> = [(cola, owed(1, 1)), (pop, owed(1, 2))]
  expect cue_list(95, rivals + [(bank, owed(1, 9))], three_rivals, logo_shown_most)
    == "cola 30, bank 30, pop 30, wave 5"
  expect cue_list(95, rivals + [(bank, early)], three_rivals, logo_shown_most)
    == "cola 30, logo 5, pop 30, bank 30"
}

test "no house spot makes a place for a due spot that its limit keeps out" {
  at_its_limit = Bid { limit: 0, due: 1, chances: 2 }
  expect cue_list(
    70,
    [(cola, owed(1, 1)), (pop, at_its_limit), (bank, early)],
    three_rivals,
    logo_shown_most,
  ) == "cola 30, bank 30, wave 5, logo 5"
}
