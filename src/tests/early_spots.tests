// Showings that play before they're due.
import ../lineup { cue_list, early, owed }
import ../promises { Bid }
import ../season { Contract, Name, Season }
import ./samples { bank, cars, cola, contract, first_game, logo, next_game, play, pop, season_of }

test "a contract that's ahead gets only the time that's left over" {
  ahead = Bid { allowance: 4, due: 0, chances: 1 }
  expect cue_list(90, [(bank, ahead), (cars, owed(2, 9))]) == "cars 30, cars 30, bank 30"
}

test "an early spot that can't go last takes an earlier place, if that's after all that are due" {
  expect cue_list(120, [(cars, owed(1, 1)), (bank, early), (cola, early), (pop, early)])
    == "cars 30, pop 30, bank 30, cola 30"
  expect cue_list(120, [(cars, owed(1, 1)), (cola, early), (pop, early)]) == "cars 30, cola 30"
}

test "an early spot that had no place goes in once another makes one" {
  expect cue_list(120, [(cars, owed(1, 1)), (cola, owed(1, 2)), (pop, early), (bank, early)])
    == "cars 30, cola 30, bank 30, pop 30"
}

// In the first of two games, bank and cola have their last chances, and one of pop's two is due.
fn pop_half_due() -> Season {
  ending_bank = Contract { ..contract("bank", seconds: 15), last_game: 1 }
  ending_cola = Contract { ..contract("cola", seconds: 15), last_game: 1 }
  season_of([ending_bank, ending_cola, contract("pop", 2, seconds: 10)], games: 2)
}

test "an early spot stays out if it can't follow the due ones, even if that leaves time empty" {
  var book = first_game(pop_half_due())
  expect play(edit book, "timeout", expected: 10, elapsed: 10) == "pop 10"
  expect play(edit book, "timeout", expected: 40, elapsed: 30) == "bank 15, cola 15"
  expect book.delivered() == [1, 1, 1]
}

test "a due spot takes an earlier place, but its contract's early one can't join it there" {
  var book = first_game(pop_half_due())
  expect play(edit book, "timeout", expected: 50) == "pop 10, bank 15, cola 15"
}

test "an early spot still separates two due rivals" {
  auto = contract("auto", 2)
  halftime_cola = Contract { ..contract("cola"), only_in: ["halftime"], last_game: 1 }
  halftime_pop = Contract { ..halftime_cola, name: "pop", sponsor: "pop" }
  season = season_of([auto, contract("bank", 2, 10), halftime_cola, halftime_pop], games: 2)
  var book = first_game(season)
  expect play(edit book, "timeout", expected: 40, elapsed: 40) == "auto 30, bank 10"
  expect play(edit book, "halftime", expected: 100) == "cola 30, auto 30, pop 30, bank 10"
}

test "the due rivals that early spots stand between needn't be the nearest due spots" {
  groups = "cola pop,cola soda,pop a,pop b,soda a,soda b c,soda b d"
  rivals: List<List<Name>> = groups.split(',').map(group => group.words().map(name => "{name}"))

  // Every early one but e is a rival of soda.
  bids = ["cola", "pop", "soda"].map(name => (contract(name, seconds: 1), owed(1, 1)))
    + ["a", "b", "c", "d", "e"].map(name => (contract(name, seconds: 1), early))
  expect cue_list(8, bids, rivals) == "cola 1, c 1, pop 1, d 1, a 1, b 1, e 1, soda 1"
}

test "a nearly empty season plays no early spot short, though a due one may be" {
  var book = first_game(season_of([Contract { ..contract("bank", 12), shorter: [15] }], games: 12))
  var short_break_first = copy book
  expect play(edit short_break_first, "timeout", expected: 29) == "bank 15"

  for _ in 0..2 { expect play(edit book, "timeout") == "bank 30, bank 30" }
  expect play(edit book, "halftime") == "bank 30, bank 30, bank 30, bank 30"
  next_game(edit book)
  expect play(edit book, "timeout", expected: 29) == ""
}

test "an early spot whose full length doesn't fit is passed over for the next" {
  flexible = Contract { ..contract("bank", 2), shorter: [10] }
  var book = first_game(season_of([flexible, contract("auto", 4, 10)], games: 2, house: [logo]))
  expect play(edit book, "timeout", expected: 65) == "auto 10, bank 30, auto 10, auto 10, logo 5"
}

test "early spots rank by chances that count their shortest version" {
  flexible = Contract { ..contract("bank", 2, 90), shorter: [10] }
  var book = first_game(season_of([flexible, contract("auto", 2, 90)], games: 2))
  expect play(edit book, "timeout", expected: 180, elapsed: 180) == "auto 90, bank 90"
  expect play(edit book, "halftime") == "auto 90"
}

test "the limit in README.md: an early spot isn't shortened even to separate due rivals" {
  (expected, cue_list) = each((70, "cola 20, auto 30, pop 20"), (50, "cola 20, auto 30"))
  auto = Contract { ..contract("auto", 2), shorter: [10] }
  halftime_cola = Contract { ..contract("cola", 1, 20), only_in: ["halftime"], last_game: 1 }
  halftime_pop = Contract { ..halftime_cola, name: "pop", sponsor: "pop" }
  var book = first_game(season_of([auto, halftime_cola, halftime_pop], games: 2))
  expect play(edit book, "timeout", expected: 30, elapsed: 30) == "auto 30"
  expect play(edit book, "halftime", expected) == cue_list
}
