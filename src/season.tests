import ./tests/samples { contract, season_of }

// Checks a season whose sponsors are cola and pop.
fn check_one(only: Contract) { Season { ..season_of([]), contracts: [only] }.check() }

test "a season is read from JSON, with defaults for what it leaves out" {
  text = `
    {
      "games": 3,
      "stoppages": [
        {"kind": "timeout", "seconds": 60, "per_game": 2},
        {"kind": "halftime", "seconds": 120, "per_game": 1}
      ],
      "sponsors": ["cola", "pop"],
      "rivals": [["cola", "pop"]],
      "contracts": [{"name": "cola", "sponsor": "cola", "showings": 1, "seconds": 30}]
    }
    `
  season = json.decode_strict<Season>(text)
  expect season == season_of([contract("cola")])
  season.check()
}

test "a contract that can't be met as it's written is refused" {
  cola = contract("cola")
  expect check_one(contract("Cola")) fails :unknown_sponsor("Cola")
  expect check_one(Contract { ..cola, shorter: [15, 30] }) fails :not_shorter("cola")
  expect check_one(Contract { ..cola, only_in: ["rain"] }) fails :unknown_stoppage("rain")
  expect check_one(Contract { ..cola, only_in: [] }) fails :no_stoppage_allowed("cola")
  expect check_one(Contract { ..cola, first_game: 4 }) fails :games_out_of_range("cola")
  expect check_one(Contract { ..cola, last_game: 4 }) fails :games_out_of_range("cola")
  expect check_one(Contract { ..cola, first_game: 2, last_game: 1 }) fails :games_out_of_range(
    "cola"
  )
  check_one(Contract { ..cola, shorter: [29], only_in: ["timeout"], first_game: 3, last_game: 3 })
}

test "a group of rivals that would keep nobody apart is refused" {
  base = season_of([])
  expect Season { ..base, rivals: [["cola", "Pop"]] }.check() fails :unknown_sponsor("Pop")
  expect Season { ..base, rivals: [["cola"], ["pop"]] }.check() fails :lone_rival
  expect Season { ..base, rivals: [["cola", "cola"]] }.check() fails :repeated_name("cola")
}

test "a name can't mean two things" {
  base = season_of([])
  exits = Announcement { name: "exits", seconds: 20 }
  stoppages = base.stoppages + base.stoppages
  expect season_of([contract("pop"), contract("pop")]).check() fails :repeated_name("pop")
  expect Season { ..base, stoppages }.check() fails :repeated_name("timeout")
  expect Season { ..base, sponsors: ["pop", "pop"] }.check() fails :repeated_name("pop")
  expect Season { ..base, announcements: [exits, exits] }.check() fails :repeated_name("exits")
}

test "an announcement's games are in the season" {
  exits = Announcement { name: "exits", seconds: 20, games: [1, 4] }
  season = Season { ..season_of([]), announcements: [exits] }
  expect season.check() fails :games_out_of_range("exits")
}
