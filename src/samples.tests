// Small seasons for the tests to start from.
import ./cues { Cue }
import ./season { Contract, Count, Game, HouseSpot, Name, Season, Seconds, Stoppage }

// A contract that has its sponsor's name.
pub fn contract(name: Name, showings: Count = 1, seconds: Seconds = 30) -> Contract {
  Contract { name, sponsor: name, showings, seconds }
}

// Three games, each with two 60-second timeouts and a 120-second halftime.
pub fn season_with(contracts: List<Contract>) -> Season {
  Season {
    games: 3,
    stoppages: [
      Stoppage { kind: "timeout", seconds: 60, per_game: 2 },
      Stoppage { kind: "halftime", seconds: 120, per_game: 1 },
    ],
    sponsors: ["cola", "pop", "bank", "cars"],
    rivals: [["cola", "pop"]],
    contracts,
  }
}

// The same, with this many games, and whichever other sponsors the contracts name.
pub fn season_of(games: Game, contracts: List<Contract>) -> Season {
  var season = Season { ..season_with(contracts), games }
  for sold in contracts { season.sponsors.push_unique(sold.sponsor) }
  season
}

// One game, in which bank, auto and deli are each due one spot.
pub fn three_sponsors() -> Season {
  contracts: List<Contract> = [
    contract("bank", 1, 20),
    contract("auto", 1, 15),
    contract("deli", 1, 10),
  ]
  Season { ..season_with(contracts), games: 1, sponsors: ["bank", "auto", "deli"], rivals: [] }
}

pub const logo = HouseSpot { name: "logo", seconds: 5 }

pub const house_spots: List<HouseSpot> = [
  HouseSpot { name: "noise", seconds: 20 },
  HouseSpot { name: "shop", seconds: 15 },
  logo,
]

// Replaces each part of a sound season in turn, so that a single mistake is often the only one.
pub fn with_part_of(base: Season, other: Season) -> Season {
  terms = other.contracts.map(drawn => Contract { ..drawn, sponsor: "cola" })
  each(
    base,
    Season { ..base, stoppages: other.stoppages },
    Season { ..base, sponsors: base.sponsors + other.sponsors },
    Season { ..base, rivals: other.rivals },
    Season { ..base, contracts: other.contracts },
    Season { ..base, contracts: terms },
    Season { ..base, announcements: other.announcements },
    Season { ..base, house: other.house },
  )
}

// Writes a cue list as "exits 20, cola 30".
pub fn describe(season: Season, cues: [Cue]) -> Text {
  cues
    .map(cue => match cue.item {
      :announcement(name) => "{name} {cue.seconds}"
      :spot(position) => "{season.contracts[position].name} {cue.seconds}"
      :house(position) => "{season.house[position].name} {cue.seconds}"
    })
    .join(", ")
}
