// What the tests start from. Make a season with `season_of`, and then use `first_game` to test the
// library, or `with_book` in main.tests to test the command. To fill one break from bids of your
// own, use `cue_list` in lineup.tests.
import ../book { Book, Elapsed }
import ../cues { Cue }
import ../season { Announcement, Contract, Count, Game, HouseSpot, Name, Season, Seconds, Stoppage }

// A contract that has its sponsor's name.
pub fn contract(name: Name, showings: Count = 1, seconds: Seconds = 30) -> Contract {
  Contract { name, sponsor: name, showings, seconds }
}

pub const cola = contract("cola")
pub const pop = contract("pop")
pub const bank = contract("bank")
pub const cars = contract("cars")
pub const three_rivals: List<List<Name>> = [["cola", "pop", "cars"]]

// Each game has two 60-second timeouts and a 120-second halftime. The sponsors are those that the
// rivals and the contracts name.
pub fn season_of(
  contracts: List<Contract>,
  games: Game = 3,
  rivals: List<List<Name>> = [["cola", "pop"]],
  announcements: List<Announcement> = [],
  house: List<HouseSpot> = [],
) -> Season {
  named = rivals.flat_map(group => copy group) + contracts.map(sold => sold.sponsor)
  Season {
    games,
    stoppages: [
      Stoppage { kind: "timeout", seconds: 60, per_game: 2 },
      Stoppage { kind: "halftime", seconds: 120, per_game: 1 },
    ],
    sponsors: Set.of(named).keys(),
    rivals,
    contracts,
    announcements,
    house,
  }
}

// A new book of the season, with its first game in play.
pub fn first_game(season: Season) -> Book {
  var book = Book(season)
  book.start_game()
  book
}

// Plays a break that lasts `elapsed` seconds, and returns its cue list.
pub fn play(edit book: Book, kind: Str, expected: Seconds? = none, elapsed: Elapsed = 999) -> Text {
  cues = book.start_break(kind, expected)
  _ = book.resume(elapsed)
  describe(book.season, cues)
}

pub fn next_game(edit book: Book) {
  book.end_game()
  book.start_game()
}

pub const logo = HouseSpot { name: "logo", seconds: 5 }

pub const house_spots: List<HouseSpot> = [
  HouseSpot { name: "noise", seconds: 20 },
  HouseSpot { name: "shop", seconds: 15 },
  logo,
]

// Replaces each part of a sound season in turn, so that a single mistake is often the only one.
pub fn with_part_of(base: Season, other: Season) -> Season {
  terms = other.contracts.map(drawn => Contract { ..drawn, sponsor: "cola" })
  each(
    base,
    Season { ..base, stoppages: other.stoppages },
    Season { ..base, sponsors: base.sponsors + other.sponsors },
    Season { ..base, rivals: other.rivals },
    Season { ..base, contracts: other.contracts },
    Season { ..base, contracts: terms },
    Season { ..base, announcements: other.announcements },
    Season { ..base, house: other.house },
  )
}

// Writes a cue list as "exits 20, cola 30".
pub fn describe(season: Season, cues: [Cue]) -> Text {
  cues
    .map(cue => match cue.item {
      :announcement(name) => "{name} {cue.seconds}"
      :spot(position) => "{season.contracts[position].name} {cue.seconds}"
      :house(position) => "{season.house[position].name} {cue.seconds}"
    })
    .join(", ")
}
