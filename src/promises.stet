// How a contract stands against its promise: how much is due, how much its limits allow, and how
// many chances it has left. An announcement has chances too.
import ./rules
import ./season { Contract, Count, Game, Name, Season, Seconds, Stoppage }

// What one contract asks of a break. A list of bids has one for each of the season's contracts.
pub data Bid {
  allowance: Count,  // the most spots that it may have in this break, which is 0 if it can't play
  due: Int,          // what it's owed by the end of this game, which is negative if it's ahead
  chances: i128,     // the later breaks that it can expect to fit in
}

// How many of a contract's showings are due by the end of `game`, which is 0 before the season.
// They're spread evenly over its games and rounded up, which leaves time to make up a late one.
pub fn due_by(season: Season, contract: Contract, game: Count) -> Count {
  claim result == rules.due_by(season, contract, game)
  claim result <= contract.showings
  claim if game < contract.first_game { result == 0 }
  claim if game >= max(contract.first_game, contract.last_game else season.games) {
    result == contract.showings
  }

  claim if contract.first_game <= game <= (contract.last_game else season.games) {
    played = game - contract.first_game + 1
    in_all = (contract.last_game else season.games) - contract.first_game + 1
    (result - 1) * in_all < contract.showings * played <= result * in_all
  }

  last_game = season.last_game_of(contract)
  if game < contract.first_game { return 0 }
  if game >= last_game { return contract.showings }

  games_played = game - contract.first_game + 1
  games_in_all = last_game - contract.first_game + 1
  (contract.showings * games_played).ceil_div(games_in_all)
}

// Nothing that has come due is ever let off.
pub proof fn due_never_falls(season: Season, contract: Contract, earlier: Count, later: Count) {
  require earlier <= later

  claim due_by(season, contract, earlier) <= due_by(season, contract, later)
}

// The most spots that a contract may have in a break of `game`, once it has completed this many in
// all and in that game.
pub fn allowance(
  season: Season,
  contract: Contract,
  game: Game,
  in_all: Size,
  in_game: Size,
) -> Int {
  claim result == rules.allowance(season, contract, game, in_all, in_game)

  var spots = contract.showings - in_all
  if contract.max_ahead is some(most) {
    not_due = contract.showings - due_by(season, contract, game)
    if not_due > most { spots -= not_due - most }
  }

  if contract.max_per_game is some(most) { spots = min(spots, most - in_game) }
  if contract.max_per_break is some(most) { spots = min(spots, most) }
  spots
}

// Whether `counts` says how many of these breaks are of each kind.
pub spec fn are_break_counts(counts: Map<Text, Int>, breaks: [Name]) -> Bool {
  every kind: Text {
    (counts.get(kind) else 0) == breaks.count(each => each == kind)
  }
}

// How many more breaks the contract can expect to fit in, up to the end of its last game. After
// that game it has only makeups to play, and the rest of the season to play them in.
// `breaks_so_far` counts this game's breaks of each kind.
pub fn chances_left(
  season: Season,
  contract: Contract,
  game: Game,
  breaks_so_far: Map<Text, Int>,
) -> i128 {
  claim every breaks: List<Name> {
    if are_break_counts(breaks_so_far, breaks) {
      result == rules.chances(season, contract, game, breaks)
    }
  }

  last_game = season.last_game_of(contract)
  deadline = if game <= last_game { last_game } else { season.games }

  var chances: i128 = 0
  for stoppage in season.stoppages {
    if contract.may_play_in(stoppage.kind) and contract.shortest() <= stoppage.seconds {
      chances += left_in_game(stoppage, breaks_so_far) + stoppage.per_game * (deadline - game)
    }
  }

  chances
}

// How many more breaks this game can expect that are usually at least this long.
pub fn announcement_chances(
  season: Season,
  seconds: Seconds,
  breaks_so_far: Map<Text, Int>,
) -> i128 {
  claim every breaks: List<Name> {
    if are_break_counts(breaks_so_far, breaks) {
      result == rules.announcement_chances(season, seconds, breaks)
    }
  }

  var chances: i128 = 0
  for stoppage in season.stoppages {
    if seconds <= stoppage.seconds { chances += left_in_game(stoppage, breaks_so_far) }
  }

  chances
}

// A game can have more breaks than usual, and that takes none from other kinds or later games.
fn left_in_game(stoppage: Stoppage, breaks_so_far: Map<Text, Int>) -> Int {
  max(stoppage.per_game - (breaks_so_far.get(stoppage.kind) else 0), 0)
}
