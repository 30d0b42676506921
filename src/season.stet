// What the crew supplies before the first game: the schedule, the contracts and the rules about
// them.
import json { Json }
import ./rules

pub type Name = Text where not it.is_blank(), "can't be blank"
pub type Seconds = Int where it >= 1

// Counts have 32 bits, so that the product of two fits in an Int.
pub type Count = Int where 0 <= it < 1 << 31

// Games are numbered from 1.
pub type Game = Int where 1 <= it < 1 << 31

// The most spots that a contract may have in a break or a game.
pub type Limit = Int where it >= 1

// How many showings a contract may be ahead of what's due.
pub type Lead = Int where it >= 0

// A kind of stoppage, with its usual length and how many of them a game usually has.
pub data Stoppage { kind: Name, seconds: Seconds, per_game: Count }

// A promise to show one sponsor's spot a number of times, over a run of games.
pub data Contract {
  name: Name,
  sponsor: Name,
  showings: Count,
  seconds: Seconds,
  shorter: List<Seconds> = [],  // the versions that may stand in for the full spot
  only_in: List<Name>? = none,  // kinds of stoppage, or none for any kind
  first_game: Game = 1,
  last_game: Game? = none,  // none for the season's last
  max_per_break: Limit? = none,
  max_per_game: Limit? = none,  // This holds for makeups after its last game too.
  max_ahead: Lead? = none,
}

// Something that has to be shown once in each of its games, or in every game if `games` is none.
pub data Announcement { name: Name, seconds: Seconds, games: List<Game>? = none }

// One of the club's own spots. It has no sponsor and no rivals, and is never owed.
pub data HouseSpot { name: Name, seconds: Seconds }

pub data Season {
  games: Game,
  stoppages: List<Stoppage>,
  sponsors: List<Name>,
  rivals: List<List<Name>> = [],  // Each sponsor in a group is a rival of the others in it.
  contracts: List<Contract>,
  announcements: List<Announcement> = [],
  house: List<HouseSpot> = [],
}

pub Season is Json

pub type Mistake =
  | repeated_name(Text)
  | unknown_sponsor(Text)
  | unknown_stoppage(Text)
  | lone_rival
  | not_shorter(contract: Text)
  | no_stoppage_allowed(contract: Text)
  | games_out_of_range(Text)
  | limit_too_low(contract: Text)

pub Mistake is Shown {
  fn text(self) -> LogLine {
    match self {
      :repeated_name(name) => "{name} is listed twice"
      :unknown_sponsor(name) => "{name} isn't one of the season's sponsors"
      :unknown_stoppage(kind) => "{kind} isn't one of the season's stoppages"
      :lone_rival => "a group of rivals needs at least two sponsors"
      :not_shorter(name) => "a shorter version of {name} isn't shorter than its full spot"
      :no_stoppage_allowed(name) => "{name} has an empty only_in, so it could never play"
      :games_out_of_range(name) => "the games of {name} are out of order or outside the season"
      :limit_too_low(name) =>
        "the max_per_game of {name} is too low to fit its showings in its games"
    }
  }
}

pub fn Contract.may_play_in(self, kind: Str) -> Bool {
  kinds = @only_in else return true
  kinds.any(allowed => allowed == kind)
}

pub fn Contract.has_limits(self) -> Bool {
  @max_per_break is not none or @max_per_game is not none or @max_ahead is not none
}

// The length of its shortest version.
pub fn Contract.shortest(self) -> Seconds {
  claim rules.is_version(self, result)
  claim result <= @seconds and every version in @shorter { result <= version }

  min(@shorter.min() else @seconds, @seconds)
}

// The length of its longest version that fits in `seconds`.
pub fn Contract.longest_within(self, seconds: Int) -> Seconds? {
  claim if result is some(longest) { longest <= seconds and rules.is_version(self, longest) }
  claim every version: Int {
    if rules.is_version(self, version) and version <= seconds {
      result is some(longest) and longest >= version
    }
  }

  (@shorter + [@seconds]).filter(version => version <= seconds).max()
}

pub fn Announcement.is_required_in(self, game: Game) -> Bool {
  games = @games else return true
  games.has(game)
}

pub fn Season.last_game_of(self, contract: Contract) -> Game { contract.last_game else @games }

// Whether two contracts, given by their positions, belong to rival sponsors.
pub fn Season.are_rivals(self, one: Size, other: Size) -> Bool {
  claim result == rules.rivals(self, one, other)

  a = @contracts[one].sponsor
  b = @contracts[other].sponsor
  a != b and @rivals.any(group => group.has(a) and group.has(b))
}

// The positions of the groups of rivals that a sponsor is in.
pub fn Season.groups_of(self, sponsor: Name) -> List<Size> {
  claim never panics
  claim every at in result { at < @rivals.size and @rivals[at].has(sponsor) }
  claim every at, group in @rivals {
    if group.has(sponsor) { result.has(at) }
  }

  var found = List<Size>()
  for at, group in @rivals {
    if group.has(sponsor) { found.push(at) }
  }

  found
}

pub fn Season.stoppage(self, kind: Str) -> read Stoppage? {
  claim (result is not none) == any stoppage in @stoppages { stoppage.kind == kind }
  claim if result is some(found) { found.kind == kind and @stoppages.has(found) }

  @stoppages.first_where(stoppage => stoppage.kind == kind)
}

// Fails with the first Mistake. Names have to match exactly, since a misspelled rival that was let
// through would keep nobody apart.
pub fn Season.check(self) fails Mistake {
  claim succeeds == rules.is_consistent(self)

  check_distinct(@stoppages.map(stoppage => stoppage.kind))
  check_distinct(@sponsors)
  check_distinct(@contracts.map(contract => contract.name))
  check_distinct(@announcements.map(announcement => announcement.name))
  check_distinct(@house.map(spot => spot.name))

  for group in @rivals {
    check_distinct(group)
    if group.size < 2 { fail Mistake.lone_rival }
    for sponsor in group { @check_sponsor(sponsor) }
  }

  for contract in @contracts { @check_contract(contract) }

  for announcement in @announcements {
    if announcement.games is some(games) and games.any(game => game > @games) {
      fail Mistake.games_out_of_range(announcement.name)
    }
  }
}

fn Season.check_contract(self, contract: Contract) {
  claim succeeds == rules.has_sound_terms(self, contract)

  @check_sponsor(contract.sponsor)

  if contract.shorter.any(seconds => seconds >= contract.seconds) {
    fail Mistake.not_shorter(contract.name)
  }

  if not contract.first_game <= @last_game_of(contract) <= @games {
    fail Mistake.games_out_of_range(contract.name)
  }

  games = @last_game_of(contract) - contract.first_game + 1
  if contract.max_per_game is some(most) and i128(most) * games < contract.showings {
    fail Mistake.limit_too_low(contract.name)
  }

  kinds = contract.only_in else return
  if kinds.is_empty() { fail Mistake.no_stoppage_allowed(contract.name) }
  for kind in kinds {
    if @stoppage(kind) is none { fail Mistake.unknown_stoppage(kind) }
  }
}

fn Season.check_sponsor(self, sponsor: Str) {
  if not @sponsors.any(known => known == sponsor) { fail Mistake.unknown_sponsor(sponsor) }
}

fn check_distinct(names: [Name]) {
  claim succeeds == rules.are_distinct(names)

  var seen = Set<Text>()
  for name in names {
    if not seen.add(name) { fail Mistake.repeated_name(name) }
  }
}
