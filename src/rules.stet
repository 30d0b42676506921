// The terms in which claims about a season and a cue list are written. They only run to test a
// saved book, and call nothing that the code uses to fill a break, so that one slip can't change
// both.
import ./cues { Cue, length_of }
import ./season { Announcement, Contract, Name, Season, Seconds, Stoppage }

// Whether a season can be used. Every name that it uses means just one thing that it lists.
pub spec fn is_consistent(season: Season) -> Bool {
  are_distinct(season.stoppages.map(stoppage => stoppage.kind))
    and are_distinct(season.sponsors)
    and are_distinct(season.contracts.map(contract => contract.name))
    and have_distinct_names(season.announcements)
    and are_distinct(season.house.map(spot => spot.name))
    and (every group in season.rivals {
      group.size >= 2 and are_distinct(group) and every name in group { season.sponsors.has(name) }
    })
    and (every contract in season.contracts { has_sound_terms(season, contract) })
    and every announcement in season.announcements {
      if announcement.games is some(games) {
        every game in games { game <= season.games }
      }
    }
}

pub spec fn has_sound_terms(season: Season, contract: Contract) -> Bool {
  season.sponsors.has(contract.sponsor)
    and (every version in contract.shorter { version < contract.seconds })
    and contract.first_game <= (contract.last_game else season.games) <= season.games
    and (if contract.max_per_game is some(most) {
      most * ((contract.last_game else season.games) - contract.first_game + 1) >= contract.showings
    })
    and if contract.only_in is some(kinds) {
      kinds.size >= 1 and every kind in kinds { is_stoppage(season, kind) }
    }
}

pub spec fn is_stoppage(season: Season, kind: Str) -> Bool {
  any stoppage in season.stoppages { stoppage.kind == kind }
}

// The seconds that a break is expected to last, or 0 for an unknown kind, which never starts.
pub spec fn break_length(season: Season, kind: Str, expected: Seconds?) -> Int {
  usual = season.stoppages.first_where(stoppage => stoppage.kind == kind) else return 0
  expected else usual.seconds
}

pub spec fn are_distinct(names: [Name]) -> Bool {
  every later in 0..names.size {
    every earlier in 0..later { names[earlier] != names[later] }
  }
}

pub spec fn rivals(season: Season, one: Int, other: Int) -> Bool {
  0 <= one < season.contracts.size
    and 0 <= other < season.contracts.size
    and season.contracts[one].sponsor != season.contracts[other].sponsor
    and any group in season.rivals {
      group.has(season.contracts[one].sponsor) and group.has(season.contracts[other].sponsor)
    }
}

pub spec fn keeps_rivals_apart(season: Season, cues: [Cue]) -> Bool {
  every at in 1..cues.size {
    if cues[at - 1].item is :spot(one) and cues[at].item is :spot(other) {
      not rivals(season, one, other)
    }
  }
}

pub spec fn is_required(announcement: Announcement, game: Int) -> Bool {
  games = announcement.games else return true
  any listed in games { listed == game }
}

// The list begins with the waiting announcements that fit, in order, and has no others.
pub spec fn leads_with_waiting(cues: [Cue], seconds: Int, waiting: [Announcement]) -> Bool {
  announcements_lead(cues)
    and announces_all_that_fit(cues, seconds, waiting)
    and announces_only(cues, waiting)
    and announces_in_order(cues, waiting)
}

pub spec fn announcements_lead(cues: [Cue]) -> Bool {
  every at in 1..cues.size {
    if cues[at].item is :announcement(_) { cues[at - 1].item is :announcement(_) }
  }
}

pub spec fn announcement_time(cues: [Cue]) -> Int {
  cues.sum(cue => if cue.item is :announcement(_) { cue.seconds } else { 0 })
}

// An announcement is left out only if it wouldn't fit even with every spot removed.
pub spec fn announces_all_that_fit(cues: [Cue], seconds: Int, waiting: [Announcement]) -> Bool {
  every announcement in waiting {
    cues.has(Cue { item: :announcement(announcement.name), seconds: announcement.seconds })
      or announcement_time(cues) + announcement.seconds > seconds
  }
}

pub spec fn announces(cues: [Cue], name: Str) -> Bool {
  any cue in cues { cue.item is :announcement(cued) and cued == name }
}

// Each announcement that's cued is one that's waiting, at its whole length.
pub spec fn announces_only(cues: [Cue], waiting: [Announcement]) -> Bool {
  every cue in cues {
    if cue.item is :announcement(name) {
      any announcement in waiting {
        announcement.name == name and announcement.seconds == cue.seconds
      }
    }
  }
}

// The announcements that are cued are in the order that they wait in. So if those have distinct
// names, none is cued twice.
pub spec fn announces_in_order(cues: [Cue], waiting: [Announcement]) -> Bool {
  every later in 0..cues.size {
    if cues[later].item is :announcement(second) {
      every earlier in 0..later {
        cues[earlier].item is :announcement(first) and waits_before(waiting, first, second)
      }
    }
  }
}

spec fn waits_before(waiting: [Announcement], first: Str, second: Str) -> Bool {
  any later in 0..waiting.size {
    waiting[later].name == second and any earlier in 0..later { waiting[earlier].name == first }
  }
}

// Each added announcement is left out only for those that were added before it, and nothing else
// plays ahead of one.
pub spec fn puts_added_first(cues: [Cue], seconds: Int, added: [Announcement]) -> Bool {
  chooses_in_order(cues, seconds, added) and every later in 0..cues.size {
    if is_one_of(cues[later], added) {
      every earlier in 0..later { is_one_of(cues[earlier], added) }
    }
  }
}

// An announcement is left out only if those before it that are cued leave it no time.
pub spec fn chooses_in_order(cues: [Cue], seconds: Int, announcements: [Announcement]) -> Bool {
  every at, announcement in announcements {
    announces(cues, announcement.name)
      or time_given(cues, announcements[..at]) + announcement.seconds > seconds
  }
}

// The same, when they're taken from the lowest rank up, and those that tie are taken in order.
pub spec fn chooses_by_rank(
  cues: [Cue],
  seconds: Int,
  waiting: [Announcement],
  ranks: [Int],
) -> Bool {
  is_cued = waiting.map(announcement => announces(cues, announcement.name))
  ranks.size == waiting.size and every at, announcement in waiting {
    is_cued[at] or time_ranked_before(waiting, ranks, is_cued, at) + announcement.seconds > seconds
  }
}

pub spec fn time_ranked_before(
  waiting: [Announcement],
  ranks: [Int],
  is_cued: [Bool],
  at: Int,
) -> Int {
  require 0 <= at < waiting.size and waiting.size == ranks.size == is_cued.size

  range_list(0, waiting.size).sum(other => {
    if is_cued[other] and ranks_before(ranks, other, at) { waiting[other].seconds } else { 0 }
  })
}

// The rank that claims give an added announcement, which is below any number of chances. The code
// has its own in announcements.stet.
pub const added_rank = -1

pub spec fn ranks_before(ranks: [Int], one: Int, other: Int) -> Bool {
  ranks.get(one) is some(own)
    and ranks.get(other) is some(others)
    and (own < others or (own == others and one < other))
}

pub spec fn time_given(cues: [Cue], announcements: [Announcement]) -> Int {
  announcements.sum(one => if announces(cues, one.name) { one.seconds } else { 0 })
}

spec fn is_one_of(cue: Cue, announcements: [Announcement]) -> Bool {
  cue.item is :announcement(name) and any one in announcements { one.name == name }
}

pub spec fn have_distinct_names(announcements: [Announcement]) -> Bool {
  every later in 0..announcements.size {
    every earlier in 0..later { announcements[earlier].name != announcements[later].name }
  }
}

pub spec fn is_version(contract: Contract, seconds: Int) -> Bool {
  seconds == contract.seconds or any version in contract.shorter { version == seconds }
}

pub spec fn has_only_sold_versions(season: Season, cues: [Cue]) -> Bool {
  every cue in cues {
    if cue.item is :spot(at) {
      at < season.contracts.size and is_version(season.contracts[at], cue.seconds)
    }
  }
}

pub spec fn has_its_house_length(season: Season, cue: Cue) -> Bool {
  if cue.item is :house(at) {
    at < season.house.size and cue.seconds == season.house[at].seconds
  }
}

pub spec fn has_house_spot(cues: [Cue], spot: Int) -> Bool {
  any cue in cues { cue.item is :house(at) and at == spot }
}

pub spec fn repeats_no_house_spot(cues: [Cue]) -> Bool {
  every later, cue in cues {
    if cue.item is :house(_) {
      every earlier in 0..later { cues[earlier].item != cue.item }
    }
  }
}

// A house spot is left out only if it wouldn't fit at the end.
pub spec fn has_all_house_spots_that_fit(season: Season, cues: [Cue], seconds: Int) -> Bool {
  every at, spot in season.house {
    has_house_spot(cues, at) or length_of(cues) + spot.seconds > seconds
  }
}

pub spec fn spots_of(cues: [Cue], contract: Int) -> Int {
  cues.count(cue => cue.item is :spot(at) and at == contract)
}

// Whether a spot of this contract could go in before cues[place], after all the announcements.
pub spec fn is_open(season: Season, cues: [Cue], place: Int, contract: Int) -> Bool {
  0 <= place <= cues.size
    and (place == 0
      or not (cues[place - 1].item is :spot(before) and rivals(season, before, contract)))
    and (place == cues.size
      or cues[place].item is :house(_)
      or (cues[place].item is :spot(after) and not rivals(season, contract, after)))
}

// Whether some version of the contract's spot could be added, with the other cues as they are.
pub spec fn has_room_for(season: Season, cues: [Cue], seconds: Int, contract: Int) -> Bool {
  0 <= contract < season.contracts.size
    and fits(season.contracts[contract], seconds - length_of(cues))
    and any place in 0..=cues.size { is_open(season, cues, place, contract) }
}

pub spec fn fits(contract: Contract, seconds: Int) -> Bool {
  contract.seconds <= seconds or any version in contract.shorter { version <= seconds }
}

pub spec fn allows(contract: Contract, kind: Str) -> Bool {
  kinds = contract.only_in else return true
  any allowed in kinds { allowed == kind }
}

pub spec fn may_play(contract: Contract, game: Int, kind: Str) -> Bool {
  contract.first_game <= game and allows(contract, kind)
}

pub spec fn is_allowed(season: Season, cue: Cue, game: Int, kind: Str) -> Bool {
  if cue.item is :spot(at) {
    at < season.contracts.size and may_play(season.contracts[at], game, kind)
  }
}

// Whether a contract may have this many spots in a break and in a game, and be this far ahead of
// what's due.
pub spec fn keeps_limits(contract: Contract, in_break: Int, in_game: Int, ahead: Int) -> Bool {
  (if contract.max_per_break is some(most) { in_break <= most })
    and (if contract.max_per_game is some(most) { in_game <= most })
    and if contract.max_ahead is some(most) { ahead <= most }
}

// The most spots that a contract may have in a break of `game`, once it has completed this many in
// all and in that game.
pub spec fn allowance(
  season: Season,
  contract: Contract,
  game: Int,
  in_all: Int,
  in_game: Int,
) -> Int {
  unshown = contract.showings - in_all
  by_break = if contract.max_per_break is some(most) { most } else { unshown }
  by_game = if contract.max_per_game is some(most) { most - in_game } else { unshown }
  due = due_by(season, contract, game) - in_all
  by_lead = if contract.max_ahead is some(most) { due + most } else { unshown }
  min(min(unshown, by_break), min(by_game, by_lead))
}

// The promise's share for the contract's games up to this one, rounded up.
pub spec fn due_by(season: Season, contract: Contract, game: Int) -> Int {
  claim result <= contract.showings

  in_all = max((contract.last_game else season.games) - contract.first_game + 1, 1)
  played = min(max(game - contract.first_game + 1, 0), in_all)
  (contract.showings * played + in_all - 1) / in_all
}

// The usual breaks that are still to come and that the contract could play in, when `game` has had
// breaks of these kinds.
pub spec fn chances(season: Season, contract: Contract, game: Int, breaks: [Name]) -> Int {
  // Each kind of stoppage gives at most the product of two counts, so the sum fits in a Bid.
  claim if 0 <= game <= season.games { 0 <= result <= i128.max_value() }

  deadline = if contract.last_game is some(last) and last >= game { last } else { season.games }
  games = deadline - game + 1
  proof if 0 <= game <= season.games {
    sum_bounds(season.stoppages, usual => chances_in(contract, usual, games, breaks), 0, 1 << 62)
  }

  season.stoppages.sum(usual => chances_in(contract, usual, games, breaks))
}

// The contract's chances in one kind of stoppage, over this many games.
spec fn chances_in(contract: Contract, usual: Stoppage, games: Int, breaks: [Name]) -> Int {
  if not (allows(contract, usual.kind) and fits(contract, usual.seconds)) { return 0 }
  usual.per_game * games - min(breaks.count(kind => kind == usual.kind), usual.per_game)
}

// The usual breaks that are still to come in a game that has had these, and that are long enough.
pub spec fn announcement_chances(season: Season, seconds: Int, breaks: [Name]) -> Int {
  claim result >= 0 and (result > 0) == can_wait(season, seconds, breaks)

  season.stoppages.sum(stoppage => {
    if stoppage.seconds < seconds { return 0 }
    stoppage.per_game - min(breaks.count(kind => kind == stoppage.kind), stoppage.per_game)
  })
}

// Whether the game can still expect a break that's this long.
pub spec fn can_wait(season: Season, seconds: Int, breaks: [Name]) -> Bool {
  any stoppage in season.stoppages {
    seconds <= stoppage.seconds and breaks.count(kind => kind == stoppage.kind) < stoppage.per_game
  }
}
