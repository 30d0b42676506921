// The terms in which claims say who a break favors. None of this runs, and like rules.stet, it
// calls nothing that fills a break.
import ./cues { Cue, Separator, Spot }
import ./promises { Bid }
import ./rules
import ./season { Contract, Season }

// All the rules about how the sponsors share `seconds`, the time that the announcements leave. A
// house spot between rivals may take time from lengths and early spots, and one that closes takes
// none.
pub spec fn is_fairly_shared(season: Season, bids: [Bid], spots: [Spot], seconds: Int) -> Bool {
  favors_the_fewest_chances(season, bids, spots, seconds)
    and favors_the_urgent(season, bids, spots, seconds)
    and plays_the_urgent_first(season, bids, spots)
    and plays_due_before_early(season, bids, spots)
    and lengthens_due_before_playing_early(season, bids, spots, seconds)
    and is_full(season, bids, spots, seconds - time_of(spots), only_due: false)
    and every spot in spots { is_longest(season, spot, seconds - time_of(spots)) }
}

// A contract never goes short of what's due for the sake of one that has more chances left. This is
// the spec's own rule, so it's stated without `outranks`.
pub spec fn favors_the_fewest_chances(
  season: Season,
  bids: [Bid],
  spots: [Spot],
  seconds: Int,
) -> Bool {
  every contract, bid in bids {
    as_pressed = spots.filter(spot => has_at_most(bids, spot.contract, bid.chances))
    if turns_of(spots, contract) < min(bid.due, bid.allowance)
        and not has_rival(season, as_pressed, contract) {
      as_pressed.sum(spot => spot.seconds) + shortest(season, contract) > seconds
    }
  }
}

pub spec fn has_at_most(bids: [Bid], contract: Int, chances: Int) -> Bool {
  bids.get(contract) is some(bid) and bid.chances <= chances
}

// Only a showing that's due may be a shorter version. A contract's first spots are its due ones.
pub spec fn shortens_only_due(season: Season, bids: [Bid], cues: [Cue]) -> Bool {
  every at, cue in cues {
    if cue.item is :spot(contract) and season.contracts.get(contract) is some(sold) {
      cue.seconds == sold.seconds or is_due(bids, contract, rules.spots_of(cues[..at], contract))
    }
  }
}

// A house spot plays ahead of a sponsor's only where it stands directly between two due rivals.
pub spec fn has_house_spots_in_place(season: Season, bids: [Bid], cues: [Cue]) -> Bool {
  every later in 0..cues.size {
    every at in 0..later {
      if cues[at].item is :house(_) and cues[later].item is :spot(_) {
        is_between_due_rivals(season, bids, cues, at)
      }
    }
  }
}

pub spec fn is_between_due_rivals(season: Season, bids: [Bid], cues: [Cue], at: Int) -> Bool {
  1 <= at < cues.size - 1
    and cues[at - 1].item is :spot(one)
    and cues[at + 1].item is :spot(other)
    and rules.rivals(season, one, other)
    and is_due(bids, one, rules.spots_of(cues[..at - 1], one))
    and is_due(bids, other, rules.spots_of(cues[..at + 1], other))
}

// A proof's lists have no size limit, but a Spot's turn is counted from the cues before it, and has
// to fit in a Size. No list that a program can hold is this long, so it leaves out no real break.
pub const max_cues = Size.largest()

// The sponsors' part of a cue list, which leaves out the house spots that close it.
pub spec fn spots_in(cues: [Cue]) -> [Spot] {
  require cues.size <= max_cues

  spots_before(cues, none)
}

// The same, where the last spot has this separator.
pub spec fn spots_before(cues: [Cue], separator: Separator?) -> [Spot] {
  require cues.size <= max_cues

  last = cues.last() else return []
  before = cues[..cues.size - 1]
  :spot(contract) = last.item else return spots_before(before, separator)
  spots_before(before, separator_ending(before))
    + [Spot { contract, turn: rules.spots_of(before, contract), seconds: last.seconds, separator }]
}

pub spec fn separator_ending(cues: [Cue]) -> Separator? {
  last = cues.last() else return none
  :house(house_spot) = last.item else return none
  Separator { house_spot, seconds: last.seconds }
}

pub spec fn turns_of(spots: [Spot], contract: Int) -> Int {
  spots.count(spot => spot.contract == contract)
}

// A spot's time, with its separator's.
pub spec fn span(spot: Spot) -> Int {
  spot.seconds + if spot.separator is some(separator) { separator.seconds } else { 0 }
}

pub spec fn time_of(spots: [Spot]) -> Int { spots.sum(spot => span(spot)) }

pub spec fn is_due(bids: [Bid], contract: Int, turn: Int) -> Bool {
  0 <= contract < bids.size and turn < bids[contract].due
}

pub spec fn is_clear(season: Season, spots: [Spot], place: Int, contract: Int) -> Bool {
  0 <= place <= spots.size
    and (place == 0
      or spots[place - 1].separator is not none
      or not rules.rivals(season, spots[place - 1].contract, contract))
    and (place == spots.size or not rules.rivals(season, contract, spots[place].contract))
}

// Whether the contract's next spot could go in before spots[place]. An early one has to follow all
// that are due.
pub spec fn may_go(season: Season, bids: [Bid], spots: [Spot], place: Int, contract: Int) -> Bool {
  is_clear(season, spots, place, contract)
    and (is_due(bids, contract, turns_of(spots, contract))
      or every at in place..spots.size { not is_due(bids, spots[at].contract, spots[at].turn) })
}

pub spec fn can_add(season: Season, bids: [Bid], spots: [Spot], free: Int, contract: Int) -> Bool {
  0 <= contract < season.contracts.size
    and least_length(season, bids, contract, turns_of(spots, contract)) <= free
    and any place in 0..=spots.size { may_go(season, bids, spots, place, contract) }
}

pub spec fn is_full(season: Season, bids: [Bid], spots: [Spot], free: Int, only_due: Bool) -> Bool {
  every contract in 0..bids.size {
    turn = turns_of(spots, contract)
    if turn < bids[contract].allowance and (not only_due or is_due(bids, contract, turn)) {
      not can_add(season, bids, spots, free, contract)
    }
  }
}

// Whether a spot is more urgent than a given turn of a contract.
pub spec fn outranks(bids: [Bid], spot: Spot, contract: Int, turn: Int) -> Bool {
  if not (spot.contract < bids.size and 0 <= contract < bids.size) { return false }

  (own, other) = (bids[spot.contract], bids[contract])
  if (spot.turn < own.due) != (turn < other.due) { return spot.turn < own.due }
  if turn < other.due and own.chances != other.chances { return own.chances < other.chances }
  if spot.turn != turn { return spot.turn < turn }
  if own.chances != other.chances { return own.chances < other.chances }
  if own.due != other.due { return own.due > other.due }
  spot.contract < contract
}

// Whether the break has a rival's spot that's more urgent than the contract's first. Nothing else
// can cost a contract a turn that's due, if there's time for it.
pub spec fn is_outranked_by_rival(
  season: Season,
  bids: [Bid],
  spots: [Spot],
  contract: Int,
) -> Bool {
  any spot in spots {
    rules.rivals(season, spot.contract, contract) and outranks(bids, spot, contract, 0)
  }
}

// Whether one of the contract's early turns may have had no place. A due spot stops it from
// following the turn before, and a more urgent rival plays there or later.
pub spec fn rival_may_block_early(
  season: Season,
  bids: [Bid],
  spots: [Spot],
  contract: Int,
) -> Bool {
  opaque
  any rival in 0..spots.size {
    any due in 0..=rival {
      any own in 0..due {
        blocks_early_turn(season, bids, spots[own], spots[due], spots[rival], contract)
      }
    }
  }
}

// Whether `due` and `rival` would do that to the contract's turn after `own`.
pub spec fn blocks_early_turn(
  season: Season,
  bids: [Bid],
  own: Spot,
  due: Spot,
  rival: Spot,
  contract: Int,
) -> Bool {
  own.contract == contract
    and not is_due(bids, contract, own.turn + 1)
    and is_due(bids, due.contract, due.turn)
    and rules.rivals(season, rival.contract, contract)
    and outranks(bids, rival, contract, own.turn + 1)
}

// Whether a rival may have cost a contract this turn, or delayed it, in either of those two ways.
pub spec fn rival_may_cost_turn(
  season: Season,
  bids: [Bid],
  spots: [Spot],
  contract: Int,
  turn: Int,
) -> Bool {
  is_outranked_by_rival(season, bids, spots, contract)
    or (not is_due(bids, contract, turn) and rival_may_block_early(season, bids, spots, contract))
}

// Whether the contract may have another spot, and only time can keep it out.
pub spec fn is_in_line(season: Season, bids: [Bid], spots: [Spot], contract: Int) -> Bool {
  0 <= contract < bids.size == season.contracts.size
    and turns_of(spots, contract) < bids[contract].allowance
    and not rival_may_cost_turn(season, bids, spots, contract, turns_of(spots, contract))
}

pub spec fn shortest(season: Season, contract: Int) -> Int {
  claim if season.contracts.get(contract) is some(sold) {
    rules.is_version(sold, result) and not rules.fits(sold, result - 1)
  }

  claim result >= 0

  sold = season.contracts.get(contract) else return 0
  min(sold.seconds, sold.shorter.min() else sold.seconds)
}

// The least time that a given turn of a contract can play in. An early one needs its full length.
pub spec fn least_length(season: Season, bids: [Bid], contract: Int, turn: Int) -> Int {
  claim result >= shortest(season, contract)

  sold = season.contracts.get(contract) else return 0
  if is_due(bids, contract, turn) { shortest(season, contract) } else { sold.seconds }
}

// The time that goes to spots that are more urgent than a given turn. If it's due, they have to
// make room for it by playing their shortest versions. For an early one, they give up nothing.
pub spec fn time_ahead(
  season: Season,
  bids: [Bid],
  spots: [Spot],
  contract: Int,
  turn: Int,
) -> Int {
  spots.sum(spot => {
    if not outranks(bids, spot, contract, turn) { return 0 }
    if is_due(bids, contract, turn) { shortest(season, spot.contract) } else { span(spot) }
  })
}

// Whether the more urgent spots alone leave no time for the contract's next turn.
pub spec fn is_crowded_out(
  season: Season,
  bids: [Bid],
  spots: [Spot],
  seconds: Int,
  contract: Int,
) -> Bool {
  turn = turns_of(spots, contract)
  ahead = time_ahead(season, bids, spots, contract, turn)
  ahead + least_length(season, bids, contract, turn) > seconds
}

// No time goes to less urgent spots that could have given a contract its next turn.
pub spec fn favors_the_urgent(season: Season, bids: [Bid], spots: [Spot], seconds: Int) -> Bool {
  every contract in 0..season.contracts.size {
    if is_in_line(season, bids, spots, contract) {
      is_crowded_out(season, bids, spots, seconds, contract)
    }
  }
}

pub spec fn has_rival(season: Season, spots: [Spot], contract: Int) -> Bool {
  any spot in spots { rules.rivals(season, spot.contract, contract) }
}

// The restart of play cuts from the end, so only a rival may put a spot before a more urgent one.
pub spec fn plays_the_urgent_first(season: Season, bids: [Bid], spots: [Spot]) -> Bool {
  every later in 0..spots.size {
    every earlier in 0..later {
      outranks(bids, spots[earlier], spots[later].contract, spots[later].turn)
        or has_rival(season, spots, spots[earlier].contract)
        or rival_may_cost_turn(season, bids, spots, spots[later].contract, spots[later].turn)
    }
  }
}

// An early spot plays ahead of a due one only where it stands between that one and a rival that's
// due too. This holds even for a contract that a rival outranks.
pub spec fn plays_due_before_early(season: Season, bids: [Bid], spots: [Spot]) -> Bool {
  every later, due in spots {
    every earlier in 0..later {
      early = spots[earlier]
      if is_due(bids, due.contract, due.turn) and not is_due(bids, early.contract, early.turn) {
        has_due_rival(season, bids, spots[..earlier], due.contract)
      }
    }
  }
}

pub spec fn has_due_rival(season: Season, bids: [Bid], spots: [Spot], contract: Int) -> Bool {
  any spot in spots {
    is_due(bids, spot.contract, spot.turn) and rules.rivals(season, spot.contract, contract)
  }
}

// Whether no longer version would fit, given this many more seconds.
pub spec fn is_longest(season: Season, spot: Spot, spare: Int) -> Bool {
  sold = season.contracts.get(spot.contract) else return false
  not (spot.seconds < sold.seconds <= spot.seconds + spare)
    and every version in sold.shorter { not (spot.seconds < version <= spot.seconds + spare) }
}

pub spec fn due_time(bids: [Bid], spots: [Spot]) -> Int {
  spots.sum(spot => if is_due(bids, spot.contract, spot.turn) { span(spot) } else { 0 })
}

// A due spot couldn't be longer even if nothing played early. That leaves out one that a rival
// outranks, since it may owe its place to an early spot.
pub spec fn lengthens_due_before_playing_early(
  season: Season,
  bids: [Bid],
  spots: [Spot],
  seconds: Int,
) -> Bool {
  every spot in spots {
    if is_due(bids, spot.contract, spot.turn)
        and not is_outranked_by_rival(season, bids, spots, spot.contract) {
      is_longest(season, spot, seconds - due_time(bids, spots))
    }
  }
}

pub spec fn are_due_longest(season: Season, bids: [Bid], spots: [Spot], spare: Int) -> Bool {
  every spot in spots {
    if is_due(bids, spot.contract, spot.turn) { is_longest(season, spot, spare) }
  }
}
