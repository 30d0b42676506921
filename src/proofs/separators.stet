// Why a house spot that goes between due rivals stays directly between two.
part of lineup

spec fn is_separator(spots: [Spot], house_spot: Int) -> Bool {
  any spot in spots {
    spot.separator is some(separator) and separator.house_spot == house_spot
  }
}

spec fn last_separator(spots: [Spot]) -> Separator? {
  last = spots.last() else return none
  last.separator
}

// Each separator is a different one of the season's house spots.
spec fn has_valid_separators(season: Season, spots: [Spot]) -> Bool {
  opaque
  every at, spot in spots {
    if spot.separator is some(separator) {
      separator.house_spot < season.house.size
        and separator.seconds == season.house[separator.house_spot].seconds
        and every earlier in 0..at { spots[earlier].separator != spot.separator }
    }
  }
}

// Each separator follows a due rival of the next spot, and of each due one that could still go in.
spec fn separates_rivals(season: Season, bids: [Bid], spots: [Spot], free: Int) -> Bool {
  opaque
  has_due_rivals_around(season, bids, spots)
    and (every contract in 0..bids.size {
      if has_time_for_more(season, bids, spots, free, contract) {
        separators_follow_rivals(season, spots, contract)
      }
    })
    and (last_separator(spots) is none
      or any contract in 0..bids.size { has_time_for_more(season, bids, spots, free, contract) })
}

spec fn has_due_rivals_around(season: Season, bids: [Bid], spots: [Spot]) -> Bool {
  every at, spot in spots {
    if spot.separator is not none {
      is_due(bids, spot.contract, spot.turn)
        and if spots.get(at + 1) is some(next) {
          is_due(bids, next.contract, next.turn)
            and rules.rivals(season, spot.contract, next.contract)
        }
    }
  }
}

spec fn separators_follow_rivals(season: Season, spots: [Spot], contract: Int) -> Bool {
  every spot in spots {
    spot.separator is none or rules.rivals(season, spot.contract, contract)
  }
}

// No due spot would fit after any house spot that's left.
spec fn is_past_separating(season: Season, bids: [Bid], spots: [Spot], free: Int) -> Bool {
  opaque
  every at, spare in season.house {
    is_separator(spots, at) or every contract in 0..bids.size {
      not has_time_for_more(season, bids, spots, free - spare.seconds, contract)
    }
  }
}

spec fn Lineup.is_past_separating(self, season: Season, bids: [Bid]) -> Bool {
  is_past_separating(season, bids, @spots, @free)
}

proof fn adding_keeps_separators(
  season: Season,
  bids: [Bid],
  spots: [Spot],
  free: Int,
  place: Int,
  spot: Spot,
) {
  require bids.size == season.contracts.size and is_next(season, bids, spots, free, spot)
  require may_go(season, bids, spots, place, spot.contract)
  require is_last_clear(season, spots, place, spot.contract)
  require separates_rivals(season, bids, spots, free) and has_valid_separators(season, spots)

  spec after = inserted(spots, place, spot)
  claim separates_rivals(season, bids, after, free - spot.seconds)
  claim has_valid_separators(season, after)
  claim if is_past_separating(season, bids, spots, free) {
    is_past_separating(season, bids, after, free - spot.seconds)
  }

  // Only a due spot can go in after a separator.
  prove if place > 0 and spots[place - 1].separator is not none {
    has_time_for_more(season, bids, spots, free, spot.contract)
  }
}

// When no due spot can go in, any that fits is blocked by the last spot.
proof fn full_ends_with_a_rival(season: Season, bids: [Bid], spots: [Spot], free: Int) {
  require bids.size == season.contracts.size and separates_rivals(season, bids, spots, free)
  require is_full(season, bids, spots, free, only_due: true)
  claim last_separator(spots) is none
  claim every contract in 0..bids.size {
    if has_time_for_more(season, bids, spots, free, contract) {
      spots.size > 0 and rules.rivals(season, spots[spots.size - 1].contract, contract)
    }
  }
}

spec fn separated(spots: [Spot], separator: Separator) -> [Spot] {
  require spots.size > 0

  spots.with_item_at(spots.size - 1, Spot { ..spots[spots.size - 1], separator })
}

proof fn separating_keeps_separators(
  season: Season,
  bids: [Bid],
  spots: [Spot],
  free: Int,
  separator: Separator,
) {
  require bids.size == season.contracts.size and spots.size > 0
  require separates_rivals(season, bids, spots, free) and has_valid_separators(season, spots)
  require is_full(season, bids, spots, free, only_due: true)
  require every spot in spots { is_due(bids, spot.contract, spot.turn) }
  require season.house.get(separator.house_spot) is some(spare)
    and spare.seconds == separator.seconds
  require not is_separator(spots, separator.house_spot)
  require any contract in 0..bids.size {
    has_time_for_more(season, bids, spots, free - separator.seconds, contract)
  }

  spec after = separated(spots, separator)
  claim separates_rivals(season, bids, after, free - separator.seconds)
  claim has_valid_separators(season, after)
}

// A separator goes in only once each due contract that no rival outranks has all that it can get.
proof fn separating_is_fair(
  season: Season,
  bids: [Bid],
  spots: [Spot],
  seconds: Int,
  separator: Separator,
) {
  require spots.size > 0 and last_separator(spots) is none
  require every spot in spots { is_due(bids, spot.contract, spot.turn) }
  require is_fair(season, bids, spots, seconds) and is_ordered(season, bids, spots)
  require is_served(season, bids, spots, seconds, only_due: true)

  spec after = separated(spots, separator)
  claim is_fair(season, bids, after, seconds)
  claim is_ordered(season, bids, after)
  claim keeps_early_behind(season, bids, after, seconds - time_of(after))

  prove every contract in 0..season.contracts.size {
    if rival_may_block_early(season, bids, spots, contract) {
      rival_may_block_early(season, bids, after, contract)
    }
  }

  prove keeps_rivals(season, bids, spots, after)
}
