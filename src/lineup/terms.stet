// The terms in which claims about a partly filled break are written.
part of lineup

spec fn are_numbered(spots: [Spot]) -> Bool {
  every at in 0..spots.size { spots[at].turn == turns_of(spots[..at], spots[at].contract) }
}

spec fn are_apart(season: Season, spots: [Spot]) -> Bool {
  every at in 1..spots.size {
    spots[at - 1].separator is not none
      or not rules.rivals(season, spots[at - 1].contract, spots[at].contract)
  }
}

spec fn is_last_clear(season: Season, spots: [Spot], place: Int, contract: Int) -> Bool {
  is_clear(season, spots, place, contract)
    and every later in place + 1..=spots.size { not is_clear(season, spots, later, contract) }
}

spec fn are_sold(season: Season, spots: [Spot]) -> Bool {
  every spot in spots {
    spot.contract < season.contracts.size
      and rules.is_version(season.contracts[spot.contract], spot.seconds)
  }
}

spec fn are_early_whole(season: Season, bids: [Bid], spots: [Spot]) -> Bool {
  every spot in spots {
    is_due(bids, spot.contract, spot.turn)
      or (season.contracts.get(spot.contract) is some(sold) and spot.seconds == sold.seconds)
  }
}

// Whether a spot is the most urgent that could be added.
spec fn is_next(season: Season, bids: [Bid], spots: [Spot], free: Int, spot: Spot) -> Bool {
  spot.contract < bids.size
    and spot.separator is none
    and spot.turn == turns_of(spots, spot.contract) < bids[spot.contract].allowance
    and spot.seconds == least_length(season, bids, spot.contract, spot.turn) <= free
    and every other in 0..bids.size {
      if turns_of(spots, other) < bids[other].allowance
          and can_add(season, bids, spots, free, other) {
        other == spot.contract or outranks(bids, spot, other, turns_of(spots, other))
      }
    }
}

spec fn Lineup.next_spot(self, season: Season, bids: [Bid], contract: Size) -> Spot {
  require contract < @turns.size == season.contracts.size

  turn = @turns[contract]
  Spot { contract, turn, seconds: least_length(season, bids, contract, turn) }
}

spec fn Lineup.may_add(self, season: Season, bids: [Bid], contract: Size, place: Size) -> Bool {
  contract < @turns.size == season.contracts.size
    and is_next(season, bids, @spots, @free, @next_spot(season, bids, contract))
    and is_last_clear(season, @spots, place, contract)
    and may_go(season, bids, @spots, place, contract)
}

spec fn Lineup.seconds(self) -> Int { @free + time_of(@spots) }

spec fn Lineup.fits_more_due(self, season: Season, bids: [Bid], seconds: Int) -> Bool {
  @turns.size == bids.size == season.contracts.size and any contract, bid in bids {
    @turns[contract] < min(bid.due, bid.allowance)
      and rules.fits(season.contracts[contract], seconds)
  }
}

// No due spot can be added, whatever goes in first.
spec fn Lineup.can_add_no_more_due(self, season: Season, bids: [Bid]) -> Bool {
  not @fits_more_due(season, bids, @free) or is_full(season, bids, @spots, @free, only_due: false)
}

// What steps 2 to 4 achieve. No due spot can be lengthened or added, even after a house spot.
spec fn Lineup.is_done_with_due(self, season: Season, bids: [Bid]) -> Bool {
  @is_settled(season, bids)
    and urgency.are_due_longest(season, bids, @spots, @free)
    and @can_add_no_more_due(season, bids)
    and @is_past_separating(season, bids)
}

// What every step keeps true of a lineup.
spec fn Lineup.is_sound(self, season: Season, bids: [Bid]) -> Bool {
  @free >= 0
    and @turns.size == bids.size == season.contracts.size
    and are_apart(season, @spots)
    and are_numbered(@spots)
    and are_sold(season, @spots)
    and are_early_whole(season, bids, @spots)
    and has_valid_separators(season, @spots)
    and separates_rivals(season, bids, @spots, @free)
    and is_ordered(season, bids, @spots)
    and keeps_early_behind(season, bids, @spots, @free)
    and is_fair(season, bids, @spots, @seconds())
    and every contract in 0..bids.size {
      @turns[contract] == turns_of(@spots, contract) <= bids[contract].allowance
    }
}
