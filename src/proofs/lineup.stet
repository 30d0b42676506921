// Why each step of filling the sponsors' time keeps the rules in rules.stet and urgency.stet.
part of lineup

spec fn inserted(spots: [Spot], place: Int, spot: Spot) -> [Spot] {
  require 0 <= place <= spots.size

  spots[..place] + [spot] + spots[place..]
}

// The place after a contract's own spot is clear, so its next one goes later than that. If that
// spot has a separator, it's due and the next is early, which goes later too.
proof fn adding_keeps_numbers(
  season: Season,
  bids: [Bid],
  spots: [Spot],
  free: Int,
  place: Int,
  spot: Spot,
) {
  require are_apart(season, spots) and are_numbered(spots)
  require is_last_clear(season, spots, place, spot.contract)
  require is_next(season, bids, spots, free, spot)
  require may_go(season, bids, spots, place, spot.contract)
  require separates_rivals(season, bids, spots, free)
  claim are_numbered(inserted(spots, place, spot))

  prove every at in place..spots.size {
    if spots[at].contract == spot.contract {
      spots[at].separator is none and is_clear(season, spots, at + 1, spot.contract)
    }
  }

  prove turns_of(spots[place..], spot.contract) == 0

  after = inserted(spots, place, spot)
  prove every at in 0..after.size {
    after[at].turn == turns_of(after[..at], after[at].contract)
  } by {
    if at > place {
      moved = spots[at - 1]
      others_keep_their_turns(spots[..at - 1], place, spot, moved.contract)
    }
  }
}

proof fn others_keep_their_turns(spots: [Spot], place: Int, spot: Spot, other: Int) {
  require 0 <= place <= spots.size and other != spot.contract
  claim turns_of(inserted(spots, place, spot), other) == turns_of(spots, other)
}

// Until a contract has been passed over, only a more urgent rival can leave it no place.
proof fn has_a_place(season: Season, bids: [Bid], spots: [Spot], free: Int, contract: Int) {
  require separates_rivals(season, bids, spots, free) and urgency.shortest(season, contract) <= free
  require are_apart(season, spots) and is_in_line(season, bids, spots, contract)
  require are_numbered(spots) and all_outrank(bids, spots, contract)
  claim any place in 0..=spots.size { may_go(season, bids, spots, place, contract) }

  // If it can't go last, it has a spot of its own, or a rival would outrank it.
  if may_go(season, bids, spots, spots.size, contract) { return }
  own = spots.find_last_where(spot => spot.contract == contract) else return
  prove turns_of(spots[own + 1..], contract) == 0
  last = spots[spots.size - 1]
  prove every due in own + 1..spots.size {
    not urgency.blocks_early_turn(season, bids, spots[own], spots[due], last, contract)
  }

  // It can follow its latest, or a rival would block its early turn.
  prove may_go(season, bids, spots, own + 1, contract)
}

proof fn adding_keeps_early_blocked(
  season: Season,
  bids: [Bid],
  spots: [Spot],
  place: Int,
  spot: Spot,
) {
  require 0 <= place <= spots.size

  spec after = inserted(spots, place, spot)
  claim every contract in 0..season.contracts.size {
    if rival_may_block_early(season, bids, spots, contract) {
      rival_may_block_early(season, bids, after, contract)
    }
  }
}

proof fn time_ahead_is_taken(season: Season, bids: [Bid], spots: [Spot], contract: Int, turn: Int) {
  require are_sold(season, spots)
  claim time_ahead(season, bids, spots, contract, turn) <= time_of(spots)
  claim time_ahead(season, bids, spots, contract, turn)
    <= time_ahead(season, bids, spots, contract, turn + 1)
}

proof fn adding_is_fair(
  season: Season,
  bids: [Bid],
  spots: [Spot],
  seconds: Int,
  place: Int,
  spot: Spot,
) {
  require are_apart(season, spots) and are_sold(season, spots) and 0 <= place <= spots.size
  require are_numbered(spots) and is_fair(season, bids, spots, seconds)
  require separates_rivals(season, bids, spots, seconds - time_of(spots))
  require is_next(season, bids, spots, seconds - time_of(spots), spot)
  claim is_fair(season, bids, inserted(spots, place, spot), seconds)

  adding_keeps_early_blocked(season, bids, spots, place, spot)
  after = inserted(spots, place, spot)
  prove every contract in 0..season.contracts.size {
    if is_in_line(season, bids, after, contract) {
      is_crowded_out(season, bids, after, seconds, contract)
        or has_lost_nothing(season, bids, after, contract)
    }
  } by {
    turn = turns_of(spots, contract)
    prove is_in_line(season, bids, spots, contract)
    time_ahead_is_taken(season, bids, spots, contract, turn)
    if contract == spot.contract {
      time_ahead_is_taken(season, bids, spots, contract, turn + 1)
    } else {
      if not is_crowded_out(season, bids, spots, seconds, contract) {
        // It could have been chosen, so the new spot is the more urgent.
        has_a_place(season, bids, spots, seconds - time_of(spots), contract)
      }
    }
  }
}

// A contract that has lost nothing has a place, so only time keeps it out of a full break.
proof fn full_is_served(season: Season, bids: [Bid], spots: [Spot], seconds: Int, only_due: Bool) {
  require are_apart(season, spots) and are_numbered(spots)
  require is_fair(season, bids, spots, seconds)
  require separates_rivals(season, bids, spots, seconds - time_of(spots))
  require is_full(season, bids, spots, seconds - time_of(spots), only_due)
  claim is_served(season, bids, spots, seconds, only_due)

  prove every contract in 0..season.contracts.size {
    if is_in_line(season, bids, spots, contract)
        and not is_crowded_out(season, bids, spots, seconds, contract) {
      any place in 0..=spots.size { may_go(season, bids, spots, place, contract) }
    }
  } by {
    has_a_place(season, bids, spots, seconds - time_of(spots), contract)
  }
}

proof fn lengthening_is_fair(
  season: Season,
  bids: [Bid],
  spots: [Spot],
  seconds: Int,
  at: Int,
  longer: Seconds,
) {
  require 0 <= at < spots.size and longer >= spots[at].seconds
  require is_due(bids, spots[at].contract, spots[at].turn)
  require is_fair(season, bids, spots, seconds)
    and is_served(season, bids, spots, seconds, only_due: true)

  spec after = spots.with_item_at(at, Spot { ..spots[at], seconds: longer })
  claim is_fair(season, bids, after, seconds)
    and is_served(season, bids, after, seconds, only_due: true)

  lengthening_keeps_early_blocked(season, bids, spots, at, longer)
}

// Only a contract with no more chances left can outrank a turn that's due.
proof fn urgency_favors_the_fewest_chances(
  season: Season,
  bids: [Bid],
  spots: [Spot],
  seconds: Int,
) {
  require bids.size == season.contracts.size and are_sold(season, spots)
  require urgency.favors_the_urgent(season, bids, spots, seconds)
  claim urgency.favors_the_fewest_chances(season, bids, spots, seconds)

  prove every contract, bid in bids {
    as_pressed = spots.filter(spot => urgency.has_at_most(bids, spot.contract, bid.chances))
    turn = turns_of(spots, contract)
    if turn < bid.due {
      time_ahead(season, bids, spots, contract, turn) <= as_pressed.sum(spot => spot.seconds)
    }
  }
}

spec fn all_outrank(bids: [Bid], spots: [Spot], contract: Int) -> Bool {
  every spot in spots { outranks(bids, spot, contract, turns_of(spots, contract)) }
}

// All the time that's been used was rightly used before the contract's next turn.
spec fn has_lost_nothing(season: Season, bids: [Bid], spots: [Spot], contract: Int) -> Bool {
  all_outrank(bids, spots, contract)
    and time_ahead(season, bids, spots, contract, turns_of(spots, contract)) == time_of(spots)
}

// This is favors_the_urgent, for a break that's only partly filled.
spec fn is_fair(season: Season, bids: [Bid], spots: [Spot], seconds: Int) -> Bool {
  opaque
  every contract in 0..season.contracts.size {
    if is_in_line(season, bids, spots, contract) {
      is_crowded_out(season, bids, spots, seconds, contract)
        or has_lost_nothing(season, bids, spots, contract)
    }
  }
}

// This is favors_the_urgent for every contract, or for just those whose next turn is due.
spec fn is_served(
  season: Season,
  bids: [Bid],
  spots: [Spot],
  seconds: Int,
  only_due: Bool,
) -> Bool {
  opaque
  every contract in 0..season.contracts.size {
    if is_in_line(season, bids, spots, contract)
        and (not only_due or is_due(bids, contract, turns_of(spots, contract))) {
      is_crowded_out(season, bids, spots, seconds, contract)
    }
  }
}

// Each due contract that no rival outranks has had all the turns and length that it can get.
spec fn is_settled(season: Season, bids: [Bid], spots: [Spot], seconds: Int) -> Bool {
  opaque
  is_served(season, bids, spots, seconds, only_due: true)
    and urgency.lengthens_due_before_playing_early(season, bids, spots, seconds)
}

proof fn adding_stays_settled(
  season: Season,
  bids: [Bid],
  spots: [Spot],
  seconds: Int,
  place: Int,
  spot: Spot,
) {
  require are_sold(season, spots)
    and 0 <= place <= spots.size
    and bids.size == season.contracts.size
  require is_next(season, bids, spots, seconds - time_of(spots), spot)

  spec after = inserted(spots, place, spot)
  claim if is_settled(season, bids, spots, seconds) { is_settled(season, bids, after, seconds) }

  if not is_settled(season, bids, spots, seconds) { return }
  time_ahead_is_taken(season, bids, spots, spot.contract, spot.turn)
  prove if is_due(bids, spot.contract, spot.turn) {
    is_outranked_by_rival(season, bids, spots, spot.contract)
  }

  prove every contract in 0..season.contracts.size {
    if is_outranked_by_rival(season, bids, spots, contract) {
      is_outranked_by_rival(season, bids, after, contract)
    }
  }

  prove every contract in 0..season.contracts.size {
    if is_in_line(season, bids, after, contract)
        and is_due(bids, contract, turns_of(after, contract)) {
      is_crowded_out(season, bids, after, seconds, contract)
    }
  } by {
    turn = turns_of(spots, contract)
    prove turns_of(after, contract) >= turn
    prove is_in_line(season, bids, spots, contract) and contract != spot.contract
    prove time_ahead(season, bids, after, contract, turn)
      >= time_ahead(season, bids, spots, contract, turn)
  }

  prove urgency.lengthens_due_before_playing_early(season, bids, after, seconds)
}

proof fn lengthening_keeps_lengths(
  season: Season,
  bids: [Bid],
  spots: [Spot],
  seconds: Int,
  at: Int,
  longer: Seconds,
) {
  require 0 <= at < spots.size and longer >= spots[at].seconds and are_sold(season, spots)

  spec after = spots.with_item_at(at, Spot { ..spots[at], seconds: longer })
  claim if urgency.lengthens_due_before_playing_early(season, bids, spots, seconds) {
    urgency.lengthens_due_before_playing_early(season, bids, after, seconds)
  }
}

spec fn Lineup.is_settled(self, season: Season, bids: [Bid]) -> Bool {
  is_settled(season, bids, @spots, @seconds())
}

spec fn Lineup.are_all_due(self, bids: [Bid]) -> Bool {
  every spot in @spots { is_due(bids, spot.contract, spot.turn) }
}

// It's still settled if it was before, and likewise its spots are still all due.
spec fn Lineup.stays_settled_and_due(self, before: Lineup, season: Season, bids: [Bid]) -> Bool {
  (if before.is_settled(season, bids) { @is_settled(season, bids) })
    and if before.are_all_due(bids) { @are_all_due(bids) }
}

spec fn is_ordered(season: Season, bids: [Bid], spots: [Spot]) -> Bool {
  opaque
  urgency.plays_the_urgent_first(season, bids, spots)
}

// A new spot goes last unless it has a rival, and is the least urgent unless one had blocked it.
proof fn adding_keeps_order(
  season: Season,
  bids: [Bid],
  spots: [Spot],
  seconds: Int,
  place: Int,
  spot: Spot,
) {
  require are_sold(season, spots) and is_last_clear(season, spots, place, spot.contract)
  require is_fair(season, bids, spots, seconds) and is_ordered(season, bids, spots)
  require is_next(season, bids, spots, seconds - time_of(spots), spot)
  require bids.size == season.contracts.size

  spec after = inserted(spots, place, spot)
  claim is_ordered(season, bids, after)

  adding_keeps_early_blocked(season, bids, spots, place, spot)
  prove place == spots.size or has_rival(season, spots, spot.contract)

  prove rival_may_cost_turn(season, bids, spots, spot.contract, spot.turn)
    or all_outrank(bids, spots, spot.contract)
  prove keeps_rivals(season, bids, spots, after)
}

spec fn keeps_rivals(season: Season, bids: [Bid], spots: [Spot], after: [Spot]) -> Bool {
  every contract in 0..season.contracts.size {
    (if has_rival(season, spots, contract) { has_rival(season, after, contract) })
      and if is_outranked_by_rival(season, bids, spots, contract) {
        is_outranked_by_rival(season, bids, after, contract)
      }
  }
}

// This is plays_due_before_early, for the due spots that could still go in too.
spec fn keeps_early_behind(season: Season, bids: [Bid], spots: [Spot], free: Int) -> Bool {
  opaque
  urgency.plays_due_before_early(season, bids, spots) and every contract in 0..bids.size {
    if has_time_for_more(season, bids, spots, free, contract) {
      has_rival_before_early(season, bids, spots, contract)
    }
  }
}

spec fn has_time_for_more(
  season: Season,
  bids: [Bid],
  spots: [Spot],
  free: Int,
  contract: Int,
) -> Bool {
  bids.get(contract) is some(bid)
    and turns_of(spots, contract) < min(bid.due, bid.allowance)
    and urgency.shortest(season, contract) <= free
}

spec fn has_rival_before_early(season: Season, bids: [Bid], spots: [Spot], contract: Int) -> Bool {
  every at, spot in spots {
    is_due(bids, spot.contract, spot.turn) or has_due_rival(season, bids, spots[..at], contract)
  }
}

// The first early spot goes in only when the last due one is a rival of each due spot that still
// fits, and no early spot ever goes ahead of that rival.
proof fn adding_keeps_early_behind(
  season: Season,
  bids: [Bid],
  spots: [Spot],
  free: Int,
  place: Int,
  spot: Spot,
) {
  require bids.size == season.contracts.size and is_next(season, bids, spots, free, spot)
  require may_go(season, bids, spots, place, spot.contract)
  require keeps_early_behind(season, bids, spots, free)

  spec after = inserted(spots, place, spot)
  claim keeps_early_behind(season, bids, after, free - spot.seconds)

  prove every contract in 0..bids.size {
    every at in 0..=spots.size {
      if has_due_rival(season, bids, spots[..at], contract) {
        has_due_rival(season, bids, after[..if at < place { at } else { at + 1 }], contract)
      }
    }
  }

  prove urgency.plays_due_before_early(season, bids, after)
  prove every contract in 0..bids.size {
    if has_time_for_more(season, bids, after, free - spot.seconds, contract) {
      has_rival_before_early(season, bids, after, contract)
    }
  }
}

proof fn lengthening_keeps_early_blocked(
  season: Season,
  bids: [Bid],
  spots: [Spot],
  at: Int,
  longer: Seconds,
) {
  require 0 <= at < spots.size

  spec after = spots.with_item_at(at, Spot { ..spots[at], seconds: longer })
  claim every contract in 0..season.contracts.size {
    if rival_may_block_early(season, bids, spots, contract) {
      rival_may_block_early(season, bids, after, contract)
    }
  }
}

proof fn lengthening_keeps_order(
  season: Season,
  bids: [Bid],
  spots: [Spot],
  free: Int,
  at: Int,
  longer: Seconds,
) {
  require 0 <= at < spots.size and longer >= spots[at].seconds
  require is_ordered(season, bids, spots) and keeps_early_behind(season, bids, spots, free)

  spec after = spots.with_item_at(at, Spot { ..spots[at], seconds: longer })
  claim is_ordered(season, bids, after)
  claim keeps_early_behind(season, bids, after, free + spots[at].seconds - longer)
}
