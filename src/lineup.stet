// Decides what plays in one break, and in what order. The steps are numbered as in README.md, under
// "How a break is filled".
import ./announcements
import ./cues { Cue, Separator, Spot, as_cues, cues_of, length_of }
import ./house
import ./promises { Bid }
import ./rules
import ./season { Announcement, Season, Seconds }
import ./urgency {
  can_add, due_time, has_due_rival, has_rival, is_clear, is_crowded_out, is_due, is_full,
  is_in_line, is_outranked_by_rival, least_length, may_go, outranks, rival_may_block_early,
  rival_may_cost_turn, time_ahead, time_of, turns_of,
}

part lineup/terms, proofs/cue_list, proofs/lineup, proofs/separators

// The sponsors' part of a break, as it's being filled.
type Lineup {
  spots: List<Spot>,
  turns: List<Size>,  // how many spots each contract has
  free: Int,          // seconds
}

// Returns a break's cue list: the waiting announcements that fit, the sponsors' spots, and then
// house spots. Each announcement has one of `ranks`, and the lowest are chosen first. `house_shown`
// has each house spot's completed showings.
pub fn fill(
  season: Season,
  seconds: Seconds,
  waiting: [Announcement],
  ranks: [i128],
  bids: [Bid],
  house_shown: [Size],
) -> List<Cue> {
  require ranks.size == waiting.size and bids.size == season.contracts.size
  require house_shown.size == season.house.size
  proved require rules.is_consistent(season)
  claim terminates
  claim length_of(result) <= seconds
  claim rules.announcements_lead(result)
  claim rules.announces_all_that_fit(result, seconds, waiting)
  claim rules.chooses_by_rank(result, seconds, waiting, ranks)
  claim rules.announces_only(result, waiting)
  claim rules.announces_in_order(result, waiting)
  claim rules.keeps_rivals_apart(season, result)
  claim rules.has_only_sold_versions(season, result)
  claim every cue in result { rules.has_its_house_length(season, cue) }
  claim rules.repeats_no_house_spot(result)
  claim rules.has_all_house_spots_that_fit(season, result, seconds)
  claim every contract, bid in bids { rules.spots_of(result, contract) <= bid.allowance }
  claim every contract, bid in bids {
    if rules.spots_of(result, contract) < min(bid.due, bid.allowance) {
      not rules.has_room_for(season, result, seconds, contract)
    }
  }

  claim urgency.has_house_spots_in_place(season, bids, result)
  claim urgency.shortens_only_due(season, bids, result)

  spec left = seconds - rules.announcement_time(result)
  claim urgency.is_fairly_shared(season, bids, urgency.spots_in(result), left)

  opening = announcements.opening(seconds, waiting, ranks)  // step 1
  free = seconds - opening.sum(cue => cue.seconds)

  spots = spots_for(season, free, bids)  // steps 2 to 5
  cues = cues_of(spots)
  spare = free - cues.sum(cue => cue.seconds)

  closing = house.closing(season, cues, spare, house_shown)  // step 6

  proof cue_list_keeps_rules(season, bids, opening, spots, closing, free - time_of(spots))
  proof cues_read_back(season, opening, spots, closing)
  proof lengths_read_back(season, bids, opening, spots)
  opening + cues + closing
}

// Shares `free` seconds among the sponsors. Due spots are lengthened before anything plays early,
// except one that a rival had blocked, which gets only the time that step 4's early spots leave.
fn spots_for(season: Season, free: Int, bids: [Bid]) -> List<Spot> {
  proved require rules.is_consistent(season) and free >= 0 and bids.size == season.contracts.size
  claim time_of(result) <= free and are_apart(season, result) and are_numbered(result)
  claim are_sold(season, result) and has_valid_separators(season, result)
  claim are_early_whole(season, bids, result)
  claim separates_rivals(season, bids, result, free - time_of(result))
  claim is_past_separating(season, bids, result, free - time_of(result))
  claim urgency.is_fairly_shared(season, bids, result, free)
  claim every contract, bid in bids { turns_of(result, contract) <= bid.allowance }

  var lineup = Lineup { spots: [], turns: List.filled(bids.size, 0), free }
  lineup.add_due_spots(season, bids)       // step 2
  lineup.lengthen_due_spots(season, bids)  // step 3
  lineup.add_blocked_spots(season, bids)   // step 4
  lineup.lengthen_due_spots(season, bids)  // step 3 again
  lineup.add_early_spots(season, bids)     // step 5

  proof full_is_served(season, bids, lineup.spots, free, false)
  proof urgency_favors_the_fewest_chances(season, bids, lineup.spots, free)
  lineup.spots
}

// Step 2 adds the most urgent spot that's due and can play, until there's none. Every contract is
// considered afresh each time, since the last spot may have made a place for one that a rival had
// blocked. When all are blocked, a house spot may make one.
fn Lineup.add_due_spots(edit self, season: Season, bids: [Bid]) {
  proved require @is_sound(season, bids) and @spots.is_empty()
  claim @is_sound(season, bids) and @seconds() == (old self).seconds()
  claim @are_all_due(bids) and @is_past_separating(season, bids)
  claim is_full(season, bids, @spots, @free, only_due: true)

  loop {
    decreases @free
    invariant @is_sound(season, bids) and @seconds() == (old self).seconds() and @are_all_due(bids)

    if @most_urgent(season, bids, only_due: true) is some((contract, place)) {
      @add(season, bids, contract, place)
    } else if not @add_separator(season, bids) {
      break
    }
  }
}

// Step 3 spends the free time on longer versions of the due spots, in playing order.
fn Lineup.lengthen_due_spots(edit self, season: Season, bids: [Bid]) {
  proved require @is_sound(season, bids) and is_full(season, bids, @spots, @free, only_due: true)
  claim @is_sound(season, bids) and @seconds() == (old self).seconds()
  spec total = (old self).seconds()
  claim @turns == old @turns
  claim if (old self).is_past_separating(season, bids) { @is_past_separating(season, bids) }
  claim if is_full(season, bids, old @spots, old @free, only_due: false) {
    is_full(season, bids, @spots, @free, only_due: false)
  }

  claim is_served(season, bids, @spots, total, only_due: true)
  claim @stays_settled_and_due(old self, season, bids) and @free <= old @free
  claim urgency.are_due_longest(season, bids, @spots, @free)
  claim if (old self).are_all_due(bids) { @is_settled(season, bids) }

  proof full_is_served(season, bids, @spots, total, true)
  proof full_ends_with_a_rival(season, bids, @spots, @free)
  for at in 0..@spots.size {
    invariant @is_sound(season, bids) and @seconds() == total
    invariant @stays_settled_and_due(old self, season, bids) and @free <= old @free
    invariant every done in @spots[..at] {
      if is_due(bids, done.contract, done.turn) { urgency.is_longest(season, done, @free) }
    }

    spot = @spots[at]
    if spot.turn >= bids[spot.contract].due { continue }

    room = @free + spot.seconds
    seconds = season.contracts[spot.contract].longest_within(room)
      else panic("the version that's cued fits")
    proof lengthening_is_fair(season, bids, @spots, total, at, seconds)
    proof lengthening_keeps_lengths(season, bids, @spots, total, at, seconds)
    proof lengthening_keeps_order(season, bids, @spots, @free, at, seconds)
    @spots[at] = Spot { ..spot, seconds }
    @free = room - seconds
  }

  prove if @are_all_due(bids) { due_time(bids, @spots) == time_of(@spots) }
}

// A due spot that still fits is blocked by a rival, so step 4 adds early spots, which may make a
// place for it. A showing matters more than its length, so none is lengthened until this is over.
fn Lineup.add_blocked_spots(edit self, season: Season, bids: [Bid]) {
  proved require @is_sound(season, bids) and @is_settled(season, bids) and @are_all_due(bids)
  claim @is_sound(season, bids) and @seconds() == (old self).seconds() and @is_settled(season, bids)
  claim @can_add_no_more_due(season, bids) and is_full(season, bids, @spots, @free, only_due: true)
  claim if (old self).is_past_separating(season, bids) { @is_past_separating(season, bids) }

  while @has_time_for_due(season, bids, @free) {
    decreases @free

    (contract, place) = @most_urgent(season, bids, only_due: false) else break
    @add(season, bids, contract, place)
  }
}

// Step 5 fills what's left with early spots.
fn Lineup.add_early_spots(edit self, season: Season, bids: [Bid]) {
  proved require @is_sound(season, bids) and @is_done_with_due(season, bids)
  claim @is_sound(season, bids) and @seconds() == (old self).seconds()
  claim @is_done_with_due(season, bids) and is_full(season, bids, @spots, @free, only_due: false)

  while @most_urgent(season, bids, only_due: false) is some((contract, place)) {
    decreases @free
    invariant @is_sound(season, bids) and @seconds() == (old self).seconds()
    invariant @is_done_with_due(season, bids)

    @add(season, bids, contract, place)
  }
}

// Puts the shortest house spot that's left at the end, if a due spot would fit after it. Returns
// whether it did.
fn Lineup.add_separator(edit self, season: Season, bids: [Bid]) -> Bool {
  proved require @is_sound(season, bids) and @are_all_due(bids)
  proved require is_full(season, bids, @spots, @free, only_due: true)
  claim @is_sound(season, bids) and @seconds() == (old self).seconds() and @are_all_due(bids)
  claim if result {
    @free < old @free
  } else {
    self == old self and @is_past_separating(season, bids)
  }

  proof separators_read_back(season, @spots)
  house_spot = house.shortest_not_in(season, cues_of(@spots)) else return false
  seconds = season.house[house_spot].seconds
  if not @has_time_for_due(season, bids, @free - seconds) { return false }

  separator = Separator { house_spot, seconds }
  proof full_ends_with_a_rival(season, bids, @spots, @free)
  proof full_is_served(season, bids, @spots, @seconds(), true)
  proof separating_is_fair(season, bids, @spots, @seconds(), separator)
  proof separating_keeps_separators(season, bids, @spots, @free, separator)

  // The last spot is a rival of every due spot that fits, so nothing will come between these two.
  @spots[@spots.size - 1].separator = separator
  @free -= seconds
  true
}

// Whether another due spot would fit in `seconds`.
fn Lineup.has_time_for_due(self, season: Season, bids: [Bid], seconds: Int) -> Bool {
  proved require @is_sound(season, bids)
  claim result == @fits_more_due(season, bids, seconds)

  for contract, bid in bids {
    if @turns[contract] < min(bid.due, bid.allowance)
        and season.contracts[contract].shortest() <= seconds {
      return true
    }
  }

  false
}

// The length at which a contract's next spot goes in: its shortest if it's due, and else in full.
fn Lineup.next_length(self, season: Season, bids: [Bid], contract: Size) -> Seconds {
  proved require contract < bids.size and @turns.size == bids.size == season.contracts.size
  claim result == least_length(season, bids, contract, @turns[contract])

  sold = season.contracts[contract]
  if @turns[contract] < bids[contract].due { sold.shortest() } else { sold.seconds }
}

// Adds a contract's next spot.
fn Lineup.add(edit self, season: Season, bids: [Bid], contract: Size, place: Size) {
  proved require @is_sound(season, bids) and @may_add(season, bids, contract, place)

  // Nothing plays early while the free time could make a due spot longer, unless it may let another
  // due spot in.
  proved require is_due(bids, contract, turns_of(@spots, contract))
    or urgency.are_due_longest(season, bids, @spots, @free)
    or @fits_more_due(season, bids, @free)

  claim @is_sound(season, bids) and @seconds() == (old self).seconds()
  claim if (old self).is_settled(season, bids) { @is_settled(season, bids) }
  claim if (old self).is_past_separating(season, bids) { @is_past_separating(season, bids) }
  spec spot = (old self).next_spot(season, bids, contract)
  claim @spots == inserted(old @spots, place, spot) and @free == old @free - spot.seconds

  proof adding_stays_settled(season, bids, @spots, @seconds(), place, spot)
  proof adding_keeps_order(season, bids, @spots, @seconds(), place, spot)
  proof adding_keeps_numbers(season, bids, @spots, @free, place, spot)
  proof adding_keeps_early_behind(season, bids, @spots, @free, place, spot)
  proof adding_keeps_separators(season, bids, @spots, @free, place, spot)
  proof adding_is_fair(season, bids, @spots, @seconds(), place, spot)

  seconds = @next_length(season, bids, contract)
  @spots.insert(place, Spot { contract, turn: @turns[contract], seconds })
  @turns[contract] += 1
  @free -= seconds
}

// Returns the contract that should get the next spot, and its place. A tie goes to the one that's
// listed first.
fn Lineup.most_urgent(self, season: Season, bids: [Bid], only_due: Bool) -> (Size, Size)? {
  proved require @is_sound(season, bids)
  claim if result is none { is_full(season, bids, @spots, @free, only_due) }
  claim if result is some((contract, place)) { @may_add(season, bids, contract, place) }

  var best: (Size, Size)? = none
  for contract, bid in bids {
    invariant if best is some((leader, place)) {
      leader < contract
        and @turns[leader] < bids[leader].allowance
        and (not only_due or @turns[leader] < bids[leader].due)
        and least_length(season, bids, leader, @turns[leader]) <= @free
        and is_last_clear(season, @spots, place, leader)
        and may_go(season, bids, @spots, place, leader)
    }

    invariant every other in 0..contract {
      if @turns[other] < bids[other].allowance
          and (not only_due or @turns[other] < bids[other].due)
          and can_add(season, bids, @spots, @free, other) {
        best is some((leader, _))
          and (leader == other
            or outranks(bids, @next_spot(season, bids, leader), other, @turns[other]))
      }
    }

    turns = @turns[contract]
    if turns >= bid.allowance or (only_due and turns >= bid.due) { continue }
    if @next_length(season, bids, contract) > @free { continue }
    if best is some((leader, _)) and not is_more_urgent(bid, turns, bids[leader], @turns[leader]) {
      continue
    }

    if @place_for(season, bids, contract) is some(place) { best = (contract, place) }
  }

  best
}

// What's due comes before what's early, and the fewest chances left come first. Contracts with as
// many take turns, starting with the most owed.
fn is_more_urgent(bid: Bid, turns: Size, other: Bid, other_turns: Size) -> Bool {
  is_owed = turns < bid.due
  if is_owed != (other_turns < other.due) { return is_owed }
  if is_owed {
    return (bid.chances, turns, other.due) < (other.chances, other_turns, bid.due)
  }

  // Early showings always go by turns, or spare time would play one contract's whole season in a
  // row, with nobody to stand between it and a rival.
  (turns, bid.chances, other.due) < (other_turns, other.chances, bid.due)
}

// Returns the last place where the contract's next spot wouldn't be beside a rival. The restart of
// play cuts from the end, so the more urgent spots that are already there should stay ahead if they
// can, and an early spot never goes ahead of one that's due.
fn Lineup.place_for(self, season: Season, bids: [Bid], contract: Size) -> Size? {
  proved require @is_sound(season, bids) and contract < bids.size
  claim if result is some(place) {
    may_go(season, bids, @spots, place, contract) and is_last_clear(season, @spots, place, contract)
  }

  claim if result is none {
    every place in 0..=@spots.size { not may_go(season, bids, @spots, place, contract) }
  }

  spots = @spots
  is_early = @turns[contract] >= bids[contract].due
  for place in reverse 0..spots.size + 1 {
    if is_early and spots.get(place) is some(next) and next.turn < bids[next.contract].due { break }

    follows_rival = place > 0
      and spots[place - 1].separator is none
      and season.are_rivals(spots[place - 1].contract, contract)
    precedes_rival = place < spots.size and season.are_rivals(contract, spots[place].contract)
    if not follows_rival and not precedes_rival { return place }
  }

  none
}
