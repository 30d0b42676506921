// Decides what plays in one break, and in what order.
import ./cues { Cue, length_of }
import ./rules
import ./season { Announcement, Count, Season, Seconds }

// What one contract asks of a break. A list of bids has one for each of the season's contracts.
pub data Bid {
  limit: Count,   // the most times that it may play in this break
  due: Int,       // what it's owed by the end of this game, which is negative if it's ahead
  chances: i128,  // the later breaks that it can expect to fit in
}

// A contract's turns in a break are numbered from 0.
data Spot { contract: Size, turn: Size, seconds: Seconds }

// The sponsors' part of a break, as it's being filled.
type Lineup {
  spots: List<Spot>,
  turns: List<Size>,  // how many spots each contract has
  free: Int,          // seconds
}

spec fn turns_of(spots: [Spot], contract: Int) -> Int {
  spots.count(spot => spot.contract == contract)
}

spec fn time_of(spots: [Spot]) -> Int { spots.sum(spot => spot.seconds) }

spec fn are_apart(season: Season, spots: [Spot]) -> Bool {
  every at in 1..spots.size {
    not rules.rivals(season, spots[at - 1].contract, spots[at].contract)
  }
}

spec fn is_clear(season: Season, spots: [Spot], place: Int, contract: Int) -> Bool {
  0 <= place <= spots.size
    and (place == 0 or not rules.rivals(season, spots[place - 1].contract, contract))
    and (place == spots.size or not rules.rivals(season, contract, spots[place].contract))
}

spec fn can_add(season: Season, spots: [Spot], free: Int, contract: Int) -> Bool {
  0 <= contract < season.contracts.size
    and rules.fits(season.contracts[contract], free)
    and any place in 0..=spots.size { is_clear(season, spots, place, contract) }
}

spec fn Lineup.may_add(self, season: Season, bids: [Bid], contract: Size, place: Size) -> Bool {
  contract < bids.size == season.contracts.size
    and turns_of(@spots, contract) < bids[contract].limit
    and rules.fits(season.contracts[contract], @free)
    and is_clear(season, @spots, place, contract)
}

spec fn Lineup.is_full(self, season: Season, bids: [Bid]) -> Bool {
  every contract in 0..bids.size {
    if turns_of(@spots, contract) < bids[contract].limit {
      not can_add(season, @spots, @free, contract)
    }
  }
}

// What every step keeps true of a lineup.
spec fn Lineup.is_sound(self, season: Season, bids: [Bid]) -> Bool {
  @free >= 0
    and @turns.size == bids.size == season.contracts.size
    and are_apart(season, @spots)
    and (every spot in @spots {
      spot.contract < bids.size and rules.is_version(season.contracts[spot.contract], spot.seconds)
    })
    and every contract in 0..bids.size {
      @turns[contract] == turns_of(@spots, contract) <= bids[contract].limit
    }
}

// Returns a break's cue list: each waiting announcement that fits, and then the sponsors' spots.
pub fn fill(season: Season, seconds: Seconds, waiting: [Announcement], bids: [Bid]) -> List<Cue> {
  require bids.size == season.contracts.size
  claim length_of(result) <= seconds
  claim rules.announcements_lead(result)
  claim rules.announces_all_that_fit(result, seconds, waiting)
  claim rules.announces_only(result, waiting)
  claim if rules.have_distinct_names(waiting) { rules.announces_in_order(result, waiting) }
  claim rules.keeps_rivals_apart(season, result)
  claim rules.has_only_sold_versions(season, result)
  claim every contract, bid in bids { rules.spots_of(result, contract) <= bid.limit }
  claim every contract, bid in bids {
    if rules.spots_of(result, contract) < bid.limit {
      not rules.has_room_for(season, result, seconds, contract)
    }
  }

  announcements = announcements_for(seconds, waiting)
  spots = spots_for(season, seconds - announcements.sum(cue => cue.seconds), bids)
  announcements + spots.map(spot => Cue { item: :spot(spot.contract), seconds: spot.seconds })
}

fn announcements_for(seconds: Seconds, waiting: [Announcement]) -> List<Cue> {
  claim every cue in result { cue.item is :announcement(_) }
  claim length_of(result) == rules.announcement_time(result) <= seconds
  claim rules.announces_all_that_fit(result, seconds, waiting)
  claim rules.announces_only(result, waiting)
  claim if rules.have_distinct_names(waiting) { rules.announces_in_order(result, waiting) }

  var cues = List<Cue>(), free: Int = seconds
  for announcement in waiting {
    invariant 0 <= free == seconds - length_of(cues)

    if announcement.seconds <= free {
      cues.push(Cue { item: :announcement(announcement.name), seconds: announcement.seconds })
      free -= announcement.seconds
    }
  }

  cues
}

fn spots_for(season: Season, free: Int, bids: [Bid]) -> List<Spot> {
  proved require free >= 0 and bids.size == season.contracts.size
  claim time_of(result) <= free and are_apart(season, result)
  claim every spot in result {
    spot.contract < bids.size and rules.is_version(season.contracts[spot.contract], spot.seconds)
  }

  claim every contract, bid in bids { turns_of(result, contract) <= bid.limit }
  claim every contract, bid in bids {
    if turns_of(result, contract) < bid.limit {
      not can_add(season, result, free - time_of(result), contract)
    }
  }

  var lineup = Lineup { spots: [], turns: List.filled(bids.size, 0), free }

  // What's due gets its full length back before anything plays early.
  lineup.serve_due(season, bids)
  while lineup.most_urgent(season, bids, only_due: false) is some((contract, place)) {
    if lineup.turns[contract] < bids[contract].due {
      // An early spot made a place for one that a rival had blocked.
      lineup.serve_due(season, bids)
    } else {
      lineup.add(season, bids, contract, place)
    }
  }

  lineup.lengthen(season, bids, only_due: false)
  lineup.spots
}

// Adds the most urgent spot that's due and can play, until there's none, and then lengthens them.
// Every contract is considered afresh each time, since the last spot may have made a place for one
// that a rival had blocked.
fn Lineup.serve_due(edit self, season: Season, bids: [Bid]) {
  proved require @is_sound(season, bids)
  claim @is_sound(season, bids) and @free + time_of(@spots) == old (@free + time_of(@spots))

  while @most_urgent(season, bids, only_due: true) is some((contract, place)) {
    @add(season, bids, contract, place)
  }

  @lengthen(season, bids, only_due: true)
}

// Adds a spot in its shortest version.
fn Lineup.add(edit self, season: Season, bids: [Bid], contract: Size, place: Size) {
  proved require @is_sound(season, bids) and @may_add(season, bids, contract, place)
  claim @is_sound(season, bids) and @free + time_of(@spots) == old (@free + time_of(@spots))

  seconds = season.contracts[contract].shortest()
  @spots.insert(place, Spot { contract, turn: @turns[contract], seconds })
  @turns[contract] += 1
  @free -= seconds
}

// Spends the free time on longer versions, in playing order.
fn Lineup.lengthen(edit self, season: Season, bids: [Bid], only_due: Bool) {
  proved require @is_sound(season, bids)
  claim @is_sound(season, bids) and @free + time_of(@spots) == old (@free + time_of(@spots))
  claim if (old self).is_full(season, bids) { @is_full(season, bids) }

  for at in 0..@spots.size {
    spot = @spots[at]
    if only_due and spot.turn >= bids[spot.contract].due { continue }

    room = @free + spot.seconds
    seconds = season.contracts[spot.contract].longest_within(room)
      else panic("the version that's cued fits")
    @spots[at] = Spot { ..spot, seconds }
    @free = room - seconds
  }
}

// Returns the contract that should get the next spot, and its place. A tie goes to the one that's
// listed first.
fn Lineup.most_urgent(self, season: Season, bids: [Bid], only_due: Bool) -> (Size, Size)? {
  proved require @is_sound(season, bids)
  claim only_due or result is not none or @is_full(season, bids)

  // No contract that's due and could play is passed over for one that's ahead, has had more turns,
  // or has had as many and has more chances left.
  claim every other, bid in bids {
    if @turns[other] < min(bid.due, bid.limit) and can_add(season, @spots, @free, other) {
      result is some((chosen, _))
        and @turns[chosen] < bids[chosen].due
        and (@turns[chosen] < @turns[other]
          or (@turns[chosen] == @turns[other] and bids[chosen].chances <= bid.chances))
    }
  }

  claim if result is some((contract, place)) { @may_add(season, bids, contract, place) }

  var best: (Size, Size)? = none
  for contract, bid in bids {
    turns = @turns[contract]
    if turns >= bid.limit or (only_due and turns >= bid.due) { continue }
    if season.contracts[contract].shortest() > @free { continue }
    if best is some((leader, _)) and not is_more_urgent(bid, turns, bids[leader], @turns[leader]) {
      continue
    }

    if place_for(season, @spots, contract) is some(place) { best = (contract, place) }
  }

  best
}

// What's due comes before what's early, and first turns before repeats. Then the fewest chances
// left win, and then the most owed.
fn is_more_urgent(bid: Bid, turns: Size, other: Bid, other_turns: Size) -> Bool {
  (turns >= bid.due, turns, bid.chances, other.due)
    < (other_turns >= other.due, other_turns, other.chances, bid.due)
}

// Returns the last place where the contract wouldn't be next to a rival. The restart of play cuts
// from the end, so the more urgent spots that are already there should stay ahead if they can.
fn place_for(season: Season, spots: [Spot], contract: Size) -> Size? {
  claim if result is some(place) { is_clear(season, spots, place, contract) }
  claim if result is none {
    every place in 0..=spots.size { not is_clear(season, spots, place, contract) }
  }

  for place in reverse 0..spots.size + 1 {
    follows_rival = place > 0 and season.are_rivals(spots[place - 1].contract, contract)
    precedes_rival = place < spots.size and season.are_rivals(contract, spots[place].contract)
    if not follows_rival and not precedes_rival { return place }
  }

  none
}
