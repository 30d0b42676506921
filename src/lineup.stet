// Decides what plays in one break, and in what order.
import ./cues { Cue }
import ./season { Announcement, Count, Season, Seconds }

// What one contract asks of a break. A list of bids has one for each of the season's contracts.
pub data Bid {
  limit: Count,   // the most times that it may play in this break
  due: Int,       // what it's owed by the end of this game, which is negative if it's ahead
  chances: i128,  // the later breaks that it can expect to fit in
}

data Spot { contract: Size, seconds: Seconds }

// The sponsors' part of a break, as it's being filled.
type Lineup {
  spots: List<Spot>,
  turns: List<Size>,  // how many spots each contract has
  free: Int,          // seconds
}

// Returns a break's cue list: each waiting announcement that fits, and then the sponsors' spots.
pub fn fill(season: Season, seconds: Seconds, waiting: [Announcement], bids: [Bid]) -> List<Cue> {
  require bids.size == season.contracts.size

  var cues = List<Cue>(), free: Int = seconds
  for announcement in waiting {
    if announcement.seconds <= free {
      cues.push(Cue { item: :announcement(announcement.name), seconds: announcement.seconds })
      free -= announcement.seconds
    }
  }

  var lineup = Lineup { spots: [], turns: List.filled(bids.size, 0), free }

  // What's due gets its full length back before anything plays early.
  lineup.add_spots(season, bids, only_due: true)
  lineup.lengthen(season)
  lineup.add_spots(season, bids, only_due: false)
  lineup.lengthen(season)

  cues + lineup.spots.map(spot => Cue { item: :spot(spot.contract), seconds: spot.seconds })
}

// Adds the most urgent spot that can play, in its shortest version, until there's none. Every
// contract is considered afresh each time, since the last spot may have made a place for one that a
// rival had blocked.
fn Lineup.add_spots(edit self, season: Season, bids: [Bid], only_due: Bool) {
  while @most_urgent(season, bids, only_due) is some((contract, place)) {
    seconds = season.contracts[contract].shortest()
    @spots.insert(place, Spot { contract, seconds })
    @turns[contract] += 1
    @free -= seconds
  }
}

// Spends the free time on longer versions, in playing order.
fn Lineup.lengthen(edit self, season: Season) {
  for at in 0..@spots.size {
    spot = @spots[at]
    room = @free + spot.seconds
    seconds = season.contracts[spot.contract].longest_within(room)
      else panic("the version that's cued fits")
    @spots[at] = Spot { contract: spot.contract, seconds }
    @free = room - seconds
  }
}

// Returns the contract that should get the next spot, and its place. A tie goes to the one that's
// listed first.
fn Lineup.most_urgent(self, season: Season, bids: [Bid], only_due: Bool) -> (Size, Size)? {
  var best: (Size, Size)? = none
  for contract, bid in bids {
    turns = @turns[contract]
    if turns >= bid.limit or (only_due and turns >= bid.due) { continue }
    if season.contracts[contract].shortest() > @free { continue }
    if best is some((leader, _)) and not is_more_urgent(bid, turns, bids[leader], @turns[leader]) {
      continue
    }

    if place_for(season, @spots, contract) is some(place) { best = (contract, place) }
  }

  best
}

// What's due comes before what's early, and first turns before repeats. Then the fewest chances
// left win, and then the most owed.
fn is_more_urgent(bid: Bid, turns: Size, other: Bid, other_turns: Size) -> Bool {
  (turns >= bid.due, turns, bid.chances, other.due)
    < (other_turns >= other.due, other_turns, other.chances, bid.due)
}

// Returns the last place where the contract wouldn't be next to a rival. The restart of play cuts
// from the end, so the more urgent spots that are already there should stay ahead if they can.
fn place_for(season: Season, spots: [Spot], contract: Size) -> Size? {
  for place in reverse 0..spots.size + 1 {
    follows_rival = place > 0 and season.are_rivals(spots[place - 1].contract, contract)
    precedes_rival = place < spots.size and season.are_rivals(contract, spots[place].contract)
    if not follows_rival and not precedes_rival { return place }
  }

  none
}
