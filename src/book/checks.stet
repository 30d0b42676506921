// Quick tests of a saved book's record, which run each time that it's read. Each is proved to agree
// with a plain statement of its rule in terms.stet.
part of book

// Whether every showing kept its limits. It counts everything in one pass.
fn kept_limits(season: Season, showings: [Showing]) -> Bool {
  claim never panics
  claim if is_in_order(showings) { result == are_within_limits(season, showings) }

  var contracts = List.filled(season.contracts.size, ShowingCounts {})
  var house = List.filled(season.house.size, ShowingCounts {})
  for done, showing in showings {
    // The counts cover the showings so far, and all of those kept their limits.
    invariant every at, counts in contracts { counts.is_up_to(showings, done, :spot(at)) }
    invariant every at, counts in house { counts.is_up_to(showings, done, :house(at)) }
    invariant if is_in_order(showings) {
      every at in 0..done { showings[at].is_within_limits(season, showings[..at]) }
    }

    // Other claims refuse a position that's out of range.
    if showing.cue.item is :house(at) and at < house.size {
      house[at] = house[at].after(showing)
      if house[at].in_break > 1 { return false }
    } else if showing.cue.item is :spot(at) and season.contracts.get(at) is some(contract) {
      counts = contracts[at].after(showing)
      ahead = counts.in_all - promises.due_by(season, contract, showing.game)
      if contract.max_per_break is some(most) and counts.in_break > most { return false }
      if contract.max_per_game is some(most) and counts.in_game > most { return false }
      if contract.max_ahead is some(most) and ahead > most { return false }
      contracts[at] = counts
    }
  }

  true
}

// How often something has been shown in all, and in the game and the break of its latest showing.
data ShowingCounts {
  game: Count = 0,
  break_number: Size = 0,
  in_all: Size = 0,
  in_game: Size = 0,
  in_break: Size = 0,
}

fn ShowingCounts.after(self, showing: Showing) -> ShowingCounts {
  is_same_game = showing.game == @game
  is_same_break = is_same_game and showing.break_number == @break_number
  ShowingCounts {
    game: showing.game,
    break_number: showing.break_number,
    in_all: @in_all + 1,
    in_game: if is_same_game { @in_game + 1 } else { 1 },
    in_break: if is_same_break { @in_break + 1 } else { 1 },
  }
}

// Whether no rivals played back to back. It looks each sponsor up only once.
fn kept_rivals_apart(season: Season, showings: [Showing]) -> Bool {
  claim never panics
  claim result == every at in 1..showings.size {
    not played_after_rival(season, showings[at], showings[at - 1])
  }

  groups = season.contracts.map(contract => season.groups_of(contract.sponsor))
  for at in 1..showings.size {
    last = showings[at - 1]
    next = showings[at]
    if last.game != next.game or last.break_number != next.break_number { continue }
    :spot(one) = last.cue.item else continue
    :spot(other) = next.cue.item else continue
    if max(one, other) >= season.contracts.size { continue }  // Another claim refuses this.
    if season.contracts[one].sponsor == season.contracts[other].sponsor { continue }
    if groups[one].any(group => groups[other].has(group)) { return false }
  }

  true
}
