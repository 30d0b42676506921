// Checks the order of a cue list that has lost a cue. lineup.stet keeps these rules as it fills
// one.
import ./cues { Cue, are_rivals }
import ./lineup { Bid, standings_of }
import ./rules
import ./season { Season }
import ./urgency

// Whether each house spot that's ahead of a sponsor's stands directly between two due rivals.
pub fn has_house_spots_in_place(season: Season, bids: [Bid], cues: [Cue]) -> Bool {
  claim result == urgency.has_house_spots_in_place(season, standings_of(bids), cues)

  last_spot = cues.find_last_where(cue => cue.item is :spot(_)) else return true
  is_due = due_marks(bids, cues)
  for at in 0..last_spot {
    if cues[at].item is not :house(_) { continue }
    if at == 0 or not (is_due[at - 1] and is_due[at + 1]) { return false }
    if not are_rivals(season, cues[at - 1], cues[at + 1]) { return false }
  }

  true
}

// Whether each early spot that's ahead of a due one stands between two due rivals.
pub fn has_early_spots_in_place(season: Season, bids: [Bid], cues: [Cue]) -> Bool {
  spec standings = standings_of(bids)
  claim result == urgency.has_early_spots_in_place(season, standings, cues)

  is_due = due_marks(bids, cues)
  last_due = is_due.find_last_where(due => due) else return true
  last_rival = last_due_rivals(season, cues, is_due)

  var reach = 0  // the last due spot that has a due rival before `at`
  for at in 0..last_due {
    invariant reach == 0
      or any one in 0..at { urgency.are_due_rivals(season, standings, cues, one, reach) }
    invariant every one in 0..at {
      every other in 0..cues.size {
        if urgency.are_due_rivals(season, standings, cues, one, other) { other <= reach }
      }
    }

    invariant every done in 0..at {
      if cues[done].item is :spot(_) and not is_due[done] {
        urgency.has_due_rivals_around(season, standings, cues, done)
      }
    }

    :spot(contract) = cues[at].item else continue
    if is_due[at] { reach = max(reach, last_rival[contract]) } else if reach <= at { return false }
  }

  true
}

// For each contract, the position of the last due spot that's a rival's, or -1 if there's none.
fn last_due_rivals(season: Season, cues: [Cue], is_due: [Bool]) -> List<Int> {
  require is_due.size == cues.size
  claim result.size == season.contracts.size
  claim every contract, last in result { is_last_rival(season, cues, is_due, contract, 0, last) }

  groups = season.contracts.map(contract => season.groups_of(contract.sponsor))
  var last_rival = List.filled(season.contracts.size, -1)
  var is_seen = List.filled(season.contracts.size, false)
  for at, cue in reverse cues {
    invariant every one, last in last_rival { is_last_rival(season, cues, is_due, one, at, last) }
    invariant every seen in 0..is_seen.size {
      every one, last in last_rival {
        if is_seen[seen] and rules.rivals(season, one, seen) { last >= 0 }
      }
    }

    :spot(contract) = cue.item else continue
    if not is_due[at] or is_seen[contract] { continue }

    is_seen[contract] = true
    spec before = last_rival
    for other in 0..season.contracts.size {
      invariant every one, last in last_rival {
        last
          == if one < other and before[one] < 0 and rules.rivals(season, one, contract) {
            at
          } else {
            before[one]
          }
      }

      is_rival = groups[other].any(group => groups[contract].has(group))
        and season.contracts[other].sponsor != season.contracts[contract].sponsor
      if is_rival and last_rival[other] < 0 { last_rival[other] = at }
    }
  }

  last_rival
}

// Whether `last` is that position for a contract, among the cues from `from` on.
spec fn is_last_rival(
  season: Season,
  cues: [Cue],
  is_due: [Bool],
  contract: Int,
  from: Int,
  last: Int,
) -> Bool {
  (last == -1 or (last >= from and is_due_rival(season, cues, is_due, contract, last)))
    and every at in from..cues.size {
      if is_due_rival(season, cues, is_due, contract, at) { at <= last }
    }
}

spec fn is_due_rival(season: Season, cues: [Cue], is_due: [Bool], contract: Int, at: Int) -> Bool {
  0 <= at < cues.size == is_due.size
    and is_due[at]
    and cues[at].item is :spot(other)
    and rules.rivals(season, contract, other)
}

// Whether each cue is a due spot. A contract's first spots pay what it's due, and the rest are
// early.
fn due_marks(bids: [Bid], cues: [Cue]) -> List<Bool> {
  claim result.size == cues.size
  claim every at in 0..cues.size {
    result[at] == urgency.is_due_at(standings_of(bids), cues, at)
  }

  var turns: List<Size> = List.filled(bids.size, 0)
  var is_due = List.filled(cues.size, false)
  for at, cue in cues {
    invariant every contract, count in turns { count == rules.spots_of(cues[..at], contract) }

    :spot(contract) = cue.item else continue
    is_due[at] = turns[contract] < bids[contract].due
    turns[contract] += 1
  }

  is_due
}
