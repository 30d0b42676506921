// Checks the order of a cue list that has lost a cue. lineup.stet keeps these rules as it fills
// one.
import ./cues { Cue, are_rivals }
import ./lineup { Bid }
import ./season { Season }

// Whether each house spot that's ahead of a sponsor's stands directly between two due rivals.
pub fn has_house_spots_in_place(season: Season, bids: [Bid], cues: [Cue]) -> Bool {
  last_spot = cues.find_last_where(cue => cue.item is :spot(_)) else return true
  is_due = due_marks(bids, cues)
  for at in 0..last_spot {
    if cues[at].item is not :house(_) { continue }
    if at == 0 or not (is_due[at - 1] and is_due[at + 1]) { return false }
    if not are_rivals(season, cues[at - 1], cues[at + 1]) { return false }
  }

  true
}

// Whether each early spot that's ahead of a due one stands between two due rivals.
pub fn has_early_spots_in_place(season: Season, bids: [Bid], cues: [Cue]) -> Bool {
  is_due = due_marks(bids, cues)
  last_due = is_due.find_last_where(due => due) else return true
  last_rival = last_due_rivals(season, cues, is_due)

  var reach = 0  // the last due spot that has a due rival before `at`
  for at in 0..last_due {
    :spot(contract) = cues[at].item else continue
    if is_due[at] { reach = max(reach, last_rival[contract]) } else if reach <= at { return false }
  }

  true
}

// For each contract, the position of the last due spot that's a rival's, or -1 if there's none.
fn last_due_rivals(season: Season, cues: [Cue], is_due: [Bool]) -> List<Int> {
  var last_rival = List.filled(season.contracts.size, -1)
  var is_seen = List.filled(season.contracts.size, false)
  for at, cue in reverse cues {
    :spot(contract) = cue.item else continue
    if not is_due[at] or is_seen[contract] { continue }

    is_seen[contract] = true
    for other in 0..season.contracts.size {
      if last_rival[other] < 0 and season.are_rivals(other, contract) { last_rival[other] = at }
    }
  }

  last_rival
}

// Whether each cue is a due spot. A contract's first spots pay what it's due, and the rest are
// early.
fn due_marks(bids: [Bid], cues: [Cue]) -> List<Bool> {
  var turns: List<Size> = List.filled(bids.size, 0)
  var is_due = List.filled(cues.size, false)
  for at, cue in cues {
    :spot(contract) = cue.item else continue
    is_due[at] = turns[contract] < bids[contract].due
    turns[contract] += 1
  }

  is_due
}
