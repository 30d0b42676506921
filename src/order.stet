// Checks the order of a cue list that has lost a cue. lineup.stet keeps these rules as it fills
// one.
import ./cues { Cue, are_rivals }
import ./lineup { Bid }
import ./season { Season }

// Whether each house spot that's ahead of a sponsor's stands directly between two due rivals.
pub fn has_house_spots_in_place(season: Season, bids: [Bid], cues: [Cue]) -> Bool {
  last_spot = cues.find_last_where(cue => cue.item is :spot(_)) else return true
  is_due = due_marks(bids, cues)
  for at in 0..last_spot {
    if cues[at].item is not :house(_) { continue }
    if at == 0 or not (is_due[at - 1] and is_due[at + 1]) { return false }
    if not are_rivals(season, cues[at - 1], cues[at + 1]) { return false }
  }

  true
}

// Whether each cue is a due spot. A contract's first spots pay what it's due, and the rest are
// early.
fn due_marks(bids: [Bid], cues: [Cue]) -> List<Bool> {
  var turns: List<Size> = List.filled(bids.size, 0)
  var is_due = List.filled(cues.size, false)
  for at, cue in cues {
    :spot(contract) = cue.item else continue
    is_due[at] = turns[contract] < bids[contract].due
    turns[contract] += 1
  }

  is_due
}
