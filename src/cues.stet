// The entries of a cue list, which play in order from the start of a break with no gaps.
import json { Json }
import ./rules
import ./season { Name, Season, Seconds }

// A contract or a house spot is named by its position in the season's list of them.
pub type Item = announcement(Name) | spot(contract: Size) | house(spot: Size)

pub data Cue { item: Item, seconds: Seconds }

pub Cue is Json

// A sponsor's cue. A contract's turns in a break are numbered from 0, in playing order.
pub data Spot { contract: Size, turn: Size, seconds: Seconds, separator: Separator? = none }

// A house spot that plays straight after a sponsor's, so that a rival can follow.
pub data Separator { house_spot: Size, seconds: Seconds }

// The cues that play these spots and their separators.
pub fn cues_of(spots: [Spot]) -> List<Cue> {
  claim result == as_cues(spots)

  var cues = List<Cue>()
  for spot in spots {
    cues.push(Cue { item: :spot(spot.contract), seconds: spot.seconds })
    if spot.separator is some(separator) {
      cues.push(Cue { item: :house(separator.house_spot), seconds: separator.seconds })
    }
  }

  cues
}

pub spec fn as_cues(spots: [Spot]) -> [Cue] {
  claim every cue in result { cue.item is not :announcement(_) }

  last = spots.last() else return []
  cues =
    as_cues(spots[..spots.size - 1]) + [Cue { item: :spot(last.contract), seconds: last.seconds }]
  separator = last.separator else return cues
  cues + [Cue { item: :house(separator.house_spot), seconds: separator.seconds }]
}

pub spec fn length_of(cues: [Cue]) -> Int { cues.sum(cue => cue.seconds) }

// Whether two cues are spots of rival sponsors. It's run on a saved book's cues before their
// positions have been tested, so it allows for a contract that's out of range.
pub fn are_rivals(season: Season, one: Cue, other: Cue) -> Bool {
  claim result == (one.item is :spot(a) and other.item is :spot(b) and rules.rivals(season, a, b))

  (:spot(first), :spot(second)) = (one.item, other.item) else return false
  max(first, second) < season.contracts.size and season.are_rivals(first, second)
}

// How many cues have played to their end after `elapsed` seconds. One that ends just as play
// restarts is complete.
pub fn count_completed(cues: [Cue], elapsed: Int) -> Size {
  require elapsed >= 0
  claim result <= cues.size and length_of(cues[..result]) <= elapsed
  claim if result < cues.size { length_of(cues[..result + 1]) > elapsed }

  var left = elapsed
  for at, cue in cues {
    if cue.seconds > left { return at }
    left -= cue.seconds
  }

  cues.size
}

// The position of the cue that starts `start` seconds into the break.
pub fn find_start(cues: [Cue], start: Int) -> Size? {
  claim if result is some(at) { at < cues.size }
  claim every at in 0..cues.size {
    (result is some(found) and found == at) == (length_of(cues[..at]) == start)
  }

  var left = start
  for at, cue in cues {
    if left == 0 { return at }
    if left < cue.seconds { return none }
    left -= cue.seconds
  }

  none
}

test "a cue is complete only once its last second has played" {
  cues = [Cue { item: :announcement("exits"), seconds: 20 }, Cue { item: :spot(0), seconds: 30 }]
  expect [0, 19, 20, 49, 50, 900].map(elapsed => count_completed(cues, elapsed))
    == [0, 0, 1, 1, 2, 2]
}
