// Chooses the club's own spots for a break.
import ./cues { Cue, length_of }
import ./rules
import ./season { Season }

// Returns the house spots that follow `cues` and close a break, which has `free` seconds left.
// `shown` has each one's completed showings, and the fewest go first.
pub fn closing(season: Season, cues: [Cue], free: Int, shown: [Size]) -> List<Cue> {
  require free >= 0 and shown.size == season.house.size
  claim length_of(result) <= free and rules.repeats_no_house_spot(result)
  claim every cue in result { is_spare(season, cues, cue) }
  claim every at, spot in season.house {
    rules.has_house_spot(cues, at)
      or rules.has_house_spot(result, at)
      or length_of(result) + spot.seconds > free
  }

  order = not_in(season, cues).sorted_by(at => (shown[at], at))

  var chosen = List<Cue>(), left = free
  for step, at in order {
    invariant 0 <= left == free - length_of(chosen) and rules.repeats_no_house_spot(chosen)
    invariant every later in step..order.size { not rules.has_house_spot(chosen, order[later]) }
    invariant every done in order[..step] {
      rules.has_house_spot(chosen, done) or season.house[done].seconds > left
    }

    seconds = season.house[at].seconds
    if seconds <= left {
      chosen.push(Cue { item: :house(at), seconds })
      left -= seconds
    }
  }

  chosen
}

// The position of the shortest house spot that isn't in a cue list. A tie goes to the first listed.
pub fn shortest_not_in(season: Season, cues: [Cue]) -> Size? {
  claim if result is some(at) {
    at < season.house.size and not rules.has_house_spot(cues, at)
  }

  claim every other, spot in season.house {
    rules.has_house_spot(cues, other)
      or (result is some(at) and (season.house[at].seconds, at) <= (spot.seconds, other))
  }

  not_in(season, cues).min_by(at => (season.house[at].seconds, at))
}

// Whether a cue is one of the season's house spots, and isn't in the list.
pub spec fn is_spare(season: Season, cues: [Cue], cue: Cue) -> Bool {
  cue.item is :house(at)
    and rules.has_its_house_length(season, cue)
    and not rules.has_house_spot(cues, at)
}

// The positions of the house spots that aren't in a cue list, in the season's order.
fn not_in(season: Season, cues: [Cue]) -> List<Size> {
  claim every at in result {
    at < season.house.size and not rules.has_house_spot(cues, at)
  }

  claim every at in 0..season.house.size { rules.has_house_spot(cues, at) or result.has(at) }
  claim every later in 0..result.size {
    every earlier in 0..later { result[earlier] < result[later] }
  }

  var is_cued = List.filled(season.house.size, false)
  for done, cue in cues {
    invariant every at in 0..season.house.size {
      is_cued[at] == rules.has_house_spot(cues[..done], at)
    }

    if cue.item is :house(at) { is_cued[at] = true }
  }

  var spare = List<Size>()
  for at in 0..season.house.size {
    if not is_cued[at] { spare.push(at) }
  }

  spare
}
