// Why what's known of the spots is known of the cue list that's made from them.
part of lineup

spec fn are_announcements(cues: [Cue]) -> Bool {
  every cue in cues { cue.item is :announcement(_) }
}

spec fn are_house_cues(cues: [Cue]) -> Bool {
  every cue in cues { cue.item is :house(_) }
}

proof fn cue_list_keeps_rules(
  season: Season,
  bids: [Bid],
  opening: [Cue],
  spots: [Spot],
  closing: [Cue],
  free: Int,
) {
  require are_announcements(opening) and bids.size == season.contracts.size
  require every cue in closing { house.is_spare(season, as_cues(spots), cue) }
  require rules.repeats_no_house_spot(closing)
  require are_apart(season, spots) and are_sold(season, spots) and are_numbered(spots)
  require separates_rivals(season, bids, spots, free) and has_valid_separators(season, spots)
  require is_past_separating(season, bids, spots, free)
  require is_full(season, bids, spots, free, only_due: true)

  spec cues = opening + as_cues(spots) + closing
  claim last_separator(spots) is none
  claim rules.keeps_rivals_apart(season, cues) and rules.has_only_sold_versions(season, cues)
  claim every cue in cues { rules.has_its_house_length(season, cue) }
  claim rules.repeats_no_house_spot(cues)
  claim urgency.has_house_spots_in_place(season, bids, cues)
  claim every contract in 0..bids.size {
    if has_time_for_more(season, bids, spots, free - length_of(closing), contract) {
      every place in 0..=cues.size { not rules.is_open(season, cues, place, contract) }
    }
  } by {
    due_has_no_room(season, bids, opening, spots, closing, free, contract)
  }

  separators_read_back(season, spots)
  rivals_read_back(season, spots)
  house_spots_are_in_place(season, bids, opening, spots, closing)
}

proof fn cues_read_back(season: Season, opening: [Cue], spots: [Spot], closing: [Cue]) {
  require opening.size + as_cues(spots).size + closing.size <= urgency.max_cues
  require are_announcements(opening) and are_house_cues(closing)
  require are_numbered(spots) and last_separator(spots) is none

  spec cues = opening + as_cues(spots) + closing
  claim urgency.spots_in(cues) == spots
  claim rules.announcement_time(cues) == rules.announcement_time(opening)
  claim length_of(cues) == length_of(opening) + time_of(spots) + length_of(closing)
  claim every contract in 0..season.contracts.size {
    rules.spots_of(cues, contract) == turns_of(spots, contract)
  } by {
    turns_read_back(opening, spots, contract)
  }

  time_reads_back(spots)
  spots_read_back(opening, spots)
  closing_has_no_spots(opening + as_cues(spots), closing)
}

proof fn time_reads_back(spots: [Spot]) {
  claim length_of(as_cues(spots)) == time_of(spots)
  decreases spots.size

  if spots.size > 0 { time_reads_back(spots[..spots.size - 1]) }
}

proof fn turns_read_back(opening: [Cue], spots: [Spot], contract: Int) {
  require are_announcements(opening)
  claim rules.spots_of(opening + as_cues(spots), contract) == turns_of(spots, contract)
  decreases spots.size

  if spots.size > 0 { turns_read_back(opening, spots[..spots.size - 1], contract) }
}

proof fn lengths_read_back(season: Season, bids: [Bid], opening: [Cue], spots: [Spot]) {
  require are_announcements(opening)
  require are_numbered(spots) and are_early_whole(season, bids, spots)
  claim urgency.shortens_only_due(season, bids, opening + as_cues(spots))
  decreases spots.size

  last = spots.last() else return
  before = spots[..spots.size - 1]
  lengths_read_back(season, bids, opening, before)
  turns_read_back(opening, before, last.contract)
}

proof fn spots_read_back(opening: [Cue], spots: [Spot]) {
  require opening.size + as_cues(spots).size <= urgency.max_cues
  require are_announcements(opening) and are_numbered(spots)
  claim urgency.spots_before(opening + as_cues(spots), last_separator(spots)) == spots
  decreases opening.size + spots.size

  if spots.last() is some(last) {
    before = spots[..spots.size - 1]
    spots_read_back(opening, before)
    turns_read_back(opening, before, last.contract)
    ahead = opening + as_cues(before)
    prove urgency.separator_ending(ahead) == last_separator(before)
  } else if opening.size > 0 {
    spots_read_back(opening[..opening.size - 1], spots)
  }
}

proof fn closing_has_no_spots(cues: [Cue], closing: [Cue]) {
  require cues.size + closing.size <= urgency.max_cues and are_house_cues(closing)
  claim urgency.spots_in(cues + closing) == urgency.spots_in(cues)
  decreases closing.size

  if closing.size > 0 { closing_has_no_spots(cues, closing[..closing.size - 1]) }
}

proof fn separators_read_back(season: Season, spots: [Spot]) {
  require has_valid_separators(season, spots)

  spec cues = as_cues(spots)
  claim every at in 0..season.house.size {
    rules.has_house_spot(cues, at) == is_separator(spots, at)
  }

  claim every cue in cues { rules.has_its_house_length(season, cue) }
  claim rules.repeats_no_house_spot(cues)

  decreases spots.size

  if spots.size > 0 { separators_read_back(season, spots[..spots.size - 1]) }
}

proof fn rivals_read_back(season: Season, spots: [Spot]) {
  require are_apart(season, spots) and are_sold(season, spots)
  claim rules.keeps_rivals_apart(season, as_cues(spots))
  claim rules.has_only_sold_versions(season, as_cues(spots))
  decreases spots.size

  if spots.size > 0 { rivals_read_back(season, spots[..spots.size - 1]) }
}

proof fn neighbors_read_back(season: Season, bids: [Bid], opening: [Cue], spots: [Spot]) {
  require are_announcements(opening)
  require are_numbered(spots) and has_due_rivals_around(season, bids, spots)

  spec cues = opening + as_cues(spots)
  claim every at in 0..cues.size - 1 {
    if cues[at].item is :house(_) { urgency.is_between_due_rivals(season, bids, cues, at) }
  }

  decreases spots.size

  last = spots.last() else return
  before = spots[..spots.size - 1]
  ahead = opening + as_cues(before)
  neighbors_read_back(season, bids, opening, before)
  stays_between(season, bids, ahead, cues)
  if last_separator(before) is not none {
    first = spots[..spots.size - 2]
    turns_read_back(opening, before, last.contract)
    turns_read_back(opening, first, spots[spots.size - 2].contract)
  }
}

proof fn stays_between(season: Season, bids: [Bid], cues: [Cue], longer: [Cue]) {
  require cues.is_prefix_of(longer)
  claim every at in 0..cues.size {
    if urgency.is_between_due_rivals(season, bids, cues, at) {
      urgency.is_between_due_rivals(season, bids, longer, at)
    }
  }
}

proof fn house_spots_are_in_place(
  season: Season,
  bids: [Bid],
  opening: [Cue],
  spots: [Spot],
  closing: [Cue],
) {
  require are_announcements(opening) and are_house_cues(closing)
  require are_numbered(spots) and has_due_rivals_around(season, bids, spots)
  claim urgency.has_house_spots_in_place(season, bids, opening + as_cues(spots) + closing)

  neighbors_read_back(season, bids, opening, spots)
}

// A cue list has one more place for each separator, but that follows a rival.
proof fn places_read_back(season: Season, spots: [Spot], contract: Int) {
  require separators_follow_rivals(season, spots, contract)
  require every place in 0..spots.size { not is_clear(season, spots, place, contract) }
  claim every place in 0..as_cues(spots).size {
    not rules.is_open(season, as_cues(spots), place, contract)
  }

  decreases spots.size

  if spots.size > 0 { places_read_back(season, spots[..spots.size - 1], contract) }
}

// A due spot that could follow a closing house spot would have gone in after it as a separator.
proof fn due_has_no_room(
  season: Season,
  bids: [Bid],
  opening: [Cue],
  spots: [Spot],
  closing: [Cue],
  free: Int,
  contract: Int,
) {
  require are_announcements(opening) and bids.size == season.contracts.size
  require every cue in closing { house.is_spare(season, as_cues(spots), cue) }
  require separates_rivals(season, bids, spots, free) and has_valid_separators(season, spots)
  require is_past_separating(season, bids, spots, free)
  require is_full(season, bids, spots, free, only_due: true)

  spec cues = opening + as_cues(spots) + closing
  claim if has_time_for_more(season, bids, spots, free - length_of(closing), contract) {
    every place in 0..=cues.size { not rules.is_open(season, cues, place, contract) }
  }

  if not has_time_for_more(season, bids, spots, free - length_of(closing), contract) { return }
  separators_read_back(season, spots)

  // So nothing closes the break, and the places among the spots are all that there are.
  prove closing.is_empty()
  places_read_back(season, spots, contract)
}
