// Why an announcement is left out only for those that rank before it.
part of announcements

// The time that goes to those that are chosen, of the first `count` announcements.
spec fn time_chosen(waiting: [Announcement], is_chosen: [Bool], count: Int) -> Int {
  require 0 <= count <= waiting.size == is_chosen.size

  range_list(0, count).sum(at => if is_chosen[at] { waiting[at].seconds } else { 0 })
}

proof fn choosing_takes_time(waiting: [Announcement], is_chosen: [Bool], at: Int) {
  require 0 <= at < waiting.size == is_chosen.size and not is_chosen[at]
  claim time_chosen(waiting, is_chosen.with_item_at(at, true), waiting.size)
    == time_chosen(waiting, is_chosen, waiting.size) + waiting[at].seconds
}

spec fn has_had_its_turn(
  seconds: Int,
  waiting: [Announcement],
  ranks: [Int],
  is_chosen: [Bool],
  at: Int,
) -> Bool {
  0 <= at < waiting.size
    and waiting.size == ranks.size == is_chosen.size
    and (is_chosen[at]
      or rules.time_ranked_before(waiting, ranks, is_chosen, at) + waiting[at].seconds > seconds)
}

// What's known of the choice is known of any cue list that has those announcements.
proof fn choice_reads_back(
  cues: [Cue],
  seconds: Int,
  waiting: [Announcement],
  ranks: [Int],
  is_chosen: [Bool],
) {
  require waiting.size == ranks.size == is_chosen.size
  require every at in 0..waiting.size { has_had_its_turn(seconds, waiting, ranks, is_chosen, at) }
  require every at in 0..waiting.size {
    if is_chosen[at] { rules.announces(cues, waiting[at].name) }
  }

  claim rules.chooses_by_rank(cues, seconds, waiting, ranks)
  claim every at in 0..waiting.size {
    is_chosen[at] or time_chosen(waiting, is_chosen, waiting.size) + waiting[at].seconds > seconds
  }
}
