// Why a book keeps its promises about which announcements go first, and about limits.
part of book

proof fn joins_the_added(before: Book, after: Book, place: Int, latest: Announcement) {
  require after.season == before.season and after.game == before.game
  require after.showings == before.showings and 0 <= place <= before.waiting.size
  require after.waiting == before.waiting[..place] + [latest] + before.waiting[place..]
  require not before.season_awaits(latest.name)
  require every one in before.waiting[place..] { before.season_awaits(one.name) }
  claim after.added() == before.added() + [latest] and after.scheduled() == before.scheduled()

  (ahead, behind) = (before.waiting[..place], before.waiting[place..])
  prove behind.filter(one => not before.season_awaits(one.name)).is_empty()
  prove before.added() == ahead.filter(one => not before.season_awaits(one.name))
  filter_join(ahead, behind, one => before.season_awaits(one.name))
}

// Announcements that lead the list and share the lowest rank are chosen in order.
proof fn lowest_go_in_order(
  cues: [Cue],
  seconds: Int,
  waiting: [Announcement],
  ranks: [Int],
  lowest: [Announcement],
) {
  require rules.chooses_by_rank(cues, seconds, waiting, ranks) and lowest.is_prefix_of(waiting)
  require every at, rank in ranks {
    if at < lowest.size { rank == rules.added_rank } else { rank >= 0 }
  }

  claim rules.chooses_in_order(cues, seconds, lowest)

  is_cued = waiting.map(announcement => rules.announces(cues, announcement.name))
  prove every at in 0..lowest.size {
    rules.time_ranked_before(waiting, ranks, is_cued, at) <= rules.time_given(cues, lowest[..at])
  } by {
    prove rules.time_ranked_before(waiting, ranks, is_cued, at)
      == range_list(0, at).sum(other => if is_cued[other] { waiting[other].seconds } else { 0 })
    prove lowest[..at] == waiting[..at]
  }
}

// Only another that's pressing can rank before an announcement that is.
proof fn pressing_go_first(book: Book, cues: [Cue], seconds: Int) {
  require rules.chooses_by_rank(cues, seconds, book.waiting, book.ranking())
  claim every one in book.pressing() {
    rules.announces(cues, one.name)
      or rules.time_given(cues, book.pressing()) + one.seconds > seconds
  }

  (waiting, ranks) = (book.waiting, book.ranking())
  is_cued = waiting.map(announcement => rules.announces(cues, announcement.name))

  prove every at, one in waiting {
    if book.is_pressing(one) {
      rules.time_ranked_before(waiting, ranks, is_cued, at)
        <= rules.time_given(cues, book.pressing())
    }
  }
}

// Whether it counts the item in the first `done` showings. Out of order, it only stays in range.
spec fn ShowingCounts.is_up_to(self, showings: [Showing], done: Int, item: Item) -> Bool {
  require 0 <= done <= showings.size

  earlier = showings[..done]
  @in_break <= @in_game <= @in_all <= done
    and if is_in_order(showings) {
      @in_break == shown_in_break(earlier, item, @game, @break_number)
        and (if item is :spot(at) {
          @in_all == shown(earlier, at) and @in_game == shown_in(earlier, at, @game)
        })
        and (every at in 0..done {
          if showings[at].cue.item == item { showings[at].is_before(@game, @break_number + 1) }
        })
        and every at in done..showings.size { not showings[at].is_before(@game, @break_number) }
    }
}

proof fn record_is_in_order(showings: [Showing]) {
  require every at in 1..showings.size { showings[at].may_follow(showings[at - 1]) }
  claim is_in_order(showings)
  decreases showings.size

  if showings.size > 0 { record_is_in_order(showings[..showings.size - 1]) }
}

// The whole cue list could be completed within the limits, so any first part of it can.
proof fn resuming_keeps_limits(book: Book, cues: [Cue], completed: Int, after: [Showing]) {
  require book.phase is :in_break(under_way) and under_way == cues
  require 0 <= completed <= cues.size and after == book.recording(cues[..completed])
  claim is_in_order(after) and are_within_limits(book.season, after)

  record_is_in_order(book.showings)
  prove every at, showing in after { showing.is_within_limits(book.season, after[..at]) } by {
    if at >= book.showings.size { cue_keeps_limits(book, cues, at - book.showings.size) }
  }
}

spec fn Book.recording(self, cues: [Cue]) -> [Showing] {
  @showings + cues.map(cue => Showing { game: @game, break_number: @breaks.size, cue })
}

proof fn cue_keeps_limits(book: Book, cues: [Cue], at: Int) {
  require book.phase is :in_break(under_way) and under_way == cues
  require 0 <= at < cues.size

  spec showing = Showing { game: book.game, break_number: book.breaks.size, cue: cues[at] }
  spec earlier = book.recording(cues[..at])
  claim showing.is_within_limits(book.season, earlier)

  item = cues[at].item
  prove shown_in_break(earlier, item, book.game, book.breaks.size)
    == cues[..at].count(cue => cue.item == item)
  :spot(contract) = item else return
  ahead = rules.spots_of(cues[..at], contract)
  prove ahead < rules.spots_of(cues, contract)
  prove shown(earlier, contract) == shown(book.showings, contract) + ahead
}
