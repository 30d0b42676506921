// Why a book keeps its promises about which announcements go first, and about limits.
part of book

proof fn joins_the_added(before: Book, after: Book, place: Int, latest: Announcement) {
  require after.season == before.season and after.game == before.game
  require after.showings == before.showings and 0 <= place <= before.waiting.size
  require after.waiting == before.waiting[..place] + [latest] + before.waiting[place..]
  require not before.season_awaits(latest.name)
  require every one in before.waiting[place..] { before.season_awaits(one.name) }
  claim after.added() == before.added() + [latest] and after.scheduled() == before.scheduled()

  (ahead, behind) = (before.waiting[..place], before.waiting[place..])
  prove behind.filter(one => not before.season_awaits(one.name)).is_empty()
  prove before.added() == ahead.filter(one => not before.season_awaits(one.name))
  filter_join(ahead, behind, one => before.season_awaits(one.name))
}

// Announcements that lead the list and share the lowest rank are chosen in order.
proof fn lowest_go_in_order(
  cues: [Cue],
  seconds: Int,
  waiting: [Announcement],
  ranks: [Int],
  lowest: [Announcement],
) {
  require rules.chooses_by_rank(cues, seconds, waiting, ranks) and lowest.is_prefix_of(waiting)
  require every at, rank in ranks {
    if at < lowest.size { rank == -1 } else { rank >= 0 }
  }

  claim rules.chooses_in_order(cues, seconds, lowest)

  is_cued = waiting.map(announcement => rules.announces(cues, announcement.name))
  prove every at in 0..lowest.size {
    rules.time_ranked_before(waiting, ranks, is_cued, at) <= rules.time_given(cues, lowest[..at])
  } by {
    prove rules.time_ranked_before(waiting, ranks, is_cued, at)
      == range_list(0, at).sum(other => if is_cued[other] { waiting[other].seconds } else { 0 })
    prove lowest[..at] == waiting[..at]
  }
}

// Only another that's pressing can rank before an announcement that is.
proof fn pressing_go_first(book: Book, cues: [Cue], seconds: Int) {
  require rules.chooses_by_rank(cues, seconds, book.waiting, book.ranking())
  claim every one in book.pressing() {
    rules.announces(cues, one.name)
      or rules.time_given(cues, book.pressing()) + one.seconds > seconds
  }

  (waiting, ranks) = (book.waiting, book.ranking())
  is_cued = waiting.map(announcement => rules.announces(cues, announcement.name))

  prove every at, one in waiting {
    if book.is_pressing(one) {
      rules.time_ranked_before(waiting, ranks, is_cued, at)
        <= rules.time_given(cues, book.pressing())
    }
  }
}

spec fn are_tallies_of(
  season: Season,
  showings: [Showing],
  in_all: Map<Size, Int>,
  in_game: Map<(Size, Count), Int>,
  in_break: Map<(Item, Count, Size), Int>,
) -> Bool {
  (every at: Size {
    if is_limited(season, :spot(at)) { (in_all.get(at) else 0) == shown(showings, at) }
  })
    and (every key: (Size, Count) {
      if is_limited(season, :spot(key.0)) {
        (in_game.get(key) else 0) == shown_in(showings, key.0, key.1)
      }
    })
    and every key: (Item, Count, Size) {
      if is_limited(season, key.0) {
        (in_break.get(key) else 0) == shown_in_break(showings, key.0, key.1, key.2)
      }
    }
}

spec fn is_limited(season: Season, item: Item) -> Bool {
  item is :house(_)
    or (item is :spot(at) and season.contracts.get(at) is some(contract) and contract.has_limits())
}
