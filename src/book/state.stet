// What a book holds, and the rules that it always keeps. Each method is proved to keep them, and a
// saved book is tested against them in order. Its refusal names the fields that the first broken
// claim reads, so merging or reordering claims would change that message.
part of book

pub type Book {
  pub readonly season: Season,
  pub readonly game: Count = 0,  // the latest to have started, or 0 before the season
  pub readonly phase: Phase = :between_games,
  pub readonly breaks: List<Name> = [],           // the kind of each of that game's breaks so far
  pub readonly waiting: List<Announcement> = [],  // still to be shown in this game
  pub readonly showings: List<Showing> = [],
  pub readonly missed: List<Missed> = [],
}
  // allow(slow-guard): a season's lists are short beside its record.
  claim rules.is_consistent(@season)
  claim @game <= @season.games and (@game >= 1 or @phase is :between_games)
  claim @game >= 1 or @breaks.is_empty()
  claim @phase is not :between_games or @waiting.is_empty()

  // allow(slow-guard): there are only a few kinds of stoppage.
  claim every kind in @breaks {
    any stoppage in @season.stoppages { stoppage.kind == kind }
  }

  // The break that's under way keeps the rules of a cue list.
  claim @phase is not :in_break(_) or not @breaks.is_empty()
  claim if @phase is :in_break(cues) { length_of(cues) <= Int.max_value() }
  claim if @phase is :in_break(cues) { rules.announcements_lead(cues) }
  claim if @phase is :in_break(cues) {
    every at in 1..cues.size { not are_rivals(@season, cues[at - 1], cues[at]) }
  }
  claim if @phase is :in_break(cues) { rules.has_only_sold_versions(@season, cues) }
  claim if @phase is :in_break(cues) {
    every cue in cues { rules.has_its_house_length(@season, cue) }
  }
  claim if @phase is :in_break(cues) and @breaks.last() is some(kind) {
    every cue in cues { rules.is_allowed(@season, cue, @game, kind) }
  }

  // allow(slow-guard): a break has only a few house spots.
  claim if @phase is :in_break(cues) { rules.repeats_no_house_spot(cues) }

  // allow(slow-guard): a game has only a few announcements.
  claim if @phase is :in_break(cues) {
    rules.announces_only(cues, @waiting) and rules.announces_in_order(cues, @waiting)
  }

  // The record has only breaks that are over, in order, and they kept those rules too. The kinds of
  // an earlier game's breaks aren't kept.
  claim every showing in @showings {
    showing.game >= 1
      and showing.break_number >= 1
      and showing.is_before(@game, @breaks.size + if @phase is :in_break(_) { 0 } else { 1 })
  }
  claim every showing in @showings { showing.was_sold(@season) }
  claim every showing in @showings { rules.has_its_house_length(@season, showing.cue) }
  claim every showing in @showings {
    if showing.game == @game and @breaks.get(showing.break_number - 1) is some(kind) {
      rules.is_allowed(@season, showing.cue, @game, kind)
    }
  }
  claim every at in 1..@showings.size { @showings[at].may_follow(@showings[at - 1]) }
  claim kept_rivals_apart(@season, @showings)
  claim kept_limits(@season, @showings)

  claim every item in @missed {
    1 <= item.game <= @game and (item.game < @game or @phase is :between_games)
  }

  // Nobody gets more showings than they bought, even if all of the current break plays.
  // allow(slow-guard): the book is the crew's own, and a long season's takes milliseconds to test.
  claim every at, contract in @season.contracts {
    shown(@showings, at) + cued(@phase, at) <= contract.showings
  }

  // Nor does anybody go over a limit in the latest game.
  // allow(slow-guard): it costs about as much as the last claim, and only where there are limits.
  claim every at, contract in @season.contracts {
    if contract.has_limits() {
      may_complete(@season, @showings, @game, at, cued(@phase, at))
    }
  }

  // A name means one announcement, so completing one never lets another off.
  // allow(slow-guard): a game has only a few announcements.
  claim rules.have_distinct_names(@waiting)

  // No announcement that the season requires is forgotten, in this game or any before it.
  // allow(slow-guard): a game has only a few announcements.
  claim every announcement in @season.announcements {
    every game in 1..@game + 1 {
      if rules.is_required(announcement, game) {
        (game == @game and any other in @waiting { other.name == announcement.name })
          or (any item in @missed { item.game == game and item.name == announcement.name })
          or any showing in @showings {
            showing.game == game
              and showing.cue.item is :announcement(name)
              and name == announcement.name
          }
      }
    }
  }

  // What was sold never changes, and nothing is taken off the record or the list of missed
  // announcements.
  claim every method {
    @season == old @season
      and (old @showings).is_prefix_of(@showings)
      and (old @missed).is_prefix_of(@missed)
  }

  // Added announcements stay ahead of the season's. It isn't asked of a saved book, since an
  // earlier version put them behind.
  claim every method {
    if (old self).has_added_first() { @has_added_first() }
  }

pub Book is Json { is_saved = true }
