// The terms in which claims about a book are written. Some look like the methods that they check,
// as `standings` does `bids`, and `ranking` does `ranks`. Keep them separate, so that one slip
// can't change both.
part of book

spec fn shown(showings: [Showing], contract: Int) -> Int {
  showings.count(showing => showing.cue.item is :spot(at) and at == contract)
}

spec fn shown_in(showings: [Showing], contract: Int, game: Int) -> Int {
  showings.count(
    showing => showing.game == game and showing.cue.item is :spot(at) and at == contract
  )
}

spec fn shown_in_break(showings: [Showing], item: Item, game: Int, break_number: Int) -> Int {
  showings.count(
    showing => showing.game == game
      and showing.break_number == break_number
      and showing.cue.item == item
  )
}

// Whether a contract would keep its limits if it completed this many more spots in a break of
// `game`.
spec fn may_complete(season: Season, showings: [Showing], game: Int, at: Int, spots: Int) -> Bool {
  contract = season.contracts.get(at) else return false
  ahead = shown(showings, at) + spots - rules.due_by(season, contract, game)
  rules.keeps_limits(contract, spots, shown_in(showings, at, game) + spots, ahead)
}

spec fn cued(phase: Phase, contract: Int) -> Int {
  if phase is :in_break(cues) { rules.spots_of(cues, contract) } else { 0 }
}

// Whether the season requires this announcement in this game, and it has yet to be completed. Such
// a name is always waiting, so it can't be added, and any other that waits must have been.
spec fn Book.season_awaits(self, name: Str) -> Bool {
  (any listed in @season.announcements { listed.name == name and rules.is_required(listed, @game) })
    and not any showing in @showings {
      showing.game == @game and showing.cue.item is :announcement(played) and played == name
    }
}

// The waiting announcements that were added during this game.
spec fn Book.added(self) -> [Announcement] {
  @waiting.filter(announcement => not @season_awaits(announcement.name))
}

// The waiting announcements that are the season's.
spec fn Book.scheduled(self) -> [Announcement] {
  @waiting.filter(announcement => @season_awaits(announcement.name))
}

spec fn Book.has_added_first(self) -> Bool {
  every later in 0..@waiting.size {
    every earlier in 0..later {
      if @season_awaits(@waiting[earlier].name) { @season_awaits(@waiting[later].name) }
    }
  }
}

// The order in which waiting announcements are chosen for the last of `breaks`. The season's rank
// by their chances, and added ones come before them all.
spec fn Book.ranking(self) -> [Int] {
  @waiting.map(announcement => {
    if not @season_awaits(announcement.name) { return rules.added_rank }
    rules.announcement_chances(@season, announcement.seconds, @breaks)
  })
}

// Whether a waiting announcement was added, or no later break is expected to hold it.
spec fn Book.is_pressing(self, one: Announcement) -> Bool {
  not (@season_awaits(one.name) and rules.can_wait(@season, one.seconds, @breaks))
}

spec fn Book.pressing(self) -> [Announcement] { @waiting.filter(one => @is_pressing(one)) }

// A pressing announcement is left out only if the other pressing ones leave it no time.
spec fn Book.has_all_pressing_that_fit(self, cues: [Cue], seconds: Int) -> Bool {
  left = seconds - rules.time_given(cues, @pressing())
  every one in @pressing() { rules.announces(cues, one.name) or one.seconds > left }
}

// What each contract should bid for a break of this kind, which is the last of `breaks`.
spec fn Book.standings(self, kind: Str) -> [Bid] {
  // With a claim, it's proved once here that each number fits its field, and not at each use.
  claim result.size == @season.contracts.size

  range_list(0, @season.contracts.size).map(at => {
    contract = @season.contracts[at]
    delivered = shown(@showings, at)
    allowance = rules.allowance(@season, contract, @game, delivered, shown_in(@showings, at, @game))
    Bid {
      allowance: if rules.may_play(contract, @game, kind) { allowance } else { 0 },
      due: rules.due_by(@season, contract, @game) - delivered,
      chances: rules.chances(@season, contract, @game, @breaks),
    }
  })
}

// Whether each spot in a cue list has a length that was sold and may play in this game and kind of
// break, and completing them all would take nobody over a limit.
spec fn Book.keeps_contracts(self, kind: Str, cues: [Cue]) -> Bool {
  rules.has_only_sold_versions(@season, cues) and every at, contract in @season.contracts {
    spots = rules.spots_of(cues, at)
    (spots == 0 or rules.may_play(contract, @game, kind))
      and may_complete(@season, @showings, @game, at, spots)
  }
}

// A due spot that may play is left out only for a limit, or for lack of room in the list.
spec fn Book.has_all_due_that_fit(self, kind: Str, cues: [Cue], seconds: Int) -> Bool {
  every at, contract in @season.contracts {
    spots = rules.spots_of(cues, at)
    if rules.may_play(contract, @game, kind) {
      shown(@showings, at) + spots >= rules.due_by(@season, contract, @game)
        or not may_complete(@season, @showings, @game, at, spots + 1)
        or not rules.has_room_for(@season, cues, seconds, at)
    }
  }
}

// What a contract has yet to complete, less all that its max_per_game still allows.
spec fn Book.shortfall_of(self, at: Int) -> Int {
  contract = @season.contracts.get(at) else return 0
  most = contract.max_per_game else return 0
  if @phase is :between_games and @game == @season.games { return 0 }

  in_this_game = if @phase is :between_games { 0 } else { most - shown_in(@showings, at, @game) }
  contract.showings - shown(@showings, at) - in_this_game - most * (@season.games - @game)
}

spec fn Showing.is_before(self, game: Int, break_number: Int) -> Bool {
  @game < game or (@game == game and @break_number < break_number)
}

spec fn Showing.was_sold(self, season: Season) -> Bool {
  if @cue.item is :spot(at) {
    at < season.contracts.size
      and season.contracts[at].first_game <= @game
      and rules.is_version(season.contracts[at], @cue.seconds)
  }
}

spec fn Showing.may_follow(self, last: Showing) -> Bool {
  if last.game == @game and last.break_number == @break_number {
    last.cue.item is :announcement(_) or @cue.item is not :announcement(_)
  } else {
    last.is_before(@game, @break_number)
  }
}

spec fn is_in_order(showings: [Showing]) -> Bool {
  every later, showing in showings {
    every earlier in 0..later {
      not showing.is_before(showings[earlier].game, showings[earlier].break_number)
    }
  }
}

spec fn are_within_limits(season: Season, showings: [Showing]) -> Bool {
  every at, showing in showings { showing.is_within_limits(season, showings[..at]) }
}

// Whether it kept its limits, coming after `earlier`. A house spot's limit is one in a break.
spec fn Showing.is_within_limits(self, season: Season, earlier: [Showing]) -> Bool {
  in_break = shown_in_break(earlier, @cue.item, @game, @break_number) + 1
  match @cue.item {
    :announcement(_) => true
    :house(at) => if at < season.house.size { in_break == 1 }
    :spot(at) => if season.contracts.get(at) is some(contract) {
      ahead = shown(earlier, at) + 1 - rules.due_by(season, contract, @game)
      rules.keeps_limits(contract, in_break, shown_in(earlier, at, @game) + 1, ahead)
    }
  }
}

spec fn played_after_rival(season: Season, next: Showing, last: Showing) -> Bool {
  last.game == next.game
    and last.break_number == next.break_number
    and last.cue.item is :spot(one)
    and next.cue.item is :spot(other)
    and rules.rivals(season, one, other)
}
