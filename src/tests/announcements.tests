// Which announcements are cued, in what order, and which are missed.
import ../book { Missed }
import ../lineup { cue_list, owed }
import ../season { Announcement, Name }
import ./samples { bank, contract, first_game, next_game, play, season_of }

test "announcements come first, and one that doesn't fit waits" {
  waiting = [
    Announcement { name: "exits", seconds: 20 },
    Announcement { name: "anthem", seconds: 50 },
    Announcement { name: "parking", seconds: 10 },
  ]
  expect cue_list(60, [(bank, owed(2, 0))], waiting: waiting) == "exits 20, parking 10, bank 30"
  expect cue_list(80, [(bank, owed(2, 0))], waiting: waiting) == "exits 20, anthem 50, parking 10"
}

test "an announcement is cued until it's completed, in each of its games" {
  exits = Announcement { name: "exits", seconds: 20 }
  tribute = Announcement { name: "tribute", seconds: 40, games: [2] }
  var book = first_game(season_of([], announcements: [exits, tribute]))
  expect play(edit book, "timeout", elapsed: 19) == "exits 20"
  expect play(edit book, "timeout", elapsed: 20) == "exits 20"
  expect play(edit book, "timeout") == ""
  next_game(edit book)
  expect play(edit book, "timeout", elapsed: 59) == "exits 20, tribute 40"
  next_game(edit book)
  expect book.missed == [Missed { game: 2, name: "tribute" }]
  expect play(edit book, "timeout") == "exits 20"
}

test "a completed announcement is never cued again or listed as missed, however long it is" {
  seconds = each(1, 60, 61, 3600)
  var book = first_game(season_of([], announcements: [Announcement { name: "anthem", seconds }]))
  expect play(edit book, "halftime", expected: seconds, elapsed: seconds) == "anthem {seconds}"
  expect play(edit book, "halftime", expected: seconds) == ""
  book.end_game()
  expect book.missed == []
}

test "an announcement that has played can be required again" {
  var book = first_game(season_of([], announcements: [Announcement { name: "exits", seconds: 20 }]))
  expect play(edit book, "timeout") == "exits 20"
  book.announce("exits", 5)
  expect play(edit book, "timeout", elapsed: 4) == "exits 5"
  book.end_game()
  expect book.missed == [Missed { game: 1, name: "exits" }]
}

test "an announcement that comes up during a break leads the next one" {
  var book = first_game(season_of([contract("bank", 9)]))
  _ = book.start_break("timeout")
  book.announce("lost child", 15)
  expect book.announce("lost child", 10) fails :already_waiting
  expect book.resume(60).completed.size == 2
  expect play(edit book, "timeout") == "lost child 15, bank 30"
}

test "added announcements go ahead of the season's, and one that's cut off keeps its place" {
  exits = Announcement { name: "exits", seconds: 20 }
  season = season_of([contract("bank", seconds: 10)], games: 1, announcements: [exits])
  var book = first_game(season)
  book.announce("lost child", 15)
  expect play(edit book, "timeout", expected: 30, elapsed: 14) == "lost child 15, bank 10"
  expect book.showings == []
  book.announce("parked car", 10)
  expect play(edit book, "timeout", expected: 60)
    == "lost child 15, parked car 10, exits 20, bank 10"
}

test "an announcement with the name of a completed one, or of another game's, counts as added" {
  announcements = [
    Announcement { name: "exits", seconds: 20 },
    Announcement { name: "anthem", seconds: 20 },
    Announcement { name: "raffle", seconds: 20, games: [2] },
  ]
  var book = first_game(season_of([], announcements: announcements))
  expect play(edit book, "timeout", elapsed: 20) == "exits 20, anthem 20"
  name: Name = each("exits", "raffle")
  book.announce(name, 20)
  book.announce("keys", 5)
  expect play(edit book, "timeout") == "{name} 20, keys 5, anthem 20"
}

test "a break under way keeps its cue list, though an added announcement now waits ahead of it" {
  var book = first_game(season_of([], announcements: [Announcement { name: "exits", seconds: 20 }]))
  cues = book.start_break("timeout")
  book.announce("lost child", 15)
  expect book.phase == :in_break(cues)
  expect book.waiting.map(announcement => announcement.name) == ["lost child", "exits"]
}

const brief_exits = Announcement { name: "exits", seconds: 10 }

// Only a halftime is long enough for this.
const long_tribute = Announcement { name: "tribute", seconds: 115 }

test "a short announcement doesn't take the only break that a long one fits" {
  var book = first_game(season_of([], games: 1, announcements: [brief_exits, long_tribute]))
  expect play(edit book, "halftime", expected: 120, elapsed: 120) == "tribute 115"
  expect play(edit book, "timeout", expected: 60, elapsed: 60) == "exits 10"
  book.end_game()
  expect book.missed == []
}

test "the season's order settles ties between its announcements, and they play in it" {
  var with_tribute = first_game(season_of([], games: 1, announcements: [brief_exits, long_tribute]))
  expect play(edit with_tribute, "halftime", expected: 125) == "exits 10, tribute 115"
  raffle = Announcement { name: "raffle", seconds: 55 }
  var with_raffle = first_game(season_of([], games: 1, announcements: [brief_exits, raffle]))
  expect play(edit with_raffle, "timeout", expected: 60) == "exits 10"
}

test "an added announcement is chosen even before one that has no chances left" {
  var book = first_game(season_of([], games: 1, announcements: [brief_exits, long_tribute]))
  book.announce("lost child", 15)
  book.announce("weather", 110)
  expect play(edit book, "halftime") == "lost child 15, exits 10"
}

test "the limit in README.md: fewest chances can miss one that another choice would have shown" {
  var season = season_of([])
  season.stoppages.retain(stoppage => stoppage.kind == "timeout")
  season.announcements = [
    Announcement { name: "exits", seconds: 20 },
    Announcement { name: "parking", seconds: 20 },
    Announcement { name: "raffle", seconds: 40 },
    Announcement { name: "anthem", seconds: 40 },
  ]
  var book = first_game(season)
  expect play(edit book, "timeout") == "exits 20, parking 20"
  expect play(edit book, "timeout") == "raffle 40"
  book.end_game()
  expect book.missed == [Missed { game: 1, name: "anthem" }]
}
