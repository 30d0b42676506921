// Which saved books open, and which are refused.
import json
import server/scenarios { read_file, run_command, write_file }
import ../book { Book }
import ../main { example, refusal, with_book }
import ../season { Contract, Season }
import ./samples { contract, describe, first_game, house_spots, play, season_of, with_part_of }

test "a book that was saved with an added announcement behind the season's still opens" {
  saved = `
    {"season":{"games":1,"stoppages":[{"kind":"timeout","seconds":60,"per_game":2}],"sponsors":[],
    "rivals":[],"contracts":[],"announcements":[{"name":"exits","seconds":20}]},"game":1,
    "phase":{"in_break":[{"item":{"announcement":"exits"},"seconds":20},
    {"item":{"announcement":"keys"},"seconds":15}]},"breaks":["timeout"],
    "waiting":[{"name":"exits","seconds":20},{"name":"keys","seconds":15}],"showings":[],"missed":[]}
    `
  var book = json.decode_saved<Book>(saved)

  var without_keys = copy book
  expect without_keys.withdraw("exits") fails :not_added
  without_keys.withdraw("keys")
  expect describe(book.season, without_keys.resume(60).completed) == "exits 20"

  book.announce("lost child", 10)
  playback = book.resume(0)
  expect describe(book.season, playback.unfinished) == "exits 20, keys 15"
  expect play(edit book, "timeout") == "keys 15, lost child 10, exits 20"
}

test "the readers that README.md names refuse or skip an unknown field, as it says" {
  season = season_of([])
  source = json.encode(season).replace("rivals", "rival")
  expect json.decode_strict<Season>(source) fails json.Error { .. }
  expect json.decode<Season>(source).rivals == []
  expect json.try_decode<Season>(source) == Season { ..season, rivals: [] }
  expect json.parse(source).root().decode<Season>().rivals == []

  saved = json.encode(Book(season)).replace("rivals", "rival")
  expect json.decode_saved<Book>(saved) fails json.Error { .. }
  expect json.decode<Book>(saved).season.rivals == []
}

test "a saved book with a misspelled rival is refused" {
  saved = json.encode(first_game(season_of([contract("cola"), contract("pop")])))
  edited = saved.replace(`[["cola","pop"]]`, `[["cola","Pop"]]`)
  expect json.decode_saved<Book>(edited) fails json.Error { .. }
}

test "a saved book is read exactly when a new one could have its season" (other: Season) {
  base = season_of([contract("cola")])
  season = with_part_of(base, other)
  saved = json.encode(Book(base)).replace(json.encode(base), json.encode(season))
  made = Book(season) catch _ {
    expect json.decode_saved<Book>(saved) fails json.Error { .. }
    return
  }

  expect json.decode_saved<Book>(saved) == made
}

test "a book with a mistyped rival is refused, and the command names the mistake" with scenarios {
  with_book(example, [], () => {
    saved = read_file("book") else panic("the book was made")
    damaged = saved.replace(`"Peak Pop"]]`, `"Peak Pup"]]`)
    write_file("book", damaged)
    for command in ["status", "start"] {
      expect run_command("book {command}")
        == refusal(2, "the book can't be read: \"Peak Pup\" isn't one of the season's sponsors")
    }

    expect read_file("book") == damaged
  })
}

test "any mistake in a book's season is named in the words that new uses" (other: Season)
    with scenarios {
  base = season_of([contract("cola")])
  season = json.encode(with_part_of(base, other))
  with_book(json.encode(base), [], () => {
    write_file("season", season)
    write_file("book", json.encode(Book(base)).replace(json.encode(base), season))
    made = run_command("other new season")
    expected = match made.stderr.strip_prefix("sponsors: the season can't be used: ") {
      some(mistake) => refusal(2, "the book can't be read: " + mistake.trim_suffix("\n"))
      none => made
    }

    expect run_command("book status") == expected
  })
}

test "a book that contradicts itself is refused, and left as it is" with scenarios {
  // One of harbor-opener's two spots (spot 2) is in the record, and the other is cued.
  with_book(example, ["start", "stoppage timeout", "resume 30", "stoppage halftime"], () => {
    saved = read_file("book") else panic("the book was made")
    (from, to) = each(
      (`"missed":[]}`, ""),
      (`"cue":{"item":{"spot":2`, `"cue":{"item":{"spot":4`),
      (`"spot":3`, `"spot":4`),
      (`"showings":2`, `"showings":1`),
      (`"game":1,"phase"`, `"game":0,"phase"`),
      (`"game":1,"phase"`, `"game":4,"phase"`),
      (`"Peak Pop"]]`, `"Peak"]]`),
    )
    damaged = saved.replace(from, to)
    write_file("book", damaged)
    result = run_command("book resume 120")
    expect result.exit_code == 2 and result.stderr.starts_with("sponsors: the book can't be read")
    expect read_file("book") == damaged
  })
}

// Makes one edit to the book that these commands leave. Then it has to be refused, and left as it
// is.
fn check_edit_is_refused(commands: [Str], replacement: (Str, Str), season: [u8] = example) {
  with_book(season, commands, () => {
    (from, to) = replacement
    saved = read_file("book") else panic("the book was made")
    damaged = saved.replace(from, to)
    write_file("book", damaged)
    for command in ["status", "record", "makeups", "resume 120"] {
      result = run_command("book {command}")
      expect result.exit_code == 2 and result.stdout == ""
      expect result.stderr.starts_with("sponsors: the book can't be read: breaks a rule")
    }

    expect read_file("book") == damaged
  })
}

test "a book whose cue list breaks a rule is refused" with scenarios {
  // The cues are keys 5, exits 10, harbor-opener 15 (spot 2), peak 20 (1), harbor-opener 15 and
  // fizz 15 (0).
  check_edit_is_refused(
    ["start", "announce keys 5", "stoppage timeout 80"],
    each(
      (`"spot":2`, `"spot":0`),  // rivals back to back
      (`"spot":0},"seconds":15`, `"spot":0},"seconds":14`),  // a length that wasn't sold
      (`"spot":0},"seconds":15`, `"spot":3},"seconds":60`),  // a halftime spot in a timeout
      (`[15],"first_game":1`, `[15],"first_game":2`),  // a spot before its first game
      (`"announcement":"keys"},"seconds":5`, `"spot":0},"seconds":15`),  // a spot leads
      (`"announcement":"keys"},"seconds":5`, `"announcement":"exits"},"seconds":10`),  // twice
      (`"announcement":"keys"},"seconds":5`, `"announcement":"keys"},"seconds":4`),  // cut short
      (`"announcement":"keys"`, `"announcement":"cars"`),  // not waiting
      (`"seconds":5}`, `"seconds":9223372036854775807}`),  // longer than any break
    ),
  )
}

test "a book whose record breaks a rule is refused" with scenarios {
  // Game 1 missed exits. Game 2 has shown exits 10, fizz 15 (spot 0), harbor-opener 15 (2) and
  // peak 20 (1) in its first break, and is in its second.
  commands = ["start", "end", "start", "stoppage timeout", "resume 60", "stoppage injury 1"]
  check_edit_is_refused(
    commands,
    each(
      (`"game":2,"break_number"`, `"game":9,"break_number"`),  // outside the season
      (`"game":2,"break_number"`, `"game":0,"break_number"`),
      (`"game":2,"break_number"`, `"game":3,"break_number"`),  // a game that's yet to start
      (`"break_number":1`, `"break_number":0`),
      (`"break_number":1`, `"break_number":2`),  // a break that isn't over
      (`10}},{"game":2`, `10}},{"game":1`),  // out of order
      (`"spot":2`, `"spot":0`),  // rivals back to back
      (`"spot":0},"seconds":15`, `"spot":0},"seconds":14`),  // a length that wasn't sold
      (`"spot":0},"seconds":15`, `"spot":3},"seconds":60`),  // a halftime spot in a timeout
      (`"spot":1`, `"announcement":"keys"`),  // an announcement after a spot
      (`"missed":[{"game":1`, `"missed":[{"game":2,"name":"keys"},{"game":1`),  // missed too soon
      (`"missed":[{"game":1`, `"missed":[{"game":0,"name":"keys"},{"game":1`),
    ),
  )
}

test "a book whose game couldn't have been played is refused" with scenarios {
  (commands, from, to) = each(
    ("status", `"breaks":[]`, `"breaks":["timeout"]`),
    ("start,stoppage timeout", `"breaks":["timeout"]`, `"breaks":[]`),
    ("start,stoppage timeout", `"breaks":["timeout"]`, `"breaks":["rain"]`),
    ("start,stoppage timeout,resume 60,end,start", `[15],"first_game":1`, `[15],"first_game":2`),
    ("start,announce keys 5", `"keys"`, `"exits"`),
    ("start,end", `"waiting":[]`, `"waiting":[{"name":"keys","seconds":5}]`),
  )
  check_edit_is_refused(commands.split(',').list(), (from, to))
}

test "a book that has lost a required announcement is refused" with scenarios {
  (commands, from, to) = each(
    ("start", `"waiting":[{"name":"exits","seconds":10}]`, `"waiting":[]`),
    ("start,end,start", `"missed":[{"game":1,"name":"exits"}]`, `"missed":[]`),
    ("start,stoppage timeout,resume 60", `"announcement":"exits"`, `"announcement":"keys"`),
  )
  check_edit_is_refused(commands.split(',').list(), (from, to))
}

test "a book that goes over a limit or has a wrong house spot is refused" with scenarios {
  cola = Contract { ..contract("cola", 3, 10), max_per_break: 2, max_per_game: 2, max_ahead: 1 }
  pop = Contract { ..contract("pop", seconds: 10), last_game: 1 }
  season = json.encode(season_of([cola, pop], house: house_spots))

  // The cues are pop 10 (spot 1), logo 5 (house 2), cola 10 (spot 0) twice and noise 20 (house 0).
  // They're under way, or in the record of this game, or of the one before.
  later = each("", ",resume 60", ",resume 60,end,start")
  replacement = each(
    (`"max_per_break":2`, `"max_per_break":1`),
    (`"max_per_game":2`, `"max_per_game":1`),
    (`"max_ahead":1`, `"max_ahead":0`),
    (`"house":0`, `"house":3`),                             // not one of the season's
    (`"house":0`, `"house":1`),                             // another's length
    (`"house":0},"seconds":20`, `"house":2},"seconds":5`),  // twice
  )
  commands = "start,stoppage timeout{later}"
  check_edit_is_refused(commands.split(',').list(), replacement, season)
}
