// These tests run the real main on a simulated machine.
import server/scenarios {
  CommandResult, check_all_or_nothing, check_concurrent, read_file, run_command, start_command,
  write_file,
}
import ./tests/samples { contract, house_spots, logo, season_of, with_part_of }
import ./season { Announcement, Contract }

pub const example: [u8] = embed "../examples/season.json"

// Starts with a new book of this season's JSON, and runs these commands on it.
pub fn with_book(season: [u8], commands: [Str], scene: fn()) {
  games = json.decode<Season>(season).games
  scenarios.run(main, autostart: false, files: [("season", season)], () => {
    expect output("new season") == "Games played: 0 of {games}."
    for command in commands { _ = output(command) }
    scene()
  })
}

// What a command prints, without the last newline. It has to succeed.
pub fn output(command: Str) -> Text {
  result = run_command("book {command}")
  expect result.exit_code == 0 and result.stderr == ""
  result.stdout.strip_suffix("\n") else panic("output ends with a newline")
}

pub fn refusal(exit_code: u8, message: Str) -> CommandResult {
  CommandResult { exit_code, stderr: "sponsors: {message}\n" }
}

test "a break is cued, can be printed again, and is cut short" with scenarios {
  with_book(example, [], () => {
    expect output("start") == "Game 1 is in play.\nWAITING  LENGTH\nexits    10s"
    cue_list = """
      Game 1, break 1.
      START  LENGTH  CUE            SPONSOR
      0s     10s     exits          (required)
      10s    15s     harbor-opener  Harbor Bank
      25s    15s     harbor-opener  Harbor Bank
      40s    15s     fizz           Fizz Cola
      """
    expect output("stoppage timeout") == cue_list
    expect output("status") == cue_list
    expect output("resume 47") == """
      RESULT         LENGTH  CUE            SPONSOR
      delivered      10s     exits          (required)
      delivered      15s     harbor-opener  Harbor Bank
      delivered      15s     harbor-opener  Harbor Bank
      not delivered  15s     fizz           Fizz Cola
      """
    expect output("status") == "Game 1 is in play."
  })
}

test "a stoppage can have its own length, and an announcement can be added" with scenarios {
  with_book(example, ["start", "announce keys 5"], () => {
    expect output("stoppage injury 4") == "Game 1, break 1.\nNothing to play."
    expect output("resume 60") == "Nothing was cued."
    expect output("stoppage injury 9")
      == "Game 1, break 2.\nSTART  LENGTH  CUE   SPONSOR\n0s     5s      keys  (required)"
  })
}

test "the record has what was completed, and the rest is owed at the next game" with scenarios {
  with_book(example, ["start"], () => {
    expect output("record") == "Nothing has been shown."
    expect output("makeups") == "No makeups are owed."
    for command in ["stoppage timeout", "resume 47"] { _ = output(command) }
    owed = """
      Makeups owed at game 2:
      SPOTS  CONTRACT  SPONSOR
      3      fizz      Fizz Cola
      2      peak      Peak Pop
      1      ace-film  Ace Motors
      """
    expect output("end") == "Games played: 1 of 3.\n{owed}"
    expect output("makeups") == owed
    expect output("record") == """
      GAME  BREAK  LENGTH  CUE            SPONSOR
      1     1      10s     exits          (required)
      1     1      15s     harbor-opener  Harbor Bank
      1     1      15s     harbor-opener  Harbor Bank
      """
  })
}

test "a season with no breaks misses its announcements and owes everything" with scenarios {
  with_book(example, ["start", "end", "start", "end", "start"], () => {
    expect output("end") == """
      Games played: 3 of 3.
      MISSED ANNOUNCEMENT
      exits
      fan-night
      Still owed, with no games left:
      SPOTS  CONTRACT       SPONSOR
      9      fizz           Fizz Cola
      6      peak           Peak Pop
      2      harbor-opener  Harbor Bank
      3      ace-film       Ace Motors
      """
    expect output("record") == """
      Nothing has been shown.

      GAME  MISSED ANNOUNCEMENT
      1     exits
      2     exits
      3     exits
      3     fan-night
      """
  })
}

test "a command that's refused leaves the book alone" with scenarios {
  with_book(example, ["start"], () => {
    before = read_file("book")
    expect run_command("book resume 5") == refusal(1, "no break is under way")
    expect run_command("book new season") == refusal(2, "\"book\": it already exists")
    for bad in ["stoppage timeout 0", "stoppage timeout 1.5", "resume -1", "announce keys 0"] {
      expect run_command("book {bad}").exit_code == 2
    }

    expect read_file("book") == before
  })
}

test "a season with a mistake makes no book" with scenarios {
  with_book(example, [], () => {
    write_file("bad", example.replace(`"Peak Pop"]]`, `"Peak"]]`))
    expect run_command("other new bad")
      == refusal(2, "the season can't be used: \"Peak\" isn't one of the season's sponsors")

    // Were this skipped, the rivals would play back to back.
    write_file("bad", example.replace("rivals", "rival"))
    expect run_command("other new bad").exit_code == 2
    expect run_command("other start") == refusal(2, "\"other\": no such file or folder")
  })
}

// A season of three games, in which bank has a 10-second spot with these terms.
fn bank_season(terms: Str) -> Text {
  json.encode(Season { ..season_of([contract("bank")]), contracts: [] }).replace(
    `"contracts":[`,
    `"contracts":[{"name":"bank","sponsor":"bank","seconds":10,` + terms + "}",
  )
}

test "a max_per_game has to fit a contract's showings in its own games" with scenarios {
  games = each(`"first_game":2`, `"last_game":2`)
  with_book(example, [], () => {
    write_file("five", bank_season(`"showings":5,"max_per_game":2,` + games))
    reason = "the max_per_game of bank is too low to fit its showings in its games"
    expect run_command("other new five") == refusal(2, "the season can't be used: {reason}")
    expect read_file("other") is none

    write_file("four", bank_season(`"showings":4,"max_per_game":2,` + games))
    expect run_command("other new four").exit_code == 0
  })
}

test "a limit that's out of range makes no book" with scenarios {
  (field, least) = each(("max_per_break", 1), ("max_per_game", 1), ("max_ahead", 0))
  with_book(example, [], () => {
    write_file("bad", bank_season("\"showings\":0,\"{field}\":{least - 1}"))
    expect run_command("other new bad").exit_code == 2
    expect read_file("other") is none

    write_file("good", bank_season("\"showings\":0,\"{field}\":{least}"))
    expect run_command("other new good").exit_code == 0
  })
}

test "what can't be shown is printed last, until the season is over" with scenarios {
  season = bank_season(`"showings":5,"max_per_game":2`)
  with_book(season, [], () => {
    expect output("makeups") == "No makeups are owed."
    _ = output("start")
    expect output("makeups") == "No makeups are owed."

    one = "SPOTS  CONTRACT  SPONSOR\n1      bank      bank"
    warning = "\n\nCan't be shown this season:\n{one}"
    owed = "Makeups owed at game 2:\nSPOTS  CONTRACT  SPONSOR\n2      bank      bank{warning}"
    expect output("end") == "Games played: 1 of 3.\n{owed}"
    expect output("makeups") == owed

    play_two_of_bank(warning)
    expect output("makeups") == "No makeups are owed.{warning}"
    expect output("end").ends_with(warning)

    play_two_of_bank(warning)
    expect output("end") == "Games played: 3 of 3.\nStill owed, with no games left:\n{one}"
  })
}

// Starts a game, whose first timeout shows bank twice. `makeups` has to end the same way
// throughout.
fn play_two_of_bank(ending: Str) {
  _ = output("start")
  expect output("makeups").ends_with(ending)
  expect output("stoppage timeout")
    .ends_with("SPONSOR\n0s     10s     bank  bank\n10s    10s     bank  bank")
  expect output("makeups").ends_with(ending)
  _ = output("resume 60")
  expect output("makeups").ends_with(ending)
}

test "house spots are printed with (house) as their sponsor" with scenarios {
  bank = Contract { ..contract("bank"), shorter: [15] }
  season = json.encode(season_of([bank], games: 1, house: house_spots))
  with_book(season, ["start"], () => {
    expect output("stoppage timeout") == """
      Game 1, break 1.
      START  LENGTH  CUE    SPONSOR
      0s     30s     bank   bank
      30s    20s     noise  (house)
      50s    5s      logo   (house)
      """
    expect output("resume 50") == """
      RESULT         LENGTH  CUE    SPONSOR
      delivered      30s     bank   bank
      delivered      20s     noise  (house)
      not delivered  5s      logo   (house)
      """
    expect output("end") == "Games played: 1 of 1.\nNo makeups are owed."
    expect output("record") == """
      GAME  BREAK  LENGTH  CUE    SPONSOR
      1     1      30s     bank   bank
      1     1      20s     noise  (house)
      """
  })
}

test "two house spots with one name make no book" with scenarios {
  with_book(example, [], () => {
    season = json.encode(season_of([], house: house_spots))
    write_file("bad", season.replace("shop", "logo"))
    expect run_command("other new bad")
      == refusal(2, "the season can't be used: \"logo\" is listed twice")
    expect read_file("other") is none
  })
}

test "a book with a mistyped rival is refused, and the command names the mistake" with scenarios {
  with_book(example, [], () => {
    saved = read_file("book") else panic("the book was made")
    damaged = saved.replace(`"Peak Pop"]]`, `"Peak Pup"]]`)
    write_file("book", damaged)
    for command in ["status", "start"] {
      expect run_command("book {command}")
        == refusal(2, "the book can't be read: \"Peak Pup\" isn't one of the season's sponsors")
    }

    expect read_file("book") == damaged
  })
}

test "any mistake in a book's season is named in the words that new uses" (other: Season)
    with scenarios {
  base = season_of([contract("cola")])
  season = json.encode(with_part_of(base, other))
  with_book(json.encode(base), [], () => {
    write_file("season", season)
    write_file("book", json.encode(Book(base)).replace(json.encode(base), season))
    made = run_command("other new season")
    expected = match made.stderr.strip_prefix("sponsors: the season can't be used: ") {
      some(mistake) => refusal(2, "the book can't be read: " + mistake.trim_suffix("\n"))
      none => made
    }

    expect run_command("book status") == expected
  })
}

test "a book that contradicts itself is refused, and left as it is" with scenarios {
  // One of harbor-opener's two spots (spot 2) is in the record, and the other is cued.
  with_book(example, ["start", "stoppage timeout", "resume 30", "stoppage halftime"], () => {
    saved = read_file("book") else panic("the book was made")
    (from, to) = each(
      (`"missed":[]}`, ""),
      (`"cue":{"item":{"spot":2`, `"cue":{"item":{"spot":4`),
      (`"spot":3`, `"spot":4`),
      (`"showings":2`, `"showings":1`),
      (`"game":1,"phase"`, `"game":0,"phase"`),
      (`"game":1,"phase"`, `"game":4,"phase"`),
      (`"Peak Pop"]]`, `"Peak"]]`),
    )
    damaged = saved.replace(from, to)
    write_file("book", damaged)
    result = run_command("book resume 120")
    expect result.exit_code == 2 and result.stderr.starts_with("sponsors: the book can't be read")
    expect read_file("book") == damaged
  })
}

// Makes one edit to the book that these commands leave. Then it has to be refused, and left as it
// is.
fn check_edit_is_refused(commands: [Str], replacement: (Str, Str), season: [u8] = example) {
  with_book(season, commands, () => {
    (from, to) = replacement
    saved = read_file("book") else panic("the book was made")
    damaged = saved.replace(from, to)
    write_file("book", damaged)
    for command in ["status", "record", "makeups", "resume 120"] {
      result = run_command("book {command}")
      expect result.exit_code == 2 and result.stdout == ""
      expect result.stderr.starts_with("sponsors: the book can't be read: breaks a rule")
    }

    expect read_file("book") == damaged
  })
}

test "a book whose cue list breaks a rule is refused" with scenarios {
  // The cues are keys 5, exits 10, harbor-opener 15 (spot 2), peak 20 (1), harbor-opener 15 and
  // fizz 15 (0).
  check_edit_is_refused(
    ["start", "announce keys 5", "stoppage timeout 80"],
    each(
      (`"spot":2`, `"spot":0`),  // rivals back to back
      (`"spot":0},"seconds":15`, `"spot":0},"seconds":14`),  // a length that wasn't sold
      (`"spot":0},"seconds":15`, `"spot":3},"seconds":60`),  // a halftime spot in a timeout
      (`[15],"first_game":1`, `[15],"first_game":2`),  // a spot before its first game
      (`"announcement":"keys"},"seconds":5`, `"spot":0},"seconds":15`),  // a spot leads
      (`"announcement":"keys"},"seconds":5`, `"announcement":"exits"},"seconds":10`),  // twice
      (`"announcement":"keys"},"seconds":5`, `"announcement":"keys"},"seconds":4`),  // cut short
      (`"announcement":"keys"`, `"announcement":"cars"`),  // not waiting
      (`"seconds":5}`, `"seconds":9223372036854775807}`),  // longer than any break
    ),
  )
}

test "a book whose record breaks a rule is refused" with scenarios {
  // Game 1 missed exits. Game 2 has shown exits 10, fizz 15 (spot 0), harbor-opener 15 (2) and
  // peak 20 (1) in its first break, and is in its second.
  commands = ["start", "end", "start", "stoppage timeout", "resume 60", "stoppage injury 1"]
  check_edit_is_refused(
    commands,
    each(
      (`"game":2,"break_number"`, `"game":9,"break_number"`),  // outside the season
      (`"game":2,"break_number"`, `"game":0,"break_number"`),
      (`"game":2,"break_number"`, `"game":3,"break_number"`),  // a game that's yet to start
      (`"break_number":1`, `"break_number":0`),
      (`"break_number":1`, `"break_number":2`),  // a break that isn't over
      (`10}},{"game":2`, `10}},{"game":1`),  // out of order
      (`"spot":2`, `"spot":0`),  // rivals back to back
      (`"spot":0},"seconds":15`, `"spot":0},"seconds":14`),  // a length that wasn't sold
      (`"spot":0},"seconds":15`, `"spot":3},"seconds":60`),  // a halftime spot in a timeout
      (`"spot":1`, `"announcement":"keys"`),  // an announcement after a spot
      (`"missed":[{"game":1`, `"missed":[{"game":2,"name":"keys"},{"game":1`),  // missed too soon
      (`"missed":[{"game":1`, `"missed":[{"game":0,"name":"keys"},{"game":1`),
    ),
  )
}

test "a book whose game couldn't have been played is refused" with scenarios {
  (commands, from, to) = each(
    ("status", `"breaks":[]`, `"breaks":["timeout"]`),
    ("start,stoppage timeout", `"breaks":["timeout"]`, `"breaks":[]`),
    ("start,stoppage timeout", `"breaks":["timeout"]`, `"breaks":["rain"]`),
    ("start,stoppage timeout,resume 60,end,start", `[15],"first_game":1`, `[15],"first_game":2`),
    ("start,announce keys 5", `"keys"`, `"exits"`),
    ("start,end", `"waiting":[]`, `"waiting":[{"name":"keys","seconds":5}]`),
  )
  check_edit_is_refused(commands.split(',').list(), (from, to))
}

test "a book that has lost a required announcement is refused" with scenarios {
  (commands, from, to) = each(
    ("start", `"waiting":[{"name":"exits","seconds":10}]`, `"waiting":[]`),
    ("start,end,start", `"missed":[{"game":1,"name":"exits"}]`, `"missed":[]`),
    ("start,stoppage timeout,resume 60", `"announcement":"exits"`, `"announcement":"keys"`),
  )
  check_edit_is_refused(commands.split(',').list(), (from, to))
}

test "a book that goes over a limit or has a wrong house spot is refused" with scenarios {
  cola = Contract { ..contract("cola", 3, 10), max_per_break: 2, max_per_game: 2, max_ahead: 1 }
  pop = Contract { ..contract("pop", seconds: 10), last_game: 1 }
  season = json.encode(season_of([cola, pop], house: house_spots))

  // The cues are pop 10 (spot 1), logo 5 (house 2), cola 10 (spot 0) twice and noise 20 (house 0).
  // They're under way, or in the record of this game, or of the one before.
  later = each("", ",resume 60", ",resume 60,end,start")
  replacement = each(
    (`"max_per_break":2`, `"max_per_break":1`),
    (`"max_per_game":2`, `"max_per_game":1`),
    (`"max_ahead":1`, `"max_ahead":0`),
    (`"house":0`, `"house":3`),                             // not one of the season's
    (`"house":0`, `"house":1`),                             // another's length
    (`"house":0},"seconds":20`, `"house":2},"seconds":5`),  // twice
  )
  commands = "start,stoppage timeout{later}"
  check_edit_is_refused(commands.split(',').list(), replacement, season)
}

test "a cue list that was lost can be printed again" with scenarios {
  with_book(example, ["start"], () => {
    process = start_command("book stoppage timeout")
    process.close_output()
    expect process.wait_for_exit(1m) == 3
    expect output("status").starts_with("Game 1, break 1.\nSTART")
  })
}

table Concurrent | arguments: Str {
  resume         | "book resume 47"
  drop           | "book drop 10"
  stoppage       | "book stoppage halftime"
  announce       | "book announce keys 5"
  withdraw       | "book withdraw keys"
  end            | "book end"
  status         | "book status"
}

test "two commands at once act as if one ran after the other" (
  first: Concurrent,
  second: Concurrent,
) with scenarios {
  with_book(
    example,
    ["start", "stoppage timeout"],
    () => check_concurrent(first.arguments, second.arguments),
  )
}

test "a cued announcement is withdrawn before or after another command" (other: Concurrent)
    with scenarios {
  with_book(
    example,
    ["start", "announce keys 5", "stoppage timeout"],
    () => check_concurrent("book withdraw keys", other.arguments),
  )
}

test "whatever fails, a break is recorded whole or not at all" with scenarios {
  with_book(example, ["start", "stoppage timeout"], () => check_all_or_nothing("book resume 47"))
}

test "whatever fails, a cue is dropped or the book is as it was" with scenarios {
  with_book(example, ["start", "stoppage timeout"], () => check_all_or_nothing("book drop 10"))
}

test "whatever fails, an announcement is withdrawn or the book is as it was" with scenarios {
  with_book(
    example,
    ["start", "announce keys 5", "stoppage timeout"],
    () => check_all_or_nothing("book withdraw keys"),
  )
}
