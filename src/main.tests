// These tests run the real main on a simulated machine.
import server/scenarios {
  CommandResult, check_all_or_nothing, check_concurrent, read_file, run_command, start_command,
  write_file,
}
import ./tests/samples { contract, house_spots, logo, season_of, with_part_of }
import ./season { Announcement, Contract }

pub const example: [u8] = embed "../examples/season.json"

// Starts with a new book of this season's JSON, and runs these commands on it.
pub fn with_book(season: [u8], commands: [Str], scene: fn()) {
  games = json.decode<Season>(season).games
  scenarios.run(main, autostart: false, files: [("season", season)], () => {
    expect output("new season") == "Games played: 0 of {games}."
    for command in commands { _ = output(command) }
    scene()
  })
}

// What a command prints, without the last newline. It has to succeed.
pub fn output(command: Str) -> Text {
  result = run_command("book {command}")
  expect result.exit_code == 0 and result.stderr == ""
  result.stdout.strip_suffix("\n") else panic("output ends with a newline")
}

pub fn refusal(exit_code: u8, message: Str) -> CommandResult {
  CommandResult { exit_code, stderr: "sponsors: {message}\n" }
}

test "a break is cued, can be printed again, and is cut short" with scenarios {
  with_book(example, [], () => {
    expect output("start") == "Game 1 is in play.\nWAITING  LENGTH\nexits    10s"
    cue_list = """
      Game 1, break 1.
      START  LENGTH  CUE            SPONSOR
      0s     10s     exits          (required)
      10s    15s     harbor-opener  Harbor Bank
      25s    15s     harbor-opener  Harbor Bank
      40s    15s     fizz           Fizz Cola
      """
    expect output("stoppage timeout") == cue_list
    expect output("status") == cue_list
    expect output("resume 47") == """
      RESULT         LENGTH  CUE            SPONSOR
      delivered      10s     exits          (required)
      delivered      15s     harbor-opener  Harbor Bank
      delivered      15s     harbor-opener  Harbor Bank
      not delivered  15s     fizz           Fizz Cola
      """
    expect output("status") == "Game 1 is in play."
  })
}

test "a stoppage can have its own length, and an announcement can be added" with scenarios {
  with_book(example, ["start", "announce keys 5"], () => {
    expect output("stoppage injury 4") == "Game 1, break 1.\nNothing to play."
    expect output("resume 60") == "Nothing was cued."
    expect output("stoppage injury 9")
      == "Game 1, break 2.\nSTART  LENGTH  CUE   SPONSOR\n0s     5s      keys  (required)"
  })
}

test "the record has what was completed, and the rest is owed at the next game" with scenarios {
  with_book(example, ["start"], () => {
    expect output("record") == "Nothing has been shown."
    expect output("makeups") == "No makeups are owed."
    for command in ["stoppage timeout", "resume 47"] { _ = output(command) }
    owed = """
      Makeups owed at game 2:
      SPOTS  CONTRACT  SPONSOR
      3      fizz      Fizz Cola
      2      peak      Peak Pop
      1      ace-film  Ace Motors
      """
    expect output("end") == "Games played: 1 of 3.\n{owed}"
    expect output("makeups") == owed
    expect output("record") == """
      GAME  BREAK  LENGTH  CUE            SPONSOR
      1     1      10s     exits          (required)
      1     1      15s     harbor-opener  Harbor Bank
      1     1      15s     harbor-opener  Harbor Bank
      """
  })
}

test "a season with no breaks misses its announcements and owes everything" with scenarios {
  with_book(example, ["start", "end", "start", "end", "start"], () => {
    expect output("end") == """
      Games played: 3 of 3.
      MISSED ANNOUNCEMENT
      exits
      fan-night
      Still owed, with no games left:
      SPOTS  CONTRACT       SPONSOR
      9      fizz           Fizz Cola
      6      peak           Peak Pop
      2      harbor-opener  Harbor Bank
      3      ace-film       Ace Motors
      """
    expect output("record") == """
      Nothing has been shown.

      GAME  MISSED ANNOUNCEMENT
      1     exits
      2     exits
      3     exits
      3     fan-night
      """
  })
}

test "a command that's refused leaves the book alone" with scenarios {
  with_book(example, ["start"], () => {
    before = read_file("book")
    expect run_command("book resume 5") == refusal(1, "no break is under way")
    expect run_command("book new season") == refusal(2, "\"book\": it already exists")
    for bad in ["stoppage timeout 0", "stoppage timeout 1.5", "resume -1", "announce keys 0"] {
      expect run_command("book {bad}").exit_code == 2
    }

    expect read_file("book") == before
  })
}

test "a season with a mistake makes no book" with scenarios {
  with_book(example, [], () => {
    write_file("bad", example.replace(`"Peak Pop"]]`, `"Peak"]]`))
    expect run_command("other new bad")
      == refusal(2, "the season can't be used: \"Peak\" isn't one of the season's sponsors")

    // Were this skipped, the rivals would play back to back.
    write_file("bad", example.replace("rivals", "rival"))
    expect run_command("other new bad").exit_code == 2
    expect run_command("other start") == refusal(2, "\"other\": no such file or folder")
  })
}

// A season of three games, in which bank has a 10-second spot with these terms.
fn bank_season(terms: Str) -> Text {
  json.encode(Season { ..season_of([contract("bank")]), contracts: [] }).replace(
    `"contracts":[`,
    `"contracts":[{"name":"bank","sponsor":"bank","seconds":10,` + terms + "}",
  )
}

test "a max_per_game has to fit a contract's showings in its own games" with scenarios {
  games = each(`"first_game":2`, `"last_game":2`)
  with_book(example, [], () => {
    write_file("five", bank_season(`"showings":5,"max_per_game":2,` + games))
    reason = "the max_per_game of bank is too low to fit its showings in its games"
    expect run_command("other new five") == refusal(2, "the season can't be used: {reason}")
    expect read_file("other") is none

    write_file("four", bank_season(`"showings":4,"max_per_game":2,` + games))
    expect run_command("other new four").exit_code == 0
  })
}

test "a limit that's out of range makes no book" with scenarios {
  (field, least) = each(("max_per_break", 1), ("max_per_game", 1), ("max_ahead", 0))
  with_book(example, [], () => {
    write_file("bad", bank_season("\"showings\":0,\"{field}\":{least - 1}"))
    expect run_command("other new bad").exit_code == 2
    expect read_file("other") is none

    write_file("good", bank_season("\"showings\":0,\"{field}\":{least}"))
    expect run_command("other new good").exit_code == 0
  })
}

test "what can't be shown is printed last, until the season is over" with scenarios {
  season = bank_season(`"showings":5,"max_per_game":2`)
  with_book(season, [], () => {
    expect output("makeups") == "No makeups are owed."
    _ = output("start")
    expect output("makeups") == "No makeups are owed."

    one = "SPOTS  CONTRACT  SPONSOR\n1      bank      bank"
    warning = "\n\nCan't be shown this season:\n{one}"
    owed = "Makeups owed at game 2:\nSPOTS  CONTRACT  SPONSOR\n2      bank      bank{warning}"
    expect output("end") == "Games played: 1 of 3.\n{owed}"
    expect output("makeups") == owed

    play_two_of_bank(warning)
    expect output("makeups") == "No makeups are owed.{warning}"
    expect output("end").ends_with(warning)

    play_two_of_bank(warning)
    expect output("end") == "Games played: 3 of 3.\nStill owed, with no games left:\n{one}"
  })
}

// Starts a game, whose first timeout shows bank twice. `makeups` has to end the same way
// throughout.
fn play_two_of_bank(ending: Str) {
  _ = output("start")
  expect output("makeups").ends_with(ending)
  expect output("stoppage timeout")
    .ends_with("SPONSOR\n0s     10s     bank  bank\n10s    10s     bank  bank")
  expect output("makeups").ends_with(ending)
  _ = output("resume 60")
  expect output("makeups").ends_with(ending)
}

test "a cue list that was lost can be printed again" with scenarios {
  with_book(example, ["start"], () => {
    process = start_command("book stoppage timeout")
    process.close_output()
    expect process.wait_for_exit(1m) == 3
    expect output("status").starts_with("Game 1, break 1.\nSTART")
  })
}

table Concurrent | arguments: Str {
  resume         | "book resume 47"
  drop           | "book drop 10"
  stoppage       | "book stoppage halftime"
  announce       | "book announce keys 5"
  withdraw       | "book withdraw keys"
  end            | "book end"
  status         | "book status"
}

test "two commands at once act as if one ran after the other" (
  first: Concurrent,
  second: Concurrent,
) with scenarios {
  with_book(
    example,
    ["start", "stoppage timeout"],
    () => check_concurrent(first.arguments, second.arguments),
  )
}

test "a cued announcement is withdrawn before or after another command" (other: Concurrent)
    with scenarios {
  with_book(
    example,
    ["start", "announce keys 5", "stoppage timeout"],
    () => check_concurrent("book withdraw keys", other.arguments),
  )
}

test "whatever fails, a break is recorded whole or not at all" with scenarios {
  with_book(example, ["start", "stoppage timeout"], () => check_all_or_nothing("book resume 47"))
}

test "whatever fails, a cue is dropped or the book is as it was" with scenarios {
  with_book(example, ["start", "stoppage timeout"], () => check_all_or_nothing("book drop 10"))
}

test "whatever fails, an announcement is withdrawn or the book is as it was" with scenarios {
  with_book(
    example,
    ["start", "announce keys 5", "stoppage timeout"],
    () => check_all_or_nothing("book withdraw keys"),
  )
}
