// Calling off an announcement that was added during a game.
import json
import server/scenarios { read_file, run_command }
import ../book { Playback }
import ../main { example, output, refusal, with_book }
import ../season { Announcement, Contract }
import ./samples { contract, describe, first_game, play, season_of }

test "a withdrawal adds and lengthens nothing, and a name that's added again waits for a break" {
  season = season_of([Contract { ..contract("bank"), shorter: [15] }, contract("cars")])
  var book = first_game(season)
  book.announce("lost child", 45)
  cues = book.start_break("timeout")
  expect describe(book.season, cues) == "lost child 45, bank 15"
  book.withdraw("lost child")
  book.announce("lost child", 45)
  expect book.resume(60) == Playback { completed: cues[1..], unfinished: [] }
  expect play(edit book, "timeout") == "lost child 45"
}

test "a name that's withdrawn and added again waits behind the other added ones" {
  exits = Announcement { name: "exits", seconds: 10 }
  var book = first_game(season_of([], games: 1, announcements: [exits]))
  book.announce("keys", 5)
  book.announce("lost child", 15)
  book.withdraw("keys")
  book.announce("keys", 5)
  expect play(edit book, "timeout") == "lost child 15, keys 5, exits 10"
}

fn check_cannot_withdraw(name: Str) {
  before = read_file("book")
  expect run_command("book withdraw '{name}'")
    == refusal(1, "no added announcement with that name is waiting")
  expect read_file("book") == before
}

test "an added announcement can be corrected or called off, but the season's can't" with scenarios {
  exits = Announcement { name: "exits", seconds: 10 }
  season = season_of([contract("bank", 1, 10)], games: 1, announcements: [exits])
  with_book(json.encode(season), ["start"], () => {
    _ = output("announce 'lost child' 100")
    expect output("withdraw 'lost child'") == "Game 1 is in play.\nWAITING  LENGTH\nexits    10s"
    _ = output("announce 'lost child' 10")
    expect output("stoppage timeout") == """
      Game 1, break 1.
      START  LENGTH  CUE         SPONSOR
      0s     10s     lost child  (required)
      10s    10s     exits       (required)
      20s    10s     bank        bank
      """
    for name in ["exits", "bank", "Lost Child", " "] { check_cannot_withdraw(name) }
    expect output("withdraw 'lost child'") == """
      Game 1, break 1.
      START  LENGTH  CUE    SPONSOR
      0s     10s     exits  (required)
      10s    10s     bank   bank
      """
    check_cannot_withdraw("lost child")

    for command in ["resume 20", "announce exits 10", "withdraw exits"] { _ = output(command) }
    expect output("end") == "Games played: 1 of 1.\nNo makeups are owed."
    expect output("record") == """
      GAME  BREAK  LENGTH  CUE    SPONSOR
      1     1      10s     exits  (required)
      1     1      10s     bank   bank
      """
    check_cannot_withdraw("exits")
  })
}

// The example season requires exits in game 1, and fan-night only in game 3.
table Notice | title: Str {
  exits      | "exits"
  fan_night  | "fan-night"
  keys       | "keys"
}

type Step = announce(Notice) | withdraw(Notice) | stoppage | cut_off | play_out

test "each announcement ends up recorded or missed, unless it was added and withdrawn" (
  steps: List<Step>,
) with scenarios {
  with_book(example, ["start"], () => {
    var required: List<Notice> = [:exits], added_and_waiting = List<Notice>()
    for step in steps + [:cut_off] {
      match step {
        :announce(notice) => if run_command("book announce {notice.title} 5").exit_code == 0 {
          required.push(notice)
          added_and_waiting.push(notice)
        }
        :withdraw(notice) => if added_and_waiting.has(notice) {
          expect output("withdraw {notice.title}") == output("status")
          added_and_waiting.retain(other => other != notice)
          _ = required.remove(required.find(notice) else panic("it was announced"))
        } else {
          check_cannot_withdraw(notice.title)
        }
        :stoppage => _ = run_command("book stoppage timeout")
        :cut_off => _ = run_command("book resume 4")
        :play_out => {
          delivered = run_command("book resume 60").stdout
          added_and_waiting.retain(notice => not delivered.contains(notice.title))
        }
      }
    }

    _ = output("end")
    record = output("record")
    for notice in Notice.all {
      expect record.count(notice.title) == required.count(other => other == notice)
    }
  })
}
