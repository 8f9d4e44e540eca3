// Keys that are pressed while a write waits for another player's. These tests run the real main as
// several processes on a simulated machine.
import tasks
import server/scenarios { HostProcess, read_file, write_file }
import ./keys { backspace, ctrl_c, ctrl_l, enter, esc, lone_esc, right, tab, teaching }
import ./main
import ./processes { hold_up_writes, press, screen_of, start_game }
import ./screen_parts { notice_of }

const book_with_moon = `{"stet_version":2,"rounds":[],"words":[{"name":"moon","parts":["noun"]}]}`

// Has said "old" in the Well, and lists the whole vocabulary, which no game shuffles.
fn start_writing() -> HostProcess {
  game = start_game()
  _ = press(game, "{enter}old 1")
  game
}

test "a failure outlasts the keys pressed during its wait, and Ctrl-C waits once" with scenarios {
  scenarios.run(main.main, autostart: false, () => {
    write_file("songbook.json", book_with_moon)
    game = start_writing()
    _ = hold_up_writes()
    _ = press(game, "moon5", 1s)
    screen = press(game, esc, 3s)
    expect notice_of(screen).starts_with("Not forgotten: ") and screen.contains("beat 2: moon▏")
    cleared = press(game, esc)
    expect notice_of(cleared) == "" and cleared.contains("beat 2: ▏")

    pause = each(0ms, 150ms)
    for _ in 0..5 { _ = press(game, "3", pause) }
    game.type_text(ctrl_c)
    expect game.wait_for_exit(4s) == 130
    expect game.terminal_output().contains("Not saved, in The Well: old ___")
  })
}

test "a save drops none of the keys that come in one burst with it" with scenarios {
  scenarios.run(main.main, autostart: false, () => {
    game = start_game()
    screen = press(game, "{enter}old bells ring 3cold ")
    expect screen.contains("score 8 of 28") and screen.contains("│ old     bells   ring    cold ")
    expect read_file("songbook.json") is some(saved) and saved.contains(`"bells","ring",null`)
  })
}

table Write      | keys: Str            | failure: Str {
  save           | "3"                  | "Not saved: "
  save_and_leave | "{lone_esc}3"        | "Not saved: "
  save_in_replay | "2 3"                | "Not saved: "
  teach          | teaching("sea noun") | "Not taught: "
  forget         | "moon5"              | "Not forgotten: "
}

// Some of these would hide what others did, so each test begins with each of them.
const stray_keys: List<Text> = ["s", esc, backspace, enter, "3", tab, right, "?"]

// Presses this key and the next two, which takes 600 ms.
fn press_from(game: HostProcess, first: Int) {
  for index in first..first + 3 { _ = press(game, stray_keys[index % stray_keys.size]) }
}

test "once any write gives up, it's as if no keys had been pressed meanwhile" with scenarios {
  set_time_limit(120s)
  scenarios.run(main.main, autostart: false, () => {
    write = each(Write.all)
    write_file("songbook.json", book_with_moon)
    patient = start_writing()
    hasty = stray_keys.map(_ => start_writing())
    _ = hold_up_writes()
    failed = press(patient, write.keys, 3.5s)
    expect failed.contains(write.failure)
    next = press(patient, esc)
    for first, game in hasty {
      _ = press(game, write.keys)
      press_from(game, first)
      expect press(game, ctrl_l, 2.7s) == failed

      // That was half a second after the wait.
      expect press(game, esc) == next and next != failed
    }
  })
}

test "Ctrl-C ends the game after one wait, whichever key came just before it" with scenarios {
  scenarios.run(main.main, autostart: false, () => {
    game = start_writing()
    _ = hold_up_writes(each(2s, 1m))
    _ = press(game, "3")
    _ = press(game, each(stray_keys))
    game.type_text(ctrl_c)
    expect game.wait_for_exit(3s) == 130
  })
}

test "a write that waits and then succeeds, or fails otherwise, drops no key" with scenarios {
  scenarios.run(main.main, autostart: false, () => {
    (first, is_refused) = (each(0..stray_keys.size), each(true, false))
    write_file("songbook.json", book_with_moon)
    (patient, hasty) = (start_writing(), start_writing())
    _ = hold_up_writes(2s)
    for game in [patient, hasty] {
      _ = press(game, if is_refused { "moon moon5" } else { "be3" })
    }

    press_from(hasty, first)
    _ = tasks.sleep(2s)
    press_from(patient, first)
    expect screen_of(hasty) == screen_of(patient)
  })
}

test "Alt and a key isn't taken for Esc, however long the game has been idle" with scenarios {
  scenarios.run(main.main, autostart: false, () => {
    game = start_writing()
    before = press(game, "be", each(10ms, 5s))
    expect press(game, each("{esc}0", "{esc}{backspace}")) == before
  })
}
