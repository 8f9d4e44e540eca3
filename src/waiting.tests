// Keys that are pressed while a write waits for another player's. These tests run the real main as
// several processes on a simulated machine.
import tasks
import extra/tui
import server/scenarios { HostProcess, read_file, set_disk_fault, start_command, write_file }
import ./main
import ./player { rows }

const book_with_moon = `{"stet_version":2,"rounds":[],"words":[{"name":"moon","parts":["noun"]}]}`

fn screen_of(game: HostProcess) -> Text {
  var pane = tui.Pane.new(80, 24, 0)
  _ = pane.push(game.terminal_output().bytes)
  pane.frame(0).text()
}

// Returns the screen once this long has passed.
fn press(game: HostProcess, keys: Str, pause: Duration = 200ms) -> Text {
  game.type_text(keys)
  _ = tasks.sleep(pause)
  screen_of(game)
}

// Has said "old" in the Well, and another game's write is stuck for this long.
fn behind_a_stuck_write(time: Duration = 1m) -> HostProcess {
  write_file("songbook.json", book_with_moon)
  stuck = start_command("", has_terminal: true)
  game = start_command("", has_terminal: true)
  _ = tasks.sleep(1s)
  _ = press(game, "\rold ")
  set_disk_fault(:slow(time))
  _ = press(stuck, "\rowls 3\x03")
  set_disk_fault(:ok)
  game
}

test "a failure outlasts the keys pressed during its wait, and Ctrl-C waits once" with scenarios {
  scenarios.run(main.main, autostart: false, () => {
    game = behind_a_stuck_write()
    _ = press(game, "moon5", 1s)
    screen = press(game, "\x1b", 3s)
    expect rows(screen, 1, 2).starts_with("Not forgotten: ") and screen.contains("beat 2: moon▏")
    cleared = press(game, "\x1b")
    expect rows(cleared, 1, 2) == "" and cleared.contains("beat 2: ▏")

    pause = each(0ms, 150ms)
    for _ in 0..5 { _ = press(game, "3", pause) }
    game.type_text("\x03")
    expect game.wait_for_exit(4s) == 130
    expect game.terminal_output().contains("Not saved, in The Well: old ___")
  })
}

test "a save drops none of the keys that come in one burst with it" with scenarios {
  scenarios.run(main.main, autostart: false, () => {
    game = start_command("", has_terminal: true)
    _ = tasks.sleep(1s)
    screen = press(game, "\rold bells ring 3cold ")
    expect screen.contains("score 8 of 28") and screen.contains("│ old     bells   ring    cold ")
    expect read_file("songbook.json") is some(saved) and saved.contains(`"bells","ring",null`)
  })
}
