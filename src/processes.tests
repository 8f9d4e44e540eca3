// Players for the tests that run the real main, as processes on a simulated machine.
import tasks
import extra/tui
import server/scenarios { HostProcess, set_disk_fault, start_command }
import ./keys { ctrl_c, enter }

// Starts this many games at once, and waits until they're at the menu.
pub fn start_games(count: Size) -> List<HostProcess> {
  games = List.filled_by(count, _ => start_command("", has_terminal: true))
  _ = tasks.sleep(1s)
  games
}

pub fn start_game() -> HostProcess { start_games(1)[0] }

pub fn screen_of(game: HostProcess) -> Text {
  var pane = tui.Pane.new(80, 24, 0)
  _ = pane.push(game.terminal_output().bytes)
  pane.frame(0).text()
}

// Returns the screen once this long has passed.
pub fn press(game: HostProcess, keys: Str, pause: Duration = 200ms) -> Text {
  game.type_text(keys)
  _ = tasks.sleep(pause)
  screen_of(game)
}

// Starts another game, whose save of "owls" is stuck for this long. It then ends by Ctrl-C.
pub fn hold_up_writes(time: Duration = 1m) -> HostProcess {
  stuck = start_game()
  set_disk_fault(:slow(time))
  _ = press(stuck, "{enter}owls 3{ctrl_c}")
  set_disk_fault(:ok)
  stuck
}
