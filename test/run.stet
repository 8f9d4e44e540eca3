// Plays the built program, PROGRAM, on a terminal of its own: it writes a round and saves it, and
// then replays it in a second run.
import exec
import net
import settings
import tasks
import extra/tui

// Plays the program's output on `screen`, which is a terminal emulator, until that shows `text`.
fn wait_for(terminal: net.Conn, edit screen: tui.Pane, text: Str) {
  while not screen.frame(0).text().contains(text) {
    output = tasks.limit_waits(10s, () => terminal.next()) catch _ { none }
    _ = screen.push(output else panic("it didn't show {text}, but {screen.frame(0).text()}"))
  }
}

// Each step is some keys, and what the screen should show after them. The last has to leave the
// program at its menu.
fn play(steps: [(Str, Str)]) {
  program = settings.program("PROGRAM") else panic("PROGRAM isn't set")
  options = exec.Start {
    input: :terminal,
    output: :terminal,
    rows: 24,
    columns: 80,
    input_permit: exec.any_input(),
  }

  :started(child) = exec.start(program, options) else panic("it didn't start")
  terminal = Exec.stream(child, :input) else panic("it has no terminal")
  var screen = tui.Pane.new(80, 24, 0)
  wait_for(terminal, edit screen, "A Round for Three Tunnels")
  for (keys, expected) in steps {
    terminal.add(keys.bytes)
    wait_for(terminal, edit screen, expected)
  }

  terminal.add("q".bytes)

  // Read to the end, since it can't end while the terminal's buffer is full.
  while tasks.limit_waits(10s, () => terminal.next()) is not none {}
  if not exec.wait_for_end(child) is :exited(0) { panic("it didn't end cleanly") }
}

fn main() {
  play([
    ("\rold bells ring ", "score 4 of 28"),
    ("cold light dreams calm ", "score 28 of 28"),
    ("3", "saved in your songbook"),
    ("\x1b", "The Cellar"),
  ])

  play([
    ("\x1b[F\r2++", "▸ old bells ring"),
    ("\x1b", "Say on beat 1"),
    ("\x1b", "The Cellar"),

    // The slowest search for a perfect ending that was found: a clash late in the biggest cave.
    ("\x1b[A\r\x1b[Zsighs \t\t\t\t\t\t\thome", "A perfect round needs another word here."),
    ("\x1b", "suggested"),
    ("\x1b", "This round isn't saved"),
    ("0", "The Cellar"),
  ])
}
