// Plays the built program, PROGRAM, on a terminal of its own: it writes a round and saves it, and
// then replays it in a second run. Later runs teach a word and forget it, and time the keys with
// 500 taught.
import exec
import io
import net
import settings
import tasks
import extra/tui

// Plays the program's output on `screen`, which is a terminal emulator, until that shows `text`.
fn wait_for(terminal: net.Conn, edit screen: tui.Pane, text: Str) {
  while not screen.frame(0).text().contains(text) {
    output = tasks.limit_waits(10s, () => terminal.next()) catch _ { none }
    _ = screen.push(output else panic("it didn't show {text}, but {screen.frame(0).text()}"))
  }
}

// Each step is some keys, and what the screen should show after them. The last has to leave the
// program at its menu. Each has to be answered within `limit`.
fn play(steps: [(Str, Str)], limit: Duration = 1m) {
  program = settings.program("PROGRAM") else panic("PROGRAM isn't set")
  options = exec.Start {
    input: :terminal,
    output: :terminal,
    rows: 24,
    columns: 80,
    input_permit: exec.any_input(),
  }

  :started(child) = exec.start(program, options) else panic("it didn't start")
  terminal = Exec.stream(child, :input) else panic("it has no terminal")
  var screen = tui.Pane.new(80, 24, 0)
  wait_for(terminal, edit screen, "A Round for Three Tunnels")
  for (keys, expected) in steps {
    start = Clock.monotonic()
    terminal.add(keys.bytes)
    wait_for(terminal, edit screen, expected)
    taken = Clock.monotonic() - start
    if taken > limit { panic("it took {taken} to show {expected}") }
  }

  terminal.add("q".bytes)

  // Read to the end, since it can't end while the terminal's buffer is full.
  while tasks.limit_waits(10s, () => terminal.next()) is not none {}
  if not exec.wait_for_end(child) is :exited(0) { panic("it didn't end cleanly") }
}

const parts = ["adjective", "noun", "plural_noun", "verb", "singular_verb", "adverb"]

fn name_of(index: Int) -> Text {
  "\"moonq{Char('a' + u8(index / 26))}{Char('a' + u8(index % 26))}\""
}

// Writes a songbook with 500 taught words and a round for the Mountain. A kind of word is a number
// with a bit for each of `parts`, and 0 is a gap. The words go round the kinds, the verse's
// included.
fn write_songbook(kinds: [Int], verse: [Int]) {
  taught = kinds + verse.filter(kind => kind != 0)
  words = List.filled_by(500, index => {
    bits = [0, 1, 2, 3, 4, 5].filter(bit => (taught[index % taught.size] >> bit) % 2 == 1)
    listed = bits.map(bit => "\"{parts[bit]}\"").join(",")
    `{"name":` + name_of(index) + `,"parts":[` + listed + "]}"
  })

  names = verse.map(kind => if taught.find(kind) is some(index) { name_of(index) } else { "null" })
  io.save("songbook.json", concat([
    `{"stet_version":2,"rounds":[{"cave":"mountain","verse":[`,
    names.join(","),
    `]}],"words":[`,
    words.join(","),
    "]}",
  ]))
}

// Opens the saved round, and visits each beat with the whole vocabulary and with the suggestions.
// Then forgets the last word.
fn time_the_keys() {
  var steps: List<(Str, Str)> = [("\x1b[F\r", "Esc menu")]
  prompts = List.filled_by(12, slot => "Say on beat {(slot + 1) % 12 + 1}:")
  for prompt in prompts {
    steps.push(("1", "639 from the whole vocabulary"))
    steps.push(("1", "suggested"))
    steps.push(("m", "505 from the whole vocabulary"))
    steps.push(("x", "No word in the vocabulary"))
    steps.push(("4", "Teach the word"))
    steps.push(("2", "[x] noun"))
    steps.push(("\x1b", "Patterns read far to near"))
    steps.push(("\t", prompt))
  }

  steps.push(("moonqtf", "1 from the whole vocabulary"))
  steps.push(("5", "forgotten moonqtf"))
  steps.push(("\x1b", "suggested"))
  steps.push(("\x1b", "The Cellar"))
  play(steps, limit: 500ms)
}

fn main() {
  play([
    ("\rold bells ring ", "score 4 of 28"),
    ("cold light dreams calm ", "score 28 of 28"),
    ("3", "saved in your songbook"),
    ("\x1b", "The Cellar"),
  ])

  play([
    ("\x1b[F\r2++", "▸ old bells ring"),
    ("\x1b", "Say on beat 1"),
    ("\x1b", "The Cellar"),

    // A hard search among the built-in words: a clash late in the biggest cave.
    ("\x1b[A\r\x1b[Zsighs \t\t\t\t\t\t\thome", "A perfect round needs another word here."),
    ("\x1b", "suggested"),
    ("\x1b", "This round isn't saved"),
    ("0", "The Cellar"),
  ])

  play([("\rtrees43\r", "If you say trees"), ("\x1b", "140 suggested"), ("\x1b", "The Cellar")])
  play([("\r", "140 suggested"), ("\x1b", "The Cellar")])
  play([("\rtrees5", "forgotten trees (nouns)"), ("\x1b", "139 suggested"), ("\x1b", "The Cellar")])
  play([("\r", "139 suggested"), ("\x1b", "The Cellar")])

  // This takes many seconds if the search fills its gaps in order.
  write_songbook(
    [52, 14, 49, 50, 13, 22, 37, 19, 21, 44, 38, 7, 42],
    [0, 0, 0, 0, 0, 2, 0, 1, 0, 37, 1, 0],
  )
  time_the_keys()

  // This is the slowest that was found for the search as it is.
  write_songbook(
    [14, 52, 42, 49, 50, 44, 21, 7, 38, 13, 19, 37],
    [0, 3, 0, 0, 0, 3, 1, 42, 0, 19, 0, 0],
  )
  time_the_keys()
}
