// The keys that are pressed while the program isn't reading, as during a write. They all arrive
// together afterwards. KeySeparator, which main.stet puts in front of the terminal, keeps them
// apart, and KeyDropper then drops them if the write gave up waiting.
import screen_io { ScreenIo }
import extra/term_ui as ui
import extra/tui

// Long enough for a player to press two keys.
const pause = 100ms

// This is how kitty's keyboard protocol sends Esc, and it can't be taken for Alt.
const plain_escape = "\x1b[27u"

pub type ReadTimes { last_end: MonotonicTime, resumed_at: MonotonicTime? = none }

pub fn ReadTimes.new() -> ReadTimes { ReadTimes { last_end: Clock.monotonic() } }

// Notes a read, and returns whether it ended just after a pause in reading. It needn't be the first
// since then, which a timer may have cut short.
pub fn ReadTimes.note(edit self, start: MonotonicTime, end: MonotonicTime) -> Bool {
  if start - @last_end >= pause { @resumed_at = start }
  @last_end = end
  @resumed_at is some(resumed) and end - resumed < pause
}

pub shared port Reads = ReadTimes { note }

// Wraps the ScreenIo that's outside it. A terminal sends Alt and a key as Esc and that key, so only
// a pause tells the two apart. Keys that have waited arrive with no pauses, and an Esc among them
// would swallow the next, even a Ctrl-C that KeyDropper should let through.
pub data KeySeparator {}

pub KeySeparator is ScreenIo {
  forward size, palette, is_full_screen, hold, release, draw, write, wait_for_resize, suspend

  fn read(self, max_bytes: Size) -> ScreenIo.read {
    start = Clock.monotonic()
    answer = ScreenIo.read(max(max_bytes / plain_escape.size, 1))
    has_waited = Reads.note(start, Clock.monotonic())
    match answer {
      :bytes(input) if has_waited => :bytes(with_plain_escapes(input))
      :bytes(_) | :closed | :timed_out | :canceled | :malformed => answer
    }
  }
}

// An Esc before [ or O begins a key such as an arrow, and so may one at the end.
fn with_plain_escapes(input: [u8]) -> List<u8> {
  var output = List<u8>()
  for at, byte in input {
    if byte == '\x1b' and input.get(at + 1) is some(next) and next is not '[' | 'O' {
      output.extend(plain_escape)
    } else {
      output.push(byte)
    }
  }

  output
}

expect with_plain_escapes("a\x1b\x1b[C\x1bOC\x1b\x03\x1b")
  == "a\x1b[27u\x1b[C\x1bOC\x1b[27u\x03\x1b"

// Keys are dropped for this many ticks. A deadline could pass before they were all read, but the
// event loop reads between any two ticks.
const ticks_of_dropping = 5
const tick_length = 50ms

// Keeps the keys that piled up from wiping the reason for a failure, or each waiting in its turn.
pub type KeyDropper { ticks_left: Size = 0 }

pub fn KeyDropper.new() -> KeyDropper { KeyDropper {} }

pub fn KeyDropper.start(edit self) { @ticks_left = ticks_of_dropping }

pub fn KeyDropper.is_on(self) -> Bool { @ticks_left > 0 }

// The view has to call this each time that it runs.
pub fn KeyDropper.count_down(edit self) {
  if @is_on() and ui.every("drop", tick_length) { @ticks_left -= 1 }
}

pub fn KeyDropper.drops(self, event: tui.Event) -> Bool {
  @is_on() and event is not :key(:char('c' | 'z' | 'l'), :ctrl)
}
