// Keeps apart the keys that were pressed while the program wasn't reading, as during a write.
//
// A terminal sends Alt and a key as Esc and that key, so only a pause tells the two apart. Keys
// that have waited arrive with no pauses, and an Esc among them would swallow the next, even a
// Ctrl-C.
import screen_io { ScreenIo }

// Long enough for a player to press two keys.
const pause = 100ms

// This is how kitty's keyboard protocol sends Esc, and it can't be taken for Alt.
const plain_escape = "\x1b[27u"

pub type ReadTimes { last_end: MonotonicTime, resumed_at: MonotonicTime? = none }

pub fn ReadTimes.new() -> ReadTimes { ReadTimes { last_end: Clock.monotonic() } }

// Notes a read, and returns whether it ended just after a pause in reading. It needn't be the first
// since then, which a timer may have cut short.
pub fn ReadTimes.note(edit self, start: MonotonicTime, end: MonotonicTime) -> Bool {
  if start - @last_end >= pause { @resumed_at = start }
  @last_end = end
  @resumed_at is some(resumed) and end - resumed < pause
}

pub shared port Reads = ReadTimes { note }

// Wraps the ScreenIo that's outside it.
pub data KeySeparator {}

pub KeySeparator is ScreenIo {
  forward size, palette, is_full_screen, hold, release, draw, write, wait_for_resize, suspend

  fn read(self, max_bytes: Size) -> ScreenIo.read {
    start = Clock.monotonic()
    answer = ScreenIo.read(max(max_bytes / plain_escape.size, 1))
    has_waited = Reads.note(start, Clock.monotonic())
    match answer {
      :bytes(input) if has_waited => :bytes(with_plain_escapes(input))
      :bytes(_) | :closed | :timed_out | :canceled | :malformed => answer
    }
  }
}

// An Esc before [ or O begins a key such as an arrow, and so may one at the end.
fn with_plain_escapes(input: [u8]) -> List<u8> {
  var output = List<u8>()
  for at, byte in input {
    if byte == '\x1b' and input.get(at + 1) is some(next) and next is not '[' | 'O' {
      output.extend(plain_escape)
    } else {
      output.push(byte)
    }
  }

  output
}

expect with_plain_escapes("a\x1b\x1b[C\x1bOC\x1b\x03\x1b")
  == "a\x1b[27u\x1b[C\x1bOC\x1b[27u\x03\x1b"
