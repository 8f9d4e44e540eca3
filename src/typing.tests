// Typing letters of any alphabet, and taking them back, from the player's side.
import system { FakeDisk, FakeLog }
import ./keys { backspace, ctrl_h, enter, esc, teaching_as }
import ./player { in_the_well }
import ./screen_parts { notice_of }

with Fs, Disk, FileInfo, FileControl = FakeDisk.new(), Log = FakeLog.new()

test "an unknown word is explained, and Esc clears it" {
  var player = in_the_well()
  expect player.press("oak ").contains(`No word in the vocabulary begins with "oak".`)
  expect player.press(esc).contains("suggested")
}

test "Backspace works on a terminal that sends it as Ctrl-H" {
  var player = in_the_well()
  expect player.press("old bx{ctrl_h}").contains("Say on beat 2: b▏")
  _ = player.press("{ctrl_h}{ctrl_h}")
  expect player.composer().round.is_blank()
}

test "a word with an accent shows as typed, and can't be said or taught until that's taken back" {
  var player = in_the_well()
  screen = player.press("café")
  expect screen.contains("Say on beat 1: café▏ 0 from") and player.press(enter) == screen
  refused = player.press("4")
  expect notice_of(refused) == "A word can only be taught if it has 1 to 7 letters, a to z."
  expect not refused.contains("Teach the word") and not Fs.files.has("book")
  expect player.press("{backspace}e{teaching_as("noun")}").contains("learned cafe (noun).")
}

// These include capitals, wide letters, the Kelvin sign, whose lower case is k, and letters that
// are sent as several characters.
const other_letters: List<Text> = [
  "ï",
  "É",
  "ß",
  "ı",
  "\u{212a}",
  "ω",
  "ж",
  "ש",
  "月",
  "한",
  "𐐷",
  "e\u{301}",
  "o\u{302}\u{323}",
  "का",
]

test "a letter of any alphabet is typed and taken back as one, wherever it is in a word" {
  (letter, start) = (each(other_letters), each("", "ol", "old"))
  var player = in_the_well()
  before = player.press(start)
  expect player.press(letter).contains("Say on beat 1: {start}{letter}▏ 0 from")
  expect player.press("{enter}4").contains("1 to 7 letters, a to z.")
  expect player.press("d").contains("Say on beat 1: {start}{letter}d▏ 0 from")
  expect player.press("{backspace}{backspace}") == before
}

test "digits, punctuation, symbols and what can't be seen type nothing" {
  var player = in_the_well()
  before = player.press(each("", "ol"))
  expect player.press("06789.,'-_!’—¿٣²€×\u{a0}\u{200d}\u{3164}❤\u{fe0f}") == before
}
