// Which word is selected on a beat that has one already, from the player's side.
import system { FakeDisk, FakeLog }
import ./keys {
  backspace, click, down, end, enter, esc, home, left, page_down, page_up, right, shift_tab, tab,
  teaching, up, wheel_down,
}
import ./player { Player, in_the_well }
import ./samples { perfect_verse, round_of }
import ./screen_parts { advice_of, pattern_rows, tile_texts, word_list_of }
import ./songbook_file
import ./vocabulary { Vocabulary }

with Fs, Disk, FileInfo, FileControl = FakeDisk.new(), Log = FakeLog.new()

// Its last word doesn't suit.
const flawed_verse = "old bells ring cold light dreams bells"

test "no word is selected in place of one that doesn't suit, and the advice is for the verse" {
  var player = in_the_well()
  for keys in ["{flawed_verse} ", enter, " ", "3"] {
    screen = player.press(keys)
    expect screen.contains("5 of 7 phrases   score 17 of 28")
    expect screen.contains("Say on beat 7: ▏ 48 suggested")
    expect advice_of(screen) == "A perfect round needs another word here."
    expect player.highlighted_word() is none
    for row in pattern_rows(screen) { expect not row.contains("✓") }
  }

  expect advice_of(player.press(right)) == "★ Every column is a phrase."
  expect player.highlighted_word() == player.composer().choices()[0].name()
  expect player.press(enter).contains("score 28 of 28")
}

test "a saved round's own word is selected only while it's listed" {
  saved = round_of(:well, "softly bells ring cold light dreams calm")
  var player = Player.writing(saved)
  screen = player.press("")
  expect screen.contains("score 24 of 28") and screen.contains("Say on beat 1: ▏ 56 suggested")
  expect player.highlighted_word() is none and player.press(enter) == screen
  expect player.press("1").contains("If you say softly") and player.highlighted_word() == "softly"
  expect player.press("1") == screen and player.highlighted_word() is none
  expect advice_of(player.press("{tab}{tab}")) == "For a perfect round, try beat 1 again."
  expect player.highlighted_word() == "ring"
}

fn on_the_flawed_beat() -> Player {
  var player = in_the_well()
  _ = player.press("{flawed_verse} ")
  player
}

test "with none selected, an arrow picks the first word, End the last and a click its own" {
  (keys, position) = each(
    (up, 0),
    (down, 0),
    (right, 0),
    (left, 0),
    (home, 0),
    (page_down, 0),
    (end, 47),
    ("{down}{down}{right}", 4),
    (click(column: 6, row: 17), 0),
    (click(column: 32, row: 18), 4),
  )
  var player = on_the_flawed_beat()
  word = player.composer().choices()[position]
  expect player.press(keys).contains("If you say {word.name()} ")
  expect player.highlighted_word() == word.name()
  _ = player.press(enter)
  expect player.composer().round == round_of(:well, flawed_verse).with_word(6, word)
}

test "with none selected, the wheel only scrolls, and Page Up then picks the first word" {
  var player = on_the_flawed_beat()
  before = player.press("")
  scrolled = player.press(wheel_down(column: 32, row: 18))
  expect tile_texts(scrolled)[0] != tile_texts(before)[0] and player.highlighted_word() is none
  expect player.press(enter).contains("score 17 of 28")
  _ = player.press(page_up)
  expect player.highlighted_word() == player.composer().choices()[0].name()
}

test "the words stay where they are as the first is selected" {
  var player = on_the_flawed_beat()
  player.session.resize((each(80, 81, 82, 140), 24))
  expect word_list_of(player.press("")) == word_list_of(player.press(right))
}

test "whatever else was pressed, Enter keeps a word unless another is typed for or picked" {
  keys = each(
    "s{backspace}",
    "s{right}{backspace}",
    "s{esc}",
    "{right}{tab}{shift_tab}",
    "{right}11",
    "1s{backspace}",
    "3",
    "{teaching("s noun")}{backspace}",
    "{teaching("s noun")}5{backspace}",
    "{esc}{right}{esc}",
    "2{right}{esc}",
    "?{right}{esc}",
  )
  verse = each(flawed_verse, perfect_verse)
  var player = in_the_well()
  _ = songbook_file.teach("book", Vocabulary {}, "bloom", [:adjective, :noun, :verb])
  _ = player.press("{verse} {keys}")
  _ = player.press(enter)
  expect player.composer().round == round_of(:well, verse)
}
