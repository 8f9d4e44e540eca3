import io
import system { FakeDisk, FakeLog }
import ./grammar { Pattern }
import ./player { Player, at_the_menu, book_with, in_the_well, rows }
import ./round { Cave }
import ./samples { best_verse, perfect_verse, round_of, vocabulary_of, word_of }

with Fs, Disk, FileInfo, FileControl = FakeDisk.new(), Log = FakeLog.new()

pub fn composer_of(app: App) -> Composer { app.game?.composer else panic("no round is open") }

test "each tunnel's copy of the verse is shifted by its delay" {
  var player = in_the_well()
  screen = player.press("old bells ring ")
  expect rows(screen, 2, 8) == """
    beat         │ 1       2       3       4       5       6       7       8 loop
    you say      │ old     bells   ring    ___     ___     ___     ___     old
    ∩ far    +3  │                         old     bells   ring    ___     ___
    ∩ middle +2  │                 old     bells   ring    ___     ___     ___
    ∩ near   +1  │         old     bells   ring    ___     ___     ___     ___
                 │                         ✓ +4    ·       ·       ·       ·
    """
  expect screen.contains("1 of 7 phrases   score 4 of 28")
}

test "the arrows choose a word, and Enter says it" {
  var player = in_the_well()
  choices = player.composer().choices()
  _ = player.press("\x1b[B\x1b[C\r")
  expect player.composer().round.verse[0] == choices[4]
}

test "Tab and Shift-Tab change the beat, and the strip follows" {
  var player = in_the_well()
  expect player.press("\t\t").contains("Say on beat 3")
  screen = player.press("\x1b[Z\x1b[Z\x1b[Z")
  expect screen.contains("Say on beat 7") and screen.contains("9       10")
}

test "words that don't suit are listed only on request, and aren't called suggestions" {
  var player = in_the_well()
  suggested = player.press("old bells ")
  expect suggested.contains("suggested") and not suggested.contains("✗")
  all = player.press("1")
  expect all.contains("whole vocabulary") and all.contains("✗") and not all.contains("suggested")
}

test "Backspace works on a terminal that sends it as Ctrl-H" {
  var player = in_the_well()
  expect player.press("old bx\x08").contains("Say on beat 2: b▏")
  _ = player.press("\x08\x08")
  expect player.composer().round.is_blank()
}

test "an unknown word is explained, and Esc clears it" {
  var player = in_the_well()
  expect player.press("oak ").contains(`No word in the vocabulary begins with "oak".`)
  expect player.press("\x1b").contains("suggested")
}

test "a perfect round gets full points" {
  var player = in_the_well()
  expect player.press("{perfect_verse} ").contains("7 of 7 phrases   score 28 of 28")
}

test "every pattern that can score is on the screen" {
  var player = in_the_well()
  screen = player.press("").replace("\n", " ")
  for pattern in Pattern.all {
    expect screen.contains("  {pattern.first.label} {pattern.second.label} {pattern.third.label} ")
  }
}

test "a word's three columns are shown before it's said" {
  var player = in_the_well()
  screen = player.press("old bells ring")
  expect screen.contains("If you say ring") and screen.contains("0 of 7 phrases")
  expect screen.contains(" 6  ring ___ ___ ·") and screen.contains(" 5  bells ring ___ ·")
  expect screen.contains(" 4  old bells ring ✓ +4") and screen.contains("✓ adj nouns verb")
}

test "the player is told whether a perfect round is in reach, and where the trouble is" {
  var player = in_the_well()
  expect player.press("old bells").contains("A perfect round is within reach.")
  expect player.press("\x1bsoftly").contains("A perfect round needs another word here.")
  expect player.press(" ").contains("For a perfect round, try beat 2 again.")
}

// The words in the tunnels' mouths, from left to right.
fn mouths(screen: Str) -> Text {
  rows(screen, 12, 13).replace("█", "").words().list().join(" ")
}

test "in a replay, each tunnel answers after its delay, and the round goes round" {
  var player = in_the_well()
  expect player.press("{perfect_verse} ").contains("The round is finished.")
  expect mouths(player.press("2")) == ""
  for expected in ["old", "old bells", "old bells ring", "bells ring cold"] {
    expect mouths(player.wait(1)) == expected
  }

  screen = player.wait(6)
  expect mouths(screen) == "old bells ring"
  expect screen.contains("▸ old bells ring ✓ +4") and screen.contains("  calm old bells ✓ +4")
}

test "a replay can be paused, hurried, restarted and left, and it changes nothing" {
  var player = in_the_well()
  before = player.press("{perfect_verse} ")
  _ = player.press("2 ")
  expect mouths(player.wait(5)) == ""
  expect player.press("++ ").contains("120 a minute")
  expect mouths(player.wait(3, 500ms)) == "old bells ring"
  expect mouths(player.press("r")) == ""
  expect player.press("-------").contains("30 a minute")
  expect player.press("\x1b") == before
}

test "each cave can be entered and left, and shows the delays that the menu gave" {
  for index, cave in Cave.all {
    var player = at_the_menu()
    expect player.press("\x1b[B".repeat(index))
      .contains("{cave.near}, {cave.middle} and {cave.far} beats")
    screen = player.press("\r")
    expect screen.starts_with(cave.title) and screen.contains("far    +{cave.far}")
    expect screen.contains("middle +{cave.middle}") and screen.contains("near   +{cave.near}")
    expect player.press("\x1b").contains("A Round for Three Tunnels")
  }
}

test "the help fits the screen, and goes back to where the player was" {
  var player = in_the_well()
  before = player.press("old bel")
  help = player.press("?")
  expect Pattern.all.all(pattern => help.contains(pattern.example)) and not help.contains("…")
  expect player.press("\x1b") == before
}

test "a saved round can be opened from the menu, and played" {
  var player = in_the_well()
  expect player.press("{perfect_verse} 3").contains("saved in your songbook")

  var later = at_the_menu()
  expect later.press("").contains("28 of 28  {perfect_verse}")
  _ = later.press("\x1b[F\r2")
  expect mouths(later.wait(3)) == "old bells ring"
}

test "rounds saved in every cave each come back from the menu as they were left, the newest first" {
  var player = at_the_menu()
  for cave in Cave.all { _ = player.press("\r{best_verse(cave)} \t\t\x7f3\x1b\x1b[B") }

  var later = at_the_menu()
  _ = later.press("\x1b[B".repeat(Cave.all.size))
  for cave in reverse Cave.all {
    _ = later.press("\r")
    expect later.composer().round == round_of(cave, best_verse(cave)).with_word(1, none)
    _ = later.press("\x1b\x1b[B")
  }
}

test "leaving an unsaved round asks first, and typing doesn't answer" {
  var player = in_the_well()
  expect player.press("old \x1bowls ").contains("This round isn't saved")
  _ = player.press("\x1b")
  expect player.composer().round == round_of(:well, "old")

  is_saved = each(true, false)
  expect player.press(if is_saved { "\x1b3" } else { "\x1b0" }).contains("The Cellar")
  expect songbook.load("book").rounds.size == if is_saved { 1 } else { 0 }
}

test "a change to any one beat of a saved round is asked about, unless it leaves the round blank" {
  (slot, is_full) = (each(0..7), each(true, false))
  saved = if is_full {
    round_of(:well, perfect_verse)
  } else {
    Round.new(:well).with_word(slot, word_of("owls"))
  }

  var player = Player.writing(saved)
  while player.composer().slot != slot { _ = player.press("\t") }
  expect player.press("moss ").contains("The round is finished.") == is_full
  expect player.press("\x1b").contains("This round isn't saved")

  _ = player.press("\x1b")
  while player.composer().slot != slot { _ = player.press("\t") }
  expect not player.press("\x7f").contains("The round is finished.")
  expect player.press("\x1b").contains("This round isn't saved") == is_full
}

test "the menu gives a saved round's score" {
  var player = Player.new(book_with(round_of(:well, "old bells ring _ old")))
  expect player.press("").contains(" 3 of 28  old bells ring ___ old ___ ___")
}

test "a save that fails says so, and keeps the round open to try again" {
  var player = in_the_well()
  Fs.free_bytes = 0
  expect player.press(each("old 3", "old \x1b3")).contains("Not saved:")
  Fs.free_bytes = 1 << 20
  screen = player.press("3")
  expect screen.contains("saved in your songbook") and not screen.contains("Not saved:")
}

test "a blank round isn't saved, and one that's saved twice is kept once" {
  var player = in_the_well()
  _ = player.press("3")
  expect not Fs.files.has("book")
  _ = player.press("old 33")
  expect songbook.load("book").rounds == [round_of(:well, "old")]
}

test "3 saves a round again after its songbook has been removed" {
  var player = in_the_well()
  _ = player.press("old 3")
  io.remove("book")
  _ = player.press("3")
  expect songbook.load("book").rounds == [round_of(:well, "old")]
}

test "a save brings in the words that others have taught, and Enter still says the word that was selected" {
  var player = in_the_well()
  _ = player.press("old \x1b[B")
  selected = player.composer().selected_word()
  _ = songbook.teach("book", vocabulary_of("sea noun"), "moon", [:noun])
  expect player.press("").contains("139 suggested") and player.press("3").contains("141 suggested")
  _ = player.press("\r")
  expect player.composer().round.verse[1] == selected
}

type Step = say | take_back | remove_file | replace_file | spoil_file | fill_disk | free_disk
type Steps = List<Step> where it.size <= 12

test "whatever has become of the file, 3 leaves the round in it, or else leaving asks first" (
  steps: Steps,
) {
  var player = in_the_well()
  _ = player.press("old ")
  for step in steps {
    match step {
      :say => _ = player.press("\r")
      :take_back => _ = player.press("\x7f")
      :remove_file => _ = Fs.files.swap_remove("book")
      :replace_file => Fs.files["book"] = copy `{"rounds":[]}`.bytes
      :spoil_file => Fs.files["book"] = copy "shopping list".bytes
      :fill_disk => Fs.free_bytes = 0
      :free_disk => Fs.free_bytes = 1 << 20
    }

    open = player.composer().round
    if open.is_blank() { continue }
    has_failed = player.press("3").contains("Not saved:")
    if Fs.free_bytes > 0 {
      expect has_failed == (Fs.files.get("book") is some(file) and file == "shopping list")
    }

    // The failure is only shown until the next key.
    expect player.press("\x1b[C").contains("saved in your songbook") == not has_failed
    if has_failed {
      expect player.press("\x1b").contains("This round isn't saved")
      _ = player.press("\x1b")
    } else {
      expect songbook.load("book").rounds.has(open)
    }
  }
}

test "no keys break the screen, at any size" (presses: List<u8>, columns: u8, lines: u8) {
  keys = [
    "\r", "\r", "\r", "\t", "\x7f", "\x1b", "\x1b[B", "\x1b[F", "s", "é", "0", "1", "2", "3", "4",
    "5", "?",
  ]
  var player = at_the_menu()
  player.session.resize((columns / 2, lines / 6))
  for press in presses.first_items(30) {
    _ = player.press(keys[press % keys.size])
    _ = player.wait(1)
  }
}
