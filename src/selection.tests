// Which word is selected on a beat that has one already, from the player's side.
import system { FakeDisk, FakeLog }
import extra/term_ui as ui
import ./player { Player, rows, text_at }
import ./round { Round }
import ./samples { round_of }
import ./view { composer_of }

with Fs, Disk, FileInfo, FileControl = FakeDisk.new(), Log = FakeLog.new()

// Its last word doesn't suit.
const flawed_verse = "old bells ring cold light dreams bells"

fn advice(screen: Str) -> Text { text_at(screen, 14, 0, 40) }

// The word that's highlighted in the list, below the four rows of the strip that are.
fn highlighted(edit player: Player) -> Text? {
  shown = ui.highlighted_text(player.frame())
  lines = shown.lines()
  copy try (try lines.get(4)).words().get(1)
}

test "no word is selected in place of one that doesn't suit, and the advice is for the verse" {
  var player = Player.writing(Round.new(:well))
  for keys in ["{flawed_verse} ", "\r", " ", "3"] {
    screen = player.press(keys)
    expect screen.contains("5 of 7 phrases   score 17 of 28")
    expect screen.contains("Say on beat 7: ▏ 48 suggested")
    expect advice(screen) == "A perfect round needs another word here."
    expect highlighted(edit player) is none
    for row in 10..15 { expect not text_at(screen, row, 42, 38).contains("✓") }
  }

  expect advice(player.press("\x1b[C")) == "★ Every column is a phrase."
  expect highlighted(edit player) == composer_of(player.app).choices()[0].name()
  expect player.press("\r").contains("score 28 of 28")
}

test "a saved round's own word is selected only while it's listed" {
  saved = round_of(:well, "softly bells ring cold light dreams calm")
  var player = Player.writing(saved)
  screen = player.press("")
  expect screen.contains("score 24 of 28") and screen.contains("Say on beat 1: ▏ 56 suggested")
  expect highlighted(edit player) is none and player.press("\r") == screen
  expect player.press("1").contains("If you say softly") and highlighted(edit player) == "softly"
  expect player.press("1") == screen and highlighted(edit player) is none
  expect advice(player.press("\t\t")) == "For a perfect round, try beat 1 again."
  expect highlighted(edit player) == "ring"
}
