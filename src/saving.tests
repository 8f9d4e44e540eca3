// Saving a round with 3, from the player's side.
import io
import system { FakeDisk, FakeLog }
import ./keys { backspace, down, enter, esc, right }
import ./player { in_the_well }
import ./samples { round_of, vocabulary_of }
import ./songbook_file

with Fs, Disk, FileInfo, FileControl = FakeDisk.new(), Log = FakeLog.new()

test "a save that fails says so, and keeps the round open to try again" {
  var player = in_the_well()
  Fs.free_bytes = 0
  expect player.press(each("old 3", "old {esc}3")).contains("Not saved:")
  Fs.free_bytes = 1 << 20
  screen = player.press("3")
  expect screen.contains("saved in your songbook") and not screen.contains("Not saved:")
}

test "a blank round isn't saved, and one that's saved twice is kept once" {
  var player = in_the_well()
  _ = player.press("3")
  expect not Fs.files.has("book")
  _ = player.press("old 33")
  expect songbook_file.load("book").rounds == [round_of(:well, "old")]
}

test "3 saves a round again after its songbook has been removed" {
  var player = in_the_well()
  _ = player.press("old 3")
  io.remove("book")
  _ = player.press("3")
  expect songbook_file.load("book").rounds == [round_of(:well, "old")]
}

test "a save brings in the words that others have taught, and Enter still says the word that was selected" {
  var player = in_the_well()
  _ = player.press("old {down}")
  selected = player.composer().selected_word()
  _ = songbook_file.teach("book", vocabulary_of("sea noun"), "moon", [:noun])
  expect player.press("").contains("139 suggested") and player.press("3").contains("141 suggested")
  _ = player.press(enter)
  expect player.composer().round.verse[1] == selected
}

type Step = say | take_back | remove_file | replace_file | spoil_file | fill_disk | free_disk
type Steps = List<Step> where it.size <= 12

test "whatever has become of the file, 3 leaves the round in it, or else leaving asks first" (
  steps: Steps,
) {
  var player = in_the_well()
  _ = player.press("old ")
  for step in steps {
    match step {
      :say => _ = player.press(enter)
      :take_back => _ = player.press(backspace)
      :remove_file => _ = Fs.files.swap_remove("book")
      :replace_file => Fs.files["book"] = copy `{"rounds":[]}`.bytes
      :spoil_file => Fs.files["book"] = copy "shopping list".bytes
      :fill_disk => Fs.free_bytes = 0
      :free_disk => Fs.free_bytes = 1 << 20
    }

    open = player.composer().round
    if open.is_blank() { continue }
    has_failed = player.press("3").contains("Not saved:")
    if Fs.free_bytes > 0 {
      expect has_failed == (Fs.files.get("book") is some(file) and file == "shopping list")
    }

    // The failure is only shown until the next key.
    expect player.press(right).contains("saved in your songbook") == not has_failed
    if has_failed {
      expect player.press(esc).contains("This round isn't saved")
      _ = player.press(esc)
    } else {
      expect songbook_file.load("book").rounds.has(open)
    }
  }
}
