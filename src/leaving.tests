// Leaving a round, when the songbook may have changed since the game last wrote to it.
import io
import system { FakeDisk, FakeLog }
import ./player { Player }
import ./samples { round_of, vocabulary_of }
import ./songbook

with Fs, Disk, FileInfo, FileControl = FakeDisk.new(), Log = FakeLog.new()

const question = "This round isn't saved"
const menu = "A Round for Three Tunnels"

fn in_the_well() -> Player {
  var player = Player.new(songbook.load("book"))
  _ = player.press("\r")
  player
}

test "Esc asks about a round whose songbook has been removed, and 3 puts back that round alone" {
  var player = in_the_well()
  _ = player.press("old 3bells ring 3")
  io.remove("book")
  expect player.press("\x1b").contains(question) and not io.exists("book")
  expect not player.press("\x1b").contains("saved")
  expect player.press("\x1b3").contains("4 of 28  old bells ring")
  expect songbook.load("book").rounds == [round_of(:well, "old bells ring")]
  expect player.press("\x1b[F\r\x1b").contains(menu)
}
