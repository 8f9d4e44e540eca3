import system { FakeDisk, FakeLog }
import ./grammar { Pattern }
import ./keys { backspace, down, end, enter, esc, tab }
import ./player { Player, at_the_menu, book_with, in_the_well }
import ./round { Cave }
import ./samples { best_verse, round_of }

with Fs, Disk, FileInfo, FileControl = FakeDisk.new(), Log = FakeLog.new()

pub fn composer_of(app: App) -> Composer { app.game?.composer else panic("no round is open") }

test "each cave can be entered and left, and shows the delays that the menu gave" {
  for index, cave in Cave.all {
    var player = at_the_menu()
    expect player.press(down.repeat(index))
      .contains("{cave.near}, {cave.middle} and {cave.far} beats")
    screen = player.press(enter)
    expect screen.starts_with(cave.title) and screen.contains("far    +{cave.far}")
    expect screen.contains("middle +{cave.middle}") and screen.contains("near   +{cave.near}")
    expect player.press(esc).contains("A Round for Three Tunnels")
  }
}

test "the help fits the screen, and goes back to where the player was" {
  var player = in_the_well()
  before = player.press("old bel")
  help = player.press("?")
  expect Pattern.all.all(pattern => help.contains(pattern.example)) and not help.contains("…")
  expect player.press(esc) == before
}

test "rounds saved in every cave each come back from the menu as they were left, the newest first" {
  var player = at_the_menu()
  for cave in Cave.all {
    _ = player.press("{enter}{best_verse(cave)} {tab}{tab}{backspace}3{esc}{down}")
  }

  var later = at_the_menu()
  _ = later.press(down.repeat(Cave.all.size))
  for cave in reverse Cave.all {
    _ = later.press(enter)
    expect later.composer().round == round_of(cave, best_verse(cave)).with_word(1, none)
    _ = later.press("{esc}{down}")
  }
}

test "the menu gives a saved round's score" {
  var player = Player.new(book_with(round_of(:well, "old bells ring _ old")))
  expect player.press("").contains(" 3 of 28  old bells ring ___ old ___ ___")
}

test "no keys break the screen, at any size" (presses: List<u8>, columns: u8, lines: u8) {
  named: List<Text> = [enter, enter, enter, tab, backspace, esc, down, end]
  keys = named + "sé012345?".char_list().map(key => "{key}")
  var player = at_the_menu()
  player.session.resize((columns / 2, lines / 6))
  for press in presses.first_items(30) {
    _ = player.press(keys[press % keys.size])
    _ = player.wait(1)
  }
}
