import system { FakeDisk, FakeLog }
import ./keys { end, enter, esc }
import ./model { Song, song_of }
import ./player { Player, at_the_menu, in_the_well }
import ./round { Cave }
import ./samples { best_verse, perfect_verse, round_of, word_of }
import ./screen_parts { below_notice, mouth_and_caption, mouths, notice_of, poem_lines }
import ./songbook_file

with Fs, Disk, FileInfo, FileControl = FakeDisk.new(), Log = FakeLog.new()

// Each word is looked for in its own tunnel, above the caption that states its delay.
fn check_mouths(screen: Str, song: Song, now: Int) {
  for place, name in ["far", "middle", "near"] {
    (mouth, caption) = mouth_and_caption(screen, place)
    expect caption.starts_with("{name}, {song.delays()[place]} beat")
    expect mouth == (song.echoes(now)[place]?.name() else "")
  }
}

// The poem has the columns that have been heard, and points at the one that's sounding.
fn check_poem(screen: Str, song: Song, now: Int) {
  var expected = List<Text>()
  for beat in song.cave.far..min(now + 1, song.cave.far + song.verse.size) {
    expected.push("{song.line(beat)} {song.mark_and_points(beat)}")
  }

  if now >= song.cave.far {
    expected[(now - song.cave.far) % song.verse.size].insert(0, "▸ ")
  }

  expect poem_lines(screen) == expected
}

test "in every cave, each mouth gives each word after its stated delay, for three turns" {
  cave = each(Cave.all)
  perfect = round_of(cave, best_verse(cave))
  round = each(perfect, perfect.with_word(2, word_of("old")).with_word(4, none))
  var player = Player.writing(round)
  var screen = player.press("2")
  for now in 0..3 * cave.slots {
    check_mouths(screen, song_of(round), now)
    check_poem(screen, song_of(round), now)
    screen = player.wait(1)
  }
}

test "in a replay, each tunnel answers after its delay, and the round goes round" {
  var player = in_the_well()
  expect player.press("{perfect_verse} ").contains("The round is finished.")
  expect mouths(player.press("2")) == ""
  for expected in ["old", "old bells", "old bells ring", "bells ring cold"] {
    expect mouths(player.wait(1)) == expected
  }

  screen = player.wait(6)
  expect mouths(screen) == "old bells ring"
  expect screen.contains("▸ old bells ring ✓ +4") and screen.contains("  calm old bells ✓ +4")
}

test "a replay can be paused, hurried, restarted and left, and it changes nothing" {
  var player = in_the_well()
  before = player.press("{perfect_verse} ")
  _ = player.press("2 ")
  expect mouths(player.wait(5)) == ""
  expect player.press("++ ").contains("120 a minute")
  expect mouths(player.wait(3, 500ms)) == "old bells ring"
  expect mouths(player.press("r")) == ""
  expect player.press("-------").contains("30 a minute")
  expect player.press(esc) == before
}

test "a save leaves a replay paused at its tempo, and the next replay begins afresh" {
  var player = in_the_well()
  paused = player.press("{perfect_verse} 2 ")
  expect notice_of(paused) == "Press 3 to save this round." and paused.contains("(60 a minute)")
  expect player.press("=").contains("(90 a minute)")
  fastest = player.press("+++")
  expect fastest.contains("(180 a minute)") and player.press("4") == fastest

  expect notice_of(player.press("3")) == "This round is saved in your songbook."
  expect songbook_file.load("book").rounds == [round_of(:well, perfect_verse)]
  expect below_notice(player.wait(2)) == below_notice(fastest)

  expect player.press("{esc}2").contains("(60 a minute)") and mouths(player.wait(1)) == "old"
}

test "a saved round can be opened from the menu, and played" {
  var player = in_the_well()
  expect player.press("{perfect_verse} 3").contains("saved in your songbook")

  var later = at_the_menu()
  expect later.press("").contains("28 of 28  {perfect_verse}")
  _ = later.press("{end}{enter}2")
  expect mouths(later.wait(3)) == "old bells ring"
}
