import ./model { Song, song_of }
import ./player { Player, text_at }
import ./round { Cave }
import ./samples { best_verse, round_of, word_of }

// Each word is looked for in its own tunnel, above the caption that states its delay.
fn check_mouths(screen: Str, song: Song, now: Int) {
  for place, name in ["far", "middle", "near"] {
    left = 6 + 24 * place
    expect text_at(screen, 14, left, 20).starts_with("{name}, {song.delays()[place]} beat")
    expect text_at(screen, 12, left + 2, 16) == (song.echoes(now)[place]?.name() else "")
  }
}

// The poem has the columns that have been heard, and points at the one that's sounding.
fn check_poem(screen: Str, song: Song, now: Int) {
  var shown = List<Text>()
  for left in [0, 40] {
    for row in 16..23 { shown.push(text_at(screen, row, left, 40)) }
  }

  var expected = List<Text>()
  for beat in song.cave.far..min(now + 1, song.cave.far + song.verse.size) {
    expected.push("{song.line(beat)} {song.mark_and_points(beat)}")
  }

  if now >= song.cave.far {
    expected[(now - song.cave.far) % song.verse.size].insert(0, "▸ ")
  }

  expect shown.filter(line => not line.is_empty()) == expected
}

test "in every cave, each mouth gives each word after its stated delay, for three turns" {
  cave = each(Cave.all)
  perfect = round_of(cave, best_verse(cave))
  round = each(perfect, perfect.with_word(2, word_of("old")).with_word(4, none))
  var player = Player.writing(round)
  var screen = player.press("2")
  for now in 0..3 * cave.slots {
    check_mouths(screen, song_of(round), now)
    check_poem(screen, song_of(round), now)
    screen = player.wait(1)
  }
}
