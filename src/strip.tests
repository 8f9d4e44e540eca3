import system { FakeDisk, FakeLog }
import ./keys { tab }
import ./model { Song, song_of, spelled }
import ./player { Player, in_the_well }
import ./round { Cave }
import ./samples { Slips, best_verse, round_of, spoiled_round }
import ./screen_parts { strip_column, strip_of, tunnel_labels }

with Fs, Disk, FileInfo, FileControl = FakeDisk.new(), Log = FakeLog.new()

test "each tunnel's copy of the verse is shifted by its delay" {
  var player = in_the_well()
  screen = player.press("old bells ring ")
  expect strip_of(screen) == """
    beat         │ 1       2       3       4       5       6       7       8 loop
    you say      │ old     bells   ring    ___     ___     ___     ___     old
    ∩ far    +3  │                         old     bells   ring    ___     ___
    ∩ middle +2  │                 old     bells   ring    ___     ___     ___
    ∩ near   +1  │         old     bells   ring    ___     ___     ___     ___
                 │                         ✓ +4    ·       ·       ·       ·
    """
  expect screen.contains("1 of 7 phrases   score 4 of 28")
}

// Checks each cell against the number above it and the delay beside it, as a player would, and
// returns the beats that are in sight.
fn check_strip(screen: Str, song: Song) -> List<Int> {
  expect tunnel_labels(screen)
    == ["∩ far    +{song.cave.far}", "∩ middle +{song.cave.middle}", "∩ near   +{song.cave.near}"]

  var beats = List<Int>()
  loop {
    cells = strip_column(screen, beats.size)
    if cells.all(cell => cell.is_empty()) { return beats }

    beat = (cells[0].trim_suffix(" loop").to_int() else panic("a column has no number")) - 1
    if beats.last() is some(before) { expect beat == before + 1 }
    beats.push(beat)

    expect cells[0].ends_with("loop") == (beat == song.verse.size)
    expect cells[1] == spelled(song.verse[beat % song.verse.size])
    for place, delay in song.delays() {
      expect cells[2 + place] == if beat < delay { "" } else { spelled(song.echoes(beat)[place]) }
    }

    expect cells[5] == if beat < song.cave.far { "" } else { song.mark_and_points(beat) }
  }
}

test "on every beat of every cave, the strip shows that word and its three echoes" {
  (cave, width) = (each(Cave.all), each(80, 101, 200))
  round = round_of(cave, best_verse(cave))
  var player = Player.writing(round)
  player.session.resize((width, 24))
  for slot, word in round.verse {
    beats = check_strip(player.press(""), song_of(round))
    expect beats.has(slot) and beats.has(slot + cave.far)

    // It's highlighted in the singer's row and each tunnel's, and no other word is.
    for line in player.highlighted_in_strip() { expect line.replace(spelled(word), "").is_blank() }

    _ = player.press(tab)
  }
}

test "in a replay, the strip keeps up for three turns in every cave" {
  cave = each(Cave.all)
  round = round_of(cave, best_verse(cave))
  var player = Player.writing(round)
  var screen = player.press("2")
  for now in 0..3 * cave.slots {
    beats = check_strip(screen, song_of(round))
    expect beats.last() == now and beats.size == min(now + 1, 8)
    screen = player.wait(1)
  }
}

test "the strip shows gaps, clashes and repeats as the model has them" (
  cave: Cave,
  slips: Slips,
  tabs: u8,
) {
  round = spoiled_round(cave, slips)
  var player = Player.writing(round)
  expect check_strip(player.press(tab.repeat(tabs % cave.slots)), song_of(round)).size == 8
}
