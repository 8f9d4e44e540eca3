import ./model { song_of }
import ./samples { Slips, best_verse, round_from, round_of, spoiled_round, word_of }

test "three words in a row meet in the Well" {
  round = round_of(:well, "old bells ring")
  expect round.column(3)
    == Column { first: word_of("old"), second: word_of("bells"), third: word_of("ring") }
  expect round.points(3) == 4 and round.score() == 4 and round.phrase_count() == 1
}

test "uneven delays bring together words that weren't neighbors" {
  expect round_of(:cellar, "old softly bells ring").points(4) == 4
  expect round_of(:cellar, "old bells ring").score() == 0
}

test "the end of the verse meets its beginning" {
  round = round_of(:well, "ring _ _ _ _ old bells")
  expect round.points(8) == 4 and round.score() == 4
}

test "babble scores nothing" {
  round = round_of(:well, "softly old old bells bells softly softly")
  expect round.is_finished() and round.score() == 0
}

test "a repeated word earns less" {
  expect round_of(:well, "old bells ring _ old").points(3) == 3
  chant = round_from(:well, [word_of("light")])
  expect chant.is_perfect() and chant.score() == 7
}

test "a perfect round with no repeats gets full points" {
  (cave, top) = each(
    (Cave.well, 28),
    (:cellar, 32),
    (:salt_mine, 36),
    (:viaduct, 40),
    (:sea_cave, 40),
    (:mountain, 48),
  )
  round = round_of(cave, best_verse(cave))
  expect round.is_perfect() and round.score() == top and cave.top_score() == top
}

test "points and totals are the model's, in any cave" (
  cave: Cave,
  slips: Slips,
  words: List<Word?>,
) {
  for round in [spoiled_round(cave, slips), round_from(cave, words)] {
    song = song_of(round)
    for beat in 0..3 * cave.slots { expect round.points(beat) == song.points(beat) }

    turn = song.points_of_a_turn()
    expect round.score() == turn.sum()
    expect round.phrase_count() == turn.count(points => points > 0)
    expect round.is_perfect() == not turn.has(0)
  }
}

test "each tunnel acts as a queue as long as its delay" (cave: Cave, words: List<Word?>) {
  round = round_from(cave, words)
  for tunnel in Tunnel.all {
    var on_the_way: List<Word?> = List.filled(cave.delay(tunnel), none)
    for beat, word in round.verse + round.verse + round.verse {
      on_the_way.push(word)
      expect round.echo(tunnel, beat) == on_the_way.remove(0)
    }
  }
}

// The other tests take these from the table. Saved rounds name only their cave, so they mustn't
// change.
test "each cave keeps its length and its delays" {
  (cave, shape) = each(
    (Cave.well, [7, 3, 2, 1]),
    (:cellar, [8, 4, 2, 1]),
    (:salt_mine, [9, 5, 4, 1]),
    (:viaduct, [10, 5, 3, 2]),
    (:sea_cave, [10, 6, 3, 1]),
    (:mountain, [12, 6, 4, 1]),
  )
  expect [cave.slots, cave.delay(:far), cave.delay(:middle), cave.delay(:near)] == shape
}
