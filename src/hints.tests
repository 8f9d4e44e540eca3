import ./round { Cave }
import ./samples { built_in_words, round_from, round_of, word_of }

test "after old bells, the suggestions are the verbs" {
  expect Set.of(suggestions(round_of(:well, "old bells"), 2, built_in_words))
    == Set.of(built_in_words.filter(word => word.can_be(:verb)))
}

test "a word that completes three columns has to suit them all" {
  round = round_of(:well, "old bells _ moss falls")
  expect suggestions(round, 2, built_in_words).is_empty()  // Nothing makes "bells _ moss" a phrase.

  // Here it's a verb after "old bells" and before "cold rain", and "bells _ cold" agrees.
  expect suits(round_of(:well, "old bells _ cold rain"), 2, word_of("ring"))

  // Here it's a verb in the first two columns, and a plural noun in "_ softly sing".
  expect suggestions(round_of(:well, "old bells _ softly sing"), 2, built_in_words)
    == [word_of("fish")]
}

test "the last word has to suit the columns that wrap around" {
  round = round_of(:well, "old bells ring cold light dreams")
  expect suits(round, 6, word_of("calm")) and not suits(round, 6, word_of("pale"))
}

test "words that doom a column come last, and repeats come after new words" {
  expect suggestions(round_of(:well, "old bells"), 2, [word_of("softly"), word_of("ring")])
    == [word_of("ring")]
  expect suggestions(round_of(:well, "old"), 1, [word_of("softly"), word_of("bells")])
    == [word_of("bells"), word_of("softly")]
  expect suggestions(round_of(:well, "light"), 4, [word_of("light"), word_of("calm")])
    == [word_of("calm"), word_of("light")]
}

test "a suggestion never adds a finished column that scores nothing" (
  cave: Cave,
  words: List<Word?>,
  place: u8,
) {
  slot = place % cave.slots
  before = round_from(cave, words).with_word(slot, none)
  for word in suggestions(before, slot, built_in_words) {
    after = before.with_word(slot, word)
    for beat in 0..3 * cave.slots {
      if after.column(beat).is_complete() and not before.column(beat).is_complete() {
        expect after.points(beat) > 0
      }
    }
  }
}
