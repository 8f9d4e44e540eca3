import ./round { Cave }
import ./samples { round_from, round_of }

test "after old bells, the suggestions are the verbs" {
  expect Set.of(suggestions(round_of(:well, "old bells"), 2, Word.all))
    == Set.of(Word.all.filter(word => word.can_be(:verb)))
}

test "a word that completes three columns has to suit them all" {
  round = round_of(:well, "old bells _ moss falls")
  expect suggestions(round, 2, Word.all).is_empty()  // Nothing makes "bells _ moss" a phrase.

  // Here it's a verb after "old bells" and before "cold rain", and "bells _ cold" agrees.
  expect suits(round_of(:well, "old bells _ cold rain"), 2, :ring)

  // Here it's a verb in the first two columns, and a plural noun in "_ softly sing".
  expect suggestions(round_of(:well, "old bells _ softly sing"), 2, Word.all) == [:fish]
}

test "the last word has to suit the columns that wrap around" {
  round = round_of(:well, "old bells ring cold light dreams")
  expect suits(round, 6, :calm) and not suits(round, 6, :pale)
}

test "words that doom a column come last, and repeats come after new words" {
  expect suggestions(round_of(:well, "old bells"), 2, [:softly, :ring]) == [:ring]
  expect suggestions(round_of(:well, "old"), 1, [:softly, :bells]) == [:bells, :softly]
  expect suggestions(round_of(:well, "light"), 4, [:light, :calm]) == [:calm, :light]
}

test "a suggestion never adds a finished column that scores nothing" (
  cave: Cave,
  words: List<Word?>,
  place: u8,
) {
  slot = place % cave.slots
  before = round_from(cave, words).with_word(slot, none)
  for word in suggestions(before, slot, Word.all) {
    after = before.with_word(slot, word)
    for beat in 0..3 * cave.slots {
      if after.column(beat).is_complete() and not before.column(beat).is_complete() {
        expect after.points(beat) > 0
      }
    }
  }
}
