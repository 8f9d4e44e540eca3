import ./round { Cave }
import ./samples { perfect_verse, round_of }
import ./vocabulary { Part }

// Tries each of these words in each gap, and looks at every column each time.
fn can_be_perfect_with(round: Round, words: [Word]) -> Bool {
  for beat in round.cave.counted_beats() {
    if round.column(beat).verdict() is :doomed | :babble { return false }
  }

  slot = round.verse.find_where(word => word is none) else return round.is_perfect()
  words.any(word => can_be_perfect_with(round.with_word(slot, word), words))
}

// One word for each different set of uses.
fn one_of_each_kind() -> List<Word> {
  Map.of(Word.all, word => (Part.all.map(part => word.can_be(part)), word)).values()
}

test "any word can be part of a perfect round, in any cave" {
  for cave in Cave.all {
    for word in Word.all {
      expect perfect_ending(Round.new(cave).with_word(0, word)) is some(ending)
        and ending.is_perfect()
    }
  }
}

test "no cave has a perfect round made of words with one use" {
  plain_words = one_of_each_kind().filter(word => word.parts.size == 1)
  for cave in Cave.all { expect not can_be_perfect_with(Round.new(cave), plain_words) }
}

test "a finished round has a perfect ending only if it's perfect" {
  perfect = round_of(:well, perfect_verse)
  expect perfect_ending(perfect) == perfect
  expect perfect_ending(perfect.with_word(6, :pale)) is none
}

test "it agrees with a search over every kind of word" (cave: Cave, moves: List<(u8, Word)>) {
  kinds = one_of_each_kind()
  var round = Round.new(cave)

  // Only moves that can lead on are kept, so that the round fills up and stays near the edge.
  for (place, word) in moves.first_items(12) {
    tried = round.with_word(place % cave.slots, word)
    found = perfect_ending(tried)
    if found is some(ending) {
      expect ending.is_perfect()
      for slot, said in tried.verse { expect said is none or ending.verse[slot] == said }
      round = tried
    } else {
      expect not can_be_perfect_with(tried, kinds)
    }
  }
}

test "the outlook points to the word that's in the way" {
  perfect = round_of(:well, perfect_verse)
  expect outlook(perfect, 0) == :perfect
  expect outlook(perfect.with_word(3, none), 0) == :in_reach
  expect outlook(perfect.with_word(2, :softly), 2) == :change_this_slot
  expect outlook(perfect.with_word(2, :softly), 6) == :change_slot(2)
  expect outlook(round_of(:well, "old old old old old old old"), 6) == :change_several
}
