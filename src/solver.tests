import ./model { kinds_among, one_of_each_kind, song_of }
import ./samples {
  Kinds, Slips, best_verse, built_in_words, perfect_verse, round_from, round_of, spoiled_round,
  taught_round, vocabulary_from, vocabulary_of, word_of,
}

test "any word can be part of a perfect round, in any cave" {
  for cave in Cave.all {
    for word in built_in_words {
      expect perfect_ending(Round.new(cave).with_word(0, word), built_in_words) is some(ending)
        and ending.is_perfect()
    }
  }
}

test "no cave has a perfect round made of words with one use" {
  plain_words = one_of_each_kind.filter(word => word.parts().size == 1)
  for cave in Cave.all {
    expect not song_of(Round.new(cave)).can_be_perfect(plain_words)
  }
}

test "a finished round has a perfect ending only if it's perfect" {
  perfect = round_of(:well, perfect_verse)
  expect perfect_ending(perfect, built_in_words) == perfect
  expect perfect_ending(perfect.with_word(6, word_of("pale")), built_in_words) is none
}

test "it agrees with a search over every kind of word" (cave: Cave, moves: List<(u8, Word)>) {
  var round = Round.new(cave)

  // Only moves that can lead on are kept, so that the round fills up and stays near the edge.
  for (place, word) in moves.first_items(12) {
    tried = round.with_word(place % cave.slots, word)
    found = perfect_ending(tried, built_in_words)
    if found is some(ending) {
      expect ending.is_perfect()
      for slot, said in tried.verse { expect said is none or ending.verse[slot] == said }
      round = tried
    } else {
      expect not song_of(tried).can_be_perfect()
    }
  }
}

test "the outlook points to the word that's in the way" {
  perfect = round_of(:well, perfect_verse)
  expect outlook(perfect, 0, built_in_words) == :perfect
  expect outlook(perfect.with_word(3, none), 0, built_in_words) == :in_reach
  expect outlook(perfect.with_word(2, word_of("softly")), 2, built_in_words) == :change_this_slot
  expect outlook(perfect.with_word(2, word_of("softly")), 6, built_in_words) == :change_slot(2)
  expect outlook(round_of(:well, "old old old old old old old"), 6, built_in_words)
    == :change_several
}

test "the outlook agrees with the model's search" (cave: Cave, slips: Slips, place: u8) {
  (round, slot) = (spoiled_round(cave, slips), place % cave.slots)
  expect outlook(round, slot, built_in_words) == song_of(round).outlook(slot)
}

test "every cave has each of the six outlooks, and the model agrees on every beat" {
  cave = each(Cave.all)
  perfect = round_of(cave, best_verse(cave))
  var seen = List<Outlook>()
  for round in [
    perfect,
    perfect.with_word(2, none),
    perfect.with_word(2, word_of("old")),
    perfect.with_word(2, word_of("old")).with_word(6, word_of("moss")),
    round_from(cave, [word_of("old")]),
  ] {
    for slot in 0..cave.slots {
      seen.push(outlook(round, slot, built_in_words))
      expect seen.last() == song_of(round).outlook(slot)
    }
  }

  for expected in [
    Outlook.perfect,
    :in_reach,
    :change_this_slot,
    :change_slot(2),
    :change_both(2),
    :change_several,
  ] {
    expect seen.has(expected)
  }
}

test "when two beats have to change, both are named, and mending either leaves the other" {
  round = round_of(:well, "old bells softly cold light softly calm")
  expect outlook(round, 5, built_in_words) == :change_both(2)
    and outlook(round, 2, built_in_words) == :change_both(5)
  expect outlook(round.with_word(2, word_of("ring")), 2, built_in_words) == :change_slot(5)
  expect outlook(round.with_word(2, word_of("ring")), 5, built_in_words) == :change_this_slot
}

test "a beat that would do by itself is named before a nearer one that wouldn't" {
  expect outlook(round_of(:mountain, "bright ash calm burns"), 3, built_in_words) == :change_slot(0)
}

test "a taught word with a new set of uses can bring a perfect round within reach" {
  round = round_of(:well, "bend still velvet glass burns tame")
  expect outlook(round, 5, built_in_words) == :change_this_slot
  expect outlook(round, 5, vocabulary_of("dead adj nouns").words()) == :in_reach
  expect outlook(round, 5, vocabulary_of("dead adj, trees nouns").words()) == :change_this_slot
}

test "with taught words, the outlook agrees with the model's search" (
  cave: Cave,
  slips: Slips,
  kinds: Kinds,
  place: u8,
) {
  known = vocabulary_from(kinds)
  (round, slot) = (taught_round(cave, slips, known), place % cave.slots)
  expect outlook(round, slot, known.words())
    == song_of(round).outlook(slot, kinds_among(known.words()))
}

test "it does for each set of uses by itself, in a verse with clashes and gaps" {
  (cave, kind) = (each(Cave.all), each(0..41))
  words = vocabulary_from([u8(kind)]).words()
  round = spoiled_round(cave, [:word(2, :old), :gap(3), :word(5, :moss), :gap(6)])
  expect outlook(round, 5, words) == song_of(round).outlook(5, kinds_among(words))
}
