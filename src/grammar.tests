import ./samples { built_in_words }

fn column_of(text: Str) -> Column {
  words = text.words().map(name => vocabulary.Vocabulary {}.find(name))
  Column { first: words[0], second: words[1], third: words[2] }
}

// Two echoes in order, with `inserted` put before, between or after them.
fn column_with(one: Word?, other: Word?, place: Size, inserted: Word?) -> Column {
  var words: List<Word?> = [one, other]
  words.insert(place, inserted)
  Column { first: words[0], second: words[1], third: words[2] }
}

test "each pattern's example is in the vocabulary, and fits it" {
  for pattern in Pattern.all {
    expect column_of(pattern.example).verdict() == :phrase(pattern)
  }
}

test "order and agreement matter" {
  expect column_of("ring bells old").verdict() == :babble
  expect column_of("old bells rings").verdict() == :babble
  expect column_of("cold rain sing").verdict() == :babble
}

test "a word with several uses takes whichever the phrase needs" {
  expect column_of("light bells ring").verdict() == :phrase(:old_bells_ring)
  expect column_of("light sleepy owls").verdict() == :phrase(:wake_sleepy_owls)
  expect column_of("light burns low").verdict() == :phrase(:night_turns_blue)
}

test "a column with a gap isn't a phrase" {
  expect column_of("_ _ _").verdict() == :open
  expect column_of("old _ ring").verdict() == :open
  expect column_of("softly old _").verdict() == :doomed
}

test "a gap is open just when some word would make a phrase of it" (one: Word, other: Word) {
  for gap in 0..3 {
    can_end = built_in_words.any(word => column_with(one, other, gap, word).verdict() is :phrase(_))
    expect column_with(one, other, gap, none).verdict() == if can_end { :open } else { :doomed }
  }
}

test "a gap can be doomed in any of the three places" {
  expect column_of(each("_ old ring", "bells _ moss", "old ring _")).verdict() == :doomed
}

test "one word never dooms a column" {
  for word in built_in_words {
    for place in 0..3 {
      expect column_with(none, none, place, word).verdict() == :open
    }
  }
}
