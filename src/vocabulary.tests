test "every word can be typed, and fits a column of the screen" {
  for word in BuiltIn.all {
    expect word.name.size <= 7 and word.name.bytes.all(letter => letter is 'a'..='z')
  }
}

test "every word has a use, and none is listed twice" {
  for word in BuiltIn.all {
    expect not word.parts.is_empty()
    expect word.parts.all(part => word.parts.count(other => other == part) == 1)
  }
}

test "a word can have several uses" {
  light = Word.built_in(:light)
  expect light.can_be(:adjective) and light.can_be(:noun) and light.can_be(:verb)
  expect not Word.built_in(:bells).can_be(:verb)
}

test "a taught word has 1 to 7 letters, a to z, and isn't built in" {
  expect Spelling.of(each("a", "z", "star", "moonlit")) is not none
  expect Spelling.of(each("", "moonbeam", "Moon", "mo on", "mé", "m0on", "`", "\{", "light"))
    is none
}

test "a taught word has 1 to 3 different uses" {
  expect Uses.of([:noun]) is not none and Uses.of([:adverb, :noun, :verb]) is not none
  expect Uses.of([]) is none and Uses.of([:noun, :noun]) is none
  expect Uses.of([:adjective, :noun, :plural_noun, :verb]) is none
}

test "a taught word is found and listed beside the built-in ones, with its uses in order" {
  known = Vocabulary { taught: Map.of_pairs([("bloom", [:verb, :noun])]) }
  bloom = taught_word("bloom", [:noun, :verb])
  expect known.find("bloom") == bloom and bloom.parts() == [:noun, :verb]
  expect known.find("light") == :built_in(:light) and known.find("bloo") is none
  expect known.words().size == 140 and known.words().has(bloom)
  expect not known.has(taught_word("bloom", [:noun]))
}
