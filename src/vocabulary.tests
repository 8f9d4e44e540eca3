test "every word can be typed, and fits a column of the screen" {
  for word in Word.all {
    expect word.name.size <= 7 and word.name.bytes.all(letter => letter is 'a'..='z')
  }
}

test "every word has a use, and none is listed twice" {
  for word in Word.all {
    expect not word.parts.is_empty()
    expect word.parts.all(part => word.parts.count(other => other == part) == 1)
  }
}

test "a word can have several uses" {
  expect Word.light.can_be(:adjective) and Word.light.can_be(:noun) and Word.light.can_be(:verb)
  expect not Word.bells.can_be(:verb)
}
