import ./round { Cave }
import ./samples { perfect_verse, round_of }

fn composer_with(verse: Str) -> Composer { Composer.new(round_of(:well, verse), 1) }

fn Composer.type_and_say(edit self, letters: Str) {
  for letter in letters.chars { @type_letter(letter) }
  @say()
}

test "the start of a word is enough, in either case" {
  var composer = composer_with("")
  composer.type_and_say("OL")
  composer.type_and_say("bel")
  expect composer.round == round_of(:well, "old bells") and composer.slot == 2
}

test "every word can be said by typing it in full, whether or not it suits" {
  for word in Word.all {
    var composer = composer_with("old bells")
    composer.type_and_say(word.name)
    expect composer.round.verse[2] == word
  }
}

test "a word that isn't in the vocabulary says nothing" {
  var composer = composer_with("")
  composer.type_and_say("oak")
  expect composer.round.is_blank() and composer.typed == "oak"
}

test "taking back goes through the letters, and then the words" {
  var composer = composer_with("old bells")
  composer.type_letter('r')
  composer.take_back()
  expect composer.typed == "" and composer.round == round_of(:well, "old bells")
  composer.take_back()
  expect composer.slot == 1 and composer.round == round_of(:well, "old")
}

test "saying a word moves on to the next gap, round the end if need be" {
  var composer = composer_with("old _ ring cold _ dreams calm")
  composer.step(3)
  composer.type_and_say("light")
  expect composer.slot == 1
  composer.type_and_say("bells")
  expect composer.slot == 1 and composer.round == round_of(:well, perfect_verse)
  expect composer.selected_word() == :bells
}

test "another seed offers the same words in another order" {
  (one, other) = (composer_with("").choices(), Composer.new(Round.new(:well), 2).choices())
  expect one != other and Set.of(one) == Set.of(other)
}

type Move = letter(u8) | select(u8) | say | take_back | step(i8) | toggle

test "a move changes at most the beat that it's about" (cave: Cave, moves: List<Move>) {
  var composer = Composer.new(Round.new(cave), 1)
  for move in moves.first_items(40) {
    before = copy composer
    var expected = copy before.round
    match move {
      :letter(number) => composer.type_letter(Char('a' + number % 26))
      :select(index) => composer.selected = index
      :step(distance) => composer.step(distance)
      :toggle => composer.toggle_all_words()
      :say => {
        composer.say()
        if before.selected_word() is some(word) { expected.put(before.slot, word) }
      }
      :take_back => {
        composer.take_back()
        if before.typed.is_empty() { expected.put(composer.slot, none) }
      }
    }

    expect composer.round == expected
  }
}
