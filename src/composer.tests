import ./model { song_of }
import ./round { Cave }
import ./samples { built_in_words, perfect_verse, round_from, round_of, vocabulary_of, word_of }

fn composer_with(verse: Str) -> Composer { Composer.new(round_of(:well, verse), Vocabulary {}, 1) }

fn Composer.type_and_say(edit self, letters: Str) {
  for letter in letters.chars { @type_letter(letter) }
  @say()
}

test "the start of a word is enough, in either case" {
  var composer = composer_with("")
  composer.type_and_say("OL")
  composer.type_and_say("bel")
  expect composer.round == round_of(:well, "old bells") and composer.slot == 2
}

test "every word can be said by typing it in full, whether or not it suits" {
  selected = each(0, 5)
  for word in built_in_words {
    var composer = composer_with("old bells")
    composer.pick(selected)
    composer.type_and_say(word.name())
    expect composer.round.verse[2] == word
  }
}

test "a taught word is found by typing, in the same order as any other" {
  known = vocabulary_of("star noun, stare verb, stamps nouns")
  var composer = Composer.new(round_of(:well, "old bells"), known, 1)
  for letter in "sta".chars { composer.type_letter(letter) }
  expect composer.choices().map(word => copy word.name()) == ["stare", "stamps", "star", "stars"]
  composer.type_letter('r')
  expect composer.choices().map(word => copy word.name()) == ["star", "stare", "stars"]
}

test "the same word stays selected when the vocabulary grows" {
  var composer = composer_with("old")
  if each(true, false) { composer.toggle_all_words() }
  composer.pick(each(0, 20))
  before = composer.selected_word()
  composer.learn(vocabulary_of("acorns nouns, moon noun"))
  expect composer.selected_word() == before and composer.choices().size == 141
}

test "a word that isn't in the vocabulary says nothing" {
  var composer = composer_with("")
  composer.type_and_say("oak")
  expect composer.round.is_blank() and composer.typed == "oak"
}

test "taking back goes through the letters, and then the words" {
  var composer = composer_with("old bells")
  composer.type_letter('r')
  composer.take_back()
  expect composer.typed == "" and composer.round == round_of(:well, "old bells")
  composer.take_back()
  expect composer.slot == 1 and composer.round == round_of(:well, "old")
}

test "saying a word moves on to the next gap, round the end if need be" {
  var composer = composer_with("old _ ring cold _ dreams calm")
  composer.step(3)
  composer.type_and_say("light")
  expect composer.slot == 1
  composer.type_and_say("bells")
  expect composer.slot == 1 and composer.round == round_of(:well, perfect_verse)
  expect composer.selected_word() == word_of("bells")
}

test "another seed offers the same words in another order" {
  (one, other) =
    (composer_with("").choices(), Composer.new(Round.new(:well), Vocabulary {}, 2).choices())
  expect one != other and Set.of(one) == Set.of(other)
}

test "taking back clears this beat's word, or else the one before, and stops at the first" {
  (slot, after, cursor) = each(
    (0, "_ bells ring _ _ dreams calm", 0),
    (2, "_ bells _ _ _ dreams calm", 2),
    (3, "_ bells _ _ _ dreams calm", 2),
    (4, "_ bells ring _ _ dreams calm", 3),
    (6, "_ bells ring _ _ dreams _", 6),
  )
  var composer = composer_with("_ bells ring _ _ dreams calm")
  composer.step(i8(slot))
  composer.take_back()
  expect composer.round == round_of(:well, after) and composer.slot == cursor
}

type Move = letter(u8) | pick(u8) | say | take_back | step(i8) | toggle | clear

// The test keeps its own verse, cursor and letters, and asks the composer only which word is
// selected.
test "a move changes at most the beat that it's about" (
  cave: Cave,
  words: List<Word?>,
  moves: List<Move>,
) {
  start = round_from(cave, words)
  var composer = Composer.new(start, Vocabulary {}, 1)
  var song = song_of(start), slot = song.next_gap(0), typed = ""
  for move in moves.first_items(40) {
    match move {
      :letter(number) => {
        letter = Char('a' + number % 26)
        composer.type_letter(letter)
        typed.push_char(letter)
      }
      :pick(index) => composer.pick(index)
      :step(distance) => {
        composer.step(distance)
        slot = (slot + distance).floor_mod(cave.slots)
      }
      :toggle => composer.toggle_all_words()
      :clear => composer.clear_typing()
      :say => {
        if composer.selected_word() is some(word) {
          song.verse[slot] = word
          slot = song.next_gap(slot)
          typed.clear()
        }

        composer.say()
      }
      :take_back => {
        composer.take_back()
        if typed.pop() is none { slot = song.take_back(slot) }
      }
    }

    if move is :step(_) | :toggle | :clear { typed.clear() }
    expect song_of(composer.round) == song and composer.slot == slot and composer.typed == typed
  }
}
