// Writing a round: which beat the player is on, what they've typed, and the words on offer.
must not panic

import random
import unicode
import ./hints
import ./round { Round }
import ./vocabulary { Vocabulary, Word }

pub type Composer {
  pub readonly round: Round,
  pub readonly vocabulary: Vocabulary,
  pub readonly slot: Size = 0,
  pub readonly typed: Text = "",
  pub readonly shows_all_words: Bool = false,
  // It only counts while it's among the `choices`.
  selected: Word? = none,
  // Shuffles equally good suggestions, so that each game starts from different words.
  seed: Int,
} where slot < round.verse.size
  // Nothing but typing or picking sets another word up to replace one of the player's, and a pick
  // is only for its own beat.
  claim every pub method except [pick] {
    if (old self).spares_own_word() or @slot != old @slot { @spares_own_word() }
  }

// Unless something is typed, saying the selected word wouldn't replace this beat's own.
spec fn Composer.spares_own_word(self) -> Bool {
  own = @round.verse[@slot]
  not @typed.is_empty() or own is none or @selected == own
}

pub fn Composer.new(take round: Round, take known: Vocabulary, seed: Int) -> Composer {
  claim result.round == old round and identical(result.vocabulary, old known)
  claim result.spares_own_word()

  var composer = Composer { round, vocabulary: known, seed }
  composer.go_to_gap()
  composer
}

// Otherwise the player is looking through the vocabulary, which has words that don't suit too.
pub fn Composer.is_suggesting(self) -> Bool { @typed.is_empty() and not @shows_all_words }

// The words to choose from, in the order to list them.
pub fn Composer.choices(self) -> List<Word> {
  // The list has just the words that belong in it, and none twice.
  claim every word: Word {
    result.has(word)
      == (@vocabulary.has(word)
        and if @is_suggesting() {
          hints.suits(@round, @slot, word)
        } else {
          word.name().starts_with(@typed)
        })
  }

  claim every word: Word { result.count_of(word) <= 1 }

  if @is_suggesting() {
    var shuffled = @vocabulary.words(), rng = random.stream(@seed, @slot)
    rng.shuffle(edit shuffled)
    return hints.suggestions(@round, @slot, shuffled)
  }

  matches = @vocabulary.words().filter(word => word.name().starts_with(@typed))
  if @typed.is_empty() { return matches.sorted_by(word => word.name()) }

  // A word that's typed in full comes first, so that "light" is never taken for "lights".
  matches.sorted_by(
    word => (word.name() != @typed, not hints.suits(@round, @slot, word), word.name())
  )
}

pub fn Composer.selected_word(self) -> Word? {
  word = try @selected
  if @choices().has(word) { word } else { none }
}

// Goes on with a vocabulary that may have changed, and with the same word selected if it can.
pub fn Composer.learn(edit self, take known: Vocabulary) {
  claim @round == old @round and @slot == old @slot and @typed == old @typed
  claim identical(@vocabulary, old known)

  @vocabulary = known
  if @selected_word() is none { @reset_selection() }
}

// Gives this word's uses to each word of its name in the verse.
pub fn Composer.adopt_uses(edit self, word: Word) {
  claim @slot == old @slot and @typed == old @typed and @round.cave == (old @round).cave
  claim every slot, said in (old @round).verse {
    @round.verse[slot] == if said?.name() == word.name() { word } else { said }
  }

  @round = @round.with_uses_of(word)
  @reset_selection()
}

// Selects this beat's own word, or the first one listed if the beat is empty or something is typed.
pub fn Composer.reset_selection(edit self) {
  claim @round == old @round and @slot == old @slot and @typed == old @typed

  own = @round.verse[@slot]
  @selected = if own is none or not @typed.is_empty() { @choices().first() } else { own }
}

// Selects the word at this position in `choices`, because the player chose it.
pub fn Composer.pick(edit self, position: Size) {
  claim @round == old @round and @slot == old @slot and @typed == old @typed

  @selected = @choices().get(position)
}

pub fn Composer.type_letter(edit self, letter: Char) {
  claim @round == old @round and @slot == old @slot

  @typed.push_char(letter.lower_ascii())
  @reset_selection()
}

pub fn Composer.toggle_all_words(edit self) {
  claim @round == old @round and @slot == old @slot

  @shows_all_words = not @shows_all_words
  @go_to(@slot)
}

spec fn differs_only_by(after: Round, before: Round, slot: Int, word: Word?) -> Bool {
  0 <= slot < before.verse.size
    and after.cave == before.cave
    and after.verse == before.verse.with_item_at(slot, word)
}

// Says the selected word, if there is one, and moves on to the next beat that has none.
pub fn Composer.say(edit self) {
  claim if (old self).selected_word() is some(word) {
    differs_only_by(@round, old @round, old @slot, word)
  } else {
    self == old self
  }

  // A player who takes a suggestion is never left with babble in one of its columns.
  claim if (old self).is_suggesting() and @round != old @round {
    hints.sounds_well(@round, old @slot)
  }

  // A word is only replaced by one that was picked, or that begins with what's typed.
  claim if (old self).spares_own_word() and (old @round).verse[old @slot] is some(own) {
    @round.verse[old @slot] is some(said)
      and (said == own or (not (old @typed).is_empty() and said.name().starts_with(old @typed)))
  }

  word = @selected_word() else return
  @round.put(@slot, word)
  @go_to_gap()
}

// Takes back the last letter, or else this beat's word, or else the word before it.
pub fn Composer.take_back(edit self) {
  claim if (old @typed).is_empty() {
    differs_only_by(@round, old @round, @slot, none)
  } else {
    @round == old @round
  }

  // The cursor moves only if there was nothing to take back where it stood, and never round the
  // end.
  claim @slot
    == if (old @typed).is_empty() and (old @round).verse[old @slot] is none {
      max(old @slot - 1, 0)
    } else {
      old @slot
    }

  if not @typed.is_empty() {
    @typed.truncate(unicode.grapheme_start(@typed, @typed.size - 1))
    @reset_selection()
    return
  }

  slot = if @round.verse[@slot] is none and @slot > 0 { @slot - 1 } else { @slot }
  @round.put(slot, none)
  @go_to(slot)
}

pub fn Composer.clear_typing(edit self) {
  claim @round == old @round and @slot == old @slot

  @go_to(@slot)
}

// Moves forward or back through the verse, and round its ends.
pub fn Composer.step(edit self, distance: i8) {
  claim @round == old @round and @slot == (old @slot + distance).floor_mod(@round.cave.slots)

  @go_to((@slot + distance).floor_mod(@round.verse.size))
}

// Stays where it is if the verse is full.
fn Composer.go_to_gap(edit self) {
  onward = List.filled_by(@round.verse.size, distance => (@slot + distance) % @round.verse.size)
  @go_to(onward.first_where(slot => @round.verse[slot] is none) else @slot)
}

fn Composer.go_to(edit self, slot: Size) {
  require slot < @round.verse.size

  @slot = slot
  @typed.clear()
  @reset_selection()
}
