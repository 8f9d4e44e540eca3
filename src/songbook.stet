// Saved rounds and taught words, and their JSON.
import json { Json }
import ./round { Cave, Round }
import ./vocabulary { BuiltIn, Spelling, Uses, Vocabulary, Word, taught_word }

// The oldest round is first.
pub type Songbook { pub readonly rounds: List<Round>, pub readonly vocabulary: Vocabulary }
  // Otherwise its file couldn't be read back.
  claim every round in @rounds { can_say(@vocabulary, round) }

pub fn can_say(known: Vocabulary, round: Round) -> Bool {
  round.verse.all(said => if said is some(word) { known.has(word) } else { true })
}

pub fn Songbook.new() -> Songbook { Songbook { rounds: [], vocabulary: Vocabulary {} } }

pub fn Songbook.add_round(edit self, round: Round) {
  require can_say(@vocabulary, round)
  claim identical(@vocabulary, old @vocabulary)
  claim @rounds == if (old @rounds).has(round) { old @rounds } else { old @rounds + [round] }

  @rounds.push_unique(round)
}

// Whether the round would come back from this songbook with the same words and score. It may, even
// if one of its words has other uses here.
pub fn Songbook.holds(self, round: Round) -> Bool {
  @rounds.any(saved => saved.reads_like(round) and saved.score() == round.score())
}

// The songbook, whose words are `theirs`, gives this one other uses than the game does. It may
// disagree about more.
pub data Clash { name: Text, theirs: Vocabulary }

pub Clash is Shown {
  fn text(self) -> LogLine { "the songbook gives {@name} other uses than this game does" }
}

// Gains the words that it lacks, or none of them if it has one with other uses.
pub fn Songbook.learn(edit self, known: Vocabulary) {
  claim @rounds == old @rounds
  claim fails == any name: Text { (old @vocabulary).disagrees_with(known, name) }
  claim if fails { identical(self, old self) }
  claim if succeeds {
    every word: Word {
      @vocabulary.has(word) == ((old @vocabulary).has(word) or known.has(word))
    }
  }

  for name, _ in known.taught {
    if @vocabulary.disagrees_with(known, name) { fail Clash { name, theirs: @vocabulary } }
  }

  for name, parts in known.taught {
    invariant @rounds == old @rounds
    invariant every other: Text {
      @vocabulary.find(other)
        == ((old @vocabulary).find(other)
          else if _rest.has(other) { none } else { known.find(other) })
    }

    @add_word(name, parts)
  }
}

// A word that's there already keeps its uses.
pub fn Songbook.add_word(edit self, name: Spelling, parts: Uses) {
  claim @rounds == old @rounds
  claim @vocabulary.find(name) == ((old @vocabulary).find(name) else taught_word(name, parts))
  claim every other: Text {
    other == name or @vocabulary.find(other) == (old @vocabulary).find(other)
  }

  if not @vocabulary.taught.has(name) { @vocabulary.taught[name] = parts }
}

// Gives the word these uses, in the rounds too. This is for a game's own copy of a songbook, since
// the uses in a file always stand.
pub fn Songbook.with_uses(self, name: Spelling, parts: Uses) -> Songbook {
  claim result.rounds == @rounds.map(round => round.with_uses_of(taught_word(name, parts)))
  claim result.vocabulary.find(name) == taught_word(name, parts)
  claim every other: Text {
    other == name or result.vocabulary.find(other) == @vocabulary.find(other)
  }

  word = taught_word(name, parts)
  var known = copy @vocabulary
  known.taught[name] = parts
  Songbook { rounds: @rounds.map(round => round.with_uses_of(word)), vocabulary: known }
}

// A round has this word, so it can't be forgotten.
pub type InUse = by_saved_round(Text) | by_open_round(Text)

pub InUse is Shown {
  fn text(self) -> LogLine {
    match self {
      :by_saved_round(name) => "a saved round has {name}, and couldn't be played without it"
      :by_open_round(name) => "this verse has {name}, so take it back first"
    }
  }
}

// Removes the word, unless it has other uses here than in the game, in which case those stand.
pub fn Songbook.remove_word(edit self, name: Spelling, known: Vocabulary, open: Round) {
  spec stands = (old @vocabulary).disagrees_with(known, name)
  claim @rounds == old @rounds
  claim fails == (not stands and (open.says(name) or @rounds.any(round => round.says(name))))
  claim if fails or stands { identical(self, old self) } else { @vocabulary.find(name) is none }
  claim every other: Text {
    other == name or @vocabulary.find(other) == (old @vocabulary).find(other)
  }

  if @vocabulary.disagrees_with(known, name) { return }
  if @rounds.any(round => round.says(name)) { fail InUse.by_saved_round(name) }
  if open.says(name) { fail InUse.by_open_round(name) }
  @vocabulary = @vocabulary.without(name)
}

// A songbook as its file has it, where a round only names its words. The words are a list, since a
// type with a version and a Map can't be proved to read back.
data SavedBook { rounds: List<SavedRound>, words: List<SavedWord> = [] }

data SavedWord { name: Spelling, parts: Uses }

data SavedRound { cave: Cave, verse: List<Text?> }
  where verse.size == cave.slots, "the verse is the wrong length for its cave"

SavedBook is Json {
  is_saved = true
  omits_defaults = true
  version = 2
  fn upgrade(take old: SavedBookV1) -> SavedBook {
    SavedBook {
      rounds: old.rounds.map(round => SavedRound {
        cave: round.cave,
        verse: round.verse.map(said => said.map(word => copy word.name)),
      }),
    }
  }
}

// In the first version, a round could only name built-in words.
data SavedBookV1 is Json { rounds: List<SavedRoundV1> }

data SavedRoundV1 { cave: Cave, verse: List<BuiltIn?> }
  where verse.size == cave.slots, "the verse is the wrong length for its cave"

pub type Flaw = unknown_word(Text) | listed_twice(Text)

pub Flaw is Shown {
  fn text(self) -> LogLine {
    match self {
      :unknown_word(name) => "a round has the unknown word {name}"
      :listed_twice(name) => "the word {name} is listed twice"
    }
  }
}

// The saved round's names mean this round's words, in this vocabulary.
spec fn stands_for(saved: SavedRound, round: Round, known: Vocabulary) -> Bool {
  saved.cave == round.cave and every slot, said in saved.verse {
    if said is some(name) {
      round.verse[slot] is not none and round.verse[slot] == known.find(name)
    } else {
      round.verse[slot] is none
    }
  }
}

spec fn has_unknown_word(saved: SavedRound, known: Vocabulary) -> Bool {
  any said in saved.verse { said is some(name) and known.find(name) is none }
}

fn spell_out(round: Round) -> SavedRound {
  claim every known: Vocabulary {
    if can_say(known, round) { stands_for(result, round, known) }
  }

  SavedRound {
    cave: round.cave,
    verse: round.verse.map(said => said.map(word => copy word.name())),
  }
}

fn look_up(saved: SavedRound, known: Vocabulary) -> Round {
  claim if succeeds { can_say(known, result) and stands_for(saved, result, known) }
  claim fails == has_unknown_word(saved, known)

  var round = Round.new(saved.cave)
  for slot, said in saved.verse {
    if said is some(name) {
      round.put(slot, known.find(name) else fail Flaw.unknown_word(name))
    }
  }

  round
}

fn spell_out_all(rounds: [Round]) -> List<SavedRound> {
  claim result.size == rounds.size
  claim every known: Vocabulary {
    every index, round in rounds {
      if can_say(known, round) { stands_for(result[index], round, known) }
    }
  }

  rounds.map(round => spell_out(round))
}

fn look_up_all(saved: [SavedRound], known: Vocabulary) -> List<Round> {
  claim fails == any round in saved { has_unknown_word(round, known) }
  claim if succeeds {
    result.size == saved.size and every index, round in result {
      can_say(known, round) and stands_for(saved[index], round, known)
    }
  }

  saved.map(round => look_up(round, known))
}

// The list has each taught word once, and no other.
spec fn lists(words: [SavedWord], known: Vocabulary) -> Bool {
  words.all_distinct(word => word.name)
    and (every word in words { known.taught.get(word.name) == word.parts })
    and every name, _ in known.taught {
      any word in words { word.name == name }
    }
}

fn list_words(known: Vocabulary) -> List<SavedWord> {
  claim lists(result, known)

  known.taught.entry_list().map(entry => SavedWord { name: entry.key, parts: entry.value })
}

fn gather(words: [SavedWord]) -> Vocabulary {
  claim succeeds == words.all_distinct(word => word.name)
  claim if succeeds { lists(words, result) }

  var known = Vocabulary {}
  for index, word in words {
    invariant lists(words[..index], known)

    if known.taught.has(word.name) { fail Flaw.listed_twice(word.name) }
    known.taught[word.name] = word.parts
  }

  known
}

pub fn encode(book: Songbook) -> Text {
  json.encode(SavedBook { rounds: spell_out_all(book.rounds), words: list_words(book.vocabulary) })
}

pub fn decode(contents: [u8]) -> Songbook {
  saved = json.decode_saved<SavedBook>(contents)
  known = gather(saved.words)
  Songbook { rounds: look_up_all(saved.rounds, known), vocabulary: known }
}

pub proof fn reads_back(book: Songbook) {
  claim decode(encode(book)) == book

  known = gather(list_words(book.vocabulary))
  prove known == book.vocabulary
  prove every name: Text { known.find(name) == book.vocabulary.find(name) }
  saved = spell_out_all(book.rounds)
  prove every index, round in saved { stands_for(round, book.rounds[index], known) }
  prove every round in saved { not has_unknown_word(round, known) }
  prove look_up_all(saved, known) == book.rounds
}
