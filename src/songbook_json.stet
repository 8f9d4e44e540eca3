// A songbook's JSON, in both of its versions, and the proof that it reads back unchanged.
import json { Json }
import ./round { Cave, Round }
import ./songbook { Songbook, can_say }
import ./vocabulary { BuiltIn, Spelling, Uses, Vocabulary }

// A songbook as its file has it, where a round only names its words. The words are a list, since a
// type with a version and a Map can't be proved to read back.
data SavedBook { rounds: List<SavedRound>, words: List<SavedWord> = [] }

data SavedWord { name: Spelling, parts: Uses }

data SavedRound { cave: Cave, verse: List<Text?> }
  where verse.size == cave.slots, "the verse is the wrong length for its cave"

SavedBook is Json {
  is_saved = true
  omits_defaults = true
  version = 2
  fn upgrade(take old: SavedBookV1) -> SavedBook {
    SavedBook {
      rounds: old.rounds.map(round => SavedRound {
        cave: round.cave,
        verse: round.verse.map(said => said.map(word => copy word.name)),
      }),
    }
  }
}

// In the first version, a round could only name built-in words.
data SavedBookV1 is Json { rounds: List<SavedRoundV1> }

data SavedRoundV1 { cave: Cave, verse: List<BuiltIn?> }
  where verse.size == cave.slots, "the verse is the wrong length for its cave"

pub type Flaw = unknown_word(Text) | listed_twice(Text)

pub Flaw is Shown {
  fn text(self) -> LogLine {
    match self {
      :unknown_word(name) => "a round has the unknown word {name}"
      :listed_twice(name) => "the word {name} is listed twice"
    }
  }
}

pub fn encode(book: Songbook) -> Text {
  json.encode(SavedBook { rounds: spell_out_all(book.rounds), words: list_words(book.vocabulary) })
}

pub fn decode(contents: [u8]) -> Songbook {
  saved = json.decode_saved<SavedBook>(contents)
  known = gather(saved.words)
  Songbook.of(look_up_all(saved.rounds, known), known)
}

pub proof fn reads_back(book: Songbook) {
  claim decode(encode(book)) == book

  known = gather(list_words(book.vocabulary))
  prove known == book.vocabulary
  prove every name: Text { known.find(name) == book.vocabulary.find(name) }
  saved = spell_out_all(book.rounds)
  prove every index, round in saved { stands_for(round, book.rounds[index], known) }
  prove every round in saved { not has_unknown_word(round, known) }
  prove look_up_all(saved, known) == book.rounds
}

// The saved round's names mean this round's words, in this vocabulary.
spec fn stands_for(saved: SavedRound, round: Round, known: Vocabulary) -> Bool {
  saved.cave == round.cave and every slot, said in saved.verse {
    if said is some(name) {
      round.verse[slot] is not none and round.verse[slot] == known.find(name)
    } else {
      round.verse[slot] is none
    }
  }
}

spec fn has_unknown_word(saved: SavedRound, known: Vocabulary) -> Bool {
  any said in saved.verse { said is some(name) and known.find(name) is none }
}

fn spell_out(round: Round) -> SavedRound {
  claim every known: Vocabulary {
    if can_say(known, round) { stands_for(result, round, known) }
  }

  SavedRound {
    cave: round.cave,
    verse: round.verse.map(said => said.map(word => copy word.name())),
  }
}

fn look_up(saved: SavedRound, known: Vocabulary) -> Round {
  claim if succeeds { can_say(known, result) and stands_for(saved, result, known) }
  claim fails == has_unknown_word(saved, known)

  var round = Round.new(saved.cave)
  for slot, said in saved.verse {
    if said is some(name) {
      round.put(slot, known.find(name) else fail Flaw.unknown_word(name))
    }
  }

  round
}

fn spell_out_all(rounds: [Round]) -> List<SavedRound> {
  claim result.size == rounds.size
  claim every known: Vocabulary {
    every index, round in rounds {
      if can_say(known, round) { stands_for(result[index], round, known) }
    }
  }

  rounds.map(round => spell_out(round))
}

fn look_up_all(saved: [SavedRound], known: Vocabulary) -> List<Round> {
  claim fails == any round in saved { has_unknown_word(round, known) }
  claim if succeeds {
    result.size == saved.size and every index, round in result {
      can_say(known, round) and stands_for(saved[index], round, known)
    }
  }

  saved.map(round => look_up(round, known))
}

// The list has each taught word once, and no other.
spec fn lists(words: [SavedWord], known: Vocabulary) -> Bool {
  words.all_distinct(word => word.name)
    and (every word in words { known.taught.get(word.name) == word.parts })
    and every name, _ in known.taught {
      any word in words { word.name == name }
    }
}

fn list_words(known: Vocabulary) -> List<SavedWord> {
  claim lists(result, known)

  known.taught.entry_list().map(entry => SavedWord { name: entry.key, parts: entry.value })
}

fn gather(words: [SavedWord]) -> Vocabulary {
  claim succeeds == words.all_distinct(word => word.name)
  claim if succeeds { lists(words, result) }

  var known = Vocabulary {}
  for index, word in words {
    invariant lists(words[..index], known)

    if known.taught.has(word.name) { fail Flaw.listed_twice(word.name) }
    known.taught[word.name] = word.parts
  }

  known
}
