// Saved rounds and taught words, and the rules for changing them in memory. songbook_json.stet has
// their format, and songbook_file.stet reads and writes it.
import ./round { Round }
import ./vocabulary { Spelling, Uses, Vocabulary, Word, taught_word }

// The oldest round is first.
pub type Songbook { pub readonly rounds: List<Round>, pub readonly vocabulary: Vocabulary }
  // Otherwise its file couldn't be read back.
  claim every round in @rounds { can_say(@vocabulary, round) }

pub fn can_say(known: Vocabulary, round: Round) -> Bool {
  round.verse.all(said => if said is some(word) { known.has(word) } else { true })
}

pub fn Songbook.new() -> Songbook { Songbook { rounds: [], vocabulary: Vocabulary {} } }

pub fn Songbook.of(take rounds: List<Round>, take known: Vocabulary) -> Songbook {
  proved require every round in rounds { can_say(known, round) }

  Songbook { rounds, vocabulary: known }
}

pub fn Songbook.add_round(edit self, round: Round) {
  require can_say(@vocabulary, round)
  claim identical(@vocabulary, old @vocabulary)
  claim @rounds == if (old @rounds).has(round) { old @rounds } else { old @rounds + [round] }

  @rounds.push_unique(round)
}

// Whether the round would come back from this songbook with the same words and score. It may, even
// if one of its words has other uses here.
pub fn Songbook.holds(self, round: Round) -> Bool {
  @rounds.any(saved => saved.reads_like(round) and saved.score() == round.score())
}

// The songbook gives this word other uses than the game does. It may disagree about more.
pub data Clash { name: Text }

pub Clash is Shown {
  fn text(self) -> LogLine { "the songbook gives {@name} other uses than this game does" }
}

pub fn Songbook.clashes_with(self, known: Vocabulary) -> Bool {
  known.taught.any((name, _) => @vocabulary.disagrees_with(known, name))
}

// Gains the words that it lacks, or none of them if it has one with other uses.
pub fn Songbook.learn(edit self, known: Vocabulary) {
  claim @rounds == old @rounds
  claim fails == any name: Text { (old @vocabulary).disagrees_with(known, name) }
  claim if fails { identical(self, old self) }
  claim if succeeds {
    every word: Word {
      @vocabulary.has(word) == ((old @vocabulary).has(word) or known.has(word))
    }
  }

  for name, _ in known.taught {
    if @vocabulary.disagrees_with(known, name) { fail Clash { name } }
  }

  for name, parts in known.taught {
    invariant @rounds == old @rounds
    invariant every other: Text {
      @vocabulary.find(other)
        == ((old @vocabulary).find(other)
          else if _rest.has(other) { none } else { known.find(other) })
    }

    @add_word(name, parts)
  }
}

// A word that's there already keeps its uses.
pub fn Songbook.add_word(edit self, name: Spelling, parts: Uses) {
  claim @rounds == old @rounds
  claim @vocabulary.find(name) == ((old @vocabulary).find(name) else taught_word(name, parts))
  claim every other: Text {
    other == name or @vocabulary.find(other) == (old @vocabulary).find(other)
  }

  if not @vocabulary.taught.has(name) { @vocabulary.taught[name] = parts }
}

// Gives the word these uses, in the rounds too. This is for a game's own copy of a songbook, since
// the uses in a file always stand.
pub fn Songbook.with_uses(self, name: Spelling, parts: Uses) -> Songbook {
  claim result.rounds == @rounds.map(round => round.with_uses_of(taught_word(name, parts)))
  claim result.vocabulary.find(name) == taught_word(name, parts)
  claim every other: Text {
    other == name or result.vocabulary.find(other) == @vocabulary.find(other)
  }

  word = taught_word(name, parts)
  var known = copy @vocabulary
  known.taught[name] = parts
  Songbook { rounds: @rounds.map(round => round.with_uses_of(word)), vocabulary: known }
}

// A round has this word, so it can't be forgotten.
pub type InUse = by_saved_round(Text) | by_open_round(Text)

pub InUse is Shown {
  fn text(self) -> LogLine {
    match self {
      :by_saved_round(name) => "a saved round has {name}, and couldn't be played without it"
      :by_open_round(name) => "this verse has {name}, so take it back first"
    }
  }
}

// Removes the word, unless it has other uses here than in the game, in which case those stand.
pub fn Songbook.remove_word(edit self, name: Spelling, known: Vocabulary, open: Round) {
  spec stands = (old @vocabulary).disagrees_with(known, name)
  claim @rounds == old @rounds
  claim fails == (not stands and (open.says(name) or @rounds.any(round => round.says(name))))
  claim if fails or stands { identical(self, old self) } else { @vocabulary.find(name) is none }
  claim every other: Text {
    other == name or @vocabulary.find(other) == (old @vocabulary).find(other)
  }

  if @vocabulary.disagrees_with(known, name) { return }
  if @rounds.any(round => round.says(name)) { fail InUse.by_saved_round(name) }
  if open.says(name) { fail InUse.by_open_round(name) }
  @vocabulary = @vocabulary.without(name)
}
