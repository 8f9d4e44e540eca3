// The phrase patterns, and whether a column of three echoes fits one.
must not panic

import ./vocabulary { Part, Word }

// These are chosen so that any built-in word can be part of a perfect round, but no round is
// perfect without words of several uses, which is what makes those precious.
pub table Pattern      | first: Part  | second: Part   | third: Part    | example: Str {
  old_bells_ring       | :adjective   | :plural_noun   | :verb          | "old bells ring"
  cold_rain_falls      | :adjective   | :noun          | :singular_verb | "cold rain falls"
  stars_fade_pale      | :plural_noun | :verb          | :adjective     | "stars fade pale"
  night_turns_blue     | :noun        | :singular_verb | :adjective     | "night turns blue"
  wake_sleepy_owls     | :verb        | :adjective     | :plural_noun   | "wake sleepy owls"
  follow_pale_light    | :verb        | :adjective     | :noun          | "follow pale light"
  dusk_calls_moths     | :noun        | :singular_verb | :plural_noun   | "dusk calls moths"
  rivers_sing_softly   | :plural_noun | :verb          | :adverb        | "rivers sing softly"
  wolves_slowly_gather | :plural_noun | :adverb        | :verb          | "wolves slowly gather"
  tonight_ghosts_wake  | :adverb      | :plural_noun   | :verb          | "tonight ghosts wake"
}

// Three echoes that sound together, in reading order. One is none if its word is still to be said.
pub data Column { first: Word?, second: Word?, third: Word? }

pub fn Column.is_complete(self) -> Bool {
  @first is not none and @second is not none and @third is not none
}

// What it means for a column to read as a phrase.
pub spec fn is_phrase(column: Column) -> Bool {
  any pattern: Pattern { fits(column, pattern) }
}

pub spec fn fits(column: Column, pattern: Pattern) -> Bool {
  column.first is some(first)
    and first.parts().has(pattern.first)
    and column.second is some(second)
    and second.parts().has(pattern.second)
    and column.third is some(third)
    and third.parts().has(pattern.third)
}

// Some words in its gaps, if it has any, would make the column a phrase.
pub spec fn can_become_phrase(column: Column) -> Bool {
  any filled: Column { keeps_echoes(column, filled) and is_phrase(filled) }
}

// Built-in words would do for that, so it's true whatever has been taught.
spec fn needs_no_teaching(column: Column) -> Bool {
  any filled: Column {
    keeps_echoes(column, filled)
      and is_phrase(filled)
      and (column.first is not none or filled.first is some(:built_in(_)))
      and (column.second is not none or filled.second is some(:built_in(_)))
      and (column.third is not none or filled.third is some(:built_in(_)))
  }
}

// The two differ only where `column` has a gap.
pub spec fn keeps_echoes(column: Column, filled: Column) -> Bool {
  (column.first is none or filled.first == column.first)
    and (column.second is none or filled.second == column.second)
    and (column.third is none or filled.third == column.third)
}

// Whether the words that are there so far agree with the pattern.
pub fn Column.allows(self, pattern: Pattern) -> Bool {
  can_fill(@first, pattern.first)
    and can_fill(@second, pattern.second)
    and can_fill(@third, pattern.third)
}

fn can_fill(echo: Word?, part: Part) -> Bool {
  word = echo else return true
  word.can_be(part)
}

pub type Verdict =
  | phrase(Pattern)
  | open    // It lacks a word, and could still become a phrase.
  | doomed  // It lacks a word, but no word would make it a phrase.
  | babble  // It has its three words, and they fit no pattern.

pub fn Column.verdict(self) -> Verdict {
  claim (result is :phrase(_)) == is_phrase(self)
  claim if result is :phrase(pattern) { fits(self, pattern) }
  claim (result is :phrase(_) | :babble) == @is_complete()
  claim (result is :phrase(_) | :open) == can_become_phrase(self)
  claim if result is :open { needs_no_teaching(self) }

  for pattern in Pattern.all {
    if @allows(pattern) {
      proof gaps_can_be_filled(self, pattern)
      return if @is_complete() { :phrase(pattern) } else { :open }
    }
  }

  if @is_complete() { :babble } else { :doomed }
}

// There's a built-in word for every part of speech.
spec fn word_for(part: Part) -> Word {
  claim result is :built_in(_) and result.parts().has(part)

  :built_in(match part {
    :adjective => :old
    :noun => :moss
    :plural_noun => :bells
    :verb => :ring
    :singular_verb => :falls
    :adverb => :softly
  })
}

proof fn gaps_can_be_filled(column: Column, pattern: Pattern) {
  require column.allows(pattern)
  claim can_become_phrase(column) and needs_no_teaching(column)

  filled = Column {
    first: column.first else word_for(pattern.first),
    second: column.second else word_for(pattern.second),
    third: column.third else word_for(pattern.third),
  }

  prove fits(filled, pattern)
  prove keeps_echoes(column, filled) and is_phrase(filled)
}
