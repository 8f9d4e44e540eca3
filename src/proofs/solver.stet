// Why the search for a perfect ending is right, though it tries few words and looks at few columns.
part of solver

spec fn is_all_alive(round: Round) -> Bool {
  every beat in round.cave.far..round.cave.far + round.cave.slots {
    grammar.can_become_phrase(round.column(beat))
  }
}

// A new word can only spoil the three columns that it's heard in.
proof fn three_columns_are_enough(before: Round, after: Round, slot: Size) {
  require after.cave == before.cave, slot < before.cave.slots, is_all_alive(before)
  require every other in 0..before.cave.slots {
    other == slot or after.verse[other] == before.verse[other]
  }

  require every tunnel: Tunnel {
    grammar.can_become_phrase(after.column(after.cave.echo_beat(slot, tunnel)))
  }

  claim is_all_alive(after)

  cave = after.cave
  prove every beat in cave.far..cave.far + cave.slots {
    grammar.can_become_phrase(after.column(beat))
  } by {
    prove beat == cave.echo_beat(slot, :far) or after.echo(:far, beat) == before.echo(:far, beat)
    prove beat == cave.echo_beat(slot, :middle)
      or after.echo(:middle, beat) == before.echo(:middle, beat)
    prove beat == cave.echo_beat(slot, :near) or after.echo(:near, beat) == before.echo(:near, beat)
  }
}

// So the search may give up at a column that's doomed.
proof fn an_ending_needs_every_column(round: Round) {
  claim if can_become_perfect(round) { is_all_alive(round) }
}

proof fn every_word_is_covered(word: Word) {
  claim any strong in strongest_words { covers(strong, word) }
}

// A word can be swapped for one that has all of its uses.
proof fn a_stronger_word_spoils_nothing(perfect: Round, slot: Size, strong: Word) {
  require slot < perfect.cave.slots, perfect.is_all_phrases()
  require perfect.verse[slot] is some(weak) and covers(strong, weak)
  claim perfect.with_word(slot, strong).is_all_phrases()
}

proof fn the_strongest_words_are_enough(round: Round, slot: Size) {
  require slot < round.cave.slots
  require every word in strongest_words { not can_become_perfect(round.with_word(slot, word)) }
  claim not can_become_perfect(round)

  prove every ending: Round { not is_perfect_ending(round, ending) } by {
    if is_perfect_ending(round, ending) {
      // The slot is heard in a phrase, so the ending has a word there to swap.
      prove grammar.is_phrase(ending.column(slot + round.cave.far))
      if ending.verse[slot] is some(weak) {
        every_word_is_covered(weak)
        if strongest_words.first_where(word => covers(word, weak)) is some(strong) {
          a_stronger_word_spoils_nothing(ending, slot, strong)
          prove is_perfect_ending(round.with_word(slot, strong), ending.with_word(slot, strong))
        }
      }
    }
  }
}

// The round with "light" in its first `count` slots.
spec fn lit_up(round: Round, count: Size) -> Round {
  require count <= round.cave.slots
  claim result.cave == round.cave
    and every slot in 0..count { result.verse[slot] == :built_in(:light) }

  if count == 0 {
    round
  } else {
    lit_up(round, count - 1).with_word(count - 1, :built_in(:light))
  }
}
