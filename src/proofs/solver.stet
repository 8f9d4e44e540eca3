// Why the search for a perfect ending is right, though it tries few words and looks at few columns.
part of solver

spec fn is_all_alive(round: Round) -> Bool {
  every beat in round.cave.far..round.cave.far + round.cave.slots {
    grammar.can_become_phrase(round.column(beat))
  }
}

// A new word can only spoil the three columns that it's heard in.
proof fn three_columns_are_enough(before: Round, after: Round, slot: Size) {
  require after.cave == before.cave, slot < before.cave.slots, is_all_alive(before)
  require every other in 0..before.cave.slots {
    other == slot or after.verse[other] == before.verse[other]
  }

  require every tunnel: Tunnel {
    grammar.can_become_phrase(after.column(after.cave.echo_beat(slot, tunnel)))
  }

  claim is_all_alive(after)

  cave = after.cave
  prove every beat in cave.far..cave.far + cave.slots {
    grammar.can_become_phrase(after.column(beat))
  } by {
    prove beat == cave.echo_beat(slot, :far) or after.echo(:far, beat) == before.echo(:far, beat)
    prove beat == cave.echo_beat(slot, :middle)
      or after.echo(:middle, beat) == before.echo(:middle, beat)
    prove beat == cave.echo_beat(slot, :near) or after.echo(:near, beat) == before.echo(:near, beat)
  }
}

// So the search may give up at a column that's doomed.
proof fn an_ending_needs_every_column(round: Round, words: [Word]) {
  claim if can_become_perfect(round, words) { is_all_alive(round) }
}

proof fn a_gap_needs_a_word(round: Round, slot: Size, words: [Word]) {
  require slot < round.cave.slots, round.verse[slot] is none
  require every word in words { not can_become_perfect(round.with_word(slot, word), words) }
  claim not can_become_perfect(round, words)

  prove every ending: Round { not is_perfect_ending(round, ending, words) } by {
    if is_perfect_ending(round, ending, words) {
      // The slot is heard in a phrase, so the ending has a word there.
      prove grammar.is_phrase(ending.column(slot + round.cave.far))
    }
  }
}

spec fn can_stand_for(strongest: [Word], words: [Word]) -> Bool {
  (every strong in strongest { words.has(strong) }) and every word in words {
    any strong in strongest { covers(strong, word) }
  }
}

// A word can be swapped for one that has all of its uses.
proof fn a_stronger_word_spoils_nothing(perfect: Round, slot: Size, strong: Word) {
  require slot < perfect.cave.slots, perfect.is_all_phrases()
  require perfect.verse[slot] is some(weak) and covers(strong, weak)
  claim perfect.with_word(slot, strong).is_all_phrases()
}

proof fn the_strongest_words_are_enough(round: Round, strongest: [Word], words: [Word]) {
  require can_stand_for(strongest, words)
  claim if can_become_perfect(round, words) { can_become_perfect(round, strongest) }

  prove every ending: Round {
    if is_perfect_ending(round, ending, words) { can_become_perfect(round, strongest) }
  } by {
    if is_perfect_ending(round, ending, words) { swap_from(0, round, ending, strongest, words) }
  }
}

// The gaps before this slot have the strongest words already. This swaps the rest, one at a time.
proof fn swap_from(slot: Size, round: Round, ending: Round, strongest: [Word], words: [Word]) {
  require slot <= round.cave.slots, can_stand_for(strongest, words)
  require is_perfect_ending(round, ending, words)
  require every done in 0..slot { is_said_or_among(round, ending, done, strongest) }
  decreases round.cave.slots - slot
  claim can_become_perfect(round, strongest)

  if slot == round.cave.slots {
    // No gap is left to swap, so this is the ending that was wanted.
    prove is_perfect_ending(round, ending, strongest)
  } else if round.verse[slot] is none and ending.verse[slot] is some(weak) {
    if strongest.first_where(word => covers(word, weak)) is some(strong) {
      a_stronger_word_spoils_nothing(ending, slot, strong)
      swap_from(slot + 1, round, ending.with_word(slot, strong), strongest, words)
    }
  } else {
    swap_from(slot + 1, round, ending, strongest, words)
  }
}

// The round with "light" in its first `count` slots.
spec fn lit_up(round: Round, count: Size) -> Round {
  require count <= round.cave.slots
  claim result.cave == round.cave
    and every slot in 0..count { result.verse[slot] == :built_in(:light) }

  if count == 0 {
    round
  } else {
    lit_up(round, count - 1).with_word(count - 1, :built_in(:light))
  }
}
