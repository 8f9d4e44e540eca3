// Finds out whether a round can still become perfect, with some of the given words in its gaps.
must only panic explicitly  // The search recurses, at most once for each slot.

part proofs/solver

import ./grammar
import ./round { Cave, Round, Tunnel }
import ./vocabulary { Vocabulary, Word }

fn covers(word: Word, other: Word) -> Bool { other.parts().all(part => word.can_be(part)) }

// One word for each set of uses that no other word improves on. Any word can be swapped for one of
// these without spoiling a phrase, so the search needs to try no others.
fn strongest_of(words: [Word]) -> List<Word> {
  claim can_stand_for(result, words)

  var strongest = List<Word>()
  for word in words {
    if strongest.any(kept => covers(kept, word)) { continue }
    strongest.retain(kept => not covers(word, kept))
    strongest.push(word)
  }

  strongest
}

// It has the words that have been said, each in its place, and some of `words` in the gaps, and
// every column is a phrase.
spec fn is_perfect_ending(round: Round, ending: Round, words: [Word]) -> Bool {
  ending.cave == round.cave
    and ending.is_all_phrases()
    and every slot in 0..round.cave.slots { is_said_or_among(round, ending, slot, words) }
}

spec fn is_said_or_among(round: Round, ending: Round, slot: Size, words: [Word]) -> Bool {
  require ending.cave == round.cave, slot < round.cave.slots

  ending.verse[slot] == round.verse[slot]
    or (round.verse[slot] is none and ending.verse[slot] is some(word) and words.has(word))
}

// This ranges over every verse that the words can make.
spec fn can_become_perfect(round: Round, words: [Word]) -> Bool {
  any ending: Round { is_perfect_ending(round, ending, words) }
}

// Returns a way to fill the gaps so that every column is a phrase, or none if there's no way. It
// may repeat words.
pub fn perfect_ending(round: Round, words: [Word]) -> Round? {
  claim if result is some(ending) { is_perfect_ending(round, ending, words) }
  claim (result is not none) == can_become_perfect(round, words)
  claim terminates

  proof an_ending_needs_every_column(round, words)
  if not round.cave.counted_beats().all(beat => is_alive(round, beat)) { return none }
  var trial = copy round, dead_ends = List.filled(round.verse.size, 0)
  strongest = strongest_of(words)
  proof the_strongest_words_are_enough(round, strongest, words)
  if fill_gaps(edit trial, strongest, edit dead_ends) { trial } else { none }
}

pub proof fn every_cave_has_a_perfect_round(cave: Cave, known: Vocabulary) {
  claim can_become_perfect(Round.new(cave), known.words())

  // "light light light" is a phrase, whatever the delays are.
  chant = lit_up(Round.new(cave), cave.slots)
  prove every beat in cave.far..cave.far + cave.slots {
    grammar.fits(chant.column(beat), :follow_pale_light)
  }
}

pub type Outlook =
  | perfect
  | in_reach
  | change_this_slot
  | change_slot(Size)  // Changing that one would do by itself.
  | change_both(Size)  // No one slot would do, but changing this one and that one would.
  | change_several

// It could become perfect if the player said this slot again.
spec fn can_be_mended(round: Round, slot: Size, words: [Word]) -> Bool {
  require slot < round.verse.size

  can_become_perfect(round.with_word(slot, none), words)
}

// Says how the round stands for a player who is working on this slot.
pub fn outlook(round: Round, slot: Size, words: [Word]) -> Outlook {
  require slot < round.verse.size
  claim (result is :perfect) == round.is_all_phrases()
  claim (result is :perfect | :in_reach) == can_become_perfect(round, words)
  claim (result is :change_this_slot)
    == (not can_become_perfect(round, words) and can_be_mended(round, slot, words))

  // A player who changes just the beats that are named finds words there that would do.
  claim if result is :change_slot(other) {
    is_another_word(round, slot, other) and can_be_mended(round, other, words)
  }

  claim if result is :change_both(other) {
    is_another_word(round, slot, other) and can_be_mended(round.with_word(slot, none), other, words)
  }

  // Nobody is told to change more than one beat when any one beat would do.
  claim if result is :change_both(_) | :change_several {
    every other in 0..round.verse.size { not can_be_mended(round, other, words) }
  }

  claim if result is :change_several {
    every other in 0..round.verse.size {
      not can_be_mended(round.with_word(slot, none), other, words)
    }
  }

  if round.is_perfect() { return :perfect }
  if perfect_ending(round, words) is not none { return :in_reach }
  cleared = round.with_word(slot, none)
  if perfect_ending(cleared, words) is not none { return :change_this_slot }
  if slot_to_change(round, slot, words) is some(other) { return :change_slot(other) }
  if slot_to_change(cleared, slot, words) is some(other) {
    :change_both(other)
  } else {
    :change_several
  }
}

spec fn is_another_word(round: Round, slot: Size, other: Size) -> Bool {
  other < round.verse.size and other != slot and round.verse[other] is not none
}

// Finds a word to change, when changing the one in this slot wouldn't do. It looks backward, since
// the latest words are the ones that a player minds changing least.
fn slot_to_change(round: Round, slot: Size, words: [Word]) -> Size? {
  require slot < round.verse.size
  proved require not can_become_perfect(round, words), not can_be_mended(round, slot, words)
  claim if result is some(other) {
    is_another_word(round, slot, other) and can_be_mended(round, other, words)
  } else {
    every other in 0..round.verse.size { not can_be_mended(round, other, words) }
  }

  for distance in 1..round.verse.size {
    invariant every seen in 0..round.verse.size {
      if slot - distance < seen <= slot or slot - distance + round.verse.size < seen {
        not can_be_mended(round, seen, words)
      }
    }

    other = (slot - distance).floor_mod(round.verse.size)

    // It goes round the end at most once. Saying so spares the prover a long search.
    prove other == slot - distance or other == slot - distance + round.verse.size
    if round.verse[other] is not none
        and perfect_ending(round.with_word(other, none), words) is not none {
      return other
    }
  }

  none
}

fn is_alive(round: Round, beat: Int) -> Bool {
  claim result == grammar.can_become_phrase(round.column(beat))

  round.column(beat).verdict() is :phrase(_) | :open
}

// The gap where the search has most often run out of words. If gaps were filled in order, a clash
// among the last few would be found again for each way to fill the others, and taught words can
// make millions of those.
fn hardest_gap(round: Round, dead_ends: [Int]) -> Size? {
  require dead_ends.size == round.verse.size
  claim if result is some(slot) {
    slot < round.verse.size and round.verse[slot] is none
  } else {
    round.is_finished()
  }

  var hardest: Size? = none
  for slot, said in round.verse {
    if said is none and not (hardest is some(other) and dead_ends[other] >= dead_ends[slot]) {
      hardest = slot
    }
  }

  hardest
}

// Leaves the round as it was if it returns false. `dead_ends` has a count for each slot.
fn fill_gaps(edit round: Round, words: [Word], edit dead_ends: List<Int>) -> Bool {
  require dead_ends.size == round.verse.size
  proved require is_all_alive(round)
  decreases round.verse.count(word => word is none)
  claim dead_ends.size == old dead_ends.size
  claim if result { is_perfect_ending(old round, round, words) }
  claim if not result {
    round == old round and not can_become_perfect(old round, words)
  }

  spec start = round
  slot = hardest_gap(round, dead_ends) else return true

  for tried, word in words {
    invariant every other in 0..start.cave.slots {
      other == slot or round.verse[other] == start.verse[other]
    }

    invariant every failed in words[..tried] {
      not can_become_perfect(start.with_word(slot, failed), words)
    }

    round.put(slot, word)
    prove round == start.with_word(slot, word)
    proof an_ending_needs_every_column(round, words)
    is_promising = Tunnel.all.all(tunnel => is_alive(round, round.cave.echo_beat(slot, tunnel)))
    prove if is_promising { is_all_alive(round) } by {
      three_columns_are_enough(start, round, slot)
    }

    if is_promising and fill_gaps(edit round, words, edit dead_ends) { return true }
  }

  round.put(slot, none)
  dead_ends[slot] += 1
  proof a_gap_needs_a_word(start, slot, words)
  false
}
