// Help with choosing the next word.
must not panic

import ./grammar { Verdict }
import ./round { Round, Tunnel }
import ./vocabulary { Word }

// What would become of the column in which this tunnel returns the word, if it were put in the
// slot.
pub fn outcome(round: Round, slot: Size, word: Word, tunnel: Tunnel) -> Verdict {
  require slot < round.verse.size

  round.with_word(slot, word).column(round.cave.echo_beat(slot, tunnel)).verdict()
}

// Every complete column in which some tunnel returns this slot is a phrase. This looks at all the
// columns, so that it doesn't depend on `echo_beat` finding the right ones.
pub spec fn sounds_well(round: Round, slot: Size) -> Bool {
  every beat in round.cave.far..round.cave.far + round.cave.slots {
    every tunnel: Tunnel {
      if (beat - round.cave.delay(tunnel)) % round.cave.slots == slot {
        not round.column(beat).is_complete() or grammar.is_phrase(round.column(beat))
      }
    }
  }
}

// Whether the word suits every column that it would complete.
pub fn suits(round: Round, slot: Size, word: Word) -> Bool {
  require slot < round.verse.size
  claim result == sounds_well(round.with_word(slot, word), slot)

  Tunnel.all.all(tunnel => outcome(round, slot, word, tunnel) is not :babble)
}

// The candidates that suit the slot. Those that doom the fewest unfinished columns come first, and
// then those that the verse doesn't have yet. Ties stay in the order given.
pub fn suggestions(round: Round, slot: Size, candidates: [Word]) -> List<Word> {
  require slot < round.verse.size
  claim every word in result { sounds_well(round.with_word(slot, word), slot) }
  claim every word in candidates {
    if suits(round, slot, word) { result.has(word) }
  }

  claim every word: Word { result.count_of(word) <= candidates.count_of(word) }

  candidates
    .filter(word => suits(round, slot, word))
    .sorted_by(
      word => (
        Tunnel.all.count(tunnel => outcome(round, slot, word, tunnel) is :doomed),
        round.verse.has(word),
      )
    )
}
