// Finds out whether a round can still become perfect.
import ./round { Round, Tunnel }
import ./vocabulary { Word }

// One word for each set of uses that no other word improves on. Any word can be swapped for one of
// these without spoiling a phrase, so the search needs to try no others.
const strongest_words = find_strongest_words()

fn covers(word: Word, other: Word) -> Bool { other.parts.all(part => word.can_be(part)) }

fn find_strongest_words() -> List<Word> {
  var strongest = List<Word>()
  for word in Word.all {
    if strongest.any(kept => covers(kept, word)) { continue }
    strongest.retain(kept => not covers(word, kept))
    strongest.push(word)
  }

  strongest
}

// Returns a way to fill the gaps so that every column is a phrase, or none if there's no way. It
// may repeat words.
pub fn perfect_ending(round: Round) -> Round? {
  if not round.cave.counted_beats().all(beat => is_alive(round, beat)) { return none }
  var trial = copy round
  if fill_gaps(edit trial) { trial } else { none }
}

pub type Outlook =
  | perfect
  | in_reach
  | change_this_slot
  | change_slot(Size)  // That one has to change, and perhaps this one too.
  | change_several

// Says how the round stands for a player who is working on this slot.
pub fn outlook(round: Round, slot: Size) -> Outlook {
  require slot < round.verse.size

  if round.is_perfect() { return :perfect }
  if perfect_ending(round) is not none { return :in_reach }
  cleared = round.with_word(slot, none)
  if perfect_ending(cleared) is not none { return :change_this_slot }

  // Look backward, since the latest words are the ones that a player minds changing least.
  for distance in 1..round.verse.size {
    other = (slot - distance).floor_mod(round.verse.size)
    if round.verse[other] is not none
        and perfect_ending(cleared.with_word(other, none)) is not none {
      return :change_slot(other)
    }
  }

  :change_several
}

fn is_alive(round: Round, beat: Int) -> Bool { round.column(beat).verdict() is :phrase(_) | :open }

// Leaves the round as it was if it returns false.
fn fill_gaps(edit round: Round) -> Bool {
  slot = round.verse.find_where(word => word is none) else return true
  for word in strongest_words {
    round.put(slot, word)
    is_promising = Tunnel.all.all(tunnel => is_alive(round, round.cave.echo_beat(slot, tunnel)))
    if is_promising and fill_gaps(edit round) { return true }
  }

  round.put(slot, none)
  false
}
