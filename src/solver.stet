// Finds out whether a round can still become perfect.
import ./round { Round, Tunnel }
import ./vocabulary { Word }

// One word for each set of uses that no other word improves on. Any word can be swapped for one of
// these without spoiling a phrase, so the search needs to try no others.
const strongest_words = find_strongest_words()

fn covers(word: Word, other: Word) -> Bool { other.parts.all(part => word.can_be(part)) }

fn find_strongest_words() -> List<Word> {
  var strongest = List<Word>()
  for word in Word.all {
    if strongest.any(kept => covers(kept, word)) { continue }
    strongest.retain(kept => not covers(word, kept))
    strongest.push(word)
  }

  strongest
}

// Returns a way to fill the gaps so that every column is a phrase, or none if there's no way. It
// may repeat words.
pub fn perfect_ending(round: Round) -> Round? {
  if not round.cave.counted_beats().all(beat => is_alive(round, beat)) { return none }
  var trial = copy round
  if fill_gaps(edit trial) { trial } else { none }
}

fn is_alive(round: Round, beat: Int) -> Bool { round.column(beat).verdict() is :phrase(_) | :open }

// Leaves the round as it was if it returns false.
fn fill_gaps(edit round: Round) -> Bool {
  slot = round.verse.find_where(word => word is none) else return true
  for word in strongest_words {
    round.put(slot, word)
    is_promising = Tunnel.all.all(tunnel => is_alive(round, round.cave.echo_beat(slot, tunnel)))
    if is_promising and fill_gaps(edit round) { return true }
  }

  round.put(slot, none)
  false
}
