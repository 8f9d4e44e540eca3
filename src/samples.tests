// Rounds for the other tests to use.
import ./round { Cave, Round }
import ./vocabulary { Word }

// Makes a round from the start of a verse, in which _ is a gap.
pub fn round_of(cave: Cave, verse: Str) -> Round {
  var made = Round.new(cave)
  for slot, name in verse.words().list() {
    if name != "_" {
      made.put(slot, Word.from_name(name) else panic("{name} isn't a word"))
    }
  }

  made
}

// Makes a round from generated words, which are repeated until they fill the verse.
pub fn round_from(cave: Cave, words: [Word?]) -> Round {
  var made = Round.new(cave)
  if words.is_empty() { return made }
  for slot in 0..cave.slots { made.put(slot, words[slot % words.size]) }
  made
}

// A perfect round for the Well.
pub const perfect_verse = "old bells ring cold light dreams calm"
