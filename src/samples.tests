// Rounds for the other tests to use.
import ./round { Cave, Round }
import ./vocabulary { BuiltIn, Vocabulary, Word }

pub const built_in_words = BuiltIn.all.map(word => Word.built_in(word))

pub fn word_of(name: Str) -> Word { Vocabulary {}.find(name) else panic("{name} isn't a word") }

// Makes a round from the start of a verse, in which _ is a gap.
pub fn round_of(cave: Cave, verse: Str) -> Round {
  var made = Round.new(cave)
  for slot, name in verse.words().list() {
    if name != "_" { made.put(slot, word_of(name)) }
  }

  made
}

// Makes a round from generated words, which are repeated until they fill the verse.
pub fn round_from(cave: Cave, words: [Word?]) -> Round {
  var made = Round.new(cave)
  if words.is_empty() { return made }
  for slot in 0..cave.slots { made.put(slot, words[slot % words.size]) }
  made
}

// A perfect round for the Well.
pub const perfect_verse = "old bells ring cold light dreams calm"

// Each is perfect and repeats no word, so an echo that's out of place shows.
pub table best_verse(cave: Cave) -> Str {
  :well      => perfect_verse
  :cellar    => "snow open sighs smooth water late haunts fish"
  :salt_mine => "far silver ghosts chill calls fish quiet salt warm"
  :viaduct   => "distant gold sleep turns calm north water burns dim echo"
  :sea_cave  => "hills lost snow fire silver dry mirrors blue light fish"
  :mountain  => "lights chill low tame fish fire velvet silver turns sparks hope free"
}

// A generated change to a verse. Its places count round the verse as often as they need to.
pub type Slip = word(u8, BuiltIn) | gap(u8) | repeat(u8, u8)
pub type Slips = List<Slip> where it.size <= 8

// Makes a round that's nearly perfect, which words drawn at random hardly ever are.
pub fn spoiled_round(cave: Cave, slips: [Slip]) -> Round {
  var made = round_of(cave, best_verse(cave))
  for slip in slips {
    match slip {
      :word(place, word) => made.put(place % cave.slots, :built_in(word))
      :gap(place) => made.put(place % cave.slots, none)
      :repeat(place, source) => made.put(place % cave.slots, made.verse[source % cave.slots])
    }
  }

  made
}
