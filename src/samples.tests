// Rounds for the other tests to use.
import ./round { Cave, Round }
import ./vocabulary { BuiltIn, Part, Uses, Vocabulary, Word }

pub const built_in_words = BuiltIn.all.map(word => Word.built_in(word))

pub fn word_of(name: Str, known: Vocabulary = Vocabulary {}) -> Word {
  known.find(name) else panic("{name} isn't a word")
}

// Makes a round from the start of a verse, in which _ is a gap.
pub fn round_of(cave: Cave, verse: Str, known: Vocabulary = Vocabulary {}) -> Round {
  var made = Round.new(cave)
  for slot, name in verse.words().list() {
    if name != "_" { made.put(slot, word_of(name, known)) }
  }

  made
}

// Makes a round from generated words, which are repeated until they fill the verse.
pub fn round_from(cave: Cave, words: [Word?]) -> Round {
  var made = Round.new(cave)
  if words.is_empty() { return made }
  for slot in 0..cave.slots { made.put(slot, words[slot % words.size]) }
  made
}

// A perfect round for the Well.
pub const perfect_verse = "old bells ring cold light dreams calm"

// Each is perfect and repeats no word, so an echo that's out of place shows.
pub table best_verse(cave: Cave) -> Str {
  :well      => perfect_verse
  :cellar    => "snow open sighs smooth water late haunts fish"
  :salt_mine => "far silver ghosts chill calls fish quiet salt warm"
  :viaduct   => "distant gold sleep turns calm north water burns dim echo"
  :sea_cave  => "hills lost snow fire silver dry mirrors blue light fish"
  :mountain  => "lights chill low tame fish fire velvet silver turns sparks hope free"
}

// A generated change to a verse. Its places count round the verse as often as they need to.
pub type Slip = word(u8, BuiltIn) | gap(u8) | repeat(u8, u8)
pub type Slips = List<Slip> where it.size <= 8

// Makes a round that's nearly perfect, which words drawn at random hardly ever are.
pub fn spoiled_round(cave: Cave, slips: [Slip]) -> Round {
  var made = round_of(cave, best_verse(cave))
  for slip in slips {
    match slip {
      :word(place, word) => made.put(place % cave.slots, :built_in(word))
      :gap(place) => made.put(place % cave.slots, none)
      :repeat(place, source) => made.put(place % cave.slots, made.verse[source % cave.slots])
    }
  }

  made
}

// Reads words and their uses, as in "trees nouns, bloom noun verb".
pub fn vocabulary_of(listing: Str) -> Vocabulary {
  var made = Vocabulary {}
  for entry in listing.split(',') {
    words = entry.words().list()
    made.taught[words[0]] = Part.all.filter(part => words[1..].has(part.label))
  }

  made
}

// All 41 sets of uses that a word can be taught with.
pub const sets_of_uses = List
  .filled_by(64, bits => Part.all.filter(part => (bits >> Int(part)) % 2 == 1))
  .filter_map(parts => Uses.of(parts))

// A generated choice of taught words, by their places in `sets_of_uses`.
pub type Kinds = List<u8> where it.size <= 8

// Teaches a word of each of these kinds, with made-up names of the greatest length.
pub fn vocabulary_from(kinds: [u8]) -> Vocabulary {
  var made = Vocabulary {}
  for index, kind in kinds {
    name = "moonq{Char('a' + u8(index / 26))}{Char('a' + u8(index % 26))}"
    made.taught[name] = sets_of_uses[kind % sets_of_uses.size]
  }

  made
}

// Like `spoiled_round`, but every other word that a slip brings in is a taught one, if there are
// any.
pub fn taught_round(cave: Cave, slips: [Slip], known: Vocabulary) -> Round {
  var made = spoiled_round(cave, slips)
  names = known.taught.keys()
  for index, slip in slips {
    if slip is :word(place, word) and index % 2 == 0 and not names.is_empty() {
      made.put(place % cave.slots, word_of(names[Int(word) % names.size], known))
    }
  }

  made
}
