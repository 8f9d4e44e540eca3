// The words, built in or taught, each marked with the parts of speech that it can be.
must not panic

// Nouns and verbs come in two forms, so that a phrase can agree: "bells ring", but "rain falls".
// The labels are chosen to agree in the same way, as in "nouns verb" and "noun verbs".
pub table Part  | label: Str {
  adjective     | "adj"
  noun          | "noun"
  plural_noun   | "nouns"
  verb          | "verb"
  singular_verb | "verbs"
  adverb        | "adv"
}

// A singular noun here has to read well with no "a" or "the", and a word has at most 7 letters, to
// fit a column of the screen. Saved rounds name their words, so don't remove one.
pub table BuiltIn | parts: [Part] {
  // Adjectives
  bitter          | [:adjective]
  distant         | [:adjective]
  gentle          | [:adjective]
  golden          | [:adjective]
  green           | [:adjective]
  hidden          | [:adjective]
  lonely          | [:adjective]
  lost            | [:adjective]
  old             | [:adjective]
  pale            | [:adjective]
  sleepy          | [:adjective]
  small           | [:adjective]
  strange         | [:adjective]
  tired           | [:adjective]
  young           | [:adjective]

  // Singular nouns
  ash             | [:noun]
  dusk            | [:noun]
  grief           | [:noun]
  joy             | [:noun]
  moss            | [:noun]
  music           | [:noun]
  night           | [:noun]
  sorrow          | [:noun]
  winter          | [:noun]

  // Plural nouns
  bells           | [:plural_noun]
  birds           | [:plural_noun]
  boats           | [:plural_noun]
  bones           | [:plural_noun]
  crows           | [:plural_noun]
  doors           | [:plural_noun]
  ghosts          | [:plural_noun]
  hills           | [:plural_noun]
  lamps           | [:plural_noun]
  moths           | [:plural_noun]
  owls            | [:plural_noun]
  rivers          | [:plural_noun]
  stars           | [:plural_noun]
  voices          | [:plural_noun]
  wolves          | [:plural_noun]

  // Verbs
  bend            | [:verb]
  carry           | [:verb]
  fade            | [:verb]
  follow          | [:verb]
  gather          | [:verb]
  hide            | [:verb]
  ring            | [:verb]
  sing            | [:verb]
  wake            | [:verb]
  weave           | [:verb]

  // Adverbs
  again           | [:adverb]
  alone           | [:adverb]
  away            | [:adverb]
  gently          | [:adverb]
  onward          | [:adverb]
  slowly          | [:adverb]
  softly          | [:adverb]
  tonight         | [:adverb]

  // Words with two uses
  amber           | [:adjective, :noun]
  blue            | [:adjective, :noun]
  dark            | [:adjective, :noun]
  evening         | [:adjective, :noun]
  glass           | [:adjective, :noun]
  gold            | [:adjective, :noun]
  iron            | [:adjective, :noun]
  stone           | [:adjective, :noun]
  velvet          | [:adjective, :noun]
  brave           | [:adjective, :verb]
  dim             | [:adjective, :verb]
  dry             | [:adjective, :verb]
  empty           | [:adjective, :verb]
  open            | [:adjective, :verb]
  smooth          | [:adjective, :verb]
  tame            | [:adjective, :verb]
  warm            | [:adjective, :verb]
  bright          | [:adjective, :adverb]
  deep            | [:adjective, :adverb]
  far             | [:adjective, :adverb]
  high            | [:adjective, :adverb]
  late            | [:adjective, :adverb]
  low             | [:adjective, :adverb]
  soft            | [:adjective, :adverb]
  sweet           | [:adjective, :adverb]
  wild            | [:adjective, :adverb]
  dawn            | [:noun, :verb]
  dust            | [:noun, :verb]
  echo            | [:noun, :verb]
  fire            | [:noun, :verb]
  frost           | [:noun, :verb]
  hope            | [:noun, :verb]
  hush            | [:noun, :verb]
  love            | [:noun, :verb]
  mist            | [:noun, :verb]
  rain            | [:noun, :verb]
  shadow          | [:noun, :verb]
  sleep           | [:noun, :verb]
  smoke           | [:noun, :verb]
  snow            | [:noun, :verb]
  thunder         | [:noun, :verb]
  water           | [:noun, :verb]
  whisper         | [:noun, :verb]
  home            | [:noun, :adverb]
  fish            | [:plural_noun, :verb]
  burns           | [:plural_noun, :singular_verb]
  calls           | [:plural_noun, :singular_verb]
  chimes          | [:plural_noun, :singular_verb]
  clouds          | [:plural_noun, :singular_verb]
  dreams          | [:plural_noun, :singular_verb]
  drifts          | [:plural_noun, :singular_verb]
  drums           | [:plural_noun, :singular_verb]
  echoes          | [:plural_noun, :singular_verb]
  falls           | [:plural_noun, :singular_verb]
  flowers         | [:plural_noun, :singular_verb]
  haunts          | [:plural_noun, :singular_verb]
  leaves          | [:plural_noun, :singular_verb]
  lights          | [:plural_noun, :singular_verb]
  mirrors         | [:plural_noun, :singular_verb]
  rings           | [:plural_noun, :singular_verb]
  shadows         | [:plural_noun, :singular_verb]
  sighs           | [:plural_noun, :singular_verb]
  sparks          | [:plural_noun, :singular_verb]
  storms          | [:plural_noun, :singular_verb]
  turns           | [:plural_noun, :singular_verb]
  waves           | [:plural_noun, :singular_verb]
  winds           | [:plural_noun, :singular_verb]

  // Words with three uses
  calm            | [:adjective, :noun, :verb]
  chill           | [:adjective, :noun, :verb]
  light           | [:adjective, :noun, :verb]
  quiet           | [:adjective, :noun, :verb]
  salt            | [:adjective, :noun, :verb]
  silver          | [:adjective, :noun, :verb]
  cold            | [:adjective, :noun, :adverb]
  north           | [:adjective, :noun, :adverb]
  south           | [:adjective, :noun, :adverb]
  clear           | [:adjective, :verb, :adverb]
  close           | [:adjective, :verb, :adverb]
  free            | [:adjective, :verb, :adverb]
  round           | [:adjective, :verb, :adverb]
  slow            | [:adjective, :verb, :adverb]
  still           | [:adjective, :verb, :adverb]
}

proof fn each_built_in_word_is_listed_once() {
  claim every word: BuiltIn {
    BuiltIn.all.has(word) and BuiltIn.from_name(word.name) == word
  }

  claim BuiltIn.all.all_distinct(word => word)
}

pub const max_letters = 7
pub const max_uses = 3

// The name of a taught word.
pub type Spelling = Text
  where 1 <= it.size <= max_letters
      and it.bytes.all(letter => letter is 'a'..='z')
      and BuiltIn.from_name(it) is none,
    "a taught word has 1 to 7 letters, a to z, and isn't built in"

// The uses of a taught word, in any order.
pub type Uses = List<Part>
  where 1 <= it.size <= max_uses and it.all(part => it.count(other => other == part) == 1),
    "a taught word has 1 to 3 different uses"

type Taught { name: Spelling, parts: Uses }

// Words are copied into every column that's judged, so a taught one shares its letters.
pub type Word = built_in(BuiltIn) | taught(Frozen<Taught>)

// Puts the uses in order, so that two words with the same name and set of uses are equal.
pub fn taught_word(name: Spelling, parts: Uses) -> Word {
  claim result.name() == name and every part: Part { result.can_be(part) == parts.has(part) }

  :taught(Frozen.of(Taught { name, parts: Part.all.filter(part => parts.has(part)) }))
}

pub fn Word.name(self) -> Str {
  match self {
    :built_in(word) => word.name
    :taught(word) => word.name
  }
}

pub fn Word.parts(self) -> [Part] {
  match self {
    :built_in(word) => word.parts
    :taught(word) => word.parts
  }
}

pub fn Word.can_be(self, part: Part) -> Bool { @parts().has(part) }

// The words that can be said: the built-in ones, and these.
pub data Vocabulary { taught: Map<Spelling, Uses> = Map() }

pub fn Vocabulary.find(self, name: Str) -> Word? {
  claim if result is some(word) { word.name() == name }

  if BuiltIn.from_name(name) is some(word) { return :built_in(word) }
  spelling = try Spelling.of(name)
  taught_word(spelling, try @taught.get(spelling))
}

pub fn Vocabulary.has(self, word: Word) -> Bool { @find(word.name()) == word }

pub proof fn every_word_is_found(known: Vocabulary) {
  claim every word: BuiltIn { known.has(:built_in(word)) }
  claim every name, parts in known.taught { known.has(taught_word(name, parts)) }

  each_built_in_word_is_listed_once()
  prove every name, parts in known.taught { known.has(taught_word(name, parts)) } by {
    prove BuiltIn.from_name(name) is none
  }
}

// The other words keep their order, which the order of the suggestions depends on.
pub fn Vocabulary.without(self, name: Spelling) -> Vocabulary {
  claim result.find(name) is none
  claim every other: Text { other == name or result.find(other) == @find(other) }

  Vocabulary { taught: @taught.filter((other, _) => other != name) }
}

// Both have a word of this name, and they give it different uses.
pub fn Vocabulary.disagrees_with(self, other: Vocabulary, name: Str) -> Bool {
  @find(name) is some(mine) and other.find(name) is some(theirs) and mine != theirs
}

pub fn Vocabulary.words(self) -> List<Word> {
  claim every word: Word { result.has(word) == @has(word) }
  claim every word: Word { result.count_of(word) <= 1 }

  proof each_built_in_word_is_listed_once()
  proof every_word_is_found(self)
  built_in = BuiltIn.all.map(word => Word.built_in(word))
  taught = @taught.entry_list().map(entry => taught_word(entry.key, entry.value))
  prove every word in taught { word is :taught(_) and @has(word) }
  prove every word: Word {
    if @has(word) and word is :built_in(_) { built_in.has(word) }
  }

  prove every word: Word {
    if @has(word) and word is :taught(_) { taught.has(word) }
  }

  prove (built_in + taught).all_distinct(word => word)
  built_in + taught
}
