// The built-in words, each marked with the parts of speech that it can be.
must not panic

// Nouns and verbs come in two forms, so that a phrase can agree: "bells ring", but "rain falls".
// The labels are chosen to agree in the same way, as in "nouns verb" and "noun verbs".
pub table Part  | label: Str {
  adjective     | "adj"
  noun          | "noun"
  plural_noun   | "nouns"
  verb          | "verb"
  singular_verb | "verbs"
  adverb        | "adv"
}

// A singular noun here has to read well with no "a" or "the", and a word has at most 7 letters, to
// fit a column of the screen. Saved rounds name their words, so don't remove one.
pub table Word | parts: [Part] {
  // Adjectives
  bitter       | [:adjective]
  distant      | [:adjective]
  gentle       | [:adjective]
  golden       | [:adjective]
  green        | [:adjective]
  hidden       | [:adjective]
  lonely       | [:adjective]
  lost         | [:adjective]
  old          | [:adjective]
  pale         | [:adjective]
  sleepy       | [:adjective]
  small        | [:adjective]
  strange      | [:adjective]
  tired        | [:adjective]
  young        | [:adjective]

  // Singular nouns
  ash          | [:noun]
  dusk         | [:noun]
  grief        | [:noun]
  joy          | [:noun]
  moss         | [:noun]
  music        | [:noun]
  night        | [:noun]
  sorrow       | [:noun]
  winter       | [:noun]

  // Plural nouns
  bells        | [:plural_noun]
  birds        | [:plural_noun]
  boats        | [:plural_noun]
  bones        | [:plural_noun]
  crows        | [:plural_noun]
  doors        | [:plural_noun]
  ghosts       | [:plural_noun]
  hills        | [:plural_noun]
  lamps        | [:plural_noun]
  moths        | [:plural_noun]
  owls         | [:plural_noun]
  rivers       | [:plural_noun]
  stars        | [:plural_noun]
  voices       | [:plural_noun]
  wolves       | [:plural_noun]

  // Verbs
  bend         | [:verb]
  carry        | [:verb]
  fade         | [:verb]
  follow       | [:verb]
  gather       | [:verb]
  hide         | [:verb]
  ring         | [:verb]
  sing         | [:verb]
  wake         | [:verb]
  weave        | [:verb]

  // Adverbs
  again        | [:adverb]
  alone        | [:adverb]
  away         | [:adverb]
  gently       | [:adverb]
  onward       | [:adverb]
  slowly       | [:adverb]
  softly       | [:adverb]
  tonight      | [:adverb]

  // Words with two uses
  amber        | [:adjective, :noun]
  blue         | [:adjective, :noun]
  dark         | [:adjective, :noun]
  evening      | [:adjective, :noun]
  glass        | [:adjective, :noun]
  gold         | [:adjective, :noun]
  iron         | [:adjective, :noun]
  stone        | [:adjective, :noun]
  velvet       | [:adjective, :noun]
  brave        | [:adjective, :verb]
  dim          | [:adjective, :verb]
  dry          | [:adjective, :verb]
  empty        | [:adjective, :verb]
  open         | [:adjective, :verb]
  smooth       | [:adjective, :verb]
  tame         | [:adjective, :verb]
  warm         | [:adjective, :verb]
  bright       | [:adjective, :adverb]
  deep         | [:adjective, :adverb]
  far          | [:adjective, :adverb]
  high         | [:adjective, :adverb]
  late         | [:adjective, :adverb]
  low          | [:adjective, :adverb]
  soft         | [:adjective, :adverb]
  sweet        | [:adjective, :adverb]
  wild         | [:adjective, :adverb]
  dawn         | [:noun, :verb]
  dust         | [:noun, :verb]
  echo         | [:noun, :verb]
  fire         | [:noun, :verb]
  frost        | [:noun, :verb]
  hope         | [:noun, :verb]
  hush         | [:noun, :verb]
  love         | [:noun, :verb]
  mist         | [:noun, :verb]
  rain         | [:noun, :verb]
  shadow       | [:noun, :verb]
  sleep        | [:noun, :verb]
  smoke        | [:noun, :verb]
  snow         | [:noun, :verb]
  thunder      | [:noun, :verb]
  water        | [:noun, :verb]
  whisper      | [:noun, :verb]
  home         | [:noun, :adverb]
  fish         | [:plural_noun, :verb]
  burns        | [:plural_noun, :singular_verb]
  calls        | [:plural_noun, :singular_verb]
  chimes       | [:plural_noun, :singular_verb]
  clouds       | [:plural_noun, :singular_verb]
  dreams       | [:plural_noun, :singular_verb]
  drifts       | [:plural_noun, :singular_verb]
  drums        | [:plural_noun, :singular_verb]
  echoes       | [:plural_noun, :singular_verb]
  falls        | [:plural_noun, :singular_verb]
  flowers      | [:plural_noun, :singular_verb]
  haunts       | [:plural_noun, :singular_verb]
  leaves       | [:plural_noun, :singular_verb]
  lights       | [:plural_noun, :singular_verb]
  mirrors      | [:plural_noun, :singular_verb]
  rings        | [:plural_noun, :singular_verb]
  shadows      | [:plural_noun, :singular_verb]
  sighs        | [:plural_noun, :singular_verb]
  sparks       | [:plural_noun, :singular_verb]
  storms       | [:plural_noun, :singular_verb]
  turns        | [:plural_noun, :singular_verb]
  waves        | [:plural_noun, :singular_verb]
  winds        | [:plural_noun, :singular_verb]

  // Words with three uses
  calm         | [:adjective, :noun, :verb]
  chill        | [:adjective, :noun, :verb]
  light        | [:adjective, :noun, :verb]
  quiet        | [:adjective, :noun, :verb]
  salt         | [:adjective, :noun, :verb]
  silver       | [:adjective, :noun, :verb]
  cold         | [:adjective, :noun, :adverb]
  north        | [:adjective, :noun, :adverb]
  south        | [:adjective, :noun, :adverb]
  clear        | [:adjective, :verb, :adverb]
  close        | [:adjective, :verb, :adverb]
  free         | [:adjective, :verb, :adverb]
  round        | [:adjective, :verb, :adverb]
  slow         | [:adjective, :verb, :adverb]
  still        | [:adjective, :verb, :adverb]
}

pub fn Word.can_be(self, part: Part) -> Bool { @parts.has(part) }

pub proof fn each_word_is_listed_once() {
  claim every word: Word { Word.all.has(word) }
  claim every word: Word { Word.all.count_of(word) == 1 }
}
