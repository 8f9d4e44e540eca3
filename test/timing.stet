// Checks that the built program answers each key within half a second, with 500 taught words and
// the verses that are hardest for the advice.
import io
import ./driver { end, enter, esc, play, tab }

// Only a word's uses matter to the search, so each is given as those, as in "noun verb".
type Trial {
  // The taught words go round these, and then those of the verse.
  other_uses: List<Text>,
  // A round for the Mountain, where none is a gap.
  verse: List<Text?>,
}

// This takes many seconds if the search fills its gaps in order.
const hard_in_order = Trial {
  other_uses: [
    "plural_noun singular_verb adverb",
    "noun plural_noun verb",
    "adjective singular_verb adverb",
    "noun singular_verb adverb",
    "adjective plural_noun verb",
    "noun plural_noun singular_verb",
    "adjective plural_noun adverb",
    "adjective noun singular_verb",
    "adjective plural_noun singular_verb",
    "plural_noun verb adverb",
    "noun plural_noun adverb",
    "adjective noun plural_noun",
    "noun verb adverb",
  ],
  verse: [
    none,
    none,
    none,
    none,
    none,
    "noun",
    none,
    "adjective",
    none,
    "adjective plural_noun adverb",
    "adjective",
    none,
  ],
}

// This is the slowest that was found for the search as it is.
const slowest_found = Trial {
  other_uses: [
    "noun plural_noun verb",
    "plural_noun singular_verb adverb",
    "noun verb adverb",
    "adjective singular_verb adverb",
    "noun singular_verb adverb",
    "plural_noun verb adverb",
    "adjective plural_noun singular_verb",
    "adjective noun plural_noun",
    "noun plural_noun adverb",
    "adjective plural_noun verb",
    "adjective noun singular_verb",
    "adjective plural_noun adverb",
  ],
  verse: [
    none,
    "adjective noun",
    none,
    none,
    none,
    "adjective noun",
    "adjective",
    "noun verb adverb",
    none,
    "adjective noun singular_verb",
    none,
    none,
  ],
}

fn name_of(index: Int) -> Text {
  "\"moonq{Char('a' + u8(index / 26))}{Char('a' + u8(index % 26))}\""
}

fn write_songbook(trial: Trial) {
  taught = trial.other_uses + trial.verse.filter_map(uses => uses)
  words = List.filled_by(500, index => {
    listed = taught[index % taught.size].words().map(part => "\"{part}\"").join(",")
    `{"name":` + name_of(index) + `,"parts":[` + listed + "]}"
  })

  names = trial.verse.map(said => {
    uses = said else return "null"
    name_of(taught.find(uses) else panic("the verse's words are taught"))
  })

  io.save("songbook.json", concat([
    `{"stet_version":2,"rounds":[{"cave":"mountain","verse":[`,
    names.join(","),
    `]}],"words":[`,
    words.join(","),
    "]}",
  ]))
}

// Opens the saved round, and visits each beat with the whole vocabulary and with the suggestions.
// Then forgets the last word.
fn time_the_keys() {
  var steps: List<(Text, Text)> = [("{end}{enter}", "Esc menu")]
  for slot in 0..12 {
    steps.push(("1", "639 from the whole vocabulary"))
    steps.push(("1", "suggested"))
    steps.push(("m", "505 from the whole vocabulary"))
    steps.push(("x", "No word in the vocabulary"))
    steps.push(("4", "Teach the word"))
    steps.push(("2", "[x] noun"))
    steps.push((esc, "Patterns read far to near"))
    steps.push((tab, "Say on beat {(slot + 1) % 12 + 1}:"))
  }

  steps.push(("moonqtf", "1 from the whole vocabulary"))
  steps.push(("5", "forgotten moonqtf"))
  steps.push((esc, "suggested"))
  steps.push((esc, "The Cellar"))
  play(steps, limit: 500ms)
}

fn main() {
  for trial in [hard_in_order, slowest_found] {
    write_songbook(trial)
    time_the_keys()
  }
}
