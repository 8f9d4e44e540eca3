import json
import sim
import system { FakeDisk, FakeLog }
import ./round { Cave }
import ./samples {
  Kinds, Slips, perfect_verse, round_from, round_of, taught_round, vocabulary_from, vocabulary_of,
}
import ./songbook { Clash }
import ./vocabulary { BuiltIn }

with Fs, Disk, FileInfo, FileControl = FakeDisk.new(), Log = FakeLog.new()

test "any round comes back as it was saved, gaps and all" (cave: Cave, words: List<BuiltIn?>) {
  round = round_from(cave, words.map(said => said.map(word => Word.built_in(word))))
  expect save("book", Vocabulary {}, round).rounds == [round] and load("book").rounds == [round]
}

test "the file names each round's cave and words" {
  _ = save("book", Vocabulary {}, round_of(:well, "old bells ring"))
  expect Fs.files["book"]
    == `{"stet_version":2,"rounds":[{"cave":"well","verse":["old","bells","ring",null,null,null,null]}]}`
}

test "saving keeps the other rounds, and doesn't keep one twice" {
  (first, second) = (round_of(:well, perfect_verse), round_of(:cellar, "owls"))
  expect load("book").rounds.is_empty()
  for round in [first, second, first] { _ = save("book", Vocabulary {}, round) }
  expect load("book").rounds == [first, second]
}

test "a file that isn't a songbook is refused and left alone" {
  contents = each(
    "",
    "shopping list",
    `{"name":"another program's file"}`,
    `{"rounds":[],"from_a_later_version":1}`,
    `{"rounds":[{"cave":"well","verse":["old"]}]}`,
    `{"stet_version":3,"rounds":[]}`,
    `{"stet_version":2,"rounds":[{"cave":"well","verse":["old"]}]}`,
    `{"rounds":[{"cave":"attic","verse":[]}]}`,
    `{"rounds":[{"cave":"well","verse":["oak",null,null,null,null,null,null]}]}`,
  )
  Fs.files["book"] = copy contents.bytes
  expect load("book") fails json.Error { .. }
  expect save("book", Vocabulary {}, round_of(:well, "old")) fails json.Error { .. }
  expect Fs.files["book"] == contents
}

test "a file whose round has an unknown word is refused and left alone" {
  contents =
    `{"stet_version":2,"rounds":[{"cave":"well","verse":["oak",null,null,null,null,null,null]}]}`
  Fs.files["book"] = copy contents.bytes
  expect load("book") fails :unknown_word("oak")
  expect save("book", Vocabulary {}, round_of(:well, "old")) fails :unknown_word("oak")
  expect Fs.files["book"] == contents
}

test "every word is read from a file of the first version" {
  for word in BuiltIn.all {
    Fs.files["book"] = concat([
      `{"rounds":[{"cave":"well","verse":[null,"`,
      word.name,
      `",null,null,null,null,null]}]}`,
    ])
    expect load("book").rounds == [round_of(:well, "_ {word.name}")]
  }
}

test "a songbook that can't be opened isn't taken for an empty one" {
  _ = save("book", Vocabulary {}, round_of(:well, "old"))
  Fs.denied.push("book")
  expect load("book") fails io.Error { reason: :denied, .. }
}

test "a look finds nothing in a songbook that can't be opened, or isn't an ordinary file" {
  book = save("book", Vocabulary {}, round_of(:well, "old"))
  expect look("book") == book
  Fs.files["/dev/book"] = Fs.files["book"]
  expect load("/dev/book") == book and look("/dev/book") == Songbook.new()
  Fs.denied.push("book")
  expect look("book") == Songbook.new()
}

test "whatever fails during a save, the earlier rounds survive, and so does one that was saved" {
  (first, second) = (round_of(:well, perfect_verse), round_of(:cellar, "owls"))
  _ = save("book", Vocabulary {}, first)
  simulate(() => sim.with_crashes(() => {
    _ = save("book", Vocabulary {}, second) catch _ { return }
    Log.line("saved")
  }))

  Disk.restart(Sim.below(9))
  rounds = load("book").rounds
  expect rounds == [first, second] or (rounds == [first] and not Log.lines.has("saved"))
}

test "the file lists each taught word with its uses" {
  known = teach("book", Vocabulary {}, "bloom", [:noun, :verb]).vocabulary
  _ = save("book", known, round_of(:well, "old bloom", known))
  expect Fs.files["book"] == concat([
    `{"stet_version":2,"rounds":[{"cave":"well","verse":["old","bloom",null,null,null,null,null]}],`,
    `"words":[{"name":"bloom","parts":["noun","verb"]}]}`,
  ])
}

test "a round with taught words comes back from a songbook that didn't have them" (
  cave: Cave,
  slips: Slips,
  kinds: Kinds,
) {
  known = vocabulary_from(kinds)
  round = taught_round(cave, slips, known)
  _ = save("book", known, round)
  expect load("book").rounds == [round] and load("book").vocabulary == known
}

test "a file with a word that couldn't be taught is refused and left alone" {
  word = each(
    `{"name":"","parts":["noun"]}`,
    `{"name":"moonbeam","parts":["noun"]}`,
    `{"name":"Moon","parts":["noun"]}`,
    `{"name":"mo on","parts":["noun"]}`,
    `{"name":"mé","parts":["noun"]}`,
    `{"name":"light","parts":["adjective","noun","verb"]}`,
    `{"name":"moon","parts":[]}`,
    `{"name":"moon","parts":null}`,
    `{"name":"moon","parts":["noun","noun"]}`,
    `{"name":"moon","parts":["pronoun"]}`,
    `{"name":"moon","parts":["adjective","noun","verb","adverb"]}`,
  )
  contents = concat([`{"stet_version":2,"rounds":[],"words":[`, word, "]}"])
  Fs.files["book"] = contents
  expect load("book") fails json.Error { .. }
  expect teach("book", Vocabulary {}, "sun", [:noun]) fails json.Error { .. }
  expect Fs.files["book"] == contents
}

test "a file that lists a word twice is refused and left alone, even if the uses agree" {
  contents = concat([
    `{"stet_version":2,"rounds":[],"words":[{"name":"moon","parts":["noun"]},`,
    `{"name":"sea","parts":["noun"]},{"name":"moon","parts":["`,
    each("noun", "verb"),
    `"]}]}`,
  ])
  Fs.files["book"] = contents
  expect load("book") fails :listed_twice("moon")
  expect teach("book", Vocabulary {}, "sun", [:noun]) fails :listed_twice("moon")
  expect Fs.files["book"] == contents
}

test "the order in which a file lists a word's uses doesn't matter" {
  Fs.files["book"] =
    copy `{"stet_version":2,"rounds":[],"words":[{"name":"bloom","parts":["verb","noun"]}]}`.bytes
  known = vocabulary_of("bloom noun verb")
  _ = save("book", known, round_of(:well, "bloom", known))
  expect load("book").rounds == [round_of(:well, "bloom", known)]
}

test "a word that's taught again keeps its first uses, and the two sides still share their words" {
  _ = teach("book", vocabulary_of("sun noun"), "moon", [:noun])
  book = teach("book", vocabulary_of("sea noun"), "moon", [each(vocabulary.Part.noun, :verb)])
  expect book.vocabulary == vocabulary_of("sun noun, moon noun, sea noun") and load("book") == book
}

test "nothing is written to a songbook that gives one of the game's words other uses" {
  _ = teach("book", Vocabulary {}, "moon", [:noun, :verb])
  before = Fs.files["book"]
  known = vocabulary_of("sea noun, moon {each("noun", "adj", "adj noun verb")}")
  expect save("book", known, round_of(:well, "old")) fails Clash { name: "moon", .. }
  expect teach("book", known, "sun", [:noun]) fails Clash { name: "moon", .. }
  expect Fs.files["book"] == before
}

test "whatever fails during a teaching, the rounds and words survive, and so does one that was taught" {
  known = vocabulary_of("moon noun")
  round = round_of(:well, "pale moon turns", known)
  _ = save("book", known, round)
  simulate(() => sim.with_crashes(() => {
    _ = teach("book", Vocabulary {}, "sea", [:noun]) catch _ { return }
    Log.line("taught")
  }))

  Disk.restart(Sim.below(9))
  book = load("book")
  expect book.rounds == [round]
  expect book.vocabulary == vocabulary_of("moon noun, sea noun")
    or (book.vocabulary == known and not Log.lines.has("taught"))
}

const blank = Round.new(:well)

test "forgetting any one word leaves the rounds, and the other words in their order" (
  kinds: Kinds,
) {
  known = vocabulary_from(kinds)
  round = round_of(:well, perfect_verse)
  for name in known.taught.keys() {
    io.remove("book")
    _ = save("book", known, round)
    book = forget("book", known, name, round_of(:well, "old"))
    expect book.rounds == [round] and load("book") == book
    expect book.vocabulary.words() == known.words().filter(word => word.name() != name)
  }
}

test "a forgetting shares the other words, whether or not the songbook has that one" {
  _ = teach("book", vocabulary_of(each("moon noun, moons nouns", "moons nouns")), "sun", [:noun])
  book = forget("book", vocabulary_of("moon noun, sea noun"), "moon", blank)
  expect book.vocabulary == vocabulary_of("moons nouns, sun noun, sea noun")
    and load("book") == book
}

test "a word that a saved round or the open one has isn't forgotten, on whichever beat it is" {
  known = vocabulary_of("moon noun, sea noun")
  round = blank.with_word(each(0..7), known.find("moon"))
  _ = teach("book", Vocabulary {}, "moon", [:noun])
  without_round = Fs.files["book"]
  expect forget("book", known, "moon", round) fails :by_open_round("moon")
  expect Fs.files["book"] == without_round

  for saved in [round_of(:well, "old"), round, round_of(:cellar, "owls")] {
    _ = save("book", vocabulary_of("moon noun"), saved)
  }

  with_round = Fs.files["book"]
  expect forget("book", known, "moon", each(blank, round)) fails :by_saved_round("moon")
  expect Fs.files["book"] == with_round
}

test "a word that the songbook gives other uses keeps them, and the others are still shared" {
  theirs = vocabulary_of("moon noun verb")
  round = round_of(:well, each("old", "moon"), theirs)
  _ = save("book", theirs, round)
  known = vocabulary_of("moon noun, sea noun")
  book = forget("book", known, "moon", round_of(:well, each("", "moon"), known))
  expect book.vocabulary == vocabulary_of("moon noun verb, sea noun")
  expect book.rounds == [round] and load("book") == book
}

test "a word is forgotten in whatever order the file lists its uses" {
  Fs.files["book"] =
    copy `{"stet_version":2,"rounds":[],"words":[{"name":"bloom","parts":["verb","noun"]}]}`.bytes
  expect forget("book", vocabulary_of("bloom noun verb"), "bloom", blank) == Songbook.new()
}

test "nothing is forgotten if the songbook disagrees about another word" {
  _ = teach("book", vocabulary_of("sea verb"), "moon", [each(vocabulary.Part.noun, :verb)])
  before = Fs.files["book"]
  expect forget("book", vocabulary_of("moon noun, sea noun"), "moon", blank) fails Clash {
    name: "sea",
    ..,
  }

  expect Fs.files["book"] == before
}

test "whatever fails during a forgetting, the rest survives, and a word that was forgotten stays so" {
  known = vocabulary_of("moon noun, sea noun")
  round = round_of(:well, "pale moon turns", known)
  _ = save("book", known, round)
  simulate(() => sim.with_crashes(() => {
    _ = forget("book", known, "sea", blank) catch _ { return }
    Log.line("forgotten")
  }))

  Disk.restart(Sim.below(9))
  book = load("book")
  expect book.rounds == [round]
  expect book.vocabulary == vocabulary_of("moon noun")
    or (book.vocabulary == known and not Log.lines.has("forgotten"))
}
