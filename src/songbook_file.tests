import sim
import system { FakeDisk, FakeLog }
import ./samples { Kinds, perfect_verse, round_of, vocabulary_from, vocabulary_of }
import ./songbook { Clash }
import ./vocabulary

with Fs, Disk, FileInfo, FileControl = FakeDisk.new(), Log = FakeLog.new()

test "saving keeps the other rounds, and doesn't keep one twice" {
  (first, second) = (round_of(:well, perfect_verse), round_of(:cellar, "owls"))
  expect load("book").rounds.is_empty()
  for round in [first, second, first] { _ = save("book", Vocabulary {}, round) }
  expect load("book").rounds == [first, second]
}

test "a songbook that can't be opened isn't taken for an empty one" {
  _ = save("book", Vocabulary {}, round_of(:well, "old"))
  Fs.denied.push("book")
  expect load("book") fails io.Error { reason: :denied, .. }
}

test "a look finds nothing in a songbook that can't be opened, or isn't an ordinary file" {
  book = save("book", Vocabulary {}, round_of(:well, "old"))
  expect look("book") == book
  Fs.files["/dev/book"] = Fs.files["book"]
  expect load("/dev/book") == book and look("/dev/book") == Songbook.new()
  Fs.denied.push("book")
  expect look("book") == Songbook.new()
}

test "whatever fails during a save, the earlier rounds survive, and so does one that was saved" {
  (first, second) = (round_of(:well, perfect_verse), round_of(:cellar, "owls"))
  _ = save("book", Vocabulary {}, first)
  simulate(() => sim.with_crashes(() => {
    _ = save("book", Vocabulary {}, second) catch _ { return }
    Log.line("saved")
  }))

  Disk.restart(Sim.below(9))
  rounds = load("book").rounds
  expect rounds == [first, second] or (rounds == [first] and not Log.lines.has("saved"))
}

test "a word that's taught again keeps its first uses, and the two sides still share their words" {
  _ = teach("book", vocabulary_of("sun noun"), "moon", [:noun])
  book = teach("book", vocabulary_of("sea noun"), "moon", [each(vocabulary.Part.noun, :verb)])
  expect book.vocabulary == vocabulary_of("sun noun, moon noun, sea noun") and load("book") == book
}

test "nothing is written to a songbook that gives one of the game's words other uses" {
  _ = teach("book", Vocabulary {}, "moon", [:noun, :verb])
  before = Fs.files["book"]
  known = vocabulary_of("sea noun, moon {each("noun", "adj", "adj noun verb")}")
  expect save("book", known, round_of(:well, "old")) fails Clash { name: "moon" }
  expect teach("book", known, "sun", [:noun]) fails Clash { name: "moon" }
  expect Fs.files["book"] == before
}

test "whatever fails during a teaching, the rounds and words survive, and so does one that was taught" {
  known = vocabulary_of("moon noun")
  round = round_of(:well, "pale moon turns", known)
  _ = save("book", known, round)
  simulate(() => sim.with_crashes(() => {
    _ = teach("book", Vocabulary {}, "sea", [:noun]) catch _ { return }
    Log.line("taught")
  }))

  Disk.restart(Sim.below(9))
  book = load("book")
  expect book.rounds == [round]
  expect book.vocabulary == vocabulary_of("moon noun, sea noun")
    or (book.vocabulary == known and not Log.lines.has("taught"))
}

const blank = Round.new(:well)

fn Outcome.book(self) -> Songbook {
  :written(book) = self else panic("nothing was written")
  book
}

test "forgetting any one word leaves the rounds, and the other words in their order" (
  kinds: Kinds,
) {
  known = vocabulary_from(kinds)
  round = round_of(:well, perfect_verse)
  for name in known.taught.keys() {
    io.remove("book")
    _ = save("book", known, round)
    book = forget("book", known, name, round_of(:well, "old")).book()
    expect book.rounds == [round] and load("book") == book
    expect book.vocabulary.words() == known.words().filter(word => word.name() != name)
  }
}

test "a forgetting shares the other words, whether or not the songbook has that one" {
  _ = teach("book", vocabulary_of(each("moon noun, moons nouns", "moons nouns")), "sun", [:noun])
  book = forget("book", vocabulary_of("moon noun, sea noun"), "moon", blank).book()
  expect book.vocabulary == vocabulary_of("moons nouns, sun noun, sea noun")
    and load("book") == book
}

test "a word that a saved round or the open one has isn't forgotten, on whichever beat it is" {
  known = vocabulary_of("moon noun, sea noun")
  round = blank.with_word(each(0..7), known.find("moon"))
  _ = teach("book", Vocabulary {}, "moon", [:noun])
  without_round = Fs.files["book"]
  expect forget("book", known, "moon", round) fails :by_open_round("moon")
  expect Fs.files["book"] == without_round

  for saved in [round_of(:well, "old"), round, round_of(:cellar, "owls")] {
    _ = save("book", vocabulary_of("moon noun"), saved)
  }

  with_round = Fs.files["book"]
  expect forget("book", known, "moon", each(blank, round)) fails :by_saved_round("moon")
  expect Fs.files["book"] == with_round
}

test "a word that the songbook gives other uses keeps them, and the others are still shared" {
  theirs = vocabulary_of("moon noun verb")
  round = round_of(:well, each("old", "moon"), theirs)
  _ = save("book", theirs, round)
  known = vocabulary_of("moon noun, sea noun")
  book = forget("book", known, "moon", round_of(:well, each("", "moon"), known)).book()
  expect book.vocabulary == vocabulary_of("moon noun verb, sea noun")
  expect book.rounds == [round] and load("book") == book
}

test "a word is forgotten in whatever order the file lists its uses" {
  Fs.files["book"] =
    copy `{"stet_version":2,"rounds":[],"words":[{"name":"bloom","parts":["verb","noun"]}]}`.bytes
  expect forget("book", vocabulary_of("bloom noun verb"), "bloom", blank).book() == Songbook.new()
}

test "nothing is forgotten if the songbook disagrees about another word" {
  _ = teach("book", vocabulary_of("sea verb"), "moon", [:noun])
  before = Fs.files["book"]
  known = vocabulary_of("moon noun, sea noun")
  expect forget("book", known, "moon", blank) fails Clash { name: "sea" }
  expect Fs.files["book"] == before
}

test "a word is settled alone, and nothing is written, if the songbook disagrees about another too" {
  _ = teach("book", vocabulary_of("sea verb"), "moon", [:verb])
  before = Fs.files["book"]
  known = vocabulary_of("moon noun, sea noun, sky noun")
  expect forget("book", known, "moon", blank) == :settled("moon", [:verb])
  expect Fs.files["book"] == before
}

test "whatever fails during a forgetting, the rest survives, and a word that was forgotten stays so" {
  known = vocabulary_of("moon noun, sea noun")
  round = round_of(:well, "pale moon turns", known)
  _ = save("book", known, round)
  simulate(() => sim.with_crashes(() => {
    _ = forget("book", known, "sea", blank) catch _ { return }
    Log.line("forgotten")
  }))

  Disk.restart(Sim.below(9))
  book = load("book")
  expect book.rounds == [round]
  expect book.vocabulary == vocabulary_of("moon noun")
    or (book.vocabulary == known and not Log.lines.has("forgotten"))
}
