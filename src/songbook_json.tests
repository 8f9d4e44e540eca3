// What a songbook's file says, and which files are refused.
import system { FakeDisk, FakeLog }
import ./samples {
  Kinds, Slips, round_from, round_of, taught_round, vocabulary_from, vocabulary_of,
}
import ./songbook_file { load, save, teach }
import ./vocabulary { Word }

with Fs, Disk, FileInfo, FileControl = FakeDisk.new(), Log = FakeLog.new()

test "any round comes back as it was saved, gaps and all" (cave: Cave, words: List<BuiltIn?>) {
  round = round_from(cave, words.map(said => said.map(word => Word.built_in(word))))
  expect save("book", Vocabulary {}, round).rounds == [round] and load("book").rounds == [round]
}

test "a round with taught words comes back from a songbook that didn't have them" (
  cave: Cave,
  slips: Slips,
  kinds: Kinds,
) {
  known = vocabulary_from(kinds)
  round = taught_round(cave, slips, known)
  _ = save("book", known, round)
  expect load("book").rounds == [round] and load("book").vocabulary == known
}

test "the file names each round's cave and words" {
  _ = save("book", Vocabulary {}, round_of(:well, "old bells ring"))
  expect Fs.files["book"]
    == `{"stet_version":2,"rounds":[{"cave":"well","verse":["old","bells","ring",null,null,null,null]}]}`
}

test "the file lists each taught word with its uses" {
  known = teach("book", Vocabulary {}, "bloom", [:noun, :verb]).vocabulary
  _ = save("book", known, round_of(:well, "old bloom", known))
  expect Fs.files["book"] == concat([
    `{"stet_version":2,"rounds":[{"cave":"well","verse":["old","bloom",null,null,null,null,null]}],`,
    `"words":[{"name":"bloom","parts":["noun","verb"]}]}`,
  ])
}

test "the order in which a file lists a word's uses doesn't matter" {
  Fs.files["book"] =
    copy `{"stet_version":2,"rounds":[],"words":[{"name":"bloom","parts":["verb","noun"]}]}`.bytes
  known = vocabulary_of("bloom noun verb")
  _ = save("book", known, round_of(:well, "bloom", known))
  expect load("book").rounds == [round_of(:well, "bloom", known)]
}

test "every word is read from a file of the first version" {
  for word in BuiltIn.all {
    Fs.files["book"] = concat([
      `{"rounds":[{"cave":"well","verse":[null,"`,
      word.name,
      `",null,null,null,null,null]}]}`,
    ])
    expect load("book").rounds == [round_of(:well, "_ {word.name}")]
  }
}

test "a file that isn't a songbook is refused and left alone" {
  contents = each(
    "",
    "shopping list",
    `{"name":"another program's file"}`,
    `{"rounds":[],"from_a_later_version":1}`,
    `{"rounds":[{"cave":"well","verse":["old"]}]}`,
    `{"stet_version":3,"rounds":[]}`,
    `{"stet_version":2,"rounds":[{"cave":"well","verse":["old"]}]}`,
    `{"rounds":[{"cave":"attic","verse":[]}]}`,
    `{"rounds":[{"cave":"well","verse":["oak",null,null,null,null,null,null]}]}`,
  )
  Fs.files["book"] = copy contents.bytes
  expect load("book") fails json.Error { .. }
  expect save("book", Vocabulary {}, round_of(:well, "old")) fails json.Error { .. }
  expect Fs.files["book"] == contents
}

test "a file whose round has an unknown word is refused and left alone" {
  contents =
    `{"stet_version":2,"rounds":[{"cave":"well","verse":["oak",null,null,null,null,null,null]}]}`
  Fs.files["book"] = copy contents.bytes
  expect load("book") fails :unknown_word("oak")
  expect save("book", Vocabulary {}, round_of(:well, "old")) fails :unknown_word("oak")
  expect Fs.files["book"] == contents
}

test "a file with a word that couldn't be taught is refused and left alone" {
  word = each(
    `{"name":"","parts":["noun"]}`,
    `{"name":"moonbeam","parts":["noun"]}`,
    `{"name":"Moon","parts":["noun"]}`,
    `{"name":"mo on","parts":["noun"]}`,
    `{"name":"mé","parts":["noun"]}`,
    `{"name":"light","parts":["adjective","noun","verb"]}`,
    `{"name":"moon","parts":[]}`,
    `{"name":"moon","parts":null}`,
    `{"name":"moon","parts":["noun","noun"]}`,
    `{"name":"moon","parts":["pronoun"]}`,
    `{"name":"moon","parts":["adjective","noun","verb","adverb"]}`,
  )
  contents = concat([`{"stet_version":2,"rounds":[],"words":[`, word, "]}"])
  Fs.files["book"] = contents
  expect load("book") fails json.Error { .. }
  expect teach("book", Vocabulary {}, "sun", [:noun]) fails json.Error { .. }
  expect Fs.files["book"] == contents
}

test "a file that lists a word twice is refused and left alone, even if the uses agree" {
  contents = concat([
    `{"stet_version":2,"rounds":[],"words":[{"name":"moon","parts":["noun"]},`,
    `{"name":"sea","parts":["noun"]},{"name":"moon","parts":["`,
    each("noun", "verb"),
    `"]}]}`,
  ])
  Fs.files["book"] = contents
  expect load("book") fails :listed_twice("moon")
  expect teach("book", Vocabulary {}, "sun", [:noun]) fails :listed_twice("moon")
  expect Fs.files["book"] == contents
}
