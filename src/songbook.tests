import sim
import system { FakeDisk, FakeLog }
import ./round { Cave }
import ./samples { perfect_verse, round_from, round_of }
import ./vocabulary { Word }

with Fs, Disk, FileInfo, FileControl = FakeDisk.new(), Log = FakeLog.new()

test "any round comes back as it was saved, gaps and all" (cave: Cave, words: List<BuiltIn?>) {
  round = round_from(cave, words.map(said => said.map(word => Word.built_in(word))))
  expect save("book", round).rounds == [round] and load("book").rounds == [round]
}

test "the file names each round's cave and words" {
  _ = save("book", round_of(:well, "old bells ring"))
  expect Fs.files["book"]
    == `{"stet_version":2,"rounds":[{"cave":"well","verse":["old","bells","ring",null,null,null,null]}]}`
}

test "saving keeps the other rounds, and doesn't keep one twice" {
  (first, second) = (round_of(:well, perfect_verse), round_of(:cellar, "owls"))
  expect load("book").rounds.is_empty()
  for round in [first, second, first] { _ = save("book", round) }
  expect load("book").rounds == [first, second]
}

test "a file that isn't a songbook is refused and left alone" {
  contents = each(
    "",
    "shopping list",
    `{"name":"another program's file"}`,
    `{"rounds":[],"from_a_later_version":1}`,
    `{"rounds":[{"cave":"well","verse":["old"]}]}`,
    `{"stet_version":3,"rounds":[]}`,
    `{"stet_version":2,"rounds":[{"cave":"well","verse":["old"]}]}`,
    `{"rounds":[{"cave":"attic","verse":[]}]}`,
    `{"rounds":[{"cave":"well","verse":["oak",null,null,null,null,null,null]}]}`,
  )
  Fs.files["book"] = copy contents.bytes
  expect load("book") fails json.Error { .. }
  expect save("book", round_of(:well, "old")) fails json.Error { .. }
  expect Fs.files["book"] == contents
}

test "a file whose round has an unknown word is refused and left alone" {
  contents =
    `{"stet_version":2,"rounds":[{"cave":"well","verse":["oak",null,null,null,null,null,null]}]}`
  Fs.files["book"] = copy contents.bytes
  expect load("book") fails UnknownWord { name: "oak" }
  expect save("book", round_of(:well, "old")) fails UnknownWord { name: "oak" }
  expect Fs.files["book"] == contents
}

test "every word is read from a file of the first version" {
  for word in BuiltIn.all {
    Fs.files["book"] = concat([
      `{"rounds":[{"cave":"well","verse":[null,"`,
      word.name,
      `",null,null,null,null,null]}]}`,
    ])
    expect load("book").rounds == [round_of(:well, "_ {word.name}")]
  }
}

test "a songbook that can't be opened isn't taken for an empty one" {
  _ = save("book", round_of(:well, "old"))
  Fs.denied.push("book")
  expect load("book") fails io.Error { reason: :denied, .. }
}

test "whatever fails during a save, the earlier rounds survive, and so does one that was saved" {
  (first, second) = (round_of(:well, perfect_verse), round_of(:cellar, "owls"))
  _ = save("book", first)
  simulate(() => sim.with_crashes(() => {
    _ = save("book", second) catch _ { return }
    Log.line("saved")
  }))

  Disk.restart(Sim.below(9))
  rounds = load("book").rounds
  expect rounds == [first, second] or (rounds == [first] and not Log.lines.has("saved"))
}
