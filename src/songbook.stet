// The file of saved rounds. Rounds are only ever added to it.
import io
import json { Json }
import ./round { Cave, Round }
import ./vocabulary { BuiltIn, Vocabulary }

// The oldest round is first.
pub data Songbook { rounds: List<Round> }

pub fn Songbook.new() -> Songbook { Songbook { rounds: [] } }

pub fn Songbook.add(edit self, round: Round) {
  claim @rounds == if (old @rounds).has(round) { old @rounds } else { old @rounds + [round] }

  @rounds.push_unique(round)
}

// A songbook as its file has it, where a round only names its words.
data SavedBook { rounds: List<SavedRound> }

data SavedRound { cave: Cave, verse: List<Text?> }
  where verse.size == cave.slots, "the verse is the wrong length for its cave"

SavedBook is Json {
  is_saved = true
  version = 2
  fn upgrade(take old: SavedBookV1) -> SavedBook {
    SavedBook {
      rounds: old.rounds.map(round => SavedRound {
        cave: round.cave,
        verse: round.verse.map(said => said.map(word => copy word.name)),
      }),
    }
  }
}

// In the first version, a round could only name built-in words.
data SavedBookV1 is Json { rounds: List<SavedRoundV1> }

data SavedRoundV1 { cave: Cave, verse: List<BuiltIn?> }
  where verse.size == cave.slots, "the verse is the wrong length for its cave"

pub data UnknownWord { name: Text }

pub UnknownWord is Shown {
  fn text(self) -> LogLine { "a round has the unknown word {@name}" }
}

fn spell_out(round: Round) -> SavedRound {
  SavedRound {
    cave: round.cave,
    verse: round.verse.map(said => said.map(word => copy word.name())),
  }
}

fn look_up(saved: SavedRound) -> Round {
  var round = Round.new(saved.cave)
  for slot, said in saved.verse {
    if said is some(name) {
      round.put(slot, Vocabulary {}.find(name) else fail UnknownWord { name })
    }
  }

  round
}

fn encode(book: Songbook) -> Text {
  json.encode(SavedBook { rounds: book.rounds.map(round => spell_out(round)) })
}

fn decode(contents: [u8]) -> Songbook {
  saved = json.decode_saved<SavedBook>(contents)
  Songbook { rounds: saved.rounds.map(round => look_up(round)) }
}

// A file that isn't there yet is an empty songbook.
pub fn load(path: Path) -> Songbook {
  claim never uses files except [files.read]

  contents = io.read(path) catch io.Error { reason: :missing, .. } { return Songbook.new() }
  decode(contents)
}

// Adds the round to what the file holds now, which another player may have added to, and returns
// the whole songbook. A file that can't be read is left as it is.
pub fn save(path: Path, round: Round) -> Songbook {
  // An update takes turns with other players, and replaces the whole file or none of it.
  claim never uses files except [io.update]
  claim if succeeds { io.update returned _ }

  // No key works during a save, not even Ctrl-C, so another player can't hold one up for long.
  claim before io.update(wait: limit) { limit <= 5s }

  var book = Songbook.new()
  io.update(path, wait: 3s, contents => {
    book = if contents is some(saved) { decode(saved) } else { Songbook.new() }
    book.add(round)
    encode(book).into_bytes()
  })

  book
}

pub proof fn reads_back(book: Songbook) { claim decode(encode(book)) == book }
