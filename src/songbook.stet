// The file of saved rounds. Rounds are only ever added to it.
import io
import json { Json }
import ./round { Round }

// The oldest round is first.
pub data Songbook { rounds: List<Round> }

pub Songbook is Json { is_saved = true }

pub fn Songbook.new() -> Songbook { Songbook { rounds: [] } }

pub fn Songbook.add(edit self, round: Round) {
  claim @rounds == if (old @rounds).has(round) { old @rounds } else { old @rounds + [round] }

  @rounds.push_unique(round)
}

// A file that isn't there yet is an empty songbook.
pub fn load(path: Path) -> Songbook {
  claim never uses files except [files.read]

  contents = io.read(path) catch io.Error { reason: :missing, .. } { return Songbook.new() }
  json.decode_saved<Songbook>(contents)
}

// Adds the round to what the file holds now, which another player may have added to, and returns
// the whole songbook. A file that can't be read is left as it is.
pub fn save(path: Path, round: Round) -> Songbook {
  // An update takes turns with other players, and replaces the whole file or none of it.
  claim never uses files except [io.update]
  claim if succeeds { io.update returned _ }

  // No key works during a save, not even Ctrl-C, so another player can't hold one up for long.
  claim before io.update(wait: limit) { limit <= 5s }

  var book = Songbook.new()
  io.update(path, wait: 3s, contents => {
    book = if contents is some(saved) { json.decode_saved<Songbook>(saved) } else { Songbook.new() }
    book.add(round)
    json.encode(book).into_bytes()
  })

  book
}

pub proof fn reads_back(book: Songbook) {
  claim json.decode_saved<Songbook>(json.encode(book)) == book
}
