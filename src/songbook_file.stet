// Reads and updates a songbook's file, which other players may be using too. Nothing leaves it but
// a word that's forgotten.
import io
import ./round { Round }
import ./songbook { Songbook, can_say }
import ./songbook_json
import ./vocabulary { Spelling, Uses, Vocabulary, Word }

// A file that isn't there yet is an empty songbook.
pub fn load(path: Path) -> Songbook {
  claim never uses files except [files.read]

  contents = io.read(path) catch io.Error { reason: :missing, .. } { return Songbook.new() }
  songbook_json.decode(contents)
}

// What can be counted on to come back from the file, which is nothing if it can't be read. That
// goes for a pipe or a device too, whose reading could wait for ever.
pub fn look(path: Path) -> Songbook {
  claim never uses files except [files.read]

  {
    if io.stat(path)?.kind == :file { load(path) } else { Songbook.new() }
  } catch _ {
    Songbook.new()
  }
}

// Adds the round, whose words have to be among those that the game knows.
pub fn save(path: Path, known: Vocabulary, round: Round) -> Songbook {
  claim never uses files except [update]
  claim if succeeds { update returned _ }

  update(path, known, (edit book) => book.add_round(round))
}

// Adds the word, unless someone has taught it meanwhile.
pub fn teach(path: Path, known: Vocabulary, name: Spelling, parts: Uses) -> Songbook {
  claim never uses files except [update]
  claim if succeeds { update returned _ }

  update(path, known, (edit book) => book.add_word(name, parts))
}

// Removes the word, unless the open round or a saved one has it, or someone has given it other uses
// meanwhile.
pub fn forget(path: Path, known: Vocabulary, name: Spelling, open: Round) -> Songbook {
  claim never uses files except [update]
  claim if succeeds { update returned _ }

  // The game goes on with the result, which has all its other words, and never this one as it was.
  claim if succeeds {
    every word: Word {
      if known.has(word) { result.vocabulary.has(word) == (word.name() != name) }
    }
  }

  // The open round isn't left with a word that's unknown, which it couldn't be saved with.
  claim if succeeds and can_say(known, open) {
    every said in open.verse {
      if said is some(word) { result.vocabulary.find(word.name()) is not none }
    }
  }

  update(path, known.without(name), (edit book) => book.remove_word(name, known, open))
}

// Adds the game's words and then the change to what the file holds now, which another player may
// have added to, and returns the whole songbook. A file that can't be read, or that disagrees about
// a word, is left as it is, and so is one whose change fails.
fn update<E>(
  path: Path,
  known: Vocabulary,
  change: readonly fn(edit Songbook) fails E,
) -> Songbook {
  // An update takes turns with other players, and replaces the whole file or none of it.
  claim never uses files except [io.update]
  claim if succeeds { io.update returned _ }

  // No key works during an update, not even Ctrl-C, so another player can't hold one up for long.
  claim before io.update(wait: limit) { limit <= 5s }

  var book = Songbook.new()
  io.update(path, wait: 3s, contents => {
    book = if contents is some(saved) { songbook_json.decode(saved) } else { Songbook.new() }
    book.learn(known)
    change(edit book)
    songbook_json.encode(book).into_bytes()
  })

  book
}
