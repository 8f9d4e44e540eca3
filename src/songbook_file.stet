// Reads and updates a songbook's file, which other players may be using too. Nothing leaves it but
// a word that's forgotten.
import io
import ./round { Round }
import ./songbook { Songbook, can_say }
import ./songbook_json
import ./vocabulary { Spelling, Uses, Vocabulary, Word, taught_word }

// A file that isn't there yet is an empty songbook.
pub fn load(path: Path) -> Songbook {
  claim never uses files except [files.read]

  contents = io.read(path) catch io.Error { reason: :missing, .. } { return Songbook.new() }
  songbook_json.decode(contents)
}

// What can be counted on to come back from the file, which is nothing if it can't be read. That
// goes for a pipe or a device too, whose reading could wait for ever.
pub fn look(path: Path) -> Songbook {
  claim never uses files except [files.read]

  {
    if io.stat(path)?.kind == :file { load(path) } else { Songbook.new() }
  } catch _ {
    Songbook.new()
  }
}

// Adds the game's words, and the round, whose words have to be among those.
pub fn save(path: Path, known: Vocabulary, round: Round) -> Songbook {
  claim never uses files except [update]
  claim if succeeds { update returned _ }

  update(path, (edit book) => {
    book.learn(known)
    book.add_round(round)
  })
}

// Adds the game's words, and this one unless someone has taught it meanwhile.
pub fn teach(path: Path, known: Vocabulary, name: Spelling, parts: Uses) -> Songbook {
  claim never uses files except [update]
  claim if succeeds { update returned _ }

  update(path, (edit book) => {
    book.learn(known)
    book.add_word(name, parts)
  })
}

// What the game goes on with: all that the file now holds, or just the file's uses for one word, if
// nothing could be written because they disagree about other words too.
pub type Outcome = written(Songbook) | settled(name: Spelling, parts: Uses)

// Stops an update before it writes, with the uses that the file gives a word.
type SettleAlone { parts: Uses }

// Adds the game's other words, and removes this one, unless the open round or a saved one has it,
// or someone has given it other uses meanwhile.
pub fn forget(path: Path, known: Vocabulary, name: Spelling, open: Round) -> Outcome {
  claim never uses files except [update]
  claim if succeeds and result is :written(_) { update returned _ }

  // The game goes on with all its other words, and never with this one as it was.
  claim if succeeds and result is :written(book) {
    every word: Word {
      if known.has(word) { book.vocabulary.has(word) == (word.name() != name) }
    }
  }

  claim if succeeds and result is :settled(settled, parts) {
    settled == name and known.find(name) is some(mine) and mine != taught_word(name, parts)
  }

  // The open round isn't left with a word that's unknown, which it couldn't be saved with.
  claim if succeeds and result is :written(book) and can_say(known, open) {
    every said in open.verse {
      if said is some(word) { book.vocabulary.find(word.name()) is not none }
    }
  }

  others = known.without(name)
  written = update(path, (edit book) => {
    if book.vocabulary.disagrees_with(known, name) and book.clashes_with(others) {
      fail SettleAlone { parts: book.vocabulary.taught[name] }
    }

    book.learn(others)
    book.remove_word(name, known, open)
  }) catch SettleAlone(theirs) {
    return :settled(name, theirs.parts)
  }

  :written(written)
}

// Makes the change to what the file holds now, which another player may have added to, and returns
// the whole songbook. A file that can't be read is left as it is, and so is one whose change fails.
fn update<E>(path: Path, change: readonly fn(edit Songbook) fails E) -> Songbook {
  // An update takes turns with other players, and replaces the whole file or none of it.
  claim never uses files except [io.update]
  claim if succeeds { io.update returned _ }

  // No key works during an update, not even Ctrl-C, so another player can't hold one up for long.
  claim before io.update(wait: limit) { limit <= 5s }

  var book = Songbook.new()
  io.update(path, wait: 3s, contents => {
    book = if contents is some(saved) { songbook_json.decode(saved) } else { Songbook.new() }
    change(edit book)
    songbook_json.encode(book).into_bytes()
  })

  book
}
