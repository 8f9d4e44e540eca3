// Makes an open round's writes to the songbook, and tells the player what came of each.
import io
import ./game { Game }
import ./local_book { LocalBook }
import ./round { Round }
import ./songbook_file { Outcome }
import ./vocabulary { Spelling, Uses, Vocabulary, Word, taught_word }

pub type Write = save | teach(Spelling, Uses) | forget(taught: Word)

// Returns whether it succeeded. Whatever every write needs is done here.
pub fn make(write: Write, edit game: Game, edit local: LocalBook) -> Bool {
  outcome = change_file(write, local.path, local.book.vocabulary, game.composer.round) catch e {
    if e is io.Error { reason: :busy, .. } { game.key_dropper.start() }
    after_failure(write, "{e}", edit game, edit local)
    return false
  }

  local.adopt(outcome)
  game.composer.learn(local.book.vocabulary)
  match write {
    :save => local.clear_doubts()
    :teach(name, parts) => after_teaching(taught_word(name, parts), edit game)
    :forget(word) => after_forgetting_or_settling(word, edit game)
  }

  true
}

fn change_file(write: Write, path: Path, known: Vocabulary, open: Round) -> Outcome {
  match write {
    :save => :written(songbook_file.save(path, known, open))
    :teach(name, parts) => :written(songbook_file.teach(path, known, name, parts))
    :forget(word) => songbook_file.forget(path, known, word.name(), open)
  }
}

fn after_failure(write: Write, reason: Str, edit game: Game, edit local: LocalBook) {
  match write {
    :save => {
      game.warn("Not saved: {reason}")
      local.note_failed_save()
    }
    :teach(_, _) => {
      edit panel = game.panel else panic("a word is only taught from the panel")
      panel.complaint = "Not taught: {reason}"
    }
    :forget(_) => game.warn("Not forgotten: {reason}")
  }
}

fn after_teaching(mine: Word, edit game: Game) {
  word = game.composer.vocabulary.find(mine.name()) else panic("a teaching leaves its word known")
  if word == mine {
    game.confirm("The tunnels have learned {describe(word)}.")
  } else {
    game.warn("Someone has already taught {describe(word)}, and that stands.")
  }

  game.panel = none
  game.composer.reset_selection()  // The word is typed in full, so it comes first.
}

// The word is gone, unless the songbook gave it other uses.
fn after_forgetting_or_settling(mine: Word, edit game: Game) {
  if game.composer.vocabulary.find(mine.name()) is some(theirs) {
    game.composer.adopt_uses(theirs)
    game.warn("The songbook has {describe(theirs)}, and that stands.")
  } else {
    game.confirm("The tunnels have forgotten {describe(mine)}.")
  }

  game.composer.reset_selection()
}

// As in "bloom (noun, verb)".
fn describe(word: Word) -> Text {
  labels = word.parts().map(part => part.label).join(", ")
  "{word.name()} ({labels})"
}
