// Which screen is showing, and the keys that lead from one to another.
import io
import extra/term_ui as ui
import ./composer { Composer }
import ./game { Game }
import ./game_screen
import ./help_screen
import ./local_book { LocalBook }
import ./menu_screen
import ./round { Round }
import ./songbook { Songbook }
import ./songbook_file
import ./vocabulary { Spelling, Uses, Vocabulary, Word, taught_word }

pub type App {
  local: LocalBook,
  seed: Int,
  menu_selection: Size = 0,
  game: Game? = none,
  shows_help: Bool = false,
}

pub fn App.new(path: Path, take book: Songbook, seed: Int) -> App {
  App { local: LocalBook.new(path, book), seed }
}

fn App.open(edit self, take picked: Round) {
  @seed += 1
  @game = Game { composer: Composer.new(picked, @local.book.vocabulary, @seed) }
  @local.clear_doubts()
}

// Goes back to the menu, or asks first.
fn App.leave_if_saved(edit self) {
  edit game = @game else panic("only an open round is left")
  match @local.look_before_leaving(game.composer.round) {
    :blank => @game = none
    :saved => {
      @local.add_to_menu(game.composer.round)
      @game = none
    }
    :unsaved => game.is_asking_to_save = true
  }
}

// Reads the file, and returns the open round if ending the program now would lose it.
pub fn App.look_for_unsaved_round(edit self) -> Round? {
  open = try @game?.composer.round
  if @local.look_before_leaving(open) is :unsaved { open } else { none }
}

// Returns whether the round was saved.
fn App.save(edit self) -> Bool {
  edit game = @game else panic("only an open round is saved")
  written = songbook_file.save(@local.path, @local.book.vocabulary, game.composer.round) catch e {
    game.warn("Not saved: {e}")
    @local.note_failed_save()
    if e is io.Error { reason: :busy, .. } { game.key_dropper.start() }
    return false
  }

  @local.adopt(:written(written))
  game.composer.learn(@local.book.vocabulary)
  @local.clear_doubts()
  true
}

// Teaches the panel's word, and closes the panel unless that fails.
fn App.teach(edit self, parts: Uses) {
  edit game = @game else panic("a word is only taught in an open round")
  edit panel = game.panel else panic("a word is only taught from the panel")
  name = panel.lesson.name
  written = songbook_file.teach(@local.path, @local.book.vocabulary, name, parts) catch e {
    panel.complaint = "Not taught: {e}"
    if e is io.Error { reason: :busy, .. } { game.key_dropper.start() }
    return
  }

  @local.adopt(:written(written))
  word = @local.book.vocabulary.find(name) else panic("a teaching leaves its word in the songbook")
  if word == taught_word(name, parts) {
    game.confirm("The tunnels have learned {with_uses(word)}.")
  } else {
    game.warn("Someone has already taught {with_uses(word)}, and that stands.")
  }

  game.panel = none
  game.composer.learn(@local.book.vocabulary)
  game.composer.reset_selection()  // The word is typed in full, so it comes first.
}

// Forgets a taught word, or takes the songbook's uses for it if those are different.
fn App.forget(edit self, name: Spelling) {
  edit game = @game else panic("a word is only forgotten in an open round")
  mine = @local.book.vocabulary.find(name) else panic("only a word that's known is forgotten")
  outcome = songbook_file.forget(
    @local.path, @local.book.vocabulary, name, game.composer.round,
  ) catch e {
    game.warn("Not forgotten: {e}")
    if e is io.Error { reason: :busy, .. } { game.key_dropper.start() }
    return
  }

  @local.adopt(outcome)
  part_with(edit game, mine, @local.book.vocabulary)
}

// Goes on with a vocabulary that lacks this word, or gives it other uses, and says which.
fn part_with(edit game: Game, mine: Word, known: Vocabulary) {
  if known.find(mine.name()) is some(theirs) {
    game.composer.adopt_uses(theirs)
    game.warn("The songbook has {with_uses(theirs)}, and that stands.")
  } else {
    game.confirm("The tunnels have forgotten {with_uses(mine)}.")
  }

  game.composer.learn(known)
  game.composer.reset_selection()
}

// As in "bloom (noun, verb)".
fn with_uses(word: Word) -> Text {
  labels = word.parts().map(part => part.label).join(", ")
  "{word.name()} ({labels})"
}

// This runs again after every key or timer, so change the state only inside a handler.
pub fn show(edit app: App) {
  if app.shows_help {
    help_screen.show()
    if ui.is_pressed(:escape) or ui.is_pressed(:char('?')) { app.shows_help = false }
    return
  }

  if edit app.game is some(game) {
    status = app.local.status(game.composer.round)
    match game_screen.show(edit game, status) {
      :nothing => {}
      :save => _ = app.save()
      :save_and_leave => if app.save() { app.game = none }
      :leave => app.game = none
      :leave_if_saved => app.leave_if_saved()
      :teach(parts) => app.teach(parts)
      :forget(name) => app.forget(name)
    }
  } else if menu_screen.show(app.local.book.rounds, edit app.menu_selection) is some(picked) {
    app.open(picked)
  }

  if ui.is_pressed(:char('?')) { app.shows_help = true }
}
