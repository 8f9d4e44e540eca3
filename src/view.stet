// Which screen is showing, and the keys that lead from one to another.
import io
import extra/term_ui as ui
import extra/tui { Run }
import ./advisor { Advisor }
import ./compose_screen
import ./composer { Composer }
import ./help_screen
import ./lesson { Lesson }
import ./lesson_screen { Panel }
import ./local_book { LocalBook, SaveStatus }
import ./menu_screen
import ./replay_screen { Replay }
import ./round { Round }
import ./songbook { Songbook }
import ./songbook_file
import ./styles { muted, strong }
import ./type_ahead { KeyDropper }
import ./vocabulary { Spelling, Uses, Vocabulary, Word, taught_word }

// A round that's open.
type Game {
  composer: Composer,
  advisor: Advisor = Advisor.new(),
  replay: Replay? = none,
  is_asking_to_save: Bool = false,
  panel: Panel? = none,
  // What came of the last key, such as why a save failed. It's shown until the next one.
  report: Run? = none,
  key_dropper: KeyDropper = KeyDropper.new(),
}

pub type App {
  local: LocalBook,
  seed: Int,
  menu_selection: Size = 0,
  game: Game? = none,
  shows_help: Bool = false,
}

pub fn App.new(path: Path, take book: Songbook, seed: Int) -> App {
  App { local: LocalBook.new(path, book), seed }
}

fn App.open(edit self, take picked: Round) {
  @seed += 1
  @game = Game { composer: Composer.new(picked, @local.book.vocabulary, @seed) }
  @local.clear_doubts()
}

// Goes back to the menu, or asks first.
fn App.leave_if_saved(edit self) {
  edit game = @game else panic("only an open round is left")
  match @local.look_before_leaving(game.composer.round) {
    :blank => @game = none
    :saved => {
      @local.add_to_menu(game.composer.round)
      @game = none
    }
    :unsaved => game.is_asking_to_save = true
  }
}

// Reads the file, and returns the open round if ending the program now would lose it.
pub fn App.look_for_unsaved_round(edit self) -> Round? {
  open = try @game?.composer.round
  if @local.look_before_leaving(open) is :unsaved { open } else { none }
}

// Returns whether the round was saved.
fn App.save(edit self) -> Bool {
  edit game = @game else panic("only an open round is saved")
  written = songbook_file.save(@local.path, @local.book.vocabulary, game.composer.round) catch e {
    game.report = Run { text: "Not saved: {e}", style: styles.bad }
    @local.note_failed_save()
    if e is io.Error { reason: :busy, .. } { game.key_dropper.start() }
    return false
  }

  @local.adopt(:written(written))
  game.composer.learn(@local.book.vocabulary)
  @local.clear_doubts()
  true
}

// Teaches the panel's word, and closes the panel unless that fails.
fn App.teach(edit self, parts: Uses) {
  edit game = @game else panic("a word is only taught in an open round")
  edit panel = game.panel else panic("a word is only taught from the panel")
  name = panel.lesson.name
  written = songbook_file.teach(@local.path, @local.book.vocabulary, name, parts) catch e {
    panel.complaint = "Not taught: {e}"
    if e is io.Error { reason: :busy, .. } { game.key_dropper.start() }
    return
  }

  @local.adopt(:written(written))
  word = @local.book.vocabulary.find(name) else panic("a teaching leaves its word in the songbook")
  game.report = if word == taught_word(name, parts) {
    Run { text: "The tunnels have learned {with_uses(word)}.", style: styles.good }
  } else {
    Run {
      text: "Someone has already taught {with_uses(word)}, and that stands.",
      style: styles.bad,
    }
  }

  game.panel = none
  game.composer.learn(@local.book.vocabulary)
  game.composer.reset_selection()  // The word is typed in full, so it comes first.
}

// Forgets a taught word, or takes the songbook's uses for it if those are different.
fn App.forget(edit self, name: Spelling) {
  edit game = @game else panic("a word is only forgotten in an open round")
  mine = @local.book.vocabulary.find(name) else panic("only a word that's known is forgotten")
  outcome = songbook_file.forget(
    @local.path, @local.book.vocabulary, name, game.composer.round,
  ) catch e {
    game.report = Run { text: "Not forgotten: {e}", style: styles.bad }
    if e is io.Error { reason: :busy, .. } { game.key_dropper.start() }
    return
  }

  @local.adopt(outcome)
  game.part_with(mine, @local.book.vocabulary)
}

// Goes on with a vocabulary that lacks this word, or gives it other uses, and says which.
fn Game.part_with(edit self, mine: Word, known: Vocabulary) {
  if known.find(mine.name()) is some(theirs) {
    @composer.adopt_uses(theirs)
    @report = Run {
      text: "The songbook has {with_uses(theirs)}, and that stands.",
      style: styles.bad,
    }
  } else {
    @report = Run { text: "The tunnels have forgotten {with_uses(mine)}.", style: styles.good }
  }

  @composer.learn(known)
  @composer.reset_selection()
}

// As in "bloom (noun, verb)".
fn with_uses(word: Word) -> Text {
  labels = word.parts().map(part => part.label).join(", ")
  "{word.name()} ({labels})"
}

// This runs again after every key or timer, so change the state only inside a handler.
pub fn show(edit app: App) {
  if app.shows_help {
    help_screen.show()
    if ui.is_pressed(:escape) or ui.is_pressed(:char('?')) { app.shows_help = false }
    return
  }

  if edit app.game is some(game) {
    status = app.local.status(game.composer.round)
    match show_game(edit game, status) {
      :nothing => {}
      :save => _ = app.save()
      :save_and_leave => if app.save() { app.game = none }
      :leave => app.game = none
      :leave_if_saved => app.leave_if_saved()
      :teach(parts) => app.teach(parts)
      :forget(name) => app.forget(name)
    }
  } else if menu_screen.show(app.local.book.rounds, edit app.menu_selection) is some(picked) {
    app.open(picked)
  }

  if ui.is_pressed(:char('?')) { app.shows_help = true }
}

type Request =
  | nothing
  | save
  | save_and_leave
  | leave
  | leave_if_saved
  | teach(Uses)
  | forget(Spelling)

fn show_game(edit game: Game, status: SaveStatus) -> Request {
  game.key_dropper.count_down()
  ui.intercept_keys(event => {
    if not game.key_dropper.is_on() { game.report = none }
    game.key_dropper.drops(event)
  })

  heading(game.composer.round)
  notice(game, status)
  if edit game.replay is some(replay) {
    replay_screen.show(game.composer.round, edit replay)
    if ui.is_pressed(:escape) { game.replay = none }
  } else {
    compose_screen.show(
      edit game.composer,
      edit game.advisor,
      takes_keys: not game.is_asking_to_save and game.panel is none,
    )
    ui.label(
      "Enter say  Bksp undo  Tab beat  1 all  2 play  3 save  4 teach  ? help  Esc menu",
      style: muted,
    )
    if game.is_asking_to_save { return ask_to_save(edit game) }
    if edit game.panel is some(panel) {
      match lesson_screen.show(edit panel) {
        :nothing => {}
        :cancel => game.panel = none
        :teach(parts) => return :teach(parts)
      }

      return :nothing
    }

    if ui.is_pressed(:char('2')) { game.replay = Replay.new() }
    if ui.is_pressed(:char('4')) { open_panel(edit game) }
    if ui.is_pressed(:char('5')) { return ask_to_forget(edit game) }
    if ui.is_pressed(:escape) { return :leave_if_saved }
  }

  // A round that seems saved is saved again, since the file may have changed since it was read.
  if not game.composer.round.is_blank() and ui.is_pressed(:char('3')) { :save } else { :nothing }
}

fn open_panel(edit game: Game) {
  typed = game.composer.typed
  begun = Lesson.new(typed, game.composer.vocabulary) catch refusal {
    game.report = Run { text: lesson_screen.explain(refusal, typed), style: styles.bad }
    return
  }

  game.panel = Panel { lesson: begun }
}

fn ask_to_forget(edit game: Game) -> Request {
  typed = game.composer.typed
  reason: Text = match game.composer.vocabulary.find(typed) {
    some(:taught(_)) => return :forget(typed)
    some(:built_in(_)) => "The tunnels can't forget \"{typed}\": it's built in."
    none if typed.is_empty() => "Type a taught word first, and then press 5 to forget it."
    none => "That isn't a taught word. Type one in full, and then press 5 to forget it."
  }

  game.report = Run { text: reason, style: styles.bad }
  :nothing
}

fn notice(game: Game, status: SaveStatus) {
  if game.report is some(report) { return ui.text(report.text, style: report.style) }
  open = game.composer.round
  message = if status is :saved {
    "This round is saved in your songbook."
  } else if not open.is_finished() {
    ""
  } else if game.replay is none {
    "The round is finished. Press 2 to play it, or 3 to save it."
  } else {
    "Press 3 to save this round."
  }

  ui.label(message, style: styles.good)
}

// The answers aren't letters, which a player who is still typing a word might press by accident.
fn ask_to_save(edit game: Game) -> Request {
  var request = Request.nothing
  ui.dialog("leave", "This round isn't saved", () => {
    ui.text("3    save it and leave\n0    leave without saving\nEsc  stay")
    if ui.is_pressed(:char('3')) { request = :save_and_leave }
    if ui.is_pressed(:char('0')) { request = :leave }
    if ui.is_pressed(:escape) or request is not :nothing { game.is_asking_to_save = false }
  })

  request
}

fn heading(shown: Round) {
  slots = shown.cave.slots
  ui.row(() => {
    ui.label(shown.cave.title, style: strong)
    ui.label(" · a round of {slots} words", style: muted)
    ui.spacer()
    ui.label("{shown.phrase_count()} of {slots} phrases   ")
    ui.label("score {shown.score()} of {shown.cave.top_score()}", style: strong)
  })
}
