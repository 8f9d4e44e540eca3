// Which screen is showing, and the keys that lead from one to another.
import extra/term_ui as ui
import ./composer { Composer }
import ./game { Game }
import ./game_screen
import ./help_screen
import ./local_book { LocalBook }
import ./menu_screen
import ./round { Round }
import ./songbook { Songbook }
import ./writes

pub type App {
  local: LocalBook,
  seed: Int,
  menu_selection: Size = 0,
  game: Game? = none,
  shows_help: Bool = false,
}

pub fn App.new(path: Path, take book: Songbook, seed: Int) -> App {
  App { local: LocalBook.new(path, book), seed }
}

fn App.open(edit self, take picked: Round) {
  @seed += 1
  @game = Game { composer: Composer.new(picked, @local.book.vocabulary, @seed) }
  @local.clear_doubts()
}

// Goes back to the menu, or asks first.
fn App.leave_if_saved(edit self) {
  edit game = @game else panic("only an open round is left")
  match @local.look_before_leaving(game.composer.round) {
    :blank => @game = none
    :saved => {
      @local.add_to_menu(game.composer.round)
      @game = none
    }
    :unsaved => game.is_asking_to_save = true
  }
}

// Reads the file, and returns the open round if ending the program now would lose it.
pub fn App.look_for_unsaved_round(edit self) -> Round? {
  claim never uses files except [files.read]

  open = try @game?.composer.round
  if @local.look_before_leaving(open) is :unsaved { open } else { none }
}

// This runs again after every key or timer, so change the state only inside a handler.
pub fn show(edit app: App) {
  if app.shows_help {
    help_screen.show()
    if ui.is_pressed(:escape) or ui.is_pressed(:char('?')) { app.shows_help = false }
    return
  }

  if edit app.game is some(game) {
    status = app.local.status(game.composer.round)
    match game_screen.show(edit game, status) {
      :nothing => {}
      :write(write) => _ = writes.make(write, edit game, edit app.local)
      :save_and_leave => if writes.make(:save, edit game, edit app.local) { app.game = none }
      :leave => app.game = none
      :leave_if_saved => app.leave_if_saved()
    }
  } else if menu_screen.show(app.local.book.rounds, edit app.menu_selection) is some(picked) {
    app.open(picked)
  }

  if ui.is_pressed(:char('?')) { app.shows_help = true }
}
