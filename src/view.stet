// Which screen is showing, and the keys that lead from one to another.
import extra/term_ui as ui
import ./compose_screen
import ./composer { Composer }
import ./help_screen
import ./menu_screen
import ./replay_screen { Replay }
import ./round { Round }
import ./styles { muted, strong }

// A round that's open.
type Game { composer: Composer, replay: Replay? = none }

pub type App { seed: Int, menu_selection: Size = 0, game: Game? = none, shows_help: Bool = false }

pub fn App.new(seed: Int) -> App { App { seed } }

// This runs again after every key or timer, so change the state only inside a handler.
pub fn show(edit app: App) {
  if app.shows_help {
    help_screen.show()
    if ui.is_pressed(:escape) or ui.is_pressed(:char('?')) { app.shows_help = false }
    return
  }

  if edit app.game is some(game) {
    if show_game(edit game) is :left { app.game = none }
  } else if menu_screen.show(edit app.menu_selection) is some(picked) {
    app.seed += 1
    app.game = Game { composer: Composer.new(picked, app.seed) }
  }

  if ui.is_pressed(:char('?')) { app.shows_help = true }
}

type Outcome = stayed | left

fn show_game(edit game: Game) -> Outcome {
  heading(game.composer.round)
  if edit game.replay is some(replay) {
    ui.label("")
    replay_screen.show(game.composer.round, edit replay)
    if ui.is_pressed(:escape) { game.replay = none }
    return :stayed
  }

  is_finished = game.composer.round.is_finished()
  ui.label(
    if is_finished { "The round is finished. Press 2 to hear it." } else { "" },
    style: styles.good,
  )
  compose_screen.show(edit game.composer)
  ui.label("Enter say  Bksp unsay  Tab beat  1 all words  2 replay  ? help  Esc menu", style: muted)
  if ui.is_pressed(:char('2')) { game.replay = Replay.new() }
  if ui.is_pressed(:escape) { :left } else { :stayed }
}

fn heading(shown: Round) {
  slots = shown.cave.slots
  ui.row(() => {
    ui.label(shown.cave.title, style: strong)
    ui.label(" · a round of {slots} words", style: muted)
    ui.spacer()
    ui.label("{shown.phrase_count()} of {slots} phrases   ")
    ui.label("score {shown.score()} of {slots * round.full_points}", style: strong)
  })
}
