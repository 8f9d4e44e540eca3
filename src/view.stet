// Which screen is showing, and the keys that lead from one to another.
import extra/term_ui as ui
import ./compose_screen
import ./composer { Composer }
import ./replay_screen { Replay }
import ./round { Round }
import ./styles { muted, strong }

pub type App { composer: Composer, replay: Replay? = none }

pub fn App.new(seed: Int) -> App { App { composer: Composer.new(Round.new(:well), seed) } }

pub fn show(edit app: App) {
  heading(app.composer.round)
  if edit app.replay is some(replay) {
    ui.label("")
    replay_screen.show(app.composer.round, edit replay)
    if ui.is_pressed(:escape) { app.replay = none }
    return
  }

  is_finished = app.composer.round.is_finished()
  ui.label(
    if is_finished { "The round is finished. Press 2 to hear it." } else { "" },
    style: styles.good,
  )
  compose_screen.show(edit app.composer)
  ui.label("Enter say  Bksp undo  Tab beat  1 all words  2 replay  Esc quit", style: muted)
  if ui.is_pressed(:char('2')) { app.replay = Replay.new() }
  if ui.is_pressed(:escape) { ui.quit() }
}

fn heading(shown: Round) {
  slots = shown.cave.slots
  ui.row(() => {
    ui.label(shown.cave.title, style: strong)
    ui.label(" · a round of {slots} words", style: muted)
    ui.spacer()
    ui.label("{shown.phrase_count()} of {slots} phrases   ")
    ui.label("score {shown.score()} of {slots * round.full_points}", style: strong)
  })
}
