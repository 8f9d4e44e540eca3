// An open round: what's shown around its writing or its replay, and the keys that ask for a write
// or for the menu.
import extra/term_ui as ui
import ./compose_screen
import ./game { Game }
import ./lesson { Lesson }
import ./lesson_screen { Panel }
import ./local_book { SaveStatus }
import ./replay_screen { Replay }
import ./round { Round }
import ./styles { muted, strong }
import ./writes { Write }

pub type Request = nothing | write(Write) | save_and_leave | leave | leave_if_saved

pub fn show(edit game: Game, status: SaveStatus) -> Request {
  game.key_dropper.count_down()
  ui.intercept_keys(event => {
    if not game.key_dropper.is_on() { game.report = none }
    game.key_dropper.drops(event)
  })

  heading(game.composer.round)
  notice(game, status)
  if edit game.replay is some(replay) {
    replay_screen.show(game.composer.round, edit replay)
    if ui.is_pressed(:escape) { game.replay = none }
  } else {
    compose_screen.show(
      edit game.composer,
      edit game.advisor,
      takes_keys: not game.is_asking_to_save and game.panel is none,
    )
    ui.label(
      "Enter say  Bksp undo  Tab beat  1 all  2 play  3 save  4 teach  ? help  Esc menu",
      style: muted,
    )
    if game.is_asking_to_save { return ask_to_save(edit game) }
    if edit game.panel is some(panel) {
      match lesson_screen.show(edit panel) {
        :nothing => {}
        :cancel => game.panel = none
        :teach(parts) => return :write(:teach(panel.lesson.name, parts))
      }

      return :nothing
    }

    if ui.is_pressed(:char('2')) { game.replay = Replay.new() }
    if ui.is_pressed(:char('4')) { open_panel(edit game) }
    if ui.is_pressed(:char('5')) { return forget_or_refuse(edit game) }
    if ui.is_pressed(:escape) { return :leave_if_saved }
  }

  // A round that seems saved is saved again, since the file may have changed since it was read.
  if not game.composer.round.is_blank() and ui.is_pressed(:char('3')) { return :write(:save) }
  :nothing
}

fn open_panel(edit game: Game) {
  typed = game.composer.typed
  begun = Lesson.new(typed, game.composer.vocabulary) catch refusal {
    game.warn(lesson_screen.explain(refusal, typed))
    return
  }

  game.panel = Panel { lesson: begun }
}

fn forget_or_refuse(edit game: Game) -> Request {
  typed = game.composer.typed
  reason: Text = match game.composer.vocabulary.find(typed) {
    some(:built_in(_)) => "The tunnels can't forget \"{typed}\": it's built in."
    some(taught) => return :write(:forget(taught))
    none if typed.is_empty() => "Type a taught word first, and then press 5 to forget it."
    none => "That isn't a taught word. Type one in full, and then press 5 to forget it."
  }

  game.warn(reason)
  :nothing
}

fn notice(game: Game, status: SaveStatus) {
  if game.report is some(report) { return ui.text(report.text, style: report.style) }
  open = game.composer.round
  message = if status is :saved {
    "This round is saved in your songbook."
  } else if not open.is_finished() {
    ""
  } else if game.replay is none {
    "The round is finished. Press 2 to play it, or 3 to save it."
  } else {
    "Press 3 to save this round."
  }

  ui.label(message, style: styles.good)
}

// The answers aren't letters, which a player who is still typing a word might press by accident.
fn ask_to_save(edit game: Game) -> Request {
  var request = Request.nothing
  ui.dialog("leave", "This round isn't saved", () => {
    ui.text("3    save it and leave\n0    leave without saving\nEsc  stay")
    if ui.is_pressed(:char('3')) { request = :save_and_leave }
    if ui.is_pressed(:char('0')) { request = :leave }
    if ui.is_pressed(:escape) or request is not :nothing { game.is_asking_to_save = false }
  })

  request
}

fn heading(shown: Round) {
  slots = shown.cave.slots
  ui.row(() => {
    ui.label(shown.cave.title, style: strong)
    ui.label(" · a round of {slots} words", style: muted)
    ui.spacer()
    ui.label("{shown.phrase_count()} of {slots} phrases   ")
    ui.label("score {shown.score()} of {shown.cave.top_score()}", style: strong)
  })
}
