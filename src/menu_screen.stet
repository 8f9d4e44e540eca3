// The first screen, where the player picks a round to work on.
import extra/term_ui as ui
import ./poem
import ./round { Cave, Round }
import ./styles { muted, strong }

const introduction = """
  Say one word on each beat. Three tunnels give your words back, each after its own delay, and the
  echoes that arrive together should make a phrase, such as "old bells ring". The verse goes round,
  so its end has to suit its beginning.
  """

// Lists the caves, and then the saved rounds with the newest first. Returns the round that the
// player has just picked, if any.
pub fn show(saved: [Round], edit selected: Size) -> Round? {
  rounds = Cave.all.map(cave => Round.new(cave)) + saved.reversed()
  ui.column(height: :fill, padding: (2, 0), () => {
    ui.label("")
    ui.label("∩ ∩ ∩   A Round for Three Tunnels", style: strong)
    ui.label("")
    ui.text(introduction.replace("\n", " "))
    ui.label("")
    selected = ui.list("rounds", rounds.size, selected, index => {
      if index < Cave.all.size { cave_line(rounds[index].cave) } else { saved_line(rounds[index]) }
    })
  })

  ui.label("↑↓ choose  Enter open  ? help  Esc quit", style: muted)
  if ui.is_pressed(:escape) or ui.is_pressed(:char('q')) { ui.quit() }
  if ui.is_pressed(:enter) { rounds[selected] } else { none }
}

fn cave_line(cave: Cave) {
  words = "{cave.slots} words".pad_start(8)
  ui.label(
    " ∩ {cave.title.pad_end(14)} {words}, echoed after {cave.near}, {cave.middle} and {cave.far} beats"
  )
}

fn saved_line(saved: Round) {
  score = "{saved.score()} of {saved.cave.top_score()}".pad_start(8)
  ui.label(" ♪ {saved.cave.title.pad_end(14)} {score}  {poem.verse(saved)}")
}
