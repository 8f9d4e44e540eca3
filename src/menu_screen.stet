// The first screen, where the player picks a round to work on.
import extra/term_ui as ui
import ./round { Cave, Round }
import ./styles { muted, strong }

const introduction = """
  Say one word on each beat. Three tunnels give your words back, each after its own delay, and the
  echoes that arrive together should make a phrase, such as "old bells ring". The verse goes round,
  so its end has to suit its beginning.
  """

// Returns the round that the player has just picked, if any.
pub fn show(edit selected: Size) -> Round? {
  ui.column(height: :fill, padding: (2, 0), () => {
    ui.label("")
    ui.label("∩ ∩ ∩   A Round for Three Tunnels", style: strong)
    ui.label("")
    ui.text(introduction.replace("\n", " "))
    ui.label("")
    selected = ui.list("rounds", Cave.all.size, selected, index => cave_line(Cave.all[index]))
  })

  ui.label("↑↓ choose  Enter begin  ? help  Esc quit", style: muted)
  if ui.is_pressed(:escape) or ui.is_pressed(:char('q')) { ui.quit() }
  if ui.is_pressed(:enter) { Round.new(Cave.all[selected]) } else { none }
}

fn cave_line(cave: Cave) {
  words = "{cave.slots} words".pad_start(8)
  ui.label(
    " {cave.title.pad_end(14)} {words}, echoed after {cave.near}, {cave.middle} and {cave.far} beats"
  )
}
