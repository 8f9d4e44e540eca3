// What the screen shows, and what each key does.
import extra/term_ui as ui
import ./vocabulary { Word }

pub fn show(edit selected: Size) {
  selected = ui.list("words", Word.all.size, selected, index => {
    word = Word.all[index]
    ui.label("{word.name.pad_end(8)}{word.parts.map(part => part.label).join(" ")}")
  })

  if ui.is_pressed(:escape, help: "quit") { ui.quit() }
  ui.key_help()
}
