// What the screen shows, and what each key does.
import extra/term_ui as ui
import ./compose_screen
import ./composer { Composer }
import ./styles

pub fn show(edit composer: Composer) {
  compose_screen.show(edit composer)
  ui.label("Enter say  Bksp undo  Tab beat  1 all words  Esc quit", style: styles.muted)
  if ui.is_pressed(:escape) { ui.quit() }
}
