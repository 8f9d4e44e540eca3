// The screen on which a round is written.
import extra/term_ui as ui
import extra/tui { Run, Style }
import ./composer { Composer }
import ./hints
import ./round { Round, Tunnel }
import ./strip
import ./styles { muted, strong }
import ./vocabulary { Word }

// Three marks, a word and its parts of speech.
const tile_width = 26

pub fn show(edit composer: Composer) {
  heading(composer.round)
  ui.label("")
  strip.show(composer.round, composer.slot)
  word_list(edit composer)
  ui.intercept_keys(event => event is :key(key, mods) and handle_key(edit composer, key, mods))
}

fn handle_key(edit composer: Composer, key: tui.Key, mods: tui.Mods) -> Bool {
  if mods.has_ctrl or mods.has_alt { return false }
  match key {
    :char(letter) if letter is 'a'..='z' | 'A'..='Z' => composer.type_letter(letter)
    :enter | :char(' ') => composer.say()
    :backspace | :delete => composer.take_back()
    :tab => composer.step(if mods.has_shift { -1 } else { 1 })
    :char('1') => composer.toggle_all_words()
    :escape if not composer.typed.is_empty() => composer.clear_typing()
    else => return false
  }

  true
}

pub fn heading(shown: Round) {
  slots = shown.cave.slots
  ui.row(() => {
    ui.label(shown.cave.title, style: strong)
    ui.label(" · a round of {slots} words", style: muted)
    ui.spacer()
    ui.label("{shown.phrase_count()} of {slots} phrases   ")
    ui.label("score {shown.score()} of {slots * round.full_points}", style: strong)
  })
}

// A title with a rule after it.
fn section(runs: [Run]) {
  ui.canvas(height: :fixed(1), (edit frame) => {
    frame.put(0, 0, "─".repeat(frame.columns), muted)
    frame.put_row(0, 0, runs + [Run { text: " " }])
  })
}

fn word_list(edit composer: Composer) {
  choices = composer.choices()
  source = if composer.is_suggesting() {
    "{choices.size} suggested"
  } else {
    "{choices.size} from the whole vocabulary"
  }

  section([
    Run { text: "Say on beat {composer.slot + 1}: {composer.typed}", style: strong },
    Run { text: "▏ {source}", style: muted },
  ])

  if choices.is_empty() { ui.text(why_no_words(composer), style: styles.bad) }
  ui.with_size((columns, _) => {
    across = ui.GridColumns.of(columns / tile_width) else 1
    composer.selected = ui.grid("words", choices.size, composer.selected, across, gap: 0, index => {
      ui.styled_text(tile(composer.round, composer.slot, choices[index]), wraps: false)
    })
  })
}

fn why_no_words(composer: Composer) -> Text {
  if composer.typed.is_empty() {
    "No word suits every column here. Change another beat, or type a word anyway."
  } else {
    "No word in the vocabulary begins with \"{composer.typed}\"."
  }
}

fn tile(round: Round, slot: Size, word: Word) -> List<Run> {
  marks = Tunnel.all.map(tunnel => styles.mark(hints.outcome(round, slot, word, tunnel)))
  name = Run { text: " {word.name.pad_end(7)}", style: Style { dim: round.verse.has(word) } }
  marks + [name] + styles.part_labels(word.parts)
}
