// The screen on which a round is written.
import unicode
import extra/term_ui as ui
import extra/tui { Run, Style }
import ./advisor { Advisor }
import ./composer { Composer }
import ./grammar { Pattern }
import ./hints
import ./round { Round, Tunnel }
import ./strip
import ./styles { muted, strong }
import ./vocabulary { Word, max_letters }

// Three marks, a word and its parts of speech. Every built-in word fits in this.
const min_tile_width = 26
const pattern_width = 19

pub fn show(edit composer: Composer, edit advisor: Advisor, takes_keys: Bool) {
  word = composer.selected_word()
  strip.show(composer.round, :slot(composer.slot))
  ui.label("")
  ui.row(gap: 2, () => {
    ui.column(width: :fill, () => preview(composer, word, edit advisor))
    ui.column(width: :fixed(2 * pattern_width), () => pattern_list(composer, word))
  })

  word_list(edit composer, word)
  ui.intercept_keys(
    event => takes_keys and event is :key(key, mods) and handle_key(edit composer, key, mods)
  )
}

fn handle_key(edit composer: Composer, key: tui.Key, mods: tui.Mods) -> Bool {
  match key {
    :char('h') if mods is :ctrl => composer.take_back()  // Some terminals send Backspace this way.
    _ if mods.has_ctrl or mods.has_alt => return false
    :char(letter) if is_part_of_a_letter(letter) => composer.type_letter(letter)
    :enter | :char(' ') => composer.say()
    :backspace | :delete => composer.take_back()
    :tab => composer.step(if mods.has_shift { -1 } else { 1 })
    :char('1') => composer.toggle_all_words()
    :escape if not composer.typed.is_empty() => composer.clear_typing()
    else => return false
  }

  true
}

// A letter of any alphabet, or a mark such as an accent, which a terminal may send after its
// letter.
fn is_part_of_a_letter(typed: Char) -> Bool {
  is_mark = unicode.category(typed) is :nonspacing_mark | :spacing_mark
  (unicode.is_letter(typed) or is_mark) and not unicode.is_default_ignorable(typed)
}

// A title with a rule after it.
fn section(runs: [Run]) {
  ui.canvas(height: :fixed(1), (edit frame) => {
    frame.put(0, 0, "─".repeat(frame.columns), muted)
    frame.put_row(0, 0, runs + [Run { text: " ─", style: muted }])
  })
}

// The three columns that this beat's word is heard in, as they'd be with the selected word.
fn preview(composer: Composer, word: Word?, edit advisor: Advisor) {
  trial = composer.round.with_word(composer.slot, word else composer.round.verse[composer.slot])
  title = if word is some(selected) {
    "If you say {selected.name()}"
  } else {
    "This beat's columns"
  }

  section([Run { text: title, style: strong }])
  for tunnel in reverse Tunnel.all {
    beat = trial.cave.echo_beat(composer.slot, tunnel)
    var runs: List<Run> = [Run { text: "{beat + 1}".pad_start(2) + "  ", style: muted }]
    runs.append(strip.phrase(trial, beat, underlined: tunnel))
    runs.append(strip.result_of(trial, beat))
    ui.styled_text(runs, wraps: false)
  }

  ui.label("")
  outlook = advisor.outlook(trial, composer.slot, composer.vocabulary.words())
  (advice, color): (Text, tui.Color) = match outlook {
    :perfect => ("★ Every column is a phrase.", :green)
    :in_reach => ("★ A perfect round is within reach.", :green)
    :change_this_slot => ("A perfect round needs another word here.", :yellow)
    :change_slot(other) => ("For a perfect round, try beat {other + 1} again.", :red)
    :change_both(other) => ("To be perfect, change this and beat {other + 1}.", :red)
    :change_several => ("For a perfect round, redo several beats.", :red)
  }

  ui.label(advice, style: Style { color })
}

// Lists every pattern, and ticks one for each phrase that the selected word would complete: the
// first that it fits, which is also the one that colors its words.
fn pattern_list(composer: Composer, word: Word?) {
  section([
    Run { text: "Patterns", style: strong },
    Run { text: " read far to near", style: muted },
  ])
  for pair in Pattern.all.chunks(2) {
    ui.row(() => {
      for pattern in pair {
        is_met = word is some(selected)
          and Tunnel.all.any(
            tunnel => hints.outcome(composer.round, composer.slot, selected, tunnel)
              == :phrase(pattern)
          )
        tick = Run { text: if is_met { "✓" } else { " " }, style: styles.good }
        labels = styles.pattern_labels(pattern)
        ui.styled_text([tick] + labels, wraps: false, width: :fixed(pattern_width))
      }
    })
  }
}

fn word_list(edit composer: Composer, selected_word: Word?) {
  choices = composer.choices()
  selected = choices.find_where(word => selected_word == word)
  source = if composer.is_suggesting() {
    "{choices.size} suggested"
  } else {
    "{choices.size} from the whole vocabulary"
  }

  section([
    Run { text: "Say on beat {composer.slot + 1}: {composer.typed}", style: strong },
    Run { text: "▏ {source}", style: muted },
  ])

  if choices.is_empty() { ui.text(why_no_words(composer), style: styles.bad) }
  width = max(choices.map(word => tile_width(word)).max() else 0, min_tile_width)
  ui.with_size((columns, _) => {
    across = ui.GridColumns.of(columns / width) else 1
    position = word_grid(choices.size, selected, across, index => {
      ui.styled_text(tile(composer.round, composer.slot, choices[index]), wraps: false)
    })

    if position != selected and position is some(picked) { composer.pick(picked) }
  })
}

// Like `ui.grid`, but it can begin with no tile selected.
fn word_grid(count: Size, selected: Size?, across: ui.GridColumns, draw: fn(Size)) -> Size? {
  if selected is some(position) {
    return ui.grid("words", count, position, across, gap: 0, draw)
  }

  var picked: Size? = none
  for key in [tui.Key.up, :down, :left, :right, :page_up, :page_down, :home, :end] {
    if count > 0 and ui.is_pressed(key) {
      picked = if key is :end { count - 1 } else { 0 }
    }
  }

  ui.scroll_list("unselected", count.ceil_div(across), takes_focus: false, row => ui.row(() => {
    for index in row * across..(row + 1) * across {
      ui.column(width: :fill, () => if index < count {
        draw(index)
        if ui.is_clicked() { picked = index }
      })
    }
  }))

  picked
}

fn why_no_words(composer: Composer) -> Text {
  if composer.typed.is_empty() {
    "No word suits every column here. Change another beat, or type a word anyway."
  } else {
    "No word in the vocabulary begins with \"{composer.typed}\". Press 4 to teach a new word."
  }
}

// The marks are in the order of the preview's rows.
fn tile(round: Round, slot: Size, word: Word) -> List<Run> {
  marks = Tunnel.all.reversed().map(tunnel => styles.mark(hints.outcome(round, slot, word, tunnel)))
  name = Run {
    text: " {word.name().pad_end(max_letters)}",
    style: Style { dim: round.verse.has(word) },
  }

  marks + [name] + styles.part_labels(word.parts())
}

// With a space after it, which at the end of a row is the scrollbar's.
fn tile_width(word: Word) -> Int {
  Tunnel.all.size + 1 + max_letters + word.parts().sum(part => 1 + part.label.size) + 1
}
