// The rules, with an example of each pattern.
import extra/term_ui as ui
import extra/tui { Run }
import ./grammar { Pattern }
import ./styles { muted, strong }

const writing = """
  Type a word, or pick one with the arrows. Each tunnel repeats it after its delay, so it's heard in
  three columns: first in one, second in another and last in a third. That's why a word with several
  uses is precious. Tab and Shift-Tab move to any beat, to say something else there.
  """

const scoring = """
  It scores 1, and 1 more for each of its words that you've used only once. Columns count from when
  the far tunnel first answers, for one whole turn. A round is perfect if they're all phrases.
  """

pub fn show() {
  ui.column(height: :fill, padding: (2, 0), () => {
    ui.label("How to play", style: strong)
    ui.text(writing.replace("\n", " "))
    ui.text("To teach the tunnels a word of your own, type it and press 4.")
    ui.text("To forget a word that you've taught, type it and press 5.")
    ui.label("")
    ui.label("Read from the far tunnel to the near one, a column scores if it fits one of:")
    for pair in Pattern.all.chunks(2) {
      ui.row(() => {
        for pattern in pair { pattern_line(pattern) }
      })
    }

    ui.label("")
    ui.text(scoring.replace("\n", " "))
    ui.label("")
    for (verdict, meaning) in legend {
      ui.styled_text([styles.mark(verdict), Run { text: " {meaning}" }])
    }
  })

  ui.label("Esc back", style: muted)
}

const legend: List<(grammar.Verdict, Text)> = [
  (:phrase(:old_bells_ring), "a phrase"),
  (:open, "unfinished, and could still be a phrase"),
  (:doomed, "unfinished, but no word would make it a phrase"),
  (:babble, "not a phrase"),
]

fn pattern_line(pattern: Pattern) {
  ui.styled_text(styles.pattern_labels(pattern), wraps: false, width: :fixed(18))
  ui.label(pattern.example, style: muted, width: :fixed(20))
}
