// The verse and its three staggered copies, with a column for each beat.
import extra/term_ui as ui
import extra/tui { Frame, Run, Style }
import ./poem
import ./round { Round, Tunnel }
import ./styles { muted }

const label_width = 15
const cell_width = 8

// The rows, from the top: beat numbers, the singer, each tunnel, and the columns' marks.
const singer_row = 1
const first_tunnel_row = 2
const mark_row = 5

// What to highlight: a slot and its echoes while the round is written, or a beat while it's sung.
pub type Focus = slot(Size) | beat(Int)

// Scrolls only as far as it takes to show the focus.
pub fn show(round: Round, focus: Focus) {
  ui.canvas(height: :fixed(mark_row + 1), (edit frame) => {
    room = (frame.columns - label_width) / cell_width
    (first, end) = match focus {
      :slot(slot) =>
        (max(0, min(slot, slot + round.cave.far + 1 - room)), round.cave.far + round.cave.slots)
      :beat(now) => (max(0, now + 1 - room), now + 1)
    }

    draw_labels(edit frame, round)
    for beat in first..min(first + room, end) {
      draw_beat(edit frame, label_width + (beat - first) * cell_width, round, beat, focus)
    }
  })
}

fn Focus.covers(self, round: Round, said_on: Int, heard_on: Int) -> Bool {
  match self {
    :slot(slot) => said_on % round.cave.slots == slot
    :beat(now) => heard_on == now
  }
}

fn draw_labels(edit frame: Frame, round: Round) {
  frame.put(0, 0, "beat", muted)
  frame.put(0, singer_row, "you say", styles.strong)
  for index, tunnel in Tunnel.all {
    label = "∩ {tunnel.name.pad_end(6)} +{round.cave.delay(tunnel)}"
    frame.put(0, first_tunnel_row + index, label, Style {})
  }

  for row in 0..=mark_row { frame.put(label_width - 2, row, "│", muted) }
}

fn draw_beat(edit frame: Frame, x: Int, round: Round, beat: Int, focus: Focus) {
  is_repeat = beat >= round.cave.slots
  frame.put(x, 0, if beat == round.cave.slots { "{beat + 1} loop" } else { "{beat + 1}" }, muted)
  frame.put(x, singer_row, poem.word_or_gap(round.spoken(beat)), Style {
    bold: not is_repeat,
    dim: is_repeat,
    reverse: focus.covers(round, beat, beat),
  })

  column = round.column(beat)
  is_counted = beat >= round.cave.far
  for index, tunnel in Tunnel.all {
    said_on = beat - round.cave.delay(tunnel)
    if said_on < 0 { continue }
    echo = round.echo(tunnel, beat)
    frame.put(x, first_tunnel_row + index, poem.word_or_gap(echo), Style {
      ..styles.echo_style(column, tunnel),
      dim: not is_counted or echo is none,
      reverse: focus.covers(round, said_on, beat),
    })
  }

  if is_counted { frame.put_row(x, mark_row, result_of(round, beat)) }
}

// A column's mark, and its points if it has any.
pub fn result_of(round: Round, beat: Int) -> List<Run> {
  var runs: List<Run> = [styles.mark(round.column(beat).verdict())]
  points = round.points(beat)
  if points > 0 { runs.push(Run { text: " +{points}", style: styles.good }) }
  runs
}

// A column written across, with a space after each word.
pub fn phrase(round: Round, beat: Int, underlined: Tunnel? = none) -> List<Run> {
  var runs = List<Run>()
  for tunnel in Tunnel.all {
    style = Style {
      ..styles.echo_style(round.column(beat), tunnel),
      underline: underlined == tunnel,
    }

    runs.push(Run { text: poem.word_or_gap(round.echo(tunnel, beat)), style })
    runs.push(Run { text: " " })
  }

  runs
}
