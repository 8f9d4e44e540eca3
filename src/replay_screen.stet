// Sings a round by itself, over and over, while its echoes come out of the tunnels.
import extra/term_ui as ui
import extra/tui { Frame, Run, Style }
import ./round { Round, Tunnel }
import ./strip
import ./styles { muted }

// Beats a minute, from the slowest to the fastest.
const tempos = [30, 45, 60, 90, 120, 180]

type Tempo = Size where it < tempos.size

pub type Replay { beat: Int = 0, tempo: Tempo = 2, is_paused: Bool = false }

pub fn Replay.new() -> Replay { Replay {} }

const arch = [
  "   ▄▄██████████▄▄   ",
  " ▄██▀▀        ▀▀██▄ ",
  "▐█▀              ▀█▌",
  "██                ██",
  "██                ██",
]

const arch_width = 20
const mouth_row = 3

// Three of the longest words, a pointer and the points.
const line_width = 32

pub fn show(round: Round, edit replay: Replay) {
  strip.show(round, :beat(replay.beat))
  ui.label("")
  ui.canvas(
    height: :fixed(arch.size + 2),
    (edit frame) => draw_tunnels(edit frame, round, replay.beat),
  )
  ui.canvas((edit frame) => draw_poem(edit frame, round, replay.beat))

  tempo = tempos[replay.tempo]
  pause_help = if replay.is_paused { "go on" } else { "pause" }
  ui.label("Space {pause_help}  +/- tempo ({tempo} a minute)  r restart  Esc back", style: muted)

  if not replay.is_paused and ui.every("beat", 1m / tempo) { replay.beat += 1 }
  if ui.is_pressed(:char(' ')) { replay.is_paused = not replay.is_paused }
  if ui.is_pressed(:char('r')) { replay.beat = 0 }
  if replay.tempo > 0 and ui.is_pressed(:char('-')) { replay.tempo -= 1 }
  if replay.tempo < tempos.size - 1 and (ui.is_pressed(:char('+')) or ui.is_pressed(:char('='))) {
    replay.tempo += 1
  }
}

// The tunnels stand in reading order, so their words make the phrase from left to right.
fn draw_tunnels(edit frame: Frame, round: Round, beat: Int) {
  gap = 4
  left = max(0, (frame.columns - 3 * arch_width - 2 * gap) / 2)
  for index, tunnel in Tunnel.all {
    x = left + index * (arch_width + gap)
    echo = round.echo(tunnel, beat)
    style = styles.echo_style(round.column(beat), tunnel)
    for row, line in arch { frame.put(x, row, line, Style { ..style, dim: true }) }
    if echo is some(word) {
      frame.put(x + (arch_width - word.name().size) / 2, mouth_row, word.name(), Style {
        ..style,
        bold: true,
      })
    }

    caption = "{tunnel.name}, {round.cave.delay(tunnel).with_noun("beat", "beats")}"
    frame.put(x + (arch_width - caption.size) / 2, arch.size, caption, muted)
  }
}

// The columns that have been heard so far, as the lines of a poem in two halves.
fn draw_poem(edit frame: Frame, round: Round, now: Int) {
  half = round.cave.slots.ceil_div(2)
  left = max(0, frame.columns / 2 - line_width)
  for index, beat in round.cave.counted_beats() {
    if beat > now { break }
    pointer = Run { text: if (now - beat) % round.cave.slots == 0 { "▸ " } else { "  " } }
    line = [pointer] + strip.phrase(round, beat) + strip.result_of(round, beat)
    frame.put_row(left + index / half * (line_width + 2), index % half, line)
  }
}
