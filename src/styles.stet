// The colors and marks that the screens share. Color never carries a meaning by itself.
import extra/tui { Color, Run, Style }
import ./grammar { Column, Pattern, Verdict }
import ./round { Tunnel }
import ./vocabulary { Part }

pub const muted = Style { dim: true }
pub const strong = Style { bold: true }
pub const good = Style { color: :green, bold: true }
pub const bad = Style { color: :red }

pub table color_of(part: Part) -> Color {
  :adjective              => :yellow
  :noun or :plural_noun   => :cyan
  :verb or :singular_verb => :magenta
  :adverb                 => :green
}

pub fn mark(verdict: Verdict) -> Run {
  match verdict {
    :phrase(_) => Run { text: "✓", style: good }
    :open => Run { text: "·", style: muted }
    :doomed => Run { text: "!", style: bad }
    :babble => Run { text: "✗", style: bad }
  }
}

// In a phrase, an echo takes the color of the part that it plays there.
pub fn echo_style(column: Column, tunnel: Tunnel) -> Style {
  :phrase(pattern) = column.verdict() else return Style {}
  part = match tunnel {
    :far => pattern.first
    :middle => pattern.second
    :near => pattern.third
  }

  Style { color: color_of(part) }
}

pub fn part_labels(parts: [Part]) -> List<Run> {
  parts.map(part => Run { text: " {part.label}", style: Style { color: color_of(part) } })
}

pub fn pattern_labels(pattern: Pattern) -> List<Run> {
  part_labels([pattern.first, pattern.second, pattern.third])
}
