// A round as plain text.
import ./round { Round, Tunnel }
import ./vocabulary { Word }

pub fn word_or_gap(word: Word?) -> Str { word?.name() else "___" }

pub fn verse(round: Round) -> Text { round.verse.map(word => word_or_gap(word)).join(" ") }

// The verse, and below it a line for each column. One that isn't a phrase is in parentheses.
pub fn text(round: Round) -> Text {
  cave = round.cave
  var page = "{cave.title}: echoes after {cave.near}, {cave.middle} and {cave.far} beats\n"
  page.add("{verse(round)}\n\n")
  for beat in cave.counted_beats() {
    line = Tunnel.all.map(tunnel => copy word_or_gap(round.echo(tunnel, beat))).join(" ")
    page.add(if round.points(beat) > 0 { "  {line}\n" } else { "  ({line})\n" })
  }

  page + "\nscore {round.score()} of {cave.top_score()}\n"
}
