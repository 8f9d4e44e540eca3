// The panel in which a word is given its uses.
import extra/term_ui as ui
import extra/tui { Run, Style }
import ./lesson { Lesson, Refusal }
import ./styles { muted, strong }
import ./vocabulary { Part, Uses, max_letters, max_uses }

pub data Panel {
  lesson: Lesson,
  // Why Enter didn't teach the word. It's shown until a use is turned on or off.
  complaint: Text? = none,
}

pub type Request = nothing | teach(Uses) | cancel

pub fn show(edit panel: Panel) -> Request {
  var request = Request.nothing
  ui.dialog("teach", "Teach the word \"{panel.lesson.name}\"", width: :fixed(60), () => {
    ui.label("How can it be used?")
    for index, part in Part.all {
      key = Char('1' + u8(index))
      part_line(key, part, panel.lesson.is_on(part))
      if ui.is_pressed(:char(key)) {
        panel.lesson.toggle(part)
        panel.complaint = none
      }
    }

    ui.text(panel.complaint else "", style: styles.bad)
    ui.label("1-6 turn on or off  Enter teach  Esc cancel", style: muted)
    if ui.is_pressed(:escape) { request = :cancel }
    if ui.is_pressed(:enter) {
      match panel.lesson.parts() {
        some(parts) => request = :teach(parts)
        none => panel.complaint = why_not_yet(panel.lesson)
      }
    }
  })

  request
}

// A plain name, and a word of that kind.
table describe(part: Part) -> (Str, Str) {
  :adjective     => ("adjective", `old, as in "old bells"`)
  :noun          => ("singular noun", `rain, as in "rain falls"`)
  :plural_noun   => ("plural noun", `bells, as in "bells ring"`)
  :verb          => ("plain verb", `ring, as in "bells ring"`)
  :singular_verb => ("singular verb", `falls, as in "rain falls"`)
  :adverb        => ("adverb", `softly, as in "sing softly"`)
}

fn part_line(key: Char, part: Part, is_on: Bool) {
  (plain_name, example) = describe(part)
  ui.styled_text(
    [
      Run { text: "{key} [{if is_on { "x" } else { " " }}] ", style: strong },
      Run { text: part.label.pad_end(7), style: Style { color: styles.color_of(part) } },
      Run { text: plain_name.pad_end(15) },
      Run { text: example, style: muted },
    ],
    wraps: false,
  )
}

fn why_not_yet(lesson: Lesson) -> Text {
  if Part.all.any(part => lesson.is_on(part)) {
    "A word can have at most {max_uses} uses. Turn some off."
  } else {
    "A word needs at least one use. Turn one on."
  }
}

// Why the panel didn't open for these letters.
pub fn explain(refusal: Refusal, typed: Str) -> Text {
  match refusal {
    :nothing_typed => "Type a word first, and then press 4 to teach it."
    :misspelled => "A word can only be taught if it has 1 to {max_letters} letters, a to z."
    :built_in => "The tunnels already know \"{typed}\": it's built in."
    :taught => "The tunnels already know \"{typed}\": it has been taught. Press 5 to forget it."
  }
}
