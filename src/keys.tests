// What a terminal sends for each key, so that a test can write "old {esc}".
pub const enter = "\r"
pub const esc = "\x1b"
pub const tab = "\t"
pub const shift_tab = "\x1b[Z"
pub const backspace = "\x7f"
pub const delete = "\x1b[3~"

pub const up = "\x1b[A"
pub const down = "\x1b[B"
pub const right = "\x1b[C"
pub const left = "\x1b[D"
pub const home = "\x1b[H"
pub const end = "\x1b[F"
pub const page_up = "\x1b[5~"
pub const page_down = "\x1b[6~"

pub const ctrl_c = "\x03"
pub const ctrl_h = "\x08"
pub const ctrl_l = "\x0c"

// A real process takes `esc` and a key in one burst for Alt and that key, but never this form.
pub const lone_esc = "\x1b[27u"

pub fn paste(text: Str) -> Text { "\x1b[200~{text}\x1b[201~" }

// A terminal counts its cells from 1.
pub fn click(column: Int, row: Int) -> Text { "\x1b[<0;{column};{row}M\x1b[<0;{column};{row}m" }

pub fn wheel_down(column: Int, row: Int) -> Text { "\x1b[<65;{column};{row}M" }

// Teaches the word that's typed with these uses, as in "noun verb". It stays typed.
pub fn teaching_as(labels: Str) -> Text {
  var pressed = "4"
  for index, label in ["adj", "noun", "nouns", "verb", "verbs", "adv"] {
    if labels.words().has(label) { pressed.add("{index + 1}") }
  }

  pressed + enter
}

// Types a word and teaches it, as in "bloom noun verb".
pub fn teaching(entry: Str) -> Text {
  (name, some(labels)) = entry.cut(' ') else panic("{entry} has no uses")
  name + teaching_as(labels)
}

// The same for a word that has to be forgotten first.
pub fn reteaching(entry: Str) -> Text {
  (name, some(labels)) = entry.cut(' ') else panic("{entry} has no uses")
  "{name}5{teaching_as(labels)}"
}
