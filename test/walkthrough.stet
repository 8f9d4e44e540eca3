// A walk through the built program. Each run finds the songbook that the one before it left.
import ./driver { end, enter, esc, play, shift_tab, tab, up }

fn main() {
  // Write a round and save it.
  play([
    ("{enter}old bells ring ", "score 4 of 28"),
    ("cold light dreams calm ", "score 28 of 28"),
    ("3", "saved in your songbook"),
    (esc, "The Cellar"),
  ])

  // Replay it, and then leave another unsaved.
  play([
    ("{end}{enter}2++", "▸ old bells ring"),
    (esc, "Say on beat 1"),
    (esc, "The Cellar"),

    // A hard search among the built-in words: a clash late in the biggest cave.
    ("{up}{enter}{shift_tab}sighs {tab.repeat(7)}home", "A perfect round needs another word here."),
    (esc, "suggested"),
    (esc, "This round isn't saved"),
    ("0", "The Cellar"),
  ])

  // Teach a word, as a plural noun.
  play([("{enter}trees43{enter}", "If you say trees"), (esc, "140 suggested"), (esc, "The Cellar")])
  play([(enter, "140 suggested"), (esc, "The Cellar")])

  // Forget it.
  play([("{enter}trees5", "forgotten trees (nouns)"), (esc, "139 suggested"), (esc, "The Cellar")])
  play([(enter, "139 suggested"), (esc, "The Cellar")])
}
