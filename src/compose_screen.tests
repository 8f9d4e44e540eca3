import system { FakeDisk, FakeLog }
import ./keys {
  backspace, ctrl_h, delete, down, end, enter, esc, home, left, page_down, right, shift_tab, tab,
  up,
}
import ./model { Song, agree_with, kinds_among, song_of }
import ./player { Player, in_the_well }
import ./round { Cave }
import ./samples {
  Kinds, Slips, best_verse, built_in_words, perfect_verse, round_of, sets_of_uses, taught_round,
  vocabulary_from, word_of,
}
import ./screen_parts {
  advice_of, heading_of, listed_patterns, preview_lines, preview_title, tile_texts,
}
import ./vocabulary { Vocabulary }

with Fs, Disk, FileInfo, FileControl = FakeDisk.new(), Log = FakeLog.new()

// Has opened the round, and gone to this slot.
fn player_at(round: Round, slot: Size, known: Vocabulary = Vocabulary {}) -> Player {
  var player = Player.writing(round, known)
  tabs = (slot - song_of(round).next_gap(0)).floor_mod(round.cave.slots)
  expect player.press(tab.repeat(tabs)).contains("Say on beat {slot + 1}:")
  player
}

// The counted beats on which the near, the middle and the far tunnel return this slot.
fn beats_that_hear(song: Song, slot: Size) -> List<Int> {
  var beats = List<Int>()
  for delay in song.delays().reversed() {
    for beat in song.cave.far..song.cave.far + song.verse.size {
      if (beat - delay) % song.verse.size == slot { beats.push(beat) }
    }
  }

  beats
}

data Tile { word: Word, marks: Text }

fn tiles_in_sight(screen: Str, known: Vocabulary) -> List<Tile> {
  var tiles = List<Tile>()
  for text in tile_texts(screen) {
    [marks, name, ..] = text.words().list() else continue
    word = word_of(name, known)
    expect text.words().list()[2..].join(" ") == word.parts().map(part => part.label).join(" ")
    expect tiles.all(earlier => earlier.word != word)
    tiles.push(Tile { word, marks })
  }

  tiles
}

// Pages through the list of words from its top to its end.
fn read_tiles(edit player: Player, known: Vocabulary) -> List<Tile> {
  var tiles = List<Tile>(), screen = player.press(home)
  loop {
    for shown in tiles_in_sight(screen, known) { tiles.push_unique(shown) }
    next = player.press(page_down)
    if next == screen { return tiles }
    screen = next
  }
}

// Every word, in the vocabulary's order, with the marks that its three columns would have.
fn tiles_of_the_model(song: Song, slot: Size, known: Vocabulary) -> List<Tile> {
  (built_in_words + known.taught.map((name, _) => word_of(name, known))).map(word => Tile {
    word,
    marks: beats_that_hear(song, slot)
      .map(beat => copy song.with_word(slot, word).mark(beat))
      .join(""),
  })
}

// Returns how many words are suggested.
fn check_suggestions(round: Round, slot: Size, known: Vocabulary = Vocabulary {}) -> Size {
  var player = player_at(round, slot, known)
  suitable =
    tiles_of_the_model(song_of(round), slot, known).filter(listed => not listed.marks.contains("✗"))
  expect player.press("").contains("▏ {suitable.size} suggested")
  expect player.press("").contains("No word suits every column here.") == suitable.is_empty()
  tiles = read_tiles(edit player, known)
  expect tiles.map(shown => (shown.marks.count("!"), round.verse.has(shown.word))).is_sorted()
  expect tiles.sorted_by(shown => shown.word.name())
    == suitable.sorted_by(listed => listed.word.name())
  suitable.size
}

test "the words on the screen are those that suit every column that they'd complete" (
  cave: Cave,
  slips: Slips,
  kinds: Kinds,
  place: u8,
) {
  for known in [Vocabulary {}, vocabulary_from(kinds)] {
    _ = check_suggestions(taught_round(cave, slips, known), place % cave.slots, known)
  }
}

test "they are too on each beat of a full verse, where a word completes three columns" {
  cave = each(Cave.all)
  for slot in 0..cave.slots {
    expect check_suggestions(round_of(cave, best_verse(cave)), slot) > 0
  }
}

test "the suggestions may be every word, one word or none" {
  expect check_suggestions(Round.new(:viaduct), 0) == built_in_words.size
  expect check_suggestions(round_of(:well, "old bells _ softly sing"), 2) == 1
  expect check_suggestions(round_of(:well, "old bells _ moss falls"), 2) == 0
}

test "words that don't suit are listed only on request, and aren't called suggestions" {
  var player = in_the_well()
  suggested = player.press("old bells ")
  expect suggested.contains("suggested") and not suggested.contains("✗")
  all = player.press("1")
  expect all.contains("whole vocabulary") and all.contains("✗") and not all.contains("suggested")
}

test "the whole vocabulary is listed on request, and marks the columns that a word would spoil" {
  cave = each(Cave.all)
  round = round_of(cave, best_verse(cave)).with_word(4, none)
  known = each(Vocabulary {}, vocabulary_from(List.filled_by(sets_of_uses.size, kind => u8(kind))))
  var player = player_at(round, 1, known)
  _ = player.press("1")
  expect read_tiles(edit player, known)
    == tiles_of_the_model(song_of(round), 1, known).sorted_by(listed => listed.word.name())
}

test "a taught word's uses show in full, whatever they are and wherever it is in a row" {
  kind = u8(each(0..sets_of_uses.size))
  known = vocabulary_from(List.filled(each(3, 30), kind))
  var player = Player.writing(Round.new(:well), known)
  _ = player.press("moon")
  expect read_tiles(edit player, known).size == known.taught.size
}

test "every pattern that can score is on the screen" {
  var player = in_the_well()
  screen = player.press("").replace("\n", " ")
  for pattern in Pattern.all {
    expect screen.contains("  {pattern.first.label} {pattern.second.label} {pattern.third.label} ")
  }
}

test "the patterns on the screen are those that score, and no others" {
  var player = Player.writing(Round.new(each(Cave.all)))
  shown = listed_patterns(player.press("")).map(listed => copy listed.labels)
  expect shown == Pattern.all.map(
    pattern => "{pattern.first.label} {pattern.second.label} {pattern.third.label}"
  )
}

// The word that the preview says would be said.
fn previewed_word(screen: Str, known: Vocabulary) -> Word? {
  (name, _) = (try preview_title(screen).strip_prefix("If you say ")).cut(' ')
  word_of(name, known)
}

fn check_ticks(screen: Str, trial: Song, slot: Size, known: Vocabulary) {
  ticked = beats_that_hear(trial, slot)
    .filter(beat => previewed_word(screen, known) is not none and trial.has_phrase(beat))
    .filter_map(beat => Pattern.all.find_where(pattern => agree_with(trial.echoes(beat), pattern)))
  for index, listed in listed_patterns(screen) { expect listed.is_ticked == ticked.has(index) }
}

// The preview is of the verse with the selected word in it. Returns its advice.
fn check_preview(screen: Str, song: Song, slot: Size, known: Vocabulary = Vocabulary {}) -> Text {
  trial = if previewed_word(screen, known) is some(word) {
    song.with_word(slot, word)
  } else {
    song
  }

  for index, beat in beats_that_hear(trial, slot) {
    expect preview_lines(screen)[index]
      == "{beat + 1}  {trial.line(beat)} {trial.mark_and_points(beat)}"
  }

  check_ticks(screen, trial, slot, known)
  advice: Text = match trial.outlook(slot, kinds_among(known.words())) {
    :perfect => "★ Every column is a phrase."
    :in_reach => "★ A perfect round is within reach."
    :change_this_slot => "A perfect round needs another word here."
    :change_slot(other) => "For a perfect round, try beat {other + 1} again."
    :change_both(other) => "To be perfect, change this and beat {other + 1}."
    :change_several => "For a perfect round, redo several beats."
  }

  expect advice_of(screen) == advice
  advice
}

test "a word's three columns are shown before it's said" {
  var player = in_the_well()
  screen = player.press("old bells ring")
  expect screen.contains("If you say ring") and screen.contains("0 of 7 phrases")
  expect screen.contains(" 6  ring ___ ___ ·") and screen.contains(" 5  bells ring ___ ·")
  expect screen.contains(" 4  old bells ring ✓ +4") and screen.contains("✓ adj nouns verb")
}

test "the player is told whether a perfect round is in reach, and where the trouble is" {
  var player = in_the_well()
  expect player.press("old bells").contains("A perfect round is within reach.")
  expect player.press("{esc}softly").contains("A perfect round needs another word here.")
  expect player.press(" ").contains("For a perfect round, try beat 2 again.")
}

test "each kind of advice is shown in full" {
  (verse, typed, advice) = each(
    (
      "lights chill low tame fish fire velvet silver turns sparks hope free",
      "",
      "★ Every column is a phrase.",
    ),
    (
      "_ chill low tame fish fire velvet silver turns sparks hope",
      "lights",
      "★ A perfect round is within reach.",
    ),
    (
      "_ chill low tame fish fire velvet silver turns sparks hope free",
      "xyz",
      "★ A perfect round is within reach.",
    ),
    (
      "_ chill low tame fish fire velvet silver turns sparks hope free",
      "old",
      "A perfect round needs another word here.",
    ),
    (
      "_ chill low tame fish fire velvet silver turns old hope free",
      "lights",
      "For a perfect round, try beat 10 again.",
    ),
    (
      "_ chill low tame fish fire velvet silver turns old hope free",
      "old",
      "To be perfect, change this and beat 10.",
    ),
    (
      "_ old old old old old old old old old old old",
      "lights",
      "For a perfect round, redo several beats.",
    ),
  )
  round = round_of(:mountain, verse)
  var player = player_at(round, 0)
  expect check_preview(player.press(typed), song_of(round), 0) == advice
}

test "the advice is about the beat that's being written, wherever that is" {
  cave = each(Cave.all)
  round = round_of(cave, best_verse(cave))
  for slot in 0..cave.slots {
    var player = player_at(round, slot)
    _ = check_preview(player.press("moss"), song_of(round), slot)
  }
}

test "the arrows choose a word, and Enter says it" {
  var player = in_the_well()
  choices = player.composer().choices()
  _ = player.press("{down}{right}{enter}")
  expect player.composer().round.verse[0] == choices[4]
}

test "Tab and Shift-Tab change the beat, and the strip follows" {
  var player = in_the_well()
  expect player.press("{tab}{tab}").contains("Say on beat 3")
  screen = player.press("{shift_tab}{shift_tab}{shift_tab}")
  expect screen.contains("Say on beat 7") and screen.contains("9       10")
}

// Terminals differ in what they send for a key.
test "every form of a key does the same" {
  (usual, other) = each(
    (backspace, ctrl_h),
    (up, "\x1bOA"),
    (down, "\x1bOB"),
    (right, "\x1bOC"),
    (left, "\x1bOD"),
    (home, "\x1b[1~"),
    (end, "\x1b[4~"),
    ("s", "S"),
  )
  var one = Player.writing(round_of(:well, "old bells"))
  var another = Player.writing(round_of(:well, "old bells"))
  start = "{each("", "s")}{down}{right}"
  before = one.press(start)
  after = one.press(usual)
  expect after != before and another.press(start + other) == after
}

table Press       | keys: Str {
  enter           | enter
  space           | " "
  backspace       | backspace
  delete          | delete
  tab             | tab
  shift_tab       | shift_tab
  right           | right
  down            | down
  all_words       | "1"
  replay_and_back | "2{enter}{backspace}{tab}{esc}"
  help_and_back   | "?{enter}{backspace}{tab}{esc}"
}

type Presses = List<Press> where it.size <= 20

test "each key acts on the beat that's shown, and the screen is true after it" (
  cave: Cave,
  slips: Slips,
  kinds: Kinds,
  presses: Presses,
) {
  known = vocabulary_from(kinds)
  round = taught_round(cave, slips, known)
  var player = Player.writing(round, known)
  var song = song_of(round), slot = song.next_gap(0), screen = player.press("")
  for press in presses {
    match press {
      :enter | :space => if previewed_word(screen, known) is some(word) {
        song.verse[slot] = word
        slot = song.next_gap(slot)
      }
      :backspace | :delete => slot = song.take_back(slot)
      :tab => slot = (slot + 1) % cave.slots
      :shift_tab => slot = (slot + cave.slots - 1) % cave.slots
      :right | :down | :all_words | :replay_and_back | :help_and_back => {}
    }

    screen = player.press(press.keys)
    expect song_of(player.composer().round) == song
    expect screen.contains("Say on beat {slot + 1}:")
    _ = check_preview(screen, song, slot, known)

    // The word that's previewed is the one that's highlighted in the list.
    if previewed_word(screen, known) is some(word) {
      expect player.highlighted_word() == word.name()
    }

    turn = song.points_of_a_turn()
    phrases = turn.count(points => points > 0)
    expect heading_of(screen)
      .ends_with(" {phrases} of {cave.slots} phrases   score {turn.sum()} of {4 * cave.slots}")
  }
}

test "a perfect round gets full points" {
  var player = in_the_well()
  expect player.press("{perfect_verse} ").contains("7 of 7 phrases   score 28 of 28")
}
