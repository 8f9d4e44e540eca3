// The rules again, written plainly from SPEC.md and README.md, for tests to compare with. This
// reads the program's tables and a round's words. It mustn't call the code that echoes, judges or
// scores them, or one slip would change both.
import ./grammar { Pattern }
import ./round { Cave, Round }
import ./samples { built_in_words }
import ./solver { Outlook }
import ./vocabulary { Part, Word }

pub data Song { cave: Cave, verse: List<Word?> }

pub fn song_of(round: Round) -> Song { Song { cave: round.cave, verse: round.verse } }

pub fn Song.with_word(self, slot: Int, word: Word?) -> Song {
  var changed = copy self
  changed.verse[slot] = word
  changed
}

// In reading order.
pub fn Song.delays(self) -> [Size; 3] { [@cave.far, @cave.middle, @cave.near] }

// What the three tunnels give back on this beat, in reading order.
pub fn Song.echoes(self, beat: Int) -> List<Word?> {
  @delays().map(delay => if beat < delay { none } else { @verse[(beat - delay) % @verse.size] })
}

// Whether the words that are there agree with the pattern.
pub fn agree_with(echoes: [Word?], pattern: Pattern) -> Bool {
  for place, part in [pattern.first, pattern.second, pattern.third] {
    if echoes[place] is some(word) and not word.parts().has(part) { return false }
  }

  true
}

fn agree_with_a_pattern(echoes: [Word?]) -> Bool {
  Pattern.all.any(pattern => agree_with(echoes, pattern))
}

pub fn Song.has_phrase(self, beat: Int) -> Bool {
  not @echoes(beat).has(none) and agree_with_a_pattern(@echoes(beat))
}

pub fn Song.points(self, beat: Int) -> Int {
  if not @has_phrase(beat) { return 0 }
  var points = 1
  for echo in @echoes(beat) {
    if @verse.find(echo) == @verse.find_last_where(word => word == echo) { points += 1 }
  }

  points
}

// The points of each column, for one turn from when the far tunnel first answers.
pub fn Song.points_of_a_turn(self) -> List<Int> {
  List.filled_by(@verse.size, index => @points(@cave.far + index))
}

pub fn spelled(word: Word?) -> Str { word?.name() else "___" }

// A column written across.
pub fn Song.line(self, beat: Int) -> Text { @echoes(beat).map(echo => spelled(echo)).join(" ") }

// As the help page explains them.
pub fn Song.mark(self, beat: Int) -> Str {
  if @has_phrase(beat) { return "✓" }
  if not @echoes(beat).has(none) { return "✗" }
  if agree_with_a_pattern(@echoes(beat)) { "·" } else { "!" }
}

pub fn Song.mark_and_points(self, beat: Int) -> Text {
  if @has_phrase(beat) { "✓ +{@points(beat)}" } else { @mark(beat) }
}

// The first gap from this slot on, going round the end, or this slot if there's none.
pub fn Song.next_gap(self, slot: Int) -> Int {
  ahead = (@verse + @verse)[slot..].find(none) else 0
  (slot + ahead) % @verse.size
}

// Takes back this slot's word, or else the one before it, and returns where the cursor ends up.
pub fn Song.take_back(edit self, slot: Int) -> Int {
  cleared = if @verse[slot] is none { max(slot - 1, 0) } else { slot }
  @verse[cleared] = none
  cleared
}

// One word for each different set of uses.
pub fn kinds_among(words: [Word]) -> List<Word> {
  Map.of(words, word => (Part.all.map(part => word.parts().has(part)), word)).values()
}

pub const one_of_each_kind = kinds_among(built_in_words)

fn Song.has_clash(self) -> Bool {
  for index in 0..@verse.size {
    if not agree_with_a_pattern(@echoes(@cave.far + index)) { return true }
  }

  false
}

// Tries each of these words in each gap, and looks at every column each time. It starts with the
// gap that the fewest words fit, only to be quick.
pub fn Song.can_be_perfect(self, words: [Word] = one_of_each_kind) -> Bool {
  var ways_on = List<List<Song>>()
  for slot, said in @verse {
    if said is none {
      ways_on.push(words.map(word => @with_word(slot, word)).filter(song => not song.has_clash()))
    }
  }

  fewest = ways_on.min_by(songs => songs.size) else return not @points_of_a_turn().has(0)
  fewest.any(song => song.can_be_perfect(words))
}

// Of the slots where another word would do, the nearest one behind this, going round the end.
fn Song.nearest_to_change(self, slot: Int, words: [Word]) -> Size? {
  var would_do = List<Size>()
  for other in 0..@verse.size {
    if @with_word(other, none).can_be_perfect(words) { would_do.push(other) }
  }

  would_do.last_where(other => other < slot) else would_do.last()
}

pub fn Song.outlook(self, slot: Int, words: [Word] = one_of_each_kind) -> Outlook {
  if not @points_of_a_turn().has(0) { return :perfect }
  if @can_be_perfect(words) { return :in_reach }
  if @with_word(slot, none).can_be_perfect(words) { return :change_this_slot }
  if @nearest_to_change(slot, words) is some(other) { return :change_slot(other) }
  :change_both(@with_word(slot, none).nearest_to_change(slot, words) else return :change_several)
}
