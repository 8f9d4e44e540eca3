// A round: a verse that is sung over and over before three tunnels, and what its echoes score.
//
// A *slot* is a place in the verse, and a *beat* is a moment in the singing. Both count from 0.
must not panic

import ./grammar { Column }
import ./vocabulary { Word }

// A column reads from the far tunnel to the near one, which keeps the order the words were said in.
pub type Tunnel = far | middle | near

// Saved rounds name their cave, so changing a row would change how they sound. Add a new one.
pub table Cave | title: Str      | slots: Size | far: Size | middle: Size | near: Size {
  well         | "The Well"      | 7           | 3         | 2            | 1
  cellar       | "The Cellar"    | 8           | 4         | 2            | 1
  salt_mine    | "The Salt Mine" | 9           | 5         | 4            | 1
  viaduct      | "The Viaduct"   | 10          | 5         | 3            | 2
  sea_cave     | "The Sea Cave"  | 10          | 6         | 3            | 1
  mountain     | "The Mountain"  | 12          | 6         | 4            | 1
}

// No word meets itself in a column.
claim every cave: Cave { 0 < cave.near < cave.middle < cave.far < cave.slots }

pub fn Cave.delay(self, tunnel: Tunnel) -> Size {
  match tunnel {
    :far => @far
    :middle => @middle
    :near => @near
  }
}

// The columns that count are one whole turn of the round, from when the far tunnel first answers.
pub fn Cave.counted_beats(self) -> List<Int> {
  claim result == range_list(@far, @far + @slots)
  claim every beat in @far..@far + @slots { result.has(beat) }

  List.filled_by(@slots, index => @far + index)
}

// The beat, among those that count, on which this tunnel returns the word in this slot.
pub fn Cave.echo_beat(self, slot: Size, tunnel: Tunnel) -> Int {
  require slot < @slots
  claim @far <= result < @far + @slots
  claim (result - @delay(tunnel)) % @slots == slot

  // It's a counted beat, and the only one on which this tunnel returns this slot.
  claim @counted_beats().has(result)
  claim every beat in @counted_beats() {
    if (beat - @delay(tunnel)) % @slots == slot { beat == result }
  }

  beat = slot + @delay(tunnel)
  if beat < @far { beat + @slots } else { beat }
}

// A slot is none until its word has been said.
pub type Round { pub readonly cave: Cave, pub readonly verse: List<Word?> }
  where verse.size == cave.slots

pub fn Round.new(cave: Cave) -> Round {
  claim result.cave == cave and result.verse.all(word => word is none)

  Round { cave, verse: List.filled(cave.slots, none) }
}

// Puts a word in a slot, or with none, takes it back.
pub fn Round.put(edit self, slot: Size, word: Word?) {
  require slot < @verse.size
  claim @cave == old @cave and @verse[slot] == word
  claim every other in 0..@verse.size { other == slot or @verse[other] == (old @verse)[other] }

  @verse[slot] = word
}

pub fn Round.with_word(self, slot: Size, word: Word?) -> Round {
  require slot < @verse.size
  claim result.cave == @cave and result.verse[slot] == word
  claim every other in 0..@verse.size { other == slot or result.verse[other] == @verse[other] }

  var changed = copy self
  changed.put(slot, word)
  changed
}

// Gives this word's uses to each word of its name in the verse.
pub fn Round.with_uses_of(self, word: Word) -> Round {
  claim result.cave == @cave
  claim every slot, said in @verse {
    result.verse[slot] == if said?.name() == word.name() { word } else { said }
  }

  Round {
    cave: @cave,
    verse: @verse.map(said => if said?.name() == word.name() { word } else { said }),
  }
}

pub fn Round.is_blank(self) -> Bool { @verse.all(word => word is none) }

pub fn Round.is_finished(self) -> Bool { @verse.all(word => word is not none) }

pub fn Round.says(self, name: Str) -> Bool {
  claim result == any said in @verse { said is some(word) and word.name() == name }

  @verse.any(said => said?.name() == name)
}

// Both have the same cave and the same names on each beat, whatever uses those have.
pub fn Round.reads_like(self, other: Round) -> Bool {
  if @cave != other.cave { return false }
  for slot, said in @verse {
    if said?.name() != other.verse[slot]?.name() { return false }
  }

  true
}

// What the singer says on this beat.
pub fn Round.spoken(self, beat: Int) -> Word? {
  if beat < 0 { none } else { @verse[beat % @verse.size] }
}

pub fn Round.echo(self, tunnel: Tunnel, beat: Int) -> Word? {
  delay = @cave.delay(tunnel)
  if beat < delay { none } else { @spoken(beat - delay) }
}

pub fn Round.column(self, beat: Int) -> Column {
  Column { first: @echo(:far, beat), second: @echo(:middle, beat), third: @echo(:near, beat) }
}

// Each tunnel returns each word after exactly its delay, on every turn of the round.
pub proof fn echoes_are_on_time(round: Round, beat: Size) {
  spec word = round.verse[beat % round.cave.slots]
  claim round.spoken(beat) == word
  claim round.column(beat + round.cave.far).first == word
  claim round.column(beat + round.cave.middle).second == word
  claim round.column(beat + round.cave.near).third == word
}

pub proof fn no_echo_comes_early(round: Round, tunnel: Tunnel, beat: Size) {
  require beat < round.cave.delay(tunnel)
  claim round.echo(tunnel, beat) is none
}

// The counted columns miss no phrase: there's none before them, and after them they repeat.
pub proof fn every_phrase_is_counted(round: Round, beat: Size) {
  spec cave = round.cave
  claim if beat < cave.far {
    not grammar.is_phrase(round.column(beat))
  } else {
    round.column(beat) == round.column(cave.far + (beat - cave.far) % cave.slots)
  }
}

// 1 if no other slot has the word that's said on this beat, and otherwise 0.
spec fn bonus(round: Round, said_on: Int) -> Int {
  slot = said_on.floor_mod(round.cave.slots)
  Int(every other in 0..round.cave.slots {
    other == slot or round.verse[other] != round.verse[slot]
  })
}

proof fn a_bonus_is_a_count_of_one(round: Round, tunnel: Tunnel, beat: Int) {
  require beat >= round.cave.delay(tunnel)
  claim bonus(round, beat - round.cave.delay(tunnel))
    == Int(round.verse.count(word => word == round.echo(tunnel, beat)) == 1)
}

// The most that a column can score.
pub const full_points = 4

// A phrase scores 1, and 1 more for each of its words that the verse uses only once. Without that,
// saying "light" on every beat would be the best round there is.
pub fn Round.points(self, beat: Int) -> Int {
  claim (result > 0) == grammar.is_phrase(@column(beat))
  claim 0 <= result <= full_points
  claim if result > 0 {
    result
      == 1
        + bonus(self, beat - @cave.far)
        + bonus(self, beat - @cave.middle)
        + bonus(self, beat - @cave.near)
  }

  if @column(beat).verdict() is not :phrase(_) { return 0 }
  proof a_bonus_is_a_count_of_one(self, :far, beat)
  proof a_bonus_is_a_count_of_one(self, :middle, beat)
  proof a_bonus_is_a_count_of_one(self, :near, beat)
  1 + Tunnel.all.count(tunnel => @verse.count(word => word == @echo(tunnel, beat)) == 1)
}

pub fn Cave.top_score(self) -> Int { @slots * full_points }

pub fn Round.score(self) -> Int {
  claim result == range_list(@cave.far, @cave.far + @cave.slots).sum(beat => @points(beat))
  claim 0 <= result <= @cave.top_score()

  @cave.counted_beats().sum(beat => @points(beat))
}

pub fn Round.phrase_count(self) -> Size {
  claim result == range_list(@cave.far, @cave.far + @cave.slots)
    .count(beat => grammar.is_phrase(@column(beat)))

  @cave.counted_beats().count(beat => @points(beat) > 0)
}

pub spec fn Round.is_all_phrases(self) -> Bool {
  every beat in @cave.far..@cave.far + @cave.slots { grammar.is_phrase(@column(beat)) }
}

// A round is perfect when every column is a phrase.
pub fn Round.is_perfect(self) -> Bool {
  claim result == @is_all_phrases()

  prove every beat in @cave.far..@cave.far + @cave.slots {
    range_list(@cave.far, @cave.far + @cave.slots)[beat - @cave.far] == beat
  }

  @phrase_count() == @cave.slots
}
