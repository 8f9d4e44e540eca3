// A word that's about to be taught, and the uses that have been turned on for it.
must not panic

import ./vocabulary { Part, Spelling, Uses, Vocabulary }

pub type Lesson { pub readonly name: Spelling, turned_on: List<Part> = [] }

pub type Refusal = nothing_typed | misspelled | built_in | taught

pub fn Lesson.new(typed: Str, known: Vocabulary) -> Lesson {
  claim succeeds
    == (1 <= typed.size <= 7
      and typed.bytes.all(letter => 'a' <= letter <= 'z')
      and known.find(typed) is none)
  claim if succeeds {
    result.name == typed and every part: Part { not result.is_on(part) }
  }

  if typed.is_empty() { fail Refusal.nothing_typed }
  match known.find(typed) {
    some(:built_in(_)) => fail Refusal.built_in
    some(:taught(_)) => fail Refusal.taught
    none => Lesson { name: Spelling.of(typed) else fail Refusal.misspelled }
  }
}

pub fn Lesson.is_on(self, part: Part) -> Bool { @turned_on.has(part) }

pub fn Lesson.toggle(edit self, part: Part) {
  claim @name == old @name
  claim every other: Part {
    (@is_on(other) != (old self).is_on(other)) == (other == part)
  }

  @turned_on = Part.all.filter(other => @is_on(other) != (other == part))
}

// This is none while no use is on, or too many are.
pub fn Lesson.parts(self) -> Uses? { Uses.of(@turned_on) }
