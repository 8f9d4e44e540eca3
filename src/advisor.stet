// Remembers the last outlook, since the screen asks for it several times after each key, and the
// search is the slowest thing that the program does.
import ./round { Round }
import ./solver { Outlook }
import ./vocabulary { Word }

type Advice { round: Round, slot: Size, words: List<Word>, outlook: Outlook }
  where slot < round.verse.size
  claim @outlook == solver.outlook(@round, @slot, @words)

pub type Advisor { last: Advice? = none }

pub fn Advisor.new() -> Advisor { Advisor {} }

pub fn Advisor.outlook(edit self, round: Round, slot: Size, words: [Word]) -> Outlook {
  require slot < round.verse.size
  claim result == solver.outlook(round, slot, words)

  if @last is some(last) and last.round == round and last.slot == slot and last.words == words {
    return last.outlook
  }

  outlook = solver.outlook(round, slot, words)
  @last = Advice { round, slot, words, outlook }
  outlook
}
