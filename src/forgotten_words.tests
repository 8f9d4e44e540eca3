// Forgetting a taught word, from the player's side.
import io
import system { FakeDisk, FakeLog }
import ./keys { backspace, end, enter, esc, paste, reteaching, right, tab, teaching, teaching_as }
import ./player { Player, in_the_well }
import ./round { Cave }
import ./samples { Slips, perfect_verse, round_of, taught_round, vocabulary_from, vocabulary_of }
import ./screen_parts { below_notice, first_row_of_words, last_rows, notice_of }
import ./songbook_file
import ./vocabulary { Vocabulary }

with Fs, Disk, FileInfo, FileControl = FakeDisk.new(), Log = FakeLog.new()

fn listed(player: Player) -> List<Text> {
  player.composer().choices().map(word => copy word.name())
}

// Presses 5, which has to give this reason until the next key, and change nothing else.
fn check_refused(edit player: Player, reason: Str) {
  (before, file) = (player.press("6"), Fs.files.get("book"))
  after = player.press("5")
  expect notice_of(after) == reason and below_notice(after) == below_notice(before)
  expect player.press("6") == before and Fs.files.get("book") == file
}

test "a forgotten word is gone from this round, the next round and the next game" {
  var player = in_the_well()
  expect player.press("{teaching("mooon noun")}{esc}").contains("140 suggested")
  screen = player.press("mooon5")
  expect notice_of(screen) == "The tunnels have forgotten mooon (noun)."
  expect screen.contains("Say on beat 1: mooon▏ 0 from the whole vocabulary")
  expect player.press(esc).contains("139 suggested")
  expect player.press("{esc}{enter}").contains("139 suggested")

  var later = in_the_well()
  expect later.press("").contains("139 suggested")
}

test "a forgotten word can be taught again with other uses, and the verse stays unsaved" {
  var player = in_the_well()
  expect player.press("{teaching("bloom noun")}{esc}old bells ")
    .contains("Say on beat 3: ▏ 48 suggested")
  screen = player.press("bloom4")
  expect screen.contains("Press 5") and not screen.contains("Teach the word")
  expect player.press("5{teaching_as("noun verb")}{esc}").contains("Say on beat 3: ▏ 49 suggested")
  expect player.composer().round == round_of(:well, "old bells")
  book = songbook_file.load("book")
  expect book.vocabulary == vocabulary_of("bloom noun verb") and book.rounds.is_empty()
  expect player.press(esc).contains("This round isn't saved")
}

test "the advice no longer counts a forgotten word" {
  var player = in_the_well()
  expect player.press("{teaching("dead adj nouns")}{esc}bend still velvet glass burns tame")
    .contains("A perfect round is within reach.")
  expect player.press("{esc}dead5{esc}tame").contains("A perfect round needs another word here.")
}

test "after a forgetting, the screen is that of a game that never taught the word" {
  var player = in_the_well(), other = in_the_well("other")
  same_keys = "{teaching("sea noun")}{esc}{teaching("sky verb")}{esc}bend still velvet glass burns "
  _ = player.press("{teaching("dead adj nouns")}{esc}{same_keys}")
  _ = other.press(same_keys)
  expect below_notice(player.press("dead5")) == below_notice(other.press("dead"))
  for keys in [esc, tab, tab, "1", "s", "{esc}{esc}0{enter}"] {
    expect player.press(keys) == other.press(keys) and listed(player) == listed(other)
  }
}

test "5 says why it can't forget what's typed, and changes nothing" {
  unknown = "That isn't a taught word. Type one in full, and then press 5 to forget it."
  (typed, reason) = each(
    ("", "Type a taught word first, and then press 5 to forget it."),
    ("moo", unknown),
    ("moonlighting", unknown),
    ("light{right}", `The tunnels can't forget "light": it's built in.`),
  )
  var player = in_the_well()
  _ = player.press("{teaching("moon noun")}{esc}{teaching("moons nouns")}{esc}{typed}")
  check_refused(edit player, reason)
}

test "5 forgets the typed word and not the selected one, and selects the first that's left" {
  var player = in_the_well()
  _ = player.press("{teaching("moon noun")}{esc}{teaching("moons nouns")}{esc}Moon25{esc}")
  expect listed(player) == ["moon", "moons"]
  expect player.press(right).contains("If you say moons")
  screen = player.press("5")
  expect screen.contains("forgotten moon (noun).") and screen.contains("If you say moons")
  expect listed(player) == ["moons"]

  expect player.press("{esc}{teaching("moo noun")}{esc}{teaching("moor noun")}{backspace}{end}")
    .contains("If you say moor")
  expect player.press("5").contains("If you say moons")
}

test "5 forgets nothing in a replay, the help or the panel, and nor does a paste" {
  var player = in_the_well()
  _ = player.press("{teaching("moon noun")}{esc}old ")
  _ = player.press(
    each("moon25{esc}", "moon?5{esc}", "moons45{esc}", "{esc}moon5{esc}", "moon{paste("5")}")
  )
  expect player.composer().vocabulary == vocabulary_of("moon noun")
  expect songbook_file.load("book").vocabulary == vocabulary_of("moon noun")
}

test "a word stays while the songbook can't be read, and is forgotten once that's removed" {
  var player = in_the_well()
  before = player.press("{teaching("moon noun")}{esc}{teaching("sea noun")}{esc}moon")
  io.save("book", "junk")
  screen = player.press("5")
  expect screen.contains("Not forgotten: ") and screen.contains("If you say moon")
  expect player.press("6") == before and io.read("book") == "junk"

  io.remove("book")
  expect player.press("5").contains("forgotten moon (noun).")
  expect songbook_file.load("book").vocabulary == vocabulary_of("sea noun")
}

test "a word in the open verse is forgotten only once it's taken back" {
  var player = in_the_well()
  _ = player.press("{teaching("moonlit adj")}{esc}pale moonlit moonlit")
  check_refused(edit player, "Not forgotten: this verse has moonlit, so take it back first")
  expect player.press("{esc}{backspace}moonlit5").contains("forgotten moonlit (adj).")
  expect player.press("3").contains("This round is saved")
  expect songbook_file.load("book").vocabulary == Vocabulary {}
}

test "a word in a saved round isn't forgotten, even if another player has only just saved that" {
  var player = in_the_well()
  _ = player.press("{teaching("moonlit adj")}{esc}")
  if each(true, false) {
    _ = player.press("moonlit 3{backspace}")
  } else {
    var other = in_the_well()
    _ = other.press("{teaching("sea noun")}{esc}moonlit 3")
  }

  _ = player.press("moonlit")
  check_refused(
    edit player,
    "Not forgotten: a saved round has moonlit, and couldn't be played without it",
  )
}

test "a forgetting exchanges the other words, and a game that still has the word brings it back" {
  _ = songbook_file.teach("book", Vocabulary {}, "moon", [:noun])
  var first = in_the_well(), second = in_the_well()
  _ = second.press("{teaching("sea noun")}{esc}")
  expect first.press("moon5{esc}sea").contains("If you say sea")
  expect songbook_file.load("book").vocabulary == vocabulary_of("sea noun")
  _ = second.press(teaching("sky noun"))
  expect songbook_file.load("book").vocabulary == vocabulary_of("moon noun, sea noun, sky noun")
}

test "5 takes the uses that another player has given the word, and then the round can be saved" {
  _ = songbook_file.teach("book", Vocabulary {}, "moon", [:noun])
  var first = in_the_well(), second = in_the_well()
  _ = first.press(reteaching("moon noun verb"))
  expect second.press("old bells ring 3").contains("Not saved: the songbook gives moon other uses")
  screen = second.press("moon5")
  expect notice_of(screen) == "The songbook has moon (noun, verb), and that stands."
  expect first_row_of_words(screen).ends_with(" moon    noun verb")
  expect second.press("3").contains("This round is saved")
  book = songbook_file.load("book")
  expect book.rounds.map(round => round.score()) == [4]
  expect book.vocabulary == vocabulary_of("moon noun verb")
}

test "a word that takes other uses keeps its beats in the verse, and scores by them" {
  _ = songbook_file.teach("book", Vocabulary {}, "moon", [:noun])
  var first = in_the_well(), second = in_the_well()
  _ = first.press(reteaching("moon verb"))
  expect second.press("old bells moon {tab}{tab}moon ").contains("0 of 7 phrases")
  screen = second.press("moon5")
  expect screen.contains("1 of 7 phrases   score 3 of 28") and screen.contains("beat 7: moon▏")
  _ = second.press("3")
  expect songbook_file.load("book").rounds
    == [round_of(:well, "old bells moon _ _ moon", vocabulary_of("moon verb"))]
}

test "5 settles two words that another player has corrected, one at a time" {
  _ = songbook_file.teach("book", vocabulary_of("moon noun"), "sea", [:noun])
  var first = in_the_well(), second = in_the_well()
  _ = second.press("{perfect_verse} ")
  _ = first.press("{reteaching("moon noun verb")}{esc}{reteaching("sea noun verb")}")
  file = io.read("book")
  expect second.press("3").contains("Not saved: ")

  screen = second.press("sea5")
  expect notice_of(screen) == "The songbook has sea (noun, verb), and that stands."
  expect first_row_of_words(screen).ends_with(" sea     noun verb")
  expect first_row_of_words(second.press("{esc}moon")).ends_with(" moon    noun")
  expect second.press("{esc}3").contains("Not saved: the songbook gives moon other uses")
  expect io.read("book") == file

  expect second.press("moon5{esc}3").contains("This round is saved")
  book = songbook_file.load("book")
  expect book.rounds.map(round => round.score()) == [28]
  expect book.vocabulary == vocabulary_of("moon noun verb, sea noun verb")
}

test "a word that's settled has its new uses in the menu's rounds too" {
  before = vocabulary_of("moon noun, sea noun")
  after = vocabulary_of("moon noun verb, sea noun verb")
  _ = songbook_file.save("book", before, round_of(:well, "old moon falls", before))
  var player = in_the_well()
  io.remove("book")
  _ = songbook_file.save("book", after, round_of(:well, "old moon falls", after))

  expect player.press("moon5{esc}{esc}{end}{enter}").contains("score 4 of 28")
  expect player.press("3").contains("Not saved: the songbook gives sea other uses")
  expect player.press("sea5{esc}3").contains("This round is saved")
  expect songbook_file.load("book").rounds == [round_of(:well, "old moon falls", after)]
}

test "settling a word brings none of the songbook's others, until the last is settled" {
  _ = songbook_file.teach("book", vocabulary_of("moon noun"), "sea", [:noun])
  var player = in_the_well()
  expect player.press("old moon falls ").contains("score 4 of 28")
  io.remove("book")
  _ = songbook_file.teach("book", vocabulary_of("moon verb, sea verb"), "sky", [:noun])
  file = io.read("book")

  screen = player.press("moon5")
  expect notice_of(screen) == "The songbook has moon (verb), and that stands."
  expect screen.contains("score 0 of 28")
  expect player.press("5").contains("Not forgotten: the songbook gives sea other uses")
  expect player.press("{esc}1").contains("141 from the whole vocabulary")
  expect io.read("book") == file

  expect player.press("sea5{esc}").contains("142 from the whole vocabulary")
  expect songbook_file.load("book").rounds.is_empty()
}

// A taught word's kind in the game and in the songbook, and how soon the player settles it.
data Dispute { mine: u8, theirs: u8, turn: u8 }
type Disputes = List<Dispute> where it.size <= 8

test "however many words the songbook disagrees about, 5 on each lets the verse be saved" (
  cave: Cave,
  slips: Slips,
  disputes: Disputes,
  reopens: Bool,
) {
  var mine = vocabulary_from(disputes.map(dispute => dispute.mine))
  theirs = vocabulary_from(disputes.map(dispute => dispute.theirs))
  file = songbook_file.teach("book", theirs, "sun", [:noun])
  var player = Player.writing(taught_round(cave, slips, mine), mine)
  names = mine.taught.keys()
  var unsettled = List
    .filled_by(names.size, index => index)
    .sorted_by(index => disputes[index].turn)
    .map(index => copy names[index])
    .filter(name => mine.taught[name] != theirs.taught[name])
  while not unsettled.is_empty() {
    screen = player.press("3")
    expect unsettled.any(name => screen.contains("Not saved: the songbook gives {name} other"))
    expect songbook_file.load("book") == file and player.composer().vocabulary == mine

    name = unsettled.remove(0)
    expect player.press("{name}5").contains("The songbook has {name} (")
    mine.taught[name] = theirs.taught[name]
    _ = player.press(esc)

    // After the last word, the menu is the file's, which doesn't have this round yet.
    if reopens and not unsettled.is_empty() { _ = player.press("{esc}0{enter}") }
    expect player.composer().round == taught_round(cave, slips, mine)
  }

  expect player.press("3").contains("This round is saved")
  book = songbook_file.load("book")
  expect book.rounds == [taught_round(cave, slips, theirs)] and book.vocabulary == file.vocabulary
}

test "the help and 4's answer for a taught word mention 5, and show in full" {
  var player = in_the_well()
  expect notice_of(player.press("{teaching("moonlit adj")}4"))
    == `The tunnels already know "moonlit": it has been taught. Press 5 to forget it.`
  help = player.press("?")
  expect help.contains("To forget a word that you've taught, type it and press 5.")
  expect help.contains("How to play") and help.contains("to say something else there.")
  expect help.contains("they're all phrases.")
  expect last_rows(help, 2) == "  ✗ not a phrase\nEsc back"
}
