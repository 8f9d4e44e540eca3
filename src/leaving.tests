// Leaving a round, and whether it counts as saved, whatever has become of the songbook.
import io
import json
import system { FakeDisk, FakeLog }
import ./keys { backspace, end, enter, esc, tab, teaching, up }
import ./player { Player, in_the_well }
import ./poem
import ./round { Round }
import ./samples { perfect_verse, round_of, vocabulary_of, word_of }
import ./screen_parts { notice_of, saved_rounds_listed }
import ./songbook_file

with Fs, Disk, FileInfo, FileControl = FakeDisk.new(), Log = FakeLog.new()

const question = "This round isn't saved"
const menu = "A Round for Three Tunnels"

test "leaving an unsaved round asks first, and typing doesn't answer" {
  var player = in_the_well()
  expect player.press("old {esc}owls ").contains(question)
  _ = player.press(esc)
  expect player.composer().round == round_of(:well, "old")

  is_saved = each(true, false)
  expect player.press(if is_saved { "{esc}3" } else { "{esc}0" }).contains("The Cellar")
  expect songbook_file.load("book").rounds.size == if is_saved { 1 } else { 0 }
}

test "a change to any one beat of a saved round is asked about, unless it leaves the round blank" {
  (slot, is_full) = (each(0..7), each(true, false))
  saved = if is_full {
    round_of(:well, perfect_verse)
  } else {
    Round.new(:well).with_word(slot, word_of("owls"))
  }

  var player = Player.writing(saved)
  while player.composer().slot != slot { _ = player.press(tab) }
  expect player.press("moss ").contains("The round is finished.") == is_full
  expect player.press(esc).contains(question)

  _ = player.press(esc)
  while player.composer().slot != slot { _ = player.press(tab) }
  expect not player.press(backspace).contains("The round is finished.")
  expect player.press(esc).contains(question) == is_full
}

test "Esc asks about a round whose songbook has been removed, and 3 puts back that round alone" {
  var player = in_the_well()
  _ = player.press("old 3bells ring 3")
  io.remove("book")
  expect player.press(esc).contains(question) and not io.exists("book")
  expect not player.press(esc).contains("saved")
  expect player.press("{esc}3").contains("4 of 28  old bells ring")
  expect songbook_file.load("book").rounds == [round_of(:well, "old bells ring")]
  expect player.press("{end}{enter}{esc}").contains(menu)
}

test "a blank round leaves at once, whatever has become of the songbook" {
  var player = in_the_well()
  io.save("book", "junk")
  expect player.press("old {esc}{esc}{backspace}{esc}").contains(menu)
}

test "a saved round is still saved after a change to it was asked about, and taken back" {
  var player = in_the_well()
  _ = player.press("old 3")
  is_removed = each(true, false)
  if is_removed { io.remove("book") }
  expect player.press("bells {esc}").contains(question)
  expect player.press("{esc}{backspace}").contains("This round is saved") == not is_removed
  expect player.press(esc).contains(question) == is_removed
}

test "a round that the file lacked isn't called saved when it's opened again" {
  var player = in_the_well()
  _ = player.press("old 3")
  io.remove("book")
  screen = player.press("{esc}0{end}{enter}")
  expect screen.contains("you say      │ old") and not screen.contains("saved")
}

test "a verse that the file lacked is asked about until it's left, even if the file is put back" {
  var player = in_the_well()
  _ = player.press("old 3")
  backup = io.read("book")
  io.remove("book")
  expect player.press(esc).contains(question)
  stayed = player.press(esc)
  expect stayed.contains("Say on beat 2") and not stayed.contains(question)

  io.save("book", backup)
  expect player.press(esc).contains(question)
  expect player.press("0{end}{enter}").contains("you say      │ old")
  expect player.press(esc).contains(menu) and io.read("book") == backup
}

test "a teaching notices that the songbook no longer has the open round" {
  var player = in_the_well()
  _ = player.press("old 3")
  is_removed = each(true, false)
  if is_removed { io.remove("book") }
  expect player.press("{teaching("moon noun")}{esc}{esc}").contains(question) == is_removed
}

test "after a save fails, only another save makes the round count as saved" {
  var player = in_the_well()
  _ = player.press("old 3")
  backup = io.read("book")
  io.save("book", "junk")
  expect player.press("3").contains("Not saved: ")
  io.save("book", backup)
  expect notice_of(player.press("{teaching("moon noun")}{esc}")) == ""
  expect player.press(esc).contains(question) and player.press("3").contains(menu)
  book = songbook_file.load("book")
  expect book.vocabulary == vocabulary_of("moon noun") and book.rounds == [round_of(:well, "old")]
}

test "a teaching that fails doesn't change whether the open round counts as saved" {
  var player = in_the_well()
  _ = player.press("old 3")
  backup = io.read("book")
  io.save("book", "junk")
  expect player.press(teaching("moon noun")).contains("Not taught: ")
  expect notice_of(player.press("{esc}{esc}")) == "This round is saved in your songbook."
  io.save("book", backup)
  expect player.press(esc).contains(menu)
}

test "a forgetting that fails doesn't change whether the open round counts as saved" {
  var player = in_the_well()
  before = player.press("{teaching("moon noun")}{esc}old 3moon")
  Fs.free_bytes = 0
  expect player.press("5").contains("Not forgotten: ")
  expect player.press("6") == before and before.contains("This round is saved")
}

test "leaving brings none of another player's words or rounds" {
  var player = in_the_well(), other = in_the_well()
  _ = player.press("old 3")
  _ = other.press("{teaching("moon noun")}{enter}3")
  screen = player.press(esc)
  expect screen.contains(menu) and not screen.contains("moon")
  expect player.press(enter).contains("139 suggested")
}

test "a round that another player saved is left unasked, and the menu gains it alone" {
  var player = in_the_well(), other = in_the_well()
  _ = player.press("old bells ring ")
  _ = other.press("old 3bells ring 3{teaching("moon noun")}")
  file = io.read("book")
  listed = saved_rounds_listed(player.press(esc))
  expect listed.size == 1 and listed[0].contains(" 4 of 28  old bells ring ___")
  expect player.press(enter).contains("139 suggested") and io.read("book") == file
}

test "a round whose word has other uses in the file is saved if it scores the same there" {
  var player = in_the_well()
  _ = player.press("old {teaching("moon noun")}{enter}falls 3")
  (listing, is_saved) = each(("moon noun verb", true), ("moon verb", false))
  theirs = vocabulary_of(listing)
  io.remove("book")
  _ = songbook_file.save("book", theirs, round_of(:well, "old moon falls", theirs))
  expect player.press(esc).contains(if is_saved { menu } else { question })
}

test "the same verse in another cave isn't the open round" {
  _ = songbook_file.save("book", vocabulary_of("moon noun"), round_of(:sea_cave, "old"))
  var player = Player.writing(round_of(:viaduct, "old"))
  expect player.press(esc).contains(question)
}

type Step =
  | say
  | take_back
  | save
  | leave
  | remove_file
  | spoil_file
  | back_up
  | restore
  | another_saves_the_same

type Steps = List<Step> where it.size <= 20

fn file_has(round: Round) -> Bool {
  book = songbook_file.load("book") catch _ { return false }
  book.rounds.has(round)
}

test "whatever has become of the file, Esc goes by what it holds" (steps: Steps) {
  check_steps(steps)
}

// Screens are slow to draw, so that test tries only a few lists.
test "it does after any two steps" { check_steps([each(Step.all), each(Step.all)]) }

fn check_steps(steps: Steps) {
  var player = in_the_well()
  _ = player.press("old 3")
  var backup = io.read("book"), has_failed = false, asked_about = List<Round>()
  for step in steps + [Step.leave] {
    open = player.composer().round
    match step {
      :say => _ = player.press("old ")
      :take_back => if open.verse[1] is not none { _ = player.press(backspace) }
      :save => {
        has_failed = player.press("3").contains("Not saved:")
        if not has_failed { asked_about.clear() }
      }
      :leave => {
        (file, known) = (Fs.files.get("book"), player.composer().vocabulary)
        if player.press(esc).contains(question) {
          expect not file_has(open) or has_failed or not asked_about.is_empty()
          expect not player.press(esc).contains("This round is saved")
          asked_about.push(open)
        } else {
          expect file_has(open) and not has_failed and not asked_about.has(open)
          reopen(edit player, open)
          asked_about.clear()
        }

        expect Fs.files.get("book") == file and player.composer().vocabulary == known
      }
      :remove_file => io.remove("book")
      :spoil_file => io.save("book", "junk")
      :back_up => if io.exists("book") { backup = io.read("book") }
      :restore => io.save("book", backup)
      :another_saves_the_same => {
        _ = songbook_file.save("book", vocabulary_of("moon noun"), open) catch json.Error(_) {}
      }
    }
  }
}

// A round that was left without a question has to be on the menu.
fn reopen(edit player: Player, round: Round) {
  listed = saved_rounds_listed(player.press(""))
  place = listed.find_where(line => line.contains(poem.verse(round))) else panic("it isn't listed")
  _ = player.press(end + up.repeat(listed.size - 1 - place) + enter)
  expect player.composer().round == round
}
