import system { FakeDisk, FakeLog }
import ./keys {
  backspace, ctrl_h, delete, down, end, enter, esc, home, left, page_down, paste, right, shift_tab,
  tab, up,
}
import ./player { Player, in_the_well }
import ./round { Round }
import ./samples { round_of, vocabulary_of }
import ./screen_parts { below_notice, last_rows, notice_of, teaching_panel }
import ./songbook_file

with Fs, Disk, FileInfo, FileControl = FakeDisk.new(), Log = FakeLog.new()

const title = "Teach the word"

test "the line of keys, the help and the message for an unknown word all mention 4" {
  var player = in_the_well()
  screen = player.press("moonlit")
  expect last_rows(screen, 1)
    == "Enter say  Bksp undo  Tab beat  1 all  2 play  3 save  4 teach  ? help  Esc menu"
  expect screen.contains(`begins with "moonlit". Press 4 to teach a new word.`)
  help = player.press("?")
  expect help.contains("type it and press 4.") and help.contains("✗ not a phrase")
}

test "4 says why it can't teach what's typed, and changes nothing" {
  (typed, reason) = each(
    ("", "Type a word first, and then press 4 to teach it."),
    ("moonbeam", "A word can only be taught if it has 1 to 7 letters, a to z."),
    ("light{right}", `The tunnels already know "light": it's built in.`),
    ("moon", `The tunnels already know "moon": it has been taught. Press 5 to forget it.`),
  )
  var player = Player.writing(Round.new(:well), vocabulary_of("moon noun"))
  before = player.press(typed)
  after = player.press("4")
  expect notice_of(after) == reason and below_notice(after) == below_notice(before)
  expect player.press("6") == before and not Fs.files.has("book")
}

test "the panel shows the word and the six parts of speech in full, and which are on" {
  var player = in_the_well()
  expect player.press("Star4").count("[ ]") == 6
  screen = player.press("2455")
  expect screen.contains(`Teach the word "star"`)
  expect teaching_panel(screen) == """
    How can it be used?
    1 [ ] adj    adjective      old, as in "old bells"
    2 [x] noun   singular noun  rain, as in "rain falls"
    3 [ ] nouns  plural noun    bells, as in "bells ring"
    4 [x] verb   plain verb     ring, as in "bells ring"
    5 [ ] verbs  singular verb  falls, as in "rain falls"
    6 [ ] adv    adverb         softly, as in "sing softly"

    1-6 turn on or off  Enter teach  Esc cancel
    """
}

test "Enter teaches any one, two or three uses, and otherwise says why not and stays" {
  bits = each(0..64)
  chosen = [1, 2, 3, 4, 5, 6].filter(key => (bits >> (key - 1)) % 2 == 1)
  var player = in_the_well()
  screen = player.press("moon4{chosen.reversed().map(key => "{key}").join("")}{enter}")
  expect screen.contains("A word needs at least one use.") == chosen.is_empty()
  expect screen.contains("A word can have at most 3 uses.") == (chosen.size > 3)
  if 1 <= chosen.size <= 3 {
    labels = chosen.map(key => ["adj", "noun", "nouns", "verb", "verbs", "adv"][key - 1])
    expect not screen.contains(title) and screen.contains("learned moon ({labels.join(", ")}).")
    expect songbook_file.load("book").vocabulary.find("moon") is some(word)
      and word.parts().map(part => part.label) == labels
  } else {
    expect screen.contains(title) and not Fs.files.has("book")
  }
}

test "the panel's keys don't list, replay or save, and Esc leaves all as it was" {
  var player = in_the_well()
  before = player.press(each("Star", "old s{down}", "1old {tab}be"))
  expect player.press("4{enter}1234{enter}").contains(title)
  expect player.press(esc) == before and not Fs.files.has("book")
  expect player.press("4").count("[ ]") == 6
}

test "other keys do nothing in the panel" {
  key = each(
    "a",
    "q",
    " ",
    "?",
    "0",
    "7",
    tab,
    shift_tab,
    backspace,
    ctrl_h,
    delete,
    up,
    down,
    right,
    left,
    home,
    end,
    page_down,
    paste("2{enter}"),
  )
  var player = in_the_well()
  before = player.press("old s{down}")
  open = player.press("4{enter}")
  expect player.press(key) == open and player.press(esc) == before
}

test "teaching leaves the verse, the beat and the letters, and selects the word" {
  var player = in_the_well()
  expect player.press("old {tab}s{down}46{enter}").contains("Say on beat 3: s▏")
  expect player.composer().round == round_of(:well, "old")
  expect not player.press(right).contains("If you say s ")
  _ = player.press("{left}{enter}")
  expect player.composer().round == round_of(:well, "old _ s", vocabulary_of("s adv"))
  expect songbook_file.load("book").rounds.is_empty()
}

test "if the word can't be written, it isn't taught, and the panel stays and says why" {
  var player = in_the_well()
  before = player.press("moon")
  Fs.free_bytes = 0
  screen = player.press("42{enter}")
  expect screen.contains("Not taught:") and screen.contains("2 [x] noun")
  if each(true, false) {
    expect player.press(esc) == before
    _ = player.press("42")
  }

  Fs.free_bytes = 1 << 20
  expect player.press(enter).contains("If you say moon")
}
