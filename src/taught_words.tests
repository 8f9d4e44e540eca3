// Taught words from the player's side: in play, across games, and in a songbook that's shared.
import io
import system { FakeDisk, FakeLog }
import ./keys { down, end, enter, esc, teaching, teaching_as }
import ./player { Player, at_the_menu, in_the_well }
import ./round { Round }
import ./samples { round_of, vocabulary_of }
import ./screen_parts { notice_of }
import ./songbook_file
import ./vocabulary

with Fs, Disk, FileInfo, FileControl = FakeDisk.new(), Log = FakeLog.new()

test "a taught word scores, and its round comes back from a copy of the songbook" {
  var player = in_the_well()
  screen = player.press("old {teaching("trees nouns")}")
  expect screen.contains("Say on beat 2: trees▏") and screen.contains("If you say trees")
  expect player.composer().round == round_of(:well, "old")
  book = songbook_file.load("book")
  expect book.vocabulary == vocabulary_of("trees nouns") and book.rounds.is_empty()

  expect player.press("{enter}ring cold light dreams calm 3")
    .contains("7 of 7 phrases   score 28 of 28")
  io.make_folders("elsewhere")
  io.save("elsewhere/book", io.read("book"))
  var later = at_the_menu("elsewhere/book")
  expect later.press("").contains("28 of 28  old trees ring cold light dreams calm")
  _ = later.press("{end}{enter}2")
  expect later.wait(3).contains("▸ old trees ring ✓ +4")

  var stranger = in_the_well("another")
  expect stranger.press("trees").contains("No word in the vocabulary")
}

test "taught words are suggested where they suit, in this game and the next" {
  var teacher = in_the_well()
  _ = teacher.press("{teaching("trees nouns")}{esc}{teaching("bloom noun verb")}{esc}")
  var player = if each(true, false) { teacher } else { in_the_well() }
  expect player.press("").contains("141 suggested")
  expect player.press("old bells ").contains("▏ 49 suggested")
  names = player.composer().choices().map(word => copy word.name())
  expect names.has("bloom") and not names.has("trees")

  screen = player.press("{esc}0{down}{enter}")
  expect screen.starts_with("The Cellar") and screen.contains("141 suggested")
}

test "the advice counts a taught word whose uses no built-in word has" {
  var player = in_the_well()
  expect player.press("bend still velvet glass burns tame")
    .contains("A perfect round needs another word here.")
  expect player.press("{esc}{teaching("dead adj nouns")}{esc}tame")
    .contains("A perfect round is within reach.")
  screen = player.press(enter)
  expect screen.contains("Say on beat 7: ▏ 1 suggested") and screen.contains("If you say dead")
  expect player.press(enter).contains("score 28 of 28")
}

test "when two players teach one word, the first one's uses stand" {
  var first = in_the_well(), second = in_the_well(), third = in_the_well()
  expect first.press("{teaching("moon noun")}{esc}pale moon turns pale moon 3")
    .contains("2 of 7 phrases   score 4 of 28")

  screen = second.press("pale {teaching("moon verb")}")
  expect screen.contains("Someone has already taught moon (noun), and that stands.")
  expect second.press("{enter}turns ").contains("1 of 7 phrases")
  _ = second.press(teaching("sea noun"))
  expect third.press(teaching("moon noun")).contains("The tunnels have learned moon (noun).")

  book = songbook_file.load("book")
  expect book.vocabulary == vocabulary_of("moon noun, sea noun")
  expect book.rounds.map(round => round.score()) == [4]
}

test "a songbook that's removed gets the game's words back, and one that disagrees is left alone" {
  var player = in_the_well()
  _ = player.press("{teaching("moon noun")}{esc}pale moon turns ")
  io.remove("book")
  _ = player.press("3")
  expect songbook_file.load("book").rounds.map(round => round.score()) == [4]

  io.remove("book")
  _ = songbook_file.teach("book", vocabulary_of("sun noun"), "moon", [:verb])
  before = io.read("book")
  expect player.press("3")
    .contains("Not saved: the songbook gives moon other uses than this game does")
  expect player.press(teaching("sea noun"))
    .contains("Not taught: the songbook gives moon other uses")
  expect player.press("{esc}{esc}1").contains("140 from the whole vocabulary")
  expect io.read("book") == before and player.press(esc).contains("This round isn't saved")
}

test "a word can't be taught until the songbook's folder exists" {
  var player = in_the_well("songs/book")
  screen = player.press(teaching("moon noun"))
  expect screen.contains("Teach the word") and screen.contains("no such file or folder")
  expect player.press(esc).contains("No word in the vocabulary")
  io.make_folders("songs")
  expect player.press(teaching_as("noun")).contains("If you say moon")
}

type Name = moon | sea | sky

table Use | key: Str {
  noun    | "2"
  verb    | "4"
}

type Seat = left | right

type Step =
  | teach(Seat, Name, Use)
  | forget(Seat, Name)
  | say(Seat, Name)
  | say_and_save(Seat, Name)
  | remove_file

type Steps = List<Step> where it.size <= 12

// Each word's one use, by its name.
type Glossary = Map<Text, Text>

fn glossary_of(known: vocabulary.Vocabulary) -> Glossary {
  Map.of_pairs(
    known.taught.map((name, parts) => (copy name[..], parts.map(part => part.label).join(" ")))
  )
}

// Gives each side the other's words, unless they disagree about one.
fn share(edit game: Glossary, edit file: Glossary) -> Bool {
  if game.any((name, use) => file.has(name) and file[name] != use) { return false }
  for name, use in game { file[name] = use }
  game = copy file
  true
}

// Returns how the player's message begins. `is_said` is whether a saved round or the open one has
// the word.
fn forget(edit game: Glossary, edit file: Glossary, name: Str, is_said: Bool) -> Text {
  use = game.get(name) else return "That isn't a taught word."
  stands = file.has(name) and file[name] != use
  var others = game.filter((other, _) => other != name)
  if stands {
    if share(edit others, edit file) { game = copy file } else { game[name] = file[name] }
    return "The songbook has {name} ({file[name]})"
  }

  if is_said or not share(edit others, edit file) { return "Not forgotten:" }
  file.swap_remove(name)
  game = copy file
  "The tunnels have forgotten {name} ({use})"
}

fn names_in(round: Round) -> List<Text?> {
  round.verse.map(said => said.map(word => copy word.name()))
}

test "two games and their songbook hold just the words and rounds that they should" (steps: Steps) {
  // Two games that have a word from the start soon come to disagree about it.
  for has_moon in [false, true] {
    io.remove("book")
    if has_moon {
      _ = songbook_file.teach("book", vocabulary.Vocabulary {}, "moon", [:noun])
    }

    check_steps([in_the_well(), in_the_well()], steps)
  }
}

test "they do too if the games begin by disagreeing about two words" (steps: Steps) {
  _ = songbook_file.teach("book", vocabulary_of("moon noun, sea noun"), "sky", [:noun])
  left = in_the_well()
  io.remove("book")
  _ = songbook_file.teach("book", vocabulary_of("moon verb"), "sea", [:verb])
  check_steps([left, in_the_well()], steps)
}

fn check_steps(take players: List<Player>, steps: Steps) {
  var file = glossary_of(songbook_file.load("book").vocabulary), rounds = List<Round>()
  var games = players.map(player => glossary_of(player.composer().vocabulary))
  for step in steps {
    match step {
      :teach(seat, word, use) => {
        edit player = players[Int(seat)]
        edit game = games[Int(seat)]
        expect player.press("{word.name}4").contains("Teach the word") == not game.has(word.name)
        if not game.has(word.name) {
          agrees = share(edit game, edit file)
          expect player.press("{use.key}{enter}").contains("Not taught:") == not agrees
          if agrees {
            game[word.name] = file.get_or_insert(word.name, use.name)
          } else {
            _ = player.press(esc)
          }
        }

        _ = player.press(esc)
      }
      :forget(seat, word) => {
        edit player = players[Int(seat)]
        verse = names_in(player.composer().round)
        is_said = verse.has(word.name) or rounds.any(round => names_in(round).has(word.name))
        message = forget(edit games[Int(seat)], edit file, word.name, is_said)
        expect notice_of(player.press("{word.name}5")).starts_with(message)
        expect names_in(player.composer().round) == verse
        _ = player.press(esc)
      }
      :say(seat, word) => if games[Int(seat)].has(word.name) {
        _ = players[Int(seat)].press("{word.name} ")
      }
      :say_and_save(seat, word) => {
        edit player = players[Int(seat)]
        edit game = games[Int(seat)]
        said = if game.has(word.name) { word.name } else { "old" }
        agrees = share(edit game, edit file)
        expect player.press("{said} 3").contains("Not saved:") == not agrees
        if agrees { rounds.push_unique(player.composer().round) }
      }
      :remove_file => {
        io.remove("book")
        file.clear()
        rounds.clear()
      }
    }

    book = songbook_file.load("book")
    expect book.rounds == rounds and glossary_of(book.vocabulary) == file
    for seat, player in players {
      composer = player.composer()
      expect glossary_of(composer.vocabulary) == games[seat]
      expect composer.round.verse.all(
        said => said is none or (said is some(word) and composer.vocabulary.has(word))
      )
    }
  }
}
