// A player for the tests of the screens.
import extra/term_ui as ui
import extra/tui { Frame }
import ./composer { Composer }
import ./keys { end, enter }
import ./round { Round }
import ./songbook { Songbook }
import ./songbook_file
import ./view { App, composer_of }
import ./vocabulary { Vocabulary }

pub data Player { app: App, session: ui.Session }

// At the menu, on an 80 by 24 terminal.
pub fn Player.new(take book: Songbook, path: Path = "book") -> Player {
  var player = Player { app: App.new(path, book, 1), session: ui.Session.new((80, 24)) }
  _ = player.frame()
  player
}

// Has just started the program on this songbook.
pub fn at_the_menu(path: Path = "book") -> Player { Player.new(songbook_file.load(path), path) }

// Has started the program on this songbook, and opened a blank round in the Well.
pub fn in_the_well(path: Path = "book") -> Player {
  var player = at_the_menu(path)
  _ = player.press(enter)
  player
}

pub fn book_with(round: Round, known: Vocabulary = Vocabulary {}) -> Songbook {
  var book = Songbook.new()
  book.learn(known)
  book.add_round(round)
  book
}

// Has just opened this round from the menu. The game takes it for saved, but no file is written.
pub fn Player.writing(round: Round, known: Vocabulary = Vocabulary {}) -> Player {
  var player = Player.new(book_with(round, known))
  _ = player.press("{end}{enter}")
  player
}

pub fn Player.composer(self) -> Composer { composer_of(@app) }

pub fn Player.frame(edit self) -> Frame {
  @session.render((edit provider) => with ui.View = edit provider { view.show(edit @app) })
}

// Returns the screen after these keys.
pub fn Player.press(edit self, keys: Str) -> Text {
  @session.send_keys(keys, uses_alt: false)
  @frame().text()
}

// Returns the screen after this many beats of a replay, each of this length.
pub fn Player.wait(edit self, beats: Size, length: Duration = 1s) -> Text {
  for _ in 0..beats {
    @session.advance(length)
    _ = @frame()
  }

  @frame().text()
}

// The strip highlights the singer's row and each tunnel's.
const highlighted_strip_rows = 4

pub fn Player.highlighted_in_strip(edit self) -> List<Text> {
  ui.highlighted_text(@frame()).lines()[..highlighted_strip_rows].map(line => copy line)
}

// The word that's highlighted in the list, after its marks.
pub fn Player.highlighted_word(edit self) -> Text? {
  shown = ui.highlighted_text(@frame())
  lines = shown.lines()
  tile = try lines.get(highlighted_strip_rows)
  copy try tile.words().get(1)
}
