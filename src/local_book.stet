// The game's own copy of its songbook, and the one place that says whether the open round is saved.
import ./poem
import ./round { Round }
import ./songbook { Songbook }
import ./songbook_file { Outcome }

// The songbooks are frozen because the App is copied at each key, even one that's dropped.
pub type LocalBook {
  pub readonly path: Path,
  // The menu's rounds and the game's words. It's what the file held at the start or after the last
  // write, but for words that were settled and rounds that were added to the menu since.
  pub readonly book: Frozen<Songbook>,
  // What the file held when the player last went to leave, unless there's been a write since.
  last_look: Frozen<Songbook>? = none,
  doubts: Doubts = Doubts {},
}

// Reasons to call the open round unsaved, whatever the file seems to hold. They last until a save
// succeeds or a round is opened.
type Doubts {
  // There's no telling what a failed save has left on the disk.
  has_save_failed: Bool = false,
  // The verses that were unsaved as the player went to leave. They're kept as text, so that one
  // still matches after a word of it takes other uses. They're all in the open round's cave.
  missed_verses: Set<Text> = Set(),
}

// A blank round has nothing to lose, and is never saved.
pub type SaveStatus = blank | saved | unsaved

pub fn LocalBook.new(path: Path, take book: Songbook) -> LocalBook {
  LocalBook { path, book: Frozen.of(book) }
}

// As far as the game knows without reading the file.
pub fn LocalBook.status(self, open: Round) -> SaveStatus {
  if open.is_blank() { return :blank }
  if @doubts.has_save_failed or @doubts.missed_verses.has(poem.verse(open)) { return :unsaved }
  is_held = match @last_look {
    // A look brings no words, so the file may give one of the round's other uses.
    some(file) => file.holds(open)
    none => @is_on_menu(open)
  }

  if is_held { :saved } else { :unsaved }
}

// The open round takes its words from `book`, so `==` agrees with `holds` here, and is quicker.
fn LocalBook.is_on_menu(self, open: Round) -> Bool { @book.rounds.has(open) }

// Gives the status by what the file holds now. It leaves the menu and the game's words alone.
pub fn LocalBook.look_before_leaving(edit self, open: Round) -> SaveStatus {
  claim never uses files except [files.read]

  if open.is_blank() { return :blank }
  @last_look = Frozen.of(songbook_file.look(@path))
  status = @status(open)
  if status is :unsaved { @doubts.missed_verses.add(poem.verse(open)) }
  status
}

// For a round that a look has found, which the menu lacks if it was another player who saved it.
pub fn LocalBook.add_to_menu(edit self, open: Round) {
  // Even an edit that adds nothing would copy the whole songbook.
  if not @is_on_menu(open) { @book.edit_value(book => book.add_round(open)) }
}

pub fn LocalBook.adopt(edit self, take outcome: Outcome) {
  match take outcome {
    :written(book) => (@book, @last_look) = (Frozen.of(book), none)
    :settled(name, parts) => @book = Frozen.of(@book.with_uses(name, parts))
  }
}

pub fn LocalBook.note_failed_save(edit self) { @doubts.has_save_failed = true }

pub fn LocalBook.clear_doubts(edit self) { @doubts = Doubts {} }
