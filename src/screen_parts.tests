// Reads the parts of an 80 by 24 screen. Their places are written out here, and not taken from the
// code that draws them, so that a test fails if one moves. Rows and columns count from 0.

// The rows from `first` up to `end`, without their trailing spaces.
fn rows(screen: Str, first: Size, end: Size) -> Text {
  screen.lines()[first..end].map(line => line.trim_end()).join("\n")
}

// What's in `width` cells of a row, without the spaces around it.
fn text_at(screen: Str, row: Int, left: Int, width: Size) -> Text {
  cells = screen.lines()[row].char_list()
  var text = ""
  for cell in cells[min(left, cells.size)..].first_items(width) { text.push_char(cell) }
  text.trim()
}

// The same for each row of a box.
fn box_at(screen: Str, top: Int, height: Size, left: Int, width: Size) -> List<Text> {
  List.filled_by(height, row => text_at(screen, top + row, left, width))
}

// The menu.

pub fn saved_rounds_listed(screen: Str) -> List<Text> {
  screen.lines().filter(line => line.contains("♪")).map(line => copy line)
}

// An open round, whether it's being written or replayed.

pub fn heading_of(screen: Str) -> Text { screen.lines()[0] }

pub fn notice_of(screen: Str) -> Text { rows(screen, 1, 2) }

pub fn below_notice(screen: Str) -> Text { rows(screen, 2, 24) }

pub fn strip_of(screen: Str) -> Text { rows(screen, 2, 8) }

pub fn tunnel_labels(screen: Str) -> List<Text> {
  box_at(screen, top: 4, height: 3, left: 0, width: 13)
}

// A beat's number, its word, its three echoes and its mark.
pub fn strip_column(screen: Str, place: Size) -> List<Text> {
  box_at(screen, top: 2, height: 6, left: 15 + 8 * place, width: 8)
}

pub fn last_rows(screen: Str, count: Size) -> Text { rows(screen, 24 - count, 24) }

// Writing a round.

pub fn preview_title(screen: Str) -> Text { text_at(screen, row: 9, left: 0, width: 40) }

pub fn preview_lines(screen: Str) -> List<Text> {
  box_at(screen, top: 10, height: 3, left: 0, width: 40)
}

pub fn advice_of(screen: Str) -> Text { text_at(screen, row: 14, left: 0, width: 40) }

pub fn pattern_rows(screen: Str) -> List<Text> {
  box_at(screen, top: 10, height: 5, left: 42, width: 38)
}

pub data ListedPattern { is_ticked: Bool, labels: Text }

// There's room for ten, two to a row.
pub fn listed_patterns(screen: Str) -> List<ListedPattern> {
  List.filled_by(10, place => {
    (row, left) = (10 + place / 2, 42 + place % 2 * 19)
    ListedPattern {
      is_ticked: text_at(screen, row, left, width: 1) == "✓",
      labels: text_at(screen, row, left + 1, width: 18),
    }
  })
}

// With its title.
pub fn word_list_of(screen: Str) -> Text { rows(screen, 15, 24) }

pub fn first_row_of_words(screen: Str) -> Text { rows(screen, 16, 17) }

// What's in each place of the list of words, in reading order.
pub fn tile_texts(screen: Str) -> List<Text> {
  // There are two to a row when a word's uses need the room.
  across = if text_at(screen, row: 16, left: 29, width: 10).is_empty() { 2 } else { 3 }
  width = 79 / across
  var texts = List<Text>()
  for row in 16..23 {
    if screen.lines()[row].starts_with("No word suits") { continue }
    for place in 0..across { texts.push(text_at(screen, row, place * width, width)) }
  }

  texts
}

pub fn teaching_panel(screen: Str) -> Text {
  box_at(screen, top: 7, height: 9, left: 11, width: 58).join("\n")
}

// A replay.

// The words in the tunnels' mouths, from left to right.
pub fn mouths(screen: Str) -> Text {
  rows(screen, 12, 13).replace("█", "").words().list().join(" ")
}

// The far tunnel's place is 0.
pub fn mouth_and_caption(screen: Str, place: Size) -> (Text, Text) {
  left = 6 + 24 * place
  (
    text_at(screen, row: 12, left: left + 2, width: 16),
    text_at(screen, row: 14, left: left, width: 20),
  )
}

// The left half, and then the right.
pub fn poem_lines(screen: Str) -> List<Text> {
  [0, 40]
    .flat_map(half => box_at(screen, top: 16, height: 7, left: half, width: 40))
    .filter(line => not line.is_empty())
}
