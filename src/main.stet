// tunnels [--print] [FILE]
//
// Runs the toy on the terminal until the player quits. Rounds and taught words are kept in FILE.
import cli
import io
import screen_io { ScreenIo }
import terminal
import extra/term_ui as ui
import ./poem
import ./songbook { Songbook }
import ./songbook_file
import ./type_ahead { KeySeparator, ReadTimes, Reads }
import ./view { App }

// Nothing else can write over a songbook, or remove one.
claim never uses files except [
  songbook_file.load,
  songbook_file.look,
  songbook_file.save,
  songbook_file.teach,
  songbook_file.forget,
]

// A verse toy: your words come back from three tunnels, and the echoes must form phrases.
data Options {
  file: cli.File?,  // the songbook for rounds and taught words (default: songbook.json)
  print: Bool,      // print the saved rounds as poems, instead of playing
}

Options is cli.Cli { file as "FILE" }

// How long the program has to finish after a signal such as SIGTERM.
const time_to_stop = 5s

// Takes over the terminal, runs the view until it ends, and then puts the terminal back.
fn run_on_screen(edit app: App) -> ui.Ending {
  (ending, received) = terminal.full_screen(time_to_stop, screen => with ScreenIo = screen.io() {
    with Reads = ReadTimes.new(), ScreenIo = KeySeparator {} {
      ui.run(edit app, (edit draft, edit provider) => with ui.View = edit provider {
        view.show(edit draft)
      })
    }
  })

  // If a signal stopped the program, it exits by that signal once main has returned.
  if received is some(signal) { Signals.exit_with_signal(signal) }
  ending
}

fn print_poems(book: Songbook) -> u8 {
  if book.rounds.is_empty() {
    return io.report(1, "tunnels: no rounds are saved there yet")
  }

  io.write_stdout(book.rounds.map(round => poem.text(round)).join("\n\n")) catch e {
    return io.report(1, "tunnels: output was lost: {e}")
  }

  0
}

fn main() -> u8 {
  options = cli.read<Options>("tunnels") catch e { return cli.report(e) }
  path: Path = options.file?.path() else "songbook.json"
  book = songbook_file.load(path) catch e {
    return io.report(1, "tunnels: can't read the songbook {path.display()}: {e}")
  }

  if options.print { return print_poems(book) }

  var app = App.new(path, book, Random.below(1 << 32))
  ending = run_on_screen(edit app) catch e {
    return io.report(1, "tunnels: can't use the terminal: {e}")
  }

  // Ctrl-C and signals don't ask about saving, so leave the words where they can be found.
  if app.look_for_unsaved_round() is some(unsaved) {
    Console.print("Not saved, in {unsaved.cave.title}: {poem.verse(unsaved)}")
  }

  match ending {
    :quit => 0
    :interrupted => 130  // as a shell reports Ctrl-C
  }
}
