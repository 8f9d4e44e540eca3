// These tests run the real main on a fake terminal. Time is simulated, so waiting takes no time.
import sockets { FakeSignals }
import system { FakeDisk, FakeEnv, FakeLog, FakeStdin, FakeStdout }
import unix { FakeTerminal }
import ./keys { ctrl_c, enter, esc, teaching }
import ./model { song_of, spelled }
import ./round { Cave }
import ./samples { Slips, round_of, spoiled_round }
import ./songbook_file
import ./vocabulary { Vocabulary }

with Env = FakeEnv.new(),
  Fs, Disk, FileInfo, FileControl = FakeDisk.new(),
  Log = FakeLog.new(),
  Signals = FakeSignals.new(),
  Stdin = FakeStdin { input: [], stays_open: true },
  Stdout, Console = FakeStdout.new(),
  Terminal = FakeTerminal.new()

test "Esc quits, and the terminal is put back" {
  // If the key were lost, the program would rightly keep running.
  run_as_written()
  Stdin.after(1s, esc)
  expect main() == 0 and Terminal.mode is :normal
  expect Stdout.out.contains("The Well")
}

test "Ctrl-C isn't a success" {
  run_as_written()
  Stdin.after(1s, ctrl_c)
  expect main() == 130
}

test "the terminal is put back after SIGTERM" {
  run_as_written()  // If the signal were lost, the program would rightly keep running.
  Signals.after(1s, :term)
  _ = main()
  expect Terminal.mode is :normal and Signals.exit_signal == :term
}

test "it says so if there's no terminal" {
  Terminal.attached = false
  expect main() == 1 and Log.lines.any(line => line.contains("can't use the terminal"))
}

test "a round saved in one run is on the menu in the next" {
  run_as_written()
  Stdin.after(1s, "{enter}old bells ring 3")
  Stdin.after(2s, ctrl_c)
  expect main() == 130 and not Stdout.out.contains("Not saved")

  Stdout.out.clear()
  Stdin.after(1s, "q")
  expect main() == 0 and Stdout.out.contains("old bells ring ___")
}

test "a round is saved in the file that's named, and no other" {
  run_as_written()
  Env.arguments = ["mine.json"]
  Stdin.after(1s, "{enter}owls 3{ctrl_c}")
  expect main() == 130 and not Fs.files.has("songbook.json")
  expect songbook_file.load("mine.json").rounds == [round_of(:well, "owls")]
}

test "after Ctrl-C, an unsaved verse is printed" {
  run_as_written()
  Stdin.after(1s, "{enter}old bells {ctrl_c}")
  expect main() == 130 and not Fs.files.has("songbook.json")
  expect Stdout.out.ends_with("Not saved, in The Well: old bells ___ ___ ___ ___ ___\n")
}

test "Ctrl-C in the teaching panel prints the verse, and teaches nothing" {
  run_as_written()
  Stdin.after(1s, "{enter}old moon42{ctrl_c}")
  expect main() == 130 and not Fs.files.has("songbook.json")
  expect Stdout.out.ends_with("Not saved, in The Well: old ___ ___ ___ ___ ___ ___\n")
}

test "it won't start on a file that isn't a songbook" {
  run_as_written()
  Fs.files["songbook.json"] = copy "shopping list".bytes
  expect main() == 1 and Log.lines.any(line => line.contains("can't read the songbook"))
}

test "--print writes out the rounds in the file that's named, with no terminal" {
  run_as_written()
  Terminal.attached = false
  Env.arguments = ["--print", "mine.json"]
  expect main() == 1 and Log.lines.any(line => line.contains("no rounds are saved"))

  _ = songbook_file.save(
    "mine.json",
    Vocabulary {},
    round_of(:well, "old bells ring cold light softly"),
  )
  expect main() == 0
  expect Stdout.out == """
    The Well: echoes after 1, 2 and 3 beats
    old bells ring cold light softly ___

      old bells ring
      bells ring cold
      ring cold light
      (cold light softly)
      (light softly ___)
      (softly ___ old)
      (___ old bells)

    score 12 of 28

    """
}

test "a songbook that an earlier run wrote is read" {
  run_as_written()
  Env.arguments = ["--print"]
  well = `{"cave":"well","verse":["old","bells","ring",null,null,null,null]}`
  mine = `{"cave":"salt_mine","verse":[null,"owls",null,null,null,null,null,null,"calm"]}`
  Fs.files["songbook.json"] = concat([`{"rounds":[`, well, ",", mine, "]}"])
  expect main() == 0
  expect Stdout.out.contains("\nold bells ring ___ ___ ___ ___\n")
  expect Stdout.out.contains("\n___ owls ___ ___ ___ ___ ___ ___ calm\n")
}

test "--print gives the columns that uneven delays make" {
  run_as_written()
  Env.arguments = ["--print"]
  _ = songbook_file.save(
    "songbook.json",
    Vocabulary {},
    round_of(:viaduct, "old stars bells ring softly _ owls wake pale old"),
  )
  expect main() == 0
  expect Stdout.out == """
    The Viaduct: echoes after 2, 3 and 5 beats
    old stars bells ring softly ___ owls wake pale old

      old bells ring
      stars ring softly
      (bells softly ___)
      (ring ___ owls)
      softly owls wake
      (___ wake pale)
      (owls pale old)
      (wake old old)
      (pale old stars)
      (old stars bells)

    score 11 of 40

    """
}

test "--print gives the model's columns in every cave, with the oldest round first" (slips: Slips) {
  run_as_written()
  Env.arguments = ["--print"]
  var expected = List<Text>()
  for cave in Cave.all {
    saved = spoiled_round(cave, slips)
    _ = songbook_file.save("songbook.json", Vocabulary {}, saved)

    song = song_of(saved)
    expected.push("{cave.title}: echoes after {cave.near}, {cave.middle} and {cave.far} beats")
    expected.push(song.verse.map(word => spelled(word)).join(" "))
    for beat in cave.far..cave.far + cave.slots {
      expected.push(
        if song.has_phrase(beat) { "  {song.line(beat)}" } else { "  ({song.line(beat)})" }
      )
    }

    expected.push("score {song.points_of_a_turn().sum()} of {4 * cave.slots}")
  }

  expect main() == 0
  expect Stdout.out.lines().filter(line => not line.is_empty()).join("\n") == expected.join("\n")
}

test "--print gives a round's taught words, from the songbook alone" {
  run_as_written()
  Stdin.after(
    1s,
    "{enter}old {teaching("trees nouns")}{enter}ring cold light dreams calm 3{ctrl_c}",
  )
  expect main() == 130

  Stdout.out.clear()
  Fs.files["copy.json"] = Fs.files.swap_remove("songbook.json") else panic("nothing was saved")
  Env.arguments = ["--print", "copy.json"]
  expect main() == 0 and Stdout.out.ends_with("score 28 of 28\n")
  expect Stdout.out.contains("\nold trees ring cold light dreams calm\n\n  old trees ring\n")
}

test "teaching a word to a songbook of the first version doesn't change what --print gives" {
  run_as_written()
  Fs.files["songbook.json"] = copy `{"rounds":[{"cave":"well","verse":["old","bells","ring","cold","light","dreams","calm"]}]}`.bytes
  Env.arguments = ["--print"]
  expect main() == 0
  before = Stdout.out

  Env.arguments = []
  Stdin.after(1s, "{enter}{teaching("moon noun")}{ctrl_c}")
  expect main() == 130 and songbook_file.load("songbook.json").vocabulary.find("moon") is not none

  Stdout.out.clear()
  Env.arguments = ["--print"]
  expect main() == 0 and Stdout.out == before
}
