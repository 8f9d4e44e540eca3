// These tests run the real main as several processes on a simulated machine.
import tasks
import server/scenarios { read_file, run_command }
import ./keys { ctrl_c, enter, esc, teaching }
import ./main
import ./processes { hold_up_writes, start_game, start_games }

test "players who save at the same moment keep each other's rounds" with scenarios {
  scenarios.run(main.main, autostart: false, () => {
    words = ["owls", "moths", "wolves"]
    players = start_games(words.size)
    for index, player in players { player.type_text("{enter}{words[index]} 3{ctrl_c}") }
    for player in players { expect player.wait_for_exit(1m) == 130 }
    expect read_file("songbook.json") is some(saved) and words.all(word => saved.contains(word))
  })
}

test "a player who is stuck in a save doesn't freeze another" with scenarios {
  scenarios.run(main.main, autostart: false, () => {
    other = start_game()
    stuck = hold_up_writes()

    other.type_text("{enter}moths 3{ctrl_c}")
    expect other.wait_for_exit(10s) == 130
    expect other.terminal_output().contains("Not saved, in The Well: moths")
    expect stuck.wait_for_exit(2m) == 130
    expect read_file("songbook.json") is some(saved) and saved.contains("owls")
  })
}

test "players who teach at the same moment keep each other's words, and agree on their uses"
    with scenarios {
  scenarios.run(main.main, autostart: false, () => {
    words = ["sun", "sea", "sky"]
    players = start_games(words.size)
    for index, player in players {
      moon = teaching("moon {["adj", "noun", "nouns"][index]}")
      own = teaching("{words[index]} noun")
      player.type_text("{enter}{moon}{enter}{own}{enter}3{ctrl_c}")
    }

    for player in players { expect player.wait_for_exit(1m) == 130 }
    printed = run_command("--print")
    expect printed.exit_code == 0
      and words.all(word => printed.stdout.contains("\nmoon {word} ___"))
  })
}

test "a teaching gives up behind a player who is stuck in a save" with scenarios {
  scenarios.run(main.main, autostart: false, () => {
    other = start_game()
    stuck = hold_up_writes()

    other.type_text("{enter}{teaching("moon noun")}")
    _ = tasks.sleep(4s)
    expect other.terminal_output().contains("Not taught:")
    other.type_text(ctrl_c)
    expect other.wait_for_exit(10s) == 130 and stuck.wait_for_exit(2m) == 130
    expect read_file("songbook.json") is some(saved) and not saved.contains("moon")
  })
}

// Runs a game that teaches moon.
fn teach_moon() {
  teacher = start_game()
  teacher.type_text("{enter}{teaching("moon noun")}{ctrl_c}")
  expect teacher.wait_for_exit(1m) == 130
}

test "a word that's forgotten as others save and teach costs them no round or word" with scenarios {
  scenarios.run(main.main, autostart: false, () => {
    teach_moon()
    var keys = [
      "{enter}moon5{ctrl_c}",
      "{enter}pale moon 3{ctrl_c}",
      "{enter}{teaching("sea noun")}{enter}3{ctrl_c}",
    ]
    keys.swap(0, each(0..3))
    players = start_games(keys.size)
    for index, player in players { player.type_text(keys[index]) }
    for player in players { expect player.wait_for_exit(1m) == 130 }
    printed = run_command("--print")
    expect printed.exit_code == 0
    expect printed.stdout.contains("\npale moon ___") and printed.stdout.contains("\nsea ___")
  })
}

test "a forgetting gives up behind a player who is stuck in a save" with scenarios {
  scenarios.run(main.main, autostart: false, () => {
    teach_moon()
    other = start_game()
    stuck = hold_up_writes()

    other.type_text("{enter}moon5")
    _ = tasks.sleep(2s)
    expect not other.terminal_output().contains("forgotten")
    _ = tasks.sleep(2s)
    expect other.terminal_output().contains("Not forgotten:")
    other.type_text(ctrl_c)
    expect other.wait_for_exit(10s) == 130 and stuck.wait_for_exit(2m) == 130
    expect read_file("songbook.json") is some(saved) and saved.contains("moon")
  })
}

test "leaving doesn't wait for a player who is stuck in a save" with scenarios {
  scenarios.run(main.main, autostart: false, () => {
    other = start_game()
    other.type_text("{enter}moths 3")
    _ = tasks.sleep(1s)
    stuck = hold_up_writes()

    other.type_text(esc)
    _ = tasks.sleep(200ms)
    other.type_text("q")
    expect other.wait_for_exit(200ms) == 0 and stuck.wait_for_exit(2m) == 130
  })
}
