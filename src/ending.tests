// How one game ends, in the cases that need it to run as a process. The rest are in main.tests,
// whose fakes can't share a file with a simulated machine.
import tasks
import server/scenarios { read_file, write_file }
import ./keys { ctrl_c, down, enter, esc }
import ./main
import ./processes { press, start_game }

test "q quits from the menu but not from the help, which leaves the menu as it was" with scenarios {
  scenarios.run(main.main, autostart: false, () => {
    game = start_game()
    menu = press(game, "{down}{down}")
    help = press(game, "?")
    expect help.contains("How to play") and press(game, "q") == help
    expect press(game, "?") == menu and press(game, enter).starts_with("The Salt Mine")
    expect press(game, esc) == menu
    game.type_text("q")
    expect game.wait_for_exit(1s) == 0
  })
}

test "a saved verse is printed at the end if its songbook has been spoiled" with scenarios {
  scenarios.run(main.main, autostart: false, () => {
    player = start_game()
    player.type_text("{enter}old bells ring 3")
    _ = tasks.sleep(1s)
    write_file("songbook.json", "junk")
    if each(true, false) {
      player.type_text(ctrl_c)
      expect player.wait_for_exit(1s) == 130
    } else {
      player.signal(:term)
      _ = player.wait_for_exit(1s)
    }

    expect player.terminal_output().contains("Not saved, in The Well: old bells ring ___")
    expect read_file("songbook.json") == "junk"
  })
}
