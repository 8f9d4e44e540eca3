// These tests run the real main as several processes on a simulated machine.
import tasks
import server/scenarios { read_file, start_command }
import ./main

test "players who save at the same moment keep each other's rounds" with scenarios {
  scenarios.run(main.main, autostart: false, () => {
    words = ["owls", "moths", "wolves"]
    players = words.map(_ => start_command("", has_terminal: true))
    _ = tasks.sleep(1s)
    for index, player in players { player.type_text("\r{words[index]} 3\x03") }
    for player in players { expect player.wait_for_exit(1m) == 130 }
    expect read_file("songbook.json") is some(saved) and words.all(word => saved.contains(word))
  })
}
