# A Round for Three Tunnels

A verse toy for the terminal. You say one word on each beat, and three tunnels give your words back,
each after its own delay. Try to make every column of echoes read as a phrase.

    beat         │ 1       2       3       4       5       6       7       8 loop
    you say      │ old     bells   ring    cold    ___     ___     ___     old
    ∩ far    +3  │                         old     bells   ring    cold    ___
    ∩ middle +2  │                 old     bells   ring    cold    ___     ___
    ∩ near   +1  │         old     bells   ring    cold    ___     ___     ___
                 │                         ✓ +4    ✓ +4    ·       ·       ·

A column reads downward, and scores if it fits one of the ten patterns on the screen: 1 point, and 1
more for each of its words that the verse uses only once. Columns count from when the far tunnel
first answers, for one turn of the verse. The verse loops, so every word is heard in three columns,
and no round can be perfect without words like "light" that have several uses. There are six caves,
with different delays.

## Running it
    stet build                # writes tmp/main
    tmp/main                  # plays, and saves rounds in ./songbook.json
    tmp/main mine.json        # uses another songbook
    tmp/main --print          # prints the saved rounds as poems

It's laid out for a terminal of 80 by 24 or more. For a first round, press Enter for the Well, type
`old bells ring cold light dreams calm`, press Enter, and then press 2.

| Key | |
|-|-|
| letters, arrows | find a word |
| Enter, Space | say it |
| Backspace | take back a letter or a word |
| Tab, Shift-Tab | go to another beat |
| 1 | list the whole vocabulary, or just the suggestions |
| 2 | replay the round |
| 3 | save it, after which it's on the menu |
| ? | help |
| Esc | go back, or quit from the menu |

A paste is ignored, so type your words. Closing the terminal saves nothing, so press 3 first. A
songbook that can't be written doesn't stop the game from starting: you're told when it first has
something to write there.

## What's proved, and what's tested
The proofs are about the rules, for every verse in every cave. They stop short of the screen, the
keys and the disk.

Proved:
- Each tunnel returns each word after exactly its delay, on every turn, and nothing before that.
- A column earns points if, and only if, its three words fit a pattern. It then earns 1, and 1 more
  for each of its words that the verse uses only once.
- The score adds up one turn of columns, from when the far tunnel first answers. That misses no
  phrase, since none comes earlier and later columns only repeat those. A round is perfect just when
  they're all phrases.
- An unfinished column is judged hopeless just when no words could make it a phrase.
- The suggestions are exactly the words that make a phrase of every counted column that they
  complete, each listed once.
- Saying a word puts the selected word on the current beat. Taking one back clears that beat, or the
  one before it if it's empty. Neither changes another beat, and typing or moving changes none.
- Every cave has a perfect round, and one is judged within reach just when some words in the gaps
  would make one. Otherwise "another word here" means that changing this beat would do. "Try beat N
  again" means that changing that one would. "Change this and beat N" means that those two would,
  and no one beat would. "Redo several beats" means that no one beat would do, even along with this
  one. All of that is about the verse with the selected word said.
- The rules, the suggestions and the moves can't panic. Nor can the search for a perfect round, unless
  it runs out of stack: it goes one call deeper for each gap. The screens aren't covered.
- Adding a round to a songbook keeps the others, and a songbook's JSON reads back unchanged. Nothing
  but a save writes a file, and a save succeeds only if its update of the file did. It asks to wait
  no more than 5 seconds for its turn.

Only tested:
- What the player reads. The strip as it scrolls, the replay, the suggestions and their marks, the
  preview and its ticks, the advice, the score and `--print` are read back in every cave, and compared
  with a plain model of the rules (src/model.tests). That shares the program's tables, and none of its
  logic. The delays and the patterns on the screen are compared with those tables.
- Which key does what, which word is selected, and where the cursor goes after a word is said.
- That leaving a round asks first if it isn't saved.
- The order of the suggestions, and which beat the advice names when several would do.
- Any word can be in a perfect round in any cave, and words of one use can't make one by themselves.
  Each cave's top score can be reached.
- That a save adds to what the file holds, through crashes, a full disk and several players saving at
  once, and that the menu opens the round that was picked.

Checked as it runs: a songbook is refused unless each round has a known cave, known words and the
right length. The parts of speech were marked by hand, and a phrase that fits needn't make sense.
