# A Round for Three Tunnels

A verse toy for the terminal. You say one word on each beat, and three tunnels give your words back,
each after its own delay. Try to make every column of echoes read as a phrase.

    beat         │ 1       2       3       4       5       6       7       8 loop
    you say      │ old     bells   ring    cold    ___     ___     ___     old
    ∩ far    +3  │                         old     bells   ring    cold    ___
    ∩ middle +2  │                 old     bells   ring    cold    ___     ___
    ∩ near   +1  │         old     bells   ring    cold    ___     ___     ___
                 │                         ✓ +4    ✓ +4    ·       ·       ·

A column reads downward, and scores if it fits one of the ten patterns on the screen: 1 point, and 1
more for each of its words that the verse uses only once. Columns count from when the far tunnel
first answers, for one turn of the verse. The verse loops, so every word is heard in three columns,
and no round can be perfect without words like "light" that have several uses. There are six caves,
with different delays.

## Running it
    stet build                # writes tmp/main
    tmp/main                  # plays, and saves rounds in ./songbook.json
    tmp/main mine.json        # uses another songbook
    tmp/main --print          # prints the saved rounds as poems

It's laid out for a terminal of 80 by 24 or more. For a first round, press Enter for the Well, type
`old bells ring cold light dreams calm`, press Enter, and then press 2.

| Key | |
|-|-|
| letters, arrows | find a word |
| Enter, Space | say it |
| Backspace | take back a letter or a word |
| Tab, Shift-Tab | go to another beat |
| 1 | list the whole vocabulary, or just the suggestions |
| 2 | replay the round |
| 3 | save it, after which it's on the menu |
| ? | help |
| Esc | go back, or quit from the menu |

## What's proved, and what's tested
Proved:
- Each tunnel returns each word after exactly its delay, on every turn, and nothing before that.
- A column earns points if, and only if, its three words fit a pattern.
- A suggested word makes a phrase of every counted column that it completes.
- Putting a word on a beat, or taking it off, leaves the other beats alone.
- Adding a round to a songbook keeps the others, and a songbook's JSON reads back unchanged.

Only tested:
- What the screens show, including the delays and the patterns, and which beat each key acts on.
- How many points a phrase earns, the total, and the order of the suggestions.
- Whether a perfect round is within reach, which is compared with a slower search. Any word can be
  in a perfect round in any cave, and words of one use can't make one by themselves.
- Writing the songbook's file, through crashes, a full disk and several players saving at once.

Checked as it runs: a songbook is refused unless each round has a known cave, known words and the
right length. The parts of speech were marked by hand, and a phrase that fits needn't make sense.
