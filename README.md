# A Round for Three Tunnels

A verse toy for the terminal. You say one word on each beat, and three tunnels give your words back,
each after its own delay. Try to make every column of echoes read as a phrase.

    beat         │ 1       2       3       4       5       6       7       8 loop
    you say      │ old     bells   ring    cold    ___     ___     ___     old
    ∩ far    +3  │                         old     bells   ring    cold    ___
    ∩ middle +2  │                 old     bells   ring    cold    ___     ___
    ∩ near   +1  │         old     bells   ring    cold    ___     ___     ___
                 │                         ✓ +4    ✓ +4    ·       ·       ·

A column reads downward, and scores if it fits one of the ten patterns on the screen: 1 point, and 1
more for each of its words that the verse uses only once. Columns count from when the far tunnel
first answers, for one turn of the verse. The verse loops, so every word is heard in three columns,
and no round can be perfect without words like "light" that have several uses. There are six caves,
with different delays.

## Running it
    stet build                # writes tmp/main
    tmp/main                  # plays, and keeps rounds and words in ./songbook.json
    tmp/main mine.json        # uses another songbook
    tmp/main --print          # prints the saved rounds as poems

It's laid out for a terminal of 80 by 24 or more. For a first round, press Enter for the Well, type
`old bells ring cold light dreams calm`, press Enter, and then press 2.

| Key | |
|-|-|
| letters, arrows | find a word |
| Enter, Space | say it |
| Backspace | take back a letter or a word |
| Tab, Shift-Tab | go to another beat |
| 1 | list the whole vocabulary, or just the suggestions |
| 2 | replay the round |
| 3 | save it, after which it's on the menu |
| 4 | teach the tunnels the word that you've typed |
| 5 | forget the taught word that you've typed |
| ? | help |
| Esc | go back, or quit from the menu |

A word in your verse stays until you type for another or pick one. If it doesn't suit its beat, no
suggestion is selected there until you press an arrow, and the advice is for the verse as it stands.

A paste is ignored, so type your words. Closing the terminal saves nothing, so press 3 first. A
songbook that can't be written doesn't stop the game from starting: you're told when it first has
something to write there.

When you leave a round, the game looks at the songbook. If that lacks the round or can't be read, Esc
asks first, and Ctrl-C prints the verse. 3 saves the open round again, but other rounds that were
removed from the file aren't put back.

## Your own words
Type a word of up to 7 letters, a to z, that the tunnels don't know, such as `moon`, and press 4. Keys
1 to 6 turn its uses on and off, and Enter teaches it with one, two or three of them. From then on it's
like any other word.

To forget a word that you taught by mistake, type it in full and press 5. It leaves your game and the
songbook at once, and you can teach it again with any uses. A word that's in your verse has to be taken
back first. One that's in a saved round can't be forgotten, since that round needs it.

The word goes into the songbook at once, and belongs to that songbook. If you share one, each save,
teaching or forgetting brings you the words that others have taught there, and gives it any of yours
that it lacks. So another running game that still has a word that you've forgotten brings it back at
its next write. A songbook that's shared by a hard link splits at the first write, and the other name
keeps the old contents.

Games take turns to write. Yours gives up after waiting 3 seconds and says so. It then drops the keys
that you pressed meanwhile, except Ctrl-C, Ctrl-Z and Ctrl-L.

Whoever teaches a word first decides its uses. If the songbook comes to give a word of yours other
uses, because it was replaced or the word was forgotten and taught again, your game won't write to it,
and names the word. Type that word and press 5 to take the songbook's uses, in your verse too. If they
disagree about several words, do that for each. The file isn't changed until you've settled the last.

Songbooks from before words could be taught still open. Once this version has written to one, earlier
versions of the program refuse it.

## What's proved, and what's tested
The proofs are about the rules, for every verse in every cave, whatever words have been taught. They
stop short of the screen, the keys and the disk.

Proved:
- Each tunnel returns each word after exactly its delay, on every turn, and nothing before that.
- A column earns points if, and only if, its three words fit a pattern. It then earns 1, and 1 more
  for each of its words that the verse uses only once.
- The score adds up one turn of columns, from when the far tunnel first answers. That misses no
  phrase, since none comes earlier and later columns only repeat those. A round is perfect just when
  they're all phrases.
- An unfinished column is judged hopeless just when no words could make it a phrase.
- The suggestions are exactly the words, built in or taught, that make a phrase of every counted
  column that they complete, each listed once.
- Saying a word puts the selected word on the current beat. Taking one back clears that beat, or the
  one before it if it's empty. Neither changes another beat, and typing or moving changes none.
- Unless you've picked from the list since you came to a beat, saying a word can only replace that
  beat's own if something is typed, and with a word that begins that way. Which keys pick is only
  tested.
- Every cave has a perfect round, and the advice about reaching one is right:
  - "Within reach" is given just when the verse isn't perfect yet, and some built-in or taught words in
    its gaps would make it so.
  - "Another word here" means that changing this beat would do.
  - "Try beat N again" means that changing that one would.
  - "Change this and beat N" means that those two would, and no one beat would.
  - "Redo several beats" means that no one beat would do, even along with this one.
- The rules, the suggestions and the moves can't panic. Nor can the search for a perfect round, unless
  it runs out of stack: it goes one call deeper for each gap. That doesn't cover the screens, or
  reading and writing the songbook.
- Letters can be taught just when there are 1 to 7 of them, a to z, and they aren't a word already.
- When a word takes the songbook's uses, each beat that has it gets them, and no other beat changes.
- After a forgetting, the songbook that the game goes on with has all the game's other words, and
  still knows every word of the open verse.
- Nothing but a save, a teaching or a forgetting writes a file, and each succeeds only if its update
  of the file did. It asks to wait no more than 5 seconds for another player's write.

Proved of a songbook in memory. That 3, 4 and 5 make these changes to the file is only tested.
- Adding a round or a word keeps the other rounds and words, and never changes a word's uses.
- A songbook gains all of a game's words, unless they disagree about one, and then it gains none.
- Forgetting a word keeps the rounds, and the other words with their uses.
- If the songbook gives that word other uses than the game does, those stay. Otherwise the word is
  removed, unless a saved round or the open one has it, and then forgetting is refused.
- When the game's copy takes other uses for one word, it keeps the other words as they were, and every
  round, with that word's new uses.
- A songbook's JSON reads back unchanged, with each word's uses.

Only tested:
- What the player reads. The strip as it scrolls, the replay, the suggestions and their marks, the
  preview and its ticks, the advice, the score and `--print` are read back in every cave, and compared
  with a plain model of the rules (src/model.tests). That shares the program's tables and its list of
  words, and none of its logic. The delays and the patterns on the screen are compared with those
  tables.
- That the advice on the screen is about the verse as it would be with the selected word said.
- Which key does what, which word is selected, and where the cursor goes after a word is said.
- That leaving a round which the file lacks asks first, or prints the verse.
- That 5 on each word that the songbook disagrees about lets the verse be saved.
- Which keys are dropped after a write's wait, and how letters outside a to z are typed.
- The order of the suggestions, and which beat the advice names when several would do.
- Any built-in word can be in a perfect round in any cave, and those of one use can't make one by
  themselves. Each cave's top score can be reached.
- That a save or a teaching adds to what the file holds, and a forgetting removes just its word,
  through crashes, a full disk and several players writing at once, and that the menu opens the round
  that was picked.
- That the open round is given the songbook's words, at the start and after each save, teaching or
  forgetting, so that its lists and advice are as if a forgotten word had never been taught.
- That a key is answered within half a second with 500 taught words. test/run.stet times the hardest
  verse and uses that a long random search found.

Checked as it runs: a round is only added to a songbook that has all its words. A songbook is refused
unless each round has a known cave, the right length and only words that are built in or taught there,
and each taught word could be taught and is listed once.

The parts of speech are marked by hand, and a phrase that fits needn't make sense.
