# A Round for Three Tunnels

This is a verse toy for the terminal. You say one word on each beat, and three tunnels give your words
back, each after its own delay. The aim is to write a verse in which every column of echoes reads as a
phrase, such as "old bells ring".

    beat         │ 1       2       3       4       5       6       7       8 loop
    you say      │ old     bells   ring    cold    ___     ___     ___     old
    ∩ far    +3  │                         old     bells   ring    cold    ___
    ∩ middle +2  │                 old     bells   ring    cold    ___     ___
    ∩ near   +1  │         old     bells   ring    cold    ___     ___     ___
                 │                         ✓ +4    ✓ +4    ·       ·       ·

## Your first round
Build the program and start it, in a terminal of 80 by 24 or more.

    stet build
    tmp/main

1. Press Enter to go into the Well, which is the first of six caves with different delays.
2. Type `old bells ring cold light dreams calm` and press Enter. The score is now 28 of 28.
3. Press 2 to replay the round, and Esc when you've seen enough.
4. Press 3 to save it. The screen says "This round is saved in your songbook."
5. Press Esc for the menu, which now lists your round, and Esc again to quit.

Now `tmp/main --print` prints your round as a poem:

    The Well: echoes after 1, 2 and 3 beats
    old bells ring cold light dreams calm

      old bells ring
      bells ring cold
      ring cold light
      cold light dreams
      light dreams calm
      dreams calm old
      calm old bells

    score 28 of 28

Your songbook is the file songbook.json in the current folder. To use another, name it, as in
`tmp/main mine.json` or `tmp/main --print mine.json`.

## Playing
A column reads downward, and scores if it fits one of the ten patterns on the screen. It earns 1 point,
and 1 more for each of its words that the verse uses only once. Columns count from when the far tunnel
first answers, for one turn of the verse, and a round is perfect if they're all phrases. The parts of
speech are marked by hand, and a phrase that fits needn't make sense.

The verse loops, so every word is heard in three columns, and no round can be perfect without words
like "light" that have several uses.

| Key | What it does |
|-|-|
| letters, arrows | find a word |
| Enter, Space | say it |
| Backspace | take back a letter or a word |
| Tab, Shift-Tab | go to another beat |
| 1 | list the whole vocabulary, or just the suggestions |
| 2 | replay the round |
| 3 | save it |
| 4 | teach the tunnels the word that you've typed |
| 5 | forget the taught word that you've typed |
| ? | show the help |
| Esc | go back, or quit from the menu |

The game suggests words, and advises you whether the round could still be perfect if you said the
selected one. A word in your verse stays until you type for another or pick one. If it doesn't suit its
beat, no suggestion is selected there until you press an arrow, and the advice is for the verse as it
stands. A paste is ignored, so type your words.

## Saving and leaving
When you leave a round, the game looks at the songbook. If that lacks the round or can't be read, Esc
asks first, and Ctrl-C prints the verse. Closing the terminal saves nothing, so press 3 first.

If rounds have been removed from the file, 3 saves the open one again, but doesn't put back the others.
A songbook that can't be written doesn't stop the game from starting: you're told at the first write.
Songbooks from before words could be taught still open, but once this version has written to one,
those earlier versions refuse it.

## Your own words
Type a word of up to 7 letters, a to z, that the tunnels don't know, such as `moon`, and press 4. Keys
1 to 6 turn its uses on and off, and Enter teaches it with one, two or three of them. It goes into the
songbook at once, and from then on it's like any other word there.

To forget a taught word, type it in full and press 5. It leaves your game and the songbook at once, and
you can teach it again with any uses. A word that's in your verse has to be taken back first. One
that's in a saved round can't be forgotten, since that round needs it.

## Sharing a songbook
Several games can use one songbook at once. Each save, teaching or forgetting brings you the words that
others have taught there, and gives it any of yours that it lacks. So another running game that still
has a word that you've forgotten brings it back at its next write. Don't share a songbook by a hard
link, since it splits at the first write, and the other name keeps the old contents.

Whoever teaches a word first decides its uses. If the songbook comes to give a word of yours other
uses, because it was replaced or the word was forgotten and taught again, your game won't write to it,
and names the word. Type that word and press 5 to settle it, which takes the songbook's uses, in your
verse too. If there are several such words, the file isn't changed until you've settled the last.

## Waiting for another player
Games take turns to write. Yours gives up after waiting 3 seconds and says so, and you can try again.
It then drops the keys that you pressed meanwhile, except Ctrl-C, Ctrl-Z and Ctrl-L.

## What's proved
`stet prove` proves these for every verse in every cave, whatever words have been taught. The proofs
are about the rules, and stop short of the screen, the keys and the disk.

- **Echoes.** Each tunnel returns each word after exactly its delay, and nothing before that.
- **Scores.** Columns and rounds score exactly as described above, and no phrase goes uncounted. An
  unfinished column is judged hopeless just when no words could make it a phrase.
- **Suggestions.** They are exactly the words that make a phrase of every counted column that they
  complete, each listed once.
- **Advice.** Every cave has a perfect round, and the advice is right about whether yours can become
  one. Changing the beats that it names would do, and it asks for more than one only if no one would.
- **Your verse.** Saying or taking back a word changes no other beat, and typing or moving changes
  none. Unless you pick from the list, a word is only replaced by one that begins with what you typed.
- **Your words.** A word can be taught just when it's new and has 1 to 7 letters, a to z. Settling a
  word changes its uses on each beat that has it, and changes no other word.
- **A songbook in memory.** Adding a round or a word loses nothing and changes no uses, and forgetting
  removes only its own word, which no round may have. A songbook gains all of a game's words, or none
  if they disagree about one. Its JSON reads back unchanged.
- **Writes.** Only a save, a teaching or a forgetting writes a file. Each asks to wait 5 seconds at
  most, and succeeds only if its update of the file did, unless it just settles a word.
- **Panics.** The rules, the suggestions and the moves can't panic. Nor can the search behind the
  advice, unless it runs out of stack. That doesn't cover the screens or the songbook.

## What's only tested
`stet test --scripts` tries these on examples and on generated games.

- **What you read.** The screens and `--print` are compared in every cave with a plain model of the
  rules, src/model.tests, which shares the program's tables and words but none of its logic.
- **The keys.** Tests cover what each key does, which word is selected and advised on, where the cursor
  goes, letters outside a to z, and which keys are dropped after a wait.
- **Choices and the vocabulary.** They cover the order of the suggestions and which beat the advice
  names. Each cave's top score can be reached, and any built-in word can be in a perfect round, though
  those of one use can't make one alone.
- **The file.** 3, 4 and 5 make the right changes to it, through crashes, a full disk and several
  players at once, and the game then has its words. Settling each word lets you save, the menu opens
  the round that you pick, and leaving a round that the file lacks asks first or prints the verse.
- **Speed.** With 500 taught words, a key is answered within half a second, even on the hardest verse
  that a long random search found.

Some rules are checked as the program runs. A round is only added to a songbook that has all its words.
A songbook is refused unless each round has a known cave, the right length and only words that are
built in or taught there, and each taught word could be taught and is listed once.
