# Reviews

## 2027-01-08, at 729fe87
No bug found.

### What I tried
All of it was with the built program, on a pseudo-terminal.
- About 8,500 random moves by three games that share a songbook, in random caves: teaching,
  forgetting, saying, taking back, saving, and emptying the file. After each, the message, the file,
  the score, the suggestions and the advice (within reach, or another word here) agreed with a model
  written for this review.
- Six games teaching and saving at once, half through a link. All 120 words and 120 rounds were kept.
- Saving and forgetting twice, changing a saved round and opening the original, and a replay.
- A songbook that's empty, cut short, doubled, reformatted, piped in, or of an older or newer version.
  One behind a dangling link or in a missing folder, and one removed, cut short or relinked in play.
- Screens from 1 by 1 to 2000 by 100, a paste, 300 typed letters, SIGTERM and SIGHUP.
- A new search for the Mountain's slowest advice. With 500 taught words, the worst found took 0.03 s.
  With 20,000 rounds and nearly 10,000 words, no key that I timed took over 0.4 s.

### For the owner to decide
README.md or NOTES.md names each of these gaps. I saw each one, and each could hurt a player.
1. **Two corrected words stop another game from saving.** Start A and B on a songbook with moon and
   sea, both nouns. B says `old bells ring`. A forgets both, and teaches each as a noun and a verb.
   B's 3 fails and names moon, though the verse has neither word. 5 on moon fails and names sea, and 5
   on sea names moon. B has to start again and retype the verse, and the screen doesn't say so.
   Should 5 settle one word at a time?
2. **A mistake in a saved round stays for good.** Teach mooon, say it and press 3. From then on 5
   refuses it, because of that one-word draft, and no key removes a round. That leaves the ticket's
   own complaint standing, short of editing the file. Should a round be removable?
3. **A word's wrong uses can come back in the middle of correcting it.** A and B have moon (noun). A
   forgets it, and turns on noun and verb in the panel. B saves any round. A's Enter then says
   "Someone has already taught moon (noun), and that stands." The ticket allows that, but if B's round
   has moon, 2 applies.
4. **"Saved" can be out of date.** Save a round, remove the songbook and press Esc: nothing is asked.
   Teach a word in a new round. The new file has no rounds, and the saved one leaves the menu without
   a warning. Should a game put back its rounds, as it does its words?
5. **5 can lower the open verse's score, and asks nothing.** B has `old moon falls`, at 4 of 28. A
   forgets moon and teaches it as a verb. B's 5 on moon takes those uses, and the score is 0.
6. **Closing the terminal loses an unsaved verse.**

Also, letters outside a to z are dropped as they're typed, so `café` and 4 offers to teach "caf".

## 2027-01-08, second review, at f7a1f54
No bug found.

### What I tried
I used the built program in tmux, and looked where the review above didn't.
- 3,240 random screens in all six caves, with and without taught words, against a new model. It checked
  the order of the suggestions and of a search, each word's marks, the ticks, the cursor, and all six
  kinds of advice, with the beat that's named. Then 36 replays, for their echoes and the top tempo.
- Clicks and the wheel, stray keys in both dialogs, keys in one burst, Ctrl-Z in a replay and in the
  panel, resizing through 44 widths from 80 to 156, and `TERM=dumb`.
- Signals, SIGKILL among them, around and during saves to a songbook of 30,000 rounds. None was lost,
  and the next save worked. A game stopped in the middle of its save finished it when it went on.
- The program from before words could be taught (7337ec8), running on the same songbook as this one.
  Its round was kept, and it refused to write over the newer file.
- Other JSON, unknown or repeated fields, a byte order mark and escape codes in a songbook. Odd and
  255-byte file names, a limit on file size, a folder renamed or removed in play, a menu that shrinks
  under its selection, and `--print` to a full disk.

I didn't try a songbook that another user owns, or that permissions protect, since I ran as root.

### For the owner to decide
These follow from rules in NOTES.md, and add to the six above. I saw each one.
1. **A key pressed during the wait wipes the reason for a failure.** While another game's write is
   stuck, type a taught word, press 5, and a second later press Esc. After 3 seconds "Not forgotten"
   is drawn and at once erased, by the Esc that was waiting. The word stays, and the screen says
   nothing. "Not saved" goes the same way, though Esc still asks before leaving. Each extra 3 also
   waits its own 3 seconds, so five of them held up Ctrl-C for 15. Should keys pressed during the wait
   be dropped?
2. **A finished round that isn't perfect can show "★ Every column is a phrase."** In the Well, say
   `old bells ring cold light dreams bells`, which has 5 of 7 phrases. The last word doesn't suit, so
   the first suggestion is selected in its place, and the star and three ticks are for that word,
   under "If you say rain". The top of the screen says to press 3, which would save the 5 of 7. A
   second Enter replaces `bells`, unasked. Should a full verse keep its own word selected?

Also, a songbook that's shared by a hard link splits in two at the first write, without a warning.
The other name keeps the old contents.
