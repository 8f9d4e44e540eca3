# Reviews

## 2027-01-08, at 729fe87
No bug found.

### What I tried
All of it was with the built program, on a pseudo-terminal.
- About 8,500 random moves by three games that share a songbook, in random caves: teaching,
  forgetting, saying, taking back, saving, and emptying the file. After each, the message, the file,
  the score, the suggestions and the advice (within reach, or another word here) agreed with a model
  written for this review.
- Six games teaching and saving at once, half through a link. All 120 words and 120 rounds were kept.
- Saving and forgetting twice, changing a saved round and opening the original, and a replay.
- A songbook that's empty, cut short, doubled, reformatted, piped in, or of an older or newer version.
  One behind a dangling link or in a missing folder, and one removed, cut short or relinked in play.
- Screens from 1 by 1 to 2000 by 100, a paste, 300 typed letters, SIGTERM and SIGHUP.
- A new search for the Mountain's slowest advice. With 500 taught words, the worst found took 0.03 s.
  With 20,000 rounds and nearly 10,000 words, no key that I timed took over 0.4 s.

### For the owner to decide
README.md or NOTES.md names each of these gaps. I saw each one, and each could hurt a player.
1. **Two corrected words stop another game from saving.** Start A and B on a songbook with moon and
   sea, both nouns. B says `old bells ring`. A forgets both, and teaches each as a noun and a verb.
   B's 3 fails and names moon, though the verse has neither word. 5 on moon fails and names sea, and 5
   on sea names moon. B has to start again and retype the verse, and the screen doesn't say so.
   Should 5 settle one word at a time?
2. **A mistake in a saved round stays for good.** Teach mooon, say it and press 3. From then on 5
   refuses it, because of that one-word draft, and no key removes a round. That leaves the ticket's
   own complaint standing, short of editing the file. Should a round be removable?
3. **A word's wrong uses can come back in the middle of correcting it.** A and B have moon (noun). A
   forgets it, and turns on noun and verb in the panel. B saves any round. A's Enter then says
   "Someone has already taught moon (noun), and that stands." The ticket allows that, but if B's round
   has moon, 2 applies.
4. **"Saved" can be out of date.** Save a round, remove the songbook and press Esc: nothing is asked.
   Teach a word in a new round. The new file has no rounds, and the saved one leaves the menu without
   a warning. Should a game put back its rounds, as it does its words?
5. **5 can lower the open verse's score, and asks nothing.** B has `old moon falls`, at 4 of 28. A
   forgets moon and teaches it as a verb. B's 5 on moon takes those uses, and the score is 0.
6. **Closing the terminal loses an unsaved verse.**

Also, letters outside a to z are dropped as they're typed, so `café` and 4 offers to teach "caf".
