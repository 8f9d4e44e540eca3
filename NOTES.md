# Notes

## Rules that must always hold
1. Each tunnel gives back every word I say, unchanged, exactly its stated delay later, and gives back nothing else.
2. A column scores only if its three words fit a pattern that I'm shown, and one that fits always scores.
3. A suggested word suits every column that it would complete.
4. Saying or taking back a word changes that beat and no other.
5. Every cave has a perfect round, and I'm never told wrongly whether mine can still become one.
6. A saved round comes back as I left it, with the same words and score, given only its songbook.
7. A word has one set of uses in a songbook, and no save or teaching loses a word or a round. No forgetting loses a round.
8. Scores, suggestions and advice are as right with taught words as without.
9. Forgetting a word removes no other word, and changes no other word's uses.
10. Once I'm told that a word is forgotten, the word lists and the advice are as if it had never been taught.
11. However many words the songbook disagrees about, 5 on each lets me save my verse without starting again.
12. I never leave a verse that the file lacks without being asked, or having it printed, short of closing the terminal or killing the program.
13. A word in my verse is only replaced by one that I typed for or picked.

## Other rules
These add to what SPEC.md and README.md say.

### Writing a verse
- **The beat** waits while I write, and only runs by itself in a replay. After a word is said, the cursor goes to the next beat that has none, or stays if the verse is full. Tab and Shift-Tab go round the ends.
- **Taking back** on a beat with no word goes back one beat and clears that, but stops at the first. Delete and Ctrl-H are Backspace too.
- **Typing** searches the whole vocabulary, so a word that doesn't suit can still be said. A letter outside a to z shows as typed, even a capital, and matches no word, and one Backspace takes it back with its accents. Digits, punctuation, symbols and invisible characters type nothing.
- **The list's order.** Suggestions that would doom an unfinished column come last, and among equals a word that's already in the verse comes after new ones. The rest of their order is shuffled for each game. In a search, a word typed in full comes first, and then those that suit.
- **The selection** is the first word listed, on an empty beat or while I type. Otherwise it's the beat's own word, even once I've taken back my last letter, or none if that isn't listed. With none, Enter and Space change nothing and the wheel only scrolls, while an arrow, Home or a Page key selects the first word, End the last, and a click the one under it. A save keeps the selection even if it brings new words, a teaching selects its word, and a forgetting selects the first one listed.
- **A column** that fits several patterns scores once, and only the first of them is ticked.
- **The advice** asks for another word on this beat if that would do, even if changing another beat would too. Otherwise it names the nearest beat behind that would do by itself, going round the end, or failing that, the nearest that would do along with this one. A perfect round may repeat words, so "within reach" doesn't promise the top score.

### Saving and leaving
- **What's saved.** An unfinished round can be replayed and saved. A blank one isn't saved, and one that the file already has isn't added twice. Changing a saved round and saving it adds another, and the program never removes one.
- **Whether my round is saved.** The file holds my round if it has one with the same cave, words and score, even if a word has other uses there. "This round is saved" goes by the last that the game saw of the file: at the start, at a write that succeeded, or when I went to leave a round that isn't blank. But after a save fails, the open round counts as unsaved, and so does a verse that Esc has asked about, until a save succeeds or I leave anyway. A teaching or a forgetting that fails changes none of this.
- **The menu** lists the rounds that the file had at the start or after the last write. The look before leaving writes nothing, doesn't wait for another player, and brings no words or rounds, except the round that I leave, if another player saved the same one.
- **Ctrl-C** never asks, and exits with 130.

### Teaching and forgetting
- **4 and 5** act on the letters that are typed, whichever word is selected, and do nothing in a replay. They leave the verse, the beat and those letters alone, and don't save the open round. 5 asks nothing, and tells me the uses that the word had. If either refuses the letters, or 5 fails, nothing changes and I'm told why until the next key. For a word that's already taught, 4 mentions 5.
- **The teaching panel** begins with all uses off. Keys other than 1 to 6, Enter, Esc, Ctrl-C, Ctrl-Z and Ctrl-L do nothing there, and Esc leaves all as it was. If the write fails, the word isn't taught, and the panel stays open and says why. If someone has meanwhile taught the word with other uses, the panel closes and I'm told theirs.
- **A forgetting** goes by the rounds that are in the file at that moment, whoever saved them. If one of those and my verse both have the word, I'm told of the saved round. It succeeds if the songbook already lacks the word.

### The songbook
- **Exchanging words.** A write that fails because the songbook disagrees about a word exchanges no words, and leaves the file as it was. 5 on that word takes the songbook's uses and tells me, even if a round has it: in my verse and the menu's rounds it keeps its beats, and scores by its new uses. While other words disagree too, that brings no words or rounds. Settling the last one exchanges words as any write does.
- **Waiting.** After a write gives up, keys work again within half a second, and those that aren't dropped leave the reason showing. A write that succeeds, or fails for another reason, drops none. During any write's wait, Alt and a key can't be told from Esc and that key, and counts as those two.
- **A songbook that can't be read** stops the program at the start, and is never overwritten. A word's uses may be listed there in any order, but none twice.
