# Notes

## Open questions
- Does the file lack my round if it has the same verse, but gives one of its words other uses? The ticket calls that "the same round", but rule 6 promises the same score too. So leaving asks only if the score differs.

## Rules that must always hold
1. Each tunnel gives back every word I say, unchanged, exactly its stated delay later, and gives back nothing else.
2. A column scores only if its three words fit a pattern that I'm shown, and one that fits always scores.
3. A suggested word suits every column that it would complete.
4. Saying or taking back a word changes that beat and no other.
5. Every cave has a perfect round, and I'm never told wrongly whether mine can still become one.
6. A saved round comes back as I left it, with the same words and score, given only its songbook.
7. A word has one set of uses in a songbook, and no save or teaching loses a word or a round. No forgetting loses a round.
8. Scores, suggestions and advice are as right with taught words as without.
9. Forgetting a word removes no other word, and changes no other word's uses.
10. Once I'm told that a word is forgotten, the word lists and the advice are as if it had never been taught.
11. However many words the songbook disagrees about, 5 on each lets me save my verse without starting again.
12. I never leave a verse that the file lacks without being asked, or having it printed, short of closing the terminal or killing the program.
13. A word in my verse is only replaced by one that I typed for or picked.

## Other rules
- The verse loops: after its last word you go straight on with the first.
- While you write, the beat waits for you. It only runs by itself in a replay.
- A paste that the terminal marks as one is ignored.
- Closing the terminal saves nothing.
- A songbook that can't be written doesn't stop the start. That only shows at a save, a teaching or a forgetting.
- A word that doesn't suit can still be typed and said. It just isn't suggested.
- Suggestions that would doom an unfinished column come last, and among equals a word that's already in the verse comes after new ones. The rest of the order is shuffled for each game.
- A letter outside a to z shows as typed, even a capital, and one Backspace takes it back with its accents. No word matches such typing, and 4 says that only a to z can be taught. Other digits, punctuation, symbols and invisible characters type nothing.
- Typing searches the whole vocabulary. A word typed in full comes first, and then those that suit.
- On an empty beat, or while I type, the first word listed is selected. Otherwise the beat's own word is, even once I've taken back my last letter. If that isn't listed, none is, and Enter and Space change nothing.
- With no word selected, an arrow, Home, Page Up or Page Down selects the first, End the last, and a click the one under it. The wheel only scrolls.
- After a word is said, the cursor goes to the next beat that has none, or stays if the verse is full.
- Backspace or Delete on a beat with no word goes back one beat and clears that. It stops at the first beat, though Tab and Shift-Tab go round the ends. Ctrl-H is Backspace too.
- A column that fits several patterns scores once, and only the first of them is ticked.
- The advice about a perfect round is for the verse as it would be with the selected word said. With none selected, it's for the verse as it stands.
- The advice asks for another word on this beat if that would do, even if changing another beat would too. Otherwise it names the nearest beat behind that would do by itself, going round the end, or failing that, the nearest that would do along with this one.
- A perfect round may repeat words, so "within reach" doesn't promise the top score.
- An unfinished round can be replayed and saved too. A blank one isn't saved, and one that the file already has isn't added twice.
- The file is read at the start and at each save, teaching or forgetting, and the menu and "This round is saved" go by that, apart from what leaving finds (below). If it's removed or replaced in between, 3 saves the open round again. After a save fails, the open round counts as unsaved until a save succeeds. A teaching or a forgetting that fails doesn't change whether it counts as saved.
- A save, a teaching or a forgetting that has waited 3 seconds for another player's to end fails, and can be tried again. The keys that were pressed meanwhile are dropped, except Ctrl-C, Ctrl-Z and Ctrl-L, which leave the reason showing. Keys work again within half a second. A write that succeeds, or fails for another reason, drops none.
- During a write's wait, Alt and a key can't be told from Esc and that key, and counts as those two.
- Changing a saved round and saving it adds another. The program never removes one.
- A songbook that can't be read stops the program at the start, and is never overwritten. That includes one with a taught word that couldn't be taught or is listed twice, or with a round whose word is neither built in nor taught there. A word's uses may be listed in any order, but none twice.
- Esc asks before it leaves an unsaved round. Ctrl-C doesn't ask: it prints the verse, and exits with 130.
- Leaving a round that isn't blank goes by what the file holds at that moment. If it lacks the round or can't be read, that verse counts as unsaved until a save succeeds, or I leave it anyway. Until the next write, "This round is saved" goes by that look.
- Looking writes nothing, brings no words, and doesn't wait for another player. The menu stays as it was, except that it gains the round that I leave, if another player saved the same one.
- The file holds a round if it has one with the same cave, words and score, even if a word has other uses there.
- 4 teaches the letters that are typed, whichever word is selected. If they aren't 1 to 7 letters, or are a word already, it says why until the next key, and for a taught word mentions 5. It does nothing in a replay.
- In the teaching panel all uses begin off, and Enter needs one to three of them. Keys other than 1 to 6, Enter, Esc and Ctrl-C do nothing there, though Ctrl-Z still suspends and Ctrl-L redraws.
- Teaching or cancelling leaves the verse, the beat and the typed letters alone. The word just taught is selected, even if someone else's uses stood.
- Teaching writes the word at once, and doesn't save the open round. If that fails, the word isn't taught, and the panel stays open and says why.
- At each save or teaching, the game gains the songbook's words, and the songbook gains the game's. A save that brings new words leaves the same word selected.
- If someone has meanwhile taught the word that I'm teaching, it's there once. If their uses differ, theirs stand: the panel closes and I'm told them.
- If the songbook gives other uses to a word that the game already has, a save or a teaching fails, names that word and changes nothing.
- 5 forgets the taught word that's typed in full, whichever word is selected, and asks nothing. It leaves the game and the songbook at once, and I'm told the uses that it had. If the letters aren't a word that this game knows as taught, it says why until the next key. It forgets nothing in a replay or a panel.
- Forgetting leaves the verse, the beat and the typed letters alone, selects the first word listed, and doesn't save the open round. If it's refused or fails, I'm told why until the next key, and nothing changes.
- A word isn't forgotten while the open verse has it, or a round that's in the file at that moment, whoever saved it. If both have it, I'm told of the saved round.
- A forgetting exchanges the other words as a teaching does, and fails in the same way if the songbook disagrees about one of them. It succeeds if the songbook already lacks the word.
- If the songbook gives the word that I'm forgetting other uses than my game does, those stand: the game takes them and tells me, even if a round has the word. In the open verse and the menu's rounds it keeps its beats, and scores by its new uses.
- While the songbook disagrees about other words too, that settles the one word alone: nothing is written, and no words or rounds are brought. Settling the last one exchanges the other words, as a forgetting does.
