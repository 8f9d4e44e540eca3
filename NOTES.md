# Notes

## Open questions
- **Does the verse loop?** SPEC.md calls it a round, and wants every column to be a phrase, so here it does: after its last word you go straight on with the first. Otherwise the columns at each end could never have three words. It is also how one word comes to complete several columns.
- **Must a word be said in time?** Here it needn't be. While you write, the beat waits for you, and it only runs by itself in a replay.
- **Should closing the terminal keep an unsaved round?** Here it's lost, since the verse is printed where nobody can see it. The program could save it instead, but would then add rounds that nobody asked for.
- **Should a paste be taken as typing?** SPEC.md says that the program reads single keys, so a paste that the terminal marks as one is ignored. Taking it would let a printed verse be put back in one go.
- **Should a songbook that can't be written stop the program at the start?** Here a missing or read-only folder only shows at the first save, and Ctrl-C is then the way to keep the verse. Refusing to start would also stop a player who doesn't want to save.

## Rules that must always hold
1. Each tunnel gives back every word I say, unchanged, exactly its stated delay later, and gives back nothing else.
2. A column scores only if its three words fit a pattern that I'm shown, and one that fits always scores.
3. A suggested word suits every column that it would complete.
4. Saying or taking back a word changes that beat and no other.
5. Every cave has a perfect round, and I'm never told wrongly whether mine can still become one.
6. A saved round comes back as I left it, and saving never loses another round.

## Other rules
- A word that doesn't suit can still be typed and said. It just isn't suggested.
- Suggestions that would doom an unfinished column come last, and among equals a word that's already in the verse comes after new ones. The rest of the order is shuffled for each game.
- Typing searches the whole vocabulary. A word typed in full comes first, and then those that suit.
- After a word is said, the cursor goes to the next beat that has none, or stays if the verse is full.
- Backspace or Delete on a beat with no word goes back one beat and clears that. It stops at the first beat, though Tab and Shift-Tab go round the ends. Ctrl-H is Backspace too.
- A column that fits several patterns scores once, and only the first of them is ticked.
- The advice about a perfect round is for the verse as it would be with the selected word said. With none selected, it's for the verse as it stands.
- The advice asks for another word on this beat if that would do, even if changing another beat would too. Otherwise it names the nearest beat behind that would do by itself, going round the end, or failing that, the nearest that would do along with this one.
- A perfect round may repeat words, so "within reach" doesn't promise the top score.
- An unfinished round can be replayed and saved too. A blank one isn't saved, and one that the file already has isn't added twice.
- The file is read at the start and at each save, and the menu and "This round is saved" go by that. If it's removed or replaced in between, 3 saves the open round again. After a save fails, the open round counts as unsaved until one succeeds.
- A save that has waited 3 seconds for another player's to end fails, and can be tried again.
- Changing a saved round and saving it adds another. The program never removes one.
- A songbook that can't be read stops the program at the start, and is never overwritten.
- Esc asks before it leaves an unsaved round. Ctrl-C doesn't ask: it prints the verse, and exits with 130.
