# Notes

## Open questions
- **Does the verse loop?** SPEC.md calls it a round, and wants every column to be a phrase, so here it does: after its last word you go straight on with the first. Otherwise the columns at each end could never have three words. It is also how one word comes to complete several columns.
- **Must a word be said in time?** Here it needn't be. While you write, the beat waits for you, and it only runs by itself in a replay.

## Rules that must always hold
1. Each tunnel gives back every word I say, unchanged, exactly its stated delay later, and gives back nothing else.
2. A column scores only if its three words fit a pattern that I'm shown, and one that fits always scores.
3. A suggested word suits every column that it would complete.
4. Saying or taking back a word changes that beat and no other.
5. Every cave has a perfect round, and I'm never told wrongly whether mine can still become one.
6. A saved round comes back as I left it, and saving never loses another round.
