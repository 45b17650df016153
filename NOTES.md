# Notes

## Open questions
- **Is Ç a letter of its own?** The spec only says that accents are ignored. Here the cedilla counts as an accent, so MAÇÃ can cross CASA at the C.
- **May a crossing's last listed word be one that's already in the grid?** The spec asks only for "at least one listed word", so here it may, and the candidate is valid and counted. But it ranks last, with a score of 0.
- **How far is a recent word marked down?** Here its score is halved, however long ago the booklet came out. The publisher decides what's recent, by what they put in the file.

## Rules that must always hold
1. A suggestion is a listed word that has my slot's length and the letters that I've already put in it.
2. A suggestion leaves at least one listed word for each unfinished crossing.
3. I'm never offered a word that's already in my grid, however it's accented.
4. The count is the exact number of valid candidates, however short the list is.
5. Accents never decide whether a word fits, and I see each word as the list spells it.
6. No word that was left off the list is better than one that's on it.
7. When I'm told that a crossing blocks everything, it really does.
