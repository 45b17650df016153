# Notes

## Open questions
- **Is Ç a letter of its own?** The spec only says that accents are ignored. Here the cedilla counts as an accent, so MAÇÃ can cross CASA at the C.
- **May a crossing's last listed word be one that's already in the grid?** The spec asks only for "at least one listed word", so here it may, and the candidate is valid and counted. But it ranks last, with a score of 0.
- **How far is a recent word marked down?** Here its score is halved, however long ago the booklet came out. The publisher decides what's recent, by what they put in the file.
- **Should an entry with `‘`, `ʼ`, a backtick, a long dash or a soft hyphen be used?** Here it's left out, and counted in the log. If the lists come from a word processor, those could take no cell instead, as `'` and `-` do.
- **Will the server be reachable from outside the publisher's network?** It's assumed not. The spec asks for one datagram each way and no sign-in, so senders aren't checked.

## Rules that must always hold
1. A suggestion is a listed word that has my slot's length and the letters that I've already put in it.
2. A suggestion leaves at least one listed word for each unfinished crossing.
3. I'm never offered a word that's already in my grid, however it's accented.
4. The count is the exact number of valid candidates, however short the list is.
5. Accents never decide whether a word fits, and I see each word as the list spells it.
6. No word that was left off the list is better than one that's on it.
7. When I'm told that a crossing blocks everything, it really does.

## Other rules
- Spellings with the same letters, such as avó and avô, are one word. It's counted once, and if any spelling is recent or in the grid, they all are.
- Spaces, hyphens, apostrophes and periods in an entry take no cell, so "pé-de-meia" fills eight. An apostrophe is `'`, `’` or `´`. An entry with another kind, a long dash or a soft hyphen is left out.
- A line that no grid could hold, such as one with a digit or over 40 letters, is left out, and the log says how many there were and where the first is.
- A line of one letter counts as a word, though no slot is that short.
- The server exits with 2 if a file is missing or isn't UTF-8, or if the word list has no usable word.
- It exits with 1 if it can't listen, or can't get as far as reading a request, as when the list leaves no room under `STET_MEMORY`.
- A slot or a crossing has at least two cells. Asking about a block or a lone cell is a bad request.
- A word is in the grid if it fills a whole slot. That includes the selected slot, so a full one has no suggestions.
- A crossing is unfinished if it has an empty cell when the request is sent, even outside the selected slot. A finished one needn't be a listed word.
- Each crossing is judged by itself. The server doesn't look at the words that cross it in turn, or at whether two crossings need the same word.
- Of words with equal scores, one that isn't recent comes first, and then the one that's earlier in the list.
- If several crossings each block everything, the one nearest the slot's start is named.
- The best suggestion, and the list of blocking crossings, are never cut to fit 1,400 bytes. So if that word's spellings are too long for any datagram, about 65,000 bytes, there's no reply.
