# Notes

## Open questions
- A string with half of a surrogate pair, as in `"theme":["\ud800"]`, is refused with `"*": has half of a surrogate pair`, which doesn't name its field. It isn't an unknown field, so the reply keeps its bytes. Should it name the field too?

## Rules that must always hold
1. A suggestion is a listed word that has my slot's length and the letters that I've already put in it.
2. A suggestion leaves at least one listed word for each unfinished crossing.
3. I'm never offered a word that's already in my grid, however it's accented.
4. The count is the exact number of valid candidates, however short the list is.
5. Accents never decide whether a word fits, and I see each word as the list spells it.
6. When I look only at the crossings, no valid candidate that was left off the list is better than one that's on it. Here and in rule 9, a theme word is better than any other word.
7. When I'm told that a crossing blocks everything, it really does.
8. If my grid can be finished with different listed words that aren't in it yet, it's never called dead, and each of those words survives in its slot.
9. When I look across the grid, I'm offered only surviving words, `surviving` is exact, and no surviving word that's left off is better than one that's sent.
10. Among my suggestions, a theme word never comes after a word that isn't one.
11. The theme of one request never changes the reply to another.
12. Once the server has answered a request, no burst of requests stops it.
13. A suggestion is marked as repeating exactly when writing it in would put a word in my grid again.
14. Every file that I name is read, or the server doesn't start.

## Other rules
- The publisher's network is trusted, so senders aren't checked.
- The cedilla counts as an accent, so MAÇÃ can cross CASA at the C.
- A recent word's score is halved, however long ago the booklet came out. The publisher decides what's recent, by what they put in the file.
- Spellings with the same letters, such as avó and avô, are one word. It's counted once, and if any spelling is recent or in the grid, they all are.
- Spaces, hyphens, apostrophes and periods in an entry take no cell, so "pé-de-meia" fills eight. An apostrophe is `'`, `’` or `´`. An entry with another kind, a long dash or a soft hyphen is left out, and counted in the log.
- A line that no grid could hold, such as one with a digit or over 40 letters, is left out, and the log says how many there were and where the first is.
- A line of one letter counts as a word, though no slot is that short.
- A CR alone doesn't end a line. So a comment that has a word after such a CR is a line that no grid could hold.
- An entry is left out if it has a byte-order mark after anything else on its line, even a space. A theme word that has one is ignored.
- The server exits with 2 if a file is missing or isn't UTF-8, or if the word list has no usable word. A recent word counts as usable even if it isn't in the word list.
- It exits with 1 if it can't listen. It also does if, before any datagram has come, a core can't get as far as reading one, as when the list leaves no room under `STET_MEMORY`. After that, such a core keeps trying.
- A request with several faults is told of just one. So an unknown field isn't named if a field before it has the wrong type, or a value that it can never have.
- A slot or a crossing has at least two cells. Asking about a block or a lone cell is a bad request.
- A word is in the grid if it fills a whole slot. That includes the selected slot, so a full one has no suggestions.
- A crossing is unfinished if it has an empty cell when the request is sent, even outside the selected slot. A finished one needn't be a listed word.
- For `count` and `blocked_by`, each crossing is judged by itself, whatever `look` says. The words that cross it in turn matter only to what survives. Neither look drops a word because two slots need the same one.
- A candidate that leaves a crossing only a word that's already in the grid is valid, and is in `count`. Looking at the crossings, it has a score of 0, so it ranks last among the theme words, or among the others. Looking across the grid, it doesn't survive.
- A word that leaves a crossing no surviving word but itself still survives, with a score of 0.
- A slot with no words at the start makes the grid dead before any round. So `dead` is the first of the slots that ran out soonest, even if a slot above it would have run out a round later.
- Of two theme words with equal scores, or two other words, one that isn't recent comes first, and then the one that's earlier in the word list. The theme's own order doesn't matter.
- A theme's limit of 20 counts every string, even one that's repeated or ignored. A theme of `null` is a bad request, and so is one with an escape that isn't a character, such as a lone `\ud800`.
- A reply doesn't name the theme words that can't be offered.
- White space around a theme word, such as a tab or a line's end, is dropped, as it is around an entry.
- If several crossings each block everything, the one nearest the slot's start is named.
- The best suggestion, the list of blocking crossings, `surviving`, `dead` and `next` are never cut to fit 1,400 bytes. So if that word's spellings are too long for any datagram, about 65,000 bytes, there's no reply.
