# Notes

## Rules that must always hold
1. A suggestion is a listed word that has my slot's length and the letters that I've already put in it.
2. A suggestion leaves at least one listed word for each unfinished crossing. When I look across the grid, it's also a surviving word.
3. I'm never offered a word that's already in my grid, however it's accented.
4. `count` and `surviving` are exact, however short the list of suggestions is.
5. Accents never decide whether a word fits, and I see each word as the list spells it.
6. My suggestions come best first, and no word that could have been offered and was left off is better than one that's sent. A theme word is better than any other word.
7. When I'm told that a crossing blocks everything, it really does.
8. If my grid can be finished with different listed words that aren't in it yet, it's never called dead, and each of those words survives in its slot.
9. The theme of one request never changes the reply to another.
10. Once the server has answered a request, no burst of requests stops it.
11. A suggestion is marked as repeating exactly when writing it in would put a word in my grid again.
12. Every file that I name is read, or the server doesn't start.

## Other rules
### Words and lists
- The cedilla counts as an accent, so MAÇÃ can cross CASA at the C.
- Spellings with the same letters, such as avó and avô, are one word. It's counted once, and if any spelling is recent or in the grid, they all are.
- Spaces, hyphens, apostrophes and periods in an entry take no cell, so "pé-de-meia" fills eight. An apostrophe is `'`, `’` or `´`. White space around an entry or a theme word, such as a tab or a line's end, is dropped.
- No grid could hold a line that has a digit, over 40 letters, another kind of apostrophe, a long dash or a soft hyphen. Such lines are left out, and the log says how many there were and where the first is.
- A CR alone doesn't end a line. So a comment that has a word after such a CR is a line that no grid could hold.
- An entry is left out if it has a byte-order mark after anything else on its line, even a space. A theme word that has one is ignored.
- A line of one letter counts as a word, though no slot is that short.
- Every word in the recent file is marked down alike, however long ago its booklet came out. It counts as a usable word even if it isn't in the word list.

### Starting and stopping
- The server exits with 2 if a file is missing or isn't UTF-8, or if the word list has no usable word. If it would refuse both files for having none, it names the recent file.
- It exits with 1 if it can't listen. It also does if, before any datagram has come, a core can't get as far as reading one, whatever the cause. After that, such a core keeps trying.

### Requests and replies
- A request with several faults is told of just one. So an unknown field isn't named if a field before it has the wrong type, or a value that it can never have.
- A theme's limit of 20 counts every string, even one that's repeated or ignored. A theme of `null` is a bad request, and so is one with an escape that isn't a character, such as a lone `\ud800`.
- A slot or a crossing has at least two cells. Asking about a block or a lone cell is a bad request.
- A word is in the grid if it fills a whole slot. That includes the selected slot, so a full one has no suggestions.
- A crossing is unfinished if it has an empty cell when the request is sent, even outside the selected slot. A finished one needn't be a listed word.
- For `count` and `blocked_by`, each crossing is judged by itself. The words that cross it in turn matter only to what survives.
- Neither look drops a word because two slots need the same one. So a word that leaves a crossing no word but itself is valid, and may survive, with a score of 0.
- A word that leaves a crossing only words that are already in the grid is valid too, with a score of 0, but it doesn't survive.
- Of two theme words with equal scores, or two other words, one that isn't recent comes first, and then the one that's earlier in the word list. The theme's own order doesn't matter.
- The best suggestion is never cut to fit 1,400 bytes. So if its spellings are too long for any datagram, about 65,000 bytes, there's no reply.
