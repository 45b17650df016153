# Words for This Slot

This is a UDP server for people who compile crosswords. Their editor sends it the grid and the cursor in one datagram, and gets back words for the **slot** under the cursor, which is a run of cells that holds one entry. The slots that cross it are its **crossings**, and the words that leave them the most freedom come first. If a crossing blocks every word, the reply names it. Accents are ignored for crossings, and kept for display.

The server can also look across the whole grid, and say whether it's dead and where to go next. Most of what a reply says is proved, and reading the files and the requests is mostly only tested. [The last section](#whats-proved-and-whats-tested) says exactly which is which.

## Trying it
Run this in bash, from the project's top folder. It builds the server, starts it on a short word list, asks what fits `M.Ç.`, and stops it.

    stet build
    printf '%s\n' maçã maca mico moça ar as os > tmp/words.txt
    printf '%s\n' moça > tmp/recent.txt
    tmp/main --listen 127.0.0.1:7400 --words tmp/words.txt --recent tmp/recent.txt &
    sleep 1
    exec 3<>/dev/udp/127.0.0.1/7400
    echo '{"id":1,"grid":["M.Ç.","#.#."],"row":0,"column":0,"direction":"across"}' >&3
    dd bs=64k count=1 status=none <&3
    kill $!

The reply is one line, which is spread out here. MICO is missing because no listed word fits `I.` going down, and MOÇA is marked down because it's recent.

    {"id":1,"status":"ok",
     "slot":{"row":0,"column":0,"direction":"across","pattern":"M.C."},
     "count":2,"suggestions":[
      {"letters":"MACA","spellings":["maçã","maca"],"score":2,"recent":false},
      {"letters":"MOCA","spellings":["moça"],"score":0.71,"recent":true}]}

## Running a server
`--listen` is the address that editors send to, and `--words` is the word list. `--recent` is optional, and has the words that recent booklets used. SIGTERM stops the server.

Listen only on a network that you trust. Anyone who can reach the port can read the word list through it, or forge a sender's address and have replies sent there.

Both files are UTF-8, with one entry on each line, which ends in LF or CR LF. Blank lines and lines that begin with `#` are skipped, and so are byte-order marks at the start of any line. The recent file may be empty, but if it has lines that no grid could hold and no usable word, the server exits with 2. The files are read once, so restart the server when they change.

Each option can be given only once, and the server exits with 2 if one is repeated. To use several files, join them, as in `awk 1 may.txt june.txt > recent.txt`. Unlike `cat`, that ends each file's last line.

The server uses every core, or as many as `STET_CORES` says. Given port 0, it picks a free port and answers on just one core.

`STET_MEMORY` limits its memory. A request that doesn't fit, by itself or beside others, loses its reply, and the server goes on. If the list leaves no room to answer at all, it exits with 1.

## The protocol
A request is a JSON object with these fields, and no others.

| Field | Meaning |
|-|-|
| `id` | An integer from -2^63 to 2^63 - 1, written without a point or an exponent. The reply has the same one, so ignore replies to earlier cursor positions. If no reply comes, just ask again. |
| `grid` | Up to 40 rows of up to 40 cells. A cell is a letter, `.` if it's empty, or `#` for a block or a clue. |
| `row`, `column` | Any cell of the slot, counted from 0. |
| `direction` | `across` or `down`. |
| `limit` | The most suggestions to send, from 0 to 100. The default is 10. Fewer are sent if the reply would be over 1,400 bytes. |
| `look` | `crossings`, which is the default, or `grid` to [look across the whole grid](#looking-across-the-grid). |
| `theme` | A list of up to 20 strings, which are the puzzle's [theme words](#theme-words). By default it's empty. |

A datagram gets no reply if it isn't a JSON object in UTF-8 with such an `id`, if it repeats a field, or if it has a `status`.

A word is a **valid candidate** if it's listed, has the slot's length and letters, isn't already in the grid, and leaves at least one listed word for each unfinished crossing. Every reply has an `id` and a `status`, and all but a refusal have `slot`, `count` and `suggestions`, as in the example above.

| `status` | Meaning |
|-|-|
| `ok` | `count` is the number of valid candidates, and `suggestions` has the best of them, best first. |
| `dead_end` | There are valid candidates, but the grid is dead. Only a look across the grid says this. |
| `no_word_fits` | No listed word has the slot's length and letters. |
| `already_in_grid` | Every word that fits is already in the grid. |
| `blocked` | `blocked_by` has the crossing that rules out every remaining word. If several each do, it's the one nearest the slot's start. If no crossing does that alone, it has several that do so together, each of which is needed. |
| `bad_request` | `error` says what's wrong. For an unknown field, it has the first such name, cut to 40 characters. |

A blocking crossing looks like `{"at":3,"slot":{"row":0,"column":3,"direction":"down","pattern":".Z"},"accepts":"AO"}`. `at` is the cell of the selected slot that it crosses, counted from 0, and `accepts` has the letters that it could take there.

A **score** is the geometric mean of how many listed words each unfinished crossing could still take, not counting the suggestion itself or words already in the grid. It's 1 if there's no such crossing. A recent word's score is halved.

A suggestion has `"repeats":true` as its last field if writing it in would put a word in the grid again. That's when it fills a crossing's last empty cell, and the crossing then has the same letters as another full slot: a word that's already there, the suggestion itself, or another crossing that it completes. Other suggestions don't have the field. It comes with either `look`, counts toward the 1,400 bytes, and doesn't affect a word's score or its place.

### Looking across the grid
With `"look":"grid"`, one request says what to try, whether the grid is dead, and where to go next.

A slot is **open** if it has an empty cell. Full slots aren't judged, and needn't be listed words. Every open slot starts with the listed words that fit it and aren't in the grid. Then come rounds. In a round, all open slots at once lose each word that puts, in an empty cell shared with another slot, a letter that none of that slot's words had there when the round began. Rounds go on until one removes nothing, and what's left **survives**. But if some open slot has no words, at the start or after a round, they stop there: the grid is **dead**, and nothing survives.

A dead grid can't be finished. But a word may survive in two slots, and surviving doesn't promise that the grid can be finished.

| Field | Meaning |
|-|-|
| `slot`, `count`, `blocked_by` | The same as when only the crossings are looked at. So is `status`, except that in a dead grid `ok` becomes `dead_end`. |
| `surviving` | The number of the selected slot's surviving words, or 0 if it's full. |
| `suggestions` | The best of those words. A score counts only each crossing's surviving words, still without the suggestion itself. |
| `dead` | In a dead grid, the slot that had no words, in the form of `slot`. |
| `next` | Otherwise `{"slot":…,"surviving":N}`, for the open slot with the fewest surviving words. That may be the selected one. |

For `dead` and `next`, a tie goes to the slot that starts in the topmost row, then the leftmost column, then across before down. Patterns show only the letters that were sent. One of the two comes with every status but `bad_request`, unless the grid has no open slot. These fields count toward the 1,400 bytes, and are never cut.

With `"look":"grid"` added, the request in [Trying it](#trying-it) gets:

    {"id":1,"status":"ok",
     "slot":{"row":0,"column":0,"direction":"across","pattern":"M.C."},
     "count":2,"surviving":2,
     "next":{"slot":{"row":0,"column":0,"direction":"across","pattern":"M.C."},"surviving":2},
     "suggestions":[
      {"letters":"MACA","spellings":["maçã","maca"],"score":2,"recent":false},
      {"letters":"MOCA","spellings":["moça"],"score":0.71,"recent":true}]}

### Theme words
Send the puzzle's whole `theme` with each request. With either `look`, a theme word counts as better than any other word, however low its score, and even if it's recent. So theme words come first in `suggestions`, in their usual order among themselves, and each has `"theme":true`. They count toward `limit` and the 1,400 bytes. Nothing else in the reply changes.

A theme word is matched by its letters, as an entry of the word list is, so "Pe de meia" means pé-de-meia. One that's given twice counts once. A string that isn't in the word list, or that no grid could hold, is ignored.

A theme changes the order of the words, and not which may be offered. So a theme word is left out if it leaves a crossing no word, if it's already in the grid, or if it doesn't survive a look across the grid.

With `"theme":["moca","sol"]` added, the request in [Trying it](#trying-it) gets:

    {"id":1,"status":"ok",
     "slot":{"row":0,"column":0,"direction":"across","pattern":"M.C."},
     "count":2,"suggestions":[
      {"letters":"MOCA","spellings":["moça"],"score":0.71,"recent":true,"theme":true},
      {"letters":"MACA","spellings":["maçã","maca"],"score":2,"recent":false}]}

## Speed
slow/load.py times a build on two million made-up words, with eight editors who fill 17 by 13 grids and send 100,000 requests in all. These are its times on a noisy four-core machine, which the editors shared.

| A word is placed | Loading | All the requests | CPU time | Peak memory |
|-|-|-|-|-|
| For every 4 moves of the cursor | 0.07 s | 1.1 to 1.5 s | 2.5 to 3.2 s | 57 MB |
| For every 60 moves | 0.07 s | 0.7 to 0.9 s | 1.7 to 1.9 s | 55 MB |

The slowest requests, such as an empty slot with 280,000 candidates, take 1 to 3 ms. Three things make the server this fast:
- The words of each length are sorted, and stored by columns with a byte for each letter and its accent (src/shelf.stet). A search reads 64 words at a time, and an index lets it skip most of them (src/word_set.stet).
- Exact scores are worked out only for the words that a cheap bound can't rule out (src/price_list.stet).
- Each core remembers about a megabyte of its latest patterns and answers (src/matcher.stet, src/responder.stet).

### Looking across the grid
slow/look.py times these from sending a request to reading its reply, with one editor and a million made-up words, on a four-core machine with AVX-512. In the first row, the editor follows `next` through 60 grids.

| Grid | Median | Slowest |
|-|-|-|
| 17 by 13, as it's filled (6,081 requests) | 0.5 ms | 2 ms |
| Empty 40 by 40. That list has no word so long, so it's dead at the start | 0.4 ms | 0.6 ms |
| Empty 40 by 40, with a list whose million words all have 40 letters | 121 ms | 126 ms |

With test/full_size.py's million words, of which 14,770 have 40 letters, the empty 40 by 40 grid takes 6 ms. The slowest known case takes 2.3 s, with a million words of 40 letters that are all As and Bs. A core answers one request at a time, so its other editors wait that long too. The largest looks take the server to about 100 MB.

A round reads a slot's words only if a crossing lacks one of their letters (src/survey.stet). These answers aren't remembered.

### With a theme
With `--theme 20`, each of slow/load.py's editors sends 20 words with every request. That adds under a tenth to the CPU time.

An answer is remembered along with the theme words that have its slot's length and letters, so a theme costs a fresh search only where one does. On test/full_size.py's million words, with up to 20 theme words that all fit, a fresh search takes 0.1 ms in an empty 10 by 10 grid, and 4 ms in an empty 40 by 40 one. Looking across those grids takes 1.4 and 8 ms.

## What's proved, and what's tested
The proofs are of the code that the server runs, for any word list and any request. They start from the letters that were read from the lists, the grid and the theme. Most of that reading is only tested, and so is whether a reply is sent at all.

**Proved of each reply to a good request,** whether it was worked out afresh or remembered:
- It goes to whoever asked, and has their id and the slot under their cursor.
- Every suggestion is a listed word with the slot's length and letters, and isn't already in the grid. No word is suggested twice.
- Every suggestion leaves at least one listed word for each unfinished crossing. That word may be the suggestion itself, or one that's already in the grid.
- The count is the exact number of words that keep those two rules.
- The suggestions are in order, and no word that was left off is better than one that was sent. A theme word is better than any other. After that, the better word has the higher score before rounding, with a recent word's halved.
- So a theme word never comes after a word that isn't one, and isn't left off in favor of one.
- A suggestion has `"theme":true` if it's in this request's theme, and not otherwise. No other request's theme affects the suggestions or their order.
- A suggestion has `"repeats":true` if writing it in would fill some slot with the same letters as another slot, and not otherwise.
- Each suggestion has its own word's letters, spellings and recent mark.
- The list is cut short only by the limit or the 1,400 bytes. A reply goes over those bytes only to send the best suggestion, or the blocking crossings.
- The status is the right one. So `already_in_grid` means that some word fits, and `blocked` that some word fits and isn't in the grid.
- The crossings in `blocked_by` rule out all of those words between them, and each is needed. If one does so by itself, the first such is named alone. `accepts` has just the letters that the crossing could take.

**Also proved of a look across the grid:**
- Only surviving words are suggested, and `surviving` is their exact number. The rules about order apply among those words, with scores that count only each crossing's surviving words.
- The reply has `dead` if the grid is dead, and not otherwise, and then `ok` becomes `dead_end`. It names a slot that ran out of words soonest.
- Otherwise `next` is an open slot with the fewest surviving words, and has their exact number. It's missing only if no slot is open. Ties for both fields go as described above.
- If the grid can be finished with listed words that aren't in it yet, it isn't called dead, and each of those words survives in its slot.

**Proved of loading:** once a line has been read as a word, that word and its spelling are never lost. No other word or spelling is added, and each word is kept once. A word is marked recent if it was read from the recent list, and not otherwise.

**Where the proofs stop.** These are only tested:
- Reading a request's JSON, refusing a bad request, and the wording of a refusal.
- Reading a line of a list or a theme's string: whether it's kept, which letters it has, and how it's spelled. So it's only tested that case, accents, spaces and hyphens don't matter, and that byte-order marks are skipped. One part is proved: a line that the quick reader in src/glyphs.stet accepts keeps its exact spelling. Tests show that it accepts ordinary words, such as "maçã" and "pé-de-meia".
- Reading a grid's row that has an accent, or anything else but A to Z in either case, `.` and `#`. Reading the other rows is proved.
- Reading the right files, cutting them into pieces of whole lines, and the log's numbers for unusable lines. Also refusing a repeated option, or a file with no usable word.
- The order of a word's spellings, and that none is repeated.
- Turning a word's exact score into the number that's shown, and that the reply's bytes are the JSON that's described above.
- Which crossings are named when several sets would do, and in what order. So it's only tested that earlier requests and their themes never change that choice.
- That the rounds come to an end, that a reply is sent, and that a panic or a lack of memory loses only one. Also that the server exits if it starts with no room to answer, and that no burst of requests stops it.

To read the claims, start at `answer_datagrams` in src/main.stet, and at `words_are_lines` in src/lexicon.stet for loading. Their terms are in src/rules.stet, src/survival.stet, src/merit.stet, src/repeat_terms.stet, src/outcome.stet and src/reply.stet.

**Checked as it runs:**
- The sort isn't proved. At every start, proved checks confirm that it put the words in order and lost none, and the server stops if it didn't. It also stops if a spelling would need escaping in JSON, which a test shows that no usable line does.
- Indexes and arithmetic are checked. A failed check would stop the server while it loads, and after that would lose only that request's reply.

**The tests** also cover what's proved:
- Replies are those of the plain version in src/plain/, byte for byte, on generated lists, grids that fill up, odd spellings, editors with different themes and damaged requests (src/same_as_plain.tests).
- They agree with a separate model of the spec (src/model.tests) on 6,000 random puzzles, and on long slots that are full of ties (src/same_as_model.tests). So do looks across the grid, on 6,000 puzzles too, both looks with a theme, on 3,000, and both looks in crowded grids where words often repeat, on 6,000.
- test/full_size.py runs the built server on a million words, with the largest requests and with several editors at once, who may each have a theme. It plays the rounds itself, to check looks across grids of up to 40 by 40. It also sends bursts that don't fit in memory, under the tightest limits that the server starts with.
