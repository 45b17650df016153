# Words for This Slot

A UDP server that suggests crossword entries for a partly filled slot. An editor sends its grid and cursor in one datagram, and gets back the words that leave the most freedom in the crossings, or else the crossing that blocks them all. Accents are ignored for crossings, and kept for display.

## Running it
In bash:

    stet build
    printf '%s\n' maçã maca mico moça ar as os > tmp/words.txt
    printf '%s\n' moça > tmp/recent.txt
    tmp/main --listen 127.0.0.1:7400 --words tmp/words.txt --recent tmp/recent.txt

Both files are UTF-8, with one entry on each line. Blank lines and lines that begin with `#` are skipped. `--recent` is optional, and has the words that recent booklets used. The files are read once, so restart the server when they change. SIGTERM stops it.

Listen only on a network that you trust. Anyone who can reach the port can read the word list through it, or forge a sender's address and have replies sent there.

In another shell:

    exec 3<>/dev/udp/127.0.0.1/7400
    echo '{"id":1,"grid":["M.Ç.","#.#."],"row":0,"column":0,"direction":"across"}' >&3
    dd bs=64k count=1 status=none <&3

The reply is one line, which is spread out here. MICO is missing because no listed word fits `I.` going down.

    {"id":1,"status":"ok",
     "slot":{"row":0,"column":0,"direction":"across","pattern":"M.C."},
     "count":2,"suggestions":[
      {"letters":"MACA","spellings":["maçã","maca"],"score":2,"recent":false},
      {"letters":"MOCA","spellings":["moça"],"score":0.71,"recent":true}]}

## The protocol
A request is a JSON object with these fields, and no others.

| Field | Meaning |
|-|-|
| `id` | Any integer. The reply has the same one, so ignore replies to earlier cursor positions. If no reply comes, just ask again. |
| `grid` | Up to 40 rows of up to 40 cells. A cell is a letter, `.` if it's empty, or `#` for a block or a clue. |
| `row`, `column` | Any cell of the slot, counted from 0. |
| `direction` | `across` or `down`. |
| `limit` | The most suggestions to send, from 0 to 100. The default is 10. Fewer are sent if the reply would be over 1,400 bytes. |

A datagram gets no reply if it isn't a JSON object with an integer `id`, or if it has a `status`.

| `status` | Meaning |
|-|-|
| `ok` | `count` is the number of valid candidates, and `suggestions` has the best of them, best first. |
| `no_word_fits` | No listed word has the slot's length and letters. |
| `already_in_grid` | Every word that fits is already in the grid. |
| `blocked` | `blocked_by` has the crossing that rules out every remaining word. If no crossing does that alone, it has several that do so together, each of which is needed. |
| `bad_request` | `error` says what's wrong. |

A blocking crossing looks like `{"at":3,"slot":{"row":0,"column":3,"direction":"down","pattern":".Z"},"accepts":"AO"}`. `at` is the cell of the selected slot that it crosses, counted from 0, and `accepts` has the letters that it could take there.

A **score** is the geometric mean of how many listed words each unfinished crossing could still take, not counting the suggestion itself or words already in the grid. It's 1 if there's no such crossing. A recent word's score is halved.

## What's proved, and what's tested
These are proved of the search and the ranking, for any word list, given the slot, its unfinished crossings and the grid's words. The terms are in src/rules.stet.
- Every suggestion is a listed word with the slot's length and letters, isn't one of the grid's words, and leaves at least one listed word for each crossing.
- The search finds every such word exactly once, and it's those that are counted.
- It reports that there's no candidate only when there's none. The crossings that it blames do rule out every word that fits and isn't in the grid.

These are only tested, by examples and against a plain model (src/model.tests) on 6,000 random puzzles:
- Reading the word list, dropping accents, and finding the slot, its crossings and the placed words in a grid.
- The scores, the order, and that the words sent are the best ones.
- That no more crossings are blamed than need be. The letters in `accepts` are tested by examples alone.
- Passing the search's results to the ranking, and writing the reply, with its count.

Indexes and arithmetic are checked at run time, and a failed check would lose only that request's reply.

test/full_size.py runs the built server on a million made-up words. On the machine where it was written, that list loaded in under a second and took 230 MB. A partly filled slot took under 1 ms, and an empty one with 94,000 candidates took 4 ms.
