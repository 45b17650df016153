# Reviews

## 2027-01-09, of 78323f2
**No bug found.**

### What was tried
All of it was on the built server, over UDP.
- About 840,000 requests on 800 random lists of up to 60,000 lines, against a model written for this review. They had both looks, themes, recent words, grids that fill up, many ties, and odd accents, hyphens and line ends. The 500,000 that selected a slot matched byte for byte, with the choice of blocking crossings checked against its rules. The rest were rightly refused.
- Each field at and past its limits, repeated fields, 30,000 nested lists, 16,000 pairs of accents on one letter, a datagram of 65,507 bytes, and a reply sent back as a request.
- Lists that are empty, cut inside a character, in Latin-1 or UTF-16, joined together, read from a pipe through a link, or that have a 5 MB line.
- On two million lines: grids of up to 40 by 40 (4 ms at most), twelve editors at once with different themes, senders that hang up, 25 seconds of backlog, and a restart. No reply was lost or changed. A second server on the same port exits with 1.
- README.md's worst case, a million 40-letter words of As and Bs, took 2.2 s, as it says.

### For the owner to decide
These follow README.md, NOTES.md or a ticket, but could hurt a compiler. The first matters most. Each request selects row 0, column 0, across.
1. **The top suggestion can put a word in the grid twice.** Take the list mar, mel, fel, fim, and the grid `["...#","E###","L#M#","##E#","##L#"]`. MAR completes a second MEL, and FEL crosses itself. Both are counted and offered, with a score of 0 as the only warning. They rank after FIM, but with `"theme":["mar"]` MAR comes first. A look across the grid drops MAR, and still offers FEL. Should such words be left out, or marked?
2. **A grid that needs one word twice isn't called dead.** With the list mar, the grid `["...",".##",".##"]` and `"look":"grid"`, the reply is `ok`, with MAR surviving in both slots. Should a slot's only word be taken from the others?
3. **A look across the grid doesn't judge full slots.** With the list mar, sol, the grid `["...","###","XQZ"]` isn't dead, and nor would it be with MAR in it twice. So a typing slip in a finished word goes unreported. Should a reply name such slots?
4. **A theme word can vanish without a reason.** NOTES.md asks about one that blocks a crossing. It also happens to `"guarda–chuva"`, with the long dash that a word processor may put in, though guarda-chuva is listed and fits. Should a reply name the strings that it ignored?
5. **Lines that are left out show only in the log.** A recent file whose lines are all like `casa;12`, or end in CR alone, marks nothing, and the server starts anyway. Joining two lists that each begin with a byte-order mark loses the second one's first word. Should a recent file with lines but no usable word stop the server, and should a mark be skipped on any line?
