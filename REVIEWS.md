# Reviews

## 2027-01-09, of 78323f2
**No bug found.**

### What was tried
All of it was on the built server, over UDP.
- About 840,000 requests on 800 random lists of up to 60,000 lines, against a model written for this review. They had both looks, themes, recent words, grids that fill up, many ties, and odd accents, hyphens and line ends. The 500,000 that selected a slot matched byte for byte, with the choice of blocking crossings checked against its rules. The rest were rightly refused.
- Each field at and past its limits, repeated fields, 30,000 nested lists, 16,000 pairs of accents on one letter, a datagram of 65,507 bytes, and a reply sent back as a request.
- Lists that are empty, cut inside a character, in Latin-1 or UTF-16, joined together, read from a pipe through a link, or that have a 5 MB line.
- On two million lines: grids of up to 40 by 40 (4 ms at most), twelve editors at once with different themes, senders that hang up, 25 seconds of backlog, and a restart. No reply was lost or changed. A second server on the same port exits with 1.
- README.md's worst case, a million 40-letter words of As and Bs, took 2.2 s, as it says.

### For the owner to decide
These follow README.md, NOTES.md or a ticket, but could hurt a compiler. The first matters most. Each request selects row 0, column 0, across.
1. **The top suggestion can put a word in the grid twice.** Take the list mar, mel, fel, fim, and the grid `["...#","E###","L#M#","##E#","##L#"]`. MAR completes a second MEL, and FEL crosses itself. Both are counted and offered, with a score of 0 as the only warning. They rank after FIM, but with `"theme":["mar"]` MAR comes first. A look across the grid drops MAR, and still offers FEL. Should such words be left out, or marked?
2. **A grid that needs one word twice isn't called dead.** With the list mar, the grid `["...",".##",".##"]` and `"look":"grid"`, the reply is `ok`, with MAR surviving in both slots. Should a slot's only word be taken from the others?
3. **A look across the grid doesn't judge full slots.** With the list mar, sol, the grid `["...","###","XQZ"]` isn't dead, and nor would it be with MAR in it twice. So a typing slip in a finished word goes unreported. Should a reply name such slots?
4. **A theme word can vanish without a reason.** NOTES.md asks about one that blocks a crossing. It also happens to `"guarda–chuva"`, with the long dash that a word processor may put in, though guarda-chuva is listed and fits. Should a reply name the strings that it ignored?
5. **Lines that are left out show only in the log.** A recent file whose lines are all like `casa;12`, or end in CR alone, marks nothing, and the server starts anyway. Joining two lists that each begin with a byte-order mark loses the second one's first word. Should a recent file with lines but no usable word stop the server, and should a mark be skipped on any line?

## 2027-01-09, of 8777e0b
**One bug found.** It needs a memory limit. No wrong answer was seen.

### The bug: a moment's lack of memory stops the whole server
**Input.** Serve test/full_size.py's million words with `STET_MEMORY=40M`, on four cores. Eight editors each ask at the same moment for a look across an empty 39 by 39 grid of nine-letter slots. After `stet build`, run this with Python from the project's top:

    import os, subprocess, time
    os.environ.update(PORT="7400", STET_MEMORY="40M", STET_CORES="4")
    exec(open("test/full_size.py").read().removesuffix("main()\n"))
    open("tmp/words.txt", "w").write("\n".join(make_words()))
    server = subprocess.Popen("timeout 20 tmp/main --listen 127.0.0.1:7400 --words tmp/words.txt".split())
    time.sleep(2)
    grid = ["".join("#" if 9 in (r % 10, c % 10) else "." for c in range(39)) for r in range(39)]
    while server.poll() is None:
        for editor in [new_editor() for _ in range(8)]:
            editor.send(request(grid, look="grid"))
        time.sleep(1)
    print("exit", server.returncode)

**The right answer.** Requests that don't fit in memory lose their replies, and the server goes on, so that editors can "just ask again". README.md says that a failure after loading loses only that request's reply. NOTES.md allows exit 1 if the server can't get as far as reading a request, as when the list leaves no room. But this list does leave room: under the same limit, the same requests are all answered if they come one at a time.

**What it did.** It exited with 1, saying `can't answer any request (memory)`, so no editor got any more replies. That happened within ten seconds in all 20 runs, half of them on a release build. With one editor, or with no limit, it kept running.

It also happened on a 17 by 13 grid under 33M, and in some runs under 128M, with a million random words of nine letters. Each of those servers had first answered the same request by itself. With test/full_size.py's words, 64M was enough for every reply.

### What else was tried
These are places where the first review didn't look. All were on the built server.
- Every Unicode character at the start, middle and end of a list's line, and after a hyphen. Each usable line was also sent as a theme word, and each assigned character as a grid's cell. They agreed with Python's tables, apart from 137 characters that are new or changed since its Unicode 14.
- 42,700 requests on 122 lopsided lists of up to 600,000 lines, sent to the plain, release, development and `--no-avx512` builds, on one to four cores. Every request was answered, with the same bytes from all four.
- Two million lines in capitals, with separate accents, with spaces, or all the same (0.5 s at most to load). Accents and line ends at the edge of a 128 KB piece. A list replaced or emptied while it loads, which gave a whole list or an error.
- Two servers started at once on one port, 400 times, with always just one left. IPv6, 1 to 256 cores, a 35-second pause in the middle of a look, and SIGTERM with a backlog.
- A million requests to one core, whose memory stayed level. JSON of the wrong type, and refusals of the largest datagrams.

### For the owner to decide
The first review's five questions are still open. These are new.
1. **A second `--recent` or `--words` silently replaces the first.** With a file for each booklet, as in `--recent may.txt --recent june.txt`, May's words aren't marked down, and the log says nothing. Should the files be joined, or the repeat refused?
2. **Looks for old cursor positions hold up other editors.** README.md gives the wait for one slow look, but they add up. With 300,000 words of 40 letters and an empty 40 by 40 grid, an editor who moved 30 times in a second kept another on that core waiting for 2 s. Ordinary lists are quick enough to keep up. Should a sender's newer request replace one that's still waiting?
3. **A refusal doesn't name an unknown field.** `"tema":1` gets the error `"*": isn't allowed here`. Only a near miss, such as `limt`, gets a hint. Should the error name the field?
