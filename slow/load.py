#!/usr/bin/env python3
"""Times built servers on a publisher's load, and checks that they all give the same replies.

    slow/load.py [--words N] [--moves N] [--rounds N] [--theme N] PROGRAM...

The list has two million made-up words with Portuguese endings. Eight editors fill 17 by 13 grids,
and put in a word after every few moves of the cursor. Their requests are recorded once, against the
first program, and kept in tmp/load/, so that the timed runs only have to send them. With
--theme, each editor adds its own N listed words to every request.
"""
import argparse
import hashlib
import json
import multiprocessing
import os
import random
import re
import select
import socket
import subprocess
import time
from pathlib import Path

EDITORS, REQUESTS, ROWS, COLUMNS = 8, 100_000, 17, 13
ONSETS = (
    "b c c c d d d f g j l l m m m n n p p p r r r s s s t t t v x z br cr ch fl gr lh nh pl pr "
    "qu tr"
).split() + [""] * 4
VOWELS = "a a a a a e e e e i i i o o o o u u".split() * 3 + "á é ê í ó ô ú ei ou ai".split()
CODAS = [""] * 14 + "r s s n n l m".split()
ENDINGS = [
    "o a os as".split(),
    "e es".split(),
    "ão ões inho inha inhos inhas".split(),
    "al ais ável áveis ção ções".split(),
    "ar o as a amos ais am ei aste ou aram ava avas ávamos avam ara ará arás arei aremos arão "
    "aria aríamos ariam e es em asse ássemos ando ado ada ados adas á-lo a-se".split(),
    "er o es e emos em i este eu eram ia ias íamos iam era erá erei erão eria a as am esse endo "
    "ido ida".split(),
]


def make_words(count):
    rng = random.Random(1)
    words = {}
    while len(words) < count:
        syllables = rng.choices([0, 1, 2, 3, 4], [1, 22, 42, 28, 7])[0]
        stem = "".join(
            rng.choice(ONSETS) + rng.choice(VOWELS) + rng.choice(CODAS) for _ in range(syllables)
        )
        stem += rng.choice(ONSETS) if rng.random() < 0.999 else rng.choice("kwy")
        if rng.random() < 0.01:
            stem = stem.capitalize()
        for ending in rng.choices(ENDINGS, [30, 10, 10, 10, 12, 4])[0]:
            if len(stem + ending) <= 15 or rng.random() < 0.1:
                words[stem + ending] = None
    return list(words)[:count]


def slots_of(grid):
    """Returns each slot's direction and cells, in reading order."""
    slots = []
    for direction, lines in ("across", grid), ("down", zip(*grid)):
        for number, line in enumerate(lines):
            for run in re.finditer("[^#]{2,}", "".join(line)):
                cells = [(number, at) for at in range(*run.span())]
                slots.append((direction, cells if direction == "across" else [c[::-1] for c in cells]))
    return sorted(slots, key=lambda slot: slot[1][0])


def connect(port):
    editor = socket.socket(socket.AF_INET, socket.SOCK_DGRAM)
    editor.connect(("127.0.0.1", port))
    return editor


def record_editor(port, seed, moves):
    """Takes one of the best suggestions, or makes up a word if there's none."""
    rng, editor, sent = random.Random(seed), connect(port), []
    editor.settimeout(30)
    while len(sent) < REQUESTS // EDITORS:
        grid = [["#" if rng.random() < 0.2 else "." for _ in range(COLUMNS)] for _ in range(ROWS)]
        slots, at = slots_of(grid), 0
        while sum(row.count(".") for row in grid) > 8:
            at = (at + 1) % len(slots) if rng.random() < 0.7 else rng.randrange(len(slots))
            direction, cells = slots[at]
            if all(grid[row][column] != "." for row, column in cells) and rng.random() < 0.95:
                continue  # The cursor seldom stops in a slot that's full.
            row, column = rng.choice(cells)
            request = dict(id=len(sent), grid=["".join(line) for line in grid], row=row,
                           column=column, direction=direction, limit=rng.randint(10, 20))
            sent.append(json.dumps(request).encode())
            editor.send(sent[-1])
            best = json.loads(editor.recv(65535))["suggestions"][:3]
            if rng.randrange(moves) == 0:
                word = rng.choice(best)["letters"] if best else rng.choices("AAAEEIOOURSTMNCDL", k=40)
                for (row, column), letter in zip(cells, word):
                    if grid[row][column] == ".":
                        grid[row][column] = letter
    return sent[: REQUESTS // EDITORS]


def replay(port, scripts):
    """Acts as several editors, each of which waits for a reply before it sends its next request."""
    poll, editors = select.epoll(), {}
    for script in scripts:
        editor, rest = connect(port), iter(script)
        editors[editor.fileno()] = editor, rest, []
        poll.register(editor, select.EPOLLIN)
    start = time.perf_counter()
    for editor, rest, _ in editors.values():
        editor.send(next(rest))
    busy = len(editors)
    while busy:
        ready = poll.poll(30)
        assert ready, "a reply is missing"
        for number, _ in ready:
            editor, rest, replies = editors[number]
            replies.append(editor.recv(4096))
            if request := next(rest, None):
                editor.send(request)
            else:
                busy -= 1
    end = time.perf_counter()
    digest = hashlib.sha256(b"".join(b"".join(each[2]) for each in editors.values()))
    return start, end, digest.hexdigest()


def start_server(program, folder):
    with socket.socket(socket.AF_INET, socket.SOCK_DGRAM) as probe:
        probe.bind(("127.0.0.1", 0))
        port = probe.getsockname()[1]
    options = ["--listen", f"127.0.0.1:{port}", "--words", folder / "words.txt"]
    options += ["--recent", folder / "recent.txt"]
    server = subprocess.Popen([program, *options], stdout=subprocess.PIPE)
    assert server.stdout.readline().startswith(b"listening")
    return server, port


def lists_in(name, make):
    """Returns a folder with a word list and a recent file, which are made only the first time."""
    folder = Path("tmp/load") / name
    if not (folder / "recent.txt").exists():
        folder.mkdir(parents=True, exist_ok=True)
        words = make()
        (folder / "words.txt").write_text("\n".join(words) + "\n", "utf-8")
        (folder / "recent.txt").write_text("\n".join(words[::100]) + "\n", "utf-8")
    return folder


def prepare(program, word_count, moves, pool):
    folder = lists_in(f"{word_count}", lambda: make_words(word_count))
    requests = folder / f"requests-{moves}.jsonl"
    if not requests.exists():
        server, port = start_server(program, folder)
        try:
            scripts = pool.starmap(record_editor, [(port, seed, moves) for seed in range(EDITORS)])
        finally:
            server.kill()
        requests.write_bytes(b"\n".join(line for script in scripts for line in script))

    lines, each = requests.read_bytes().split(b"\n"), REQUESTS // EDITORS
    return folder, [lines[at : at + each] for at in range(0, REQUESTS, each)]


def with_themes(folder, scripts, size):
    rng, words = random.Random(1), (folder / "words.txt").read_text("utf-8").split()
    endings = [f', "theme": {json.dumps(rng.sample(words, size))}}}'.encode() for _ in scripts]
    return [[line[:-1] + ending for line in script] for script, ending in zip(scripts, endings)]


def time_once(program, folder, scripts, pool):
    """Returns the seconds to load and to answer, the CPU seconds, the peak MB and the replies."""
    start = time.perf_counter()
    server, port = start_server(program, folder)
    loading = time.perf_counter() - start
    try:
        halves = pool.starmap(replay, [(port, scripts[::2]), (port, scripts[1::2])], 1)
        status = Path(f"/proc/{server.pid}/status").read_text()
    finally:
        server.terminate()
    usage = os.wait4(server.pid, 0)[2]
    starts, ends, digests = zip(*halves)
    peak = int(re.search(r"VmHWM:\s*(\d+)", status)[1]) / 1024
    return loading, max(ends) - min(starts), usage.ru_utime + usage.ru_stime, peak, digests


def main():
    parser = argparse.ArgumentParser()
    parser.add_argument("--words", type=int, default=2_000_000)
    parser.add_argument("--moves", type=int, default=4, help="moves of the cursor for each word")
    parser.add_argument("--rounds", type=int, default=5)
    parser.add_argument("--theme", type=int, default=0, help="theme words in each request")
    parser.add_argument("programs", nargs="+")
    options = parser.parse_args()
    with multiprocessing.Pool(2) as pool:
        folder, scripts = prepare(options.programs[0], options.words, options.moves, pool)
        if options.theme:
            scripts = with_themes(folder, scripts, options.theme)
        rounds = [
            [time_once(program, folder, scripts, pool) for program in options.programs]
            for _ in range(options.rounds)
        ]

    for program, runs in zip(options.programs, zip(*rounds)):
        loading, answering, cpu, peak, replies = (sorted(each)[len(runs) // 2] for each in zip(*runs))
        print(f"{program}: loads in {loading:.3f} s, answers in {answering:.2f} s, {cpu:.2f} s of CPU, "
              f"{peak:.0f} MB, replies {replies[0][:4]}{replies[1][:4]}")
    assert len({run[-1] for runs in rounds for run in runs}) == 1, "the replies differ"


if __name__ == "__main__":
    main()
