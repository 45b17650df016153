#!/usr/bin/env python3
"""Runs the built server on a million words, with the largest grids and with several editors."""
import json
import os
import random
import re
import socket
import statistics
import string
import subprocess
import time
import unicodedata
from collections import defaultdict
from concurrent.futures import ThreadPoolExecutor
from contextlib import contextmanager

ADDRESS = ("127.0.0.1", int(os.environ["PORT"]))
SYLLABLES = (
    "a ba be bi bo bra ca ção ce ci co cu da de di do e es fa fé fi ga go i im ja la le li lo lu "
    "ma mé mi mo na ne nhã no o or pa pe pi pô que ra re ri ro sa se si so ta te ti to tra u "
    "va ve vi xa za s r"
).split()


def plain(spelling):
    return unicodedata.normalize("NFD", spelling).encode("ascii", "ignore").decode().upper()


def make_words():
    rng = random.Random(1)
    words = ["".join(rng.choices(SYLLABLES, k=rng.randint(1, 8))) for _ in range(1_400_000)]
    return words + ["".join(rng.choices(SYLLABLES, k=40))[:40] for _ in range(20_000)]


def new_editor():
    editor = socket.socket(socket.AF_INET, socket.SOCK_DGRAM)
    editor.settimeout(30)
    editor.connect(ADDRESS)
    return editor


def request(grid, id=1, limit=100, **more):
    fields = dict(id=id, grid=grid, row=0, column=0, direction="across", limit=limit, **more)
    return json.dumps(fields, ensure_ascii=False).encode()


def ask(editor, datagram):
    editor.send(datagram)
    return json.loads(editor.recv(65535))


def valid_words(by_length, grid):
    """Finds the top row's candidates by regular expressions, in a grid that has no blocks."""
    columns = ["".join(column) for column in zip(*grid)]
    accepts = {
        column: {word[0] for word in filter(re.compile(column).match, by_length[len(column)])}
        for column in set(columns)
    }
    return {
        word
        for word in filter(re.compile(grid[0]).match, by_length[len(grid[0])])
        if word not in grid + columns
        and all("." not in column or at in accepts[column] for at, column in zip(word, columns))
    }


def check_large_grids(by_length):
    editor = new_editor()
    grids = {
        "empty 10 by 10": ["." * 10] * 10,
        "empty 40 by 40": ["." * 40] * 40,
        "partly filled": ["C......A."] + ["." * 9] * 2 + ["..R..O..."] + ["." * 9] * 3,
        "nearly full 40 by 40": ["." * 40] + sorted(by_length[40])[:39],
    }
    for name, grid in grids.items():
        times = []
        for _ in range(20):
            start = time.perf_counter()
            reply = ask(editor, request(grid))
            times.append(time.perf_counter() - start)

        valid = valid_words(by_length, grid)
        assert reply["count"] == len(valid), (name, reply, len(valid))
        assert reply["status"] == ("ok" if valid else "blocked"), (name, reply)
        assert bool(reply["suggestions"]) == bool(valid), (name, reply)
        assert all(each["letters"] in valid for each in reply["suggestions"]), (name, reply)
        median = statistics.median(times)
        print(f"{name}: {len(valid)} candidates in {median * 1000:.1f} ms")
        assert median < 0.25, name  # This allows for a much slower machine.


def slots_of(grid):
    """Returns each slot's row, column, direction and pattern, in the order that breaks ties."""
    slots = []
    for direction, lines in ("across", grid), ("down", map("".join, zip(*grid))):
        for number, line in enumerate(lines):
            for run in re.finditer("[^#]{2,}", line):
                start = (number, run.start()) if direction == "across" else (run.start(), number)
                slots.append((*start, direction, run[0]))
    return sorted(slots)


def cells_of(slot):
    row, column, direction, pattern = slot
    steps = range(len(pattern))
    return [(row, column + at) if direction == "across" else (row + at, column) for at in steps]


def words_left(by_length, grid):
    """Plays the rounds by regular expressions, and returns each open slot's words when they stop."""
    slots = slots_of(grid)
    placed = {slot[3] for slot in slots}
    left = {
        slot: [word for word in filter(re.compile(slot[3]).match, by_length[len(slot[3])])
               if word not in placed]
        for slot in slots if "." in slot[3]
    }
    while all(left.values()):
        offered = defaultdict(lambda: set(string.ascii_uppercase))
        for slot, words in left.items():
            text = "".join(words)
            for at, cell in enumerate(cells_of(slot)):
                offered[cell] &= set(text[at :: len(slot[3])])
        after = {}
        for slot, words in left.items():
            allowed = "".join(f"[#{''.join(offered[cell])}]" for cell in cells_of(slot))
            after[slot] = list(filter(re.compile(allowed).match, words))
        if after == left:
            break
        left = after
    return left


def check_looks_across_the_grid(by_length):
    editor, rng = new_editor(), random.Random(2)

    def drawn(rows, columns, cells):
        lines = ["".join(rng.choices(cells, k=columns)) for _ in range(rows)]
        return [".." + lines[0][2:]] + lines[1:]

    # Both slots have words, but one needs a U in the shared cell, and the other an N.
    dead_corner = [row.rjust(13, "#") for row in ("", "Q..", "H#", "A#")]
    grids = {
        "empty 17 by 13": drawn(17, 13, "...#"),
        "17 by 13 with letters": drawn(17, 13, "." * 30 + "#" * 10 + "AO"),
        "17 by 13 with many letters": drawn(17, 13, "." * 12 + "#" * 4 + "AR"),
        "17 by 13 with a dead corner": drawn(13, 13, "...#") + dead_corner,
        "40 by 40 of short slots": drawn(40, 40, "...##"),
        "empty 40 by 40": ["." * 40] * 40,
    }
    for name, grid in grids.items():
        times = []
        for _ in range(5):
            start = time.perf_counter()
            reply = ask(editor, request(grid, look="grid"))
            times.append(time.perf_counter() - start)

        left = words_left(by_length, grid)
        tightest = min(left, key=lambda slot: len(left[slot]))
        view = dict(zip(["row", "column", "direction", "pattern"], tightest))
        surviving = set(left[slots_of(grid)[0]]) if left[tightest] else set()
        expected = dict(ask(editor, request(grid)), surviving=len(surviving))
        if surviving:
            expected["next"] = dict(slot=view, surviving=len(left[tightest]))
        else:
            expected["dead"] = view
            expected["status"] = "dead_end" if expected["count"] else expected["status"]
        assert reply == dict(expected, suggestions=reply["suggestions"]), (name, reply, expected)
        assert bool(reply["suggestions"]) == bool(surviving), (name, reply)
        assert all(each["letters"] in surviving for each in reply["suggestions"]), (name, reply)
        median = statistics.median(times)
        print(f"{name}: {len(surviving)} surviving in {median * 1000:.1f} ms")
        assert median < 0.25, name  # This allows for a much slower machine.


def check_themes(by_length):
    editor, rng = new_editor(), random.Random(3)
    for side, look in (10, "crossings"), (10, "grid"), (40, "crossings"), (40, "grid"):
        grid, times = ["." * side] * side, []
        eligible = sorted(
            words_left(by_length, grid)[slots_of(grid)[0]] if look == "grid"
            else valid_words(by_length, grid)
        )
        usual, others = ask(editor, request(grid, look=look)), sorted(by_length[9])
        for fitting in range(1, 21):
            wanted = rng.sample(eligible, fitting)
            theme = wanted + rng.sample(others, 20 - fitting)
            start = time.perf_counter()
            reply = ask(editor, request(grid, look=look, theme=theme))
            times.append(time.perf_counter() - start)

            first, rest = reply["suggestions"][:fitting], reply["suggestions"][fitting:]
            assert reply == dict(usual, suggestions=reply["suggestions"]), (reply, usual)
            assert first and all(each["theme"] and each["letters"] in wanted for each in first), reply
            scores = [each["score"] for each in first]
            assert scores == sorted(scores, reverse=True), reply
            unthemed = [each for each in usual["suggestions"] if each["letters"] not in wanted]
            assert rest == unthemed[: len(rest)] and (rest or fitting > 3), (reply, usual)

        assert ask(editor, request(grid, look=look)) == usual
        median = statistics.median(times)
        print(f"a theme in an empty {side} by {side}, looking at the {look}: {median * 1000:.1f} ms")
        assert median < 0.25, (side, look)  # This allows for a much slower machine.


def check_largest_datagrams():
    editor = new_editor()
    assert ask(editor, request([".."]).ljust(65507))["status"] == "ok"
    assert ask(editor, request(["A" * 65000]))["status"] == "bad_request"
    assert ask(editor, request([""] * 16000))["status"] == "bad_request"
    assert ask(editor, request(["." + "\u0303\u0327" * 16000]))["status"] == "bad_request"
    reply = ask(editor, json.dumps({"id": 1, "x" * 65480: 1}).encode())
    assert reply == dict(id=1, status="bad_request", error=f'"{"x" * 40}": isn\'t allowed here'), reply
    assert ask(editor, request([".."], theme=[""] * 16000))["status"] == "bad_request"
    assert ask(editor, request([".."], theme=["\ufdfa" * 1080] * 20))["status"] == "ok"
    reply = ask(editor, request([".."], theme=["x" + "\u0303\u0327" * 16000 + "a"]))
    assert reply["suggestions"][0]["letters"] == "XA", reply
    editor.send(b"[" * 65000)
    assert ask(editor, request([".."], id=2))["id"] == 2


def check_editors_at_once(by_length):
    def edit(length):
        editor = new_editor()
        for id in range(100):
            reply = ask(editor, request(["." * length], id))
            assert (reply["id"], reply["count"]) == (id, len(by_length[length])), reply
            reply = ask(editor, request(["." * length], id, look="grid"))
            assert (reply["id"], reply["surviving"]) == (id, len(by_length[length])), reply

    def edit_with_theme(theme):
        editor = new_editor()
        for id in range(100):
            reply = ask(editor, request(["." * 8], id, theme=theme))
            marked = [each["letters"] for each in reply["suggestions"] if "theme" in each]
            assert (reply["id"], marked) == (id, theme), reply

    with ThreadPoolExecutor(12) as pool:
        list(pool.map(edit, range(2, 14)))
        list(pool.map(edit_with_theme, [[], []] + [[word] for word in sorted(by_length[8])[:10]]))


def check_too_little_memory(options):
    """The list loads, but then leaves no memory to answer with."""
    for limit in "16M", "20M":
        limited = dict(os.environ, STET_MEMORY=limit)
        command = [os.environ["PROGRAM"], *options]
        ended = subprocess.run(command, env=limited, capture_output=True, text=True, timeout=30)
        assert ended.returncode == 1 and "memory" in ended.stderr.splitlines()[-1], ended


@contextmanager
def limited_server(options, megabytes):
    limited = dict(os.environ, STET_MEMORY=f"{megabytes}M", STET_CORES="4")
    command = [os.environ["PROGRAM"], *options]
    with subprocess.Popen(command, env=limited, stdout=subprocess.PIPE,
                          stderr=subprocess.DEVNULL) as server:
        try:
            server.stdout.readline()
            yield server
        finally:
            server.kill()


def send_burst(editor_count):
    """Each of these looks needs megabytes, and nobody waits for its reply."""
    grid = ["".join("#" if 9 in (r % 10, c % 10) else "." for c in range(39)) for r in range(39)]
    for editor in [new_editor() for _ in range(editor_count)]:
        editor.send(request(grid, look="grid"))


def check_bursts_that_do_not_fit(options, usual_reply):
    with limited_server(options, 40) as server:
        for _ in range(10):
            send_burst(8)
            time.sleep(0.5)
            assert server.poll() is None, "a burst stopped the server"

        assert ask(new_editor(), request(["..."])) == usual_reply
        server.terminate()
        assert server.wait(10) == 0


def reply_within(seconds):
    """Asks as an editor does, again and again. Returns none if there's no reply in that time."""
    editor = new_editor()
    editor.settimeout(0.25)
    for _ in range(4 * seconds):
        try:
            return ask(editor, request(["..."]))
        except TimeoutError:
            continue
        except ConnectionRefusedError:
            return None


def check_tightest_limits(options, usual_reply):
    """Under any limit, the server exits at its start, or outlasts a burst and answers everyone."""
    outlasted = []
    for megabytes in range(28, 64):
        with limited_server(options, megabytes) as server:
            time.sleep(0.2)
            if reply_within(5) != usual_reply:
                assert server.wait(10) == 1, megabytes
                continue

            send_burst(32)
            for _ in range(20):  # With so many editors, each core is almost sure to have one.
                assert reply_within(10) == usual_reply, (megabytes, server.poll())
            outlasted.append(megabytes)
        if len(outlasted) == 4:
            break

    print(f"bursts were outlasted with {outlasted} MB")
    assert len(outlasted) == 4


def main():
    words = make_words()
    by_length = defaultdict(set)
    for word in words:
        by_length[len(word)].add(plain(word))
    for name, lines in ("words.txt", words), ("recent.txt", words[::50]):
        with open(name, "w", encoding="utf-8") as file:
            file.write("\n".join(lines))

    options = ["--listen", "%s:%d" % ADDRESS, "--words", "words.txt", "--recent", "recent.txt"]
    start = time.perf_counter()
    server = subprocess.Popen([os.environ["PROGRAM"], *options], stdout=subprocess.PIPE, text=True)
    try:
        ready = server.stdout.readline().strip()
        print(f"{ready}, after {time.perf_counter() - start:.1f} s")
        assert ready.endswith(f" {sum(map(len, by_length.values()))} words"), ready
        check_large_grids(by_length)
        check_looks_across_the_grid(by_length)
        check_themes(by_length)
        check_largest_datagrams()
        check_editors_at_once(by_length)
        usual_reply = ask(new_editor(), request(["..."]))
        second = subprocess.run([os.environ["PROGRAM"], *options], capture_output=True, timeout=60)
        assert second.returncode == 1 and not second.stdout, "two servers shared a port"
        server.terminate()
        assert server.wait(10) == 0
    finally:
        server.kill()

    check_too_little_memory(options)
    check_bursts_that_do_not_fit(options, usual_reply)
    check_tightest_limits(options, usual_reply)


main()
