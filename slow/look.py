#!/usr/bin/env python3
"""Times a built server's looks across the grid, from sending a request to reading its reply.

    slow/look.py [--words N] [--grids N] PROGRAM

The words and the 17 by 13 grids are made as in load.py. One editor puts the best word in the slot
that `next` names, until the grid is finished. If a word kills the grid, it tries the next best.
"""
import argparse
import json
import random
import statistics
import time

from load import COLUMNS, ROWS, connect, lists_in, make_words, slots_of, start_server


def look(editor, grid, slot, times):
    request = dict(id=1, grid=["".join(line) for line in grid], row=slot["row"],
                   column=slot["column"], direction=slot["direction"], look="grid")
    datagram = json.dumps(request).encode()
    start = time.perf_counter()
    editor.send(datagram)
    reply = editor.recv(65535)
    times.append(time.perf_counter() - start)
    return json.loads(reply)


def with_word(grid, slot, word):
    grid = [list(line) for line in grid]
    for at, letter in enumerate(word):
        down, across = (at, 0) if slot["direction"] == "down" else (0, at)
        grid[slot["row"] + down][slot["column"] + across] = letter
    return grid


def fill(editor, grid, times):
    """Returns whether the grid was finished."""
    direction, [(row, column), *_] = slots_of(grid)[0]
    reply = look(editor, grid, dict(row=row, column=column, direction=direction), times)
    while "next" in reply:
        slot = reply["next"]["slot"]
        for suggestion in look(editor, grid, slot, times)["suggestions"]:
            tried = with_word(grid, slot, suggestion["letters"])
            reply = look(editor, tried, slot, times)
            if "dead" not in reply:
                break
        grid = tried
    return "dead" not in reply


def report(name, times):
    times = sorted(1000 * each for each in times)
    print(f"{name}: {len(times)} requests, median {statistics.median(times):.2f} ms, "
          f"99th percentile {times[len(times) * 99 // 100]:.2f} ms, slowest {times[-1]:.2f} ms")


def time_empty_grid(editor, name):
    times, corner = [], dict(row=0, column=0, direction="across")
    for _ in range(10):
        reply = look(editor, ["." * 40] * 40, corner, times)
    report(f"{name} ({reply['status']}, {reply['surviving']} surviving)", times)


def time_filling(editor, grid_count):
    rng, times, finished = random.Random(1), [], 0
    for _ in range(grid_count):
        grid = [["#" if rng.random() < 0.2 else "." for _ in range(COLUMNS)] for _ in range(ROWS)]
        finished += fill(editor, grid, times)
    report(f"17 by 13 ({finished} of {grid_count} finished)", times)


def make_long_words(count):
    """Every one of these fits every slot of an empty 40 by 40 grid."""
    rng, text = random.Random(1), "".join(word for word in make_words(count) if word.isalpha())
    return [text[at : at + 40] for at in rng.sample(range(len(text) - 40), count)]


def with_server(program, folder, run):
    server, port = start_server(program, folder)
    try:
        editor = connect(port)
        editor.settimeout(30)
        run(editor)
    finally:
        server.kill()


def main():
    parser = argparse.ArgumentParser()
    parser.add_argument("--words", type=int, default=1_000_000)
    parser.add_argument("--grids", type=int, default=60)
    parser.add_argument("program")
    options = parser.parse_args()
    count = options.words

    def time_both(editor):
        time_filling(editor, options.grids)
        time_empty_grid(editor, "empty 40 by 40")

    with_server(options.program, lists_in(f"{count}", lambda: make_words(count)), time_both)
    with_server(options.program, lists_in(f"{count}-long", lambda: make_long_words(count)),
                lambda editor: time_empty_grid(editor, "empty 40 by 40, all words of 40 letters"))


if __name__ == "__main__":
    main()
