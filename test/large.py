#!/usr/bin/env python3
"""Gives the built program webs of 100,000 claims, in the shapes that are hardest for it."""
import json
import os
import subprocess
import time
import zlib

SIZE = 100_000


def route(goal, *steps):
    return {"event": "proposed", "goal": str(goal), "routes": [{"steps": list(map(str, steps))}]}


def failure(goal):
    return {"event": "failed", "goal": str(goal), "reason": "it gave up"}


def make_folder(name, events):
    os.mkdir(name)
    with open(f"{name}/journal", "w") as journal:
        for entry in [{"theorem": "0", "attempts": 1}, *events]:
            text = json.dumps(entry)
            journal.write(f"{zlib.crc32(text.encode()):08x} {text}\n")


def check(arguments, exit_code, claims_listed):
    start = time.monotonic()
    command = [os.environ["PROGRAM"], *arguments.split()]
    result = subprocess.run(command, capture_output=True, text=True, timeout=60)
    print(f"{arguments}: {time.monotonic() - start:.2f} s")
    listed = sum(line[:1].isdigit() for line in result.stdout.splitlines())
    assert (result.returncode, listed) == (exit_code, claims_listed), (result.returncode, listed)


make_folder("deep", [route(n, n + 1) for n in range(SIZE)])
check("report deep", 3, SIZE + 1)
check("work deep --solver echo proved", 0, SIZE + 1)

make_folder("wide", [route(0, *range(1, SIZE + 1)), *(route(n) for n in range(2, SIZE + 1))])
check("work wide --solver echo proved", 0, SIZE + 1)

make_folder("alternatives", [route(0, n) for n in range(1, SIZE + 1)])
check("route alternatives 1 extra", 0, 0)
check("retry alternatives", 0, 0)
check("report alternatives", 3, SIZE + 2)

# Each claim has used up the first solver, and all but one the second too.
make_folder("turns", [
    {"event": "enlisted", "solver": "slow", "attempts": 1},
    *(route(0, n) for n in range(1, SIZE + 1)),
    *(failure(n) for n in range(1, SIZE + 1)),
    *({**failure(n), "solver": "slow"} for n in range(1, SIZE)),
])
check("work turns --no-wait --solver echo proved", 3, SIZE + 1)
check("enlist turns best", 0, 0)
check("retry turns --as slow", 0, 0)
check("work turns --as best --no-wait --solver echo proved", 3, SIZE + 1)
check("work turns --as slow --solver echo proved", 0, 2)

# Pairs of claims that lean on each other, where one of each pair is out of attempts.
pairs = [(n, n + 1) for n in range(1, SIZE, 2)]
loops = [event for a, b in pairs for event in (route(0, a, b), route(a, b), route(b, a), failure(b))]
make_folder("loops", loops)
check("report loops", 3, SIZE + 1)


def check_loop(name, routes, left, claims_listed):
    """Checks a web in which only the claims in `left` may still be tried."""
    make_folder(name, [*routes, *(failure(n) for n in range(1, SIZE + 1) if n not in left)])
    check(f"report {name}", 3, claims_listed)


def equivalences(pairs):
    return [event for a, b in pairs for event in (route(a, b), route(b, a))]


# Long loops, in which nearly every claim is out of attempts.
line = [(n, n + 1) for n in range(1, SIZE)]
onward = [route(a, b) for a, b in line]
check_loop("equivalents", [route(0, 1), *equivalences(line)], {SIZE}, SIZE + 1)
check_loop("circle", [route(0, 1), *onward, route(SIZE, 0)], set(), 1)
check_loop("ring", [route(0, *range(1, SIZE + 1)), *onward, route(SIZE, 1)], {SIZE // 2}, SIZE + 1)

WIDTH = 250
grid = [(a, b) for a, b in line if a % WIDTH] + [(n, n + WIDTH) for n in range(1, SIZE - WIDTH + 1)]
check_loop("grid", [route(0, 1), route(0, WIDTH), *equivalences(sorted(grid))], {SIZE}, SIZE + 1)
