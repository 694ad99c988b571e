#!/usr/bin/env python3
"""Gives the built program webs of 100,000 claims, in several shapes, and times each command."""
import time

from support.journals import failure, make_folder, route, withdrawal
from support.program import run, run_tests

SIZE = 100_000


def make_web(name, events):
    """The claims are numbers, and 0 is the theorem."""
    make_folder(name, events, theorem="0")


def check_timed(arguments, exit_code, claims_listed):
    start = time.monotonic()
    result = run(arguments)
    print(f"{arguments[:60]}: {time.monotonic() - start:.2f} s")
    listed = sum(line[:1].isdigit() for line in result.stdout.splitlines())
    assert (result.returncode, listed) == (exit_code, claims_listed), (result.returncode, listed)


def test_a_long_argument():
    make_web("deep", [route(n, n + 1) for n in range(SIZE)])
    check_timed("report deep", 3, SIZE + 1)
    check_timed("work deep --solver echo proved", 0, SIZE + 1)

    # It all falls with its first proof.
    check_timed(f"withdraw deep {SIZE}", 0, 0)
    check_timed("report deep", 3, SIZE + 1)


def test_a_wide_route():
    make_web("wide", [route(0, *range(1, SIZE + 1)), *(route(n) for n in range(2, SIZE + 1))])
    check_timed("work wide --solver echo proved", 0, SIZE + 1)


def test_a_wide_route_is_withdrawn_after_all_its_proofs_were():
    steps = range(1, SIZE + 1)
    make_web("undone", [route(0, *steps), *map(route, steps), *map(withdrawal, steps)])
    check_timed("report undone", 3, SIZE + 1)
    check_timed("withdraw undone 0 " + " ".join(map(str, reversed(steps))), 0, 0)
    check_timed("report undone", 3, 1)


def test_many_routes_to_one_claim():
    make_web("alternatives", [route(0, n) for n in range(1, SIZE + 1)])
    check_timed("route alternatives 1 extra", 0, 0)
    check_timed("retry alternatives", 0, 0)
    check_timed("report alternatives", 3, SIZE + 2)


def test_many_of_one_claims_routes_are_withdrawn():
    steps = range(1, SIZE + 1)
    make_web("thinned", [*(route(0, n) for n in steps), *(withdrawal(0, n) for n in steps[::10])])
    check_timed("withdraw thinned 0 2", 0, 0)
    check_timed("report thinned", 3, SIZE - SIZE // 10)


def test_each_claim_has_used_up_the_first_solver_and_all_but_one_the_second_too():
    make_web("turns", [
        {"event": "enlisted", "solver": "slow", "attempts": 1},
        *(route(0, n) for n in range(1, SIZE + 1)),
        *(failure(n) for n in range(1, SIZE + 1)),
        *(failure(n, solver="slow") for n in range(1, SIZE)),
    ])
    check_timed("work turns --no-wait --solver echo proved", 3, SIZE + 1)
    check_timed("enlist turns best", 0, 0)
    check_timed("retry turns --as slow", 0, 0)
    check_timed("work turns --as best --no-wait --solver echo proved", 3, SIZE + 1)
    check_timed("work turns --as slow --solver echo proved", 0, 2)


def test_pairs_of_claims_lean_on_each_other_and_one_of_each_is_out_of_attempts():
    events = []
    for a, b in [(n, n + 1) for n in range(1, SIZE, 2)]:
        events += [route(0, a, b), route(a, b), route(b, a), failure(b)]
    make_web("loops", events)
    check_timed("report loops", 3, SIZE + 1)


def check_loop(name, routes, left, claims_listed):
    """Checks a web in which only the claims in `left` may still be tried."""
    make_web(name, [*routes, *(failure(n) for n in range(1, SIZE + 1) if n not in left)])
    check_timed(f"report {name}", 3, claims_listed)


def equivalences(pairs):
    return [event for a, b in pairs for event in (route(a, b), route(b, a))]


def test_long_loops_in_which_nearly_every_claim_is_out_of_attempts():
    line = [(n, n + 1) for n in range(1, SIZE)]
    onward = [route(a, b) for a, b in line]
    check_loop("equivalents", [route(0, 1), *equivalences(line)], {SIZE}, SIZE + 1)
    check_loop("circle", [route(0, 1), *onward, route(SIZE, 0)], set(), 1)
    ring = [route(0, *range(1, SIZE + 1)), *onward, route(SIZE, 1)]
    check_loop("ring", ring, {SIZE // 2}, SIZE + 1)

    width = 250
    across = [(a, b) for a, b in line if a % width]
    down = [(n, n + width) for n in range(1, SIZE - width + 1)]
    grid = [route(0, 1), route(0, width), *equivalences(sorted(across + down))]
    check_loop("grid", grid, {SIZE}, SIZE + 1)


run_tests(globals())
