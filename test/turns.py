#!/usr/bin/env python3
"""Gives several solvers their turns, with real processes."""
import os
import random
import time

from support.journals import events_in
from support.program import check, run_tests, start


def test_two_solvers_take_turns_at_a_theorem_and_its_steps():
    check("init a T --solvers fast,slow --attempts 1")
    too_hard = "   fast: 1 attempt failed, the last because it gave up: too hard\n"
    report = f"Open: T\n\n1. [ready for slow] T\n{too_hard}"
    check("work a --as fast --no-wait", 3, report, "echo gave-up too hard")

    script = """read -r _ c; if [ "$c" = T ]; then printf 'route split\\nstep A\\nstep B\\nend\\n'
        else echo proved out of turn; fi"""
    report = (
        "Open: T\n\n1. [ready for fast] A\n2. [ready for fast] B\n"
        f"3. [waiting] T\n{too_hard}   A route needs 1, 2: split\n"
    )
    check("work a --as slow --no-wait", 3, report, script)
    assert "default" in check("work a", 2, "", "echo proved")

    script = 'read -r _ c; if [ "$c" = B ]; then echo gave-up; else echo proved; fi'
    report = (
        "Open: T\n\n1. [ready for slow] B\n   fast: 1 attempt failed, the last because it gave up\n"
        f"2. [waiting] T\n{too_hard}   A route needs 1: split\n"
    )
    check("work a --as fast --no-wait", 3, report, script)

    outline = (
        "Proved: T\n\n1. A\n   Directly, by fast\n2. B\n   Directly, by slow: at attempt 1\n"
        "3. T\n   From 1, 2, by slow: split\n"
    )
    check("work a --as slow", 0, outline, "read -r _ c; read -r _ n; echo proved at attempt $n")


def test_a_solver_joins_a_folder_from_before_there_were_lists():
    os.mkdir("b")
    with open("b/journal", "w") as journal:
        journal.write('26e539f8 {"theorem":"T","attempts":1}\n')
        journal.write('b98ff172 {"event":"failed","goal":"T","reason":"it gave up: too hard"}\n')

    check("enlist b big-2 --attempts 2")
    report = (
        "Blocked: T\n\n1. [stuck] T\n"
        "   default: 1 attempt failed, the last because it gave up: too hard\n"
        "   big-2: 2 attempts failed, the last because it gave up: at attempt 2\n"
    )
    check("work b --as big-2", 1, report, "read -r _ c; read -r _ n; echo gave-up at attempt $n")


def test_no_two_solvers_have_one_claim_though_turns_keep_moving():
    check("init storm 1 --solvers fast,slow --attempts 1")
    begin = 'read -r _ claim; exec 9> "solving-$claim"; flock -n 9 || touch overlap; sleep 0.2'
    finish = """if [ "$claim" -ge 20 ]; then echo proved; exit; fi
        printf 'route\\nstep %s\\nstep %s\\nend\\n' $((claim * 2)) $((claim * 2 + 1))"""
    solvers = [
        ("fast", f"{begin}; [ $((claim % 2)) = 0 ] || exit; {finish}"),
        ("slow", f"{begin}; {finish}"),
    ]
    crew = [start(f"work storm --as {name}", script) for name, script in solvers * 3]
    chooser = random.Random(1)
    changes = ["enlist storm fast --attempts 0", "enlist storm fast", "retry storm --as fast"]
    for _ in range(60):
        time.sleep(0.05)
        check(chooser.choice(changes))

    assert [worker.wait(60) for worker in crew] == [0] * len(crew)
    assert not os.path.exists("overlap")
    events = events_in("storm")
    assert sum(each["event"] == "proposed" for each in events) == 39  # Each was answered once.
    assert all(each["solver"] == "fast" for each in events if each["event"] == "failed")


run_tests(globals())
