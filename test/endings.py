#!/usr/bin/env python3
"""Checks how an attempt ends and what it counts as, whatever the solver leaves running."""
import itertools
import signal

from support.journals import events_in
from support.program import STOPS, check, report, run_tests, try_all, wait_for_file, wait_until
from support.reports import PROVED, PROVED_FROM_A, SPLIT, UNTRIED, blocked
from support.solvers import (
    LIMIT, ROUTE, check_solver, is_held, note_pids, start_worker, stubborn_helper,
    wait_for_solver_to_exit,
)

HELPERS = [
    "sleep 30 >/dev/null &",
    "sleep 30 &",
    "(trap '' TERM; setsid sleep 30 &);",
    "(trap 'echo Terminated' TERM; sleep 30 & wait) &",
]

# How a solver ends, the report once its worker has finished, and the report if that was stopped.
ENDINGS = [
    ("echo proved", PROVED, PROVED),
    (ROUTE, PROVED_FROM_A, SPLIT),
    ("(sleep 0.1; echo proved) & exit 0", PROVED, PROVED),
    ("echo gave-up too hard", blocked("it gave up: too hard"), UNTRIED),
    ("echo proved; exit 7", blocked("it exited with code 7"), UNTRIED),
    ("echo proved; kill -KILL $$", blocked("it was killed by signal 9"), UNTRIED),
    ("echo route; echo step A", blocked("it left a route without an end"), UNTRIED),
    ("echo proved; echo QED", blocked("it printed a line that isn't part of an answer"), UNTRIED),
]


def test_a_solver_that_has_exited_is_judged_alike_whatever_it_left_running():
    def limited(folder, helper, ending):
        script, expected, _ = ending
        check_solver(folder, f"{helper} {script}", expected)

    def stopped(folder, helper_and_stop, ending):
        (helper, stop), (script, _, expected) = helper_and_stop, ending
        assert check_solver(folder, f"{helper} {script}", expected, stop) == -stop

    try_all(limited, ["", *HELPERS], ENDINGS)
    # The last ending is a failure at once, and so isn't there to be stopped.
    try_all(stopped, zip(HELPERS, itertools.cycle(STOPS)), ENDINGS[:-1])


def test_a_solver_that_is_still_running_has_no_answer_whatever_it_has_printed():
    def unfinished(folder, helper, script, stop):
        solver = f"{helper} {script}; touch {folder}.printed; sleep 30 >&2 & wait"
        worker = start_worker(folder, solver, options=[] if stop else LIMIT)
        if stop:
            wait_for_file(f"{folder}.printed")
            worker.send_signal(stop)
        worker.wait(30)
        shown = report(folder)
        assert shown == (UNTRIED if stop else blocked("it took over 900ms")), shown

    scripts = ["echo proved", "echo proved; exec >&-", f"trap 'exit 0' TERM; {ROUTE}"]
    try_all(unfinished, ["", *HELPERS[:2]], scripts, [None, signal.SIGTERM])


def test_a_helper_does_not_make_a_solver_late():
    check("init a T")
    check("work a --timeout 2s", 0, PROVED, "sleep 30 >/dev/null & sleep 1.2; echo proved")

    check("init b T --attempts 1")
    work = "work b --timeout 800ms"
    check(work, 1, blocked("it gave up: too hard"), "sleep 30 >/dev/null & echo gave-up too hard")
    check("retry b")
    check(work, 1, blocked("it took over 800ms"), "echo proved; sleep 30")
    check("retry b")
    script = """read -r _ c; sleep 30 &
        if [ "$c" = T ]; then printf 'route split\\nstep A\\nend\\n'; else echo proved at once; fi"""
    check(work, 0, "Proved: T\n\n1. A\n   Directly: at once\n2. T\n   From 1: split\n", script)


def test_a_worker_with_no_time_limit_does_not_wait_for_a_helper_to_end():
    check("init behind T --attempts 1")
    assert start_worker("behind", "sleep 50 & echo proved").wait(30) == 0


def test_a_claim_stays_locked_until_the_helpers_of_a_solver_that_has_exited_are_gone():
    def locked(folder, stop):
        script = f"{note_pids(folder)}; {stubborn_helper(folder)}; echo proved"
        worker = start_worker(folder, script, options=[] if stop else LIMIT)
        wait_for_solver_to_exit(folder)
        if stop:
            worker.send_signal(stop)
        wait_until(lambda: not is_held(f"{folder}/locks/0"))
        assert not is_held(f"{folder}.held")
        worker.wait(30)

    try_all(locked, [None, signal.SIGKILL, *STOPS])


def test_needless_work_is_stopped_with_all_that_it_started():
    check("init race T")
    check("route race T slow")
    check("route race T quick")
    slow = start_worker("race", f"{stubborn_helper('slow')}; wait")
    wait_for_file("slow.started")
    assert start_worker("race", "echo proved").wait(30) == 0
    assert slow.wait(30) == 0 and not is_held("slow.held")


def test_a_proof_is_kept_if_its_claim_stops_being_needed_while_helpers_linger():
    check("init spare T")
    check("route spare T A")
    worker = start_worker("spare", f"{note_pids('spare')}; sleep 30 & echo proved")
    wait_for_solver_to_exit("spare")
    check("route spare T B")
    assert start_worker("spare", "echo proved").wait(30) == 0 and worker.wait(30) == 0
    assert any(event["goal"] == "A" for event in events_in("spare"))


def test_a_late_solver_has_failed_though_its_claim_stops_being_needed_as_it_cleans_up():
    check("init tardy T")
    check("route tardy T A")
    check("route tardy T B")
    cleanup = "head -c 1M /dev/zero; touch tardy.cleaning; sleep 30"
    worker = start_worker("tardy", f"trap '{cleanup}' TERM; sleep 30 & wait", options=LIMIT)
    wait_for_file("tardy.cleaning")
    assert start_worker("tardy", "echo proved").wait(30) == 0 and worker.wait(30) == 0
    assert any(event.get("reason") == "it took over 900ms" for event in events_in("tardy"))


run_tests(globals())
