#!/usr/bin/env python3
"""Sends far more than a pipe holds between a worker and its solver."""
from support.program import check, run, run_tests
from support.solvers import start_worker


def test_a_solver_that_babbles_without_end_is_stopped():
    check("init babble T")
    assert start_worker("babble", "yes").wait(30) == 1


def test_a_solver_that_babbles_on_one_line_is_stopped():
    check(["init", "one line", "T", "--attempts", "1"])
    assert start_worker("one line", "head -c 100M /dev/zero; sleep 50").wait(30) == 1


def test_no_part_of_an_answer_can_grow_without_end():
    # Each stops at 100 MB, so that a worker that keeps it all only fails the test.
    for number, (start, repeated) in enumerate([
        ("printf 'proved '", "tr '\\0' x < /dev/zero"),
        ("printf 'route\\nstep '", "tr '\\0' x < /dev/zero"),
        ("echo route", "seq -f 'step lemma number %.0f holds' inf"),
        ("true", "yes 'route by the same old argument\nstep the same old lemma\nend'"),
    ]):
        check(f"init endless{number} T --attempts 1")
        solver = f"{start}; {repeated} | head -c 100M; sleep 50"
        assert start_worker(f"endless{number}", solver).wait(30) == 1


def test_a_solver_need_not_read_a_long_question():
    check(f"init long {'T' * 120_000} --attempts 1")
    assert run("work long --solver echo proved").returncode == 0


run_tests(globals())
