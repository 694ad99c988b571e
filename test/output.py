#!/usr/bin/env python3
"""Checks what's made of the output that a solver shares with its helpers."""
import signal

from support.program import check, run_tests, try_all
from support.reports import PROVED, PROVED_FROM_A, SPLIT, blocked
from support.solvers import AFTER_EXIT, ROUTE, check_solver


def test_nothing_that_a_helper_prints_later_spoils_a_proof_or_a_route():
    def spoiled(folder, ending, afterword, stop):
        script, finished, stopped = ending
        expected = stopped if stop else finished
        check_solver(folder, f"({AFTER_EXIT}; {afterword}) & {script}", expected, stop)

    endings = [
        ("echo proved", PROVED, PROVED),
        (ROUTE, PROVED_FROM_A, SPLIT),
        ("printf 'route\\nstep A\\nend'", PROVED_FROM_A, SPLIT),
    ]
    afterwords = [
        "yes",
        "echo server idle",
        "echo gave-up",
        "cat /dev/zero",
        "printf 'route\\nstep B\\n'; sleep 30",
        "printf rou; sleep 30",
    ]
    try_all(spoiled, endings, afterwords, [None, signal.SIGTERM])


def test_a_helper_that_is_cut_off_gives_its_complete_routes_and_no_part_of_another():
    def cut_off(folder, case):
        printed, expected = case
        check_solver(folder, f"({AFTER_EXIT}; printf '{printed}'; sleep 30) &", expected)

    unended = blocked("it left a route without an end")
    try_all(cut_off, [
        ("route\\nstep A\\nend\\nroute\\nstep B\\n", PROVED_FROM_A),
        ("route\\nstep A\\n", unended),
        ("route\\nstep A\\nproved\\n", unended),
    ])


def test_a_proved_counts_before_a_route_and_never_inside_one_whoever_prints_it():
    def placed(folder, case):
        script, expected = case
        check_solver(folder, script, expected)

    wrapped = "printf 'route\\nstep the bound that was\\nproved in Lemma 2\\nend\\n'"
    refused = blocked("it gave more than one answer")
    try_all(placed, [
        (wrapped, refused),
        (f"({AFTER_EXIT}; {wrapped}) &", refused),
        (f"printf 'route\\nstep A\\nproved\\n'; ({AFTER_EXIT}; echo end) &", refused),
        *[(f'exec bash -c "exec > >(tee /dev/null); {wrapped}"', refused)] * 10,
        (f"({AFTER_EXIT}; echo proved; echo route table flushed) &", PROVED),
    ])


def test_a_solver_answers_for_its_own_unended_route_if_no_helper_has_its_output():
    check("init own T --attempts 1")
    script = f"sleep 30 >/dev/null & sleep 0.3; {ROUTE}; echo route"
    check_solver("own", script, blocked("it left a route without an end"))


run_tests(globals())
