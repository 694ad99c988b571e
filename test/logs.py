#!/usr/bin/env python3
"""Breaks the standard error that a worker shares with its solver."""
import os
import subprocess

from support.program import check, report, run_tests
from support.reports import UNTRIED
from support.solvers import start_worker


def broken_logs():
    """Yields a descriptor for each way in which a log can't be written."""
    for make_ends in (os.pipe, os.openpty):
        reader, writer = make_ends()
        os.close(reader)
        yield writer
    yield os.open("/dev/full", os.O_WRONLY)


def test_a_log_that_nobody_reads_any_more_costs_no_attempt():
    check("init unread T")
    solver = "until [ -e unread.now ]; do sleep 0.02; done; echo thinking >&2; echo proved"
    worker = start_worker("unread", solver, log=subprocess.PIPE)
    assert worker.stderr.readline() == b"T: trying\n"
    worker.stderr.close()
    open("unread.now", "w").close()
    worker.wait(30)
    assert report("unread") == UNTRIED


def test_however_a_solver_takes_a_broken_log_its_worker_stops_and_counts_nothing():
    check("init unlogged T")
    for log in broken_logs():
        for reaction in ("kill -PIPE $$", "exit 1", "exit 0", "echo gave-up"):
            solver = f"if (echo thinking >&2); then echo proved; else {reaction}; fi"
            assert start_worker("unlogged", solver, log=log).wait(30) == 2
            assert report("unlogged") == UNTRIED
        os.close(log)


run_tests(globals())
