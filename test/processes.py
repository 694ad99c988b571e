#!/usr/bin/env python3
"""Tries what only real processes show: the kernel's locks, signals and what solvers leave behind."""
import fcntl
import itertools
import os
import random
import signal
import subprocess
import time

from support.journals import events_in
from support.program import STOPS, check, report, run, run_tests, try_all, wait_for_file, wait_until
from support.reports import PROVED, PROVED_FROM_A, RUNNING, SPLIT, UNTRIED, blocked
from support.solvers import (
    AFTER_EXIT, LIMIT, ROUTE, check_solver, is_held, kill_parent, note_pids, start_worker,
    stubborn_helper, wait_for_solver_to_exit,
)


def test_a_dead_worker_takes_its_solver_along_and_costs_no_attempt():
    check("init dead T --attempts 1")
    for number in (signal.SIGKILL, signal.SIGTERM):
        name = number.name
        worker = start_worker("dead", f"{stubborn_helper(name)}; wait")
        wait_for_file(f"{name}.started")
        assert report("dead") == RUNNING
        worker.send_signal(number)
        wait_until(lambda: not is_held("dead/locks/0"))
        assert not is_held(f"{name}.held")
        assert worker.wait(30) == -number
        assert report("dead") == UNTRIED


def test_needless_work_is_stopped_with_all_that_it_started():
    check("init race T")
    check("route race T slow")
    check("route race T quick")
    slow = start_worker("race", f"{stubborn_helper('slow')}; wait")
    wait_for_file("slow.started")
    assert start_worker("race", "echo proved").wait(30) == 0
    assert slow.wait(30) == 0 and not is_held("slow.held")


def test_a_worker_with_no_time_limit_does_not_wait_for_a_helper_to_end():
    check("init behind T --attempts 1")
    assert start_worker("behind", "sleep 50 & echo proved").wait(30) == 0


def test_a_helper_does_not_make_a_solver_late():
    check("init a T")
    check("work a --timeout 2s", 0, PROVED, "sleep 30 >/dev/null & sleep 1.2; echo proved")

    check("init b T --attempts 1")
    work = "work b --timeout 800ms"
    check(work, 1, blocked("it gave up: too hard"), "sleep 30 >/dev/null & echo gave-up too hard")
    check("retry b")
    check(work, 1, blocked("it took over 800ms"), "echo proved; sleep 30")
    check("retry b")
    script = """read -r _ c; sleep 30 &
        if [ "$c" = T ]; then printf 'route split\\nstep A\\nend\\n'; else echo proved at once; fi"""
    check(work, 0, "Proved: T\n\n1. A\n   Directly: at once\n2. T\n   From 1: split\n", script)


HELPERS = [
    "sleep 30 >/dev/null &",
    "sleep 30 &",
    "(trap '' TERM; setsid sleep 30 &);",
    "(trap 'echo Terminated' TERM; sleep 30 & wait) &",
]

# How a solver ends, the report once its worker has finished, and the report if that was stopped.
ENDINGS = [
    ("echo proved", PROVED, PROVED),
    (ROUTE, PROVED_FROM_A, SPLIT),
    ("(sleep 0.1; echo proved) & exit 0", PROVED, PROVED),
    ("echo gave-up too hard", blocked("it gave up: too hard"), UNTRIED),
    ("echo proved; exit 7", blocked("it exited with code 7"), UNTRIED),
    ("echo proved; kill -KILL $$", blocked("it was killed by signal 9"), UNTRIED),
    ("echo route; echo step A", blocked("it left a route without an end"), UNTRIED),
    ("echo proved; echo QED", blocked("it printed a line that isn't part of an answer"), UNTRIED),
]


def test_a_solver_that_has_exited_is_judged_alike_whatever_it_left_running():
    def limited(folder, helper, ending):
        script, expected, _ = ending
        check_solver(folder, f"{helper} {script}", expected)

    def stopped(folder, helper_and_stop, ending):
        (helper, stop), (script, _, expected) = helper_and_stop, ending
        assert check_solver(folder, f"{helper} {script}", expected, stop) == -stop

    try_all(limited, ["", *HELPERS], ENDINGS)
    # The last ending is a failure at once, and so isn't there to be stopped.
    try_all(stopped, zip(HELPERS, itertools.cycle(STOPS)), ENDINGS[:-1])


def test_a_solver_that_is_still_running_has_no_answer_whatever_it_has_printed():
    def unfinished(folder, helper, script, stop):
        solver = f"{helper} {script}; touch {folder}.printed; sleep 30 >&2 & wait"
        worker = start_worker(folder, solver, options=[] if stop else LIMIT)
        if stop:
            wait_for_file(f"{folder}.printed")
            worker.send_signal(stop)
        worker.wait(30)
        shown = report(folder)
        assert shown == (UNTRIED if stop else blocked("it took over 900ms")), shown

    scripts = ["echo proved", "echo proved; exec >&-", f"trap 'exit 0' TERM; {ROUTE}"]
    try_all(unfinished, ["", *HELPERS[:2]], scripts, [None, signal.SIGTERM])


def test_a_claim_stays_locked_until_the_helpers_of_a_solver_that_has_exited_are_gone():
    def locked(folder, stop):
        script = f"{note_pids(folder)}; {stubborn_helper(folder)}; echo proved"
        worker = start_worker(folder, script, options=[] if stop else LIMIT)
        wait_for_solver_to_exit(folder)
        if stop:
            worker.send_signal(stop)
        wait_until(lambda: not is_held(f"{folder}/locks/0"))
        assert not is_held(f"{folder}.held")
        worker.wait(30)

    try_all(locked, [None, signal.SIGKILL, *STOPS])


# Ways to start a helper. Each leaves it descriptor 3, the solver's process group or its variables.
LAUNCHES = [
    "{}",
    "{} 3>&-",
    "env -i {} 3>&-",
    "setsid {} 3>&-",
    "setsid env -i {}",
    "timeout 50 {} 3>&-",
    "(setsid {} <&- >/dev/null 2>&1 3>&- &)",
    "python3 -c 'import subprocess, sys; subprocess.run(sys.argv[1:])' {}",
]


def test_no_solver_starts_beside_a_helper_whichever_of_our_processes_are_killed():
    def orphaned(folder, launch, victims):
        check(f"enlist {folder} default --attempts 2")
        helper = f"exec 9> {folder}.held; flock 9; touch {folder}.started; flock {folder}.gate true"
        launch = launch.format(f"sh -c '{helper}'")
        successor = f"read -r _ n; flock -sn {folder}.held echo proved $n || echo proved too soon"
        with open(f"{folder}.gate", "w") as gate:
            fcntl.flock(gate, fcntl.LOCK_EX)
            first = start_worker(folder, f"""[ -e {folder}.pids ] && {{ {successor}; exit; }}
                {note_pids(folder)}; {launch} & exec sleep 50""")
            wait_for_file(f"{folder}.started")
            if victims == "worker":
                first.kill()
            else:
                kill_parent(folder, first if victims == "both" else None)

            second = start_worker(folder, successor)
            time.sleep(0.7)
            shown = report(folder)
            assert "[running]" in shown or not is_held(f"{folder}.held"), shown
            if victims == "both":
                assert shown == RUNNING, shown
                assert start_worker(folder, successor, options=["--no-wait"]).wait(30) == 3

        # Only a solver that's killed while its worker lives has failed.
        assert second.wait(30) == 0
        shown = report(folder)
        assert shown.endswith("Directly: 2\n" if victims == "parent" else "Directly: 1\n"), shown

    try_all(orphaned, LAUNCHES, ["worker", "parent", "both"])


def test_helpers_are_followed_if_the_parent_is_killed_after_the_solver_has_ended():
    def late(folder, ending, is_worker_killed):
        helper = stubborn_helper(folder, seconds=2, redirections=">/dev/null")
        worker = start_worker(folder, f"{note_pids(folder)}; {helper}; {ending}")
        wait_for_file(f"{folder}.started")
        if ending == "wait":
            worker.terminate()
        wait_for_solver_to_exit(folder)
        kill_parent(folder, worker if is_worker_killed else None)
        worker.wait(30)
        check(f"retry {folder}")
        wait_until(lambda: report(folder) == UNTRIED)
        assert not is_held(f"{folder}.held")

    try_all(late, ["echo gave-up", "wait"], [False, True])


def test_a_proof_is_kept_if_its_claim_stops_being_needed_while_helpers_linger():
    check("init spare T")
    check("route spare T A")
    worker = start_worker("spare", f"{note_pids('spare')}; sleep 30 & echo proved")
    wait_for_solver_to_exit("spare")
    check("route spare T B")
    assert start_worker("spare", "echo proved").wait(30) == 0 and worker.wait(30) == 0
    assert any(event["goal"] == "A" for event in events_in("spare"))


def test_a_late_solver_has_failed_though_its_claim_stops_being_needed_as_it_cleans_up():
    check("init tardy T")
    check("route tardy T A")
    check("route tardy T B")
    cleanup = "head -c 1M /dev/zero; touch tardy.cleaning; sleep 30"
    worker = start_worker("tardy", f"trap '{cleanup}' TERM; sleep 30 & wait", options=LIMIT)
    wait_for_file("tardy.cleaning")
    assert start_worker("tardy", "echo proved").wait(30) == 0 and worker.wait(30) == 0
    assert any(event.get("reason") == "it took over 900ms" for event in events_in("tardy"))


def test_nothing_that_a_helper_prints_later_spoils_a_proof_or_a_route():
    def spoiled(folder, ending, afterword, stop):
        script, finished, stopped = ending
        expected = stopped if stop else finished
        check_solver(folder, f"({AFTER_EXIT}; {afterword}) & {script}", expected, stop)

    endings = [
        ("echo proved", PROVED, PROVED),
        (ROUTE, PROVED_FROM_A, SPLIT),
        ("printf 'route\\nstep A\\nend'", PROVED_FROM_A, SPLIT),
    ]
    afterwords = [
        "yes",
        "echo server idle",
        "echo gave-up",
        "cat /dev/zero",
        "printf 'route\\nstep B\\n'; sleep 30",
        "printf rou; sleep 30",
    ]
    try_all(spoiled, endings, afterwords, [None, signal.SIGTERM])


def test_a_helper_that_is_cut_off_gives_its_complete_routes_and_no_part_of_another():
    def cut_off(folder, case):
        printed, expected = case
        check_solver(folder, f"({AFTER_EXIT}; printf '{printed}'; sleep 30) &", expected)

    unended = blocked("it left a route without an end")
    try_all(cut_off, [
        ("route\\nstep A\\nend\\nroute\\nstep B\\n", PROVED_FROM_A),
        ("route\\nstep A\\n", unended),
        ("route\\nstep A\\nproved\\n", unended),
    ])


def test_a_proved_counts_before_a_route_and_never_inside_one_whoever_prints_it():
    def placed(folder, case):
        script, expected = case
        check_solver(folder, script, expected)

    wrapped = "printf 'route\\nstep the bound that was\\nproved in Lemma 2\\nend\\n'"
    refused = blocked("it gave more than one answer")
    try_all(placed, [
        (wrapped, refused),
        (f"({AFTER_EXIT}; {wrapped}) &", refused),
        (f"printf 'route\\nstep A\\nproved\\n'; ({AFTER_EXIT}; echo end) &", refused),
        *[(f'exec bash -c "exec > >(tee /dev/null); {wrapped}"', refused)] * 10,
        (f"({AFTER_EXIT}; echo proved; echo route table flushed) &", PROVED),
    ])


def test_a_solver_answers_for_its_own_unended_route_if_no_helper_has_its_output():
    check("init own T --attempts 1")
    script = f"sleep 30 >/dev/null & sleep 0.3; {ROUTE}; echo route"
    check_solver("own", script, blocked("it left a route without an end"))


def test_a_solver_that_babbles_without_end_is_stopped():
    check("init babble T")
    assert start_worker("babble", "yes").wait(30) == 1


def test_a_solver_that_babbles_on_one_line_is_stopped():
    check(["init", "one line", "T", "--attempts", "1"])
    assert start_worker("one line", "head -c 100M /dev/zero; sleep 50").wait(30) == 1


def test_no_part_of_an_answer_can_grow_without_end():
    # Each stops at 100 MB, so that a worker that keeps it all only fails the test.
    for number, (start, repeated) in enumerate([
        ("printf 'proved '", "tr '\\0' x < /dev/zero"),
        ("printf 'route\\nstep '", "tr '\\0' x < /dev/zero"),
        ("echo route", "seq -f 'step lemma number %.0f holds' inf"),
        ("true", "yes 'route by the same old argument\nstep the same old lemma\nend'"),
    ]):
        check(f"init endless{number} T --attempts 1")
        solver = f"{start}; {repeated} | head -c 100M; sleep 50"
        assert start_worker(f"endless{number}", solver).wait(30) == 1


def test_a_log_that_nobody_reads_any_more_costs_no_attempt():
    check("init unread T")
    solver = "until [ -e unread.now ]; do sleep 0.02; done; echo thinking >&2; echo proved"
    worker = start_worker("unread", solver, log=subprocess.PIPE)
    assert worker.stderr.readline() == b"T: trying\n"
    worker.stderr.close()
    open("unread.now", "w").close()
    worker.wait(30)
    assert report("unread") == UNTRIED


def broken_logs():
    """Yields a descriptor for each way in which a log can't be written."""
    for make_ends in (os.pipe, os.openpty):
        reader, writer = make_ends()
        os.close(reader)
        yield writer
    yield os.open("/dev/full", os.O_WRONLY)


def test_however_a_solver_takes_a_broken_log_its_worker_stops_and_counts_nothing():
    check("init unlogged T")
    for log in broken_logs():
        for reaction in ("kill -PIPE $$", "exit 1", "exit 0", "echo gave-up"):
            solver = f"if (echo thinking >&2); then echo proved; else {reaction}; fi"
            assert start_worker("unlogged", solver, log=log).wait(30) == 2
            assert report("unlogged") == UNTRIED
        os.close(log)


def test_a_solver_need_not_read_a_long_question():
    check(f"init long {'T' * 120_000} --attempts 1")
    assert run("work long --solver echo proved").returncode == 0


def test_workers_that_keep_being_killed_finish_the_proof():
    # With one attempt for each claim, a single death that counted would block the theorem.
    check("init storm 1 --attempts 1")
    script = """
        exec 9> "solving-$claim"; flock -n 9 || touch overlap; sleep 0.02
        if [ "$claim" -ge 100 ]; then echo proved; exit; fi
        printf 'route\\nstep %s\\nstep %s\\nend\\n' $((claim * 2)) $((claim * 2 + 1))
    """
    crew = [start_worker("storm", script) for _ in range(6)]
    chooser = random.Random(1)
    for _ in range(60):
        time.sleep(0.02)
        index = chooser.randrange(len(crew))
        crew[index].send_signal(chooser.choice([signal.SIGKILL, signal.SIGTERM]))
        crew[index] = start_worker("storm", script)

    assert [worker.wait(60) for worker in crew] == [0] * len(crew)
    assert not os.path.exists("overlap")
    assert len(events_in("storm")) == 199  # Each claim was answered exactly once.


run_tests(globals())
