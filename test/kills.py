#!/usr/bin/env python3
"""Kills workers and their solvers' parents, and checks who holds the claim afterward."""
import fcntl
import os
import random
import signal
import time

from support.journals import events_in
from support.program import check, report, run_tests, try_all, wait_for_file, wait_until
from support.reports import RUNNING, UNTRIED
from support.solvers import (
    is_held, kill_parent, note_pids, start_worker, stubborn_helper, wait_for_solver_to_exit,
)

# Ways to start a helper. Each leaves it descriptor 3, the solver's process group or its variables.
LAUNCHES = [
    "{}",
    "{} 3>&-",
    "env -i {} 3>&-",
    "setsid {} 3>&-",
    "setsid env -i {}",
    "timeout 50 {} 3>&-",
    "(setsid {} <&- >/dev/null 2>&1 3>&- &)",
    "python3 -c 'import subprocess, sys; subprocess.run(sys.argv[1:])' {}",
]


def test_a_dead_worker_takes_its_solver_along_and_costs_no_attempt():
    check("init dead T --attempts 1")
    for number in (signal.SIGKILL, signal.SIGTERM):
        name = number.name
        worker = start_worker("dead", f"{stubborn_helper(name)}; wait")
        wait_for_file(f"{name}.started")
        assert report("dead") == RUNNING
        worker.send_signal(number)
        wait_until(lambda: not is_held("dead/locks/0"))
        assert not is_held(f"{name}.held")
        assert worker.wait(30) == -number
        assert report("dead") == UNTRIED


def test_no_solver_starts_beside_a_helper_whichever_of_our_processes_are_killed():
    def orphaned(folder, launch, victims):
        check(f"enlist {folder} default --attempts 2")
        helper = f"exec 9> {folder}.held; flock 9; touch {folder}.started; flock {folder}.gate true"
        launch = launch.format(f"sh -c '{helper}'")
        successor = f"read -r _ n; flock -sn {folder}.held echo proved $n || echo proved too soon"
        with open(f"{folder}.gate", "w") as gate:
            fcntl.flock(gate, fcntl.LOCK_EX)
            first = start_worker(folder, f"""[ -e {folder}.pids ] && {{ {successor}; exit; }}
                {note_pids(folder)}; {launch} & exec sleep 50""")
            wait_for_file(f"{folder}.started")
            if victims == "worker":
                first.kill()
            else:
                kill_parent(folder, first if victims == "both" else None)

            second = start_worker(folder, successor)
            time.sleep(0.7)
            shown = report(folder)
            assert "[running]" in shown or not is_held(f"{folder}.held"), shown
            if victims == "both":
                assert shown == RUNNING, shown
                assert start_worker(folder, successor, options=["--no-wait"]).wait(30) == 3

        # Only a solver that's killed while its worker lives has failed.
        assert second.wait(30) == 0
        shown = report(folder)
        assert shown.endswith("Directly: 2\n" if victims == "parent" else "Directly: 1\n"), shown

    try_all(orphaned, LAUNCHES, ["worker", "parent", "both"])


def test_helpers_are_followed_if_the_parent_is_killed_after_the_solver_has_ended():
    def late(folder, ending, is_worker_killed):
        helper = stubborn_helper(folder, seconds=2, redirections=">/dev/null")
        worker = start_worker(folder, f"{note_pids(folder)}; {helper}; {ending}")
        wait_for_file(f"{folder}.started")
        if ending == "wait":
            worker.terminate()
        wait_for_solver_to_exit(folder)
        kill_parent(folder, worker if is_worker_killed else None)
        worker.wait(30)
        check(f"retry {folder}")
        wait_until(lambda: report(folder) == UNTRIED)
        assert not is_held(f"{folder}.held")

    try_all(late, ["echo gave-up", "wait"], [False, True])


def test_workers_that_keep_being_killed_finish_the_proof():
    # With one attempt for each claim, a single death that counted would block the theorem.
    check("init storm 1 --attempts 1")
    script = """
        exec 9> "solving-$claim"; flock -n 9 || touch overlap; sleep 0.02
        if [ "$claim" -ge 100 ]; then echo proved; exit; fi
        printf 'route\\nstep %s\\nstep %s\\nend\\n' $((claim * 2)) $((claim * 2 + 1))
    """
    crew = [start_worker("storm", script) for _ in range(6)]
    chooser = random.Random(1)
    for _ in range(60):
        time.sleep(0.02)
        index = chooser.randrange(len(crew))
        crew[index].send_signal(chooser.choice([signal.SIGKILL, signal.SIGTERM]))
        crew[index] = start_worker("storm", script)

    assert [worker.wait(60) for worker in crew] == [0] * len(crew)
    assert not os.path.exists("overlap")
    assert len(events_in("storm")) == 199  # Each claim was answered exactly once.


run_tests(globals())
