"""Solvers that are shell scripts, and ways to follow the processes that they start."""
import fcntl
import os
import signal
import subprocess

from .program import report, start, wait_for_file, wait_until

LIMIT = ["--timeout", "900ms"]  # This runs out during the helpers' second.

ROUTE = "printf 'route\\nstep A\\nend\\n'"

# Waits until the solver is a zombie, and a little longer for its worker to see that.
AFTER_EXIT = "until grep -q ') Z ' /proc/$$/stat; do sleep 0.01; done; sleep 0.3"


def start_worker(folder, script, options=(), log=subprocess.DEVNULL):
    """Starts a worker whose solver runs `script`, which finds its claim in $claim."""
    return start(["work", folder, *options], f"read -r _ claim; {script}", log)


def check_solver(folder, script, expected_report, stop=None):
    """Runs a worker whose solver does this for T, and proves any step. Returns its exit status.

    The worker has LIMIT, or else is sent `stop` once the solver has exited.
    """
    script = f'[ "$claim" = T ] || exec echo proved; {note_pids(folder)}; {script}'
    worker = start_worker(folder, script, [] if stop else LIMIT)
    if stop:
        wait_for_solver_to_exit(folder)
        worker.send_signal(stop)
    status = worker.wait(30)
    shown = report(folder)
    assert shown == expected_report, shown
    return status


def stubborn_helper(name, seconds=50, redirections=""):
    """Starts a helper that leaves its session, closes descriptor 3 and ignores SIGTERM.

    It locks NAME.held for as long as it lives. The solver goes on once NAME.started shows that.
    """
    helper = f"trap '' TERM; flock 9; touch {name}.started; sleep {seconds}"
    return f"""setsid sh -c "{helper}" 9> {name}.held 3>&- {redirections} &
        until [ -e {name}.started ]; do sleep 0.01; done"""


def is_held(path):
    with open(path, "a") as file:
        try:
            fcntl.flock(file, fcntl.LOCK_SH | fcntl.LOCK_NB)
        except BlockingIOError:
            return True
    return False


def note_pids(folder):
    """A solver has to run this first, for the two functions below."""
    return f"echo $$ $PPID > {folder}.new; mv {folder}.new {folder}.pids"


def _solver_and_parent(folder):
    wait_for_file(f"{folder}.pids")
    with open(f"{folder}.pids") as file:
        return map(int, file.read().split())


def wait_for_solver_to_exit(folder):
    solver, _ = _solver_and_parent(folder)

    def has_exited():
        try:
            with open(f"/proc/{solver}/stat") as file:
                return ") Z " in file.read()
        except (FileNotFoundError, ProcessLookupError):
            return True

    wait_until(has_exited)


def kill_parent(folder, worker=None):
    """Kills the solver's parent, and with it any `worker`, as `pkill -f` might."""
    _, parent = _solver_and_parent(folder)
    if worker:
        worker.send_signal(signal.SIGSTOP)  # Or else one would clean up after the other.
    os.kill(parent, signal.SIGKILL)
    if worker:
        worker.kill()
        worker.wait(30)
