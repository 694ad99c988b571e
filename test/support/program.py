"""Runs the built program, and a script's tests."""
import concurrent.futures
import itertools
import os
import signal
import subprocess
import time

STOPS = [signal.SIGTERM, signal.SIGINT, signal.SIGHUP]  # Each of these tells a worker to stop.

_started = []


def _command(arguments, script):
    """`arguments` is a list, or words with spaces between them. `script` is a solver, for sh."""
    words = arguments.split() if isinstance(arguments, str) else arguments
    solver = ["--solver", "sh", "--", "-c", script] if script else []
    return [os.environ["PROGRAM"], *words, *solver]


def run(arguments, script=None, cwd=None):
    command = _command(arguments, script)
    return subprocess.run(command, cwd=cwd, capture_output=True, text=True, timeout=60)


def check(arguments, exit_code=0, output="", script=None):
    """Runs a command that has to end in this way, and returns what it logged."""
    result = run(arguments, script)
    assert (result.returncode, result.stdout) == (exit_code, output), result
    return result.stderr


def report(folder):
    return run(["report", folder]).stdout


def start(arguments, script=None, log=subprocess.DEVNULL):
    """Starts a command, which is killed at the end of the test if it's still running."""
    process = subprocess.Popen(_command(arguments, script), stdout=subprocess.DEVNULL, stderr=log)
    _started.append(process)
    return process


def wait_until(condition):
    deadline = time.monotonic() + 30
    while not condition():
        assert time.monotonic() < deadline, "it never happened"
        time.sleep(0.02)


def wait_for_file(path):
    wait_until(lambda: os.path.exists(path))


def try_all(test, *choices):
    """Calls `test` with a new folder and each combination of the choices, several at a time."""
    def try_one(number, case):
        folder = f"{test.__name__}{number}"
        check(f"init {folder} T --attempts 1")
        try:
            test(folder, *case)
        except AssertionError as error:
            raise AssertionError(f"{case}: {error}") from error

    with concurrent.futures.ThreadPoolExecutor(8) as pool:
        list(pool.map(try_one, itertools.count(), itertools.product(*choices)))


def run_tests(names):
    """Runs each test_ function in a script's `globals()`."""
    # Workers would inherit these if they were ignored, as in the background or under nohup.
    for number in STOPS:
        signal.signal(number, signal.SIG_DFL)

    for test in [value for name, value in names.items() if name.startswith("test_")]:
        try:
            test()
        finally:
            while _started:
                process = _started.pop()
                process.kill()
                process.wait()
