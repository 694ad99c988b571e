"""Runs the built program, and a script's tests."""
import os
import signal
import subprocess

STOPS = [signal.SIGTERM, signal.SIGINT, signal.SIGHUP]  # Each of these tells a worker to stop.

_started = []


def _command(arguments, script):
    """`arguments` is a list, or words with spaces between them. `script` is a solver, for sh."""
    words = arguments.split() if isinstance(arguments, str) else arguments
    solver = ["--solver", "sh", "--", "-c", script] if script else []
    return [os.environ["PROGRAM"], *words, *solver]


def run(arguments, script=None, cwd=None):
    command = _command(arguments, script)
    return subprocess.run(command, cwd=cwd, capture_output=True, text=True, timeout=60)


def check(arguments, exit_code=0, output="", script=None):
    """Runs a command that has to end in this way, and returns what it logged."""
    result = run(arguments, script)
    assert (result.returncode, result.stdout) == (exit_code, output), result
    return result.stderr


def report(folder):
    return run(["report", folder]).stdout


def start(arguments, script=None, log=subprocess.DEVNULL):
    """Starts a command, which is killed at the end of the test if it's still running."""
    process = subprocess.Popen(_command(arguments, script), stdout=subprocess.DEVNULL, stderr=log)
    _started.append(process)
    return process


def run_tests(names):
    """Runs each test_ function in a script's `globals()`."""
    # Workers would inherit these if they were ignored, as they are in the background or under nohup.
    for number in STOPS:
        signal.signal(number, signal.SIG_DFL)

    for test in [value for name, value in names.items() if name.startswith("test_")]:
        try:
            test()
        finally:
            while _started:
                process = _started.pop()
                process.kill()
                process.wait()
