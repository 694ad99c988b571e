#!/usr/bin/env python3
"""Tries what only real processes show: the kernel's locks, signals and what solvers leave behind."""
import concurrent.futures
import fcntl
import itertools
import os
import random
import signal
import subprocess
import time

PROGRAM = os.environ["PROGRAM"]
workers = []


def run(*arguments):
    return subprocess.run([PROGRAM, *arguments], capture_output=True, text=True, timeout=60)


def start_worker(folder, script, log=subprocess.DEVNULL, options=()):
    """Starts a worker whose solver is a shell script, which finds its claim in $claim."""
    solver = ["--solver", "sh", "--", "-c", "read -r _ claim; " + script]
    command = [PROGRAM, "work", folder, *options, *solver]
    worker = subprocess.Popen(command, stdout=subprocess.DEVNULL, stderr=log)
    workers.append(worker)
    return worker


def wait_until(condition):
    deadline = time.monotonic() + 30
    while not condition():
        assert time.monotonic() < deadline, "it never happened"
        time.sleep(0.02)


def is_held(path):
    with open(path, "a") as file:
        try:
            fcntl.flock(file, fcntl.LOCK_SH | fcntl.LOCK_NB)
        except BlockingIOError:
            return True
    return False


def stubborn_solver(name):
    """A solver whose helper leaves its session and ignores SIGTERM. It locks NAME.held as it lives."""
    helper = f"trap '' TERM; flock 9; touch {name}.started; sleep 50"
    return f'setsid sh -c "{helper}" 9> {name}.held 3>&- & wait'


def test_a_dead_worker_takes_its_solver_along_and_costs_no_attempt():
    run("init", "dead", "T", "--attempts", "1")
    for number in (signal.SIGKILL, signal.SIGTERM):
        name = number.name
        worker = start_worker("dead", stubborn_solver(name))
        wait_until(lambda: os.path.exists(f"{name}.started"))
        assert run("report", "dead").stdout == "Open: T\n\n1. [running] T\n"
        worker.send_signal(number)
        wait_until(lambda: not is_held("dead/locks/0"))
        assert not is_held(f"{name}.held")
        assert worker.wait(30) == -number
        assert run("report", "dead").stdout == "Open: T\n\n1. [ready] T\n"


def test_a_solver_that_outlives_its_worker_keeps_its_claim():
    run("init", "orphan", "T", "--attempts", "1")
    helper = "echo $PPID > keeper; mv keeper keeper.pid; timeout 50 flock -s gate true"
    with open("gate", "w") as gate:
        fcntl.flock(gate, fcntl.LOCK_EX)
        first = start_worker("orphan", f"({helper}) & wait")
        wait_until(lambda: os.path.exists("keeper.pid"))

        # The solver's parent would clean up after the worker, so kill both, as `pkill -f` might.
        first.send_signal(signal.SIGSTOP)
        with open("keeper.pid") as keeper:
            os.kill(int(keeper.read()), signal.SIGKILL)
        first.kill()
        first.wait(30)

        second = start_worker("orphan", "touch second.started; echo proved")
        time.sleep(0.5)
        assert run("report", "orphan").stdout == "Open: T\n\n1. [running] T\n"
        assert not os.path.exists("second.started")

    assert second.wait(30) == 0


def kill_with_parent(folder, worker=None):
    """Kills any `worker`, and the parent of a solver that has run `echo $PPID > FOLDER.ppid`."""
    if worker:
        worker.send_signal(signal.SIGSTOP)
    with open(f"{folder}.ppid") as file:
        os.kill(int(file.read()), signal.SIGKILL)
    if worker:
        worker.kill()
        worker.wait(30)


def test_a_helper_without_descriptor_3_keeps_its_claim():
    run("init", "bare", "T", "--attempts", "1")
    helper = "(echo start >> bare.log; sleep 1; echo end >> bare.log) 3>&-"
    script = f"echo $PPID > bare.ppid; {helper} & wait; echo proved"
    first = start_worker("bare", script)
    wait_until(lambda: os.path.exists("bare.log"))
    kill_with_parent("bare", first)
    assert start_worker("bare", script).wait(30) == 0
    with open("bare.log") as log:
        assert log.read().split() == ["start", "end", "start", "end"]


def test_needless_work_is_stopped_with_all_that_it_started():
    run("init", "race", "T")
    run("route", "race", "T", "slow")
    run("route", "race", "T", "quick")
    slow = start_worker("race", stubborn_solver("slow"))
    wait_until(lambda: os.path.exists("slow.started"))
    assert start_worker("race", "echo proved").wait(30) == 0
    assert slow.wait(30) == 0 and not is_held("slow.held")


def test_an_answer_counts_if_the_solver_leaves_a_process_behind():
    run("init", "behind", "T", "--attempts", "1")
    assert start_worker("behind", "sleep 50 & echo proved").wait(30) == 0


def work_within(limit, folder, script):
    result = run("work", folder, "--timeout", limit, "--solver", "sh", "--", "-c", script)
    return result.returncode, result.stdout


PROVED = "Proved: T\n\n1. T\n   Directly\n"


def blocked(reason):
    return f"Blocked: T\n\n1. [stuck] T\n   1 attempt failed, the last because {reason}\n"


def test_a_helper_does_not_make_a_solver_late():
    run("init", "a", "T")
    assert work_within("2s", "a", "sleep 30 >/dev/null & sleep 1.2; echo proved") == (0, PROVED)

    run("init", "b", "T", "--attempts", "1")
    script = "sleep 30 >/dev/null & echo gave-up too hard"
    assert work_within("800ms", "b", script) == (1, blocked("it gave up: too hard"))
    run("retry", "b")
    assert work_within("800ms", "b", "echo proved; sleep 30") == (1, blocked("it took over 800ms"))
    run("retry", "b")
    script = """read -r _ c; sleep 30 &
        if [ "$c" = T ]; then printf 'route split\\nstep A\\nend\\n'; else echo proved at once; fi"""
    outline = "Proved: T\n\n1. A\n   Directly: at once\n2. T\n   From 1: split\n"
    assert work_within("800ms", "b", script) == (0, outline)


def wait_for_solver_to_exit(folder):
    """The solver has to have run `echo $$ > FOLDER.pid`."""
    def has_exited():
        try:
            with open(f"{folder}.pid") as file:
                pid = file.read()
        except FileNotFoundError:
            return False
        try:
            with open(f"/proc/{pid.strip()}/stat") as file:
                return pid != "" and ") Z " in file.read()
        except (FileNotFoundError, ProcessLookupError):
            return True

    wait_until(has_exited)


def test_stopping_a_worker_keeps_the_proof_of_a_solver_that_left_a_helper():
    run("init", "kept", "T")
    worker = start_worker("kept", "echo $$ > kept.pid; sleep 30 >/dev/null & echo proved")
    wait_for_solver_to_exit("kept")
    worker.terminate()
    assert worker.wait(30) == -signal.SIGTERM
    assert run("report", "kept").stdout == PROVED


def try_all(check, *choices):
    """Calls `check` with a new folder and each combination of the choices, several at a time."""
    def try_one(number, case):
        folder = f"{check.__name__}{number}"
        run("init", folder, "T", "--attempts", "1")
        try:
            check(folder, *case)
        except AssertionError as error:
            raise AssertionError(f"{case}: {error}") from error

    with concurrent.futures.ThreadPoolExecutor(8) as pool:
        list(pool.map(try_one, itertools.count(), itertools.product(*choices)))


HELPERS = [
    "sleep 30 >/dev/null &",
    "sleep 30 &",
    "(trap '' TERM; setsid sleep 30 &);",
    "(trap 'echo Terminated' TERM; sleep 30 & wait) &",
]
ROUTE = "printf 'route\\nstep A\\nend\\n'"
UNTRIED = "Open: T\n\n1. [ready] T\n"
SPLIT = "Open: T\n\n1. [ready] A\n2. [waiting] T\n   A route needs 1\n"
PROVED_FROM_A = "Proved: T\n\n1. A\n   Directly\n2. T\n   From 1\n"

# How a solver ends, the report once its worker has finished, and the report if that was stopped.
ENDINGS = [
    ("echo proved", PROVED, PROVED),
    (ROUTE, PROVED_FROM_A, SPLIT),
    ("(sleep 0.1; echo proved) & exit 0", PROVED, PROVED),
    ("echo gave-up too hard", blocked("it gave up: too hard"), UNTRIED),
    ("echo proved; exit 7", blocked("it exited with code 7"), UNTRIED),
    ("echo proved; kill -KILL $$", blocked("it was killed by signal 9"), UNTRIED),
    ("echo route; echo step A", blocked("it left a route without an end"), UNTRIED),
    ("echo proved; echo QED", blocked("it printed a line that isn't part of an answer"), UNTRIED),
]
LIMIT = ["--timeout", "900ms"]  # This runs out during the helpers' second.
STOPS = [signal.SIGTERM, signal.SIGINT, signal.SIGHUP]


def report_after(folder, script, stop=None):
    """Runs a worker whose solver does this for T. It has LIMIT, or else is sent `stop`."""
    script = f'[ "$claim" = T ] || exec echo proved; echo $$ > {folder}.pid; {script}'
    worker = start_worker(folder, script, options=[] if stop else LIMIT)
    if stop:
        wait_for_solver_to_exit(folder)
        worker.send_signal(stop)
    worker.wait(30)
    return run("report", folder).stdout


def test_a_solver_that_has_exited_is_judged_alike_whatever_it_left_running():
    def limited(folder, helper, ending):
        script, expected, _ = ending
        report = report_after(folder, f"{helper} {script}")
        assert report == expected, report

    def stopped(folder, helper_and_stop, ending):
        (helper, stop), (script, _, expected) = helper_and_stop, ending
        report = report_after(folder, f"{helper} {script}", stop)
        assert report == expected, report

    try_all(limited, ["", *HELPERS], ENDINGS)
    # The last ending is a failure at once, and so isn't there to be stopped.
    try_all(stopped, zip(HELPERS, itertools.cycle(STOPS)), ENDINGS[:-1])


def test_a_solver_that_is_still_running_has_no_answer_whatever_it_has_printed():
    def unfinished(folder, helper, script, stop):
        solver = f"{helper} {script}; touch {folder}.printed; sleep 30 >&2 & wait"
        worker = start_worker(folder, solver, options=[] if stop else LIMIT)
        if stop:
            wait_until(lambda: os.path.exists(f"{folder}.printed"))
            worker.send_signal(stop)
        worker.wait(30)
        report = run("report", folder).stdout
        assert report == (UNTRIED if stop else blocked("it took over 900ms")), report

    scripts = ["echo proved", "echo proved; exec >&-", f"trap 'exit 0' TERM; {ROUTE}"]
    try_all(unfinished, ["", *HELPERS[:2]], scripts, [None, signal.SIGTERM])


def test_a_claim_stays_locked_until_the_helpers_of_a_solver_that_has_exited_are_gone():
    def locked(folder, stop):
        helper = f"trap '' TERM; flock 9; touch {folder}.started; sleep 50"
        script = f"""echo $$ > {folder}.pid; setsid sh -c "{helper}" 9> {folder}.held 3>&- &
            until [ -e {folder}.started ]; do sleep 0.01; done; echo proved"""
        worker = start_worker(folder, script, options=[] if stop else LIMIT)
        wait_for_solver_to_exit(folder)
        if stop:
            worker.send_signal(stop)
        wait_until(lambda: not is_held(f"{folder}/locks/0"))
        assert not is_held(f"{folder}.held")
        worker.wait(30)

    try_all(locked, [None, signal.SIGKILL, *STOPS])


# Ways to start a helper. Each leaves it descriptor 3, the solver's process group or its variables.
LAUNCHES = [
    "{}",
    "{} 3>&-",
    "env -i {} 3>&-",
    "setsid {} 3>&-",
    "setsid env -i {}",
    "timeout 50 {} 3>&-",
    "(setsid {} <&- >/dev/null 2>&1 3>&- &)",
    "python3 -c 'import subprocess, sys; subprocess.run(sys.argv[1:])' {}",
]


def test_no_solver_starts_beside_a_helper_whichever_of_our_processes_are_killed():
    def orphaned(folder, launch, victims):
        run("enlist", folder, "default", "--attempts", "2")
        helper = f"exec 9> {folder}.held; flock 9; touch {folder}.started; flock {folder}.gate true"
        launch = launch.format(f"sh -c '{helper}'")
        successor = f"read -r _ n; flock -sn {folder}.held echo proved $n || echo proved too soon"
        with open(f"{folder}.gate", "w") as gate:
            fcntl.flock(gate, fcntl.LOCK_EX)
            first = start_worker(folder, f"""[ -e {folder}.ppid ] && {{ {successor}; exit; }}
                echo $PPID > {folder}.ppid; {launch} & exec sleep 50""")
            wait_until(lambda: os.path.exists(f"{folder}.started"))
            if victims == "worker":
                first.kill()
            else:
                kill_with_parent(folder, first if victims == "both" else None)

            second = start_worker(folder, successor)
            time.sleep(0.7)
            report = run("report", folder).stdout
            assert "[running]" in report or not is_held(f"{folder}.held"), report
            if victims == "both":
                assert start_worker(folder, successor, options=["--no-wait"]).wait(30) == 3

        # Only a solver that's killed while its worker lives has failed.
        assert second.wait(30) == 0
        report = run("report", folder).stdout
        assert report.endswith("Directly: 2\n" if victims == "parent" else "Directly: 1\n"), report

    try_all(orphaned, LAUNCHES, ["worker", "parent", "both"])


def test_helpers_are_followed_if_the_parent_is_killed_after_the_solver_has_ended():
    def late(folder, ending, is_worker_killed):
        helper = f"trap '' TERM; flock 9; touch {folder}.started; sleep 2"
        script = f"""echo $$ > {folder}.pid; echo $PPID > {folder}.ppid
            setsid sh -c "{helper}" 9> {folder}.held 3>&- >/dev/null &
            until [ -e {folder}.started ]; do sleep 0.01; done; {ending}"""
        worker = start_worker(folder, script)
        wait_until(lambda: os.path.exists(f"{folder}.started"))
        if ending == "wait":
            worker.terminate()
        wait_for_solver_to_exit(folder)
        kill_with_parent(folder, worker if is_worker_killed else None)
        worker.wait(30)
        run("retry", folder)
        wait_until(lambda: run("report", folder).stdout == UNTRIED)
        assert not is_held(f"{folder}.held")

    try_all(late, ["echo gave-up", "wait"], [False, True])


def test_a_proof_is_kept_if_its_claim_stops_being_needed_while_helpers_linger():
    run("init", "spare", "T")
    run("route", "spare", "T", "A")
    worker = start_worker("spare", "echo $$ > spare.pid; sleep 30 & echo proved")
    wait_for_solver_to_exit("spare")
    run("route", "spare", "T", "B")
    assert start_worker("spare", "echo proved").wait(30) == 0 and worker.wait(30) == 0
    with open("spare/journal") as journal:
        assert '"goal":"A"' in journal.read()


def test_a_late_solver_has_failed_though_its_claim_stops_being_needed_as_it_cleans_up():
    run("init", "tardy", "T")
    run("route", "tardy", "T", "A")
    run("route", "tardy", "T", "B")
    cleanup = "head -c 1M /dev/zero; touch tardy.cleaning; sleep 30"
    worker = start_worker("tardy", f"trap '{cleanup}' TERM; sleep 30 & wait", options=LIMIT)
    wait_until(lambda: os.path.exists("tardy.cleaning"))
    assert start_worker("tardy", "echo proved").wait(30) == 0 and worker.wait(30) == 0
    with open("tardy/journal") as journal:
        assert "it took over 900ms" in journal.read()


def test_a_helper_that_prints_a_stray_line_does_not_spoil_a_proof():
    run("init", "stray", "T", "--attempts", "1")
    assert report_after("stray", "(sleep 0.5; echo server idle) & echo proved") == PROVED


# Waits until the solver is a zombie, and a little longer for its worker to see that.
AFTER_EXIT = "until grep -q ') Z ' /proc/$$/stat; do sleep 0.01; done; sleep 0.3"


def test_nothing_that_a_helper_prints_later_spoils_a_proof_or_a_route():
    def spoiled(folder, ending, afterword, stop):
        script, finished, stopped = ending
        report = report_after(folder, f"({AFTER_EXIT}; {afterword}) & {script}", stop)
        assert report == (stopped if stop else finished), report

    endings = [
        ("echo proved", PROVED, PROVED),
        (ROUTE, PROVED_FROM_A, SPLIT),
        ("printf 'route\\nstep A\\nend'", PROVED_FROM_A, SPLIT),
    ]
    afterwords = [
        "yes",
        "echo gave-up",
        "cat /dev/zero",
        "printf 'route\\nstep B\\n'; sleep 30",
        "printf rou; sleep 30",
    ]
    try_all(spoiled, endings, afterwords, [None, signal.SIGTERM])


def test_a_helper_that_is_cut_off_gives_its_complete_routes_and_no_part_of_another():
    def cut_off(folder, case):
        printed, expected = case
        report = report_after(folder, f"({AFTER_EXIT}; printf '{printed}'; sleep 30) &")
        assert report == expected, report

    unended = blocked("it left a route without an end")
    try_all(cut_off, [
        ("route\\nstep A\\nend\\nroute\\nstep B\\n", PROVED_FROM_A),
        ("route\\nstep A\\n", unended),
        ("route\\nstep A\\nproved\\n", unended),
    ])


def test_a_proved_counts_before_a_route_and_never_inside_one_whoever_prints_it():
    def placed(folder, case):
        script, expected = case
        report = report_after(folder, script)
        assert report == expected, report

    wrapped = "printf 'route\\nstep the bound that was\\nproved in Lemma 2\\nend\\n'"
    refused = blocked("it gave more than one answer")
    try_all(placed, [
        (wrapped, refused),
        (f"({AFTER_EXIT}; {wrapped}) &", refused),
        (f"printf 'route\\nstep A\\nproved\\n'; ({AFTER_EXIT}; echo end) &", refused),
        *[(f'exec bash -c "exec > >(tee /dev/null); {wrapped}"', refused)] * 10,
        (f"({AFTER_EXIT}; echo proved; echo route table flushed) &", PROVED),
    ])


def test_a_solver_answers_for_its_own_unended_route_if_no_helper_has_its_output():
    run("init", "own", "T", "--attempts", "1")
    script = f"sleep 30 >/dev/null & sleep 0.3; {ROUTE}; echo route"
    assert report_after("own", script) == blocked("it left a route without an end")


def test_a_solver_that_babbles_without_end_is_stopped():
    run("init", "babble", "T")
    assert start_worker("babble", "yes").wait(30) == 1


def test_a_solver_that_babbles_on_one_line_is_stopped():
    run("init", "one line", "T", "--attempts", "1")
    assert start_worker("one line", "head -c 100M /dev/zero; sleep 50").wait(30) == 1


def test_no_part_of_an_answer_can_grow_without_end():
    # Each stops at 100 MB, so that a worker that keeps it all only fails the test.
    for number, (start, repeated) in enumerate([
        ("printf 'proved '", "tr '\\0' x < /dev/zero"),
        ("printf 'route\\nstep '", "tr '\\0' x < /dev/zero"),
        ("echo route", "seq -f 'step lemma number %.0f holds' inf"),
        ("true", "yes 'route by the same old argument\nstep the same old lemma\nend'"),
    ]):
        run("init", f"endless{number}", "T", "--attempts", "1")
        solver = f"{start}; {repeated} | head -c 100M; sleep 50"
        assert start_worker(f"endless{number}", solver).wait(30) == 1


def test_a_log_that_nobody_reads_any_more_costs_no_attempt():
    run("init", "unread", "T")
    solver = "until [ -e unread.now ]; do sleep 0.02; done; echo thinking >&2; echo proved"
    worker = start_worker("unread", solver, log=subprocess.PIPE)
    assert worker.stderr.readline() == b"T: trying\n"
    worker.stderr.close()
    open("unread.now", "w").close()
    worker.wait(30)
    assert run("report", "unread").stdout == "Open: T\n\n1. [ready] T\n"


def broken_logs():
    """Yields a descriptor for each way in which a log can't be written."""
    for make_ends in (os.pipe, os.openpty):
        reader, writer = make_ends()
        os.close(reader)
        yield writer
    yield os.open("/dev/full", os.O_WRONLY)


def test_however_a_solver_takes_a_broken_log_its_worker_stops_and_counts_nothing():
    run("init", "unlogged", "T")
    for log in broken_logs():
        for reaction in ("kill -PIPE $$", "exit 1", "exit 0", "echo gave-up"):
            solver = f"if (echo thinking >&2); then echo proved; else {reaction}; fi"
            assert start_worker("unlogged", solver, log).wait(30) == 2
            assert run("report", "unlogged").stdout == "Open: T\n\n1. [ready] T\n"
        os.close(log)


def test_a_solver_need_not_read_a_long_question():
    run("init", "long", "T" * 120_000, "--attempts", "1")
    assert run("work", "long", "--solver", "echo", "proved").returncode == 0


def test_workers_that_keep_being_killed_finish_the_proof():
    # With one attempt for each claim, a single death that counted would block the theorem.
    run("init", "storm", "1", "--attempts", "1")
    script = """
        exec 9> "solving-$claim"; flock -n 9 || touch overlap; sleep 0.02
        if [ "$claim" -ge 100 ]; then echo proved; exit; fi
        printf 'route\\nstep %s\\nstep %s\\nend\\n' $((claim * 2)) $((claim * 2 + 1))
    """
    crew = [start_worker("storm", script) for _ in range(6)]
    chooser = random.Random(1)
    for _ in range(60):
        time.sleep(0.02)
        index = chooser.randrange(len(crew))
        crew[index].send_signal(chooser.choice([signal.SIGKILL, signal.SIGTERM]))
        crew[index] = start_worker("storm", script)

    assert [worker.wait(60) for worker in crew] == [0] * len(crew)
    assert not os.path.exists("overlap")
    with open("storm/journal") as journal:
        assert len(journal.readlines()) == 1 + 199  # Each claim was answered exactly once.


# Workers would inherit these if they were ignored, as they are in the background or under nohup.
for number in STOPS:
    signal.signal(number, signal.SIG_DFL)

try:
    for name, test in list(globals().items()):
        if name.startswith("test_"):
            test()
finally:
    for worker in workers:
        worker.kill()
        worker.wait()
