#!/usr/bin/env python3
"""Takes back proofs and routes, with real processes and in webs of 100,000 claims."""
import json
import os
import subprocess
import time
import zlib

PROGRAM = os.environ["PROGRAM"]
SIZE = 100_000


def command(arguments, script=None):
    """A worker's solver is a shell script."""
    solver = ["--solver", "sh", "--", "-c", script] if script else []
    return [PROGRAM, *arguments.split(), *solver]


def run(arguments, script=None):
    return subprocess.run(command(arguments, script), capture_output=True, text=True, timeout=60)


def check(arguments, exit_code=0, output="", script=None):
    """Runs a command, and returns what it logged."""
    result = run(arguments, script)
    assert (result.returncode, result.stdout) == (exit_code, output), result
    return result.stderr


def route(goal, *steps, note="", **solver):
    routes = [{"steps": list(map(str, steps)), "note": note}]
    return {"event": "proposed", "goal": str(goal), "routes": routes, **solver}


def withdrawal(goal, *steps):
    return {"event": "withdrawn", "goal": str(goal), "steps": list(map(str, steps))}


def make_folder(name, events, theorem="T", attempts=3, **solvers):
    os.mkdir(name)
    with open(f"{name}/journal", "w") as journal:
        for entry in [{"theorem": theorem, "attempts": attempts, **solvers}, *events]:
            text = json.dumps(entry, separators=(",", ":"))
            journal.write(f"{zlib.crc32(text.encode()):08x} {text}\n")


def test_a_wrong_proof_is_taken_back_and_given_anew():
    make_folder("a", solvers=["fast", "slow"], events=[
        route("T", "lemma", "B", note="split", solver="fast"),
        route("lemma", note="wrong", solver="slow"),
        route("B", solver="fast"),
    ])
    assert check("withdraw a lemma") == ""
    report = "Open: T\n\n1. [ready for fast] lemma\n2. [waiting] T\n   A route needs 1: split\n"
    check("report a", 3, report)
    assert "lemma" in check("withdraw a lemma", 2)

    script = "read -r _ c; read -r _ n; echo proved at attempt $n, shown $(grep -c ^route) routes"
    outline = (
        "Proved: T\n\n1. lemma\n   Directly, by fast: at attempt 1, shown 0 routes\n"
        "2. B\n   Directly, by fast\n3. T\n   From 1, 2, by fast: split\n"
    )
    check("work a --as fast", 0, outline, script)


def test_a_corrected_route_uses_a_step_of_the_mistyped_one():
    make_folder("b", [route("T", "A", "Bb", note="mistyped"), route("A", note="kept")], attempts=1)
    check("withdraw b T Bb A")
    script = """read -r _ c; if [ "$c" = T ]; then printf 'route corrected\\nstep A\\nstep B\\nend\\n'
        else echo proved new; fi"""
    outline = (
        "Proved: T\n\n1. A\n   Directly: kept\n2. B\n   Directly: new\n"
        "3. T\n   From 1, 2: corrected\n"
    )
    check("work b", 0, outline, script)


def test_a_theorem_stays_proved_by_its_other_route():
    make_folder("c", [route("T", "A", note="the long way"), route("T", note="wrong"), route("A")])
    check("withdraw c T")
    check("report c", 0, "Proved: T\n\n1. A\n   Directly\n2. T\n   From 1: the long way\n")


def test_a_step_costs_no_attempt_however_soon_it_fails_after_its_route_is_withdrawn():
    for name, ending in [("hangs", "sleep 50"), ("quits", "echo gave-up"), ("dies", "exit 1")]:
        make_folder(name, [route("T", "A")], attempts=1)
        script = f"""read -r _ c; if [ "$c" = T ]; then echo gave-up; exit; fi
            "$PROGRAM" withdraw {name} T A; {ending}"""
        failed = "T\n   1 attempt failed, the last because it gave up\n"
        log = check(f"work {name}", 1, f"Blocked: T\n\n1. [stuck] {failed}", script)
        assert log.startswith("A: trying\nA: no longer needed\n"), log
        check(f"route {name} T A")
        report = f"Open: T\n\n1. [ready] A\n2. [waiting] {failed}   A route needs 1\n"
        check(f"report {name}", 3, report)


def test_several_people_withdraw_at_once_while_workers_run():
    steps = [f"step{n}" for n in range(8)]
    wrong_proofs = [route(step, note="wrong") for step in steps]
    make_folder("busy", [route("T", "last", *steps), *wrong_proofs], attempts=1)
    script = """read -r _ c; while [ "$c" = last ] && [ ! -e go ]; do sleep 0.05; done
        echo proved right"""
    quiet = {"stdout": subprocess.DEVNULL, "stderr": subprocess.DEVNULL}
    crew = [subprocess.Popen(command("work busy", script), **quiet) for _ in range(3)]
    try:
        people = [subprocess.Popen(command(f"withdraw busy {step}"), **quiet) for step in steps]
        assert [person.wait(60) for person in people] == [0] * len(steps)
        assert "wrong" not in run("report busy").stdout
        open("go", "w").close()
        assert [worker.wait(60) for worker in crew] == [0] * len(crew)
    finally:
        for worker in crew:
            worker.kill()
            worker.wait()

    assert run("report busy").stdout.count("Directly: right") == len(steps) + 1


def check_large(arguments, exit_code, claims_listed):
    start = time.monotonic()
    result = run(arguments)
    print(f"{arguments[:40]}: {time.monotonic() - start:.2f} s")
    listed = sum(line[:1].isdigit() for line in result.stdout.splitlines())
    assert (result.returncode, listed) == (exit_code, claims_listed), (result.returncode, listed)


def test_a_long_argument_falls_with_its_first_proof():
    make_folder("deep", [*(route(n, n + 1) for n in range(SIZE)), route(SIZE)], theorem="0")
    check_large(f"withdraw deep {SIZE}", 0, 0)
    check_large("report deep", 3, SIZE + 1)


def test_a_wide_route_is_withdrawn_after_all_its_proofs_were():
    steps = range(1, SIZE + 1)
    make_folder("wide", [route("T", *steps), *map(route, steps), *map(withdrawal, steps)])
    check_large("report wide", 3, SIZE + 1)
    check_large("withdraw wide T " + " ".join(map(str, reversed(steps))), 0, 0)
    check_large("report wide", 3, 1)


def test_many_of_one_claims_routes_are_withdrawn():
    routes = [route("T", n) for n in range(SIZE)]
    make_folder("alternatives", [*routes, *(withdrawal("T", n) for n in range(0, SIZE, 10))])
    check_large("withdraw alternatives T 1", 0, 0)
    check_large("report alternatives", 3, SIZE - SIZE // 10)


for name, test in list(globals().items()):
    if name.startswith("test_"):
        test()
