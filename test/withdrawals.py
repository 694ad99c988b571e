#!/usr/bin/env python3
"""Takes back proofs and routes, with real processes."""
from support.journals import make_folder, route
from support.program import check, report, run_tests, start


def test_a_wrong_proof_is_taken_back_and_given_anew():
    make_folder("a", attempts=3, solvers=["fast", "slow"], events=[
        route("T", "lemma", "B", note="split", solver="fast"),
        route("lemma", note="wrong", solver="slow"),
        route("B", solver="fast"),
    ])
    assert check("withdraw a lemma") == ""
    expected = "Open: T\n\n1. [ready for fast] lemma\n2. [waiting] T\n   A route needs 1: split\n"
    check("report a", 3, expected)
    assert "lemma" in check("withdraw a lemma", 2)

    script = "read -r _ c; read -r _ n; echo proved at attempt $n, shown $(grep -c ^route) routes"
    outline = (
        "Proved: T\n\n1. lemma\n   Directly, by fast: at attempt 1, shown 0 routes\n"
        "2. B\n   Directly, by fast\n3. T\n   From 1, 2, by fast: split\n"
    )
    check("work a --as fast", 0, outline, script)


def test_a_corrected_route_uses_a_step_of_the_mistyped_one():
    make_folder("b", [route("T", "A", "Bb", note="mistyped"), route("A", note="kept")])
    check("withdraw b T Bb A")
    script = """read -r _ c; if [ "$c" = T ]; then printf 'route corrected\\nstep A\\nstep B\\nend\\n'
        else echo proved new; fi"""
    outline = (
        "Proved: T\n\n1. A\n   Directly: kept\n2. B\n   Directly: new\n"
        "3. T\n   From 1, 2: corrected\n"
    )
    check("work b", 0, outline, script)


def test_a_theorem_stays_proved_by_its_other_route():
    events = [route("T", "A", note="the long way"), route("T", note="wrong"), route("A")]
    make_folder("c", events, attempts=3)
    check("withdraw c T")
    check("report c", 0, "Proved: T\n\n1. A\n   Directly\n2. T\n   From 1: the long way\n")


def test_a_step_costs_no_attempt_however_soon_it_fails_after_its_route_is_withdrawn():
    for name, ending in [("hangs", "sleep 50"), ("quits", "echo gave-up"), ("dies", "exit 1")]:
        make_folder(name, [route("T", "A")])
        script = f"""read -r _ c; if [ "$c" = T ]; then echo gave-up; exit; fi
            "$PROGRAM" withdraw {name} T A; {ending}"""
        failed = "T\n   1 attempt failed, the last because it gave up\n"
        log = check(f"work {name}", 1, f"Blocked: T\n\n1. [stuck] {failed}", script)
        assert log.startswith("A: trying\nA: no longer needed\n"), log
        check(f"route {name} T A")
        expected = f"Open: T\n\n1. [ready] A\n2. [waiting] {failed}   A route needs 1\n"
        check(f"report {name}", 3, expected)


def test_several_people_withdraw_at_once_while_workers_run():
    steps = [f"step{n}" for n in range(8)]
    wrong_proofs = [route(step, note="wrong") for step in steps]
    make_folder("busy", [route("T", "last", *steps), *wrong_proofs])
    script = """read -r _ c; while [ "$c" = last ] && [ ! -e go ]; do sleep 0.05; done
        echo proved right"""
    crew = [start("work busy", script) for _ in range(3)]
    people = [start(f"withdraw busy {step}") for step in steps]
    assert [person.wait(60) for person in people] == [0] * len(steps)
    assert "wrong" not in report("busy")
    open("go", "w").close()
    assert [worker.wait(60) for worker in crew] == [0] * len(crew)
    assert report("busy").count("Directly: right") == len(steps) + 1


run_tests(globals())
