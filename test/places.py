#!/usr/bin/env python3
"""Checks which solvers a worker runs, by where they're kept. Only the built program refuses any."""
import itertools
import os
import pathlib

from support.program import check, run

TOP = pathlib.Path.cwd()
FOLDER = TOP / "shared"


def install(path):
    """Puts a solver on the PATH, with a link to it in links/."""
    path.parent.mkdir(parents=True)
    path.write_text("#!/bin/sh\necho proved\n")
    path.chmod(0o755)
    (TOP / "links" / path.name).symlink_to(path)
    os.environ["PATH"] = f"{path.parent}:{os.environ['PATH']}"
    return path


def is_run(place, *arguments):
    """Starts a worker in `place`, on a new theorem. It has to run its solver or refuse it."""
    (FOLDER / "journal").unlink(missing_ok=True)
    check(["init", FOLDER, "T"])
    result = run(["work", *arguments], cwd=place)
    is_refused = result.returncode == 2 and "which the program can write to" in result.stderr
    assert result.returncode == 0 or is_refused, result
    return not is_refused


os.mkdir("links")
lean = install(TOP / "home/lean/bin/lean")
for place in ("home", "home/lean/bin", "links"):
    assert is_run(place, FOLDER, "--solver", "lean"), place

# A solver is refused just if it's kept in the shared folder, wherever the worker starts, however
# the two are named, and whatever places the solver's own arguments name.
planted = install(FOLDER / "bin/planted")
for solver, place in itertools.product([lean, planted], [TOP, *TOP.glob("*/**")]):
    names = [solver.name, solver, f"./{os.path.relpath(solver, place)}", TOP / "links" / solver.name]
    folders = [FOLDER, os.path.relpath(FOLDER, place)]
    for name, folder, rest in itertools.product(names, folders, [[], [".", "/", solver.parent]]):
        for arguments in ([folder, "--solver", name, *rest], ["--solver", name, "--", folder, *rest]):
            assert is_run(place, *arguments) == (solver == lean), (place, arguments)
