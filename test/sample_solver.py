#!/usr/bin/env python3
"""Checks the sample solver's answers about small numbers against the definitions."""
import contextlib
import functools
import io
import pathlib
import re
import sys

PATH = pathlib.Path(__file__).parent / "../examples/primes.py"
SOLVER = compile(PATH.read_text(), PATH, "exec")


def is_true(claim):
    n, *bounds = map(int, re.findall(r"\d+", claim))
    if bounds:
        return all(n % k for k in range(bounds[0], bounds[1] + 1))
    return sum(n % k == 0 for k in range(1, n + 1)) == 2


def answer_to(claim):
    sys.stdin = io.StringIO(f"claim {claim}\nattempt 1\n")
    with contextlib.redirect_stdout(io.StringIO()) as output:
        exec(SOLVER, {})
    return output.getvalue()


def routes_for(claim):
    """A direct proof is a route with no steps."""
    routes = []
    for line in answer_to(claim).splitlines():
        word, _, text = line.partition(" ")
        if word in ("proved", "route"):
            routes.append([])
        elif word == "step":
            routes[-1].append(text)
    return routes


@functools.cache
def check(claim):
    """A claim has to be given a route of true steps just if it's true, and so has each step."""
    routes = routes_for(claim)
    assert any(all(map(is_true, steps)) for steps in routes) == is_true(claim), claim
    for steps in routes:
        for step in steps:
            check(step)


for number in range(2000):
    claim = f"{number} is prime"
    check(claim)
    if number < 100 and not is_true(claim):
        assert answer_to(claim) == "gave-up it isn't\n", claim
