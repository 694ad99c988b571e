#!/usr/bin/env python3
"""A sample solver, for claims such as "1000003 is prime". It offers two routes to a large prime."""
import math
import re
import sys


def prime_factors(n):
    factors, divisor = set(), 2
    while divisor * divisor <= n:
        while n % divisor == 0:
            factors.add(divisor)
            n //= divisor
        divisor += 1
    return sorted(factors | {n} - {1})


def route(note, steps):
    print("route", note)
    for step in steps:
        print("step", step)
    print("end")


def solve_prime(n):
    if n < 100:
        print("proved by inspection" if n > 1 and prime_factors(n) == [n] else "gave-up it isn't")
        return

    route("trial division", [f"{n} has no factor from 2 to {math.isqrt(n)}"])
    factors = prime_factors(n - 1)
    for base in range(2, 100):
        if pow(base, n - 1, n) == 1 and all(pow(base, (n - 1) // q, n) != 1 for q in factors):
            route(f"Lucas's test, with base {base}", [f"{q} is prime" for q in factors])
            return


def solve_range(n, low, high):
    if high - low > 20:
        middle = (low + high) // 2
        halves = [(low, middle), (middle + 1, high)]
        route("by halves", [f"{n} has no factor from {a} to {b}" for a, b in halves])
        return

    found = [k for k in range(low, high + 1) if n % k == 0]
    print(f"gave-up {found[0]} divides it" if found else "proved by dividing")


claim = sys.stdin.readline().strip()
if match := re.fullmatch(r"claim (\d+) is prime", claim):
    solve_prime(int(match[1]))
elif match := re.fullmatch(r"claim (\d+) has no factor from (\d+) to (\d+)", claim):
    solve_range(*map(int, match.groups()))
else:
    print("gave-up it isn't about primes")
