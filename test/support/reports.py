"""The reports that tests expect for the theorem T, which a solver may split into the step A."""
UNTRIED = "Open: T\n\n1. [ready] T\n"
RUNNING = "Open: T\n\n1. [running] T\n"
SPLIT = "Open: T\n\n1. [ready] A\n2. [waiting] T\n   A route needs 1\n"
PROVED = "Proved: T\n\n1. T\n   Directly\n"
PROVED_FROM_A = "Proved: T\n\n1. A\n   Directly\n2. T\n   From 1\n"


def blocked(reason):
    return f"Blocked: T\n\n1. [stuck] T\n   1 attempt failed, the last because {reason}\n"
