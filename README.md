# proofweb

Lets independent solvers work on a theorem together, on Linux. A shared folder holds a growing web
of claims and alternative routes to them. Each worker locks an open claim and runs your solver,
which proves it, gives up or proposes further claims. The result is an outline of the argument, or
a list of what blocks it.

## Try it
Build it with `stet release -o out/proofweb`. The sample solver needs Python 3.

    out/proofweb init /tmp/prime '1000003 is prime'
    out/proofweb work /tmp/prime --solver examples/primes.py > /dev/null &
    out/proofweb work /tmp/prime --solver examples/primes.py

Each worker logs its progress on standard error, and ends by printing the result:

    Proved: 1000003 is prime

    1. 2 is prime
       Directly: by inspection
    …
    7. 1000003 is prime
       From 1, 2, 6: Lucas's test, with base 2

With `'1001 is prime'` you get the list of what blocks it.

## Commands
| Command | What it does |
|-|-|
| `init FOLDER THEOREM [--attempts N]` | Starts a folder. N attempts at a claim may fail, or 3 by default |
| `route FOLDER CLAIM STEP... [--note TEXT]` | Adds a route by hand, even while workers run |
| `work FOLDER --solver PROGRAM [--timeout 10m] [-- ARGUMENT...]` | Works until the theorem is proved or blocked. Start and kill as many as you like |
| `report FOLDER` | Prints the outline, or each claim in the way: `ready`, `running`, `waiting` for its routes, or `stuck` |
| `retry FOLDER` | Forgets all failed attempts, as for a better solver |

`work` and `report` exit with 0 if the theorem is proved and 1 if it's blocked, and `report` with 3
if it's still open. Any command exits with 2 for an error.

Workers first take the claims of the whole argument that has the least left to do: the fewest
unproved claims, with each failed attempt counted as one more, and a shared step once for each use.
Between equals, they take the claim that more open routes share. A worker stops its solver when no
open route needs the claim.

## Writing a solver
A solver reads `claim TEXT` and `attempt NUMBER` as the first two lines of its input, and then any
routes that the claim already has. It exits with 0, having printed `proved [NOTE]`, or
`gave-up [REASON]`, or one or more routes:

    route [NOTE]
    step TEXT
    step TEXT
    end

A claim is one line of text, and steps with the same text are the same claim. Any other output, exit
code or death is a failed attempt, as is running past `--timeout`. Standard error is free for logs.
To be stopped, a solver gets SIGTERM, and SIGKILL 2 seconds later, along with all that it started.
It has a copy of the claim's lock as descriptor 3, which it should leave alone.

## How sure you can be
Nothing checks the mathematics: each proof and route is taken on trust.

**Proved,** for any web:
- A claim counts as proved only by a route whose steps were all proved before it, and always counts
  once it has such a route. So if every route is valid, no false claim counts as proved.
- Every unproved step of an open route counts as needed, and no proved claim does. A route is only
  blocked by a step that's out of attempts and whose own routes are all blocked. Which routes are
  circular is only tested, and so is stopping just the solvers whose claims aren't needed.
- A route that's added to the web keeps every step that was proposed, and no event removes it.
- Given that a solver was interrupted or couldn't start, its worker records nothing. Telling that
  from a solver's own failure is only tested.

**Only tested:**
- Against slow, plain models on generated webs: circular routes, that a claim is needed if it could
  ever make the difference, that there's always a claim to try until the theorem is proved or
  blocked, and that an outline cites only earlier lines. The order of work has examples.
- In simulation, with kills, power cuts and failing disks: that no recorded result is lost, and that
  a dead worker costs no attempt.
- With real processes, killed at random: that no two solvers have one claim at once. Also that a
  solver's helpers end with it. Network file systems weren't tried.

A report on 100,000 claims takes under half a second. Workers plan again after every result, so the
total time grows with the square of the web: four took 52 s to grow and prove 10,000 trivial claims.
