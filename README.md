# proofweb

proofweb lets independent solvers work on one theorem together, on Linux. A *solver* is a program of
yours that's given one *claim*, which is a line of text. It proves the claim, gives up, or proposes
a *route*, which is a set of smaller claims, its *steps*, that would prove it together.

A shared folder holds the growing web of claims and routes. You start as many *workers* as you like,
and each locks a claim that's still needed and runs your solver on it. Workers stop work that has
become needless, and never accept a circular argument. The result is an outline of the proof, or a
list of the claims that block it.

## Try it
The sample solver proves that numbers are prime, and needs Python 3. Run these commands in the
project's top folder, to build the program, start a folder for a theorem and set a worker on it:

    stet build -o out/proofweb
    out/proofweb init /tmp/prime '1000003 is prime'
    out/proofweb work /tmp/prime --solver examples/primes.py

The worker logs its progress on standard error, and then prints the outline:

    Proved: 1000003 is prime

    1. 2 is prime
       Directly: by inspection
    2. 3 is prime
       Directly: by inspection
    3. 83 is prime
       Directly: by inspection
    4. 167 is prime
       From 1, 3: Lucas's test, with base 5
    5. 499 is prime
       From 1, 2, 3: Lucas's test, with base 7
    6. 166667 is prime
       From 1, 4, 5: Lucas's test, with base 2
    7. 1000003 is prime
       From 1, 2, 6: Lucas's test, with base 2

To share the work, run the same `work` command in several terminals at once. They may then find
another proof. A new folder for `'1001 is prime'` ends with the list of what blocks it. For real
use, build with `stet release -o out/proofweb`, which also checks the proofs and runs the tests.

## How sure you can be
Nothing checks the mathematics, so each proof and route is taken on trust. This section is about
proofweb's own rules, and the later ones explain the commands that it mentions.

### What is proved
The compiler proves these rules for any web. Here a route means one that isn't withdrawn, and a
direct proof is a route with no steps. A route is *open* if its claim is needed and it isn't called
blocked or circular. A solver's *helpers* are the processes that it starts, and its *parent* is a
second process of proofweb's.
- **The web is what was said.** Giving a route adds it, with just its own steps, unless the claim
  already has it or is one of those steps. Only a withdrawal removes it, and who gave it never
  changes. A failure counts once, against its own claim and solver alone, until a retry of that
  solver or of all. Enlisting adds a solver at the end, or changes only its allowance.
- **A withdrawal takes back just what it names.** It's accepted just when the claim has that route.
  Afterward the claim has none with those steps, and every other route and every failure is as it
  was. What's withdrawn is part of no argument, and makes no step needed.
- **The verdict is right.** A claim counts as proved just when it has an argument with no circle. So
  if every route is valid, no false claim counts as proved. The theorem is blocked just when it
  couldn't be proved even if every attempt left to every solver succeeded. The report's first word
  gives that verdict, and so does the exit code of `work` or `report`, unless it's 2.
- **Useful work isn't dropped.** If an argument with no circle could still prove the theorem, then
  none of the routes that it has left to finish is called circular or blocked, and each claim that
  it has left to prove counts as needed. This relies on a library's list of the claims that every
  way from the theorem passes through. That list is checked on every call, and a wrong entry would
  make the program panic.
- **Only open routes make a claim needed.** Every unproved step of an open route is needed. A needed
  claim is unproved, and is the theorem or such a step.
- **Solvers keep to their turns.** A worker starts on a claim only if its solver is the first in the
  list with attempts left on it. What it records is for that claim, and under that solver's name.
- **Workers don't quit early.** A worker calls off an attempt as needless only if the claim isn't
  needed. It doesn't finish while the theorem is open, unless it's told to stop, meets an error or
  has `--no-wait`.
- **Interrupted work isn't a failure.** A worker records nothing for a solver that it finds was
  interrupted or couldn't start. It records a failure only after a pause in which it wasn't told to
  stop.
- **An answer needs an exit.** A worker takes an answer only from a solver that it has seen exit,
  and only if the exit code was 0. A solver's `route` always has a step, so it can't pass for a
  direct proof.
- **A solver isn't just left running.** It's started with a copy of its claim's lock. Before the
  worker goes on, it has seen the solver's parent end, or has called for the solver and its helpers
  to be stopped. Following the helpers of a parent that was killed is only tested.
- **Results are synced.** The journal, the folder's file of results, is synced before each addition
  and after. It's also synced, with its name, before a report, unless the file system can't sync.
- **A damaged end of the journal isn't cut off before a new file has been saved.** That the file has
  those very bytes is only tested.

These rules are about the web as a command last read it. They say what a worker may do, and not that
it gets anything done.

### What is only tested
The tests use simulated machines, real processes, and slow, plain models of the rules.
- **Workers do the work.** Simulation and real processes show that a worker really locks its claim,
  asks its solver about that claim, records the answer, sees what others have recorded, and stops
  work that's no longer needed. Simulation shows that a solver isn't stopped before its attempt is
  called off, and that workers finish a proof whenever their solvers know enough between them and
  each has a worker.
- **Circles are found, and the best claim goes first.** Models check generated webs of up to 40
  claims, with up to five steps to a route. Every route that NOTES.md calls circular is found, and
  claims in a loop aren't needed just for each other's sake. There's always a claim to try until the
  theorem is proved or blocked, and the order of work is right, with up to three solvers. On webs of
  up to six claims, an outline cites only earlier lines.
- **No two solvers have one claim at once.** This is tried with real workers that are killed at
  random, and with turns that keep moving. A solver's helpers end with it, and the claim stays
  locked until they're gone. Eight kinds of helper either end or keep their claim when the worker,
  the solver's parent or both are killed.
- **A dead or stopped worker costs no attempt.** Simulation tries this with kills, power cuts and
  failing disks, and checks that a worker tells an interruption from a solver's own failure.
- **An answer that came in time is kept.** In simulation, a proof or a route is kept if it comes as
  its worker is told to stop, or while that's suspended. With real processes and several kinds of
  helper, a solver that has exited is never called late, and its proof or routes outlast a stop and
  whatever its helpers print afterward. One that's still running has no answer.
- **A `proved` inside a route is no proof.** Every output of up to five lines, of six kinds, is
  tried with a helper taking over at any byte. It's a proof just if it starts with `proved`, unless
  the solver itself made a mistake.
- **No result is lost.** In simulation, no recorded or reported result or withdrawal is lost to
  kills, power cuts or failing disks. A kill, a failed sync and a power cut all in a row can lose
  results, so this is promised only on a disk that reports no errors. Generated events read back
  from the journal as they were written. The rules for a damaged journal are tried on generated
  damage, with each command and with power cuts.
- **What's withdrawn leaves no trace.** On generated webs and events, reports and solvers' inputs
  are as if it had never been given. What's given again has its new note, and one example checks its
  new credit. In simulation and with real processes, a withdrawal costs no attempt, even if a solver
  fails just after it, and workers take up a claim whose proof was withdrawn.
- **Workers wait for their turns.** Simulation checks that an attempt outlasts a move of its turn,
  what a waiting worker says, and when `--no-wait` ends.
- **A solver is refused just if it's kept in the shared folder.** This is tried with real processes,
  from several working folders.
- **Text is read and written as described.** Examples check names and options, a solver's `attempt`
  line and its answer, and the report's text after its first word.

Network file systems and several users haven't been tried.

## Commands
`--help` calls a claim a STATEMENT.

| Command | What it does |
|-|-|
| `init FOLDER THEOREM [--attempts N] [--solvers NAME,NAME]` | Starts a folder. N of each solver's attempts at a claim may fail, or 3 by default |
| `enlist FOLDER NAME [--attempts N]` | Adds a solver at the end of the list, or changes its allowance, even while workers run. N is as for `init` by default, and 0 sets the solver aside |
| `route FOLDER CLAIM STEP... [--note TEXT]` | Adds a route by hand, even while workers run |
| `withdraw FOLDER CLAIM [STEP...]` | Takes back the claim's route with just those steps, or with none its direct proof |
| `work FOLDER --solver PROGRAM [--as NAME] [--no-wait] [--timeout 10m] [-- ARGUMENT...]` | Works until the theorem is proved or blocked, or with `--no-wait` until there's nothing to take. Start and kill as many as you like |
| `report FOLDER` | Prints the outline, or each claim in the way: `ready`, `running`, `waiting` for its routes, or `stuck` |
| `retry FOLDER [--as NAME]` | Forgets all failed attempts, or only that solver's |

`work` and `report` exit with 0 if the theorem is proved and 1 if it's blocked, and `report` and
`work --no-wait` with 3 if it's still open. Any command exits with 2 for an error.

Workers first take the claims of the whole argument that has the least left to do: the fewest
unproved claims, with each failed attempt counted as one more, and a shared step once for each use.
Between equals, they take the claim that more open routes share. A worker stops its solver when no
open route needs the claim.

## Several solvers
A folder has an ordered list of named solvers, so that a costly one is only run where a cheap one
has failed:

    out/proofweb init /tmp/hard 'the theorem' --solvers fast,slow
    out/proofweb work /tmp/hard --as fast --solver ./quick-prover > /dev/null &
    out/proofweb work /tmp/hard --as slow --solver ./costly-prover

A name is an ASCII letter, followed by any ASCII letters, digits and hyphens. Without `--solvers`,
and in a folder from before there were lists, there's one solver, `default`. That's also the one
that a worker runs without `--as`.

A claim's turn belongs to the first listed solver that has attempts left on it, so new steps begin
with the first solver, whoever proposed them. A claim is out of attempts only when no solver has
any. A worker takes only the claims whose turn is its solver's. If every ready claim is
another's, it says whose on standard error, and waits. **A turn waits even for a solver that has no
worker,** so start one for each, or set the solver aside.

Unless `default` is the only solver, a report says `[ready for NAME]`, and has a line for each
solver's failures. An outline credits whoever first gave each proof or route, as in `Directly, by
fast`, unless that was a person or `default`.

## Taking something back
    out/proofweb withdraw /tmp/hard 'a lemma'                         # its direct proof
    out/proofweb withdraw /tmp/hard 'the theorem' 'a lemma' 'a tpyo'  # one of its routes

The steps can be in any order, repeats are ignored, and it doesn't matter who gave the proof or the
route. It works while workers run, and after the theorem is proved. If there's no such claim, route
or direct proof, it exits with 2 and changes nothing.

The claim stays proved if it still has a direct proof, or another route whose steps are all proved
without relying on it. Otherwise it's unproved again, along with whatever was proved only through
it. Workers stop their attempts at a withdrawn route's steps, unless another open route needs them,
and those don't count as failed. The steps keep their own proofs, routes and failures, so a
corrected route can use them. The claim keeps its failures too, so if it's out of attempts, add the
corrected route first, or workers may find the theorem blocked and end.

**Withdrawing isn't a ban.** A solver or a person may give the same proof or route again, and it
then counts as new, with its new note and credit. So a faulty solver is best mended first, or set
aside with `enlist FOLDER NAME --attempts 0`. That doesn't end an attempt that it has under way, so
stop its workers too.

## If the journal is damaged
Results are kept in FOLDER/journal, a line for each. A line has a checksum, so editing it by hand
makes it bad. To mend a typo, use `route` and `withdraw`.
- A last result that lacks only its newline counts, for every command, and stays when more is
  recorded.
- Any other bad lines at the end are left out, since a crash may have left them. That isn't an
  error, but every command that leaves them out warns on standard error and names the first, as in
  `line 2`.
- Before a command drops them, it keeps their exact bytes in FOLDER/journal.dropped-1, or under the
  next free number, and says where. No command reads, replaces or removes those files. `report`
  writes nothing.
- Damage anywhere else stops a command, with exit code 2.

## Writing a solver
Keep the program outside the shared folder, or a worker will refuse to run it, since anyone who can
write there could replace it.

A solver reads `claim TEXT` and `attempt NUMBER` as the first two lines of its input, and then any
routes that the claim already has. The number counts only its own failures. It exits with 0, having
printed `proved [NOTE]`, or `gave-up [REASON]`, or one or more routes:

    route [NOTE]
    step TEXT
    step TEXT
    end

A claim is one line of text, and steps with the same text are the same claim. Any other output, exit
code or death is a failed attempt, as is running past `--timeout` or printing over 64 MiB. Standard
error is free for logs. A `proved` inside a route is a mistake and never a proof, whoever prints it.

`--timeout` measures the solver's own process, from its start to its exit. Any helpers that it
leaves running get a second to finish printing, and are then killed. Its proof or complete routes
are kept even if the worker is stopped in that second, or a helper then prints something that's no
part of an answer. A solver that's still running has no answer, whatever it has printed.

That has two exceptions:
- **A helper's stray line, printed just as its solver exits, fails the attempt.** They share one
  output, so all that comes before the worker has seen the exit counts as the solver's own. That
  includes anything printed while the worker is suspended. So send a helper's output elsewhere, as
  in `server >&2 &`, unless it's part of the answer.
- A helper that can't be killed, as under sudo, can cost the answer if the worker is stopped. Giving
  up on that helper can take 10 seconds, and a worker that's told to stop has 6.

To be stopped, a solver gets SIGTERM, and SIGKILL 2 seconds later, along with all that it started.
It has a copy of the claim's lock as descriptor 3, and a token in the variable `PROOFWEB_ATTEMPTS`,
and should leave both alone.

### If proofweb's processes are killed
A solver's parent is a second process of proofweb's, `stet-exec`. If either it or the worker is
killed, the other ends the solver's helpers. If both are, the claim stays `[running]` and untaken
until the helpers have ended, and then reopens by itself, with no attempt lost.

Once the parent is gone, a helper is followed if it has kept any one of descriptor 3, the solver's
process group and that variable. So one from a shell's `3>&-`, Python's `subprocess`, `setsid` or
`env -i` is. **These helpers can't be followed,** if they don't have descriptor 3, and another
solver may then start beside them:
- One that has both left the group and lost the variable, as with `setsid env -i`. The variable is
  as good as lost to a worker that may not read it, such as another user's. The group is as good as
  left if the kill came in the instant between starting the solver and sending its question.
- One that the next worker can't see in /proc, as on another machine or in another container.
- One that forks and exits every millisecond or so, which can slip past the search.

## Limits
**Some webs are slow.** A report on 100,000 claims takes about a second for the shapes in
test/large.py. But when claims that are out of attempts lie in a loop of routes, the time can grow
with the square of the loop's size or faster, and one such claim can be enough.
- Take N cases that each follow from H, where H follows from all of them and only H is out of
  attempts. A report took 0.6 s for 4,000 cases, and 10 s for 16,000.
- A random tangle with 70% of its claims out of attempts took 9 s for 40,000 claims, and 98 s for
  100,000. With nearly all out of attempts, a tangle of 4,000 took 4 s, and a two-way ring of 16,000
  took 9 s.
- Workers plan again after every result, so their total time grows with the square of the web at
  best. Four took 52 s to grow and prove 10,000 trivial claims.

These can catch you out too:
- An open report leaves out a route's proved steps. `withdraw` needs those too, and only the journal
  has them. A route with a step that's too long for a command line can't be withdrawn.
- If a solver's output goes through `tee`, a `proved` that's followed by `gave-up` may count as a
  proof.
- A worker that's stopped while a suspended one holds the journal can lose its answer.
- Ctrl-S in a worker's terminal holds up a solver that logs there, which can make it late.
- Stop all workers before you remove a folder to start over, or an old one may go on in the new
  folder.
- A no-break space at a claim's end is kept, so pasted text can make two claims that look the same.
- Naming an interpreter, as in `--solver sh FOLDER/solver`, gets round the refusal of a solver in
  the shared folder. A mistyped script's name then uses up attempts, which `retry` gives back.
