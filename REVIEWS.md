# Reviews

## 2027-01-09, at a1bad80

### Bugs, worst first
**1. One failed attempt at a widely shared claim can make a report take minutes.** With the helpers
of test/large.py:

    cases = range(1, 100_001)
    make_folder("hub", [route(0, *cases), *(route(n, "H") for n in cases),
                        route("H", *cases), failure("H")])

So the theorem splits into cases, each case follows from H, H follows from all of them, and H is out
of attempts. `init`, `route` and a solver that gives up on H make the same web.
- Right: `report hub` takes about a second. README.md warns of slowness only where nearly all of a
  loop's claims are out of attempts and the ways round it are long. Here just one claim is, and each
  way round has two steps. Without that one failure, the report takes 0.3 s.
- Seen: it takes 453 s. With 50,000 cases it takes 137 s, with 16,000 10 s and with 8,000 2 s.

**2. Two solvers can work on one claim at once, if the first one's `stet-exec` process is killed.**
Run `work F --solver python3 s.py`, where s.py starts a helper in Python's usual way:

    import subprocess
    subprocess.run(["sh", "-c", "echo start >> log; sleep 3; echo end >> log"])
    print("proved")

While it runs, send SIGKILL to the worker and to the solver's parent, `stet-exec`. Those are the two
that `pidof /full/path/to/proofweb` lists. Then start another worker.
- Right: the helper ends, or the claim stays `[running]` until it does. That's rule 4 in NOTES.md,
  which counts helpers, and README.md said that one that outlives its worker keeps the claim locked.
  test/processes.py kills the same two processes, but with a shell's helper.
- Seen: `report` says `[ready]`, and the second solver runs while the first one's helper does. If
  only `stet-exec` is killed, the same worker counts a failure and starts again at once, and the log
  reads `start start end end`.

**3. A solver that's found on the PATH is refused if the worker is started in that solver's folder.**
Try `cd /usr/bin; proofweb work F --solver echo proved`, or `cd ~/bin; proofweb work F --solver
prover` with ~/bin on the PATH. It also happens in a folder with a link of that name to the solver.
- Right: the solver runs. README.md and NOTES.md refuse only one that's kept in the shared folder,
  and F is elsewhere. `--solver ./prover` works, and so does the same command from another folder.
- Seen: exit code 2, with `denied running "…/prover", which the program can write to. Move it out of
  the writable folder` and `can't run the solver: access is denied`.

**4. The sample solver proves that 0 is prime.** Run `init F '0 is prime'`, and then `work F --solver
examples/primes.py`.
- Right: `Blocked`, as for 1 and 4.
- Seen: `Proved: 0 is prime`, with exit code 0.

### For the owner to decide
README.md or NOTES.md allows each of these, but they could hurt a user. Each was tried.
- **Damage at the journal's end silently changes a report.** Cut off the last byte after a
  withdrawal, and `report` says `Proved` by the withdrawn proof, with exit code 0 and no warning.
  Mend a typo with `sed -i s/tpyo/typo/ F/journal`, and if that touches only the last lines, `report`
  leaves out their results. The next writer warns, and deletes them for good.
- **A helper that prints as it starts can cost a proof every time.** The solver `echo proved; (echo
  listening; sleep .05) &` lost its proof in 20 runs of 20.
- **Suspending a worker can cost an answer that's longer than a pipe holds.** A solver that takes
  0.8 s and prints 200 KB was held up by its worker's 3 s pause, and failed with `took over 2s`.
- **Starting over doesn't always stop an old worker.** After `rm -r F; init F T` with the same
  theorem, a worker that was on the folder's first attempt went on, at the same time as a new one,
  and its proof went into the new folder. NOTES.md says that a worker stops if its journal is
  replaced, though it also forbids removing locks/.
- **A failure can still count just after a withdrawal.** With T from A and A from B, withdraw T's
  route and let B's solver fail at once. B isn't itself a step of that route, so it loses an attempt.
- **Withdrawing the last route of a theorem that's out of attempts ends its workers,** as blocked,
  before the corrected route can be typed.
- **A mistyped script's name uses up attempts.** `--solver python3 no-such.py` blocked the theorem
  in a second. `retry` undoes that.
- **A solver in the shared folder is run if an interpreter is named,** as in `--solver sh F/solver`.
  So whoever can write there can run code as the worker's user.

### What else was tried, and held
- 40,000 random webs of up to 90 claims, with loops, two solvers and withdrawals, against a separate
  model: the verdict, each line of the outline, whose turn it is, that the ready claims are enough
  for a proof, and that no withdrawn note shows.
- 369 withdrawals while four workers ran. Each was proved again just once, with no attempt lost and
  no claim taken twice at once.
- Answers of 60 MiB, 2.8 million routes, bad UTF-8, control characters, CRLF, claims that start with
  a dash, and the largest allowances and time limits.
- A worker with SIGHUP or SIGCHLD ignored, each standard stream closed, a slow reader of its log, or
  only 40 descriptors. A solver that's paused, or whose main thread exits first.
- A folder reached by a link or with a name that isn't UTF-8, links that lead out of it (refused),
  and a journal overwritten by another theorem's while in use (the worker stops).
- Stars, ladders, combs and two-way chains of 8,000 to 16,000 claims, in under 0.1 s each.

Network file systems, several users and real power cuts weren't tried.

### What's called proved
Five slips were made together in a scratch copy, and `stet prove` still passed. The worker took no
lock on its claim, asked its solver about the wrong claim, never stopped needless work, didn't record
a direct proof, and read nothing when it looked for news. None is in the program. README.md now lists
these as only tested.

## 2027-01-09, second review, at bc6e7c3
This looked where the review above didn't. The code hasn't changed, so its four bugs are still open.

### Bugs, worst first
**1. A `proved` in the middle of a route can pass for a direct proof, if a helper prints the `end`.**
Run `init F T --attempts 1`, and then `work F --solver bash s.sh`. This s.sh keeps a copy of its
output, and has a step that wraps onto a second line:

    exec > >(tee -a solver.log)
    printf 'route\nstep the bound that was\nproved in Lemma 2\nend\n'

- Right: the attempt fails. The solver offered only a route, whose step nobody has proved. These
  lines fail without `tee`, and test/processes.py has a helper's `route`, `step`, `proved` fail too.
- Seen: `Proved: T` and `Directly: in Lemma 2`, in 36 runs of 40, with no warning. Without the race,
  `--solver sh -- -c "printf 'route\nstep A\nproved\n'; (sleep .3; echo end) &"` does the same, with
  exit code 0.

**2. A solver on the PATH is refused if it's installed under a folder of its own name, and the worker
is started beside that folder.** Put a solver at ~/lean/bin/lean, and ~/lean/bin on the PATH. Then
run `cd ~; proofweb work F --solver lean`. This is like bug 3 above, but the worker isn't in the
solver's folder, so try both after a fix.
- Right: the solver runs, as it does from another folder. It isn't kept in F.
- Seen: exit code 2, with `denied running "…/lean/bin/lean", which the program can write to`.

**3. A helper's proof is lost if its next line starts with `route`.** Run `work F --solver sh -- -c
'(sleep .3; echo proved; echo route table flushed) &'`.
- Right: `Proved`, as with `echo table flushed`. NOTES.md says that a helper's mistake fails the
  attempt "only if there's no proof or complete route by then".
- Seen: the attempt fails, because `it left a route without an end`.

### For the owner to decide
README.md or NOTES.md allows each of these, or doesn't rule it out. Each was tried.
- **Behind `tee`, luck decides whether a bad answer is a proof.** With bug 1's first line, and then
  `echo proved; echo gave-up the check failed`, 25 runs of 40 gave `Proved` and the rest failed.
- **A report doesn't show enough to withdraw a route.** `withdraw` needs every step, but an open
  report leaves out the proved ones. With T from A and B, and A proved, it says only that a route
  needs B, and `withdraw F T B` is refused. If T also has a route from B alone, the two lines are
  the same. Only the journal has the steps.
- **Suspending one worker can cost another its proof.** A busy worker held the journal in 25 of 100
  suspensions. Another, sent SIGTERM 2 s after its solver had printed `proved` and exited, waited
  6 s for the journal, and died with a stack dump and nothing recorded.
- **Ctrl-S in a worker's terminal can cost an attempt.** A solver that takes 0.5 s and logs a line
  was held up by it, and failed with `took over 1s`.
- **Slow reports begin before "nearly all" claims are out of attempts.** Take a random tree, give
  each claim one more route with two random steps, and let 70% be out of attempts. A report takes
  9 s for 40,000 claims, and 98 s for 100,000. With 50% it takes 1.6 s for 100,000.
- **A solver can give a route that can't be withdrawn,** since a step of 140,000 bytes is too long
  for a command line.
- **A no-break space at a claim's end is kept,** though NOTES.md allows no space around a claim. So
  text that's pasted from a paper can make two claims that look the same.

### What else was tried, and held
- A worker's first choice against a separate model of README.md's order, on 3,104 random open webs
  with no loops, but with failures, shared steps and withdrawals.
- 200 workers on 1,999 claims, beside `report` and `retry`: each claim was taken just once. Six
  `init`s or `withdraw`s at once: just one succeeds. No descriptors leaked in 3,000 attempts.
- In a terminal: Ctrl-C, Ctrl-\, Ctrl-Z with `fg` or `kill`, a hangup, `nohup`, `disown`, `tostop`
  and solvers that ask for a password. None cost an attempt.
- Solvers that run proofweb themselves, signal or stop their own group, keep forking, run in a
  virtual environment or have odd names. They get the worker's variables, limits and umask.
- The program replaced, its working folder removed, or the shared folder moved or restored while in
  use. A limit on file size, a full standard output, a folder inside another, and odd folder names.
- Every code point in a note, and the allowed ones below U+20000 in a step.
- Some 30 more shapes of 100,000 or more claims or routes, and 100,000 withdrawals, in under 3 s each.

Network file systems, several users, helpers under sudo and real power cuts still weren't tried.
