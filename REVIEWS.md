# Reviews

## 2027-01-09, at a1bad80

### Bugs, worst first
**1. One failed attempt at a widely shared claim can make a report take minutes.** With the helpers
of test/large.py:

    cases = range(1, 100_001)
    make_folder("hub", [route(0, *cases), *(route(n, "H") for n in cases),
                        route("H", *cases), failure("H")])

So the theorem splits into cases, each case follows from H, H follows from all of them, and H is out
of attempts. `init`, `route` and a solver that gives up on H make the same web.
- Right: `report hub` takes about a second. README.md warns of slowness only where nearly all of a
  loop's claims are out of attempts and the ways round it are long. Here just one claim is, and each
  way round has two steps. Without that one failure, the report takes 0.3 s.
- Seen: it takes 453 s. With 50,000 cases it takes 137 s, with 16,000 10 s and with 8,000 2 s.

**2. Two solvers can work on one claim at once, if the first one's `stet-exec` process is killed.**
Run `work F --solver python3 s.py`, where s.py starts a helper in Python's usual way:

    import subprocess
    subprocess.run(["sh", "-c", "echo start >> log; sleep 3; echo end >> log"])
    print("proved")

While it runs, send SIGKILL to the worker and to the solver's parent, `stet-exec`. Those are the two
that `pidof /full/path/to/proofweb` lists. Then start another worker.
- Right: the helper ends, or the claim stays `[running]` until it does. That's rule 4 in NOTES.md,
  which counts helpers, and README.md said that one that outlives its worker keeps the claim locked.
  test/processes.py kills the same two processes, but with a shell's helper.
- Seen: `report` says `[ready]`, and the second solver runs while the first one's helper does. If
  only `stet-exec` is killed, the same worker counts a failure and starts again at once, and the log
  reads `start start end end`.

**3. A solver that's found on the PATH is refused if the worker is started in that solver's folder.**
Try `cd /usr/bin; proofweb work F --solver echo proved`, or `cd ~/bin; proofweb work F --solver
prover` with ~/bin on the PATH. It also happens in a folder with a link of that name to the solver.
- Right: the solver runs. README.md and NOTES.md refuse only one that's kept in the shared folder,
  and F is elsewhere. `--solver ./prover` works, and so does the same command from another folder.
- Seen: exit code 2, with `denied running "…/prover", which the program can write to. Move it out of
  the writable folder` and `can't run the solver: access is denied`.

**4. The sample solver proves that 0 is prime.** Run `init F '0 is prime'`, and then `work F --solver
examples/primes.py`.
- Right: `Blocked`, as for 1 and 4.
- Seen: `Proved: 0 is prime`, with exit code 0.

### For the owner to decide
README.md or NOTES.md allows each of these, but they could hurt a user. Each was tried.
- **Damage at the journal's end silently changes a report.** Cut off the last byte after a
  withdrawal, and `report` says `Proved` by the withdrawn proof, with exit code 0 and no warning.
  Mend a typo with `sed -i s/tpyo/typo/ F/journal`, and if that touches only the last lines, `report`
  leaves out their results. The next writer warns, and deletes them for good.
- **A helper that prints as it starts can cost a proof every time.** The solver `echo proved; (echo
  listening; sleep .05) &` lost its proof in 20 runs of 20.
- **Suspending a worker can cost an answer that's longer than a pipe holds.** A solver that takes
  0.8 s and prints 200 KB was held up by its worker's 3 s pause, and failed with `took over 2s`.
- **Starting over doesn't always stop an old worker.** After `rm -r F; init F T` with the same
  theorem, a worker that was on the folder's first attempt went on, at the same time as a new one,
  and its proof went into the new folder. NOTES.md says that a worker stops if its journal is
  replaced, though it also forbids removing locks/.
- **A failure can still count just after a withdrawal.** With T from A and A from B, withdraw T's
  route and let B's solver fail at once. B isn't itself a step of that route, so it loses an attempt.
- **Withdrawing the last route of a theorem that's out of attempts ends its workers,** as blocked,
  before the corrected route can be typed.
- **A mistyped script's name uses up attempts.** `--solver python3 no-such.py` blocked the theorem
  in a second. `retry` undoes that.
- **A solver in the shared folder is run if an interpreter is named,** as in `--solver sh F/solver`.
  So whoever can write there can run code as the worker's user.

### What else was tried, and held
- 40,000 random webs of up to 90 claims, with loops, two solvers and withdrawals, against a separate
  model: the verdict, each line of the outline, whose turn it is, that the ready claims are enough
  for a proof, and that no withdrawn note shows.
- 369 withdrawals while four workers ran. Each was proved again just once, with no attempt lost and
  no claim taken twice at once.
- Answers of 60 MiB, 2.8 million routes, bad UTF-8, control characters, CRLF, claims that start with
  a dash, and the largest allowances and time limits.
- A worker with SIGHUP or SIGCHLD ignored, each standard stream closed, a slow reader of its log, or
  only 40 descriptors. A solver that's paused, or whose main thread exits first.
- A folder reached by a link or with a name that isn't UTF-8, links that lead out of it (refused),
  and a journal overwritten by another theorem's while in use (the worker stops).
- Stars, ladders, combs and two-way chains of 8,000 to 16,000 claims, in under 0.1 s each.

Network file systems, several users and real power cuts weren't tried.

### What's called proved
Five slips were made together in a scratch copy, and `stet prove` still passed. The worker took no
lock on its claim, asked its solver about the wrong claim, never stopped needless work, didn't record
a direct proof, and read nothing when it looked for news. None is in the program. README.md now lists
these as only tested.
