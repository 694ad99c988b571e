# Notes

## Open questions about the spec
None.

## Rules that must always hold
1. A claim is proved just when every step of one route is proved without relying on the claim
   itself.
2. Work is canceled only when no open route needs it.
3. A worker that dies or is stopped costs no attempt, and its claim reopens.
4. No two solvers work on the same claim at once, whatever their names, and a solver's helpers count
   as part of it. That holds whichever of proofweb's processes are killed, apart from the helpers
   that README.md says can't be followed.
5. On a disk that reports no errors, a result or a withdrawal that was recorded, or shown in a
   report, is never lost, whoever is killed and whenever the power fails.
6. The theorem is blocked just when it couldn't be proved even if every attempt left to every solver
   succeeded. Workers don't give up, or wait forever, while there's a claim to try that could finish
   the proof, so long as each solver has a worker that wasn't started with `--no-wait`.
7. A proof or a route from a solver that exited with 0 within its limit isn't lost because of
   anything that it left running, apart from the two exceptions that README.md gives for helpers.
8. A worker takes a claim only in its solver's turn, and a failure counts only against the solver
   that made it. The turn belongs to the first listed solver that has attempts left on the claim.
9. Only `withdraw` takes back a proof or a route, and it changes no other, and nobody's count of
   failed attempts. Once it has succeeded, no command started later uses or shows what was
   withdrawn, even in a solver's input, unless it has been given again.
10. A `proved` inside a route never proves a claim, whoever prints it and whenever.
11. No command ignores part of the journal without saying so, or drops part of it without keeping a
    copy.

## Other rules that a user would notice
### Claims and routes
- A claim can't have control characters, even tabs, or an ASCII space at either end.
- A claim with an open route isn't given to a solver again. It is when its routes have all ended, or
  when claims in a loop wait for each other. The deepest claim goes first.
- A route is circular if it can't be finished without its own claim, or without a claim that every
  way from the theorem to it passes through, even by circular routes. It makes none of its steps
  needed. It's refused outright only if its own claim is one of its steps, and a circle that another
  one hides may cost some needless work.
- A route with the same steps as one that the claim has is ignored, and so are its note and who gave
  it. So one `withdraw` takes it back, however many gave it. Given again, it's the claim's last.
- A solver that's already running isn't told of a withdrawal. If it then gives the same proof or
  route, that counts as given again.

### What counts as a failed attempt
- Proposing routes isn't a failed attempt, unless it leaves the claim in need of a solver again.
- Canceled work isn't one. Nor is any failure, even `gave-up`, if the worker is stopped within
  250 ms, as in a shutdown. So each failure takes that much longer.
- A failure at a step of a route that was withdrawn during the attempt doesn't count, even if the
  solver ended before it could be stopped, unless the step is still needed. A failure at a claim
  further down does count then. A proof or a route that came first is kept.
- A worker stops with exit code 2, and counts no failure, if its solver can't be started or uses the
  terminal, or if it can't write to its claim's file in locks/. It does the same if a solver fails
  when standard error can't be written, since that may be why.
- Killing only a solver's parent kills the solver, so that's a failure.

### Several solvers
- Names that differ in case are different solvers.
- If `enlist` or `retry` moves a turn, an attempt under way goes on while its claim is needed, and
  its result counts as usual. But if `enlist` leaves the claim stuck, it isn't needed, and the
  attempt is canceled.
- A solver that's set aside keeps its place in the list, and its failures, which still show in
  reports and count toward the order of work.
- A worker says whose the ready claims are even with `--no-wait`. It says so again only when the
  names change, or after an attempt of its own. A claim that's running may still count as ready.

### Workers, solvers and helpers
- Workers notice each other's results, and deaths, in about 100 ms.
- There's no time limit by default. A worker that's suspended, or whose solver hangs, keeps its
  claim. So does a helper that has outlived its worker, even past `--timeout`.
- `--timeout` is kept by the worker. So one that's suspended doesn't stop its solver, and takes any
  answer that's there when it resumes. An answer that's longer than a pipe holds has to wait for the
  worker, and may then be late.
- A solver gets SIGKILL with no SIGTERM first if its worker is killed outright, or if it's stopped
  with more of its question unread than a pipe holds.
- Any process with an attempt's token in its variables counts as a helper, even if a server started
  it for the solver. The worker kills those too if the solver or its parent dies of SIGKILL.
- After a solver has exited, a helper's first mistake ends the reading. It fails the attempt only if
  there's no proof or complete route by then. If a helper still has the output when the solver
  exits, a last route or line that's never finished is taken for the helper's.
- Helpers get their whole second even if the limit passes, the worker is told to stop or the claim
  stops being needed. The answer is recorded after that, so a worker that's killed outright in that
  second, or by a second Ctrl-C, records nothing.

### The shared folder
- A bad line of the journal is one with a wrong checksum, so a blank one is too. A last line with a
  right one that can't be understood stops a command, with or without its newline. So does a first
  line with no newline, which isn't a result.
- A last result also counts if it has one zero byte for its newline, since a power cut can leave
  that as the newline is restored (rule 5). The byte is then a bad line of its own.
- A bad end is moved aside whenever the journal is locked for writing, even by a worker's look for
  news, or by a command that's then refused.
- A worker that's suspended while it has the journal locked holds up the others until it resumes.
- A worker stops if its journal is replaced. Files in locks/ mustn't be removed while workers or
  helpers run.
- Files follow the umask, so users who share a folder need a common group and a umask that suits it.
- A version from before the list of solvers can't read a folder that this one has started or worked
  in, even with only `default`. It stops, and says that the journal may be from a newer version. So
  does a version from before `withdraw`, once something has been withdrawn. One from before
  `PROOFWEB_ATTEMPTS` follows helpers only by descriptor 3.
