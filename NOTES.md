# Notes

## Open questions about the spec
None.

## Decisions
- Claims with the same text are the same, and solvers and people are trusted.
- Only a route that has its own claim as a step is refused outright. A circle that another one hides
  may cost some needless work.
- What counts as a failed attempt, the limit of 64 MiB and today's speeds stay.
- A solver kept in the shared folder is refused, since anyone who can write there could replace it.
- Rule 5 is promised only on a disk that reports no errors. The tests with failing disks stay.
- A worker that's suspended during its turn at the journal may hold up the others until it resumes.
- Rule 7 doesn't cover what a helper prints before its solver's exit has been seen. They share one
  output, so nothing tells whose a line is, and a stray one fails the attempt. That includes a line
  printed as the solver exits, or later while the worker is suspended.
- Nor does it cover a helper that can't be killed, as under sudo, when the worker is stopped. The
  solver's exit code is only known once its helpers are gone or given up on, which can take 10 s,
  and a worker that's told to stop has 6 s. This wasn't tried.
- After a withdrawal, another route doesn't keep a claim proved if its steps were proved only
  through that claim, since that's a circle (rule 1).
- An attempt at a withdrawn route's step goes on if another open route still needs that step
  (rule 2), and its result counts as usual.

## Rules that must always hold
1. A claim is proved only when every step of one route is proved without relying on the claim
   itself. When there's such a route, it is proved.
2. Work is canceled only when no open route needs it.
3. A dead worker's claim reopens without counting as a failed attempt.
4. No two solvers work on the same claim at once, whatever their names, and a solver's helpers count
   as part of it. That holds whichever of proofweb's processes are killed, apart from the helpers
   that README.md says can't be followed.
5. On a disk that reports no errors, a result that was recorded, or shown in a report, is never
   lost, whoever is killed and whenever the power fails. Only `withdraw` takes back a proof or a
   route, and a withdrawal lasts in the same way.
6. Workers don't give up, or wait forever, while there's a claim to try that could finish the proof.
   This assumes that each solver has a worker, and one that wasn't started with `--no-wait`.
7. A proof or a route from a solver that exited with 0 within its limit isn't lost because of
   anything that it left running, apart from the two limits under Decisions.
8. Stopping a worker never costs an attempt.
9. A worker takes a claim only in its solver's turn, and a failure counts only against the solver
   that made it. The turn belongs to the first listed solver that has attempts left on the claim.
10. The theorem is blocked just when it couldn't be proved even if every attempt left to every
    solver succeeded.
11. Once `withdraw` has succeeded, no command started later uses or shows what was withdrawn, even
    in a solver's input, unless it has been given again.
12. Withdrawing changes no other proof or route, and nobody's count of failed attempts.
13. A `proved` inside a route never proves a claim, whoever prints it and whenever.
14. No command ignores part of the journal without saying so, or drops part of it without keeping a
    copy.

## Other rules that a user would notice
- A claim with an open route isn't given to a solver again. It is when its routes have all ended, or
  when claims in a loop wait for each other. The deepest claim goes first.
- Proposing routes isn't a failed attempt, unless it leaves the claim in need of a solver again.
- A route is circular if it can't be finished without its own claim, or without a claim that every
  way from the theorem to it passes through, even by circular routes. It makes none of its steps
  needed.
- A route with the same steps as one that the claim has is ignored, and so are its note and who gave
  it. So one `withdraw` takes it back, however many gave it. Given again, it's the claim's last.
- A solver that's already running isn't told of a withdrawal. If it then gives the same proof or
  route, that counts as given again.
- A failure at a step of a route that was withdrawn during the attempt doesn't count, even if the
  solver ended before it could be stopped, unless the step is still needed. A proof or a route that
  came first is kept.
- If `enlist` or `retry` moves a turn, an attempt under way goes on while its claim is needed, and
  its result counts as usual. But if `enlist` leaves the claim stuck, it isn't needed, and the
  attempt is canceled.
- A solver that's set aside keeps its place in the list, and its failures, which still show in
  reports and count toward the order of work.
- Names that differ in case are different solvers.
- A worker says whose the ready claims are even with `--no-wait`. It says so again only when the
  names change, or after an attempt of its own. A claim that's running may still count as ready.
- A version from before the list of solvers can't read a folder that this one has started or worked
  in, even with only `default`. It stops, and says that the journal may be from a newer version. So
  does a version from before `withdraw`, once something has been withdrawn.
- Canceled work isn't a failed attempt. A solver that can't be started, or that uses the terminal,
  stops its worker with exit code 2, and isn't one either. The same goes for a solver that fails
  when standard error can't be written, since that may be why.
- A solver that's killed while its worker lives has failed. But no failure counts, not even
  `gave-up`, if the worker is stopped within 250 ms, as in a shutdown. So each takes that much
  longer.
- Killing only a solver's parent kills the solver, so that's a failure too.
- There's no time limit by default. A worker that's suspended, or whose solver hangs, keeps its
  claim. So does a helper that has outlived its worker, even past `--timeout`.
- Any process with an attempt's token in its variables counts as a helper, even if a server started
  it for the solver. The worker kills those too if the solver or its parent dies of SIGKILL.
- A worker that can't write to its claim's file in locks/ stops with exit code 2, and counts no
  failure. Versions from before `PROOFWEB_ATTEMPTS` follow helpers only by descriptor 3.
- A solver gets SIGKILL with no SIGTERM first if its worker is killed outright, or if it's stopped
  with more of its question unread than a pipe holds.
- Workers notice each other's results, and deaths, in about 100 ms.
- After a solver has exited, a helper's first mistake ends the reading. It fails the attempt only if
  there's no proof or complete route by then. If a helper still has the output when the solver
  exits, a last route or line that's never finished is taken for the helper's.
- Helpers get their whole second even if the limit passes, the worker is told to stop or the claim
  stops being needed. The answer is recorded after that, so a worker that's killed outright in that
  second, or by a second Ctrl-C, records nothing.
- `--timeout` is kept by the worker. So one that's suspended doesn't stop its solver, and takes any
  answer that's there when it resumes.
- A claim can't have control characters, even tabs, or space around it.
- A bad line of the journal is one with a wrong checksum, so a blank one is too. A last line with a
  right one that can't be understood stops a command, with or without its newline. So does a first
  line with no newline, which isn't a result.
- Any turn at the journal moves a bad end aside, even a worker's look for news, or that of a command
  that's then refused.
- A last result also counts if it has one zero byte for its newline, since a power cut can leave
  that as the newline is restored (rule 5). The byte is then a bad line of its own.
- A worker stops if its journal is replaced. Files in locks/ mustn't be removed while workers or
  helpers run.
- Files follow the umask, so users who share a folder need a common group and a umask that suits it.
