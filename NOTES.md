# Notes

## Open questions about the spec
- **When are two claims the same?** Here, when their text is the same, apart from the space around
  it.
- **Is a route that closes a loop refused outright?** Only if it has its own claim as a step. Any
  other is kept, since with "A from B" and "B from A" either may yet be proved some other way. It's
  set aside for as long as it could only be finished by arguing in a circle.
- **How hard should it look for hidden circles?** It only finds those of the rule below. A route
  that has to rely on one claim or another, whichever way led to it, stays open, and its steps are
  worked on for nothing. Given T from A, A from B, and B from A and C, the last is set aside. Adding
  T from D and the circular D from T and B opens it again, and C is tried. Looking again without the
  circular routes would catch that one, but can take a pass over the web for each.
- **How often is a claim tried?** Until three attempts have failed, or as many as `init` was told.
  The count is shared by all solvers, so a weak one can use it up. `retry` starts it again.
- **How long may an answer be?** Here, 64 MiB, so that a runaway solver can't use up the memory.
- **May the solver be kept in the shared folder?** Here it's refused, since anyone who can write
  there could replace it. `--solver python3 FOLDER/solver.py` works. Allowing it would mean letting
  the program run anything, or keeping its own files in a subfolder.
- **Does rule 5 have to hold on a disk that reports errors?** It doesn't if a writer is killed
  before it syncs, the next sync fails, work goes on, and then the power fails. Results from after
  the kill can then be lost. Preventing it would take a second file to mark what's synced, and a
  fresh copy of the journal whenever that's in doubt.
- **How large will webs be?** README.md has the times. Well over 10,000 claims would need workers
  that update their plan in place of making it again.
- **Who checks a proof?** Nobody. What a solver or a person says of one claim or route is trusted.

## Rules that must always hold
1. A claim is proved only when every step of one route is proved without relying on the claim
   itself. When there's such a route, it is proved.
2. Work is canceled only when no open route needs it.
3. A dead worker's claim reopens without counting as a failed attempt.
4. No two solvers work on the same claim at once, and a solver's helpers count as part of it.
5. A result that was recorded, or shown in a report, is never lost, whoever is killed and whenever
   the power fails.
6. Workers don't give up, or wait forever, while there's a claim to try that could finish the proof.
7. A proof or a route from a solver that exited with 0 within its limit isn't lost because of
   anything that it left running.
8. Stopping a worker never costs an attempt.

## Other rules that a user would notice
- A claim with an open route isn't given to a solver again. It is when its routes have all ended, or
  when claims in a loop wait for each other. The deepest claim goes first.
- Proposing routes isn't a failed attempt, unless it leaves the claim in need of a solver again.
- A route is circular if it can't be finished without its own claim, or without a claim that every
  way from the theorem to it passes through, even by circular routes. It makes none of its steps
  needed.
- A route with the same steps as an earlier one is ignored, and so is its note.
- Canceled work isn't a failed attempt. A solver that can't be started, or that uses the terminal,
  stops its worker with exit code 2, and isn't one either. The same goes for a solver that fails
  when standard error can't be written, since that may be why.
- A solver that's killed while its worker lives has failed. But no failure counts, not even
  `gave-up`, if the worker is stopped within 250 ms, as in a shutdown. So each takes that much
  longer.
- There's no time limit by default. A worker that's suspended, or whose solver hangs, keeps its
  claim. One that's suspended in the instant of its turn at the journal holds up the others until it
  resumes.
- A solver gets SIGKILL with no SIGTERM first if its worker is killed outright, or if it's stopped
  with more of its question unread than a pipe holds.
- Workers notice each other's results, and deaths, in about 100 ms.
- After a solver has exited, a helper's first mistake ends the reading. It fails the attempt only if
  there's no proof or complete route by then. If a helper still has the output when the solver
  exits, a last route or line that's never finished is taken for the helper's.
- Helpers get their whole second even if the limit passes, the worker is told to stop or the claim
  stops being needed. The answer is recorded after that, so a worker that's killed outright in that
  second, or by a second Ctrl-C, records nothing.
- `--timeout` is kept by the worker. So one that's suspended doesn't stop its solver, and takes any
  answer that's there when it resumes.
- A claim can't have control characters, even tabs, or space around it.
- Lines at the end of the journal with wrong checksums are taken for a crash's leftovers, and the
  next writer drops them with a warning. Damage elsewhere stops a command that reads it.
- A worker stops if its journal is replaced. Files in locks/ mustn't be removed while workers run.
- Files follow the umask, so users who share a folder need a common group and a umask that suits it.
