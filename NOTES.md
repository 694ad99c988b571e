# Notes

## Open questions about the spec
- **When are two claims the same?** Here, when their text is the same, apart from the space around it.
- **Is a route that closes a loop refused outright?** Only if it has its own claim as a step. Any
  other is kept, since with "A from B" and "B from A" either may yet be proved some other way. It's
  set aside for as long as it could only be finished by arguing in a circle.
- **How often is a claim tried?** Until three attempts have failed, or as many as `init` was told.
  The count is shared by all solvers, so a weak one can use it up. `retry` starts it again.
- **Who checks a proof?** Nobody. What a solver or a person says of one claim or route is trusted.

## Rules that must always hold
1. A claim is proved only when every step of one route is proved without relying on the claim
   itself. When there's such a route, it is proved.
2. Work is canceled only when no open route needs it.
3. A dead worker's claim reopens without counting as a failed attempt.
4. No two solvers work on the same claim at once.
5. A result that was recorded is never lost, whoever is killed and whenever the power fails.
6. Workers don't give up, or wait forever, while there's a claim to try that could finish the proof.
