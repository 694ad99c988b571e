import ./proof_web { Failed, Proposal, Proposed }
import ./sketches { Stroke, drawn, sketch }

fn report_on(web: Web, busy: [Str] = []) -> Text {
  text(web, Needs.of(web), busy.map(name => web.find(sketches.statement(name))))
}

test "an outline has one route for each goal, and a shared step once" {
  expect report_on(sketch("T < X S, T < A B, A < B, A < S, B < A S, S!, X??")) == """
    Proved: T

    1. S
       Directly
    2. A
       From 1
    3. B
       From 2, 1
    4. T
       From 2, 3

    """
}

test "a solver's note is shown, but can't control the terminal" {
  var web = sketch("")
  web.apply(:proposed(Proposed { goal: "T", routes: [Proposal { steps: [], note: "a\u{1b}b" }] }))
  expect report_on(web) == "Proved: T\n\n1. T\n   Directly: a\u{fffd}b\n"
}

test "a blocked theorem lists what ended each route, and not the steps that were left" {
  expect report_on(sketch("T < A B C, T < D, B!, A??, D < T, D??, T??")) == """
    Blocked: T

    1. [stuck] A
       2 attempts failed, the last because it gave up
    2. [stuck] D
       2 attempts failed, the last because it gave up
       A route is circular, and blocked by 3
    3. [stuck] T
       2 attempts failed, the last because it gave up
       A route is blocked by 1
       A route is circular, and blocked by 2

    """
}

test "an open theorem lists what each goal is waiting for" {
  expect report_on(sketch("T < A B C, T < D, B!, C < T X, A?, D??"), busy: ["A"]) == """
    Open: T

    1. [running] A
       1 attempt failed, the last because it gave up
    2. [ready] C
       A route is circular, by way of 4, "X"
    3. [stuck] D
       2 attempts failed, the last because it gave up
    4. [waiting] T
       A route needs 1, 2
       A route is blocked by 3

    """
}

test "with named solvers, a report says whose turn it is, and has each one's failures in order" {
  var web = sketch(
    "T < A B C by slow, T? by slow, T? by default, B?? by fast, B? by default, C?? by fast",
    ["fast", "default", "slow"],
  )
  web.apply(:failed(Failed { goal: "T", reason: "a\u{1b}b", solver: "slow" }))
  web.apply(sketches.failure("T", "fast"))
  expect report_on(web, busy: ["C"]) == """
    Open: T

    1. [ready for fast] A
    2. [ready for default] B
       fast: 2 attempts failed, the last because it gave up
       default: 1 attempt failed, the last because it gave up
    3. [running] C
       fast: 2 attempts failed, the last because it gave up
    4. [waiting] T
       fast: 1 attempt failed, the last because it gave up
       default: 1 attempt failed, the last because it gave up
       slow: 2 attempts failed, the last because a\u{fffd}b
       A route needs 1, 2, 3

    """
}

test "a folder's only solver is named, unless it's the default one" {
  expect report_on(sketch("T? by solo", ["solo"]))
    == "Open: T\n\n1. [ready for solo] T\n   solo: 1 attempt failed, the last because it gave up\n"
}

test "an outline credits whoever first gave each proof or route, but not a person or the default" {
  web = sketch(
    "T < A B by slow, T < B A by fast, A < C, A < C by fast, B! by default, C! by fast, C! by slow",
    ["fast", "default", "slow"],
  )
  expect report_on(web) == """
    Proved: T

    1. C
       Directly, by fast
    2. A
       From 1
    3. B
       Directly
    4. T
       From 2, 3, by slow

    """
}

test "an outline shows the route that's left, and credits what's given again as new" {
  solvers: List<proof_web.SolverName> = ["fast", "slow"]
  text = "T < A by fast, T! by slow, A! by fast, -T!"
  expect report_on(sketch(text, solvers))
    == "Proved: T\n\n1. A\n   Directly, by fast\n2. T\n   From 1, by fast\n"
  expect report_on(sketch("{text}, -A!, A! by slow, -T < A, T < A", solvers))
    == "Proved: T\n\n1. A\n   Directly, by slow\n2. T\n   From 1\n"
}

test "an outline is made of the web's routes, and cites only what's above" (strokes: List<Stroke>) {
  web = drawn(strokes)
  report = report_on(web)
  expect report.starts_with("Proved") == sketches.follows(web, theorem, [])
  if not report.starts_with("Proved") { return }

  var shown = List<Size>()
  for pair in report.lines()[2..].chunks(2) {
    goal = web.find(sketches.statement(pair[0].cut(' ').1 else ""))
    cited = pair[1].replace(",", "").words().filter_map(word => word.to_int())
    steps = cited.map(number => shown[number - 1])
    expect sketches.standing_routes(web).any(route => route.goal == goal and route.steps == steps)
    shown.push(goal)
  }

  expect shown.last() == theorem
}
