import ./needs { Needs }
import ./protocol
import ./report
import ./sketches { enlistment, failure, names, route, sketch, withdrawal }

test is_statement {
  "∀ n. n + 0 = n" => true
  ""               => false
  " a"             => false
  "a\nb"           => false
  "a\u{1b}[2J"     => false
}

test is_solver_name {
  "a"      => true
  "Big-2-" => true
  ""       => false
  "2big"   => false
  "-a"     => false
  "a_b"    => false
  "a b"    => false
  "café"   => false
}

test "routes share a step that has the same text" {
  web = sketch("T < A B, T < B C")
  expect web.goals.size == 4
  expect web.routes.map(each => names(web, each.steps)) == ["A B", "B C"]
  expect web.goals[theorem].routes == [0, 1]
}

test "a route or a step that's repeated is kept once" {
  web = sketch("T < A B A, T < B A, A!, A!")
  expect web.routes.map(each => names(web, each.steps)) == ["A B", ""]
}

test "a route that assumes its own goal is refused, and adds no goals" {
  web = sketch("T < A T")
  expect web.routes.is_empty() and web.goals.size == 1
}

test "failures use up a goal's attempts, until a retry" {
  var web = sketch("T < A B, A?, B??")
  expect web.has_attempts_left(web.find("A")) and not web.has_attempts_left(web.find("B"))
  web.apply(:retried)
  expect web.has_attempts_left(web.find("B"))
}

test "an event about an unknown goal is refused" {
  var web = sketch("")
  expect web.apply(each(route("X", ["A"]), failure("X"))) fails UnknownGoal { statement: "X" }
  expect web.goals.size == 1
}

fn turn_after(text: Str) -> Text? { sketch(text, ["fast", "slow"]).turn(theorem) }

test turn_after {
  ""                                    => "fast"
  "T? by fast"                          => "fast"
  "T?? by fast"                         => "slow"
  "T?? by slow"                         => "fast"
  "T???? by fast, T? by slow"           => "slow"
  "T < A, A?? by fast"                  => "fast"
  "T? by slow, T?? by fast, T? by slow" => none
}

test "a failure by a solver that isn't listed is refused" {
  var web = sketch("", ["fast"])
  expect web.apply(failure("T")) fails UnknownSolver { name: "default" }
  expect web.goals[theorem].failures.is_empty()
}

test "a new solver goes at the end, and a listed one keeps its place and its failures" {
  var web = sketch("T? by fast", ["fast", "slow"])
  for (solver, attempts, turn) in [
    ("best", 1, "fast"),
    ("fast", 1, "slow"),
    ("slow", 0, "best"),
    ("fast", 2, "fast"),
  ] {
    web.apply(enlistment(solver, attempts))
    expect web.turn(theorem) == turn
  }

  expect web.allowances.map(each => "{each.solver} {each.attempts}")
    == ["fast 2", "slow 0", "best 1"]
}

test "a retry of one solver forgets its failures at every goal, and nobody else's" {
  solvers: List<SolverName> = ["fast", "slow"]
  var web = sketch("T < A, T? by fast, T? by slow, T? by fast, A?? by fast", solvers)
  web.apply(:retried_solver(RetriedSolver { solver: "fast" }))
  expect web == sketch("T < A, T? by slow", solvers)
  web.apply(:retried)
  expect web == sketch("T < A", solvers)
}

// The theorem's routes, in their order.
fn routes_after(text: Str) -> Text {
  web = sketch(text)
  web.goals[theorem].routes.map(id => "({names(web, web.routes[id].steps)})").join("")
}

test routes_after {
  "T < A B, T < A, T!, -T < B A B"       => "(A)()"
  "T < A B, T < A, T!, -T < A"           => "(A B)()"
  "T < A B, T < A, T!, -T!"              => "(A B)(A)"
  "T < A by fast, T < A by slow, -T < A" => ""
  "T < A B, T < C, -T < A B, T < B A"    => "(C)(B A)"
  "T < A B, T < C, C < A B, -C < A B"    => "(A B)(C)"
}

test "only a route that stands can be withdrawn, and only by just its own steps" {
  var web = sketch("T < A B, T < C, T!, A!, -T < C, -T!")
  before = copy web
  steps: List<Str> = each([], ["A"], ["C"], ["A", "B", "C"], ["A", "B", "X"], ["X"], ["T"])
  expect web.apply(withdrawal("T", steps)) fails UnknownRoute { statement: "T", .. }
  expect web.apply(withdrawal("X", steps)) fails UnknownGoal { statement: "X" }
  expect web == before
}

test "a withdrawn route's steps keep their proofs, routes and failures" {
  text = "T < A B, T?, A!, B < C, B?"
  (before, after) = (sketch(text), sketch("{text}, -T < A B"))
  expect after.goals[1..] == before.goals[1..] and after.routes[1..] == before.routes[1..]
  expect after.goals[theorem].failures == before.goals[theorem].failures
}

test "a mark tells the withdrawals that came after it from those before" {
  var web = sketch("T < A, T < B, T < C, -T < A")
  mark = web.mark()
  web.apply(withdrawal("T", ["B"]))
  expect names(
    web,
    sketches.all_goals(web).filter(goal => web.has_withdrawal_with_step(goal, mark)),
  ) == "B"
}

// A model of the routes as a plain list, from which a withdrawn route is simply deleted.
data Given { goal: Statement, steps: Set<Statement>, note: Text }

type Step = b | c
type Move { is_withdrawal: Bool, is_at_theorem: Bool, steps: [Step?; 2] }

test "routes come and go as in a plain list" (moves: List<Move>) {
  var web = sketch("T < A, -T < A"), model = List<Given>()
  for at, move in moves {
    goal: Statement = if move.is_at_theorem { "T" } else { "A" }
    steps = move.steps.filter_map(step => step.map(found => Statement(found.name)))
    place = model.find_where(given => given.goal == goal and given.steps == Set.of(steps))
    if not move.is_withdrawal {
      web.apply(:proposed(Proposed { goal, routes: [Proposal { steps, note: "{at}" }] }))
      if place is none {
        model.push(Given { goal, steps: Set.of(steps), note: "{at}" })
      }
    } else if place is some(found) {
      web.apply(:withdrawn(Withdrawn { goal, steps }))
      _ = model.remove(found)
    } else {
      expect web.apply(:withdrawn(Withdrawn { goal, steps })) fails UnknownRoute { .. }
    }

    expect model == sketches.standing_routes(web).map(each => Given {
      goal: web.goals[each.goal].statement,
      steps: Set.of(each.steps.map(step => web.goals[step].statement)),
      note: each.note,
    })
  }
}

// The same goals and failures, in a web that was never given the routes that were withdrawn.
fn Web.without_withdrawn(self) -> Web {
  goals = @goals.map(goal => Goal { ..goal, routes: [] })
  var web = Web { ..self, goals, routes: [], withdrawals: [], route_ids: Map() }
  for each in sketches.standing_routes(self) {
    steps = each.steps.map(step => @goals[step].statement)
    web.add_route(each.goal, Proposal { steps, note: each.note }, each.solver)
  }

  web
}

// The report, and the input that a solver would get for each goal.
fn Web.shown(self) -> List<Text> {
  questions = sketches.all_goals(self).map(goal => protocol.question(self, goal, default_solver))
  [report.text(self, Needs.of(self), [])] + questions
}

test "reports and solvers' inputs are as if what was withdrawn had never been given" (
  seed: Int,
  strokes: List<sketches.Stroke>,
) {
  for web in [sketches.drawn(strokes), sketches.pruned(seed, 10), sketches.pruned(seed, 40)] {
    expect web.shown() == web.without_withdrawn().shown()
  }
}
