// All that's known about a theorem: its claims, the routes to them, the solvers that may try them
// and the attempts that failed.
// `claim` is a word of the language, so the code calls the spec's claims *goals*.
import json { Json }

pub type Statement = Text
  where is_statement(it), "has to be one line of text, with no space around it"

pub fn is_statement(text: Str) -> Bool {
  not text.is_empty() and text == text.trim() and not text.chars.any(c => c.is_unsafe_to_print())
}

pub type SolverName = Text where is_solver_name(it)

fn is_solver_name(text: Str) -> Bool {
  text.get(0) is some('a'..='z' | 'A'..='Z')
    and text.bytes.all(byte => byte is 'a'..='z' | 'A'..='Z' | '0'..='9' | '-')
}

// The one solver of a folder that was given no list.
pub const default_solver = "default"

pub type Attempts = Int where 1 <= it
pub type AttemptsOrZero = Int where 0 <= it

// How many of a solver's attempts may fail at each goal.
pub data Allowance { solver: SolverName, attempts: AttemptsOrZero }

// A proposal that some steps together prove a goal. With no steps, it's a direct proof.
pub data Proposal { steps: List<Statement>, note: Text = "" }

// The only ways in which a web changes.
pub type Event =
  | proposed(Proposed)
  | failed(Failed)
  | retried
  | retried_solver(RetriedSolver)
  | enlisted(Allowance)
  | withdrawn(Withdrawn)

pub data Failed { goal: Statement, reason: Text, solver: SolverName = default_solver }
pub data RetriedSolver { solver: SolverName }

// Routes that were given by hand have no solver.
pub data Proposed { goal: Statement, routes: List<Proposal>, solver: SolverName? = none }

// With no steps, it's the goal's direct proof that's taken back.
pub data Withdrawn { goal: Statement, steps: List<Statement> }

pub Event is Json {
  tag = :member("event")
  is_saved = true
}

// Goals and routes are never removed, so they're known by their positions.
// A goal's `routes` are those that aren't withdrawn, in the order that they were given.
pub data Goal { statement: Statement, routes: List<Size> = [], failures: List<Failure> = [] }
pub data Failure { solver: SolverName, reason: Text }
pub const theorem = 0

// A route that's withdrawn keeps its position, and `is_withdrawn` is the truth about whether it is.
// `Goal.routes`, `Web.route_ids` and `Web.withdrawals` are indexes that each save a search of all
// the routes. Web's claims keep them in step with it.
pub data Route {
  goal: Size,
  steps: List<Size>,
  note: Text,
  solver: SolverName?,
  is_withdrawn: Bool = false,
}

// A goal and some steps, sorted and without repeats.
type RouteKey = (Size, List<Size>)

fn route_key(goal: Size, steps: [Size]) -> RouteKey {
  claim result.0 == goal and has_same_steps(steps, result.1)
  claim result.1.strictly_sorted((a, b) => a < b)

  var sorted_steps = steps.sorted()
  sorted_steps.dedup()
  (goal, sorted_steps)
}

pub type Web {
  // What a solver is allowed unless `enlist` says otherwise.
  pub readonly usual_attempts: Attempts,
  // In the order of the solvers' turns.
  pub readonly allowances: List<Allowance>,
  pub readonly goals: List<Goal>,
  pub readonly routes: List<Route> = [],
  ids: Map<Text, Size>,
  // The routes that aren't withdrawn, to find one by its steps when it's given or taken back.
  route_ids: Map<RouteKey, Size> = Map(),
  // The routes that are withdrawn, oldest withdrawal first, to find those since a Mark.
  withdrawals: List<Size> = [],
}
  claim @goals.size > theorem
  claim every statement, goal in @ids { goal < @goals.size and @goals[goal].statement == statement }
  claim every id, goal in @goals { @ids.get(goal.statement) == id }
  claim every id, route in @routes {
    route.goal < @goals.size and (route.is_withdrawn or @goals[route.goal].routes.has(id))
  }
  claim every route in @routes {
    every step in route.steps { step < @goals.size }
  }
  claim every at, goal in @goals {
    every id in goal.routes {
      id < @routes.size and @routes[id].goal == at and not @routes[id].is_withdrawn
    }
  }
  claim every key, id in @route_ids {
    id < @routes.size and not @routes[id].is_withdrawn and is_key_of(key, @routes[id])
  }
  claim every id, route in @routes {
    route.is_withdrawn or any _, found in @route_ids { found == id }
  }
  claim every id in @withdrawals { id < @routes.size and @routes[id].is_withdrawn }
  claim every id, route in @routes { not route.is_withdrawn or @withdrawals.has(id) }

spec fn is_key_of(key: RouteKey, route: Route) -> Bool {
  key.0 == route.goal
    and has_same_steps(route.steps, key.1)
    and key.1.strictly_sorted((a, b) => a < b)
}

proof fn route_has_one_key(route: Route, key: RouteKey, other: RouteKey) {
  claim if is_key_of(key, route) and is_key_of(other, route) { key == other }

  if is_key_of(key, route) and is_key_of(other, route) {
    same_members_sorted(key.1, other.1, (a, b) => a < b)
  }
}

spec fn has_same_steps(some_steps: [Size], others: [Size]) -> Bool {
  (every step in some_steps { others.has(step) }) and every step in others { some_steps.has(step) }
}

pub data UnknownGoal { statement: Text }

pub UnknownGoal is Shown {
  fn text(self) -> LogLine { "there's no claim {@statement}" }
}

pub data UnknownRoute { statement: Statement, is_direct: Bool }

pub UnknownRoute is Shown {
  fn text(self) -> LogLine {
    if @is_direct {
      "the claim {@statement} has no direct proof"
    } else {
      "the claim {@statement} has no route with just those steps"
    }
  }
}

pub data UnknownSolver { name: SolverName }

pub UnknownSolver is Shown {
  fn text(self) -> LogLine { "the folder has no solver named {@name}" }
}

pub fn Web.new(
  statement: Statement,
  attempts: Attempts,
  solvers: [SolverName] = [default_solver],
) -> Web {
  claim result.goals == [Goal { statement }] and result.routes.is_empty()
  claim result.usual_attempts == attempts
  claim result.allowances == solvers.map(solver => Allowance { solver, attempts })

  var ids = Map<Text, Size>()
  ids[statement] = theorem
  allowances = solvers.map(solver => Allowance { solver, attempts })
  Web { usual_attempts: attempts, allowances, goals: [Goal { statement }], ids }
}

pub fn Web.find(self, statement: Statement) -> Size {
  @ids.get(statement) else fail UnknownGoal { statement }
}

pub spec fn is_listed(allowances: [Allowance], solver: Str) -> Bool {
  any allowance in allowances { allowance.solver == solver }
}

fn Web.has_solver(self, name: Str) -> Bool {
  @allowances.any(allowance => allowance.solver == name)
}

pub fn Web.check_listed(self, name: SolverName) {
  claim succeeds == is_listed(@allowances, name)

  if not @has_solver(name) { fail UnknownSolver { name } }
}

pub fn Goal.failure_count(self, solver: Str) -> Size {
  @failures.count(failure => failure.solver == solver)
}

spec fn is_used_up(allowance: Allowance, goal: Goal) -> Bool {
  goal.failures.count(failure => failure.solver == allowance.solver) >= allowance.attempts
}

pub spec fn Web.is_out_of_attempts(self, goal: Size) -> Bool {
  goal < @goals.size and every allowance in @allowances { is_used_up(allowance, @goals[goal]) }
}

// The solver has attempts left on the goal, and none that's listed before it has.
pub spec fn Web.is_turn_of(self, solver: Str, goal: Size) -> Bool {
  goal < @goals.size and any place, allowance in @allowances {
    allowance.solver == solver
      and not is_used_up(allowance, @goals[goal])
      and every earlier in 0..place { is_used_up(@allowances[earlier], @goals[goal]) }
  }
}

// Returns the solver whose turn it is, or none if the goal is out of attempts.
pub fn Web.turn(self, goal: Size) -> Str? {
  require goal < @goals.size
  claim (result is none) == @is_out_of_attempts(goal)
  claim if result is some(solver) { @is_turn_of(solver, goal) }

  for allowance in @allowances {
    if @goals[goal].failure_count(allowance.solver) < allowance.attempts { return allowance.solver }
  }

  none
}

pub fn Web.has_attempts_left(self, goal: Size) -> Bool { @turn(goal) is not none }

// A point in a web's history, from which to ask what has been withdrawn since.
pub type Mark { withdrawal_count: Size }

pub fn Web.mark(self) -> Mark { Mark { withdrawal_count: @withdrawals.size } }

// Whether a route that has this step has been withdrawn since the mark was made.
pub fn Web.has_withdrawal_with_step(self, step: Size, since: Mark) -> Bool {
  @withdrawals[since.withdrawal_count..].any(id => @routes[id].steps.has(step))
}

// A route that assumes its own goal can never be of use, whatever else is proved.
pub fn Proposal.assumes(self, statement: Str) -> Bool { @steps.any(step => step == statement) }

// The route stands, and has these steps and no others. One that lost a step would prove too much,
// and one that gained a step too little.
spec fn is_route_of(goals: [Goal], route: Route, goal: Str, steps: [Statement]) -> Bool {
  not route.is_withdrawn
    and route.goal < goals.size
    and goals[route.goal].statement == goal
    and every step in route.steps { step < goals.size and steps.has(goals[step].statement) }
    and every statement in steps {
      any step in route.steps { step < goals.size and goals[step].statement == statement }
    }
}

// The route that was named is withdrawn, and every other is just as it was.
spec fn only_withdraws(goals: [Goal], before: [Route], after: [Route], named: Withdrawn) -> Bool {
  after.size == before.size and every id, route in before {
    after[id] == Route {
      ..route,
      is_withdrawn: route.is_withdrawn or is_route_of(goals, route, named.goal, named.steps),
    }
  }
}

// The goals that there were keep their statements and their failures, and new ones have none.
spec fn only_adds_goals(before: [Goal], after: [Goal]) -> Bool {
  before.size <= after.size and every id, goal in after {
    if id < before.size {
      goal.statement == before[id].statement and goal.failures == before[id].failures
    } else {
      goal.failures.is_empty()
    }
  }
}

pub fn Web.apply(edit self, event: Event) {
  claim succeeds == match event {
    :proposed(proposed) => any goal in old @goals { goal.statement == proposed.goal }
    :failed(failed) => is_listed(old @allowances, failed.solver)
      and any goal in old @goals { goal.statement == failed.goal }
    :retried_solver(retried) => is_listed(old @allowances, retried.solver)
    :retried | :enlisted(_) => true
    :withdrawn(named) => any route in old @routes {
      is_route_of(old @goals, route, named.goal, named.steps)
    }
  }

  claim if fails { identical(self, old self) }
  claim @usual_attempts == old @usual_attempts
  claim if event is :withdrawn(named) {
    only_withdraws(old @goals, old @routes, @routes, named)
  } else {
    (old @routes).is_prefix_of(@routes)
  }

  // A new solver goes at the end. One that's listed keeps its place, and the others are left alone.
  claim @allowances == match event {
    :enlisted(given) if is_listed(old @allowances, given.solver) =>
      (old @allowances).map(listed => if listed.solver == given.solver { given } else { listed })
    :enlisted(given) => old @allowances + [given]
    else => old @allowances
  }

  // Each route that's added was proposed, and each that was proposed is there.
  claim every id in (old @routes).size..@routes.size {
    event is :proposed(proposed) and any proposal in proposed.routes {
      is_route_of(@goals, @routes[id], proposed.goal, proposal.steps)
    }
  }

  claim if succeeds and event is :proposed(proposed) {
    every proposal in proposed.routes {
      proposal.steps.has(proposed.goal)
        or any route in @routes { is_route_of(@goals, route, proposed.goal, proposal.steps) }
    }
  }

  // A route stays with whoever gave it first.
  claim every id in (old @routes).size..@routes.size {
    event is :proposed(proposed) and @routes[id].solver == proposed.solver
  }

  // A failure counts once, against its own goal and solver alone, until a retry of that solver or
  // of all.
  claim if event is :proposed(_) {
    only_adds_goals(old @goals, @goals)
  } else {
    @goals.size == (old @goals).size and every id, before in old @goals {
      @goals[id].statement == before.statement
        and @goals[id].failures == match event {
          :failed(failed) if succeeds and failed.goal == before.statement =>
            before.failures + [Failure { solver: failed.solver, reason: failed.reason }]
          :retried => []
          :retried_solver(retried) if succeeds =>
            before.failures.filter(failure => failure.solver != retried.solver)
          else => before.failures
        }
    }
  }

  match event {
    :proposed(proposed) => {
      goal = @find(proposed.goal)
      for at, proposal in proposed.routes {
        invariant only_adds_goals(old @goals, @goals) and (old @routes).is_prefix_of(@routes)
        invariant every id in (old @routes).size..@routes.size {
          any done in proposed.routes {
            is_route_of(@goals, @routes[id], proposed.goal, done.steps)
          }
        }

        invariant every done in proposed.routes[..at] {
          done.steps.has(proposed.goal)
            or any route in @routes { is_route_of(@goals, route, proposed.goal, done.steps) }
        }

        if not proposal.assumes(proposed.goal) { @add_route(goal, proposal, proposed.solver) }
      }
    }
    :failed(failed) => {
      goal = @find(failed.goal)
      @check_listed(failed.solver)
      @goals[goal].failures.push(Failure { solver: failed.solver, reason: failed.reason })
    }
    :retried => for edit goal in @goals { goal.failures.clear() }
    :retried_solver(retried) => {
      @check_listed(retried.solver)
      for edit goal in @goals {
        goal.failures.retain(failure => failure.solver != retried.solver)
      }
    }
    :enlisted(given) => @enlist(given)
    :withdrawn(named) => @withdraw(named)
  }
}

fn Web.withdraw(edit self, named: Withdrawn) {
  claim succeeds
    == any route in old @routes { is_route_of(old @goals, route, named.goal, named.steps) }
  claim if fails { identical(self, old self) }
  claim only_withdraws(old @goals, old @routes, @routes, named)
  claim @goals.size == (old @goals).size and only_adds_goals(old @goals, @goals)

  goal = @find(named.goal)
  unknown = UnknownRoute { statement: named.goal, is_direct: named.steps.is_empty() }
  steps = named.steps.map(statement => @ids.get(statement) else fail unknown)
  key = route_key(goal, steps)
  prove every route in @routes {
    is_route_of(@goals, route, named.goal, named.steps)
      == (not route.is_withdrawn and is_key_of(key, route))
  }

  prove every other, id in @route_ids { is_key_of(key, @routes[id]) == (other == key) } by {
    route_has_one_key(@routes[id], key, other)
  }

  prove every id, route in @routes {
    is_route_of(@goals, route, named.goal, named.steps) == (@route_ids.get(key) == id)
  }

  id = @route_ids.swap_remove(key) else fail unknown
  @routes[id].is_withdrawn = true
  @withdrawals.push(id)
  @goals[goal].routes.retain(other => other != id)
}

fn Web.enlist(edit self, given: Allowance) {
  if not @has_solver(given.solver) { return @allowances.push(given) }
  for edit listed in @allowances {
    if listed.solver == given.solver { listed.attempts = given.attempts }
  }
}

// Does nothing if the goal already has a route with the same steps, in any order.
fn Web.add_route(edit self, goal: Size, proposal: Proposal, solver: SolverName?) {
  require goal < @goals.size
  claim (old @routes).is_prefix_of(@routes) and only_adds_goals(old @goals, @goals)
  claim every id in (old @routes).size..@routes.size {
    is_route_of(@goals, @routes[id], @goals[goal].statement, proposal.steps)
      and @routes[id].solver == solver
  }

  claim any route in @routes {
    is_route_of(@goals, route, @goals[goal].statement, proposal.steps)
  }

  var steps = Set<Size>()
  for at, statement in proposal.steps {
    invariant every done in proposal.steps[..at] {
      @ids.get(done) is some(step) and steps.has(step)
    }

    invariant every step in steps {
      step < @goals.size and proposal.steps.has(@goals[step].statement)
    }

    steps.add(@find_or_add(statement))
  }

  route = Route { goal, steps: steps.keys(), note: proposal.note, solver }
  key = route_key(goal, route.steps)
  prove has_same_steps(route.steps, key.1)
  prove is_route_of(@goals, route, @goals[goal].statement, proposal.steps)
  prove every known in @routes {
    if not known.is_withdrawn and known.goal == goal and has_same_steps(known.steps, key.1) {
      is_route_of(@goals, known, @goals[goal].statement, proposal.steps)
    }
  }

  if @route_ids.has(key) { return }

  @route_ids[key] = @routes.size
  @goals[goal].routes.push(@routes.size)
  @routes.push(route)
  prove is_route_of(@goals, @routes[@routes.size - 1], @goals[goal].statement, proposal.steps)
}

fn Web.find_or_add(edit self, statement: Statement) -> Size {
  if @ids.get(statement) is some(known) { return known }
  goal = @goals.size
  @goals.push(Goal { statement })
  @ids[statement] = goal
  goal
}
