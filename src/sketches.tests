// Short ways for tests to make a web.
import random
import ./proof_web {
  Allowance, AttemptsOrZero, Event, Failed, Proposal, Proposed, RetriedSolver, SolverName,
  Statement, Web, Withdrawn, default_solver,
}

pub fn route(goal: Str, steps: [Str], solver: Str? = none) -> Event {
  proposal = Proposal { steps: steps.map(step => statement(step)) }
  :proposed(Proposed {
    goal: statement(goal),
    routes: [proposal],
    solver: solver.map(name => solver_name(name)),
  })
}

pub fn failure(goal: Str, solver: Str = default_solver) -> Event {
  :failed(Failed { goal: statement(goal), reason: "it gave up", solver: solver_name(solver) })
}

pub fn withdrawal(goal: Str, steps: [Str]) -> Event {
  :withdrawn(Withdrawn { goal: statement(goal), steps: steps.map(step => statement(step)) })
}

pub fn enlistment(solver: Str, attempts: AttemptsOrZero) -> Event {
  :enlisted(Allowance { solver: solver_name(solver), attempts })
}

pub fn statement(text: Str) -> Statement { Statement.of(text) else panic("not a statement") }
pub fn solver_name(text: Str) -> SolverName { SolverName.of(text) else panic("not a name") }

// Makes a web for the theorem T, in which each solver gets two attempts at a goal. Between the
// commas, "A < B C" is a route to A, "A!" proves it, "A?" is one failed attempt at it and "A??" is
// two. Any of those may end in the name of its solver, as "A? by fast" does. "-A < B C" and "-A!"
// take that route and that proof back.
pub fn sketch(text: Str, solvers: [SolverName] = [default_solver]) -> Web {
  var web = Web.new("T", 2, solvers)
  for entry in text.split(',') {
    (item, solver) = entry.cut_text(" by ")
    (goal, steps) = item.trim().cut_text(" < ")
    if goal.strip_prefix("-") is some(name) {
      web.apply(withdrawal(name.trim_suffix("!"), (steps else "").words().list()))
    } else if steps is some(names) {
      web.apply(route(goal, names.words().list(), solver))
    } else if goal.strip_suffix("!") is some(name) {
      web.apply(route(name, [], solver))
    } else {
      for _ in 0..goal.count("?") {
        web.apply(failure(goal.trim_chars("?"), solver else default_solver))
      }
    }
  }

  web
}

// Returns the statements of these goals, with spaces between them.
pub fn names(web: Web, goals: [Size]) -> Text {
  goals.map(goal => web.goals[goal].statement).join(" ")
}

// With so few goals, generated routes often share steps and run in circles.
pub type Name = t | a | b | c | d | e

pub type Stroke =
  | one(Name, Name)
  | two(Name, Name, Name)
  | proof(Name)
  | fail_once(Name)
  | use_up(Name)
  | withdraw(place: u8)

// Makes a web from generated strokes. Each is about a goal that the web has by then.
pub fn drawn(strokes: [Stroke]) -> Web {
  var web = Web.new("t", 2)
  for stroke in strokes {
    match stroke {
      :one(goal, step) => web.apply(route(known(web, goal), [step.name]))
      :two(goal, first, second) => web.apply(route(known(web, goal), [first.name, second.name]))
      :proof(goal) => web.apply(route(known(web, goal), []))
      :fail_once(goal) => web.apply(failure(known(web, goal)))
      :use_up(goal) => for _ in 0..2 { web.apply(failure(known(web, goal))) }
      :withdraw(place) => {
        routes = standing_routes(web)
        if not routes.is_empty() {
          web.apply(withdrawal_of(web, routes[Int(place) % routes.size]))
        }
      }
    }
  }

  web
}

pub fn standing_routes(web: Web) -> List<proof_web.Route> {
  web.routes.filter(each => not each.is_withdrawn)
}

pub fn withdrawal_of(web: Web, taken: proof_web.Route) -> Event {
  steps = taken.steps.map(step => web.goals[step].statement)
  :withdrawn(Withdrawn { goal: web.goals[taken.goal].statement, steps })
}

fn known(web: Web, name: Name) -> Text { web.goals[Int(name) % web.goals.size].statement }

// Makes a web of up to `max_goals` goals, with up to five steps to a route. Each seed has its own
// mix of depth, loops and failures, and the theorem is seldom settled.
pub fn grown(seed: Int, max_goals: Size = 40, solvers: [SolverName] = [default_solver]) -> Web {
  var rng = random.new(seed), web = Web.new("0", 2, solvers)
  (max_steps, spread) = (1 + rng.below(5), 2 + rng.below(max_goals))
  for _ in 0..max_goals / 2 + rng.below(2 * max_goals) {
    count = web.goals.size
    goal = count - 1 - rng.below(min(count, spread))
    steps = List<Text>.filled_by(1 + rng.below(max_steps), at => {
      is_new = count + at < max_goals and rng.below(2) == 0
      step = if is_new { count + at } else { count - 1 - rng.below(min(count, 2 * spread)) }
      if is_new { "{step}" } else { web.goals[step].statement }
    })

    web.apply(route(web.goals[goal].statement, steps.map(step => step[..])))
  }

  (failing, proving) = (rng.below(90), rng.below(10))
  for goal in copy web.goals {
    for solver in solvers {
      for _ in 0..2 {
        if rng.below(100) < failing { web.apply(failure(goal.statement, solver)) }
      }
    }

    if rng.below(100) < proving { web.apply(route(goal.statement, [])) }
  }

  web
}

// Makes a web with several solvers, some of which came late, were set aside or were retried.
pub fn contested(seed: Int, max_goals: Size) -> Web {
  var rng = random.new(~seed), web = grown(seed, max_goals, ["fast", "slow"])
  for _ in 0..rng.below(4) {
    solver = solver_name(["fast", "slow", "best"][rng.below(3)])
    web.apply(enlistment(solver, rng.below(4)))
    if rng.below(4) == 0 { web.apply(:retried_solver(RetriedSolver { solver })) }
    for goal in copy web.goals {
      for _ in 0..rng.below(4) { web.apply(failure(goal.statement, solver)) }
    }
  }

  web
}

// Makes a grown web from which some proofs and routes have been withdrawn.
pub fn pruned(seed: Int, max_goals: Size) -> Web {
  var rng = random.new(~seed), web = grown(seed, max_goals)
  for each in copy web.routes {
    if rng.below(5) == 0 { web.apply(withdrawal_of(web, each)) }
  }

  web
}

// Returns the goals that follow from the assumed ones without any of the banned ones. Unlike
// `follows`, this is quick enough for a grown web.
pub fn consequences(web: Web, assumed: [Size], banned: [Size] = []) -> Set<Size> {
  var found = Set.of(assumed.filter(goal => not banned.has(goal)))
  loop {
    count = found.size
    for each in web.routes {
      if each.is_withdrawn { continue }
      if not banned.has(each.goal) and each.steps.all(step => found.has(step)) {
        found.add(each.goal)
      }
    }

    if found.size == count { return found }
  }
}

// The spec's rule, word for word: a goal is proved when every step of one route is proved without
// relying on the goal itself. `above` are the goals that this one is wanted for.
pub fn follows(web: Web, goal: Size, assumed: [Size], above: [Size] = []) -> Bool {
  if above.has(goal) { return false }
  assumed.has(goal) or web.routes.any(each => {
    not each.is_withdrawn
      and each.goal == goal
      and each.steps.all(step => follows(web, step, assumed, above + [goal]))
  })
}

pub fn all_goals(web: Web) -> List<Size> { List<Size>.filled_by(web.goals.size, goal => goal) }

// The goals on which some solver has attempts left.
pub fn triable_goals(web: Web) -> List<Size> {
  all_goals(web).filter(goal => {
    failed_solvers = web.goals[goal].failures.map(each => each.solver)
    web.allowances.any(each => failed_solvers.count(name => name == each.solver) < each.attempts)
  })
}
