import ./sketches { Stroke, drawn, grown, names, route, sketch }

fn order_in(text: Str) -> Text {
  web = sketch(text)
  names(web, ready_goals(web, Needs.of(web)))
}

test "the route with the least work left comes first" {
  expect order_in("T < A B C, T < D E") == "D E A B C"
  expect order_in("T < D E, T < A B C, A!, B!") == "C D E"
  expect order_in("T < A, T < B, A?") == "B A"
}

test "every solver's failures count as work, no matter whose turn it is" {
  web = sketch("T < A, T < B, T < C, A?? by fast, A? by slow, B?? by fast", ["fast", "slow"])
  expect names(web, ready_goals(web, Needs.of(web))) == "C B A"
}

test "a short route to a step of a long route isn't promising" {
  expect order_in("T < A B C, T < D E, A < F") == "D E B C F"
}

test "between equal routes, a shared step comes first" {
  expect order_in("T < A S, T < B S") == "S A B"
}

test "a route that only ever gets longer doesn't starve the others" {
  expect order_in("T < A, T < X Y, A < B, B < C") == "X Y C"
}

test "a goal is tried again when its routes have ended, and the deepest goes first" {
  expect order_in("") == "T"
  expect order_in("T < A, A < B") == "B"
  expect order_in("T < A, A < B, B??") == "A"
  expect order_in("T < A, A < B, B??, A??") == "T"
  expect order_in("T < A, A < B, B??, A??, T??") == ""
}

test "goals in a loop don't wait for each other" {
  expect order_in("T < A, A < B, B < A") == "B"
  expect order_in("T < A B, A < B, B < A") == "B"
  expect order_in("T < A B, A < B, B < A, B??") == "A"
  expect order_in("T < A B, A < B, B < A, A < C") == "C"
}

test "a goal that's tried to break a loop comes before the steps of its longer route" {
  expect order_in("T < X Y Z W V, T < A B, A < B, B < A C D E") == "B X Y Z W V C D E"
}

test "a loop below a goal counts toward how promising that goal is" {
  expect order_in("T < M, T < P Q R S U V, M < A B, A < B, B < A, M < C D E F G H")
    == "B P Q R S U V C D E F G H"
}

test "efforts that double at every level don't overflow" {
  var web = sketch("T < a0 b0, T < easy")
  for level in 0..80 {
    for side in ["a", "b"] {
      web.apply(route("{side}{level}", ["a{level + 1}", "b{level + 1}"]))
    }
  }

  expect names(web, ready_goals(web, Needs.of(web))) == "easy a80 b80"
}

test "there's a goal to try for as long as the theorem is open" (strokes: List<Stroke>) {
  web = drawn(strokes)
  needs = Needs.of(web)
  ready = ready_goals(web, needs)
  expect ready.is_empty() == (needs.verdict() is not :open)
  expect ready.all(goal => needs.is_needed[goal] and sketches.triable_goals(web).has(goal))
  expect Set.of(ready).size == ready.size

  // Nothing is left waiting, since the ready goals are enough to prove all that's needed.
  for goal, is_needed in needs.is_needed {
    if is_needed { expect sketches.follows(web, goal, ready) }
  }
}

fn open_routes(web: Web, needs: Needs) -> List<proof_web.Route> {
  List<Size>
    .filled_by(web.routes.size, id => id)
    .filter(id => needs.is_open(web, id))
    .map(id => proof_web.Route {
      ..web.routes[id],
      steps: web.routes[id].steps.filter(step => not needs.is_proved(step)),
    })
}

const endless = 1 << 50

// Lowers each goal's work to what `work_of` gives for its best route, until nothing changes.
fn lowered(
  web: Web,
  routes: [proof_web.Route],
  take work: List<Int>,
  work_of: fn(proof_web.Route, [Int]) -> Int,
) -> List<Int> {
  loop {
    before = copy work
    for each in routes {
      own = 1 + web.goals[each.goal].failures.size
      work[each.goal] = min(work[each.goal], own + work_of(each, work))
    }

    if work == before { return work }
  }
}

// README.md's rule: by the least work in a whole argument that has the goal, where an argument ends
// in goals that are ready.
fn plain_order(web: Web, needs: Needs, ready: [Size]) -> List<Size> {
  routes = open_routes(web, needs)
  directly = sketches.all_goals(web).map(goal => {
    if ready.has(goal) { 1 + web.goals[goal].failures.size } else { endless }
  })

  least = lowered(web, routes, directly, (each, work) => each.steps.sum(step => work[step]))
  ready.sorted_by(goal => {
    only_it =
      sketches.all_goals(web).map(other => if other == goal { least[goal] } else { endless })
    with_it = lowered(web, routes, only_it, (each, work) => {
      each.steps.sum(step => least[step])
        + (each.steps.map(step => work[step] - least[step]).min() else endless)
    })

    (with_it[theorem], -routes.count(each => each.steps.has(goal)), goal)
  })
}

fn check_agenda(web: Web) {
  needs = Needs.of(web)
  ready = ready_goals(web, needs)
  expect ready == plain_order(web, needs, ready)

  routes = open_routes(web, needs)
  provable = sketches.consequences(web, ready)
  for goal in needs.needed_goals() {
    expect provable.has(goal)
    below = graph.reachable(
      routes.filter(each => each.goal == goal).flat_map(each => each.steps),
      step => {
        routes.filter(each => each.goal == step).flat_map(each => each.steps)
      },
    )

    // A goal waits for its open routes, unless they lead back to it.
    if below.is_empty() { expect ready.has(goal) }
    if ready.has(goal) { expect below.is_empty() or below.has(goal) }
  }
}

test "the agenda agrees with a plain model" (strokes: List<Stroke>) { check_agenda(drawn(strokes)) }

test "the agenda agrees with a plain model on larger webs" (seed: Int) {
  for size in [10, 20, 40] { check_agenda(grown(seed, size)) }
}

test "the agenda agrees with a plain model with several solvers" (seed: Int) {
  for size in [5, 10, 20] { check_agenda(sketches.contested(seed, size)) }
}

test "the agenda agrees with a plain model after withdrawals" (seed: Int) {
  for size in [5, 10, 20] { check_agenda(sketches.pruned(seed, size)) }
}

// A goal's turn belongs to the first listed solver that has attempts left on it.
fn plain_turn(web: Web, goal: Size) -> Text {
  with_attempts = web.allowances.filter(each => {
    web.goals[goal].failures.filter(failure => failure.solver == each.solver).size < each.attempts
  })

  with_attempts[0].solver
}

test "each ready goal is one solver's, and the others know whose" (seed: Int) {
  web = sketches.contested(seed, each(5, 20))
  ready = ready_goals(web, Needs.of(web))
  solvers = web.allowances.map(each => each.solver)
  owners = solvers.filter(solver => ready.any(goal => plain_turn(web, goal) == solver))
  for solver in solvers {
    turns = Turns.of(web, ready, solver)
    expect turns.own == ready.filter(goal => plain_turn(web, goal) == solver)
    expect turns.awaited == if owners.has(solver) { [] } else { owners }
  }
}
