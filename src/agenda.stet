// Chooses which goals to give to solvers, and in what order.
import graph { Network }
import ./needs { Needs, unproved_steps }
import ./proof_web { SolverName, Web, theorem }

// An estimate of the work that's left: one for each unproved goal, and one for each of its failed
// attempts. A shared step counts each time that it's used, so this can double at every level. It
// saturates, which only makes such huge routes tie.
type Effort = u32

// Returns the goals that are ready for a solver. First come those in the argument for the theorem
// that has the least work left, then those that more open routes share, and then the oldest.
pub fn ready_goals(web: Web, needs: Needs) -> List<Size> {
  survey = Survey.of(web, needs)
  detours = survey.detours(web, needs)
  survey.ready.sorted_by(goal => {
    detour = detours.cost(goal) else panic("open routes lead to every goal that's needed")
    (detour, -survey.users[goal].size, goal)
  })
}

// Whose the ready goals are, as one solver sees it.
pub data Turns {
  // The goals that are its own, in their order.
  own: List<Size>,
  // If it has none, the solvers that do, in the list's order.
  awaited: List<SolverName> = [],
}

pub fn Turns.of(web: Web, ready: [Size], solver: Str) -> Turns {
  claim every goal in result.own { ready.has(goal) and web.is_turn_of(solver, goal) }
  claim every goal in ready { result.own.has(goal) or not web.is_turn_of(solver, goal) }

  own = ready.filter(goal => web.turn(goal) == solver)
  if not own.is_empty() { return Turns { own } }

  owners = Set.of(ready.filter_map(goal => web.turn(goal).map(name => Text(name))))
  awaited = web.allowances.map(allowance => allowance.solver).filter(name => owners.has(name))
  Turns { own, awaited }
}

// Efforts are worked out from the bottom up, and the smallest first, as in Dijkstra's algorithm.
type Survey {
  ready: List<Size> = [],
  // The open routes that have each goal as a step.
  users: List<List<Size>>,
  is_settled: List<Bool>,
  unsettled_steps: List<Size>,
  route_efforts: List<Effort>,
  offers: Heap<(Effort, Size)> = Heap(),
}

// Returns a survey in which no goal is ready yet.
fn Survey.new(web: Web, needs: Needs) -> Survey {
  var survey = Survey {
    users: List.filled(web.goals.size, List<Size>()),
    is_settled: List.filled(web.goals.size, false),
    unsettled_steps: List<Size>.filled(web.routes.size, 0),
    route_efforts: List<Effort>.filled(web.routes.size, 0),
  }

  for id, route in web.routes {
    if not needs.is_open(web, id) { continue }
    for step in route.steps {
      if needs.is_proved(step) { continue }
      survey.users[step].push(id)
      survey.unsettled_steps[id] += 1
    }
  }

  survey
}

fn Survey.of(web: Web, needs: Needs) -> Survey {
  var survey = Survey.new(web, needs)

  // A goal that has an open route waits for that route, and isn't given to a solver again.
  links = unproved_steps(web, needs.proofs, id => needs.is_open(web, id))

  // allow(slow-guard): it only loops over the one start.
  candidates = links.postorder([theorem])
    .map(goal => Size(goal))
    .filter(goal => needs.is_needed[goal] and web.has_attempts_left(goal))
  for goal in candidates {
    if links.successors(goal).is_empty() { survey.make_ready(web, goal) }
  }

  survey.settle(web)

  // But goals in a loop would wait for each other forever, so the deepest one goes first.
  leaf_count = survey.ready.size
  for goal in candidates {
    if survey.is_settled[goal] { continue }
    survey.make_ready(web, goal)
    survey.settle(web)
  }

  if survey.ready.size == leaf_count { return survey }

  // A goal that was settled before a loop was broken may take less work by way of that loop.
  var revised = Survey.new(web, needs)
  for goal in survey.ready { revised.make_ready(web, goal) }
  revised.settle(web)
  revised
}

fn Survey.make_ready(edit self, web: Web, goal: Size) {
  @ready.push(goal)
  @offer(web, goal, 0)
}

fn Survey.offer(edit self, web: Web, goal: Size, route_effort: Effort) {
  effort = route_effort.saturating_add(Effort(1 + web.goals[goal].failures.size))
  @offers.push((effort, goal), (a, b) => a < b)
}

fn Survey.settle(edit self, web: Web) {
  while @offers.pop((a, b) => a < b) is some((effort, goal)) {
    if @is_settled[goal] { continue }
    @is_settled[goal] = true
    for id in copy @users[goal] {
      @route_efforts[id] = @route_efforts[id].saturating_add(effort)
      @unsettled_steps[id] -= 1
      if @unsettled_steps[id] == 0 { @offer(web, web.routes[id].goal, @route_efforts[id]) }
    }
  }
}

// Finds how much more work than the best argument for the theorem it takes to go by way of each
// goal.
fn Survey.detours(self, web: Web, needs: Needs) -> graph.ShortestPaths {
  var least = List.filled(web.goals.size, Effort.max_value())
  for id, route in web.routes {
    if needs.is_open(web, id) {
      least[route.goal] = min(least[route.goal], @route_efforts[id])
    }
  }

  // A goal that's ready takes the least work if none of its routes is used.
  for goal in @ready { least[goal] = 0 }

  var edges = List<(Int, Int)>(), extra_efforts = List<Effort>()
  for step, users in @users {
    for id in users {
      goal = web.routes[id].goal
      edges.push((goal, step))
      extra_efforts.push(@route_efforts[id] - least[goal])
    }
  }

  network = Network.from_edges(web.goals.size, edges) else panic("the web has over 2^30 steps")

  // allow(slow-guard): it only loops over the one start.
  network.shortest_paths([theorem], extra_efforts)
}
