// Finds circular routes. If every way from the theorem to a goal passes through another goal, its
// *dominator*, then a proof of it that relies on that dominator is as useless as one that relies
// on itself.
part proofs/circles

import graph { Components, Graph }
import ./derivation { Basis, has_plan, has_proof, is_plan, is_way_down, route_could_help }
import ./dominance { Dominance, Edge }
import ./layers { Layers }
import ./proof_web { Route, Web, theorem }

// Returns which routes are circular, of those that aren't dead. It only looks at the goals that the
// other routes lead to from the theorem, since no others are needed.
pub fn find(web: Web, proofs: [Basis?], is_given: [Bool], is_dead: [Bool]) -> List<Bool> {
  proved require derivation.is_exact(web, proofs), are_fair(web, is_given, is_dead)
  claim result.size == web.routes.size
  claim every id, is_circular in result { not is_circular or not route_could_help(web, id) }

  circles = Circles.of(web, proofs, is_given, is_dead)
  var found = List.filled(web.routes.size, false)
  var is_visited = List.filled(web.goals.size, false), pending: List<Size> = [theorem]
  while pending.pop() is some(goal) {
    if is_visited[goal] or proofs[goal] is not none { continue }
    is_visited[goal] = true
    for id in web.goals[goal].routes {
      if is_dead[id] { continue }
      if circles.has(web, id) { found[id] = true } else { pending.extend(web.routes[id].steps) }
    }
  }

  found
}

// Each goal that may be tried is given, and each dead route is withdrawn or has an impossible step.
pub spec fn are_fair(web: Web, is_given: [Bool], is_dead: [Bool]) -> Bool {
  is_given.size == web.goals.size
    and is_dead.size == web.routes.size
    and (every goal, given in is_given { given or web.is_out_of_attempts(goal) })
    and every id, dead in is_dead {
      not dead
        or web.routes[id].is_withdrawn
        or any step in web.routes[id].steps { not has_plan(web, step) }
    }
}

type Circles {
  dominators: Dominance,
  components: Components,
  layers: Layers,
  is_given: [Bool],
  is_dead: [Bool],
}

fn Circles.of(web: Web, proofs: [Basis?], is_given: [Bool], is_dead: [Bool]) -> Circles {
  proved require derivation.is_exact(web, proofs), are_fair(web, is_given, is_dead)
  claim result.fits(web)

  edges = live_edges(web, proofs, is_dead)
  links = Graph.from_edges(web.goals.size, edges) else panic("the web has over 2^30 steps")
  components = links.strongly_connected_components()
  dominators = Dominance.of(links, edges, theorem)
  has_loops = components.count < web.goals.size
  layers = if has_loops { Layers.of(web, is_given, dominators) } else { Layers.empty() }
  Circles { dominators, components, layers, is_given, is_dead }
}

// Returns an edge from each unproved goal to each unproved step of its routes that aren't dead.
fn live_edges(web: Web, proofs: [Basis?], is_dead: [Bool]) -> List<Edge> {
  proved require proofs.size == web.goals.size, is_dead.size == web.routes.size
  claim has_live_edges(web, proofs, is_dead, web.routes.size, result)

  var edges = List<Edge>()
  for id, route in web.routes {
    if is_dead[id] or proofs[route.goal] is not none { continue }
    for at, step in route.steps {
      invariant every done in route.steps[..at] {
        proofs[done] is not none or has_edge(edges, route.goal, done)
      }

      if proofs[step] is none { edges.push((route.goal, step)) }
    }
  }

  edges
}

// Whether a route that isn't dead is circular.
fn Circles.has(self, web: Web, id: Size) -> Bool {
  proved require @fits(web), id < web.routes.size
  claim not result or not route_could_help(web, id)

  route = web.routes[id]
  if not @dominators.dominates(theorem, route.goal) { return false }
  if route.steps.all(step => @is_clear(step, route.goal)) { return false }

  // A way round is usually near, so the search only widens while none has been found.
  var limit = 2 * route.steps.size
  loop {
    limit *= 4
    reached = @search(web, route, limit)
    usable = reached.keys().filter(goal => not @dominators.dominates(goal, route.goal))
    cleared = @cleared_among(web, usable, route.goal)
    if route.steps.all(step => cleared.has(step)) { return false }
    if reached.size >= limit { continue }

    prove every goal in reached { @dominators.dominates(goal, route.goal) or usable.has(goal) }
    prove @is_trap(web, route.goal, reached, cleared)
    prove not route_could_help(web, id) by {
      trapped_route_is_useless(self, web, id, reached, cleared)
    }

    return true
  }
}

// Returns what the route's steps lead to, nearest first, or the first `limit` of that. Only the
// goals in doubt are searched.
fn Circles.search(self, web: Web, route: Route, limit: Int) -> Set<Size> {
  proved require @is_dead.size == web.routes.size
  proved require every step in route.steps { step < web.goals.size }
  claim if result.size < limit {
    (every step in route.steps { result.has(step) })
      and every goal in result { @is_searched(web, route.goal, goal, result.keys()) }
  }

  var reached = Set<Size>(), queue = copy route.steps, at: Size = 0
  while reached.size < limit and queue.get(at) is some(goal) {
    invariant every next in queue { next < web.goals.size }
    invariant every done in queue[..at] { reached.has(done) }
    invariant every done in reached { @is_searched(web, route.goal, done, queue) }

    at += 1
    if not reached.add(goal) { continue }
    if @is_clear(goal, route.goal) or @dominators.dominates(goal, route.goal) { continue }
    queue.extend(@live_steps(web, goal))
  }

  reached
}

fn Circles.live_steps(self, web: Web, goal: Size) -> List<Size> {
  claim every step in result { step < web.goals.size }
  claim every id in web.goals[goal].routes {
    @is_dead.get(id) == true or every step in web.routes[id].steps { result.has(step) }
  }

  @live_routes(web, goal).flat_map(id => web.routes[id].steps)
}

// Returns those of the usable goals that are clear, or follow from those that are.
fn Circles.cleared_among(self, web: Web, usable: [Size], goal: Size) -> Set<Size> {
  proved require @is_dead.size == web.routes.size
  claim every step in usable {
    result.has(step) or (not @is_clear_of(step, goal) and @is_held_up(web, step, result))
  }

  var cleared = Set.of(usable.filter(step => @is_clear(step, goal)))
  loop {
    invariant every step in usable { cleared.has(step) or not @is_clear_of(step, goal) }

    var has_grown = false
    for at, step in reverse usable {
      invariant has_grown
        or every done in usable[at..] { cleared.has(done) or @is_held_up(web, done, cleared) }

      if cleared.has(step) { continue }
      if @live_routes(web, step).any(id => web.routes[id].steps.all(next => cleared.has(next))) {
        cleared.add(step)
        has_grown = true
      }
    }

    if not has_grown { return cleared }
  }
}

// Whether it takes no search to see that a possible step doesn't have to rely on the goal or its
// dominators: it can't lead back to them, or was derived before them, or can be tried by itself.
fn Circles.is_clear(self, step: Size, goal: Size) -> Bool {
  claim result == @is_clear_of(step, goal)

  if @components.labels[step] != @components.labels[goal] { return true }
  if @layers.can_do_without(step, goal) { return true }
  @is_given[step] and not @dominators.dominates(step, goal)
}

fn Circles.live_routes(self, web: Web, goal: Size) -> List<Size> {
  web.goals[goal].routes.filter(id => not @is_dead[id])
}
