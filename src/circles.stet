// Finds circular routes. If every way from the theorem to a goal passes through another goal, its
// *dominator*, then a proof of it that relies on that dominator is as useless as one that relies
// on itself.
import graph { Components, Graph }
import ./derivation { Basis }
import ./dominance { Dominance, Edge }
import ./proof_web { Route, Web, theorem }

pub type Circles {
  dominators: Dominance,
  components: Components,
  is_given: [Bool],
  is_dead: [Bool],
}

pub fn Circles.of(web: Web, proofs: [Basis?], is_given: [Bool], is_dead: [Bool]) -> Circles {
  edges = live_edges(web, proofs, is_dead)
  links = Graph.from_edges(web.goals.size, edges) else panic("the web has over 2^30 steps")
  components = links.strongly_connected_components()
  Circles { dominators: Dominance.of(links, edges, theorem), components, is_given, is_dead }
}

// Returns an edge from each unproved goal to each unproved step of its routes that aren't dead.
fn live_edges(web: Web, proofs: [Basis?], is_dead: [Bool]) -> List<Edge> {
  var edges = List<Edge>()
  for id, route in web.routes {
    if is_dead[id] or proofs[route.goal] is not none { continue }
    for step in route.steps {
      if proofs[step] is none { edges.push((route.goal, step)) }
    }
  }

  edges
}

// Whether a route that isn't dead is circular.
pub fn Circles.has(self, web: Web, route: Route) -> Bool {
  if not @dominators.dominates(theorem, route.goal) { return false }
  if route.steps.all(step => @is_clear(step, route.goal)) { return false }

  // Only the goals in doubt are searched. Deriving the whole web anew for each route would take a
  // minute on a large one with many loops.
  reached = graph.reachable(route.steps, goal => {
    if @is_clear(goal, route.goal) or @dominators.dominates(goal, route.goal) { return [] }
    @live_routes(web, goal).flat_map(id => web.routes[id].steps)
  })

  usable = reached.keys().filter(goal => not @dominators.dominates(goal, route.goal))
  var cleared = Set.of(usable.filter(goal => @is_clear(goal, route.goal)))
  loop {
    count = cleared.size
    for _, goal in reverse usable {
      if @live_routes(web, goal).any(id => web.routes[id].steps.all(step => cleared.has(step))) {
        cleared.add(goal)
      }
    }

    if cleared.size == count { return route.steps.any(step => not cleared.has(step)) }
  }
}

// Whether it takes no search to see that a possible step doesn't have to rely on the goal or its
// dominators. Either it can't lead back to them, or it can be tried by itself.
fn Circles.is_clear(self, step: Size, goal: Size) -> Bool {
  if @components.labels[step] != @components.labels[goal] { return true }
  @is_given[step] and not @dominators.dominates(step, goal)
}

fn Circles.live_routes(self, web: Web, goal: Size) -> List<Size> {
  web.goals[goal].routes.filter(id => not @is_dead[id])
}
