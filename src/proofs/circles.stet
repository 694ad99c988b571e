// Why no argument for the theorem has a circular route. In a plan, a goal's rank is at most those
// of its dominators, and above those of its steps. But a circular route has a step whose rank can't
// be below all of those dominators.
part of circles

spec fn has_edge(edges: [Edge], goal: Int, step: Int) -> Bool {
  any edge in edges { edge.0 == goal and edge.1 == step }
}

spec fn has_live_edges(
  web: Web,
  proofs: [Basis?],
  is_dead: [Bool],
  route_count: Int,
  edges: [Edge],
) -> Bool {
  proofs.size == web.goals.size
    and is_dead.size == web.routes.size
    and every id, route in web.routes {
      if id < route_count and not is_dead[id] and proofs[route.goal] is none {
        every step in route.steps {
          proofs[step] is not none or has_edge(edges, route.goal, step)
        }
      }
    }
}

// No route that isn't dead leads around a dominator.
spec fn Circles.fits(self, web: Web) -> Bool {
  are_fair(web, @is_given, @is_dead)
    and @dominators.dominates(theorem, theorem)
    and (every above: Int {
      not @dominators.dominates(above, theorem) or above == theorem
    })
    and every id, route in web.routes {
      if not @is_dead[id] and not has_proof(web, route.goal) {
        every step in route.steps {
          has_proof(web, step) or @dominators.holds_along(route.goal, step)
        }
      }
    }
}

// Each of the goal's routes is dead, or has a step that isn't cleared.
spec fn Circles.is_held_up(self, web: Web, goal: Size, cleared: Set<Size>) -> Bool {
  goal < web.goals.size and every id in web.goals[goal].routes {
    @is_dead.get(id) == true or any step in web.routes[id].steps { not cleared.has(step) }
  }
}

spec fn Circles.is_searched(self, web: Web, goal: Size, step: Size, found: [Size]) -> Bool {
  step < web.goals.size
    and (@is_clear_of(step, goal)
      or @dominators.dominates(step, goal)
      or every id in web.goals[step].routes {
        @is_dead.get(id) == true or every next in web.routes[id].steps { found.has(next) }
      })
}

spec fn Circles.is_clear_of(self, step: Size, goal: Size) -> Bool {
  @components.labels.get(step) != @components.labels.get(goal)
    or @layers.can_do_without(step, goal)
    or (@is_given.get(step) == true and not @dominators.dominates(step, goal))
}

// Each goal that's reached but not cleared dominates `goal`, or can only be proved from another.
spec fn Circles.is_trap(
  self,
  web: Web,
  goal: Size,
  reached: Set<Size>,
  cleared: Set<Size>,
) -> Bool {
  every caught in reached {
    cleared.has(caught)
      or @dominators.dominates(caught, goal)
      or (@is_given.get(caught) == false
        and @is_held_up(web, caught, cleared)
        and every id in web.goals[caught].routes {
          @is_dead.get(id) == true or every step in web.routes[id].steps { reached.has(step) }
        })
  }
}

spec fn rank(plan: [Basis?], goal: Int) -> Int {
  if plan.get(goal) is some(some(basis)) { basis.rank } else { -1 }
}

spec fn Circles.is_below_dominators(self, plan: [Basis?], goal: Size) -> Bool {
  every above: Int {
    not @dominators.dominates(above, goal) or rank(plan, goal) <= rank(plan, above)
  }
}

proof fn way_is_below_dominators(
  circles: Circles,
  web: Web,
  plan: List<Basis?>,
  way: [Size],
  at: Size,
) {
  require circles.fits(web), is_way_down(web, plan, way), at < way.size
  claim circles.dominators.dominates(way[at], way[at])
    and circles.is_below_dominators(plan, way[at])
  decreases at

  if at > 0 and plan[way[at - 1]]?.route is some(id) {
    way_is_below_dominators(circles, web, plan, way, at - 1)
    prove circles.dominators.holds_along(way[at - 1], way[at])
  }
}

proof fn trap_is_not_below(
  circles: Circles,
  web: Web,
  plan: List<Basis?>,
  goal: Size,
  reached: Set<Size>,
  cleared: Set<Size>,
  caught: Size,
) {
  require are_fair(web, circles.is_given, circles.is_dead), is_plan(web, plan)
  require circles.is_trap(web, goal, reached, cleared), circles.is_below_dominators(plan, goal)
  require reached.has(caught), not cleared.has(caught), caught < plan.size, plan[caught] is not none
  claim rank(plan, goal) <= rank(plan, caught)
  decreases rank(plan, caught)

  if not circles.dominators.dominates(caught, goal) and plan[caught]?.route is some(id) {
    prove every step in web.routes[id].steps {
      if not cleared.has(step) { rank(plan, goal) <= rank(plan, step) }
    } by {
      trap_is_not_below(circles, web, plan, goal, reached, cleared, step)
    }
  }
}

proof fn trapped_route_is_useless(
  circles: Circles,
  web: Web,
  id: Size,
  reached: Set<Size>,
  cleared: Set<Size>,
) {
  require circles.fits(web), id < web.routes.size
  require circles.is_trap(web, web.routes[id].goal, reached, cleared)
  require any step in web.routes[id].steps { reached.has(step) and not cleared.has(step) }
  claim not route_could_help(web, id)

  prove every plan: List<Basis?> {
    every way: List<Size> {
      if is_way_down(web, plan, way) {
        every at in 0..way.size { plan[way[at]]?.route != id }
      }
    }
  } by {
    prove every at in 0..way.size { plan[way[at]]?.route != id } by {
      way_is_below_dominators(circles, web, plan, way, at)
      if plan[way[at]]?.route == id {
        prove every step in web.routes[id].steps {
          if reached.has(step) and not cleared.has(step) { rank(plan, way[at]) <= rank(plan, step) }
        } by {
          trap_is_not_below(circles, web, plan, way[at], reached, cleared, step)
        }
      }
    }
  }
}
