// Works out which routes are still open, and so which goals still matter.
import graph { Graph }
import ./circles
import ./derivation { Basis, goal_could_help, has_plan, has_proof, is_way_down, route_could_help }
import ./proof_web { Web, theorem }

pub type Outlook =
  | viable
  | dead      // It's withdrawn, or has a step that can't be proved by any attempts that are left.
  | circular  // It could only be finished by relying on its goal, or on one that its goal is for.

pub type Verdict = proved | open | blocked

pub type Needs {
  pub readonly proofs: List<Basis?>,
  // Which goals would be proved if every attempt that's left succeeded.
  pub readonly is_possible: List<Bool>,
  pub readonly outlooks: List<Outlook>,
  pub readonly is_needed: List<Bool>,
}

// A viable route to a needed goal has no step that's neither proved nor needed.
spec fn covers_open_routes(
  web: Web,
  proofs: [Basis?],
  outlooks: [Outlook],
  is_needed: [Bool],
) -> Bool {
  proofs.size == web.goals.size
    and is_needed.size == web.goals.size
    and outlooks.size == web.routes.size
    and every id, route in web.routes {
      if is_needed[route.goal] and outlooks[id] is :viable {
        every step in route.steps { is_needed[step] or proofs[step] is not none }
      }
    }
}

// The goal is the theorem, or a step of a viable route to a needed goal.
spec fn is_wanted(web: Web, outlooks: [Outlook], is_needed: [Bool], goal: Size) -> Bool {
  goal == theorem or any id, route in web.routes {
    is_needed.get(route.goal) == true
      and outlooks.get(id) is some(:viable)
      and route.steps.has(goal)
  }
}

spec fn are_all_wanted(web: Web, outlooks: [Outlook], is_needed: [Bool]) -> Bool {
  every goal, needed in is_needed { not needed or is_wanted(web, outlooks, is_needed, goal) }
}

pub spec fn is_verdict_on(web: Web, verdict: Verdict) -> Bool {
  match verdict {
    :proved => has_proof(web, theorem)
    :open => not has_proof(web, theorem) and has_plan(web, theorem)
    :blocked => not has_proof(web, theorem) and not has_plan(web, theorem)
  }
}

// The verdict is right, and no goal is dropped that could still be part of the theorem's proof.
pub spec fn Needs.are_right_for(self, web: Web) -> Bool {
  @proofs.size == web.goals.size
    and @is_needed.size == web.goals.size
    and is_verdict_on(web, @verdict())
    and every goal, needed in @is_needed { needed or not goal_could_help(web, goal) }
}

pub fn Needs.of(web: Web) -> Needs {
  claim result.are_right_for(web)
  claim every id, outlook in result.outlooks { outlook is :viable or not route_could_help(web, id) }

  // Nothing is needed but for the sake of an open route.
  claim are_all_wanted(web, result.outlooks, result.is_needed)
  claim derivation.is_sound(web, result.proofs) and derivation.assumes_nothing(result.proofs)
  claim derivation.is_complete(web, result.proofs)
  claim covers_open_routes(web, result.proofs, result.outlooks, result.is_needed)
  claim every goal, needed in result.is_needed { not needed or result.proofs[goal] is none }
  claim result.is_needed[theorem]
    == (result.is_possible[theorem] and result.proofs[theorem] is none)
  claim every id, route in web.routes {
    (result.outlooks[id] is :dead)
      == (route.is_withdrawn or any step in route.steps { not result.is_possible[step] })
  }

  // A goal is never written off while it has an attempt left, or a route that isn't dead.
  claim every goal, possible in result.is_possible {
    possible or (result.proofs[goal] is none and web.is_out_of_attempts(goal))
  }

  claim every id, route in web.routes {
    result.is_possible[route.goal] or result.outlooks[id] is :dead
  }

  proofs = derivation.proofs(web)
  is_given = List<Bool>.filled_by(web.goals.size, goal => {
    proofs[goal] is not none or web.has_attempts_left(goal)
  })

  is_possible = derivation.possible_goals(web)
  is_dead =
    web.routes.map(route => route.is_withdrawn or route.steps.any(step => not is_possible[step]))
  is_circular = circles.find(web, proofs, is_given, is_dead)
  outlooks = List<Outlook>.filled_by(web.routes.size, id => {
    if is_dead[id] { :dead } else if is_circular[id] { :circular } else { :viable }
  })

  is_needed = if is_possible[theorem] {
    mark_needed(web, proofs, outlooks)
  } else {
    List.filled(web.goals.size, false)
  }

  prove every plan: List<Basis?> {
    every way: List<Size> {
      if is_way_down(web, plan, way) {
        every at in 0..way.size { is_needed[way[at]] }
      }
    }
  } by {
    prove every at in 0..way.size { is_needed[way[at]] } by {
      way_is_needed(web, proofs, outlooks, is_needed, plan, way, at)
    }
  }

  Needs { proofs, is_possible, outlooks, is_needed }
}

proof fn way_is_needed(
  web: Web,
  proofs: [Basis?],
  outlooks: [Outlook],
  is_needed: [Bool],
  plan: List<Basis?>,
  way: List<Size>,
  at: Size,
) {
  require derivation.is_exact(web, proofs), covers_open_routes(web, proofs, outlooks, is_needed)
  require every id, outlook in outlooks { outlook is :viable or not route_could_help(web, id) }
  require is_way_down(web, plan, way), at < way.size, is_needed[theorem]
  claim is_needed[way[at]]
  decreases at

  if at > 0 and plan[way[at - 1]]?.route is some(id) {
    way_is_needed(web, proofs, outlooks, is_needed, plan, way, at - 1)

    // So the route is viable, and its goal is needed.
    prove route_could_help(web, id)
  }
}

pub fn Needs.is_proved(self, goal: Size) -> Bool { @proofs[goal] is not none }

pub fn Needs.needed_goals(self) -> List<Size> {
  List<Size>.filled_by(@is_needed.size, goal => goal).filter(goal => @is_needed[goal])
}

pub fn Needs.is_open(self, web: Web, route: Size) -> Bool {
  @is_needed[web.routes[route].goal] and @outlooks[route] is :viable
}

pub fn Needs.verdict(self) -> Verdict {
  if @is_proved(theorem) { :proved } else if @is_needed[theorem] { :open } else { :blocked }
}

// Marks the unproved goals that viable routes lead to from the theorem.
fn mark_needed(web: Web, proofs: [Basis?], outlooks: [Outlook]) -> List<Bool> {
  require proofs.size == web.goals.size, outlooks.size == web.routes.size
  proved require every id, route in web.routes { not route.is_withdrawn or outlooks[id] is :dead }
  claim covers_open_routes(web, proofs, outlooks, result)
  claim every goal, needed in result { not needed or proofs[goal] is none }
  claim result[theorem] or proofs[theorem] is not none
  claim are_all_wanted(web, outlooks, result)

  var is_needed = List.filled(web.goals.size, false), pending: List<Size> = [theorem]
  while pending.pop() is some(goal) {
    invariant is_needed[theorem] or proofs[theorem] is not none or pending.has(theorem)
    invariant are_all_wanted(web, outlooks, is_needed)
    invariant every step in pending { is_wanted(web, outlooks, is_needed, step) }
    invariant every id, route in web.routes {
      if is_needed[route.goal] and outlooks[id] is :viable {
        every step in route.steps {
          is_needed[step] or proofs[step] is not none or pending.has(step)
        }
      }
    }

    if is_needed[goal] or proofs[goal] is not none { continue }
    is_needed[goal] = true
    spec before = pending
    for at, id in web.goals[goal].routes {
      invariant every step in before { pending.has(step) }
      invariant every step in pending { is_wanted(web, outlooks, is_needed, step) }
      invariant every done in web.goals[goal].routes[..at] {
        done < outlooks.size
          and if outlooks[done] is :viable {
            every step in web.routes[done].steps { pending.has(step) }
          }
      }

      if outlooks[id] is :viable { pending.extend(web.routes[id].steps) }
    }
  }

  is_needed
}

// Returns a graph that leads from each unproved goal to the unproved steps of the chosen routes.
pub fn unproved_steps(web: Web, proofs: [Basis?], is_chosen: fn(Size) -> Bool) -> Graph {
  Graph.filled_by(web.goals.size, (edit edges, goal) => if proofs[goal] is none {
    for id in web.goals[goal].routes {
      if not is_chosen(id) { continue }
      for step in web.routes[id].steps {
        if proofs[step] is none { edges.add(step) }
      }
    }
  })
}
