// Works out which goals follow from others by the web's routes, without arguing in a circle.
import ./proof_web { Web, theorem }

// Why a goal follows. It has no route if it was given. That route's steps all have lower ranks.
pub data Basis { route: Size?, rank: Size }

// Each basis is a route to its own goal that isn't withdrawn, and whose steps all came before. So
// none relies on itself.
pub spec fn is_sound(web: Web, bases: [Basis?]) -> Bool {
  bases.size == web.goals.size and every goal, basis in bases {
    if basis is some(found) and found.route is some(id) {
      id < web.routes.size
        and web.routes[id].goal == goal
        and not web.routes[id].is_withdrawn
        and every step in web.routes[id].steps {
          bases[step] is some(earlier) and earlier.rank < found.rank
        }
    }
  }
}

// No route whose steps all follow has been overlooked.
pub spec fn is_complete(web: Web, bases: [Basis?]) -> Bool {
  bases.size == web.goals.size and every route in web.routes {
    route.is_withdrawn
      or bases[route.goal] is not none
      or any step in route.steps { bases[step] is none }
  }
}

pub spec fn assumes_nothing(bases: [Basis?]) -> Bool {
  every basis in bases {
    if basis is some(found) { found.route is not none }
  }
}

// An argument that the attempts that are left could finish. It only assumes goals that may be
// tried.
pub spec fn is_plan(web: Web, bases: [Basis?]) -> Bool {
  is_sound(web, bases) and every goal, basis in bases {
    if basis is some(found) and found.route is none { not web.is_out_of_attempts(goal) }
  }
}

// The spec's rule: some argument for the goal assumes nothing, and doesn't run in a circle.
pub spec fn has_proof(web: Web, goal: Size) -> Bool {
  any bases: List<Basis?> {
    is_sound(web, bases) and assumes_nothing(bases) and bases.get(goal) is some(some(_))
  }
}

pub spec fn is_exact(web: Web, proofs: [Basis?]) -> Bool {
  proofs.size == web.goals.size
    and every goal, basis in proofs { (basis is not none) == has_proof(web, goal) }
}

pub spec fn has_plan(web: Web, goal: Size) -> Bool {
  any bases: List<Basis?> { is_plan(web, bases) and bases.get(goal) is some(some(_)) }
}

// A way down from the theorem by a plan's routes, through goals that have no proof yet.
pub spec fn is_way_down(web: Web, plan: [Basis?], way: [Size]) -> Bool {
  is_plan(web, plan)
    and way.first() == theorem
    and (every goal in way { plan.get(goal) is some(some(_)) and not has_proof(web, goal) })
    and every at in 1..way.size {
      plan[way[at - 1]]?.route is some(id) and web.routes[id].steps.has(way[at])
    }
}

// Some argument that could still prove the theorem has this goal left to prove.
pub spec fn goal_could_help(web: Web, goal: Size) -> Bool {
  any plan: List<Basis?> {
    any way: List<Size> { is_way_down(web, plan, way) and way.has(goal) }
  }
}

// Some argument that could still prove the theorem has this route left to finish.
pub spec fn route_could_help(web: Web, id: Size) -> Bool {
  any plan: List<Basis?> {
    any way: List<Size> {
      is_way_down(web, plan, way) and any goal in way { plan[goal]?.route == id }
    }
  }
}

// Returns the proof of each goal that has one.
pub fn proofs(web: Web) -> List<Basis?> {
  claim is_sound(web, result) and assumes_nothing(result)
  claim is_complete(web, result)
  claim is_exact(web, result)

  found = derive(web, List.filled(web.goals.size, false))
  prove every bases: List<Basis?> {
    if is_sound(web, bases) and assumes_nothing(bases) { is_within(bases, found) }
  } by {
    nothing_is_missed(web, bases, found)
  }

  found
}

// Returns which goals would be proved if every attempt that's left succeeded.
pub fn possible_goals(web: Web) -> List<Bool> {
  claim result.size == web.goals.size
  claim every goal, possible in result { possible == has_plan(web, goal) }
  claim every goal, possible in result { possible or web.is_out_of_attempts(goal) }

  claim every route in web.routes {
    route.is_withdrawn or result[route.goal] or any step in route.steps { not result[step] }
  }

  found = derive(web, List<Bool>.filled_by(web.goals.size, goal => web.has_attempts_left(goal)))
  prove every bases: List<Basis?> {
    if is_plan(web, bases) { is_within(bases, found) }
  } by {
    nothing_is_missed(web, bases, found)
  }

  found.map(basis => basis is not none)
}

// Returns a basis for each goal that is given or follows. Each route sleeps on its first step that
// doesn't follow yet, and goes on from there when it does, so this takes linear time.
pub fn derive(web: Web, is_given: [Bool]) -> List<Basis?> {
  require is_given.size == web.goals.size
  claim is_sound(web, result) and is_complete(web, result)
  claim every goal, given in is_given {
    given == (result[goal] is some(found) and found.route is none)
  }

  var bases = is_given.map(given => if given { some(Basis { route: none, rank: 0 }) } else { none })
  var awake = List<Size>.filled_by(web.routes.size, id => web.routes.size - 1 - id)
  var asleep = List.filled(web.goals.size, List<Size>())
  var steps_done = List<Size>.filled(web.routes.size, 0)
  var rank: Size = 0
  prove every id in 0..web.routes.size { awake[web.routes.size - 1 - id] == id and awake.has(id) }
  while awake.pop() is some(id) {
    invariant is_sound(web, bases)
    invariant every goal, given in is_given {
      given == (bases[goal] is some(found) and found.route is none)
    }

    invariant every basis in bases {
      if basis is some(found) { found.rank <= rank }
    }

    invariant every other, done in steps_done {
      done <= web.routes[other].steps.size
        and every at in 0..done { bases[web.routes[other].steps[at]] is not none }
    }

    invariant every other, waiting in web.routes {
      waiting.is_withdrawn
        or bases[waiting.goal] is not none
        or awake.has(other)
        or (waiting.steps.get(steps_done[other]) is some(next)
          and bases[next] is none
          and asleep[next].has(other))
    }

    route = web.routes[id]
    if route.is_withdrawn or bases[route.goal] is not none { continue }
    if route.steps.get(steps_done[id]) is some(step) {
      if bases[step] is none {
        asleep[step].push(id)
      } else {
        steps_done[id] += 1
        awake.push(id)
      }
    } else {
      rank += 1
      bases[route.goal] = Basis { route: id, rank }
      awake.extend(asleep[route.goal])
    }
  }

  bases
}

// No false goal is ever called proved, so long as each route is a valid step of reasoning or has
// been withdrawn. A circular argument would break this.
pub proof fn only_truths_are_proved(web: Web, bases: [Basis?], is_true: [Bool], goal: Size) {
  require is_sound(web, bases), assumes_nothing(bases), is_true.size == web.goals.size
  require every route in web.routes {
    route.is_withdrawn or is_true[route.goal] or any step in route.steps { not is_true[step] }
  }

  require goal < bases.size, bases[goal] is not none
  claim is_true[goal]
  decreases bases[goal]?.rank else 0

  if bases[goal]?.route is some(id) {
    prove every step in web.routes[id].steps { is_true[step] } by {
      only_truths_are_proved(web, bases, is_true, step)
    }
  }
}

pub spec fn is_within(bases: [Basis?], others: [Basis?]) -> Bool {
  bases.size == others.size
    and every goal, basis in bases { basis is none or others[goal] is not none }
}

// Whatever one argument reaches is in a complete one that has all of its assumptions.
pub proof fn nothing_is_missed(web: Web, bases: [Basis?], complete: [Basis?]) {
  require is_sound(web, bases), is_complete(web, complete)
  require every goal, basis in bases {
    if basis is some(found) and found.route is none { complete[goal] is not none }
  }

  claim is_within(bases, complete)

  prove every goal, basis in bases { basis is none or complete[goal] is not none } by {
    goal_is_not_missed(web, bases, complete, goal)
  }
}

proof fn goal_is_not_missed(web: Web, bases: [Basis?], complete: [Basis?], goal: Size) {
  require is_sound(web, bases), is_complete(web, complete), goal < bases.size
  require every other, basis in bases {
    if basis is some(found) and found.route is none { complete[other] is not none }
  }

  claim bases[goal] is none or complete[goal] is not none
  decreases bases[goal]?.rank else 0

  if bases[goal]?.route is some(id) {
    prove every step in web.routes[id].steps { complete[step] is not none } by {
      goal_is_not_missed(web, bases, complete, step)
    }
  }
}
