// Shows without a search that most steps can do without a goal and its dominators. The possible
// goals are derived once, one at a time, and a goal is put off for as long as one that it dominates
// could go first. Whatever is then derived before all of a goal's dominators doesn't rely on them.
import ./dominance { Dominance }
import ./proof_web { Web }

pub type Layers {
  // Each goal's place in the order of derivation.
  ranks: List<Size>,
  // The least rank among each goal's dominators.
  deadlines: List<Size>,
}

pub fn Layers.empty() -> Layers { Layers { ranks: [], deadlines: [] } }

pub fn Layers.of(web: Web, is_given: [Bool], dominators: Dominance) -> Layers {
  var users = List.filled(web.goals.size, List<Size>())
  for id, route in web.routes {
    if route.is_withdrawn { continue }
    for step in route.steps { users[step].push(id) }
  }

  var offers = Heap<(Size, Size)>()
  for goal, given in is_given {
    if given {
      offers.push((dominators.place(goal) else 0, goal), (a, b) => a < b)
    }
  }

  unreached = web.goals.size
  var ranks = List<Size>.filled(web.goals.size, unreached), rank: Size = 0
  var steps_left = web.routes.map(route => route.steps.size)
  while offers.pop((a, b) => a < b) is some((_, goal)) {
    if ranks[goal] != unreached { continue }
    ranks[goal] = rank
    rank += 1
    for id in users[goal] {
      steps_left[id] -= 1
      next = web.routes[id].goal
      if steps_left[id] == 0 and ranks[next] == unreached {
        offers.push((dominators.place(next) else 0, next), (a, b) => a < b)
      }
    }
  }

  Layers { deadlines: dominators.least_above(ranks), ranks }
}

// If this is false, the step may still be able to.
pub fn Layers.can_do_without(self, step: Size, goal: Size) -> Bool {
  @ranks.get(step) is some(rank) and @deadlines.get(goal) is some(deadline) and rank < deadline
}
