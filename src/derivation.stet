// Works out which goals follow from others by the web's routes, without arguing in a circle.
import ./proof_web { Web }

// Why a goal follows. It has no route if it was given. That route's steps all have lower ranks.
pub data Basis { route: Size?, rank: Size }

// Returns the proof of each goal that has one.
pub fn proofs(web: Web) -> List<Basis?> { derive(web, List.filled(web.goals.size, false)) }

// Returns a basis for each goal that is given or follows. Each route sleeps on its first step that
// doesn't follow yet, and goes on from there when it does, so this takes linear time.
pub fn derive(web: Web, is_given: [Bool]) -> List<Basis?> {
  require is_given.size == web.goals.size

  var bases = is_given.map(given => if given { some(Basis { route: none, rank: 0 }) } else { none })
  var awake = List<Size>.filled_by(web.routes.size, id => web.routes.size - 1 - id)
  var asleep = List.filled(web.goals.size, List<Size>())
  var steps_done = List<Size>.filled(web.routes.size, 0)
  var rank: Size = 0
  while awake.pop() is some(id) {
    route = web.routes[id]
    if bases[route.goal] is not none { continue }
    if route.steps.get(steps_done[id]) is some(step) {
      if bases[step] is none {
        asleep[step].push(id)
      } else {
        steps_done[id] += 1
        awake.push(id)
      }
    } else {
      rank += 1
      bases[route.goal] = Basis { route: id, rank }
      awake.extend(asleep[route.goal])
    }
  }

  bases
}
