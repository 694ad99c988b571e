// Writes the result: a finished argument, or what still stands in the way of one. Either is a
// numbered list in which a goal comes after its steps, and a shared step comes only once.
import graph { Graph }
import printf
import ./agenda
import ./needs { Needs, Verdict }
import ./proof_web { Route, Web, default_solver, theorem }

pub spec fn heading(verdict: Verdict) -> [u8] {
  match verdict {
    :proved => "Proved: "
    :open => "Open: "
    :blocked => "Blocked: "
  }
}

// `busy` are the goals that solvers are working on.
pub fn text(web: Web, needs: Needs, busy: [Size]) -> Text {
  claim result.starts_with(heading(needs.verdict()))

  statement = web.goals[theorem].statement
  match needs.verdict() {
    :proved => "Proved: {statement}\n\n" + outline(web, needs)
    :open => "Open: {statement}\n\n" + blockers(web, needs, busy)
    :blocked => "Blocked: {statement}\n\n" + blockers(web, needs, busy)
  }
}

fn outline(web: Web, needs: Needs) -> Text {
  links = Graph.filled_by(web.goals.size, (edit edges, goal) => {
    if needs.proofs[goal]?.route is some(id) {
      for step in web.routes[id].steps { edges.add(step) }
    }
  })

  numbers = numbering(links)
  var lines = ""
  for goal, number in numbers {
    route = web.routes[needs.proofs[goal]?.route else panic("a proof's steps have proofs")]
    method = if route.steps.is_empty() {
      "Directly"
    } else {
      "From {cite(web, numbers, route.steps)}"
    }

    lines.add("{number}. {web.goals[goal].statement}\n   {method}{credit(route)}{remark(route)}\n")
  }

  lines
}

// Lists the goals that are needed, and those that have ended a route to one.
fn blockers(web: Web, needs: Needs, busy: [Size]) -> Text {
  links = Graph.filled_by(web.goals.size, (edit edges, goal) => {
    for id in web.goals[goal].routes {
      if needs.outlooks[id] is :circular { continue }
      for step in obstacles(web, needs, id) { edges.add(step) }
    }
  })

  numbers = numbering(links)
  loops = links.strongly_connected_components().labels
  ready = Set.of(agenda.ready_goals(web, needs))
  var lines = ""
  for goal, number in numbers {
    state = if not needs.is_possible[goal] {
      "stuck"
    } else if busy.has(goal) {
      "running"
    } else if ready.has(goal) {
      solver = web.turn(goal) else panic("a goal that's ready has attempts left")
      if shows_names(web) { "ready for {solver}" } else { "ready" }
    } else {
      "waiting"
    }

    lines.add("{number}. [{state}] {web.goals[goal].statement}\n")
    lines.add(failure_lines(web, goal))
    for id in web.goals[goal].routes {
      steps = obstacles(web, needs, id)
      trouble = match needs.outlooks[id] {
        :viable => "needs"
        :circular => "is circular, by way of"
        :dead if steps.any(step => loops[step] == loops[goal]) => "is circular, and blocked by"
        :dead => "is blocked by"
      }

      lines.add("   A route {trouble} {cite(web, numbers, steps)}{remark(web.routes[id])}\n")
    }
  }

  lines
}

fn shows_names(web: Web) -> Bool {
  web.allowances.any(allowance => allowance.solver != default_solver)
}

fn failure_lines(web: Web, goal: Size) -> Text {
  failed = web.goals[goal]
  var lines = ""
  for allowance in web.allowances {
    solver = allowance.solver
    last = failed.failures.last_where(failure => failure.solver == solver) else continue
    label = if shows_names(web) { "{solver}: " } else { "" }
    count = failed.failure_count(solver).with_noun("attempt", "attempts")
    reason = printf.replace_control_chars(last.reason)
    lines.add("   {label}{count} failed, the last because {reason}\n")
  }

  lines
}

// Returns the steps that keep a route from being finished.
fn obstacles(web: Web, needs: Needs, route: Size) -> List<Size> {
  web.routes[route].steps.filter(step => {
    if needs.outlooks[route] is :dead {
      not needs.is_possible[step]
    } else {
      not needs.is_proved(step)
    }
  })
}

// Numbers the goals that the theorem leads to, from 1, with the theorem last.
fn numbering(links: Graph) -> Map<Size, Int> {
  var numbers = Map<Size, Int>()

  // allow(slow-guard): it only loops over the one start.
  for index, goal in links.postorder([theorem]) { numbers[Size(goal)] = index + 1 }
  numbers
}

// Refers to goals by their numbers, and quotes those that aren't in the list.
fn cite(web: Web, numbers: Map<Size, Int>, goals: [Size]) -> Text {
  goals
    .map(goal => {
      if numbers.get(goal) is some(number) { "{number}" } else { "\"{web.goals[goal].statement}\"" }
    })
    .join(", ")
}

fn credit(route: Route) -> Text {
  if route.solver is some(solver) and solver != default_solver { ", by {solver}" } else { "" }
}

fn remark(route: Route) -> Text {
  if route.note.is_empty() { "" } else { ": {printf.replace_control_chars(route.note)}" }
}
