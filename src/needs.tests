import ./sketches { Stroke, all_goals, drawn, follows, names, sketch }

fn needed_in(text: Str) -> Text {
  web = sketch(text)
  needs = Needs.of(web)
  names(web, all_goals(web).filter(goal => needs.is_needed[goal]))
}

test "a goal is needed while an open route has it as a step" {
  expect needed_in("") == "T"
  expect needed_in("T < A B, T < C, B!") == "T A C"
  expect needed_in("T < A B, T < C, C!") == ""
  expect needed_in("T < A B, A < C, A < D, D!") == "T B"
}

test "a step that's out of attempts ends its route, unless it has a route of its own" {
  expect needed_in("T < A B, A?") == "T A B"
  expect needed_in("T < A B, A??") == "T"
  expect needed_in("T < A B, A??, A < C") == "T A B C"
  expect needed_in("T < A B, A??, T??") == ""
}

test "a shared step is needed until its last route ends" {
  expect needed_in("T < A S, T < B S, A??") == "T S B"
  expect needed_in("T < A S, T < B S, A??, B??") == "T"
  expect needed_in("T < A B, A < S, B < S, A!") == "T B S"
}

test "nothing is needed for the sake of a circular route" {
  expect needed_in("T < A, A < T C") == "T A"
  expect needed_in("T < A, A < B, B < A C") == "T A B"
  expect needed_in("T < A B, A < B C, B < A, B??") == "T A B"
  expect needed_in("T < A, A < B, B < A, A??, B??, T??") == ""
}

test "a loop is open while either of its goals could be proved first" {
  expect needed_in("T < A B, A < B C, B < A D") == "T A B C D"
}

fn verdict_of(text: Str) -> Verdict { Needs.of(sketch(text)).verdict() }

test verdict_of {
  "T < A, T??"      => :open
  "T < A, T??, A??" => :blocked
  "T < A, T??, A!"  => :proved
}

// This doesn't ask what a route or a circle is. It tries every way that the attempts that are left
// could turn out.
test "a goal is needed if proving it could ever make the difference" (strokes: List<Stroke>) {
  web = drawn(strokes)
  needs = Needs.of(web)
  untried = all_goals(web).filter(goal => web.goals[goal].failures.size < 2)
  for choice in 0..1 << untried.size {
    successes = untried.filter(goal => ((choice >> (untried.find(goal) else 0)) & 1) == 1)
    if follows(web, theorem, successes) { continue }
    for goal in untried {
      if follows(web, theorem, successes + [goal]) { expect needs.is_needed[goal] }
    }
  }

  expect (needs.verdict() is :blocked) == not follows(web, theorem, untried)
}

test "a needed goal is unproved, and is a step of a route that could be finished" (
  strokes: List<Stroke>,
) {
  web = drawn(strokes)
  needs = Needs.of(web)
  untried = all_goals(web).filter(goal => web.goals[goal].failures.size < 2)
  for goal in all_goals(web).filter(goal => needs.is_needed[goal]) {
    expect not follows(web, goal, [])
    expect goal == theorem or web.routes.any(route => {
      needs.is_needed[route.goal]
        and route.steps.has(goal)
        and route.steps.all(step => follows(web, step, untried, [theorem, route.goal]))
    })
  }
}

// Whether a way leads from the theorem to the goal by routes that aren't dead, avoiding `path`.
fn has_way(web: Web, needs: Needs, from: Size, goal: Size, path: [Size]) -> Bool {
  if path.has(from) or needs.is_proved(from) { return false }
  from == goal or web.goals[from].routes.any(id => {
    needs.outlooks[id] is not :dead
      and web.routes[id].steps.any(step => has_way(web, needs, step, goal, path + [from]))
  })
}

test "a route is circular just when it can't do without what its goal is for" (
  strokes: List<Stroke>,
) {
  web = drawn(strokes)
  needs = Needs.of(web)
  untried = all_goals(web).filter(goal => web.goals[goal].failures.size < 2)
  for id, route in web.routes {
    if not needs.is_needed[route.goal] { continue }
    above = all_goals(web).filter(goal => not has_way(web, needs, theorem, route.goal, [goal]))
    expect needs.is_open(web, id) == route.steps.all(step => follows(web, step, untried, above))
  }
}
