import ./sketches {
  Stroke, all_goals, consequences, drawn, follows, grown, names, sketch, triable_goals,
}

fn needed_in(text: Str) -> Text {
  web = sketch(text)
  needs = Needs.of(web)
  names(web, all_goals(web).filter(goal => needs.is_needed[goal]))
}

test "a goal is needed while an open route has it as a step" {
  expect needed_in("") == "T"
  expect needed_in("T < A B, T < C, B!") == "T A C"
  expect needed_in("T < A B, T < C, C!") == ""
  expect needed_in("T < A B, A < C, A < D, D!") == "T B"
}

test "a step that's out of attempts ends its route, unless it has a route of its own" {
  expect needed_in("T < A B, A?") == "T A B"
  expect needed_in("T < A B, A??") == "T"
  expect needed_in("T < A B, A??, A < C") == "T A B C"
  expect needed_in("T < A B, A??, T??") == ""
}

test "a shared step is needed until its last route ends" {
  expect needed_in("T < A S, T < B S, A??") == "T S B"
  expect needed_in("T < A S, T < B S, A??, B??") == "T"
  expect needed_in("T < A B, A < S, B < S, A!") == "T B S"
}

test "nothing is needed for the sake of a circular route" {
  expect needed_in("T < A, A < T C") == "T A"
  expect needed_in("T < A, A < B, B < A C") == "T A B"
  expect needed_in("T < A B, A < B C, B < A, B??") == "T A B"
  expect needed_in("T < A, A < B, B < A, A??, B??, T??") == ""
}

test "a loop is open while either of its goals could be proved first" {
  expect needed_in("T < A B, A < B C, B < A D") == "T A B C D"
}

test "a withdrawn route makes none of its steps needed, but another route may" {
  expect needed_in("T < A B, A < C, -T < A B") == "T"
  expect needed_in("T < A S, T < B S, -T < A S") == "T S B"
  expect needed_in("T < A B, A < C, A!, B!, -A!") == "T A C"
}

fn verdict_of(text: Str) -> Verdict { Needs.of(sketch(text)).verdict() }

test verdict_of {
  "T < A, T??"         => :open
  "T < A, T??, A??"    => :blocked
  "T < A, T??, A!"     => :proved
  "T < A, T??, -T < A" => :blocked
  "T??, T!, -T!"       => :blocked
}

test "the theorem isn't blocked until every solver is out of attempts" {
  text = "T < A, T?? by fast, T?? by slow, A?? by fast, A? by slow"
  expect Needs.of(sketch(text, ["fast", "slow"])).verdict() == :open
  expect Needs.of(sketch("{text}, A? by slow", ["fast", "slow"])).verdict() == :blocked
}

// This doesn't ask what a route or a circle is. It tries every way that the attempts that are left
// could turn out.
test "a goal is needed if proving it could ever make the difference" (strokes: List<Stroke>) {
  web = drawn(strokes)
  needs = Needs.of(web)
  untried = triable_goals(web)
  for choice in 0..1 << untried.size {
    successes = untried.filter(goal => ((choice >> (untried.find(goal) else 0)) & 1) == 1)
    if follows(web, theorem, successes) { continue }
    for goal in untried {
      if follows(web, theorem, successes + [goal]) { expect needs.is_needed[goal] }
    }
  }

  expect (needs.verdict() is :blocked) == not follows(web, theorem, untried)
}

test "a needed goal is unproved, and is a step of a route that could be finished" (
  strokes: List<Stroke>,
) {
  web = drawn(strokes)
  needs = Needs.of(web)
  untried = triable_goals(web)
  for goal in all_goals(web).filter(goal => needs.is_needed[goal]) {
    expect not follows(web, goal, [])
    expect goal == theorem or sketches.standing_routes(web).any(route => {
      needs.is_needed[route.goal]
        and route.steps.has(goal)
        and route.steps.all(step => follows(web, step, untried, [theorem, route.goal]))
    })
  }
}

// Whether a way leads from the theorem to the goal by routes that aren't dead, avoiding `path`.
fn has_way(web: Web, needs: Needs, from: Size, goal: Size, path: [Size]) -> Bool {
  if path.has(from) or needs.is_proved(from) { return false }
  from == goal or web.goals[from].routes.any(id => {
    needs.outlooks[id] is not :dead
      and web.routes[id].steps.any(step => has_way(web, needs, step, goal, path + [from]))
  })
}

test "a route is circular just when it can't do without what its goal is for" (
  strokes: List<Stroke>,
) {
  web = drawn(strokes)
  needs = Needs.of(web)
  untried = triable_goals(web)
  for id, route in web.routes {
    if not needs.is_needed[route.goal] { continue }
    above = all_goals(web).filter(goal => not has_way(web, needs, theorem, route.goal, [goal]))
    expect needs.is_open(web, id)
      == (not route.is_withdrawn and route.steps.all(step => follows(web, step, untried, above)))
  }
}

// The unproved goals that the chosen routes lead to from the theorem, without passing `avoided`.
fn reached(web: Web, proved: Set<Size>, avoided: Size?, is_chosen: fn(Size) -> Bool) -> Set<Size> {
  var found = Set<Size>(), pending: List<Size> = [theorem]
  while pending.pop() is some(goal) {
    if goal == avoided or proved.has(goal) or not found.add(goal) { continue }
    for id in web.goals[goal].routes {
      if is_chosen(id) { pending.extend(web.routes[id].steps) }
    }
  }

  found
}

// The rules of NOTES.md, with no thought for speed.
fn plain_outlooks(web: Web) -> List<Outlook> {
  untried = triable_goals(web)
  (proved, possible) = (consequences(web, []), consequences(web, untried))
  is_live =
    web.routes.map(route => not route.is_withdrawn and route.steps.all(step => possible.has(step)))
  below = reached(web, proved, none, id => is_live[id])
  without = all_goals(web).map(goal => reached(web, proved, goal, id => is_live[id]))
  outlooks = List<Outlook>.filled_by(web.routes.size, id => {
    route = web.routes[id]
    if not is_live[id] { return :dead }
    if not below.has(route.goal) { return :viable }
    above = all_goals(web).filter(goal => not without[goal].has(route.goal))
    usable = consequences(web, untried, above)
    if route.steps.all(step => usable.has(step)) { :viable } else { :circular }
  })

  // Nobody asks whether a route is circular if its goal isn't wanted.
  wanted = reached(web, proved, none, id => outlooks[id] is :viable)
  List<Outlook>.filled_by(web.routes.size, id => {
    if is_live[id] and not wanted.has(web.routes[id].goal) { :viable } else { outlooks[id] }
  })
}

fn check_needs(web: Web) {
  (needs, outlooks) = (Needs.of(web), plain_outlooks(web))
  expect needs.outlooks == outlooks
  expect (needs.verdict() is :blocked) == not consequences(web, triable_goals(web)).has(theorem)
  if needs.verdict() is :blocked { return }
  expect Set.of(needs.needed_goals())
    == reached(web, consequences(web, []), none, id => outlooks[id] is :viable)
}

test "on larger webs, routes and needs agree with a plain model" (seed: Int) {
  for variant in 0..5 { check_needs(grown(seed +% variant)) }
}

test "with several solvers, routes and needs agree with a plain model" (seed: Int) {
  for size in [5, 10, 40] { check_needs(sketches.contested(seed, size)) }
}

test "after withdrawals, routes and needs agree with a plain model" (seed: Int) {
  for size in [5, 10, 40] { check_needs(sketches.pruned(seed, size)) }
}

test "grown webs are often large and open, with every kind of route" {
  useful = List<Web>.filled_by(100, seed => grown(seed)).count(web => {
    needs = Needs.of(web)
    needs.needed_goals().size > 12 and Outlook.all.all(outlook => needs.outlooks.has(outlook))
  })

  expect useful >= 15
}
