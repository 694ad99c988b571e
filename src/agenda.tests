import ./sketches { Stroke, drawn, names, route, sketch }

fn order_in(text: Str) -> Text {
  web = sketch(text)
  names(web, ready_goals(web, Needs.of(web)))
}

test "the route with the least work left comes first" {
  expect order_in("T < A B C, T < D E") == "D E A B C"
  expect order_in("T < D E, T < A B C, A!, B!") == "C D E"
  expect order_in("T < A, T < B, A?") == "B A"
}

test "a short route to a step of a long route isn't promising" {
  expect order_in("T < A B C, T < D E, A < F") == "D E B C F"
}

test "between equal routes, a shared step comes first" {
  expect order_in("T < A S, T < B S") == "S A B"
}

test "a route that only ever gets longer doesn't starve the others" {
  expect order_in("T < A, T < X Y, A < B, B < C") == "X Y C"
}

test "a goal is tried again when its routes have ended, and the deepest goes first" {
  expect order_in("") == "T"
  expect order_in("T < A, A < B") == "B"
  expect order_in("T < A, A < B, B??") == "A"
  expect order_in("T < A, A < B, B??, A??") == "T"
  expect order_in("T < A, A < B, B??, A??, T??") == ""
}

test "goals in a loop don't wait for each other" {
  expect order_in("T < A, A < B, B < A") == "B"
  expect order_in("T < A B, A < B, B < A") == "B"
  expect order_in("T < A B, A < B, B < A, B??") == "A"
  expect order_in("T < A B, A < B, B < A, A < C") == "C"
}

test "efforts that double at every level don't overflow" {
  var web = sketch("T < a0 b0, T < easy")
  for level in 0..80 {
    for side in ["a", "b"] {
      web.apply(route("{side}{level}", ["a{level + 1}", "b{level + 1}"]))
    }
  }

  expect names(web, ready_goals(web, Needs.of(web))) == "easy a80 b80"
}

test "there's a goal to try for as long as the theorem is open" (strokes: List<Stroke>) {
  web = drawn(strokes)
  needs = Needs.of(web)
  ready = ready_goals(web, needs)
  expect ready.is_empty() == (needs.verdict() is not :open)
  expect ready.all(goal => needs.is_needed[goal] and web.goals[goal].failures.size < 2)
  expect Set.of(ready).size == ready.size

  // Nothing is left waiting, since the ready goals are enough to prove all that's needed.
  for goal, is_needed in needs.is_needed {
    if is_needed { expect sketches.follows(web, goal, ready) }
  }
}
