import ./sketches { Stroke, all_goals, drawn, follows, names, sketch }

fn proved_in(text: Str) -> Text {
  web = sketch(text)
  bases = proofs(web)
  names(web, all_goals(web).filter(goal => bases[goal] is not none))
}

test proved_in {
  ""                                    => ""
  "T!"                                  => "T"
  "T < A B, A!"                         => "A"
  "T < A B, A!, B!"                     => "T A B"
  "T < A B, T < C D, A!, D!"            => "A D"  // Half of each route isn't a proof.
  "T < A, A < B, B < T"                 => ""
  "T < A B, A < B, B < A"               => ""
  "T < A B, A < B, B < A, A < C, C!"    => "T A B C"
  "T < A B, A < C, B < C, C??, T??, C!" => "T A B C"
}

test "a goal outlasts a withdrawal just if it has another proof that doesn't rely on it" {
  expect proved_in("T < A B, A!, B!, -A!") == "B"
  expect proved_in("T < A, A < B, A!, B!, -A!") == "T A B"
  expect proved_in("T < A, A < B, A!, B!, -A < B") == "T A B"
  expect proved_in("T < A, A!, -A!, A!") == "T A"

  // Until then A has a route whose one step is proved, but only by way of A.
  expect proved_in("T < A, A < B, B < A, A!, -A!") == ""
}

test "agrees with the spec's rule, whatever is given" (strokes: List<Stroke>, flags: [Bool; 6]) {
  web = drawn(strokes)
  goals = all_goals(web)
  given = goals.filter(goal => flags[goal])
  expect derive(web, flags[..goals.size]).map(basis => basis is not none)
    == goals.map(goal => follows(web, goal, given))
  expect proofs(web).map(basis => basis is not none) == goals.map(goal => follows(web, goal, []))
}
