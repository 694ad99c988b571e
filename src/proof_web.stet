// All that's known about a theorem: its claims, the routes to them and the attempts that failed.
// `claim` is a word of the language, so the code calls the spec's claims *goals*.
import json { Json }

pub type Statement = Text
  where is_statement(it), "has to be one line of text, with no space around it"

pub fn is_statement(text: Str) -> Bool {
  not text.is_empty() and text == text.trim() and not text.chars.any(c => c.is_unsafe_to_print())
}

pub type Attempts = Int where 1 <= it

// A proposal that some steps together prove a goal. With no steps, it's a direct proof.
pub data Proposal { steps: List<Statement>, note: Text = "" }

// The only ways in which a web changes.
pub type Event = proposed(Proposed) | failed(Failed) | retried
pub data Proposed { goal: Statement, routes: List<Proposal> }
pub data Failed { goal: Statement, reason: Text }

pub Event is Json {
  tag = :member("event")
  is_saved = true
}

// Goals and routes are never removed, so they're known by their positions.
pub data Goal { statement: Statement, routes: List<Size> = [], failures: List<Text> = [] }
pub data Route { goal: Size, steps: List<Size>, note: Text }
pub const theorem = 0

pub type Web {
  pub readonly max_failures: Attempts,
  pub readonly goals: List<Goal>,
  pub readonly routes: List<Route> = [],
  ids: Map<Text, Size>,
  // Each route's goal and sorted steps.
  route_keys: Set<(Size, List<Size>)> = Set(),
}
  claim @goals.size > theorem
  claim every statement, goal in @ids { goal < @goals.size and @goals[goal].statement == statement }
  claim every id, route in @routes {
    route.goal < @goals.size and @goals[route.goal].routes.has(id)
  }
  claim every route in @routes {
    every step in route.steps { step < @goals.size }
  }

pub data UnknownGoal { statement: Statement }

pub UnknownGoal is Shown {
  fn text(self) -> LogLine { "there's no claim {@statement}" }
}

pub fn Web.new(statement: Statement, max_failures: Attempts) -> Web {
  var ids = Map<Text, Size>()
  ids[statement] = theorem
  Web { max_failures, goals: [Goal { statement }], ids }
}

pub fn Web.find(self, statement: Statement) -> Size {
  @ids.get(statement) else fail UnknownGoal { statement }
}

pub fn Web.has_attempts_left(self, goal: Size) -> Bool {
  @goals[goal].failures.size < @max_failures
}

// A route that assumes its own goal can never be of use, whatever else is proved.
pub fn Proposal.assumes(self, statement: Str) -> Bool { @steps.any(step => step == statement) }

pub fn Web.apply(edit self, event: Event) {
  claim (old @routes).is_prefix_of(@routes)
  claim if event is not :proposed(_) { @routes == old @routes }

  match event {
    :proposed(proposed) => {
      goal = @find(proposed.goal)
      for proposal in proposed.routes {
        if not proposal.assumes(proposed.goal) { @add_route(goal, proposal) }
      }
    }
    :failed(failed) => {
      goal = @find(failed.goal)
      @goals[goal].failures.push(failed.reason)
    }
    :retried => for edit goal in @goals { goal.failures.clear() }
  }
}

// Does nothing if the goal already has a route with the same steps, in any order.
fn Web.add_route(edit self, goal: Size, proposal: Proposal) {
  require goal < @goals.size
  claim (old @routes).is_prefix_of(@routes) and (old @goals).size <= @goals.size

  // A route that lost a step would prove too much.
  claim every id in (old @routes).size..@routes.size {
    @routes[id].goal == goal and every statement in proposal.steps {
      any step in @routes[id].steps { @goals[step].statement == statement }
    }
  }

  var steps = Set<Size>()
  for at, statement in proposal.steps {
    invariant every done in proposal.steps[..at] {
      @ids.get(done) is some(step) and steps.has(step)
    }

    invariant goal < @goals.size and every step in steps { step < @goals.size }

    steps.add(@find_or_add(statement))
  }

  if not @route_keys.add((goal, steps.keys().sorted())) { return }

  @goals[goal].routes.push(@routes.size)
  @routes.push(Route { goal, steps: steps.keys(), note: proposal.note })
}

fn Web.find_or_add(edit self, statement: Statement) -> Size {
  if @ids.get(statement) is some(known) { return known }
  goal = @goals.size
  @goals.push(Goal { statement })
  @ids[statement] = goal
  goal
}
