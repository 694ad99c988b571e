// Short ways for tests to make a web.
import ./proof_web { Event, Failed, Proposal, Proposed, Statement, Web }

pub fn route(goal: Str, steps: [Str]) -> Event {
  proposal = Proposal { steps: steps.map(step => statement(step)) }
  :proposed(Proposed { goal: statement(goal), routes: [proposal] })
}

pub fn failure(goal: Str) -> Event { :failed(Failed { goal: statement(goal), reason: "gave up" }) }

pub fn statement(text: Str) -> Statement { Statement.of(text) else panic("not a statement") }

// Makes a web for the theorem T, in which a goal gets two attempts. Between the commas, "A < B C"
// is a route to A, "A!" proves it, "A?" is one failed attempt at it and "A??" is two.
pub fn sketch(text: Str) -> Web {
  var web = Web.new("T", 2)
  for item in text.split(',') {
    (goal, steps) = item.trim().cut_text(" < ")
    if steps is some(names) {
      web.apply(route(goal, names.words().list()))
    } else if goal.strip_suffix("!") is some(name) {
      web.apply(route(name, []))
    } else {
      for _ in 0..goal.count("?") { web.apply(failure(goal.trim_chars("?"))) }
    }
  }

  web
}

// Returns the statements of these goals, with spaces between them.
pub fn names(web: Web, goals: [Size]) -> Text {
  goals.map(goal => web.goals[goal].statement).join(" ")
}
