// What a solver is told, and what it may answer. Each line is a word, and then perhaps some text.
import ./proof_web { Proposal, Statement, Web }

// Gives the goal, and the routes that it already has, so that the solver can look for others.
pub fn question(web: Web, goal: Size, solver: Str) -> Text {
  asked = web.goals[goal]
  var lines = "claim {asked.statement}\nattempt {asked.failure_count(solver) + 1}\n"
  for id in asked.routes {
    lines.add("route\n")
    for step in web.routes[id].steps { lines.add("step {web.goals[step].statement}\n") }
    lines.add("end\n")
  }

  lines
}

pub type Answer = proved(note: Text) | gave_up(reason: Text) | routes(List<Proposal>)

// The spec has no limit, but a solver that never stops printing mustn't use up its worker's memory.
const max_answer_bytes = 64 << 20

pub table Mistake | description: Str {
  no_answer       | "it printed no answer"
  unknown_word    | "it printed a line that isn't part of an answer"
  too_long        | "it printed over 64 MiB"
  two_answers     | "it gave more than one answer"
  outside_route   | "it printed a step or an end outside a route"
  bad_step        | "it printed a step that isn't a line of plain text"
  empty_route     | "it proposed a route with no steps"
  // A route that lost its last steps would prove too much, which is why each has to have an end.
  unended_route   | "it left a route without an end"
}

// Reads an answer as it arrives, so that a solver that prints something else can be stopped.
pub type Reader {
  answer: Answer? = none,
  route: UnendedRoute? = none,
  partial_line: List<u8> = [],
  bytes_left: Size = max_answer_bytes,
}
  claim if @answer is some(answer) { has_no_empty_route(answer) }

// A `proved` or `gave-up` inside a route is no answer, and spoils the route. That isn't a mistake
// at once, since it's a second answer if the route's `end` comes, and an unended route if not.
type UnendedRoute { proposal: Proposal, is_spoiled: Bool = false }

// The web would take one for a direct proof.
spec fn has_no_empty_route(answer: Answer) -> Bool {
  if answer is :routes(routes) {
    every route in routes { not route.steps.is_empty() }
  }
}

pub fn Reader.new() -> Reader { Reader {} }

pub fn Reader.add(edit self, chunk: [u8]) {
  @bytes_left = Size.of(@bytes_left - chunk.size) else fail Mistake.too_long
  var rest = chunk
  while rest.cut('\n') is (line, some(after)) {
    @read_line(replace(edit @partial_line, []) + line)
    rest = after
  }

  @partial_line.extend(rest)
}

pub fn Reader.finish(take self) -> Answer {
  claim if succeeds { has_no_empty_route(result) }

  @read_line(replace(edit @partial_line, []))
  if @route is not none { fail Mistake.unended_route }
  @answer else fail Mistake.no_answer
}

fn Reader.read_line(edit self, line: [u8]) {
  (word, after) = line.trim().cut(' ')
  text = (after else []).trim()
  match word.utf8_lossy() {
    "" => {}
    "proved" | "gave-up" if @route is not none => @spoil_route()
    "proved" => @conclude(:proved(text.utf8_lossy()))
    "gave-up" => @conclude(:gave_up(text.utf8_lossy()))
    "route" => {
      if @route is not none { fail Mistake.unended_route }
      @route = UnendedRoute { proposal: Proposal { steps: [], note: text.utf8_lossy() } }
    }
    "step" => {
      edit route = @route else fail Mistake.outside_route
      step = text.utf8() else fail Mistake.bad_step
      route.proposal.steps.push(Statement.of(step) else fail Mistake.bad_step)
    }
    "end" => {
      if not text.is_empty() { fail Mistake.unknown_word }
      @end_route()
    }
    else => fail Mistake.unknown_word
  }
}

fn Reader.spoil_route(edit self) {
  edit route = @route else panic("a route has begun")

  // After another answer, it's a second one however the route ends.
  if @answer is not none or route.is_spoiled { fail Mistake.two_answers }
  route.is_spoiled = true
}

fn Reader.end_route(edit self) {
  UnendedRoute { proposal, is_spoiled } = @route.take() else fail Mistake.outside_route
  if proposal.steps.is_empty() { fail Mistake.empty_route }
  if is_spoiled { fail Mistake.two_answers }
  if edit @answer is some(:routes(routes)) {
    routes.push(proposal)
  } else {
    @conclude(:routes([proposal]))
  }
}

fn Reader.conclude(edit self, take answer: Answer) {
  proved require has_no_empty_route(answer)

  if @answer is not none { fail Mistake.two_answers }
  @answer = answer
}

// Reads on after a solver has exited, while its helpers have its output. They may finish its answer
// or add routes, but a mistake only ends the reading, and costs no proof or complete route.
pub type Sequel { reader: Reader, own_answer: Answer?, mistake: Mistake? = none }
  claim if @own_answer is some(answer) { has_no_empty_route(answer) }

pub fn Sequel.new(take reader: Reader) -> Sequel {
  own_answer = some((copy reader).finish()) catch _ { none }
  Sequel { reader, own_answer }
}

pub fn Sequel.add(edit self, chunk: [u8]) {
  if @mistake is none {
    @reader.add(chunk) catch mistake { @mistake = mistake }
  }
}

pub fn Sequel.finish(take self) -> Answer {
  claim if succeeds { has_no_empty_route(result) }
  claim if route_count(old @own_answer) > 0 { succeeds }

  so_far = @reader.answer
  {
    if @mistake is some(mistake) { fail mistake }
    @reader.finish()
  } catch mistake {
    best = if route_count(so_far) > route_count(@own_answer) { so_far } else { @own_answer }
    if best is some(answer) and route_count(best) > 0 { answer } else { fail mistake }
  }
}

// A direct proof is a route with no steps.
fn route_count(answer: Answer?) -> Size {
  match answer {
    some(:proved(_)) => 1
    some(:routes(routes)) => routes.size
    some(:gave_up(_)) | none => 0
  }
}
