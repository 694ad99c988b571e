// The command line. README.md describes the commands and their exit codes.
import cli
import io
import sockets
import ./journal
import ./locks
import ./needs { Needs, Verdict, is_verdict_on }
import ./proof_web {
  Allowance, Attempts, AttemptsOrZero, Proposal, Proposed, RetriedSolver, SolverName, Statement,
  UnknownGoal, UnknownRoute, Web, Withdrawn, default_solver,
}
import ./report
import ./solver { Solver }
import ./worker

// Lets independent solvers work on the pieces of a proof in a shared folder.
type Command =
  | init(folder: cli.File, theorem: Statement, Init)  // start a folder for a theorem
  // add a solver, or change its allowance
  | enlist(folder: cli.File, name: cli.AnyText, Enlist)
  | route(folder: cli.File, statement: Statement, steps: Steps, Route)  // add a route to a claim
  // take back a claim's route, or with no steps its direct proof
  | withdraw(folder: cli.File, statement: cli.AnyText, steps: List<cli.AnyText>)
  // run a solver on open claims
  | work(folder: cli.File, arguments: List<Text>, Work)
  | report(folder: cli.File)        // print the argument, or what blocks it
  | retry(folder: cli.File, Retry)  // forget failed attempts

data Init {
  attempts: Attempts = 3,  // how many of each solver's attempts at a claim may fail
  solvers: cli.AnyText?,   // the solvers' names, in the order of their turns
}

data Enlist {
  attempts: AttemptsOrZero?,  // how many of its attempts at a claim may fail, if not as for init
}

data Route {
  note: Text = "",  // why the steps are enough
}

data Work {
  solver: cli.Setting,  // the program to run, with these ARGUMENTS
  timeout: TimeLimit?,  // how long one attempt may take
  name: cli.AnyText?,   // which of the folder's solvers this is
  no_wait: Bool,        // end when there's nothing to take
}

data Retry {
  name: cli.AnyText?,  // forget only this solver's
}

type TimeLimit = Duration where it > 0s, "has to be above 0s"
type Steps = List<Statement> where it.size > 0

Command is cli.Cli
Init is cli.Cli { attempts as "--attempts N", solvers as "--solvers NAME,NAME" }
Enlist is cli.Cli { attempts as "--attempts N" }
Retry is cli.Cli { name as "--as NAME" }
Route is cli.Cli { note as "--note TEXT" }

Work is cli.Cli {
  solver as "--solver PROGRAM", timeout as "--timeout DURATION", name as "--as NAME"
}

const trouble = 2

table exit_code(verdict: Verdict) -> u8 {
  :proved  => 0
  :blocked => 1
  :open    => 3
}

spec fn is_exit_code_for(web: Web, code: u8) -> Bool {
  (code == 0 and is_verdict_on(web, :proved))
    or (code == 1 and is_verdict_on(web, :blocked))
    or (code == 3 and is_verdict_on(web, :open))
}

// These aren't left to cli, whose messages never show the value that was wrong.
type BadName = malformed(Text) | repeated(Text)

BadName is Shown {
  fn text(self) -> LogLine {
    match self {
      :malformed(name) =>
        "the name {name} has to be an ASCII letter and then any ASCII letters, digits and hyphens"
      :repeated(name) => "the solver {name} is listed twice"
    }
  }
}

fn parse_name(text: Str) -> SolverName { SolverName.of(text) else fail BadName.malformed(text) }

fn parse_names(text: Str) -> List<SolverName> {
  var names = Set<SolverName>()
  for name in text.split(',') {
    if not names.add(parse_name(name)) { fail BadName.repeated(name) }
  }

  names.keys()
}

fn enlist(folder: Path, name: SolverName, attempts: AttemptsOrZero?) {
  var shared_web = journal.open(folder)
  allowance = Allowance { solver: name, attempts: attempts else shared_web.web.usual_attempts }
  shared_web.record(:enlisted(allowance))
}

fn add_route(folder: Path, goal: Statement, proposal: Proposal) -> u8 {
  var shared_web = journal.open(folder)
  if proposal.assumes(goal) {
    return io.report(
      trouble,
      "proofweb: the route is circular, since its claim is one of its steps",
    )
  }

  shared_web.record(:proposed(Proposed { goal, routes: [proposal] }))
  0
}

// Text that can't be a claim is refused here and not by cli, so that the message names the claim.
fn withdraw(folder: Path, claim_text: Str, step_texts: [Text]) {
  claim if succeeds { journal.Journal.record returned _ }
  claim before journal.Journal.record(_, event) {
    event is :withdrawn(named)
      and named.goal == claim_text
      and named.steps.size == step_texts.size
      and every at, step in named.steps { step == step_texts[at] }
  }

  var shared_web = journal.open(folder)
  goal = Statement.of(claim_text) else fail UnknownGoal { statement: claim_text }
  steps = step_texts.map(text => {
    Statement.of(text) else fail UnknownRoute { statement: goal, is_direct: false }
  })

  shared_web.record(:withdrawn(Withdrawn { goal, steps }))
}

fn retry(folder: Path, name: SolverName?) {
  var shared_web = journal.open(folder)
  shared_web.record(
    if name is some(solver) { :retried_solver(RetriedSolver { solver }) } else { :retried }
  )
}

fn work(folder: Path, chosen: Solver, no_wait: Bool) -> u8 {
  (web, received) = sockets.until_signal([:int, :term, :hup], solver.grace * 3, () => {
    worker.run(folder, chosen, no_wait)
  })

  if received is some(signal) {
    Signals.exit_with_signal(signal)
    return trouble
  }

  print_report(folder, web)
}

fn print_report(folder: Path, web: Web) -> u8 {
  claim before io.write_stdout(_) { journal.sync(folder) returned _ }
  claim before io.write_stdout(printed) {
    any verdict: Verdict {
      is_verdict_on(web, verdict) and printed.starts_with(report.heading(verdict))
    }
  }

  claim if succeeds { io.write_stdout returned _ and is_exit_code_for(web, result) }

  journal.sync(folder)
  needs = Needs.of(web)
  busy = locks.held(folder, needs.needed_goals())
  io.write_stdout(report.text(web, needs, busy))
  exit_code(needs.verdict())
}

fn run(command: Command) -> u8 {
  match command {
    :init(folder, theorem, options) => {
      solvers = parse_names(options.solvers?.text() else default_solver)
      journal.create(folder.path(), theorem, options.attempts, solvers)
    }
    :enlist(folder, name, options) =>
      enlist(folder.path(), parse_name(name.text()), options.attempts)
    :route(folder, goal, steps, options) => {
      return add_route(folder.path(), goal, Proposal { steps, note: options.note })
    }
    :withdraw(folder, goal, steps) =>
      withdraw(folder.path(), goal.text(), steps.map(step => step.text()))
    :work(folder, arguments, options) => {
      name = parse_name(options.name?.text() else default_solver)
      time_limit = options.timeout else forever
      chosen = Solver { name, program: options.solver, arguments, time_limit }
      return work(folder.path(), chosen, options.no_wait)
    }
    :report(folder) => return print_report(folder.path(), journal.open(folder.path()).web)
    :retry(folder, options) =>
      retry(folder.path(), options.name.map(name => parse_name(name.text())))
  }

  0
}

fn main() -> u8 {
  claim after cli.read<Command>(_, _, _, _, _) returned :report(_) {
    result == trouble
      or any journal.open(_) returned opened { is_exit_code_for(opened.web, result) }
  }

  claim after cli.read<Command>(_, _, _, _, _) returned :work(_, _, _) {
    result == trouble or any worker.run(_, _, _) returned web { is_exit_code_for(web, result) }
  }

  command = cli.read<Command>("proofweb") catch e { return cli.report(e) }
  run(command) catch e { io.report(trouble, "proofweb: {e}") }
}
