// The command line. README.md describes the commands and their exit codes.
import cli
import io
import ./journal
import ./needs { Needs, Verdict }
import ./proof_web { Attempts, Proposal, Proposed, Statement }
import ./report

// Lets independent solvers work on the pieces of a proof in a shared folder.
type Command =
  | init(folder: cli.File, theorem: Statement, Init)  // start a folder for a theorem
  | route(folder: cli.File, statement: Statement, steps: Steps, Route)  // add a route to a claim
  | report(folder: cli.File)  // print the argument, or what blocks it

data Init {
  attempts: Attempts = 3,  // how many attempts at a claim may fail
}

data Route {
  note: Text = "",  // why the steps are enough
}

type Steps = List<Statement> where it.size > 0

Command is cli.Cli
Init is cli.Cli { attempts as "--attempts N" }
Route is cli.Cli { note as "--note TEXT" }

const trouble = 2

table exit_code(verdict: Verdict) -> u8 {
  :proved  => 0
  :blocked => 1
  :open    => 3
}

fn add_route(folder: Path, goal: Statement, proposal: Proposal) -> u8 {
  var shared_web = journal.open(folder)
  if proposal.assumes(goal) {
    return io.report(
      trouble,
      "proofweb: the route is circular, since its claim is one of its steps",
    )
  }

  shared_web.record(:proposed(Proposed { goal, routes: [proposal] }))
  0
}

fn print_report(folder: Path) -> u8 {
  web = journal.open(folder).web
  needs = Needs.of(web)
  io.write_stdout(report.text(web, needs, []))
  exit_code(needs.verdict())
}

fn run(command: Command) -> u8 {
  match command {
    :init(folder, theorem, options) => journal.create(folder.path(), theorem, options.attempts)
    :route(folder, goal, steps, options) => {
      return add_route(folder.path(), goal, Proposal { steps, note: options.note })
    }
    :report(folder) => return print_report(folder.path())
  }

  0
}

fn main() -> u8 {
  command = cli.read<Command>("proofweb") catch e { return cli.report(e) }
  run(command) catch e { io.report(trouble, "proofweb: {e}") }
}
