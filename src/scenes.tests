// Helpers for tests that run real workers on a simulated machine. Its folder w has the theorem T,
// and its solver follows a script.
import io
import tasks
import server/scenarios {
  CommandResult, HostProcess, main_host, read_file, run_command, start_command, wait,
}
import ./main
import ./sketches { Name }

// Each argument is a rule such as "T,2,route A B|route C": a goal, the seconds to think, and the
// answer. It gives up on any other goal. It notes each goal in the file "asked".
fn scripted_solver() -> u8 {
  question = io.read_stdin().utf8_lossy()
  goal = question.lines()[0].trim_prefix("claim ")
  _lock = io.lock("solving-{goal}", 0s) catch io.Error { reason: :busy, .. } {
    panic("two solvers have {goal} at once")
  }

  io.append_lines("asked", "{goal}\n")
  rules = Env.args().map(argument => "{argument}".split(',').map(part => Text(part)))
  [_, seconds, answer] = rules.first_where(rule => rule[0] == goal) else {
    io.write_stdout("gave-up\n")
    return 0
  }

  _ = tasks.sleep(Duration.from_seconds(seconds.to_int() else panic("a number of seconds")))
  for part in answer.split('|') {
    (word, rest) = part.cut(' ')
    if word == "exit" { return 7 }
    if word == "route" {
      io.write_stdout(
        "route\n" + (rest else "").words().map(step => "step {step}\n").join("") + "end\n"
      )
    } else {
      io.write_stdout("{part}\n")
    }
  }

  0
}

pub fn with_theorem(scene: fn()) { with_folder("--attempts 2", scene) }

pub fn with_folder(options: Str, scene: fn()) {
  scenarios.run(
    main.main,
    autostart: false,
    other_programs: _ => scripted_solver() catch _ { 1 },
    () => {
      expect run_command("init w T {options}") == CommandResult {}
      scene()
    },
  )
}

pub fn work(rules: Str) -> CommandResult { run_command("work w --solver solver {rules}") }
pub fn start_worker(rules: Str) -> HostProcess { start_command("work w --solver solver {rules}") }
pub fn asked() -> Text { (read_file("asked") else "").lines().join(" ") }
pub fn report() -> Text { run_command("report w").stdout }

// Starts a worker for each set of rules, one by one, so that they take the goals in a known order.
pub fn start_in_order(rule_sets: [Str]) -> List<HostProcess> {
  rule_sets.map(rules => {
    worker = start_worker(rules)
    wait(200ms)
    worker
  })
}

// Each is a goal and then its steps, as in "T A B".
pub fn add_routes(routes: [Text]) {
  for operands in routes { expect run_command("route w {operands}") == CommandResult {} }
}

// Keeps the workers from locking the journal for as long as `scene` runs.
pub fn with_journal_held(scene: fn()) {
  main_host().run_function(() => {
    _lock = io.lock("w/journal")
    scene()
  })
}

// What a solver always says of one goal.
pub type Knowledge = proof | nothing | one_route(Name, Name) | two_routes(Name, Name, Name)

pub fn Knowledge.routes(self) -> List<List<Name>> {
  match self {
    :proof => [[]]
    :nothing => []
    :one_route(first, second) => [[first, second]]
    :two_routes(only, first, second) => [[only], [first, second]]
  }
}

pub fn statement_of(goal: Name) -> Text { goal.name.upper_ascii() }

pub fn rule_for(goal: Name, knowledge: Knowledge) -> Text {
  answer = match knowledge {
    :proof => "proved"
    :nothing => "gave-up"
    else => knowledge.routes()
      .map(steps => "route " + steps.map(step => statement_of(step)).join(" "))
      .join("|")
  }

  "'{statement_of(goal)},{1 + Int(goal) % 2},{answer}'"
}
