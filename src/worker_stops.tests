// Workers that are stopped or killed, or whose machine fails, lose no result and cost no attempt.
import exec
import sim
import unix
import server/scenarios { read_file, wait }
import ./scenes {
  Knowledge, add_routes, asked, report, rule_for, start_in_order, start_worker, statement_of,
  with_journal_held, with_theorem, work,
}
import ./sketches { Name }

with scenarios

test "a dead worker's goal reopens, however often, without a failed attempt" {
  signal = each(unix.SignalKind.kill, :term, :int, :hup)
  with_theorem(() => {
    for _ in 0..3 {
      worker = start_worker("T,60,gave-up")
      wait(1s)
      expect report() == "Open: T\n\n1. [running] T\n"
      worker.signal(signal)
      expect worker.wait_for_exit(5s) == Int(signal.exit_code())
      expect report() == "Open: T\n\n1. [ready] T\n"
    }
  })
}

test "a waiting worker takes over from a dead one" {
  with_theorem(() => {
    workers = start_in_order(["T,60,gave-up", "T,0,proved"])
    expect asked() == "T"
    workers[0].signal(:kill)
    expect workers[1].wait_for_exit(1s) == 0 and asked() == "T T"
  })
}

test "a solver that dies just before its worker hasn't failed" {
  with_theorem(() => {
    worker = start_worker("T,1,exit")
    wait(1100ms)
    worker.signal(:term)
    expect worker.wait_for_exit(1s) == 143 and report() == "Open: T\n\n1. [ready] T\n"
  })
}

test "a solver that gives up as it's shut down, just before its worker, hasn't failed" {
  with_theorem(() => {
    worker = start_worker("'T,1,gave-up interrupted'")
    wait(1100ms)
    worker.signal(:term)
    expect worker.wait_for_exit(1s) == 143 and report() == "Open: T\n\n1. [ready] T\n"
  })
}

// A line that a solver may print, or "exit" for an error code.
table Utterance  | text: Str {
  proof          | "proved"
  surrender      | "gave-up"
  new_route      | "route A"
  circular_route | "route T"
  half_a_route   | "step A"
  noise          | "Terminated"
  error          | "exit"
}

type Delay = Int where 0 <= it <= 200

test "whatever a solver's last words are, a worker that's stopped just then counts no failure" (
  words: [Utterance?; 2],
  delay_ms: Delay,
) {
  signal = each(unix.SignalKind.kill, :term)
  answer = words.filter_map(word => word?.text).join("|")
  with_theorem(() => {
    worker = start_worker("'T,1,{answer}'")
    wait(1s + 1ms * delay_ms)
    if worker.exit_code() is none { worker.signal(signal) }
    expect worker.wait_for_exit(5s) is not none and not report().contains("failed")
  })
}

test "an answer that has come is kept, though its worker is stopped before it can record it" {
  signal = each(unix.SignalKind.term, :int, :hup)
  (answer, recorded) =
    each(("proved", "Proved: T"), ("route A", "A route needs 1"), ("gave-up", "1 attempt failed"))
  with_theorem(() => {
    worker = start_worker("'T,1,{answer}'")
    wait(500ms)
    with_journal_held(() => {
      wait(1s)
      worker.signal(signal)
      wait(1s)
    })

    expect worker.wait_for_exit(1s) == Int(signal.exit_code())
    expect report().contains(recorded) and asked() == "T"
  })
}

fn is_provable(known: [Knowledge], goal: Name, above: [Name] = []) -> Bool {
  not above.has(goal) and known[Int(goal)].routes()
    .any(steps => { steps.all(step => is_provable(known, step, above + [goal])) })
}

type Tick = Int where 0 <= it < 12

test "workers prove the theorem just if their solver knows enough, though one is killed" (
  known: [Knowledge; 6],
  kill_at: Tick,
) {
  set_time_limit(120s)
  rules = Name.all.map(goal => rule_for(goal, known[Int(goal)])).join(" ")
  with_theorem(() => {
    workers = start_in_order([rules, rules, rules])
    wait(300ms * kill_at)
    if workers[0].exit_code() is none { workers[0].signal(:kill) }
    for worker in workers[1..] {
      expect worker.wait_for_exit(60s) == if is_provable(known, :t) { 0 } else { 1 }
      expect worker.stdout() == report()
    }

    // Neither the death nor any canceled work has counted against a goal.
    failed = (read_file("w/journal") else "").lines().filter(line => line.contains(`"failed"`))
    for goal in Name.all.filter(goal => known[Int(goal)] is :proof) {
      expect not failed.any(line => line.contains(`"goal":"` + statement_of(goal)))
    }
  })
}

// Runs a worker with these kinds of fault, and returns the reasons that the report then gives for
// failed attempts. What the worker said it had proved has to last, and a second one has to finish.
fn failures_after(kinds: [sim.FaultKind]) -> List<Text> {
  // This solver has no files of its own, which a failing disk could make it fail on.
  Exec.register("solver", exec.Script { steps: [:read_to_end, :stdout("proved\n")] })
  add_routes(["T A B"])
  log = simulate(only: kinds, () => work("")).stderr
  after = report()
  if log.contains("A: proved") { expect not after.contains("] A") }
  if not after.starts_with("Blocked") { expect work("").exit_code == 0 }
  after.lines().filter_map(line => line.cut_text("the last because ").1).map(reason => Text(reason))
}

test "a crash, a power cut or a full disk loses no result, and costs no attempt" {
  set_time_limit(120s)
  with_theorem(() => {
    expect failures_after([:crash, :power_loss, :disk_full, :cut_short]).is_empty()
  })
}

// Besides failing the disk, `:error` kills a solver whose worker lives, or makes it exit with 1.
test "a failing disk loses no result, and only the solver's own failures count" {
  set_time_limit(120s)
  with_theorem(() => {
    for reason in failures_after([:error]) {
      expect reason is "it was killed by signal 9" | "it exited with code 1"
    }
  })
}
