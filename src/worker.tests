// These tests run real workers on a simulated machine, with the solver of scenes.tests.
import exec
import io
import sim
import unix
import server/scenarios {
  CommandResult, HostProcess, main_host, read_file, run_command, start_command, wait,
}
import ./scenes {
  Knowledge, add_routes, asked, report, rule_for, start_in_order, start_worker, statement_of,
  with_folder, with_theorem, work,
}
import ./sketches { Name }

with scenarios

test "a worker follows the most promising route to a proof" {
  with_theorem(() => {
    expect work("'T,0,route A B C|route D E' 'D,0,proved by ring' E,0,proved") == CommandResult {
      stdout: "Proved: T\n\n1. D\n   Directly: by ring\n2. E\n   Directly\n3. T\n   From 1, 2\n",
      stderr: "T: trying\nT: split\nD: trying\nD: proved\nE: trying\nE: proved\n",
    }

    expect work("").exit_code == 0 and asked() == "T D E"
  })
}

test "a route is abandoned when one step runs out of attempts" {
  with_theorem(() => {
    result = work("'T,0,route A B'")
    expect asked() == "T A A T T" and result.exit_code == 1
    expect result.stdout == """
      Blocked: T

      1. [stuck] A
         2 attempts failed, the last because it gave up
      2. [stuck] T
         2 attempts failed, the last because its routes were circular or already blocked
         A route is blocked by 1

      """
  })
}

test "a solver that argues in a circle proves nothing, and the work ends" {
  rules = each(
    "'T,0,route T'",
    "'T,0,route A' 'A,0,route T X'",
    "'T,0,route A B' 'A,0,route B' 'B,0,route A'",
  )
  with_theorem(() => {
    expect work("{rules} X,0,proved").exit_code == 1 and not asked().contains("X")
  })
}

test "a solver that crashes, babbles or hangs has failed" {
  (rule, reason) = each(
    ("T,0,proved|exit", "it exited with code 7"),
    ("T,0,hello", "it printed a line that isn't part of an answer"),
    ("T,0,", "it printed no answer"),
    ("T,60,proved", "it took over 2s"),
  )
  with_theorem(() => {
    expect work("--timeout 2s '{rule}'").stdout
      == "Blocked: T\n\n1. [stuck] T\n   2 attempts failed, the last because {reason}\n"
  })
}

test "an answer that came in time counts, though its worker was suspended until after the limit" {
  with_theorem(() => {
    worker = start_worker("--timeout 2s T,1,proved")
    wait(500ms)
    worker.signal(:stop)
    wait(5s)
    worker.signal(:cont)
    expect worker.wait_for_exit(1s) == 0 and worker.stderr() == "T: trying\nT: proved\n"
  })
}

type Tenths = Int where 0 <= it <= 40

test "a solver is on time or late by its own speed, whenever its worker is suspended" (
  suspend_after: Tenths,
  suspend_for: Tenths,
) {
  (seconds, news) = each((1, "proved"), (60, "failed, because it took over 2s"))
  with_theorem(() => {
    worker = start_in_order(["--timeout 2s T,{seconds},proved"])[0]
    wait(100ms * suspend_after)
    for (signal, tenths) in [(unix.SignalKind.stop, suspend_for), (:cont, 25)] {
      if worker.exit_code() is none { worker.signal(signal) }
      wait(100ms * tenths)
    }

    expect worker.stderr().starts_with("T: trying\nT: {news}\n")
  })
}

test "a solver that can't be run costs no attempt" {
  with_theorem(() => {
    Exec.only_scripts = true
    result = work("")
    expect result.exit_code == 2 and result.stderr.contains("can't run the solver")
    expect report() == "Open: T\n\n1. [ready] T\n"
  })
}

test "a solver that isn't a program costs no attempt" {
  with_theorem(() => {
    Exec.register("solver", exec.Script { runnable: false })
    result = work("")
    expect result.exit_code == 2 and result.stderr.ends_with("it isn't a program\n")
    expect report() == "Open: T\n\n1. [ready] T\n"
  })
}

test "workers take different goals, and one with nothing to do waits for the result" {
  with_theorem(() => {
    workers = [1, 2, 3].map(_ => start_worker("'T,1,route A B' A,3,proved B,3,proved"))
    wait(2s)
    expect report().contains("[running] A") and report().contains("[running] B")
    expect workers.all(worker => worker.wait_for_exit(3s) == 0)
    expect asked() == "T A B" or asked() == "T B A"
  })
}

test "work stops when another route proves its goal, and the worker moves on" {
  with_theorem(() => {
    add_routes(["T A B C", "A X", "A Y"])
    workers = start_in_order(["B,0,proved C,9,proved", "X,60,proved", "Y,1,proved"])
    wait(2s)
    expect workers[1].stderr() == "X: trying\nX: no longer needed\n"
    expect report().contains("[running] C")
    expect workers.all(worker => worker.wait_for_exit(9s) == 0)
  })
}

test "a shared step is worked on until its last open route ends, and that isn't a failure" {
  with_theorem(() => {
    add_routes(["T S A", "T S B"])
    workers = start_in_order(["S,60,proved T,60,proved", "A,0,gave-up B,2,gave-up T,60,proved"])
    wait(3s)
    expect report().contains("[stuck] A") and workers[0].stderr() == "S: trying\n"
    wait(2s + shutdown_time * 4)  // A and B each fail twice.
    expect workers[0].stderr().starts_with("S: trying\nS: no longer needed\n")

    add_routes(["T S"])
    expect report().contains("] S\n4. [running] T\n")
  })
}

test "a solver carries on when its goal is given a route, since it's still needed" {
  with_theorem(() => {
    worker = start_worker("T,5,proved")
    wait(1s)
    add_routes(["T A"])
    wait(1s)
    expect report() == "Open: T\n\n1. [ready] A\n2. [running] T\n   A route needs 1\n"
    expect worker.wait_for_exit(5s) == 0 and worker.stderr() == "T: trying\nT: proved\n"
  })
}

test "a solver carries on when a more promising route turns up" {
  with_theorem(() => {
    add_routes(["T A B"])
    worker = start_worker("A,5,proved C,0,proved")
    wait(1s)
    add_routes(["T C"])
    expect worker.wait_for_exit(5s) == 0
    expect worker.stderr()
      == "A: trying\nA: proved\nB: trying\nB: failed, because it gave up\n"
        + "C: trying\nC: proved\n"
  })
}

test "a dead worker's goal reopens, however often, without a failed attempt" {
  signal = each(unix.SignalKind.kill, :term, :int, :hup)
  with_theorem(() => {
    for _ in 0..3 {
      worker = start_worker("T,60,gave-up")
      wait(1s)
      expect report() == "Open: T\n\n1. [running] T\n"
      worker.signal(signal)
      expect worker.wait_for_exit(5s) == Int(signal.exit_code())
      expect report() == "Open: T\n\n1. [ready] T\n"
    }
  })
}

test "a waiting worker takes over from a dead one" {
  with_theorem(() => {
    workers = start_in_order(["T,60,gave-up", "T,0,proved"])
    expect asked() == "T"
    workers[0].signal(:kill)
    expect workers[1].wait_for_exit(1s) == 0 and asked() == "T T"
  })
}

test "a solver that dies just before its worker hasn't failed" {
  with_theorem(() => {
    worker = start_worker("T,1,exit")
    wait(1100ms)
    worker.signal(:term)
    expect worker.wait_for_exit(1s) == 143 and report() == "Open: T\n\n1. [ready] T\n"
  })
}

test "a solver that gives up as it's shut down, just before its worker, hasn't failed" {
  with_theorem(() => {
    worker = start_worker("'T,1,gave-up interrupted'")
    wait(1100ms)
    worker.signal(:term)
    expect worker.wait_for_exit(1s) == 143 and report() == "Open: T\n\n1. [ready] T\n"
  })
}

// A line that a solver may print, or "exit" for an error code.
table Utterance  | text: Str {
  proof          | "proved"
  surrender      | "gave-up"
  new_route      | "route A"
  circular_route | "route T"
  half_a_route   | "step A"
  noise          | "Terminated"
  error          | "exit"
}

type Delay = Int where 0 <= it <= 200

test "whatever a solver's last words are, a worker that's stopped just then counts no failure" (
  words: [Utterance?; 2],
  delay_ms: Delay,
) {
  signal = each(unix.SignalKind.kill, :term)
  answer = words.filter_map(word => word?.text).join("|")
  with_theorem(() => {
    worker = start_worker("'T,1,{answer}'")
    wait(1s + 1ms * delay_ms)
    if worker.exit_code() is none { worker.signal(signal) }
    expect worker.wait_for_exit(5s) is not none and not report().contains("failed")
  })
}

// Keeps the workers from locking the journal for as long as `scene` runs.
fn with_journal_held(scene: fn()) {
  main_host().run_function(() => {
    _lock = io.lock("w/journal")
    scene()
  })
}

test "an answer that has come is kept, though its worker is stopped before it can record it" {
  signal = each(unix.SignalKind.term, :int, :hup)
  (answer, recorded) =
    each(("proved", "Proved: T"), ("route A", "A route needs 1"), ("gave-up", "1 attempt failed"))
  with_theorem(() => {
    worker = start_worker("'T,1,{answer}'")
    wait(500ms)
    with_journal_held(() => {
      wait(1s)
      worker.signal(signal)
      wait(1s)
    })

    expect worker.wait_for_exit(1s) == Int(signal.exit_code())
    expect report().contains(recorded) and asked() == "T"
  })
}

test "a goal stays locked until its answer is recorded" {
  with_theorem(() => {
    workers = start_in_order(["T,1,proved", "T,0,gave-up"])
    with_journal_held(() => {
      wait(2s)
      expect locks.held("w", [0]) == [0]
    })

    expect workers.all(worker => worker.wait_for_exit(1s) == 0) and asked() == "T"
  })
}

const provable = "'T,0,route A B|route B C' A,0,proved 'B,0,route A' 'C,0,route T'"

test "in whatever order workers run, they agree on the proof and repeat no work" {
  with_theorem(() => {
    results = simulate(only: [], () => tasks.map_index(3, _ => work(provable)))
    outline = "Proved: T\n\n1. A\n   Directly\n2. B\n   From 1\n3. T\n   From 1, 2\n"
    expect results.all(result => result.exit_code == 0 and result.stdout == outline)
    expect ["T", "A", "B"].all(goal => asked().count(goal) == 1)
  })
}

fn is_provable(known: [Knowledge], goal: Name, above: [Name] = []) -> Bool {
  not above.has(goal) and known[Int(goal)].routes()
    .any(steps => { steps.all(step => is_provable(known, step, above + [goal])) })
}

type Tick = Int where 0 <= it < 12

test "workers prove the theorem just if their solver knows enough, though one is killed" (
  known: [Knowledge; 6],
  kill_at: Tick,
) {
  set_time_limit(120s)
  rules = Name.all.map(goal => rule_for(goal, known[Int(goal)])).join(" ")
  with_theorem(() => {
    workers = start_in_order([rules, rules, rules])
    wait(300ms * kill_at)
    if workers[0].exit_code() is none { workers[0].signal(:kill) }
    for worker in workers[1..] {
      expect worker.wait_for_exit(60s) == if is_provable(known, :t) { 0 } else { 1 }
      expect worker.stdout() == report()
    }

    // Neither the death nor any canceled work has counted against a goal.
    failed = (read_file("w/journal") else "").lines().filter(line => line.contains(`"failed"`))
    for goal in Name.all.filter(goal => known[Int(goal)] is :proof) {
      expect not failed.any(line => line.contains(`"goal":"` + statement_of(goal)))
    }
  })
}

// Runs a worker with these kinds of fault, and returns the reasons that the report then gives for
// failed attempts. What the worker said it had proved has to last, and a second one has to finish.
fn failures_after(kinds: [sim.FaultKind]) -> List<Text> {
  // This solver has no files of its own, which a failing disk could make it fail on.
  Exec.register("solver", exec.Script { steps: [:read_to_end, :stdout("proved\n")] })
  add_routes(["T A B"])
  log = simulate(only: kinds, () => work("")).stderr
  after = report()
  if log.contains("A: proved") { expect not after.contains("] A") }
  if not after.starts_with("Blocked") { expect work("").exit_code == 0 }
  after.lines().filter_map(line => line.cut_text("the last because ").1).map(reason => Text(reason))
}

test "a crash, a power cut or a full disk loses no result, and costs no attempt" {
  set_time_limit(120s)
  with_theorem(() => {
    expect failures_after([:crash, :power_loss, :disk_full, :cut_short]).is_empty()
  })
}

// Besides failing the disk, `:error` kills a solver whose worker lives, or makes it exit with 1.
test "a failing disk loses no result, and only the solver's own failures count" {
  set_time_limit(120s)
  with_theorem(() => {
    for reason in failures_after([:error]) {
      expect reason is "it was killed by signal 9" | "it exited with code 1"
    }
  })
}

test "after a retry, another solver can finish a blocked proof" {
  with_theorem(() => {
    expect work("'T,0,route A B' A,0,proved").exit_code == 1
    expect work("B,0,proved").exit_code == 1
    expect run_command("retry w") == CommandResult {}
    expect work("B,0,proved").exit_code == 0 and asked() == "T A B B T T B"
  })
}

const fast_and_slow = "--solvers fast,slow --attempts 2"

test "a quick solver that gives up doesn't block a slow one, whichever starts first" {
  (fast, slow) = ("--as fast", "--as slow T,9,proved")
  rule_sets = each([fast, slow], [slow, fast])
  with_folder(fast_and_slow, () => {
    workers = start_in_order(rule_sets)
    expect workers.all(worker => worker.wait_for_exit(15s) == 0) and asked() == "T T T"
  })
}

test "new steps begin with the first solver, whoever proposed them" {
  with_folder(fast_and_slow, () => {
    workers = start_in_order(["--as slow 'T,0,route A B' B,0,proved", "--as fast A,0,proved"])
    expect workers.all(worker => worker.wait_for_exit(5s) == 0) and asked() == "T T T A B B B"
    expect report()
      == "Proved: T\n\n1. A\n   Directly, by fast\n2. B\n   Directly, by slow\n"
        + "3. T\n   From 1, 2, by slow\n"
  })
}

test "a worker that has locked a goal leaves it if the turn has just passed" {
  with_folder("--solvers fast,slow --attempts 1", () => {
    simulate(only: [], () => {
      workers = ["--as fast", "--as fast", "--as slow T,0,proved"].map(rules => start_worker(rules))
      expect workers.all(worker => worker.wait_for_exit(60s) == 0) and asked() == "T T"
    })
  })
}

test "enlist gives a solver the allowance from init, unless it's told another" {
  with_theorem(() => {
    for options in ["default --attempts 0", "slow --attempts 5", "slow"] {
      expect run_command("enlist w {options}") == CommandResult {}
    }

    expect work("--as slow").exit_code == 1 and asked() == "T T"
  })
}

test "an attempt goes on when its turn is moved, and its result counts as usual" {
  (answer, recorded) = each(
    ("proved", "Directly, by fast"),
    ("route A", "A route needs 1"),
    ("gave-up", "fast: 1 attempt failed, the last because it gave up"),
    ("route T", "fast: 1 attempt failed, the last because its routes were circular"),
  )
  with_folder(fast_and_slow, () => {
    _workers = start_in_order(["--as fast 'T,3,{answer}'", "--as slow T,60,proved A,60,proved"])
    expect run_command("enlist w fast --attempts 0") == CommandResult {}
    wait(2s)
    expect report() == "Open: T\n\n1. [running] T\n" and asked() == "T"
    wait(2s)
    expect report().contains(recorded) and not report().contains("slow:")
  })
}

test "an attempt is canceled if enlist leaves its goal stuck, and that isn't a failure" {
  with_theorem(() => {
    worker = start_in_order(["T,60,proved"])[0]
    expect run_command("enlist w default --attempts 0") == CommandResult {}
    expect worker.wait_for_exit(5s) == 1 and worker.stdout() == "Blocked: T\n\n1. [stuck] T\n"
  })
}

test "a retry gives the turn back, but not the goal while another solver has it" {
  retry = each("retry w", "retry w --as fast")
  with_folder(fast_and_slow, () => {
    workers = start_in_order(["--as fast", "--as slow T,5,proved"])
    wait(1s)
    expect run_command(retry) == CommandResult {}
    expect report() == "Open: T\n\n1. [running] T\n"
    expect workers.all(worker => worker.wait_for_exit(9s) == 0) and asked() == "T T T"
    expect report() == "Proved: T\n\n1. T\n   Directly, by slow\n"
  })
}

test "a retry of one solver gives only that one more attempts" {
  with_folder(fast_and_slow, () => {
    expect start_in_order(["--as fast", "--as slow"]).all(worker => worker.wait_for_exit(5s) == 1)
    expect run_command("retry w --as slow") == CommandResult {}
    expect report()
      == "Open: T\n\n1. [ready for slow] T\n"
        + "   fast: 2 attempts failed, the last because it gave up\n"
  })
}

test "a worker waits for solvers that have no worker, and says whose turn it is just once" {
  with_folder("--solvers fast,mid,slow --attempts 1", () => {
    slow = start_in_order(["--as slow B,0,proved"])[0]
    add_routes(["T A B"])
    wait(5s)
    expect slow.stderr() == "every ready claim is for fast\n"

    _fast = start_worker("--as fast A,0,gave-up B,2,gave-up")
    wait(5s)
    expect slow.exit_code() is none
    expect slow.stderr().lines()[1..]
      == ["every ready claim is for fast or mid", "every ready claim is for mid"]
  })
}

test "a worker says again whose turn it is after an attempt of its own" {
  with_folder(fast_and_slow, () => {
    slow = start_in_order(["--as slow 'T,0,route A'", "--as fast A,60,proved"])[0]
    wait(5s)
    expect slow.stderr()
      == "every ready claim is for fast\nT: trying\nT: split\nevery ready claim is for fast\n"
  })
}

test "a worker doesn't speak of other solvers while a ready goal is its own solver's" {
  with_folder(fast_and_slow, () => {
    add_routes(["T A B"])
    _first = start_worker("--as fast A,0,gave-up B,60,proved")
    wait(2s)
    second = start_worker("--as fast")
    wait(2s)
    expect report().contains("[ready for slow] A") and second.stderr() == ""
  })
}

test "with --no-wait, a worker does all that's its own, and then reports" {
  with_folder(fast_and_slow, () => {
    result = work("--as fast --no-wait 'T,0,route A B' B,0,proved")
    expect asked() == "T A A B" and result.exit_code == 3 and result.stdout == report()
    expect result.stderr.ends_with("\nevery ready claim is for slow\n")

    (rule, exit_code) = each(("A,0,proved", 0), ("A,0,gave-up", 3))
    expect work("--as slow --no-wait {rule}").exit_code == exit_code
  })
}

test "with --no-wait, a worker doesn't wait for a goal that's running" {
  with_theorem(() => {
    _first = start_in_order(["T,60,proved"])
    expect work("--no-wait")
      == CommandResult { exit_code: 3, stdout: "Open: T\n\n1. [running] T\n" }
  })
}

test "with --no-wait, a worker doesn't take a report's look at a lock for another's work" {
  with_theorem(() => {
    var workers = List<HostProcess>()
    main_host().run_function(() => {
      io.make_folders("w/locks")
      look = io.open_to_write("w/locks/0")
      look.lock(shared: true)
      workers = start_in_order(["--no-wait"])
      look.unlock()
    })

    expect workers[0].wait_for_exit(5s) == 1 and asked() == "T T"
  })
}

test "workers prove the theorem just if their solvers know enough between them" (
  fast: [Knowledge; 6],
  slow: [Knowledge; 6],
) {
  set_time_limit(120s)
  var provable_goals = Set<Name>()
  for _ in Name.all {
    for goal in Name.all {
      routes = fast[Int(goal)].routes() + slow[Int(goal)].routes()
      if routes.any(steps => steps.all(step => provable_goals.has(step))) {
        provable_goals.add(goal)
      }
    }
  }

  fast_rules = "--as fast " + Name.all.map(goal => rule_for(goal, fast[Int(goal)])).join(" ")
  slow_rules = "--as slow " + Name.all.map(goal => rule_for(goal, slow[Int(goal)])).join(" ")
  with_folder("--solvers fast,slow --attempts 1", () => {
    for worker in start_in_order([slow_rules, fast_rules, fast_rules]) {
      expect worker.wait_for_exit(120s) == if provable_goals.has(:t) { 0 } else { 1 }
    }
  })
}

fn withdraw(operands: Str) {
  expect run_command("withdraw w {operands}") == CommandResult {}
}

test "withdrawing a route stops the work that only it needed, and that isn't a failure" {
  with_theorem(() => {
    add_routes(["T S A B", "T S", "B C"])
    workers = start_in_order(["S,5,proved", "A,60,proved", "C,60,proved"])
    withdraw("T A B S")
    wait(1s)
    expect workers.map(worker => worker.stderr())
      == ["S: trying\n", "A: trying\nA: no longer needed\n", "C: trying\nC: no longer needed\n"]

    add_routes(["T A C"])
    expect not report().contains("failed")
    expect workers.all(worker => worker.wait_for_exit(9s) == 0)
  })
}

test "a worker that's running takes up a goal whose proof is withdrawn" {
  with_theorem(() => {
    add_routes(["T A B"])
    workers = start_in_order(["'A,0,proved wrong' B,5,proved", "'A,0,proved right'"])
    withdraw("A")
    expect workers.all(worker => worker.wait_for_exit(9s) == 0) and asked() == "A B A"
    expect workers.all(worker => worker.stdout().contains("1. A\n   Directly: right\n"))
  })
}

test "a failure that comes after its route was withdrawn counts only if its goal is still needed" {
  (other_route, is_counted) = each(("B", false), ("A B C", true))
  answer = each("gave-up", "exit")
  with_theorem(() => {
    add_routes(["T A", "T {other_route}"])
    worker = start_in_order(["A,1,{answer} B,60,proved C,60,proved"])[0]

    // So the solver ends before its worker can stop it.
    worker.signal(:stop)
    withdraw("T A")
    wait(2s)
    worker.signal(:cont)
    wait(1s)
    add_routes(["T A"])
    expect report().contains("1 attempt failed") == is_counted
  })
}

test "a failure isn't counted if its route is withdrawn while the claim still shows as running" {
  delay_ms = each(950, 1000, 1050, 1200)
  with_theorem(() => {
    add_routes(["T A"])
    worker = start_worker("A,1,gave-up T,0,proved")
    wait(1ms * delay_ms)
    withdraw("T A")
    expect worker.wait_for_exit(5s) == 0
    expect worker.stderr() == "A: trying\nA: no longer needed\nT: trying\nT: proved\n"
  })
}

test "a failure isn't excused by the withdrawal of another route, or by one before the attempt" {
  with_folder("--attempts 1", () => {
    add_routes(["T A B", "T C"])
    withdraw("T A B")
    add_routes(["T A B"])
    workers = start_in_order(["C,60,proved", "A,2,gave-up", "B,2,gave-up"])
    withdraw("T C")

    // A's failure ends the route just before B's is counted.
    expect workers.all(worker => worker.wait_for_exit(9s) == 1)
    expect report().contains("[stuck] A") and report().contains("[stuck] B")
  })
}

test "a solver's route can be withdrawn at any point in its worker's run, and costs no attempt" {
  operation = each(1..=150)
  with_theorem(() => {
    Exec.register("solver", exec.Script { steps: [:read_to_end, :stdout("route\nstep A\nend\n")] })

    // A is proved already, so one attempt at T is enough.
    main_host().run_function(() => {
      var shared_web = journal.open("w")
      for event in [sketches.route("T", ["A", "B"]), sketches.route("A", [])] {
        shared_web.record(event)
      }

      shared_web.record(sketches.withdrawal("T", ["A", "B"]))
    })

    (result, withdrawal) =
      sim.pause_at_file_operation(operation, 2s, () => work(""), _ => run_command("withdraw w T A"))

    if operation == 150 { expect withdrawal is none }  // So no operation was left out.
    expect result.exit_code == 0 and not result.stderr.contains("failed")
  })
}
