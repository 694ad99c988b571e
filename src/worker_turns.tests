// Workers of several solvers keep to their turns, while enlist and retry move those.
import server/scenarios { CommandResult, run_command, wait }
import ./scenes {
  Knowledge, add_routes, asked, report, rule_for, start_in_order, start_worker, with_folder,
  with_theorem, work,
}
import ./sketches { Name }

with scenarios

const fast_and_slow = "--solvers fast,slow --attempts 2"

test "a quick solver that gives up doesn't block a slow one, whichever starts first" {
  (fast, slow) = ("--as fast", "--as slow T,9,proved")
  rule_sets = each([fast, slow], [slow, fast])
  with_folder(fast_and_slow, () => {
    workers = start_in_order(rule_sets)
    expect workers.all(worker => worker.wait_for_exit(15s) == 0) and asked() == "T T T"
  })
}

test "new steps begin with the first solver, whoever proposed them" {
  with_folder(fast_and_slow, () => {
    workers = start_in_order(["--as slow 'T,0,route A B' B,0,proved", "--as fast A,0,proved"])
    expect workers.all(worker => worker.wait_for_exit(5s) == 0) and asked() == "T T T A B B B"
    expect report()
      == "Proved: T\n\n1. A\n   Directly, by fast\n2. B\n   Directly, by slow\n"
        + "3. T\n   From 1, 2, by slow\n"
  })
}

test "a worker that has locked a goal leaves it if the turn has just passed" {
  with_folder("--solvers fast,slow --attempts 1", () => {
    simulate(only: [], () => {
      workers = ["--as fast", "--as fast", "--as slow T,0,proved"].map(rules => start_worker(rules))
      expect workers.all(worker => worker.wait_for_exit(60s) == 0) and asked() == "T T"
    })
  })
}

test "workers prove the theorem just if their solvers know enough between them" (
  fast: [Knowledge; 6],
  slow: [Knowledge; 6],
) {
  set_time_limit(120s)
  var provable_goals = Set<Name>()
  for _ in Name.all {
    for goal in Name.all {
      routes = fast[Int(goal)].routes() + slow[Int(goal)].routes()
      if routes.any(steps => steps.all(step => provable_goals.has(step))) {
        provable_goals.add(goal)
      }
    }
  }

  fast_rules = "--as fast " + Name.all.map(goal => rule_for(goal, fast[Int(goal)])).join(" ")
  slow_rules = "--as slow " + Name.all.map(goal => rule_for(goal, slow[Int(goal)])).join(" ")
  with_folder("--solvers fast,slow --attempts 1", () => {
    for worker in start_in_order([slow_rules, fast_rules, fast_rules]) {
      expect worker.wait_for_exit(120s) == if provable_goals.has(:t) { 0 } else { 1 }
    }
  })
}

test "enlist gives a solver the allowance from init, unless it's told another" {
  with_theorem(() => {
    for options in ["default --attempts 0", "slow --attempts 5", "slow"] {
      expect run_command("enlist w {options}") == CommandResult {}
    }

    expect work("--as slow").exit_code == 1 and asked() == "T T"
  })
}

test "an attempt goes on when its turn is moved, and its result counts as usual" {
  (answer, recorded) = each(
    ("proved", "Directly, by fast"),
    ("route A", "A route needs 1"),
    ("gave-up", "fast: 1 attempt failed, the last because it gave up"),
    ("route T", "fast: 1 attempt failed, the last because its routes were circular"),
  )
  with_folder(fast_and_slow, () => {
    _workers = start_in_order(["--as fast 'T,3,{answer}'", "--as slow T,60,proved A,60,proved"])
    expect run_command("enlist w fast --attempts 0") == CommandResult {}
    wait(2s)
    expect report() == "Open: T\n\n1. [running] T\n" and asked() == "T"
    wait(2s)
    expect report().contains(recorded) and not report().contains("slow:")
  })
}

test "an attempt is canceled if enlist leaves its goal stuck, and that isn't a failure" {
  with_theorem(() => {
    worker = start_in_order(["T,60,proved"])[0]
    expect run_command("enlist w default --attempts 0") == CommandResult {}
    expect worker.wait_for_exit(5s) == 1 and worker.stdout() == "Blocked: T\n\n1. [stuck] T\n"
  })
}

test "a retry gives the turn back, but not the goal while another solver has it" {
  retry = each("retry w", "retry w --as fast")
  with_folder(fast_and_slow, () => {
    workers = start_in_order(["--as fast", "--as slow T,5,proved"])
    wait(1s)
    expect run_command(retry) == CommandResult {}
    expect report() == "Open: T\n\n1. [running] T\n"
    expect workers.all(worker => worker.wait_for_exit(9s) == 0) and asked() == "T T T"
    expect report() == "Proved: T\n\n1. T\n   Directly, by slow\n"
  })
}

test "a retry of one solver gives only that one more attempts" {
  with_folder(fast_and_slow, () => {
    expect start_in_order(["--as fast", "--as slow"]).all(worker => worker.wait_for_exit(5s) == 1)
    expect run_command("retry w --as slow") == CommandResult {}
    expect report()
      == "Open: T\n\n1. [ready for slow] T\n"
        + "   fast: 2 attempts failed, the last because it gave up\n"
  })
}

test "a worker waits for solvers that have no worker, and says whose turn it is just once" {
  with_folder("--solvers fast,mid,slow --attempts 1", () => {
    slow = start_in_order(["--as slow B,0,proved"])[0]
    add_routes(["T A B"])
    wait(5s)
    expect slow.stderr() == "every ready claim is for fast\n"

    _fast = start_worker("--as fast A,0,gave-up B,2,gave-up")
    wait(5s)
    expect slow.exit_code() is none
    expect slow.stderr().lines()[1..]
      == ["every ready claim is for fast or mid", "every ready claim is for mid"]
  })
}

test "a worker says again whose turn it is after an attempt of its own" {
  with_folder(fast_and_slow, () => {
    slow = start_in_order(["--as slow 'T,0,route A'", "--as fast A,60,proved"])[0]
    wait(5s)
    expect slow.stderr()
      == "every ready claim is for fast\nT: trying\nT: split\nevery ready claim is for fast\n"
  })
}

test "a worker doesn't speak of other solvers while a ready goal is its own solver's" {
  with_folder(fast_and_slow, () => {
    add_routes(["T A B"])
    _first = start_worker("--as fast A,0,gave-up B,60,proved")
    wait(2s)
    second = start_worker("--as fast")
    wait(2s)
    expect report().contains("[ready for slow] A") and second.stderr() == ""
  })
}

test "with --no-wait, a worker does all that's its own, and then reports" {
  with_folder(fast_and_slow, () => {
    result = work("--as fast --no-wait 'T,0,route A B' B,0,proved")
    expect asked() == "T A A B" and result.exit_code == 3 and result.stdout == report()
    expect result.stderr.ends_with("\nevery ready claim is for slow\n")

    (rule, exit_code) = each(("A,0,proved", 0), ("A,0,gave-up", 3))
    expect work("--as slow --no-wait {rule}").exit_code == exit_code
  })
}
