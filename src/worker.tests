// Which goals workers take, share and give up, and when they end. These tests run real workers on
// a simulated machine, as do worker_stops, worker_turns, worker_withdrawals and solver.tests.
import io
import server/scenarios { CommandResult, HostProcess, main_host, run_command, wait }
import ./locks
import ./scenes {
  add_routes, asked, report, start_in_order, start_worker, with_journal_held, with_theorem, work,
}

with scenarios

test "a worker follows the most promising route to a proof" {
  with_theorem(() => {
    expect work("'T,0,route A B C|route D E' 'D,0,proved by ring' E,0,proved") == CommandResult {
      stdout: "Proved: T\n\n1. D\n   Directly: by ring\n2. E\n   Directly\n3. T\n   From 1, 2\n",
      stderr: "T: trying\nT: split\nD: trying\nD: proved\nE: trying\nE: proved\n",
    }

    expect work("").exit_code == 0 and asked() == "T D E"
  })
}

test "a route is abandoned when one step runs out of attempts" {
  with_theorem(() => {
    result = work("'T,0,route A B'")
    expect asked() == "T A A T T" and result.exit_code == 1
    expect result.stdout == """
      Blocked: T

      1. [stuck] A
         2 attempts failed, the last because it gave up
      2. [stuck] T
         2 attempts failed, the last because its routes were circular or already blocked
         A route is blocked by 1

      """
  })
}

test "a solver that argues in a circle proves nothing, and the work ends" {
  rules = each(
    "'T,0,route T'",
    "'T,0,route A' 'A,0,route T X'",
    "'T,0,route A B' 'A,0,route B' 'B,0,route A'",
  )
  with_theorem(() => {
    expect work("{rules} X,0,proved").exit_code == 1 and not asked().contains("X")
  })
}

test "after a retry, another solver can finish a blocked proof" {
  with_theorem(() => {
    expect work("'T,0,route A B' A,0,proved").exit_code == 1
    expect work("B,0,proved").exit_code == 1
    expect run_command("retry w") == CommandResult {}
    expect work("B,0,proved").exit_code == 0 and asked() == "T A B B T T B"
  })
}

test "workers take different goals, and one with nothing to do waits for the result" {
  with_theorem(() => {
    workers = [1, 2, 3].map(_ => start_worker("'T,1,route A B' A,3,proved B,3,proved"))
    wait(2s)
    expect report().contains("[running] A") and report().contains("[running] B")
    expect workers.all(worker => worker.wait_for_exit(3s) == 0)
    expect asked() == "T A B" or asked() == "T B A"
  })
}

test "a goal stays locked until its answer is recorded" {
  with_theorem(() => {
    workers = start_in_order(["T,1,proved", "T,0,gave-up"])
    with_journal_held(() => {
      wait(2s)
      expect locks.held("w", [0]) == [0]
    })

    expect workers.all(worker => worker.wait_for_exit(1s) == 0) and asked() == "T"
  })
}

const provable = "'T,0,route A B|route B C' A,0,proved 'B,0,route A' 'C,0,route T'"

test "in whatever order workers run, they agree on the proof and repeat no work" {
  with_theorem(() => {
    results = simulate(only: [], () => tasks.map_index(3, _ => work(provable)))
    outline = "Proved: T\n\n1. A\n   Directly\n2. B\n   From 1\n3. T\n   From 1, 2\n"
    expect results.all(result => result.exit_code == 0 and result.stdout == outline)
    expect ["T", "A", "B"].all(goal => asked().count(goal) == 1)
  })
}

test "work stops when another route proves its goal, and the worker moves on" {
  with_theorem(() => {
    add_routes(["T A B C", "A X", "A Y"])
    workers = start_in_order(["B,0,proved C,9,proved", "X,60,proved", "Y,1,proved"])
    wait(2s)
    expect workers[1].stderr() == "X: trying\nX: no longer needed\n"
    expect report().contains("[running] C")
    expect workers.all(worker => worker.wait_for_exit(9s) == 0)
  })
}

test "a shared step is worked on until its last open route ends, and that isn't a failure" {
  with_theorem(() => {
    add_routes(["T S A", "T S B"])
    workers = start_in_order(["S,60,proved T,60,proved", "A,0,gave-up B,2,gave-up T,60,proved"])
    wait(3s)
    expect report().contains("[stuck] A") and workers[0].stderr() == "S: trying\n"
    wait(2s + shutdown_time * 4)  // A and B each fail twice.
    expect workers[0].stderr().starts_with("S: trying\nS: no longer needed\n")

    add_routes(["T S"])
    expect report().contains("] S\n4. [running] T\n")
  })
}

test "a solver carries on when its goal is given a route, since it's still needed" {
  with_theorem(() => {
    worker = start_worker("T,5,proved")
    wait(1s)
    add_routes(["T A"])
    wait(1s)
    expect report() == "Open: T\n\n1. [ready] A\n2. [running] T\n   A route needs 1\n"
    expect worker.wait_for_exit(5s) == 0 and worker.stderr() == "T: trying\nT: proved\n"
  })
}

test "a solver carries on when a more promising route turns up" {
  with_theorem(() => {
    add_routes(["T A B"])
    worker = start_worker("A,5,proved C,0,proved")
    wait(1s)
    add_routes(["T C"])
    expect worker.wait_for_exit(5s) == 0
    expect worker.stderr()
      == "A: trying\nA: proved\nB: trying\nB: failed, because it gave up\n"
        + "C: trying\nC: proved\n"
  })
}

test "with --no-wait, a worker doesn't wait for a goal that's running" {
  with_theorem(() => {
    _first = start_in_order(["T,60,proved"])
    expect work("--no-wait")
      == CommandResult { exit_code: 3, stdout: "Open: T\n\n1. [running] T\n" }
  })
}

test "with --no-wait, a worker doesn't take a report's look at a lock for another's work" {
  with_theorem(() => {
    var workers = List<HostProcess>()
    main_host().run_function(() => {
      io.make_folders("w/locks")
      look = io.open_to_write("w/locks/0")
      look.lock(shared: true)
      workers = start_in_order(["--no-wait"])
      look.unlock()
    })

    expect workers[0].wait_for_exit(5s) == 1 and asked() == "T T"
  })
}
