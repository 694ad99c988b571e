// What workers do when a proof or a route is withdrawn while they run.
import exec
import sim
import server/scenarios { CommandResult, main_host, run_command, wait }
import ./journal
import ./scenes {
  add_routes, asked, report, start_in_order, start_worker, with_folder, with_theorem, work,
}
import ./sketches

with scenarios

fn withdraw(operands: Str) {
  expect run_command("withdraw w {operands}") == CommandResult {}
}

test "withdrawing a route stops the work that only it needed, and that isn't a failure" {
  with_theorem(() => {
    add_routes(["T S A B", "T S", "B C"])
    workers = start_in_order(["S,5,proved", "A,60,proved", "C,60,proved"])
    withdraw("T A B S")
    wait(1s)
    expect workers.map(worker => worker.stderr())
      == ["S: trying\n", "A: trying\nA: no longer needed\n", "C: trying\nC: no longer needed\n"]

    add_routes(["T A C"])
    expect not report().contains("failed")
    expect workers.all(worker => worker.wait_for_exit(9s) == 0)
  })
}

test "a worker that's running takes up a goal whose proof is withdrawn" {
  with_theorem(() => {
    add_routes(["T A B"])
    workers = start_in_order(["'A,0,proved wrong' B,5,proved", "'A,0,proved right'"])
    withdraw("A")
    expect workers.all(worker => worker.wait_for_exit(9s) == 0) and asked() == "A B A"
    expect workers.all(worker => worker.stdout().contains("1. A\n   Directly: right\n"))
  })
}

test "a failure that comes after its route was withdrawn counts only if its goal is still needed" {
  (other_route, is_counted) = each(("B", false), ("A B C", true))
  answer = each("gave-up", "exit")
  with_theorem(() => {
    add_routes(["T A", "T {other_route}"])
    worker = start_in_order(["A,1,{answer} B,60,proved C,60,proved"])[0]

    // So the solver ends before its worker can stop it.
    worker.signal(:stop)
    withdraw("T A")
    wait(2s)
    worker.signal(:cont)
    wait(1s)
    add_routes(["T A"])
    expect report().contains("1 attempt failed") == is_counted
  })
}

test "a failure isn't counted if its route is withdrawn while the claim still shows as running" {
  delay_ms = each(950, 1000, 1050, 1200)
  with_theorem(() => {
    add_routes(["T A"])
    worker = start_worker("A,1,gave-up T,0,proved")
    wait(1ms * delay_ms)
    withdraw("T A")
    expect worker.wait_for_exit(5s) == 0
    expect worker.stderr() == "A: trying\nA: no longer needed\nT: trying\nT: proved\n"
  })
}

test "a failure isn't excused by the withdrawal of another route, or by one before the attempt" {
  with_folder("--attempts 1", () => {
    add_routes(["T A B", "T C"])
    withdraw("T A B")
    add_routes(["T A B"])
    workers = start_in_order(["C,60,proved", "A,2,gave-up", "B,2,gave-up"])
    withdraw("T C")

    // A's failure ends the route just before B's is counted.
    expect workers.all(worker => worker.wait_for_exit(9s) == 1)
    expect report().contains("[stuck] A") and report().contains("[stuck] B")
  })
}

test "a solver's route can be withdrawn at any point in its worker's run, and costs no attempt" {
  operation = each(1..=150)
  with_theorem(() => {
    Exec.register("solver", exec.Script { steps: [:read_to_end, :stdout("route\nstep A\nend\n")] })

    // A is proved already, so one attempt at T is enough.
    main_host().run_function(() => {
      var shared_web = journal.open("w")
      for event in [sketches.route("T", ["A", "B"]), sketches.route("A", [])] {
        shared_web.record(event)
      }

      shared_web.record(sketches.withdrawal("T", ["A", "B"]))
    })

    (result, withdrawal) =
      sim.pause_at_file_operation(operation, 2s, () => work(""), _ => run_command("withdraw w T A"))

    if operation == 150 { expect withdrawal is none }  // So no operation was left out.
    expect result.exit_code == 0 and not result.stderr.contains("failed")
  })
}
