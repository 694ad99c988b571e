// How a solver's own failures and lateness count, with real workers on a simulated machine.
import exec
import unix
import server/scenarios { wait }
import ./scenes { report, start_in_order, start_worker, with_theorem, work }

with scenarios

test "a solver that crashes, babbles or hangs has failed" {
  (rule, reason) = each(
    ("T,0,proved|exit", "it exited with code 7"),
    ("T,0,hello", "it printed a line that isn't part of an answer"),
    ("T,0,", "it printed no answer"),
    ("T,60,proved", "it took over 2s"),
  )
  with_theorem(() => {
    expect work("--timeout 2s '{rule}'").stdout
      == "Blocked: T\n\n1. [stuck] T\n   2 attempts failed, the last because {reason}\n"
  })
}

test "a solver that can't be run costs no attempt" {
  with_theorem(() => {
    Exec.only_scripts = true
    result = work("")
    expect result.exit_code == 2 and result.stderr.contains("can't run the solver")
    expect report() == "Open: T\n\n1. [ready] T\n"
  })
}

test "a solver that isn't a program costs no attempt" {
  with_theorem(() => {
    Exec.register("solver", exec.Script { runnable: false })
    result = work("")
    expect result.exit_code == 2 and result.stderr.ends_with("it isn't a program\n")
    expect report() == "Open: T\n\n1. [ready] T\n"
  })
}

test "an answer that came in time counts, though its worker was suspended until after the limit" {
  with_theorem(() => {
    worker = start_worker("--timeout 2s T,1,proved")
    wait(500ms)
    worker.signal(:stop)
    wait(5s)
    worker.signal(:cont)
    expect worker.wait_for_exit(1s) == 0 and worker.stderr() == "T: trying\nT: proved\n"
  })
}

type Tenths = Int where 0 <= it <= 40

test "a solver is on time or late by its own speed, whenever its worker is suspended" (
  suspend_after: Tenths,
  suspend_for: Tenths,
) {
  (seconds, news) = each((1, "proved"), (60, "failed, because it took over 2s"))
  with_theorem(() => {
    worker = start_in_order(["--timeout 2s T,{seconds},proved"])[0]
    wait(100ms * suspend_after)
    for (signal, tenths) in [(unix.SignalKind.stop, suspend_for), (:cont, 25)] {
      if worker.exit_code() is none { worker.signal(signal) }
      wait(100ms * tenths)
    }

    expect worker.stderr().starts_with("T: trying\nT: {news}\n")
  })
}
