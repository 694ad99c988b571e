import sim
import system { FakeDisk }

with Fs, Disk, FileInfo, FileControl = FakeDisk.new()

// A process that by default is a running stranger, and younger than the solver.
data Listed {
  group: Int = 70,
  session: Int = 5,
  start_time: Int = 2000,
  state: Text = "S",
  threads: Int = 1,
  flags: Int = 0,
  code_start: Int = 4096,
  variables: Text = "HOME=/\0",
}

fn list_process(pid: Int, listed: Listed) {
  stat = "{pid} (a) Z (b) {listed.state} 1 {listed.group} {listed.session} 0 0 {listed.flags} "
    + "{"0 ".repeat(10)}{listed.threads} 0 {listed.start_time} 0 0 0 {listed.code_start} "
    + "{"0 ".repeat(23)}8192 {8192 + listed.variables.size} 0\n"
  Fs.write_file("/proc/{pid}/stat", stat)
  Fs.write_file("/proc/{pid}/environ", listed.variables)
}

// The trail of a solver that was process 50, and has exited.
fn left_trail() -> Trail {
  list_process(50, Listed { group: 50, start_time: 1000, state: "Z" })
  var trail = Trail.new()
  trail.set_solver(50)
  trail
}

test "a trail is live just while a process runs with its token, or in its solver's group" {
  trail = left_trail()
  variables = "HOME=/\0PROOFWEB_ATTEMPTS={trail.variable().value}\0"
  (listed, is_live) = each(
    (Listed { variables }, true),
    (Listed { group: 50, variables: "" }, true),
    (Listed { group: 50, start_time: 1000 }, true),
    (Listed { group: 50, state: "Z", threads: 2 }, true),
    (Listed { group: 50, state: "Z" }, false),
    (Listed { group: 50, session: 6 }, false),
    (Listed { variables: "PROOFWEB_ATTEMPTS={"0".repeat(31)}1\0" }, false),
    (Listed { variables: "" }, false),
    (Listed {}, false),
  )
  list_process(71, listed)
  expect trail.is_live() == is_live
}

test "a later group that has the solver's number isn't taken for its helpers" {
  trail = left_trail()
  for pid in [50, 51] { list_process(pid, Listed { group: 50 }) }
  expect not trail.is_live()
}

test "a helper is found by its token, though the worker died before it could note the solver" {
  trail = Trail.new()
  list_process(71, Listed { variables: trail.variable().value })
  expect trail.is_live()
}

test "a helper isn't missed because it's in an exec, or has just forked and exited" {
  trail = left_trail()
  (at_first, later_pid) =
    each((Listed { variables: "", code_start: 0 }, 71), (Listed { state: "Z" }, 72))
  io.remove_tree("/proc/50")
  list_process(71, at_first)
  (is_live, _) = tasks.all(
    () => trail.is_live(),
    () => {
      _ = tasks.sleep(5ms)
      list_process(later_pid, Listed { variables: trail.variable().value })
    },
  )

  expect is_live
}

test "a process whose entry can't be understood isn't taken for one that has gone" {
  Fs.write_file("/proc/71/stat", each(")", "71"))
  expect Trail.new().is_live() fails io.Error { reason: :unsupported, .. }
}

test "a search doesn't wait for a kernel thread, or a process that just has no variables" {
  sim.set_max_delay(0ms)  // So the fake disk takes no time.
  list_process(71, Listed { variables: "" })
  list_process(72, Listed { variables: "", code_start: 0, flags: 0x20_8040 })
  start = Clock.monotonic()
  expect not Trail.new().is_live() and Clock.monotonic() - start < look_interval
}
