// Finds a solver's helpers through /proc. The solver's parent usually ends them, but it can be
// killed itself, and they needn't have kept the goal's lock open.
import codec
import exec
import io
import json { Json }
import tasks
import unix { ProcessControl }

// What one attempt's processes are known by: a token in their variables, or the solver's group.
pub type Trail { token: Token, solver: Process? = none }
pub Trail is Json { is_saved = true }

type Token = Text where it.size == 32

data Process { pid: Pid, group: Int, session: Int, start_time: Int, is_running: Bool }

// The first process is nobody's helper.
type Pid = Int where it > 1

// A process can slip past one look, by forking and exiting, or in the middle of an exec. So a
// search looks again while there's any doubt, up to a limit, since a busy machine always leaves
// some.
const max_looks = 10
const look_interval = 2ms

pub fn Trail.new() -> Trail { Trail { token: codec.hex(Random.bytes(16)) } }

// A worker that's itself part of a solver passes that one's tokens on too.
pub fn Trail.variable(self) -> exec.Variable {
  inherited = Env.get("PROOFWEB_ATTEMPTS") else ""
  exec.Variable { name: "PROOFWEB_ATTEMPTS", value: "{inherited} {@token}".trim() }
}

pub fn Trail.set_solver(edit self, pid: Int) {
  if Pid.of(pid) is some(started) { @solver = Process.find(started) }
}

pub fn Trail.is_live(self) -> Bool { not @survivors().is_empty() }

// Any that are missed, or can't be killed, keep the trail live.
pub fn Trail.kill_survivors(self) {
  for process in @survivors() {
    _ = ProcessControl.signal_exact(process.pid, process.start_time, :kill)
  }
}

// Returns some of the attempt's processes, if any are running.
fn Trail.survivors(self) -> List<Process> {
  var found = List<Process>(), ruled_out = Set<Int>()
  for _ in 0..max_looks {
    var is_in_doubt = false
    for pid in all_pids().filter(pid => not ruled_out.has(pid)) {
      sighting = @look_at(pid)
      if sighting is :survivor(process) { found.push(process) }
      if sighting is :stranger | :gone { ruled_out.add(pid) }
      if sighting is :gone | :blank { is_in_doubt = true }
    }

    if not found.is_empty() or not is_in_doubt { break }
    _ = tasks.sleep(look_interval)
  }

  found
}

// One that's `gone` may have just forked. One that's `blank` may be in the middle of an exec.
type Sighting = survivor(Process) | stranger | gone | blank

fn Trail.look_at(self, pid: Pid) -> Sighting {
  process = Process.find(pid) else return :gone
  if @solver is some(solver) and process.start_time < solver.start_time { return :stranger }
  if not process.is_running { return :gone }
  if @solver is some(solver) and process.is_in_group_of(solver) { return :survivor(process) }

  variables = read_about(pid, "environ")
  if variables.is_empty() and stays_blank(pid) != true { return :blank }
  if variables.contains(@token) { :survivor(process) } else { :stranger }
}

fn Process.is_in_group_of(self, leader: Process) -> Bool {
  if @group != leader.group or @session != leader.session { return false }

  // Once a group has ended, another process may get its number.
  not (Process.find(leader.pid) is some(current) and current.start_time != leader.start_time)
}

fn all_pids() -> List<Pid> {
  names = io.list_names("/proc") catch io.Error { reason: :missing, .. } { [] }
  names.filter_map(name => Pid.of(try name.to_int()))
}

fn Process.find(pid: Pid) -> Process? {
  stat = read_about(pid, "stat")
  if stat.is_empty() { return none }
  Process.parse(pid, stat) else fail io.error("/proc/{pid}/stat", :unsupported)
}

fn Process.parse(pid: Pid, stat: [u8]) -> Process? {
  // It shows as a zombie as soon as its first thread has exited.
  is_zombie = (try Field.state.text_in(stat))[0] is 'Z' | 'X'
  Process {
    pid,
    group: try Field.group.number_in(stat),
    session: try Field.session.number_in(stat),
    start_time: try Field.start_time.number_in(stat),
    is_running: not is_zombie or (try Field.threads.number_in(stat)) > 1,
  }
}

const kernel_thread_flag = 0x20_0000

// Whether a process has no variables that another look could show, or none if that isn't known.
// An exec sets `code_start` last. A process that's hidden shows 1 for it, and 0 for the other two.
fn stays_blank(pid: Pid) -> Bool? {
  stat = read_about(pid, "stat")
  if ((try Field.flags.number_in(stat)) & kernel_thread_flag) != 0 { return true }
  (try Field.code_start.number_in(stat)) != 0
    and (try Field.variables_start.number_in(stat)) == (try Field.variables_end.number_in(stat))
}

// The fields of /proc/PID/stat, as proc(5) numbers them.
table Field       | position: Int {
  state           | 3
  group           | 5
  session         | 6
  flags           | 9
  threads         | 20
  start_time      | 22
  code_start      | 26
  variables_start | 50
  variables_end   | 51
}

// The second field is the program's name, in parentheses, and may have anything in it.
fn Field.text_in(self, stat: [u8]) -> [u8]? {
  (try stat.cut_last(')').1).words().get(@position - 3)
}

fn Field.number_in(self, stat: [u8]) -> Int? { (try @text_in(stat)).to_int() }

// Returns nothing if the process is hidden from this user, or is gone. That's `:other` if it went
// after the file was opened.
fn read_about(pid: Pid, name: Str) -> List<u8> {
  io.read("/proc/{pid}/{name}") catch io.Error { reason: :denied | :missing | :other, .. } { [] }
}
