// Runs the user's solver once. exec starts it below a second process of ours, its *parent*, which
// ends the solver's helpers when the solver exits or the worker dies.
import cli
import exec
import net
import tasks
import unix { Machine, ProcessControl }
import ./locks { Helpers, Lock }
import ./proof_web { SolverName }
import ./protocol { Answer, Reader, Sequel }
import ./trail { Trail }

pub data Solver {
  name: SolverName,
  program: cli.Setting,
  arguments: List<Text>,
  time_limit: Duration,
}

// `:interrupted` means that the task was canceled, which says nothing about the goal.
pub type Outcome =
  | answered(Answer)
  | broke(reason: Text)
  | interrupted
  | cannot_run(reason: LogLine)

// How long a solver has to clean up, between SIGTERM and SIGKILL.
pub const grace = 2s

// How long the processes that a solver leaves behind have to finish printing its answer.
const straggler_time = 1s

// How long the output is read after that, if it was handed to a process that the solver didn't
// start.
const outsider_time = 200ms

const final_ticks = 10
const chunk_bytes = 64 << 10

// The caller's lock holds the goal through every stage. Each one's comment says what else does, if
// the worker is killed then.
pub fn Solver.run(self, question: Str, lock: Lock) -> Outcome {
  // With a copy of the lock, the goal stays locked until the solver and all that it started are
  // gone, even if the worker is killed.
  claim before exec.start(_, start) {
    any Exec.from_file(file, _) returned :ok(descriptor) {
      file == lock.file.handle and start.extra_fds == [descriptor.id()]
    }
  }

  // If the solver's parent is killed too, the trail holds the goal in the lock's place.
  claim before exec.start(_, _) { Lock.begin_trail returned _ }

  claim if result is :answered(_) { watch returned result }

  // Its caller may then let go of the lock.
  claim after exec.start(_, _) returned :started(_) {
    Exec.has_ended returned true or exec.stop called
  }

  // Start it. From here on, the goal is held by any process with the lock's copy or the token.
  var started = @start(lock) catch reason { return reason.outcome() }

  // Note its process group, whose members then hold the goal too. It has no question until then.
  pid = Exec.pid(started.child)
  tasks.uncanceled(forever, () => lock.add_solver_to_trail(edit started.trail, pid)) catch e {
    started.stop(0s)
    return :cannot_run("{e}")
  }

  // Ask it, and wait for the outcome. The same processes hold the goal.
  (outcome, is_asked) = started.ask(question, @time_limit)

  // Stop it if it's still running. With time to clean up, it could act on half a question.
  if not Exec.has_ended(started.child) {
    started.stop(if is_asked { grace } else { 0s })
  }

  // Clear up. Whatever survives holds the goal as before, so a failure needn't cost the outcome.
  tasks.uncanceled(forever, () => started.clear_up(lock)) catch e {
    Log.line("couldn't clear up after the solver: {e}")
  }

  outcome
}

// A solver that has been started.
type Started { child: exec.Child, input: net.ConnId, output: net.ConnId, trail: Trail }

type NotStarted = canceled | failed(reason: LogLine)

fn NotStarted.outcome(self) -> Outcome {
  match self {
    :canceled => :interrupted
    :failed(reason) => :cannot_run(reason)
  }
}

fn Solver.start(self, lock: Lock) -> Started {
  lock_copy = match Exec.from_file(lock.file.handle, 0) {
    :ok(descriptor) => descriptor
    :failed(e) => fail NotStarted.failed("{e}")
  }

  trail = lock.begin_trail() catch e { fail NotStarted.failed("{e}") }
  options = exec.Start {
    input: :pipe,
    output: :pipe,
    error: :inherit,
    group: :tree(straggler_time),
    extra_fds: [lock_copy.id()],
    env: [trail.variable()],
    input_permit: exec.any_input(),
  }

  child = match exec.start(exec.any_program(@program.setting(), @arguments), options) {
    :started(running) => running
    :not_runnable => fail NotStarted.failed("it isn't a program")
    :failed(_) if tasks.is_canceled() => fail NotStarted.canceled
    :failed(e) => fail NotStarted.failed("{e}")
  }

  // So it can be waited for more than once, and counts as stopped only if it used the terminal.
  Exec.defer_reaping(child, true)
  input = Exec.stream(child, :input) else panic("the input is a pipe")
  output = Exec.stream(child, :output) else panic("the output is a pipe")
  Started { child, input, output, trail }
}

// Returns the outcome, and whether all of the question was sent.
fn Started.ask(self, question: Str, time_limit: Duration) -> (Outcome, Bool) {
  var is_asked = false
  outcome = tasks.cancel_when_with(
    edit is_asked,
    () => watch(@child, @output, time_limit) catch mistake { :broke(mistake.description) },
    (edit is_sent) => {
      if Net.write(@input, question) is :sent | :closed {
        Net.close(@input)
        is_sent = true
      }

      wait_for_cancel()
    },
  )

  // Canceled work isn't a failure, so only its progress counts.
  is_excused = tasks.is_canceled() and outcome is :broke(_) | :answered(:gave_up(_))
  (if is_excused { :interrupted } else { outcome }, is_asked)
}

// What the solver prints as it cleans up is read, so that it doesn't block, and then dropped.
fn Started.stop(self, cleanup_time: Duration) {
  tasks.uncanceled(forever, () => {
    tasks.cancel_when(
      () => _ = exec.stop(@child, :term, cleanup_time),
      () => read_until_canceled(@output, _ => {}),
    )
  })
}

// A parent that hasn't ended may still have helpers, so the trail is then left as it is.
fn Started.clear_up(self, lock: Lock) {
  if not Exec.has_ended(@child) { return }
  helpers: Helpers = match exec.wait_for_end(@child) {
    // A parent that's killed takes the solver along, but not its helpers.
    :killed(9) => :orphaned
    :exited(_) if not Exec.killed_leftovers(@child) => :gone
    else => :in_doubt
  }

  lock.end_trail(@trail, helpers)
}

// Follows a solver until it has exited and its helpers are gone, or until it has to be stopped.
fn watch(child: exec.Child, output: net.ConnId, time_limit: Duration) -> Outcome {
  // Neither the limit nor a cancel has any say once the solver has exited, and it has no answer
  // until then.
  claim if succeeds {
    (collect returned result) or (last has_exited returned false and result is not :answered(_))
  }

  claim before collect(_, _, _) { has_exited returned true }

  var reader = Reader.new()
  (mistake, is_late, end, _) = tasks.race(
    () => {
      read_until_canceled(output, chunk => reader.add(chunk)) catch mistake { return some(mistake) }
      none
    },
    () => wait_out(time_limit),
    () => Exec.wait(child),
    () => wait_for_exit(child),
  )

  if mistake is some(found) { fail found }
  if has_exited(child) {
    return tasks.uncanceled(forever, () => collect(child, output, reader))
  }

  if end is :stopped(_) { return :cannot_run("it tried to use the terminal") }
  if is_late { :broke("it took over {time_limit}") } else { :interrupted }
}

// Gives the helpers of a solver that has exited their time, and then judges it.
fn collect(child: exec.Child, output: net.ConnId, take reader: Reader) -> Outcome {
  claim if succeeds and result is :answered(_) { exec.wait_for_end returned :exited(0) }

  // All that it printed itself is in the pipe by now, and any mistake in that is its own.
  if not read_waiting(output, edit reader) {
    return failed_exit(child) else :answered(reader.finish())
  }

  var sequel = Sequel.new(reader)
  tasks.cancel_when(
    () => read_to_end(output, chunk => sequel.add(chunk)),
    () => {
      _ = exec.wait_for_end(child)
      _ = wait_out(outsider_time)
    },
  )

  failed_exit(child) else :answered(sequel.finish())
}

// Waits until the helpers are gone. Returns none if the solver exited with 0.
fn failed_exit(child: exec.Child) -> Outcome? {
  match exec.wait_for_end(child) {
    :exited(0) => none
    :exited(code) => :broke("it exited with code {code}")
    :killed(signal) => :broke("it was killed by signal {signal}")
    :gone | :timed_out => panic("nothing else reaps the solver or ends this wait")
  }
}

// To exec, a solver hasn't ended until all its helpers have. These two ask about its own process.
fn has_exited(child: exec.Child) -> Bool {
  Exec.has_ended(child) or Machine.process(Exec.pid(child)) is :failed(:missing)
}

fn wait_for_exit(child: exec.Child) {
  pid = Exec.pid(child)
  if pid > 0 and Machine.process(pid) is :ok(process) and process.start_time is some(start_time) {
    _ = ProcessControl.wait_for_exit(pid, start_time)
  }

  if not has_exited(child) { wait_for_cancel() }
}

// Reads what has arrived, and returns whether some process could still add to it.
fn read_waiting(output: net.ConnId, edit reader: Reader) -> Bool {
  var chunk = List<u8>()
  loop {
    :ok(size) = Net.read_some(output, edit chunk, chunk_bytes) else return false
    if size == 0 { return true }
    reader.add(chunk)
    chunk.clear()
  }
}

// Also returns if the task is canceled.
fn read_to_end<E>(output: net.ConnId, handle: fn([u8]) fails E) {
  var chunk = List<u8>()
  while Net.read(output, edit chunk, chunk_bytes) is :ok(_) {
    handle(chunk)
    chunk.clear()
  }
}

fn read_until_canceled<E>(output: net.ConnId, handle: fn([u8]) fails E) {
  read_to_end(output, handle)
  wait_for_cancel()
}

fn wait_for_cancel() { _ = tasks.sleep(forever) }

// Returns false if the task is canceled first. The wait ends in short ticks, so that a worker that
// was suspended or busy until after the limit still collects an answer that's waiting for it.
fn wait_out(time_limit: Duration) -> Bool {
  tick = min(time_limit / final_ticks, 10ms)
  waits = [time_limit - tick * final_ticks] + List.filled(final_ticks, tick)
  waits.all(wait => tasks.sleep(wait) is :woke)
}
