// Runs the user's solver once.
import cli
import exec
import tasks
import ./locks { Lock }
import ./protocol { Answer, Mistake, Reader }

pub data Solver { program: cli.Setting, arguments: List<Text>, time_limit: Duration }

// `:interrupted` means that the task was canceled, which says nothing about the goal.
pub type Outcome =
  | answered(Answer)
  | broke(reason: Text)
  | interrupted
  | cannot_run(reason: LogLine)

// How long a solver has to clean up, between SIGTERM and SIGKILL.
pub const grace = 2s

// How long the processes that a solver leaves behind have to finish printing its answer.
const straggler_time = 1s

const final_ticks = 10

pub fn Solver.run(self, question: Str, lock: Lock) -> Outcome {
  // With a copy of the lock, the goal stays locked until the solver and all that it started are
  // gone, even if the worker is killed.
  claim before exec.run_streaming(_, start) {
    any Exec.from_file(file, _) returned :ok(descriptor) {
      file == lock.file.handle and start.extra_fds == [descriptor.id()]
    }
  }

  lock_copy = match Exec.from_file(lock.file.handle, 0) {
    :ok(descriptor) => descriptor
    :failed(e) => return :cannot_run("{e}")
  }

  options = exec.Start {
    error: :inherit,
    group: :tree(straggler_time),
    extra_fds: [lock_copy.id()],
    input_permit: exec.any_input(),
  }

  var reader = Reader.new(), is_late = false
  run = tasks.cancel_when_with(
    edit is_late,
    () => exec.run_streaming(
      exec.any_program(@program.setting(), @arguments),
      options,
      input: question.bytes,
      stop: exec.StopOptions { grace },
      chunk => reader.add(chunk),
    ),
    (edit has_expired) => has_expired = wait_out(@time_limit),
  ) catch e {
    match e {
      Mistake(mistake) => return :broke(mistake.description)
      exec.RunError(error) => error.result
    }
  }

  match run.status {
    :exited(0) => :answered(reader.finish() catch mistake { return :broke(mistake.description) })
    :exited(code) => :broke("it exited with code {code}")
    :killed(signal) => :broke("it was killed by signal {signal}")
    :canceled | :failed(_) if is_late => :broke("it took over {@time_limit}")
    :canceled => :interrupted
    :needs_terminal => :cannot_run("it tried to use the terminal")
    :not_runnable => :cannot_run("it isn't a program")
    :failed(e) => if tasks.is_canceled() { :interrupted } else { :cannot_run("{e}") }
    :timed_out | :too_large => panic("exec was given no limits")
  }
}

// Returns false if the task is canceled first. The wait ends in short ticks, so that a worker that
// was suspended or busy until after the limit still collects an answer that's waiting for it.
fn wait_out(time_limit: Duration) -> Bool {
  tick = min(time_limit / final_ticks, 10ms)
  waits = [time_limit - tick * final_ticks] + List.filled(final_ticks, tick)
  waits.all(wait => tasks.sleep(wait) is :woke)
}
