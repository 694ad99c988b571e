// Takes one goal after another in its solver's turn, until the theorem is proved or blocked.
import io
import system
import tasks
import unix { Stderr }
import ./agenda { Turns }
import ./derivation { goal_could_help }
import ./journal { Journal }
import ./locks { Lock }
import ./needs { Needs, is_verdict_on }
import ./proof_web { Event, Failed, Mark, Proposal, Proposed, SolverName }
import ./protocol
import ./solver { Outcome, Solver }

// How often a worker looks for news. It has to poll in any case, since the kernel doesn't announce
// that a lock has been released.
const poll_interval = 100ms

// A shutdown signals a worker and its solver one after the other, and the solver may take that in
// any way. So before a worker counts a failure, it waits this long to see whether it's next.
const shutdown_time = 250ms

// This is no fault of the goal's, so it stops the worker and isn't a failed attempt.
pub data CannotRun { reason: LogLine }

pub CannotRun is Shown {
  fn text(self) -> LogLine { "can't run the solver: {@reason}" }
}

pub data CannotLog { reason: system.FsError }

pub CannotLog is Shown {
  fn text(self) -> LogLine { "can't write to standard error: {@reason}" }
}

type Worker {
  folder: Path,
  name: SolverName,
  journal: Journal,
  // These three are up to date with the first `planned_lines` lines of the journal.
  needs: Needs,
  ready: List<Size>,
  turns: Turns,
  planned_lines: Int,
  // The solvers that it last named in its log, if it has taken no goal since.
  named: List<SolverName> = [],
}

spec fn Worker.is_up_to_date(self) -> Bool {
  @planned_lines == @journal.line_count
    and @needs.are_right_for(@journal.web)
    and every goal in @turns.own { @ready.has(goal) and @journal.web.is_turn_of(@name, goal) }
}

// Its plan is never out of date without the line count showing it.
spec fn Worker.can_catch_up(self) -> Bool {
  @planned_lines < @journal.line_count or @is_up_to_date()
}

// Returns the web as it was when the work ended. With `no_wait`, it also ends when there's nothing
// to take.
pub fn run(folder: Path, solver: Solver, no_wait: Bool) -> proof_web.Web {
  claim if succeeds {
    not is_verdict_on(result, :open)
      or is_stopping returned true
      or (no_wait and last Worker.are_own_goals_running returned true)
  }

  claim before Worker.attempt(taker, _, lock) {
    taker.name == solver.name and taker.journal.web.is_turn_of(solver.name, lock.goal)
  }

  var worker = Worker.new(folder, solver.name)
  while worker.needs.verdict() is :open and not is_stopping() {
    if worker.take_goal() is some(lock) {
      worker.named = []
      worker.attempt(solver, lock)
    } else {
      worker.say_whose_turn()
      if no_wait and worker.are_own_goals_running() { break }
      _ = pause()
    }

    worker.catch_up()
  }

  worker.journal.web
}

// A claim can't ask about the calls of `tasks`, so it asks about these three.
fn is_stopping() -> Bool { tasks.is_canceled() }

// Waits until it's time to look for news again. Returns false if the task is canceled.
fn pause() -> Bool { tasks.sleep(poll_interval) is :woke }

fn outlives_solver() -> Bool { tasks.sleep(shutdown_time) is :woke }

fn Worker.new(folder: Path, name: SolverName) -> Worker {
  claim if succeeds { result.is_up_to_date() }

  opened = journal.open(folder)
  opened.web.check_listed(name)
  needs = Needs.of(opened.web)
  ready = agenda.ready_goals(opened.web, needs)
  turns = Turns.of(opened.web, ready, name)
  Worker { folder, name, planned_lines: opened.line_count, journal: opened, needs, ready, turns }
}

fn Worker.catch_up(edit self) {
  proved require @can_catch_up()
  claim @can_catch_up()
  claim if succeeds { @is_up_to_date() }

  @journal.refresh()
  @plan()
}

fn Worker.plan(edit self) {
  proved require @can_catch_up()
  claim @is_up_to_date()

  if @planned_lines == @journal.line_count { return }
  @needs = Needs.of(@journal.web)
  @ready = agenda.ready_goals(@journal.web, @needs)
  @turns = Turns.of(@journal.web, @ready, @name)
  @planned_lines = @journal.line_count
}

// Locks the most promising goal that's free and in this solver's turn, if there is one.
fn Worker.take_goal(edit self) -> Lock? {
  proved require @is_up_to_date()
  claim if succeeds { @is_up_to_date() }
  claim if succeeds and result is some(lock) {
    @ready.has(lock.goal)
      and @journal.web.is_turn_of(@name, lock.goal)
      and after locks.lock_first(_, _) returned _ { Journal.refresh returned _ }
  }

  loop {
    lock = try locks.lock_first(@folder, @turns.own)

    // Its last holder may have only just finished with it.
    @catch_up()
    if @turns.own.has(lock.goal) { return lock }
  }
}

// A goal that couldn't be locked may still be free, since a report locks each one for a moment.
fn Worker.are_own_goals_running(self) -> Bool { locks.held(@folder, @turns.own) == @turns.own }

// The lock lasts until the outcome is recorded, so the goal's next holder is sure to see that.
fn Worker.attempt(edit self, solver: Solver, lock: Lock) {
  proved require @is_up_to_date()
  claim if succeeds { @can_catch_up() }
  claim before Journal.record(_, event) {
    if event is :failed(_) {
      last outlives_solver returned true and last Stderr.write returned :done
    }
  }

  claim before Worker.count_failure(worker, failed, _, _) {
    worker.name == old @name
      and failed == lock.goal
      and Worker.conclude(goal: failed) returned some(_)
  }

  claim before Worker.conclude(worker, concluded, _) {
    worker.name == old @name and concluded == lock.goal
  }

  @say("trying", lock.goal)
  question = protocol.question(@journal.web, lock.goal, @name)
  start = @journal.web.mark()

  // Whichever of the two ends first cancels the other.
  var outcome = Outcome.interrupted
  tasks.cancel_when_with(
    edit outcome,
    () => @wait_until_needless(lock.goal),
    (edit ending) => ending = solver.run(question, lock),
  )

  // An answer that has come is worth keeping, even if the worker has just been told to stop.
  failure = tasks.uncanceled(forever, () => @conclude(lock.goal, outcome))
  if failure is some(reason) { @count_failure(lock.goal, reason, start) }
}

spec fn was_canceled() -> Bool {
  pause returned false or Journal.refresh failed io.Error { reason: :canceled, .. }
}

// Also returns if the task is canceled.
fn Worker.wait_until_needless(edit self, goal: Size) {
  proved require @is_up_to_date()
  claim @can_catch_up()
  claim if succeeds {
    was_canceled() or (not @needs.is_needed[goal] and not goal_could_help(@journal.web, goal))
  }

  while @needs.is_needed[goal] and pause() {
    @catch_up() catch io.Error { reason: :canceled, .. } { return }
  }
}

// Records any progress, and returns why the attempt failed if it did.
fn Worker.conclude(edit self, goal: Size, outcome: Outcome) -> Text? {
  proved require @can_catch_up()
  claim if succeeds { @can_catch_up() }
  claim if outcome is :interrupted | :cannot_run(_) {
    Journal.record never called and (fails or result is none)
  }

  claim before Journal.record(_, event) {
    event is :proposed(proposed)
      and proposed.goal == (old @journal.web.goals)[goal].statement
      and proposed.solver == old @name
      and match outcome {
        :answered(:proved(note)) => proposed.routes == [Proposal { steps: [], note }]
        :answered(:routes(routes)) => proposed.routes == routes
        else => false
      }
  }

  match outcome {
    :interrupted =>
      @say(if @needs.is_needed[goal] { "interrupted" } else { "no longer needed" }, goal)
    :cannot_run(reason) => fail CannotRun { reason }
    :broke(reason) => return reason
    :answered(:gave_up("")) => return "it gave up"
    :answered(:gave_up(reason)) => return "it gave up: {reason}"
    :answered(:proved(note)) => {
      @record_routes(goal, [Proposal { steps: [], note }])
      @say("proved", goal)
    }
    :answered(:routes(routes)) => {
      @record_routes(goal, routes)

      // This doesn't read on, or a route that has just been withdrawn would look like a failure.
      @plan()

      // If this didn't count, a solver could repeat itself or go round in circles forever.
      if @ready.has(goal) { return "its routes were circular or already blocked" }
      @say("split", goal)
    }
  }

  none
}

fn Worker.record_routes(edit self, goal: Size, routes: [Proposal]) {
  proposed = Proposed { goal: @journal.web.goals[goal].statement, routes, solver: @name }
  @journal.record(:proposed(proposed))
}

fn Worker.count_failure(edit self, goal: Size, reason: Str, attempt_start: Mark) {
  proved require @can_catch_up()
  claim if succeeds { @can_catch_up() }
  claim before Journal.record(_, _) { last Worker.was_called_off(goal: goal) returned false }
  claim before Journal.record(_, event) {
    event is :failed(failed)
      and failed.goal == (old @journal.web.goals)[goal].statement
      and failed.solver == old @name
  }

  failed = Failed { goal: @journal.web.goals[goal].statement, reason, solver: @name }
  match @excuse_or_announce(goal, reason, attempt_start) {
    some(:shutdown) => @say("interrupted", goal)
    some(:called_off) => @say("no longer needed", goal)
    some(:broken_log(error)) => fail CannotLog { reason: error }
    none => tasks.uncanceled(forever, () => @journal.record(:failed(failed)))
  }
}

// The reasons for not counting a solver's failure. An attempt that was canceled while it ran, or
// whose solver couldn't run, has an Outcome of its own and doesn't come this far.
type Excuse =
  // The worker has been told to stop too, so the solver may have failed because it was.
  | shutdown
  // A withdrawal made the attempt needless, but the solver ended before it could be stopped.
  | called_off
  // The solver shares the worker's log, so this may be why it failed, and the next one would.
  | broken_log(system.FsError)

// If there's no excuse, the failure has been logged, since only that shows that the log works.
fn Worker.excuse_or_announce(edit self, goal: Size, reason: Str, attempt_start: Mark) -> Excuse? {
  proved require @can_catch_up()
  claim @can_catch_up()

  if not outlives_solver() { return :shutdown }
  if tasks.uncanceled(forever, () => @was_called_off(goal, attempt_start)) { return :called_off }
  line = @log_line("failed, because {reason}", goal).unquoted()
  if Stderr.write("{line}\n") is :failed(error) { return :broken_log(error) }
  none
}

// Whether the goal is a step of a route that was withdrawn during the attempt, and no open route
// needs it.
fn Worker.was_called_off(edit self, goal: Size, attempt_start: Mark) -> Bool {
  proved require @can_catch_up()
  claim @can_catch_up()
  claim if succeeds and result { not goal_could_help(@journal.web, goal) }

  @journal.refresh()
  if not @journal.web.has_withdrawal_with_step(goal, attempt_start) { return false }
  @catch_up()
  not @needs.is_needed[goal]
}

fn Worker.say_whose_turn(edit self) {
  if @turns.awaited.is_empty() or @turns.awaited == @named { return }
  @named = @turns.awaited
  Log.line(system.unquoted_line("every ready claim is for {@named.join(" or ")}"))
}

fn Worker.say(self, news: Str, goal: Size) { Log.line(@log_line(news, goal)) }

fn Worker.log_line(self, news: Str, goal: Size) -> LogLine {
  system.unquoted_line("{@journal.web.goals[goal].statement}: {news}")
}
