// The file in the shared folder that holds a web. Its first line gives the theorem and the first
// solvers, and each later one is an event, all in JSON. A process changes the file only under its
// lock, to add a line, to restore a lost final newline, or to move a *bad end* aside. That's any
// bad lines that no good one follows, as a crash may leave.
import io
import json { Json }
import ./journal_lines { Seen, cut_line, framed, has_good_line, unframed }
import ./proof_web { Attempts, Event, SolverName, Statement, Web, default_solver }

data Header { theorem: Statement, attempts: Attempts, solvers: List<SolverName> = [default_solver] }
Header is Json { is_saved = true }

pub type Problem = missing | exists | damaged(line: Int) | replaced

pub Problem is Shown {
  fn text(self) -> LogLine {
    match self {
      :missing => "the folder has no theorem. Give it one with init"
      :exists => "the folder already has a theorem"
      :damaged(line) => "line {line} of the journal is damaged, or is from a newer version"
      :replaced => "the journal was replaced or edited while it was in use"
    }
  }
}

// One process's view of the journal.
pub type Journal {
  folder: Path,
  pub readonly web: Web,
  pub readonly line_count: Int,
  seen: Seen,
  bookmark: io.Bookmark? = none,
}

fn path_in(folder: Path) -> Path { "{folder}/journal" }

pub fn create(
  folder: Path,
  theorem: Statement,
  attempts: Attempts,
  solvers: [SolverName] = [default_solver],
) {
  io.make_folders(folder)
  header = framed(json.encode(Header { theorem, attempts, solvers }))
  io.save_new(path_in(folder), header) catch io.Error { reason: :exists, .. } {
    fail Problem.exists
  }
}

// This writes nothing, so it works for a user who may only read the folder.
pub fn open(folder: Path) -> Journal {
  file = io.open(path_in(folder)) catch io.Error { reason: :missing, .. } { fail Problem.missing }
  file.lock(shared: true)
  contents = file.read_all()
  file.unlock()

  (first, some(rest)) = contents.cut('\n') else fail Problem.damaged(1)
  payload = unframed(first) else fail Problem.damaged(1)
  header = json.decode_saved<Header>(payload) catch _ { fail Problem.damaged(1) }
  web = Web.new(header.theorem, header.attempts, header.solvers)
  var journal = Journal { folder, web, line_count: 1, seen: Seen.new(first) }
  if not journal.replay(rest).is_empty() {
    line = journal.line_count + 1
    Log.line("leaving out the journal's end from line {line}, which is damaged or unfinished")
  }

  journal
}

// Makes all that has been read durable, since its writers may have been killed before they could.
pub fn sync(folder: Path) {
  claim if succeeds {
    (io.sync returned _ and io.sync_parent returned _)
      or io.sync failed io.Error { reason: :read_only | :unsupported, .. }
  }

  // Some read-only file systems refuse, but have nothing to save.
  io.sync(path_in(folder)) catch io.Error { reason: :read_only | :unsupported, .. } { return }
  io.sync_parent(path_in(folder))
}

// Catches up with what other processes have recorded. Unlike `open`, this moves a bad end aside.
pub fn Journal.refresh(edit self) {
  claim @counts_changes_since(old self)

  @bookmark = @lock_and_catch_up().into_bookmark()
}

// Whoever has worked something out from the web can tell by the line count whether it still holds.
pub spec fn Journal.counts_changes_since(self, before: Journal) -> Bool {
  before.line_count < @line_count
    or (before.line_count == @line_count and identical(@web, before.web))
}

// Returns once the event is on the disk. If this fails, the web may be ahead of the file, so stop.
pub fn Journal.record(edit self, event: Event) {
  claim before io.Appender.add(_, _) {
    Journal.lock_and_catch_up returned _
      and after Journal.lock_and_catch_up(_) returned _ { io.File.sync returned _ }
  }

  claim if succeeds { old @line_count < @line_count }
  claim if succeeds { io.Appender.add returned _ }
  claim if succeeds {
    after io.Appender.add(_, _) returned _ { io.Appender.sync returned _ }
  }

  var log = @lock_and_catch_up()
  @web.apply(event)

  // A writer that was killed may not have synced its line. Without this, a power cut could tear
  // that one and keep the new one, which would look like damage.
  log.file.sync()

  // A lost newline is synced by itself, so that a power cut can't join a torn line to a good one.
  if @seen.lacks_newline_in(log) {
    log.add("\n")
    log.sync()
  }

  line = framed(json.encode(event))
  log.add(line)
  log.sync()
  @advance(line.trim_suffix("\n"))
  @bookmark = log.into_bookmark()
}

// The journal stays locked until the result is dropped, and has just the lines that have been read.
fn Journal.lock_and_catch_up(edit self) -> io.Appender {
  claim @counts_changes_since(old self)
  claim before io.Appender.cut_to(_, _) { io.save_new returned _ }

  var log = @lock()
  unread = @seen.unread_in(log) else fail Problem.replaced
  bad_end = @replay(unread)
  if not bad_end.is_empty() { @move_aside(bad_end, edit log) }
  log
}

fn Journal.lock(edit self) -> io.Appender {
  // Opening it would make an empty one.
  if not io.exists(path_in(@folder)) { fail Problem.replaced }
  io.open_appender(path_in(@folder), @bookmark.take())
}

// Applies these lines, apart from any bad end, which it returns.
fn Journal.replay(edit self, lines: [u8]) -> List<u8> {
  claim @counts_changes_since(old self)

  var unread = lines
  loop {
    damage = Problem.damaged(@line_count + 1)
    (line, rest) = cut_line(unread)
    payload = unframed(line) else {
      if has_good_line(unread) { fail damage }
      return unread
    }

    @web.apply(json.decode_saved<Event>(payload)) catch _ { fail damage }
    @advance(line)
    unread = rest
  }
}

fn Journal.advance(edit self, line: [u8]) {
  @line_count += 1
  @seen.add(line)
}

// Saves the bad end under a name that nothing has yet, and then cuts it off.
fn Journal.move_aside(self, bad_end: [u8], edit log: io.Appender) {
  var number = 1
  while io.exists("{@folder}/journal.dropped-{number}") { number += 1 }
  kept: Path = "{@folder}/journal.dropped-{number}"
  io.save_new(kept, bad_end)
  Log.line("moving the journal's end from line {@line_count + 1} to {kept}")
  log.cut_to(log.size - bad_end.size)
}
