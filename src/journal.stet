// The file in the shared folder that holds a web. Its first line gives the theorem and the first
// solvers, and each later one is an event. A line is the CRC-32 of some JSON, a space, and that
// JSON. Processes take turns by a lock on the file, and only add to it.
import crc
import io
import json { Json }
import ./proof_web { Attempts, Event, SolverName, Statement, Web, default_solver }

data Header { theorem: Statement, attempts: Attempts, solvers: List<SolverName> = [default_solver] }
Header is Json { is_saved = true }

pub type Problem = missing | exists | damaged(line: Int) | replaced

pub Problem is Shown {
  fn text(self) -> LogLine {
    match self {
      :missing => "the folder has no theorem. Give it one with init"
      :exists => "the folder already has a theorem"
      :damaged(line) => "line {line} of the journal is damaged, or is from a newer version"
      :replaced => "the journal was replaced or edited while it was in use"
    }
  }
}

// One process's view of the journal. `end` and `checksum` cover the lines that it has read, without
// the last one's newline, which the file may lack.
pub type Journal {
  folder: Path,
  pub readonly web: Web,
  pub readonly line_count: Int,
  end: Size,
  checksum: u32,
  bookmark: io.Bookmark? = none,
}

fn path_in(folder: Path) -> Path { "{folder}/journal" }

pub fn create(
  folder: Path,
  theorem: Statement,
  attempts: Attempts,
  solvers: [SolverName] = [default_solver],
) {
  io.make_folders(folder)
  header = framed(json.encode(Header { theorem, attempts, solvers }))
  io.save_new(path_in(folder), header) catch io.Error { reason: :exists, .. } {
    fail Problem.exists
  }
}

// This writes nothing, so it works for a user who may only read the folder.
pub fn open(folder: Path) -> Journal {
  file = io.open(path_in(folder)) catch io.Error { reason: :missing, .. } { fail Problem.missing }
  file.lock(shared: true)
  contents = file.read_all()
  file.unlock()

  (first, some(_)) = contents.cut('\n') else fail Problem.damaged(1)
  payload = unframed(first) else fail Problem.damaged(1)
  header = json.decode_saved<Header>(payload) catch _ { fail Problem.damaged(1) }
  end = first.size
  web = Web.new(header.theorem, header.attempts, header.solvers)
  var journal = Journal { folder, web, line_count: 1, end, checksum: crc.crc32(0, contents[..end]) }
  if not journal.replay(contents[end..]).is_empty() {
    line = journal.line_count + 1
    Log.line("leaving out the journal's end from line {line}, which is damaged or unfinished")
  }

  journal
}

// Makes all that has been read durable, since its writers may have been killed before they could.
pub fn sync(folder: Path) {
  claim if succeeds {
    (io.sync returned _ and io.sync_parent returned _)
      or io.sync failed io.Error { reason: :read_only | :unsupported, .. }
  }

  // Some read-only file systems refuse, but have nothing to save.
  io.sync(path_in(folder)) catch io.Error { reason: :read_only | :unsupported, .. } { return }
  io.sync_parent(path_in(folder))
}

// Reads what other processes have recorded.
pub fn Journal.refresh(edit self) {
  claim @counts_changes_since(old self)

  @bookmark = @take_turn().into_bookmark()
}

// Whoever has worked something out from the web can tell by the line count whether it still holds.
pub spec fn Journal.counts_changes_since(self, before: Journal) -> Bool {
  before.line_count < @line_count
    or (before.line_count == @line_count and identical(@web, before.web))
}

// Returns once the event is on the disk. If this fails, the web may be ahead of the file, so stop.
pub fn Journal.record(edit self, event: Event) {
  claim before io.Appender.add(_, _) {
    Journal.take_turn returned _
      and after Journal.take_turn(_) returned _ { io.File.sync returned _ }
  }

  claim if succeeds { old @line_count < @line_count }
  claim if succeeds { io.Appender.add returned _ }
  claim if succeeds {
    after io.Appender.add(_, _) returned _ { io.Appender.sync returned _ }
  }

  var log = @take_turn()
  @web.apply(event)

  // A writer that was killed may not have synced its line. Without this, a power cut could tear
  // that one and keep the new one, which would look like damage.
  log.file.sync()

  // A lost newline is synced by itself, so that a power cut can't join a torn line to a good one.
  if log.size == @end {
    log.add("\n")
    log.sync()
  }

  line = framed(json.encode(event))
  log.add(line)
  log.sync()
  @advance(line.trim_suffix("\n"))
  @bookmark = log.into_bookmark()
}

// Locks the journal until the result is dropped, and catches up with it.
fn Journal.take_turn(edit self) -> io.Appender {
  claim @counts_changes_since(old self)
  claim before io.Appender.cut_to(_, _) { io.save_new returned _ }

  // Opening it would make an empty one.
  if not io.exists(path_in(@folder)) { fail Problem.replaced }

  var log = io.open_appender(path_in(@folder), @bookmark.take())
  if log.change is :other {
    known = log.file.read_exact(0, @end) else fail Problem.replaced
    if crc.crc32(0, known) != @checksum { fail Problem.replaced }
  }

  unread = log.file.read_exact(@end, log.size - @end) else fail Problem.replaced
  bad_end = @replay(unread)
  if not bad_end.is_empty() {
    kept = keep_in(@folder, bad_end)
    Log.line("moving the journal's end from line {@line_count + 1} to {kept}")
    log.cut_to(log.size - bad_end.size)
  }

  log
}

// Saves these bytes under a name that nothing has yet, and returns it.
fn keep_in(folder: Path, bytes: [u8]) -> Path {
  var number = 1
  while io.exists("{folder}/journal.dropped-{number}") { number += 1 }
  kept: Path = "{folder}/journal.dropped-{number}"
  io.save_new(kept, bytes)
  kept
}

// Applies what follows `end`, apart from any bad lines that come last, which it returns.
fn Journal.replay(edit self, unread: [u8]) -> List<u8> {
  claim @counts_changes_since(old self)

  var rest = unread
  while rest.strip_prefix("\n") is some(lines) {
    damage = Problem.damaged(@line_count + 1)
    line = first_line(lines)
    payload = unframed(line) else {
      if lines.split('\n').any(later => unframed(later) is not none) { fail damage }
      return lines
    }

    @web.apply(json.decode_saved<Event>(payload)) catch _ { fail damage }
    @advance(line)
    rest = lines[line.size..]
  }

  // Anything else has been added to a line since that was read.
  if not (rest.is_empty() or rest == torn_newline.bytes) { fail Problem.replaced }
  rest
}

// What a power cut can leave of a newline that was being restored. Its line still has to count,
// since it may have been reported.
const torn_newline = "\0"

fn first_line(lines: [u8]) -> [u8] {
  if lines.cut('\n') is (line, some(_)) { return line }
  lines.strip_suffix(torn_newline) else lines
}

// Moves past the newline that's at `end`, and then this line.
fn Journal.advance(edit self, line: [u8]) {
  @line_count += 1
  @end += 1 + line.size
  @checksum = crc.crc32(crc.crc32(@checksum, "\n"), line)
}

fn framed(payload: Str) -> Text { "{digest(payload.bytes)} {payload}\n" }

// Returns none if the line's checksum is wrong.
fn unframed(line: [u8]) -> [u8]? {
  (stated, some(payload)) = line.cut(' ') else return none
  if stated == digest(payload).bytes { payload } else { none }
}

fn digest(payload: [u8]) -> Text { Int(crc.crc32(0, payload)).hex(8) }
