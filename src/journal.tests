import system { FakeDisk, FakeLog }
import ./journal_lines { framed }
import ./sketches { failure, route }

with Fs, Disk, FileInfo, FileControl = FakeDisk.new(), Log = FakeLog.new()

fn started() -> Journal {
  create("w", "T", 2)
  var journal = open("w")
  journal.record(route("T", ["A", "B"]))
  journal
}

test "each process sees what the others record" {
  var first = started(), second = open("w")
  second.record(route("A", ["C"]))
  first.record(failure("C"))
  second.refresh()
  expect first.web == second.web and open("w").web == first.web
  expect first.web.goals[first.web.find("C")].failures.size == 1
}

test "a folder has exactly one theorem" {
  expect open("w") fails Problem.missing
  _ = started()
  expect create("w", "U", 2) fails Problem.exists
}

test "an event about an unknown goal isn't written" {
  var journal = started()
  expect journal.record(failure("X")) fails proof_web.UnknownGoal { .. }
  expect open("w").line_count == 2
}

test "an unfinished end is left out, and the next result takes its place" {
  var journal = started()
  whole = framed(json.encode(route("A", [])))
  tail = each(whole[..20], whole[..whole.size - 2], "\0\0\0" + whole[3..], "x\ny\n")
  Fs.files["w/journal"].extend(tail)
  expect open("w").line_count == 2
  journal.record(route("B", []))
  expect open("w").line_count == 3 and open("w").web == journal.web
}

// Each line is longer than a sector, so that a power cut can tear it.
fn long_failure(goal: Statement) -> Event {
  :failed(proof_web.Failed { goal, reason: "no luck. ".repeat(70) })
}

test "a power cut loses nothing that was recorded, even just after another writer was killed" {
  var journal = started()

  // The killed writer has added its line, or a part of it, but hasn't synced that.
  line = framed(json.encode(long_failure("A")))
  io.open_to_write("w/journal").add(line[..each(line.size, line.size - 1)])

  Disk.power_loss_after = each(0..6)
  is_recorded = {
    journal.record(long_failure("B"))
    true
  } catch io.Error(_) {
    false
  }

  Disk.restart(each(0..40))
  web = open("w").web
  expect web.routes.size == 1
  if is_recorded { expect web == journal.web }
}

test "any event reads back as it was recorded" (routes: List<proof_web.Proposal>, reason: Text) {
  var journal = started()
  journal.record(:proposed(proof_web.Proposed { goal: "A", routes }))
  journal.record(:retried)
  journal.record(:failed(proof_web.Failed { goal: "B", reason }))
  expect open("w").web == journal.web and open("w").line_count == 5
}

test "any route's withdrawal reads back as it was recorded" (steps: List<Statement>) {
  var journal = started()
  if steps.has("A") { return }
  journal.record(:proposed(proof_web.Proposed {
    goal: "A",
    routes: [proof_web.Proposal { steps }],
  }))

  journal.record(:withdrawn(proof_web.Withdrawn { goal: "A", steps: steps.reversed() + steps }))
  expect open("w").web == journal.web and journal.web.goals[1].routes.is_empty()
}

test "damage before the last line is reported, and nothing is dropped" {
  var journal = started()
  journal.record(failure("A"))
  (letter, line) = each(("\"T\",\"attempts", 1), ("\"B\"", 2))
  Fs.files["w/journal"] = Fs.files["w/journal"].replace(letter, letter.lower_ascii())
  expect open("w") fails Problem.damaged(number) and number == line
}

test "a whole line that can't be understood isn't taken for an unfinished one" {
  var journal = started()
  Fs.files["w/journal"].extend(framed(`{"event":"from the future"}`))
  expect journal.record(failure("A")) fails Problem.damaged(3)
}

test "a process doesn't write to another journal that has taken the place of its own" {
  var journal = started()
  io.remove("w/journal")
  if each(true, false) {
    create("w", "U", 2)
    var other = open("w")
    other.record(route("U", ["A", "B"]))
  }

  expect journal.record(failure("A")) fails Problem.replaced
}

test "a process doesn't write to a journal that has lost lines that it read" {
  var journal = started()
  size = each(0, Fs.files["w/journal"].size - 2)
  Fs.files["w/journal"].truncate(size)
  before = copy Fs.files["w/journal"]
  expect journal.record(failure("A")) fails Problem.replaced
  expect Fs.files["w/journal"] == before
}

test "a journal can be read and synced on a read-only file system" {
  _ = started()
  Disk.sync_yielding.answer_next(:failed(each(system.FsError.read_only, :unsupported)))
  expect sync("w") succeeds
}

test "in a journal from before there were lists of solvers, the default one owns the failures" {
  io.make_folders("w")
  failed = framed(`{"event":"failed","goal":"T","reason":"it gave up"}`)
  io.save(
    "w/journal",
    framed(`{"theorem":"T","attempts":2}`) + failed + framed(`{"event":"retried"}`) + failed,
  )
  expect open("w").web == sketches.sketch("T? by default", ["default"])
}

test "a list of solvers reads back in its order" {
  solvers: List<SolverName> = each(["default"], ["solo"], ["default", "slow", "best"])
  create("w", "T", 2, solvers)
  expect open("w").web == Web.new("T", 2, solvers)
}

// What may become of a journal's last line. A position wraps round within it.
type Damage = cut(Size) | flipped(Size) | lost_newline | followed_by(List<u8>)

// Returns the damaged line, and the part of that which is bad.
fn Damage.done_to(self, line: [u8]) -> (List<u8>, List<u8>) {
  var damaged = copy line
  match self {
    :cut(size) => damaged.truncate(size % (line.size - 1))
    :flipped(at) => damaged[at % line.size] ^= 1
    :lost_newline => return (line.trim_end(), [])
    :followed_by(noise) => return (damaged + noise, noise)
  }

  (damaged, damaged)
}

fn kept_ends() -> List<List<u8>> {
  io.list_names("w").filter(name => name != "journal").map(name => io.read("w/{name}"))
}

test "however often the end is damaged, each part of it counts, or else is named and kept" (
  rounds: List<(Damage, Bool)>,
) {
  var journal = started(), line_count = 2, bad_ends = List<List<u8>>()
  for (damage, is_reopened) in rounds {
    (damaged, bad_end) = damage.done_to(framed(json.encode(failure("A"))).bytes)
    io.open_to_write("w/journal").add(damaged)
    if bad_end != damaged { line_count += 1 }
    if not bad_end.is_empty() { bad_ends.push(bad_end) }

    Log.lines.clear()
    if is_reopened { journal = open("w") } else { journal.refresh() }
    expect journal.line_count == line_count
    expect Log.lines.size == if bad_end.is_empty() { 0 } else { 1 }
    expect Log.lines.all(line => line.contains("line {line_count + 1}"))

    journal.record(:retried)
    line_count += 1
    expect open("w").line_count == line_count and kept_ends().sorted() == bad_ends.sorted()
  }
}

test "processes that are running carry on when the final newline is lost, whichever restores it" {
  var before = started()
  Fs.files["w/journal"] = Fs.files["w/journal"].trim_end()
  var after = open("w")
  if each(true, false) { swap(edit before, edit after) }
  before.record(failure("A"))
  after.record(failure("B"))
  expect open("w").line_count == 4 and open("w").web == after.web and Log.lines.is_empty()
}

test "a power cut as the end is mended loses neither the last result nor a bad end" {
  _ = started()
  bad_end = each("", "edited by hand\n")
  whole = io.read_text("w/journal")
  io.save("w/journal", if bad_end.is_empty() { whole.trim_end() } else { whole + bad_end })
  var journal = open("w")

  changes = each(0..=15)
  Disk.power_loss_after = changes
  journal.record(long_failure("B")) catch io.Error(_) { expect changes < 15 }
  Disk.restart(each(0..40))
  expect open("w").web.routes.size == 1
  expect io.read("w/journal").ends_with(bad_end) or io.read_text("w/journal.dropped-1") == bad_end
}

test "a bad end stays in the journal if there's no room for a copy" {
  var journal = started()
  Fs.files["w/journal"].extend("edited by hand\n")
  before = copy Fs.files["w/journal"]
  Disk.free_bytes = 0
  expect journal.refresh() fails io.Error { reason: :full, .. }
  expect Fs.files["w/journal"] == before
}

test "a process stops if a line that it has read is made longer" {
  var journal = started()
  Fs.files["w/journal"] = concat([Fs.files["w/journal"].trim_end(), " checked\n"])
  expect journal.record(failure("A")) fails Problem.replaced
}
