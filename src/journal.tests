import system { FakeDisk, FakeLog }
import ./sketches { failure, route }

with Fs, Disk, FileInfo, FileControl = FakeDisk.new(), Log = FakeLog.new()

fn started() -> Journal {
  create("w", "T", 2)
  var journal = open("w")
  journal.record(route("T", ["A", "B"]))
  journal
}

test "each process sees what the others record" {
  var first = started(), second = open("w")
  second.record(route("A", ["C"]))
  first.record(failure("C"))
  second.refresh()
  expect first.web == second.web and open("w").web == first.web
  expect first.web.goals[first.web.find("C")].failures.size == 1
}

test "a folder has exactly one theorem" {
  expect open("w") fails Problem.missing
  _ = started()
  expect create("w", "U", 2) fails Problem.exists
}

test "an event about an unknown goal isn't written" {
  var journal = started()
  expect journal.record(failure("X")) fails proof_web.UnknownGoal { .. }
  expect open("w").line_count == 2
}

test "an unfinished end is ignored, and the next writer drops it" {
  var journal = started()
  whole = framed(json.encode(route("A", [])))
  tail = each(whole[..20], whole.trim(), "\0\0\0" + whole[3..], "x\ny\n")
  Fs.files["w/journal"].extend(tail)
  expect open("w").line_count == 2
  journal.record(route("B", []))
  expect open("w").line_count == 3 and open("w").web == journal.web
}

// Each line is longer than a sector, so that a power cut can tear it.
fn long_failure(goal: Statement) -> Event {
  :failed(proof_web.Failed { goal, reason: "no luck. ".repeat(70) })
}

test "a power cut loses nothing that was recorded, even just after another writer was killed" {
  var journal = started()

  // The killed writer has added its line, or a part of it, but hasn't synced that.
  line = framed(json.encode(long_failure("A")))
  io.open_to_write("w/journal").add(line[..each(line.size, line.size - 1)])

  Disk.power_loss_after = each(0..6)
  is_recorded = {
    journal.record(long_failure("B"))
    true
  } catch io.Error(_) {
    false
  }

  Disk.restart(each(0..40))
  web = open("w").web
  expect web.routes.size == 1
  if is_recorded { expect web == journal.web }
}

test "any event reads back as it was recorded" (routes: List<proof_web.Proposal>, reason: Text) {
  var journal = started()
  journal.record(:proposed(proof_web.Proposed { goal: "A", routes }))
  journal.record(:retried)
  journal.record(:failed(proof_web.Failed { goal: "B", reason }))
  expect open("w").web == journal.web and open("w").line_count == 5
}

test "any route's withdrawal reads back as it was recorded" (steps: List<Statement>) {
  var journal = started()
  if steps.has("A") { return }
  journal.record(:proposed(proof_web.Proposed {
    goal: "A",
    routes: [proof_web.Proposal { steps }],
  }))

  journal.record(:withdrawn(proof_web.Withdrawn { goal: "A", steps: steps.reversed() + steps }))
  expect open("w").web == journal.web and journal.web.goals[1].routes.is_empty()
}

test "damage before the last line is reported, and nothing is dropped" {
  var journal = started()
  journal.record(failure("A"))
  (letter, line) = each(("\"T\",\"attempts", 1), ("\"B\"", 2))
  Fs.files["w/journal"] = Fs.files["w/journal"].replace(letter, letter.lower_ascii())
  expect open("w") fails Problem.damaged(number) and number == line
}

test "a whole line that can't be understood isn't taken for an unfinished one" {
  var journal = started()
  Fs.files["w/journal"].extend(framed(`{"event":"from the future"}`))
  expect journal.record(failure("A")) fails Problem.damaged(3)
}

test "a process doesn't write to another journal that has taken the place of its own" {
  var journal = started()
  io.remove("w/journal")
  if each(true, false) {
    create("w", "U", 2)
    var other = open("w")
    other.record(route("U", ["A", "B"]))
  }

  expect journal.record(failure("A")) fails Problem.replaced
}

test "a process doesn't write to a journal that has lost lines that it read" {
  var journal = started()
  size = each(0, journal.end - 1)
  Fs.files["w/journal"].truncate(size)
  before = copy Fs.files["w/journal"]
  expect journal.record(failure("A")) fails Problem.replaced
  expect Fs.files["w/journal"] == before
}

test "a journal can be read and synced on a read-only file system" {
  _ = started()
  Disk.sync_yielding.answer_next(:failed(each(system.FsError.read_only, :unsupported)))
  expect sync("w") succeeds
}

test "in a journal from before there were lists of solvers, the default one owns the failures" {
  io.make_folders("w")
  failed = framed(`{"event":"failed","goal":"T","reason":"it gave up"}`)
  io.save(
    "w/journal",
    framed(`{"theorem":"T","attempts":2}`) + failed + framed(`{"event":"retried"}`) + failed,
  )
  expect open("w").web == sketches.sketch("T? by default", ["default"])
}

test "a list of solvers reads back in its order" {
  solvers: List<SolverName> = each(["default"], ["solo"], ["default", "slow", "best"])
  create("w", "T", 2, solvers)
  expect open("w").web == Web.new("T", 2, solvers)
}
