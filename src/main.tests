// These tests run the real main on a simulated machine.
import server/scenarios {
  CommandResult, check_all_or_nothing, check_concurrent, main_host, power_loss, read_file,
  run_command, write_file,
}

with scenarios

// Runs a test's commands on a machine whose folder w has the theorem T.
fn with_theorem(scene: fn()) {
  scenarios.run(main, autostart: false, () => {
    expect run_command("init w T --attempts 2") == CommandResult {}
    scene()
  })
}

// As with_theorem, but with these options for init, and a solver that prints `answer(question)`.
fn with_solver(answer: fn(Str) -> Text, options: Str, scene: fn()) {
  scenarios.run(
    main,
    autostart: false,
    other_programs: _ => {
      io.write_stdout(answer(io.read_stdin().utf8_lossy())) catch _ { return 1 }
      0
    },
    () => {
      expect run_command("init w T {options}") == CommandResult {}
      scene()
    },
  )
}

fn refusal(message: Str) -> CommandResult {
  CommandResult { exit_code: 2, stderr: "proofweb: {message}\n" }
}

test "a person splits a theorem by hand" {
  with_theorem(() => {
    expect run_command("route w T 'base case' 'n to n+1' --note induction") == CommandResult {}
    expect run_command("report w") == CommandResult {
      exit_code: 3,
      stdout: """
        Open: T

        1. [ready] base case
        2. [ready] n to n+1
        3. [waiting] T
           A route needs 1, 2: induction

        """,
    }
  })
}

test "mistakes are refused, and change nothing" {
  with_theorem(() => {
    before = run_command("report w")
    expect run_command("init w U") == refusal("the folder already has a theorem")
    expect run_command("report x") == refusal("the folder has no theorem. Give it one with init")
    expect run_command("route w X A") == refusal("there's no claim X")
    expect run_command("route w T A T")
      == refusal("the route is circular, since its claim is one of its steps")
    for arguments in [
      "route w T",
      "route w T ''",
      "init x ' T'",
      "init x T --attempts 0",
      "enlist w a --attempts -1",
    ] {
      expect run_command(arguments).exit_code == 2
    }

    expect run_command("report w") == before
  })
}

fn repeat_question(question: Str) -> Text { "proved given {question.words().list().join(" ")}" }

test "a route back to the theorem is kept and shown to solvers, but makes no step needed" {
  with_solver(question => repeat_question(question), "", () => {
    expect run_command("route w T A B --note split") == CommandResult {}
    failure = `a5e94144 {"event":"failed","goal":"B","reason":"it gave up","solver":"default"}`
    write_file("w/journal", "{journal_text()}{failure}\n")
    expect run_command("route w A X A")
      == refusal("the route is circular, since its claim is one of its steps")
    expect run_command("route w A T X --note backwards") == CommandResult {}
    expect run_command("report w") == CommandResult {
      exit_code: 3,
      stdout: """
        Open: T

        1. [ready] A
           A route is circular, by way of 3, "X": backwards
        2. [ready] B
           1 attempt failed, the last because it gave up
        3. [waiting] T
           A route needs 1, 2: split

        """,
    }

    result = run_command("work w --solver solver")
    expect result.exit_code == 0 and result.stdout == """
      Proved: T

      1. A
         Directly: given claim A attempt 1 route step T step X end
      2. B
         Directly: given claim B attempt 2
      3. T
         From 1, 2: split

      """
  })
}

fn bad_route(question: Str) -> Text {
  match question.lines()[0] {
    "claim A" => "route\nstep X\nproved\nend\n"
    "claim B" => "route\nstep X\nproved\n"
    else => "route\nstep T\nend\n"
  }
}

test "each kind of bad route fails its attempt for its own reason" {
  with_solver(question => bad_route(question), "--attempts 1", () => {
    for step in ["A", "B"] { expect run_command("route w T {step}") == CommandResult {} }
    result = run_command("work w --solver solver")
    expect result.exit_code == 1 and result.stdout == """
      Blocked: T

      1. [stuck] A
         1 attempt failed, the last because it gave more than one answer
      2. [stuck] B
         1 attempt failed, the last because it left a route without an end
      3. [stuck] T
         1 attempt failed, the last because its routes were circular or already blocked
         A route is blocked by 1
         A route is blocked by 2

      """
  })
}

test "setting the last solver aside blocks the theorem, until one is given attempts" {
  with_theorem(() => {
    for (options, exit_code, stdout) in [
      ("default --attempts 0", 1, "Blocked: T\n\n1. [stuck] T\n"),
      ("default", 3, "Open: T\n\n1. [ready] T\n"),
      ("slow", 3, "Open: T\n\n1. [ready for default] T\n"),
      ("default --attempts 0", 3, "Open: T\n\n1. [ready for slow] T\n"),
    ] {
      expect run_command("enlist w {options}") == CommandResult {}
      expect run_command("report w") == CommandResult { exit_code, stdout }
    }
  })
}

fn bad_name(shown: Str) -> CommandResult {
  refusal(
    "the name {shown} has to be an ASCII letter and then any ASCII letters, digits and hyphens"
  )
}

test "a bad, repeated or unlisted solver is refused by name, and changes nothing" {
  (command, expected) = each(
    ("init x T --solvers fast,2slow", bad_name("2slow")),
    ("init x T --solvers fast,", bad_name(`""`)),
    ("init x T --solvers ''", bad_name(`""`)),
    ("init x T --solvers -fast", bad_name("-fast")),
    ("init x T --solvers a,b,a", refusal("the solver a is listed twice")),
    ("enlist w a,b", bad_name(`"a,b"`)),
    ("enlist w -big", bad_name("-big")),
    ("retry w --as ''", bad_name(`""`)),
    ("retry w --as slow", refusal("the folder has no solver named slow")),
    ("work w --as café --solver solver", bad_name(`"café"`)),
    ("work w --as Default --solver solver", refusal("the folder has no solver named Default")),
  )
  with_theorem(() => {
    before = read_file("w/journal")
    expect run_command(command) == expected
    expect read_file("w/journal") == before
    main_host().run_function(() => { expect not io.exists("x") and not io.exists("w/locks") })
  })
}

test "a person takes back a mistyped route" {
  with_theorem(() => {
    expect run_command("route w T -- A '-x < 0' Bb") == CommandResult {}
    expect run_command("route w A C") == CommandResult {}
    expect run_command(each("withdraw w T Bb A '-x < 0' A", "withdraw w -- T '-x < 0' A Bb"))
      == CommandResult {}
    expect run_command("report w").stdout == "Open: T\n\n1. [ready] T\n"

    expect run_command("route w T A") == CommandResult {}
    expect run_command("report w").stdout
      == "Open: T\n\n1. [ready] C\n2. [waiting] A\n   A route needs 1\n"
        + "3. [waiting] T\n   A route needs 2\n"
  })
}

// A direct proof of T, as a line of the journal.
const proof_line = `d7384562 {"event":"proposed","goal":"T","routes":[{"steps":[]}]}` + "\n"

// As with_theorem, but T has a route by A and B, and a direct proof.
fn with_proof(scene: fn()) {
  with_theorem(() => {
    expect run_command("route w T A B") == CommandResult {}
    main_host().run_function(() => io.append_lines("w/journal", proof_line))
    scene()
  })
}

test "withdrawing what isn't there is refused with the claim's name, and changes nothing" {
  no_route = "the claim T has no route with just those steps"
  (operands, message) = each(
    ("X", "there's no claim X"),
    ("X A B", "there's no claim X"),
    ("'T '", `there's no claim "T "`),
    ("A", "the claim A has no direct proof"),
    ("T A", no_route),
    ("T A B X", no_route),
    ("T A B T", no_route),
    ("T A 'B '", no_route),
    ("T ''", no_route),
    ("T --note", no_route),
  )
  with_proof(() => {
    before = read_file("w/journal")
    expect run_command("withdraw w {operands}") == refusal(message)
    expect read_file("w/journal") == before
  })
}

test "a withdrawal and another command at once act as if one ran after the other" {
  second = each("withdraw w T", "withdraw w T A B", "route w T B A", "report w")
  with_proof(() => {
    check_concurrent(each("withdraw w T", "withdraw w T B A"), second, reads: ["report w"])
  })
}

test "whatever fails, a withdrawal is made whole or not at all, and lasts if it succeeded" {
  with_proof(() => check_all_or_nothing("withdraw w T", reads: ["report w"]))
}

table Concurrent | arguments: Str {
  init           | "init x U"
  route          | "route w T A B"
  deeper         | "route w A C"
  enlist         | "enlist w slow"
  set_aside      | "enlist w default --attempts 0"
  report         | "report w"
}

test "two commands at once act as if one ran after the other" (
  first: Concurrent,
  second: Concurrent,
) {
  with_theorem(() => {
    check_concurrent(first.arguments, second.arguments, reads: ["report w", "report x"])
  })
}

test "whatever fails, a change is made whole or not at all" {
  command = each("route w T A B", "init x U", "init x U --solvers a,b", "enlist w slow")
  with_theorem(() => check_all_or_nothing(command, reads: ["report w", "report x"]))
}

test "a proof that was reported outlasts a power cut, though its writer died before syncing it" {
  command = each("report w", "work w --solver solver")
  with_theorem(() => {
    main_host().run_function(() => { io.open_to_write("w/journal").add(proof_line) })

    expect run_command(command).exit_code == 0
    power_loss()
    expect run_command("report w").exit_code == 0
  })
}

test "a proof that was reported outlasts a power cut, though nobody had synced the journal's name" {
  command = each("report x", "work x --solver solver")
  with_theorem(() => {
    // `init` was killed just after it named the journal, and a worker just after it added a line.
    main_host().run_function(() => {
      io.make_folders("x")
      io.open_to_write("x/journal", durable: false).add(io.read_text("w/journal") + proof_line)
    })

    expect run_command(command).exit_code == 0
    power_loss()
    expect run_command("report x").exit_code == 0
  })
}

fn journal_text() -> Text { read_file("w/journal") else panic("w has a journal") }

test "a withdrawal counts and stays, though the journal has lost its final newline" {
  with_proof(() => {
    expect run_command("withdraw w T") == CommandResult {}
    before = run_command("report w")
    write_file("w/journal", journal_text().trim_end())
    expect run_command("report w") == before
    expect run_command("retry w") == CommandResult {}
    expect run_command("report w") == before
  })
}

test "last lines that were edited by hand are left out with a warning, and then kept aside" {
  with_theorem(() => {
    for route in ["T tpyo", "tpyo A"] { expect run_command("route w {route}").exit_code == 0 }
    edited = journal_text().replace("tpyo", "typo")
    write_file("w/journal", edited)
    warning = "leaving out the journal's end from line 2, which is damaged or unfinished\n"
    expect run_command("report w")
      == CommandResult { exit_code: 3, stdout: "Open: T\n\n1. [ready] T\n", stderr: warning }

    notice = "moving the journal's end from line 2 to w/journal.dropped-1\n"
    expect run_command("retry w") == CommandResult { stderr: warning + notice }
    expect read_file("w/journal.dropped-1") == edited.cut('\n').1
  })
}

test "every command names a bad end, acts as it would without it, and drops it only with a copy" {
  command = each(
    "report w",
    "retry w",
    "enlist w slow",
    "route w T C",
    "route w T T",
    "withdraw w T",
    "withdraw w X",
    "work w --solver solver",
    "work w --as unlisted --solver solver",
  )
  tail = each("\n", "half a line", "two\nlines\n")
  with_proof(() => {
    whole = journal_text()
    expected = run_command(command)
    write_file("w/journal", whole + tail)
    result = run_command(command)
    expect result.exit_code == expected.exit_code and result.stdout == expected.stdout
    expect result.stderr.contains("line 4")

    is_dropped = journal_text() != whole + tail
    expect not (is_dropped and command == "report w")
    expect read_file("w/journal.dropped-1") == if is_dropped { some(tail) } else { none }
    expect result.stderr.contains("w/journal.dropped-1") == is_dropped
  })
}

test "a bad line stops a command if a good one follows it" {
  with_theorem(() => {
    expect run_command("route w T tpyo") == CommandResult {}
    write_file("w/journal", journal_text().replace("tpyo", "typo") + proof_line)
    expect run_command("report w")
      == refusal("line 2 of the journal is damaged, or is from a newer version")
  })
}

test "a second bad end is kept beside the first, and the command goes on" {
  with_solver(_ => "gave-up too hard", "--attempts 1 --solvers fast,slow", () => {
    for name in ["fast", "slow"] {
      _ = run_command("work w --as {name} --no-wait --solver solver")
    }

    write_file("w/journal.dropped-1", "first scrap\n")
    write_file("w/journal", journal_text() + "second scrap")
    result = run_command("retry w --as fast")
    expect result.exit_code == 0 and result.stdout == ""
    expect result.stderr.contains("journal.dropped-2")

    failure = "1 attempt failed, the last because it gave up: too hard\n"
    result_of_work = run_command("work w --as fast --solver solver")
    expect result_of_work.exit_code == 1 and result_of_work.stderr.starts_with("T: trying\n")
    expect result_of_work.stdout
      == "Blocked: T\n\n1. [stuck] T\n   fast: {failure}   slow: {failure}"
    expect read_file("w/journal.dropped-1") == "first scrap\n"
    expect read_file("w/journal.dropped-2") == "second scrap"
  })
}
