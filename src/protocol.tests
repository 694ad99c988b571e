import ./sketches { sketch }

fn read(output: [u8], chunk_size: Int = 100) -> Answer {
  var reader = Reader.new()
  for chunk in output.chunks(chunk_size) { reader.add(chunk) }
  reader.finish()
}

const two_routes = "route by cases\r\n  step  n is odd \n  step n ≥ 2\nend\n\nroute\nstep X\nend"

test "a question has the claim, the attempt and the known routes" {
  expect question(sketch("T < A B, T < C, T?"), 0, "default")
    == "claim T\nattempt 2\nroute\nstep A\nstep B\nend\nroute\nstep C\nend\n"
}

test "the attempt counts only the solver's own failures" {
  web = sketch("T?? by fast, T? by slow", ["fast", "slow", "best"])
  (solver, attempt) = each(("fast", 3), ("slow", 2), ("best", 1))
  expect question(web, 0, solver) == "claim T\nattempt {attempt}\n"
}

test "each kind of answer is read, however it's split up" {
  size = each(1, 7, 100)
  expect read("proved", size) == :proved("")
  expect read("proved by ring\n", size) == :proved("by ring")
  expect read("gave-up too hard\n", size) == :gave_up("too hard")
  expect read(two_routes, size) == :routes([
    Proposal { steps: ["n is odd", "n ≥ 2"], note: "by cases" },
    Proposal { steps: ["X"] },
  ])
}

fn mistake_in(output: Str) -> Mistake? {
  _ = read(output) catch mistake { return mistake }
  none
}

test mistake_in {
  ""                           => :no_answer
  "thinking\nproved"           => :unknown_word
  "route\nstep A\nend B"       => :unknown_word
  "proved\ngave-up"            => :two_answers
  "proved\nroute\nstep A\nend" => :two_answers
  "route\nstep A\nend\nproved" => :two_answers
  "step A"                     => :outside_route
  "route\nstep\nend"           => :bad_step
  "route\nstep a\0b\nend"      => :bad_step
  "route\nend"                 => :empty_route
  "route\nstep A\nproved"      => :unended_route
  "route\nstep A\nroute"       => :unended_route
}

test "an answer inside a route spoils it, and the lines around that decide which mistake it is" {
  word = each("proved", "gave-up")
  (output, mistake) = each(
    ("route\nstep A\n{word}\nend", Mistake.two_answers),
    ("route\n{word}\nstep A\nend", :two_answers),
    ("route\nstep A\n{word}\n{word}", :two_answers),
    ("route\nstep A\nend\nroute\n{word}", :two_answers),
    ("route\n{word}\nend", :empty_route),
    ("route\nstep A\n{word}", :unended_route),
    ("route\nstep A\n{word}\nroute", :unended_route),
    ("route\n{word}\nidle", :unknown_word),
  )
  expect mistake_in(output) == mistake
}

test "output that's cut short never gives part of a route" {
  :routes(whole) = read(two_routes) else panic("it has routes")
  for size in 0..two_routes.size {
    answer = read(two_routes.bytes[..size]) catch _ { continue }
    expect answer == :routes([whole[0]])
  }
}

test "an answer may be as long as the limit, and no longer" {
  var reader = Reader { bytes_left: 8 }
  reader.add("proved")
  reader.add(" x")
  expect (copy reader).finish() == :proved("x")
  expect reader.add("y") fails Mistake.too_long
}

fn read_with_sequel(own: [u8], later: [u8]) -> Answer {
  var reader = Reader.new()
  reader.add(own)
  var sequel = Sequel.new(reader)
  for chunk in later.chunks(5) { sequel.add(chunk) }
  sequel.finish()
}

test "a helper may finish an answer from any point" {
  whole = each("proved by ring\n", "gave-up too hard", two_routes)
  for at in 0..=whole.size {
    expect read_with_sequel(whole.bytes[..at], whole.bytes[at..]) == read(whole)
  }
}

table Scrap | text: Str {
  proof     | "proved"
  surrender | "gave-up"
  route     | "route\n"
  step      | "step B\n"
  end       | "end"
  noise     | "idle"
  newline   | "\n"
}

test "whatever a helper prints, the solver's proof or routes stand" (scraps: List<Scrap>) {
  later = scraps.map(scrap => scrap.text).join("")
  ending = each("", "\n")
  expect read_with_sequel("proved{ending}", later) is :proved(_)

  :routes(own) = read(two_routes) else panic("it has routes")
  expect read_with_sequel("{two_routes}{ending}", later) is :routes(all)
    and all.first_items(2) == own
}

test "a helper that's cut short gives its complete routes, and never part of one" {
  :routes(whole) = read(two_routes) else panic("it has routes")
  first_size = (two_routes.find_bytes("end") else panic("it has an end")) + 3
  for size in 0..two_routes.size {
    answer = some(read_with_sequel("", two_routes.bytes[..size])) catch _ { none }
    expect answer == if size < first_size { none } else { some(Answer.routes([whole[0]])) }
  }
}

test "a helper's mistake counts if there's nothing to keep" {
  expect read_with_sequel("", "idle\nproved\n") fails Mistake.unknown_word
  expect read_with_sequel("gave-up\n", "proved\n") fails Mistake.two_answers
  expect read_with_sequel("route\nstep A\n", "proved\n") fails Mistake.unended_route
}

test "a step that wraps onto a line that starts with proved isn't a proof" {
  wrapped = "route\nstep the bound that was\nproved in Lemma 2\nend\n"
  expect read(wrapped) fails Mistake.two_answers
  for at in 0..=wrapped.size {
    expect read_with_sequel(wrapped.bytes[..at], wrapped.bytes[at..]) fails Mistake.two_answers
  }
}

test "a helper's proof stands before a stray line that starts with route" {
  expect read_with_sequel("", "proved in time\nroute table flushed\n") == :proved("in time")
}

table Line  | text: Str {
  proof     | "proved"
  surrender | "gave-up"
  route     | "route"
  step      | "step A"
  end       | "end"
  noise     | "idle"
}

// Every output that has just this many lines.
fn outputs(line_count: Size) -> List<Text> {
  if line_count == 0 { return [""] }
  outputs(line_count - 1).flat_map(start => Line.all.map(line => "{start}{line.text}\n"))
}

test "output is a proof just if it starts with one, wherever a helper takes over" {
  for output in outputs(each(0..=5)) {
    for at in 0..=output.size {
      // A mistake before the solver's exit fails the attempt.
      var reader = Reader.new()
      reader.add(output.bytes[..at]) catch _ { break }

      var sequel = Sequel.new(reader)
      sequel.add(output.bytes[at..])
      is_proof = (sequel.finish() is :proved(_)) catch _ { false }
      expect is_proof == output.starts_with("proved")
    }
  }
}
