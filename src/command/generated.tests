// Runs the command on generated notices, and compares what it prints with a plain model.
import json
import random { Rng }
import server/scenarios { CommandResult, run_command, write_file }
import /src/made_notices
import /src/main { with_tool }
import /src/paged_notices
import /src/plain_reading { PlainReading }
import ./json_reading { Exported }

fn expect_in_json(output: CommandResult, expected: PlainReading) {
  exported = json.try_decode<Exported>(output.stdout) else panic("it isn't JSON")
  var texts = List<(Text, Text)>()
  for block in exported.blocks {
    if block.english is some(text) { texts.push(("english", text)) }
    if block.french is some(text) { texts.push(("french", text)) }
    if block.text is some(text) { texts.push(("text", text)) }
  }

  expect texts == expected.texts.map(((key, text)) => (key, text.replace("[?]", "")))
  expect exported.doubts.filter(doubt => doubt.message.contains("hyphen")).map(doubt => doubt.line)
    == expected.doubted_lines
  expect exported.checked.filter(doubt => doubt.message.contains("hyphen")).map(doubt => doubt.line)
    == expected.checked_lines
  expect exported.accepted == exported.doubts.is_empty()
  expect output.exit_code == if exported.accepted { 0 } else { 1 }
}

const tags: List<(Text, Text)> = [("english", "  EN  "), ("french", "  FR  "), ("text", "      ")]

fn expect_in_report(output: CommandResult, expected: PlainReading) {
  var found = PlainReading {}
  for line in output.stdout.lines() {
    for (key, tag) in tags {
      if line.strip_prefix(tag) is some(text) { found.texts.push((key, text)) }
    }

    if line.strip_prefix("  [?] line ") is some(doubt) and doubt.contains("hyphen") {
      found.doubted_lines.push(doubt.cut(':').0.to_int() else panic("it isn't a number"))
    }

    if line.strip_prefix("  [ok] line ") is some(doubt) and doubt.contains("hyphen") {
      found.checked_lines.push(doubt.cut(':').0.to_int() else panic("it isn't a number"))
    }
  }

  expect found == expected
  expect output.exit_code == if output.stdout.contains("[?]") { 1 } else { 0 }
}

test "with an editor's lists, every word, hyphen and hyphen's doubt is printed" with scenarios {
  set_time_limit(240s)
  with_tool(() => {
    var doubted = 0, accepted = 0
    for seed in 0..300 {
      var rng = random.new(u64(seed))
      made = made_notices.make(edit rng, made_notices.everyday_words)
      lists = made_notices.partial_lists(edit rng)
      write_file("en", lists.english.join("\n"))
      write_file("fr", lists.french.join("\n"))
      expected = plain_reading.of(made.pieces, lists)
      reported = run_command("- -e en -f fr", input: made.source)
      expect_in_report(reported, expected)
      expect_in_json(run_command("- -e en -f fr --format json", input: made.source), expected)
      if reported.exit_code == 0 { accepted += 1 }
      if not expected.doubted_lines.is_empty() { doubted += 1 }
    }

    expect accepted >= 5 and doubted >= 200
  })
}

// Picks some or all of the notice's lines, and always one that's past its end.
fn lines_to_check(edit rng: Rng, source: Str) -> List<Int> {
  count = source.lines().size
  one_in = 1 + rng.below(3)
  var named: List<Int> = [count + 1]
  for line in 1..=count {
    if rng.below(one_in) == 0 { named.push(line) }
  }

  named
}

fn checking(named: [Int]) -> Text { named.map(line => "--checked {line}").join(" ") }

test "with some lines checked, the words, marks and hyphens' doubts are a plain model's"
    with scenarios {
  set_time_limit(240s)
  with_tool(() => {
    var mixed = 0, cleared = 0
    for seed in 0..100 {
      var rng = random.new(u64(seed))
      made = made_notices.make(edit rng, made_notices.everyday_words)
      lists = made_notices.partial_lists(edit rng)
      write_file("en", lists.english.join("\n"))
      write_file("fr", lists.french.join("\n"))
      named = lines_to_check(edit rng, made.source)
      expected = plain_reading.of(made.pieces, lists, named)
      command = "- -e en -f fr {checking(named)}"
      reported = run_command(command, input: made.source)
      expect_in_report(reported, expected)
      expect_in_json(run_command("{command} --format json", input: made.source), expected)
      if expected.checked_lines.is_empty() { continue }
      if reported.exit_code == 0 { cleared += 1 } else { mixed += 1 }
    }

    expect mixed >= 20 and cleared >= 20
  })
}

// Takes the marks out of a report's paragraphs, and leaves out its last line.
fn without_marks(printed: Str) -> List<Text> {
  lines = printed.lines()
  lines[..lines.size - 1].map(line => if line.starts_with("  [") {
    "{line}"
  } else {
    line.replace("[?]", "")
  })
}

fn ticked_off(line: Str, named: [Int]) -> Text {
  is_named = named.any(number => line.starts_with("  [?] line {number}: "))
  if is_named and not line.contains("typesetter") { line.replace("[?]", "[ok]") } else { "{line}" }
}

test "checking changes nothing in a report of several pages but its marks and its last line"
    with scenarios {
  set_time_limit(240s)
  with_tool(() => {
    var accepted = 0, set_differently = 0
    for seed in 0..100 {
      var rng = random.new(u64(seed))
      made = paged_notices.make(edit rng, seed % 2 == 0).source
      source = if seed % 3 == 0 { made_notices.with_gap_closed(edit rng, made) } else { made }
      named = lines_to_check(edit rng, source)
      plain = run_command("- -e en -f fr", input: source).stdout
      checked = run_command("- -e en -f fr {checking(named)}", input: source)
      expected = without_marks(plain).map(line => ticked_off(line, named))
      expect without_marks(checked.stdout) == expected

      remaining = expected.count(line => line.starts_with("  [?]"))
      outcome = if remaining == 0 { "Accepted" } else { remaining.with_noun("doubt", "doubts") }
      expect checked.stdout.contains("\n{outcome}. The notice ")
      expect checked.exit_code == if remaining == 0 { 0 } else { 1 }
      if remaining == 0 { accepted += 1 }
      if plain.contains("doesn't typeset back") { set_differently += 1 }
    }

    expect accepted >= 10 and set_differently >= 10
  })
}
