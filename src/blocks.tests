import ./samples

// Each line has its cut marked by `|`, and begins with `>` if it begins a block.
fn blocks_of(marked: [Str]) -> List<Block> {
  var rows = List<Row>()
  for index, text in marked {
    plain = text.trim_prefix(">")
    english_count = plain.cut('|').0.words().count()
    line = Line { ..text_lines.read(plain.replace("|", " "))[0], number: index + 1 }
    rows.push(Row {
      line,
      placement: Placement { kind: :pair, begins_block: text != plain, english_count },
    })
  }

  assemble(rows, samples.lists())
}

fn doubts_of(marked: [Str]) -> List<Doubt> {
  blocks_of(marked).flat_map(block => block.doubts(samples.lists()))
}

test "each column is joined with its own word list" {
  pairs = blocks_of([">the week-|le week-", "end|end est", "|fermée", ">yes|oui"]).map(block => {
    :pair(english, french) = block.body else panic("not a pair")
    "{block.first_line()}-{block.last_line()} {english.text()}|{french.text()}"
  })

  expect pairs == ["1-3 the weekend|le week-end est fermée", "4-4 yes|oui"]
}

expect doubts_of([">the road|la route", "is closed|"]).is_empty()
expect doubts_of([">yes|oui", ">|oui"]) == [Doubt { line: 2, reason: :unpaired }]
expect doubts_of([">the|", "road|route"]) == [Doubt { line: 2, reason: :out_of_step }]
expect doubts_of([">the|la", "|route", "road|"]) == [Doubt { line: 3, reason: :out_of_step }]
expect doubts_of([">la route|the road"]) == [Doubt { line: 1, reason: :wrong_language }]
expect doubts_of([">the road|the road"]) == [Doubt { line: 1, reason: :wrong_language }]
