// Groups the repeats of one stretch, which have a line each. They're given by their wordings,
// with - for one that's undecided. The result has each group's first line, wording and count.
fn groups_of(wordings: Str) -> List<Text> {
  var rows = List<Row>()
  for written in wordings.words() {
    wording = written.trim_prefix("-")
    rows.push(Row {
      line: rows.size + 1,
      character: 1,
      source: "s",
      wording,
      options: "",
      context: "",
    })
  }

  grouped(rows).map(group => "{group.first.line}{group.first.wording}×{group.count}")
}

test "undecided repeats share the row, however few they are" {
  expect groups_of("A A - A -") == ["1A×1", "2A×1", "3×2", "4A×1"]
  expect groups_of("A A -") == ["1A×1", "2A×1", "3×1"]
  expect groups_of("- A A") == ["1×1", "2A×1", "3A×1"]
}

test "if all are decided, the commonest wording shares it, or in a tie the first" {
  expect groups_of("A B A B B") == ["1A×1", "2B×3", "3A×1"]
  expect groups_of("B A A B") == ["1B×2", "2A×1", "3A×1"]
  expect groups_of("A B") == ["1A×1", "2B×1"]
}
