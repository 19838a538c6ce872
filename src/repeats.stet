// Gathers the repeats of an open stretch into one row of the worksheet.
import ./worksheet { Row }

// A row of the grouped worksheet, and how many stretches it stands for.
pub data Group { first: Row, count: Int }

// A shared row has no line or character, so as a choice it matches its source everywhere.
pub fn Group.is_shared(self) -> Bool { @count > 1 }

// A shared row has only one wording, so a repeat that has another keeps its own row. When the
// worksheet is passed back, that row is the narrower, and wins.
pub fn grouped(rows: [Row]) -> List<Group> {
  wordings = wordings_to_share(rows)
  var groups = List<Group>(), positions = Map<Text, Size>()
  for row in rows {
    if row.wording == wordings[row.source] {
      if positions.get(row.source) is some(position) {
        groups[position].count += 1
        continue
      }

      positions[row.source] = groups.size
    }

    groups.push(Group { first: row, count: 1 })
  }

  groups
}

// For each source, its commonest wording. But if any repeat is undecided, it's the empty one, since
// a shared row with a wording would decide that repeat too.
fn wordings_to_share(rows: [Row]) -> Map<Text, Text> {
  var counts = Map<(Text, Text), Int>()
  for row in rows { counts.increment((row.source, row.wording)) }

  var wordings = Map<Text, Text>()
  for row in rows {
    edit best = wordings.get_or_insert(row.source, row.wording)
    is_commoner = counts[(row.source, row.wording)] > counts[(row.source, best)]
    if row.wording.is_empty() or (is_commoner and not best.is_empty()) { best = row.wording }
  }

  wordings
}
