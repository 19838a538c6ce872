// Gathers the repeats of an open stretch into one row of the worksheet.
import ./worksheet_rows { Row }

// A row of the grouped worksheet, and how many stretches it stands for.
pub data Group { first: Row, count: Int }

// A shared row has no line or character, so as a choice it matches its source everywhere.
pub fn Group.is_shared(self) -> Bool { @count > 1 }

spec fn are_alike(a: Row, b: Row) -> Bool { a.source == b.source and a.wording == b.wording }

// A shared row has only one wording, so a repeat that has another keeps its own row. When the
// worksheet is passed back, that row is the narrower, and wins.
pub fn grouped(rows: [Row]) -> List<Group> {
  claim result.sum(group => group.count) == rows.size
  claim every group in result {
    rows.has(group.first)
      and group.count
        == if group.is_shared() { rows.count(row => are_alike(row, group.first)) } else { 1 }
  }

  // No stretch is left out, or listed with a wording that it doesn't have.
  claim every row in rows {
    any group in result {
      group.first == row or (group.is_shared() and are_alike(group.first, row))
    }
  }

  // Any other row for a shared row's source has a place, and a wording of its own. So it isn't
  // overridden by the shared row, and doesn't override that for a stretch that it counts.
  claim every i, group in result {
    every j, other in result {
      if group.is_shared() and i != j and other.first.source == group.first.source {
        not other.is_shared()
          and not other.first.wording.is_empty()
          and other.first.wording != group.first.wording
      }
    }
  }

  // A source only has several rows if its repeats differ in their wording.
  claim every i, group in result {
    every j, other in result {
      if i != j and other.first.source == group.first.source {
        any row in rows {
          row.source == group.first.source and row.wording != group.first.wording
        }
      }
    }
  }

  wordings = wordings_to_share(rows)
  var groups = List<Group>(), positions = Map<Text, Size>()
  for done, row in rows {
    invariant groups.sum(group => group.count) == done
    invariant every source, position in positions {
      position < groups.size
        and groups[position].first.source == source
        and wordings.get(source) == groups[position].first.wording
    }

    invariant every position, group in groups {
      rows.has(group.first)
        and group.count >= 1
        and if wordings.get(group.first.source) == group.first.wording {
          positions.get(group.first.source) == position
            and group.count == rows[..done].count(one => are_alike(one, group.first))
        } else {
          group.count == 1
        }
    }

    invariant every one in rows[..done] {
      if wordings.get(one.source) == one.wording {
        positions.has(one.source)
      } else {
        any group in groups { group.first == one }
      }
    }

    invariant every one in rows[..done] {
      any group in groups {
        group.first == one or (group.is_shared() and are_alike(group.first, one))
      }
    }

    if row.wording == wordings[row.source] {
      if positions.get(row.source) is some(position) {
        groups[position].count += 1
        continue
      }

      positions[row.source] = groups.size
    }

    groups.push(Group { first: row, count: 1 })
  }

  groups
}

// For each source, its commonest wording. But if any repeat is undecided, it's the empty one, since
// a shared row with a wording would decide that repeat too.
fn wordings_to_share(rows: [Row]) -> Map<Text, Text> {
  claim every row in rows {
    result.has(row.source) and (not row.wording.is_empty() or result.get(row.source) == "")
  }

  claim every source, wording in result {
    any row in rows { row.source == source and row.wording == wording }
  }

  var counts = Map<(Text, Text), Int>()
  for row in rows { counts.increment((row.source, row.wording)) }

  var wordings = Map<Text, Text>()
  for row in rows {
    edit best = wordings.get_or_insert(row.source, row.wording)
    is_commoner = counts[(row.source, row.wording)] > counts[(row.source, best)]
    if row.wording.is_empty() or (is_commoner and not best.is_empty()) { best = row.wording }
  }

  wordings
}
