// The editor's choices: the wording that certain stretches are to have.
import ./mistakes { Invalid }
import ./reading { Reading, Stretch, start_of }
import ./spreadsheet { Sheet }

// Lines and characters count from 1.
pub type Scope = everywhere | on_line(Int) | at(line: Int, character: Int)

// The stretches that a row is about.
pub data Target { source: Text, scope: Scope }

// `line` is the row's own, in the file of choices.
pub data Row { wording: Text, line: Int }

pub data Choices { rows: Map<Target, Row> }

// Reads CSV that has the columns source and wording, and perhaps line and character.
pub fn parse(text: Str) -> Choices { Choices { rows: spreadsheet.read(text, read_rows) } }

fn read_rows(edit sheet: Sheet) -> Map<Target, Row> {
  (some(source_column), some(wording_column)) = (sheet.column("source"), sheet.column("wording"))
    else fail sheet.no_header("source and wording")
  (line_column, character_column) = (sheet.column("line"), sheet.column("character"))

  var rows = Map<Target, Row>()
  while sheet.next() {
    line = sheet.line()
    (source, wording) = (sheet.cell(source_column), sheet.cell(wording_column))
    if wording.is_empty() { continue }
    if source.is_empty() { fail Invalid { line, problem: :empty_source } }

    scope: Scope = match (read_number(sheet, line_column), read_number(sheet, character_column)) {
      (none, none) => :everywhere
      (some(number), none) => :on_line(number)
      (some(number), some(character)) => :at(number, character)
      (none, some(_)) => fail Invalid { line, problem: :character_without_line }
    }

    target = Target { source, scope }
    if rows.get(target) is some(first) {
      fail Invalid { line, problem: :repeated_target(first.line) }
    }

    rows[target] = Row { wording, line }
  }

  rows
}

// Returns none if the column is left out or the cell is empty.
fn read_number(sheet: Sheet, column: Size?) -> Int? {
  written = sheet.cell(try column)
  if written.is_empty() { return none }
  if written.parse_digits(10) is some(number) and number >= 1 { return number }
  fail Invalid { line: sheet.line(), problem: :bad_number }
}

// Gives each stretch the wording of the narrowest row that matches it.
pub fn Choices.apply(self, edit sentences: List<Reading>) {
  spec given = old sentences

  claim if succeeds {
    sentences.size == given.size
      and every index, sentence in sentences { @settle_sentence(given[index], sentence) }
  }

  // The choices are refused just if a row is wrong, and the line that's named is such a row's.
  claim fails == any target, row in @rows { is_wrong(target, row, given) }
  claim if fails Invalid { line, .. } {
    any target, row in @rows { row.line == line and is_wrong(target, row, given) }
  }

  var matched = Set<Target>()
  for index, edit sentence in sentences {
    invariant every target, row in @rows {
      (matched.has(target) == any done in 0..index { target.is_in(given[done]) })
        and every done in 0..index { not is_impossible_in(target, row, given[done]) }
    }

    @apply_to_sentence(edit sentence, edit matched)
  }

  for target, row in @rows {
    if target.scope != :everywhere and not matched.has(target) {
      fail Invalid { line: row.line, problem: :no_match(target.source) }
    }
  }
}

fn Choices.apply_to_sentence(self, edit sentence: Reading, edit matched: Set<Target>) {
  spec given = old sentence

  claim if succeeds { @settle_sentence(given, sentence) }
  claim if succeeds {
    every target, row in @rows {
      matched.has(target) == ((old matched).has(target) or target.is_in(given))
        and not is_impossible_in(target, row, given)
    }
  }

  claim if fails Invalid { line, .. } {
    any target, row in @rows { row.line == line and is_impossible_in(target, row, given) }
  }

  starts = sentence.starts()
  for index, edit stretch in sentence.stretches {
    // The rows that match the stretches so far have been noted, and their wordings are possible.
    invariant every target, row in @rows {
      matched.has(target)
          == ((old matched).has(target) or any done in 0..index { target.is_at(given, done) })
        and every done in 0..index {
          if target.is_at(given, done) { given.stretches[done].can_have(row.wording) }
        }
    }

    @apply_to_stretch(edit stretch, sentence.line, starts[index], edit matched)
  }
}

fn Choices.apply_to_stretch(
  self,
  edit stretch: Stretch,
  line: Int,
  character: Int,
  edit matched: Set<Target>,
) {
  spec given = old stretch

  claim if succeeds { @settle(given, line, character, stretch) }
  claim if succeeds {
    every target, row in @rows {
      is_match = target.matches(given, line, character)
      matched.has(target) == ((old matched).has(target) or is_match)
        and (not is_match or given.can_have(row.wording))
    }
  }

  claim if fails Invalid { line: named, .. } {
    any target, row in @rows {
      row.line == named
        and target.matches(given, line, character)
        and not given.can_have(row.wording)
    }
  }

  // Every row that matches is tried, since each has to be possible. The narrowest comes last.
  source = stretch.lattice.source()
  spec var winner: Target? = none
  for index, scope in [Scope.everywhere, :on_line(line), :at(line, character)] {
    invariant identical(stretch.lattice, given.lattice) and stretch.is_open == given.is_open
    invariant if winner is some(last) {
      @rows.get(last) is some(row)
        and last.matches(given, line, character)
        and last.scope.narrowness() < index
        and stretch.is_reworded(given, row.wording)
    } else {
      identical(stretch, given)
    }

    invariant every target, row in @rows {
      if target.matches(given, line, character) and target.scope.narrowness() < index {
        matched.has(target)
          and given.can_have(row.wording)
          and winner is some(last)
          and target.scope.narrowness() <= last.scope.narrowness()
      } else {
        matched.has(target) == (old matched).has(target)
      }
    }

    target = Target { source, scope }
    row = @rows.get(target) else continue
    if not stretch.reword(row.wording) {
      fail Invalid { line: row.line, problem: :impossible_wording(source, row.wording) }
    }

    matched.add(target)
    spec winner = target
  }
}

// The rest is what the claims above mean by a row that matches, wins or is wrong.

spec fn Target.matches(self, stretch: Stretch, line: Int, character: Int) -> Bool {
  @source == stretch.lattice.characters.join("") and match @scope {
    :everywhere => true
    :on_line(number) => number == line
    :at(number, start) => number == line and start == character
  }
}

spec fn Scope.narrowness(self) -> Int {
  match self {
    :everywhere => 0
    :on_line(_) => 1
    :at(_, _) => 2
  }
}

// Whether a stretch has taken the wording of the narrowest row that matches it, or else is as it
// was.
spec fn Choices.settle(self, before: Stretch, line: Int, character: Int, after: Stretch) -> Bool {
  if every target, _ in @rows { not target.matches(before, line, character) } {
    return identical(after, before)
  }

  any target, row in @rows {
    target.matches(before, line, character)
      and after.is_reworded(before, row.wording)
      and every other, _ in @rows {
        if other.matches(before, line, character) {
          other.scope.narrowness() <= target.scope.narrowness()
        }
      }
  }
}

spec fn Choices.settle_sentence(self, before: Reading, after: Reading) -> Bool {
  after.line == before.line
    and after.stretches.size == before.stretches.size
    and every index, stretch in before.stretches {
      @settle(stretch, before.line, start_of(before, index), after.stretches[index])
    }
}

spec fn Target.is_at(self, sentence: Reading, index: Int) -> Bool {
  sentence.stretches.get(index) is some(stretch)
    and @matches(stretch, sentence.line, start_of(sentence, index))
}

spec fn Target.is_in(self, sentence: Reading) -> Bool {
  any index in 0..sentence.stretches.size { @is_at(sentence, index) }
}

spec fn is_impossible_in(target: Target, row: Row, sentence: Reading) -> Bool {
  any index, stretch in sentence.stretches {
    target.is_at(sentence, index) and not stretch.can_have(row.wording)
  }
}

spec fn is_wrong(target: Target, row: Row, sentences: [Reading]) -> Bool {
  (target.scope != :everywhere and every sentence in sentences { not target.is_in(sentence) })
    or any sentence in sentences { is_impossible_in(target, row, sentence) }
}
