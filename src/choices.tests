import ./fixtures { as_division, read_with }
import ./model { Outcome }

fn parse_rows(rows: Str) -> Choices { parse("line,character,source,wording\n{rows}") }

fn listed(choices: Choices) -> List<(Text, Scope, Text, Int)> {
  choices.rows.map((target, row) => (target.source, target.scope, row.wording, row.line))
}

test "a row is for everywhere, for a line, or for a character of a line" {
  expect listed(parse_rows(",,内存,A\n3,,内存,B\n3,06,内存,C\n"))
    == [("内存", :everywhere, "A", 2), ("内存", :on_line(3), "B", 3), ("内存", :at(3, 6), "C", 4)]
}

test "the line and the character are optional columns" {
  expect listed(parse("source,wording\n内存,內存")) == [("内存", :everywhere, "內存", 2)]
  expect listed(parse("source,wording,line\n内存,內存,2")) == [("内存", :on_line(2), "內存", 2)]
}

test "reads what a spreadsheet saves, as the dictionary does" {
  text =
    "\u{feff},\r\nWording,note, LINE,note,source\u{3000}\r\n \r\n內存 ,\"a,\nb\", 7 ,,\" 内存\"\r\n"
  expect listed(parse(text)) == [("内存", :on_line(7), "內存", 4)]
}

test "a row with no wording is skipped, whatever else it has" {
  skipped = each(",,,", "0,x,,", ",1,内存, ", ",,内存,\u{3000}")
  expect listed(parse_rows("{skipped}\n,,内存,內存\n{skipped}"))
    == [("内存", :everywhere, "內存", 3)]
}

test "a line or a character has to be a whole number from 1" {
  bad = each("0", "-1", "+1", "1.5", "1.0", "1e3", "1 2", "x", "３", "9".repeat(30))
  expect parse_rows(each("{bad},,a,b", "{bad},1,a,b", "1,{bad},a,b")) fails Invalid {
    line: 2,
    problem: :bad_number,
  }
}

test "a row can't repeat another, even with the same wording" {
  (first, again) = each((",", ","), ("2,", "02,"), ("2,1", "2, 1"))
  expect parse_rows("{first},a,b\n2,2,a,b\n{again},a,{each("b", "c")}") fails Invalid {
    line: 4,
    problem: :repeated_target(2),
  }
}

test "each other mistake is reported with its line" {
  expect parse(each("", "内存,內存", "source,line")) fails Invalid {
    line: 1,
    problem: :no_header(_),
  }

  expect parse_rows("\n,, ,a") fails Invalid { line: 3, problem: :empty_source }
  expect parse_rows(",1,a,b") fails Invalid { line: 2, problem: :character_without_line }
  expect parse("source,wording,character\na,b,1") fails Invalid {
    line: 2,
    problem: :character_without_line,
  }

  expect parse_rows("a,b") fails Invalid { line: 2, problem: :not_csv(:wrong_cell_count) }
  expect parse("line,source,wording,{each("line", "source")}") fails Invalid {
    line: 1,
    problem: :not_csv(:duplicate_column),
  }
}

fn outcomes_of(sentence: Reading) -> List<Outcome> {
  sentence.stretches.map(stretch => Outcome {
    division: as_division(stretch.lattice, stretch.chosen),
    is_open: stretch.is_open,
    is_decided: stretch.is_decided,
  })
}

test "stretches are decided, and rows are refused, just as the model says" {
  seed = each(0..model.sample_count)
  sample = each(model.sample(seed), model.shifting_sample(seed))
  rows = sample.draw_choices(seed)
  sentences = read_with(sample, model.choices_csv(rows)) catch invalid {
    expect sample.refuses(rows[invalid.line - 2])
    return
  }

  expect not rows.any(row => sample.refuses(row))
  for sentence in sentences {
    expect outcomes_of(sentence) == sample.outcomes(rows, sentence.line)
  }
}

test "the drawn choices are often refused, and often change a wording" {
  samples = List.filled_by(300, model.shifting_sample)
  var refused = 0, changed = 0
  for seed, sample in samples {
    rows = sample.draw_choices(seed)
    if rows.any(row => sample.refuses(row)) {
      refused += 1
    } else if sample.outcomes(rows, 1).map(one => one.division.wording()).join("")
        != sample.cheapest().wording() {
      changed += 1
    }
  }

  expect refused >= 30 and changed >= 30
}
