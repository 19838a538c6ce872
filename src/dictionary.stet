// The editor's words, with the replacement and the cost of each.
import csv
import unicode
import ./cost { Cost }

pub data Entry { replacement: Text, cost: Cost, line: Int }

pub type Dictionary {
  pub readonly entries: Map<Text, Entry>,
  // The lengths that its words have, in characters, from the shortest to the longest.
  pub readonly word_lengths: List<Int>,
}
  claim every word, _ in @entries { @word_lengths.has(unicode.grapheme_count(word)) }
  claim every j in 0..@word_lengths.size {
    every i in 0..j { @word_lengths[i] <= @word_lengths[j] }
  }

pub data Invalid { line: Int, problem: Problem }

pub type Problem =
  | not_csv(csv.ErrorKind)
  | no_header
  | empty_word
  | bad_cost
  | repeated_word(first_line: Int)

pub fn Problem.message(self) -> Text {
  match self {
    :not_csv(kind) => "{kind.message()}"
    :no_header => "the first row has to name the columns word, replacement and cost"
    :empty_word => "the word is empty"
    :bad_cost => "the cost has to be a number within ±9 trillion, with at most 6 decimal places"
    :repeated_word(first_line) => "this word is already on line {first_line}"
  }
}

const columns: List<Text> = ["word", "replacement", "cost"]

// Reads CSV that has those columns, in any order and among any others.
pub fn parse(text: Str) -> Dictionary {
  entries = read_entries(text) catch csv.ParseError(error) {
    fail Invalid { line: error.line, problem: :not_csv(error.kind) }
  }

  lengths = Set.of(entries.map((word, _) => unicode.grapheme_count(word)))
  Dictionary { entries, word_lengths: lengths.keys().sorted() }
}

fn read_entries(text: Str) -> Map<Text, Entry> {
  var rows = csv.named_reader(text, ',')
  rows.rename_columns(name => name.trim().lower_ascii())
  if not columns.all(column => rows.names.has(column)) {
    fail Invalid { line: rows.line, problem: :no_header }
  }

  var entries = Map<Text, Entry>()
  while rows.next() {
    line = rows.line
    word = cell(rows, "word")
    if word.is_empty() { fail Invalid { line, problem: :empty_word } }
    if entries.get(word) is some(first) {
      fail Invalid { line, problem: :repeated_word(first.line) }
    }

    written = cost.Written.read(cell(rows, "cost")) else fail Invalid { line, problem: :bad_cost }
    given = cell(rows, "replacement")
    replacement = if given.is_empty() { word } else { given }
    entries[word] = Entry { replacement, cost: cost.of(written), line }
  }

  entries
}

fn cell(rows: csv.Reader, column: Str) -> Text {
  unicode.trim(rows.get(column) else panic("the header has every column"))
}

// What a character that passes through costs, unless the user says: more than any word does.
pub fn Dictionary.default_unknown_cost(self) -> Cost {
  (@entries.map((_, entry) => entry.cost).max() else 0) + cost.one
}
