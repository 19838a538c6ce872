// The editor's words, with the replacement and the cost of each.
import csv
import unicode
import ./cost { Cost }
import ./sheet { Sheet, Tidied }

pub data Entry { replacement: Text, cost: Cost, line: Int }

pub type Dictionary {
  pub readonly entries: Map<Text, Entry>,
  // The lengths that its words have, in characters, from the shortest to the longest.
  pub readonly word_lengths: List<Int>,
}
  // No entry can put a line break into a converted sentence.
  claim every word, entry in @entries { is_one_line(word) and is_one_line(entry.replacement) }
  claim every word, _ in @entries { @word_lengths.has(unicode.grapheme_count(word)) }
  claim every j in 0..@word_lengths.size {
    every i in 0..j { @word_lengths[i] <= @word_lengths[j] }
  }

spec fn is_one_line(text: Str) -> Bool {
  every byte in text.bytes { byte != '\n' and byte != '\r' }
}

pub data Invalid { line: Int, problem: Problem }

pub type Problem =
  | not_csv(csv.ErrorKind)
  | no_header
  | empty_word
  | line_break
  | bad_cost
  | repeated_word(first_line: Int)

pub fn Problem.message(self) -> Text {
  match self {
    :not_csv(kind) => "{kind.message()}"
    :no_header => "the first row has to name the columns word, replacement and cost"
    :empty_word => "the word is empty"
    :line_break => "the word or its replacement has a line break in it"
    :bad_cost => "the cost has to be a number within ±9 trillion, with at most 6 decimal places"
    :repeated_word(first_line) => "this word is already on line {first_line}"
  }
}

// Reads CSV that has the columns word, replacement and cost, in any order and among any others.
pub fn parse(text: Str) -> Dictionary {
  entries = read_entries(text) catch csv.ParseError(error) {
    fail Invalid { line: error.line, problem: :not_csv(error.kind) }
  }

  lengths = Set.of(entries.map((word, _) => unicode.grapheme_count(word)))
  Dictionary { entries, word_lengths: lengths.keys().sorted() }
}

fn read_entries(text: Str) -> Map<Text, Entry> {
  claim if succeeds {
    every word, entry in result { is_one_line(word) and is_one_line(entry.replacement) }
  }

  var rows = Sheet.new(Tidied.new(text))
  word_column = find_column(rows, "word")
  replacement_column = find_column(rows, "replacement")
  cost_column = find_column(rows, "cost")

  var entries = Map<Text, Entry>()
  while rows.next() {
    line = rows.line()
    word = rows.cell(word_column)
    given = rows.cell(replacement_column)
    cost_text = rows.cell(cost_column)

    // Such a row only has text in the columns that are ignored, as a section's title does.
    if word.is_empty() and given.is_empty() and cost_text.is_empty() { continue }
    if has_line_break(word) or has_line_break(given) { fail Invalid { line, problem: :line_break } }
    if word.is_empty() { fail Invalid { line, problem: :empty_word } }
    if entries.get(word) is some(first) {
      fail Invalid { line, problem: :repeated_word(first.line) }
    }

    written = cost.Written.read(cost_text) else fail Invalid { line, problem: :bad_cost }
    replacement = if given.is_empty() { word } else { given }
    entries[word] = Entry { replacement, cost: cost.of(written), line }
  }

  entries
}

fn find_column(rows: Sheet, name: Str) -> Size {
  rows.column(name) else fail Invalid { line: rows.header_line, problem: :no_header }
}

fn has_line_break(text: Str) -> Bool { text.has('\n') or text.has('\r') }

// What a character that passes through costs, unless the user says: more than any word does.
// It's kept above zero, or else a run of such characters could cost less than the word they spell.
pub fn Dictionary.default_unknown_cost(self) -> Cost {
  claim result >= cost.one and every _, entry in @entries { result >= entry.cost + cost.one }
  claim result == cost.one or any _, entry in @entries { result == entry.cost + cost.one }

  dearest = @entries.map((_, entry) => entry.cost).max() else 0
  max(dearest + cost.one, cost.one)
}
