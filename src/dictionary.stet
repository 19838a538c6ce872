// The editor's words, with the replacement and the cost of each.
import unicode
import ./cost { Cost }
import ./mistakes { Invalid }
import ./spreadsheet { Sheet }

pub data Entry { replacement: Text, cost: Cost, line: Int }

pub type Dictionary {
  pub readonly entries: Map<Text, Entry>,
  // The lengths that its words have, in characters, from the shortest to the longest.
  pub readonly word_lengths: List<Int>,
}
  // No entry can put a line break into a converted sentence.
  claim every word, entry in @entries { is_one_line(word) and is_one_line(entry.replacement) }
  claim every word, _ in @entries { @word_lengths.has(unicode.grapheme_count(word)) }
  claim every j in 0..@word_lengths.size {
    every i in 0..j { @word_lengths[i] <= @word_lengths[j] }
  }

spec fn is_one_line(text: Str) -> Bool {
  every byte in text.bytes { byte != '\n' and byte != '\r' }
}

// Reads CSV that has the columns word, replacement and cost, in any order and among any others.
pub fn parse(text: Str) -> Dictionary {
  entries = spreadsheet.read(text, read_entries)
  lengths = Set.of(entries.map((word, _) => unicode.grapheme_count(word)))
  Dictionary { entries, word_lengths: lengths.keys().sorted() }
}

fn read_entries(edit sheet: Sheet) -> Map<Text, Entry> {
  claim if succeeds {
    every word, entry in result { is_one_line(word) and is_one_line(entry.replacement) }
  }

  word_column = find_column(sheet, "word")
  replacement_column = find_column(sheet, "replacement")
  cost_column = find_column(sheet, "cost")

  var entries = Map<Text, Entry>()
  while sheet.next() {
    line = sheet.line()
    word = sheet.cell(word_column)
    given = sheet.cell(replacement_column)
    cost_text = sheet.cell(cost_column)

    // Such a row only has text in the columns that are ignored, as a section's title does.
    if word.is_empty() and given.is_empty() and cost_text.is_empty() { continue }
    if has_line_break(word) or has_line_break(given) { fail Invalid { line, problem: :line_break } }
    if word.is_empty() { fail Invalid { line, problem: :empty_word } }
    if entries.get(word) is some(first) {
      fail Invalid { line, problem: :repeated_word(first.line) }
    }

    written = cost.Written.read(cost_text) else fail Invalid { line, problem: :bad_cost }
    replacement = if given.is_empty() { word } else { given }
    entries[word] = Entry { replacement, cost: cost.of(written), line }
  }

  entries
}

fn find_column(sheet: Sheet, name: Str) -> Size {
  sheet.column(name) else fail sheet.no_header("word, replacement and cost")
}

fn has_line_break(text: Str) -> Bool { text.has('\n') or text.has('\r') }

// What a character that passes through costs, unless the user says: more than any word does.
// It's kept above zero, or else a run of such characters could cost less than the word they spell.
pub fn Dictionary.default_unknown_cost(self) -> Cost {
  claim result >= cost.one and every _, entry in @entries { result >= entry.cost + cost.one }
  claim result == cost.one or any _, entry in @entries { result == entry.cost + cost.one }

  dearest = @entries.map((_, entry) => entry.cost).max() else 0
  max(dearest + cost.one, cost.one)
}
