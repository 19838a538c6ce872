// Reads the dictionary, the sentences and the choices, and says where any mistake in them is.
import cli
import io
import ./choices
import ./dictionary { Dictionary }
import ./failure { Failure }
import ./manuscript { Manuscript }
import ./mistakes { Invalid }
import ./reading { Reading }

pub fn read_dictionary(file: cli.File) -> Dictionary {
  text = read_csv(file)
  dictionary.parse(text) catch invalid { fail mistake_in(file, invalid) }
}

// With no path, this reads standard input.
pub fn read_sentences(path: Path?) -> Manuscript {
  bytes = io.reader_or_stdin(path).read_all() catch e { fail Failure(:unreadable_input, "{e}") }
  manuscript.split(decode(bytes, line => "line {line}: the sentences aren't UTF-8"))
}

// Some mistakes in the choices only show when they're applied.
pub fn apply_choices(file: cli.File, edit readings: List<Reading>) {
  text = read_csv(file)
  choices.parse(text).apply(edit readings) catch invalid { fail mistake_in(file, invalid) }
}

fn read_csv(file: cli.File) -> Text {
  bytes = io.read(file.path()) catch e { fail Failure(:unreadable_input, "{e}") }
  decode(bytes, line => "{file.text()}: line {line}: it isn't UTF-8 text")
}

// If the bytes aren't UTF-8, this fails with the message for the line of the first bad one.
fn decode(bytes: [u8], message_for: fn(Int) -> Text) -> Str {
  if bytes.utf8() is some(text) { return text }
  at = bytes.find_invalid_utf8() else panic("these bytes aren't UTF-8")
  fail Failure(:unreadable_input, message_for(1 + bytes[..at].count(byte => byte == '\n')))
}

fn mistake_in(file: cli.File, invalid: Invalid) -> Failure {
  Failure(:bad_csv, "{file.text()}: line {invalid.line}: {invalid.problem.message()}")
}
