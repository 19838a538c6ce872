// The editor's text, taken apart into its sentences and what lies between them.
import unicode

// `before` has all that separates it from the sentence before, or from the start: line endings,
// blank lines and any byte order mark. Lines count from 1.
pub data Sentence { line: Int, before: Text, text: Text }

// `ending` has all that follows the last sentence.
pub data Manuscript { sentences: List<Sentence>, ending: Text }

pub const byte_order_mark: Str = "\u{feff}"

pub fn split(text: Str) -> Manuscript {
  claim result.sentences.map(one => one.before + one.text).join("") + result.ending == text

  var sentences = List<Sentence>(), between = "", rest = text, line = 0
  if text.strip_prefix(byte_order_mark) is some(unmarked) {
    between.add(byte_order_mark)
    rest = unmarked
  }

  while not rest.is_empty() {
    invariant sentences.map(one => one.before + one.text).join("") + between + rest == text

    line += 1
    (content, line_ending, later) = first_line(rest)
    if unicode.trim(content).is_empty() {
      between.add(content)
    } else {
      sentences.push(Sentence { line, before: between, text: content })
      between = ""
    }

    between.add(line_ending)
    rest = later
  }

  Manuscript { sentences, ending: between }
}

// The text, with another wording for each of its sentences.
pub fn Manuscript.reworded(self, wordings: [Text]) -> Text {
  require wordings.size == @sentences.size
  claim result
    == range_list(0, wordings.size).map(at => @sentences[at].before + wordings[at]).join("")
      + @ending

  var text = ""
  for index, sentence in @sentences {
    text.add(sentence.before)
    text.add(wordings[index])
  }

  text + @ending
}

// Returns a text's first line, that line's ending, and the rest.
fn first_line(text: Str) -> (Str, Str, Str) {
  claim result.0 + result.1 + result.2 == text

  (line, some(rest)) = text.cut('\n') else return (text, "", "")
  if line.strip_suffix("\r") is some(content) {
    (content, "\r\n", rest)
  } else {
    (line, "\n", rest)
  }
}
