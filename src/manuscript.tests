const parts: List<Text> = ["", "内", " ", "\u{3000}", "\n", "\r", "\u{feff}"]

test "the sentences are the lines that aren't blank, and all lines are counted" {
  text = each(parts) + each(parts) + each(parts) + each(parts)
  var expected = List<(Int, Text)>()
  for index, line in text.lines() {
    if not unicode.trim(line).is_empty() { expected.push((index + 1, line)) }
  }

  expect split(text).sentences.map(one => (one.line, one.text)) == expected
}

test "what lies between the sentences is kept" {
  expect split("\u{feff}a\r\n \r\n b \n\n") == Manuscript {
    sentences: [
      Sentence { line: 1, before: "\u{feff}", text: "a" },
      Sentence { line: 3, before: "\r\n \r\n", text: " b " },
    ],
    ending: "\n\n",
  }
}

test "a text that's given its own sentences is unchanged" {
  text = each(parts) + each(parts) + each(parts) + each(parts)
  whole = split(text)
  expect whole.reworded(whole.sentences.map(one => one.text)) == text
}
