// Writing a worksheet, with or without --group, and passing it back as the choices.
import server/scenarios { CommandResult }
import ../main { run_on, with_tool }

const mixed_input: Str =
  "内存\n\n葛\u{e0100}说\"iPad, iPhone\"的工程序号码和内存都已经写在下面的表格里了。\n"

const mixed_worksheet: Str = """
  \u{feff}line,character,source,wording,options,context
  1,1,内存,,記憶體 | 內存 (+6),【内存】
  3,18,工程序号码,工程序號碼,工程序號碼 (decided) | 工程式號碼 (-1),", iPhone""的【工程序号码】和内存都已经写在下面"
  3,24,内存,,記憶體 | 內存 (+6),"ne""的工程序号码和【内存】都已经写在下面的表格"

  """

test "the worksheet lists the open stretches, with the wordings that are decided" with scenarios {
  with_tool(() => {
    expect run_on("--worksheet", mixed_input, choices: "source,wording\n工程序号码,工程序號碼\n")
      == CommandResult { stdout: mixed_worksheet }
  })
}

test "a worksheet can be passed as the choices" with scenarios {
  with_tool(() => {
    expect run_on("--text", mixed_input, choices: mixed_worksheet) == CommandResult {
      stdout: """
        記憶體
          内存: 記憶體 | 內存 (+6)
        葛\u{e0100}说"iPad, iPhone"的工程序號碼和記憶體都已经写在下面的表格里了。
          工程序号码: 工程序號碼 (decided) | 工程式號碼 (-1)
          内存: 記憶體 | 內存 (+6)
          not in the dictionary: [葛\u{e0100}说"iPad, iPhone"的] [和] [都已经写在下面的表格里了。]

        """,
    }
  })
}

test "an unedited worksheet changes no output, whatever its cells hold" with scenarios {
  with_tool(() => {
    odd = each(",", "\"\"", " ", "\u{feff}", "\u{0}", "\u{2028}", "\u{301}")
    words = "word,replacement,cost\n\"\u{feff}a{odd}b\",X,1\nb,\"Y{odd}Y\",1\n"
    source = "\u{feff}a{odd}b".replace("\"\"", "\"")
    input = "\u{feff} {source}\r{source}\r\n\n{source}"
    rows = "source,wording,line\n\"\u{feff}a{odd}b\",\"\u{feff}a{odd}Y{odd}Y\",1\n"
    written = run_on("--worksheet", input, words, choices: rows).stdout
    expect written.count("(decided)") == 2 and written.count("【") == 3

    output = each("", "--text", "--worksheet", "--worksheet --group", "--clean")
    expect run_on(output, input, words, choices: written)
      == run_on(output, input, words, choices: rows)

    // The shared row is empty in the first case, and has a wording in the second.
    for choices in [rows.replace(",1\n", ",3\n"), rows.replace(",1\n", ",\n")] {
      grouped = run_on("--worksheet --group", input, words, choices).stdout
      expect grouped.count("\n,,") == 1
      expect run_on(output, input, words, choices: grouped) == run_on(output, input, words, choices)
    }
  })
}

const repeated_words: Str = """
  word,replacement,cost
  体内,體內,3
  体,體,5
  内,內,4
  内存,記憶體,3
  存,,5
  存在,,2.5
  在,,2
  占用,佔用,4
  用,,2.5
  软件,軟體,3
  """

const repeated_input: Str = "软件占用内存。\n\n内存不足。\n体内存在病毒，内存\n"
const grouped_header: Str = "\u{feff}line,character,source,wording,options,context,count"

const grouped_worksheet: Text = """
  {grouped_header}
  1,3,占用,,佔用 | 占用 (+4.5),软件【占用】内存。,1
  ,,内存,,記憶體 | 內存 (+6),软件占用【内存】。,3
  4,1,体内存在,,體內存在 | 體記憶體在 (+4.5),【体内存在】病毒，内存,1

  """

test "without --group, each repeat has a row, and there's no count" with scenarios {
  with_tool(() => {
    expect run_on("--worksheet", "内存，内存\n", repeated_words) == CommandResult {
      stdout: """
        \u{feff}line,character,source,wording,options,context
        1,1,内存,,記憶體 | 內存 (+6),【内存】，内存
        1,4,内存,,記憶體 | 內存 (+6),内存，【内存】

        """,
    }
  })
}

test "--group gives repeats one row, but not part of a longer stretch" with scenarios {
  with_tool(() => {
    expect run_on("--worksheet --group", repeated_input, repeated_words)
      == CommandResult { stdout: grouped_worksheet }
  })
}

test "repeats on one line share a row too, which is quoted as usual" with scenarios {
  with_tool(() => {
    expect run_on("--worksheet --group", "\u{feff}\"内存\",占用,占用,内存,内存\r\n", repeated_words)
      == CommandResult {
        stdout: """
          {grouped_header}
          ,,内存,,記憶體 | 內存 (+6),"\"\"【内存】"",占用,占用,内存",3
          ,,占用,,佔用 | 占用 (+4.5),"\"\"内存"",【占用】,占用,内存,内存",2

          """,
      }
  })
}

test "if nothing is open, a grouped worksheet is just its header" with scenarios {
  with_tool(() => {
    expect run_on("--worksheet --group", each("软件。\n软件\n", ""), repeated_words)
      == CommandResult { stdout: "{grouped_header}\n" }
  })
}

test "repeats that are decided alike share a row, with their wording" with scenarios {
  with_tool(() => {
    rows = "source,wording\n内存,內存\n"
    expect run_on("--worksheet --group", "内存不足。\n占用内存。\n", repeated_words, choices: rows)
      == CommandResult {
        stdout: """
          {grouped_header}
          ,,内存,內存,內存 (decided) | 記憶體 (-6),【内存】不足。,2
          2,1,占用,,佔用 | 占用 (+4.5),【占用】内存。,1

          """,
      }
  })
}

test "filling in a shared row decides all of its stretches" with scenarios {
  with_tool(() => {
    filled = grouped_worksheet.replace(",,内存,,", ",,内存,內存,")
    expect run_on("--clean", repeated_input, repeated_words, choices: filled)
      == CommandResult { stdout: "軟體佔用內存。\n\n內存不足。\n體內存在病毒，內存\n" }
  })
}

test "a repeat that's decided apart keeps its row, and its decision" with scenarios {
  with_tool(() => {
    input = "内存，内存\n内存\n"
    rows = "source,wording,line,character\n内存,記憶體,1,1\n"
    written = run_on("--worksheet --group", input, choices: rows)
    expect written == CommandResult {
      stdout: """
        {grouped_header}
        1,1,内存,記憶體,記憶體 (decided) | 內存 (+6),【内存】，内存,1
        ,,内存,,記憶體 | 內存 (+6),内存，【内存】,2

        """,
    }

    expect run_on("--worksheet --group", input, choices: written.stdout) == written
    expect run_on("--clean", input, choices: written.stdout.replace(",,内存,,", ",,内存,內存,"))
      == CommandResult { stdout: "記憶體，內存\n內存\n" }
  })
}

test "if all the repeats are decided, those with the commonest wording share a row" with scenarios {
  with_tool(() => {
    rows = "source,wording,line\n内存,記憶體,1\n内存,內存,\n"
    expect run_on("--worksheet --group", "内存\n内存，内存\n", choices: rows) == CommandResult {
      stdout: """
        {grouped_header}
        1,1,内存,記憶體,記憶體 (decided) | 內存 (+6),【内存】,1
        ,,内存,內存,內存 (decided) | 記憶體 (-6),【内存】，内存,2

        """,
    }
  })
}
