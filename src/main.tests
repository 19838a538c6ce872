// These tests run the real main on a simulated machine.
import server/scenarios { CommandResult, read_file, run_command, write_file }
import ./viewer

const example_words: Str = embed "../example/dictionary.csv"

// The machine starts with the example's dictionary in `words`, and one sentence in `in`.
pub fn with_tool(scene: fn()) {
  scenarios.run(main, autostart: false, files: [("in", "病人体内存在病毒。\n")], () => {
    write_file("words", example_words)
    scene()
  })
}

pub const basic_words: Str = """
  word,replacement,cost
  工,,5
  工程,,3
  程序,程式,3
  序号,序號,4
  号,號,4
  号码,號碼,3
  码,碼,5
  内存,記憶體,3
  内,內,4
  存,,5
  软件,軟體,3
  """

// Runs the command with a dictionary in d.csv, and any choices in c.csv.
pub fn run_on(
  options: Str,
  input: Str,
  words: Str = basic_words,
  choices: Str? = none,
) -> CommandResult {
  write_file("d.csv", words)
  rows = choices else return run_command("d.csv {options}", input)
  write_file("c.csv", rows)
  run_command("d.csv --choices c.csv {options}", input)
}

pub fn refusal(exit_code: u8, message: Str) -> CommandResult {
  CommandResult { exit_code, stderr: "lattice: {message}\n" }
}

test "converts a file, and lists the other wordings" with scenarios {
  with_tool(() => {
    expect run_command("--text words in") == CommandResult {
      stdout: "病人體內存在病毒。\n  体内存在: 體內存在 | 體記憶體在 (+4.5)\n  not in the dictionary: [。]\n",
    }
  })
}

test "reads standard input, and skips a byte-order mark and blank lines" with scenarios {
  with_tool(() => {
    expect run_command(
      each("--text words", "--text words -"),
      input: "\u{feff}软件\r\n\u{3000}\n\n 8G 内存",
    )
      == CommandResult {
        stdout: "軟體\n 8G 記憶體\n  内存: 記憶體 | 內存 (+6)\n  not in the dictionary: [ 8G ]\n",
      }
  })
}

test "with no words, every character of a sentence comes through" with scenarios {
  with_tool(() => {
    write_file("empty", "word,replacement,cost\n")
    sentence = "\u{3000} 葛\u{e0100}\t<&>'\"\r𠮷e\u{301} "
    expect run_command("--text empty", input: sentence)
      == CommandResult { stdout: "{sentence}\n  not in the dictionary: [{sentence}]\n" }

    page = viewer.read_svg(run_command("empty --width 200", input: sentence).stdout)
    [[path]] = viewer.paths_in(page) else panic("there's one sentence, with one path")
    expect path.map(word => word.output).join("") == sentence
    expect path.all(word => word.is_marked and word.source == word.output)
  })
}

test "--text says which characters came through unconverted" with scenarios {
  with_tool(() => {
    expect run_command("--text words", input: "这台电脑的软件。")
      == CommandResult { stdout: "這台电脑的軟體。\n  not in the dictionary: [台电脑] [。]\n" }
  })
}

test "--text ends a list of wordings with … only if it left some out" with scenarios {
  with_tool(() => {
    write_file("pairs", "word,replacement,cost\na,,1\naa,X,3\nb,,1\nbbb,Y,4\n")
    expect run_command("--text pairs", input: "aaaa").stdout.ends_with(" (+1) | …\n")
    three = run_command("--text pairs", input: "bbbbb").stdout
    expect three.count(" | ") == 3 and three.ends_with(" (+1)\n")
  })
}

test "--unknown-cost can change the choice" with scenarios {
  with_tool(() => {
    write_file("few", "word,replacement,cost\n体内,體內,3\n内存,記憶體,3\n存在,,3\n")
    expect run_command("--text few in").stdout.starts_with("病人體內存在")
    expect run_command("--text few in --unknown-cost 1.25").stdout.starts_with("病人体記憶體在")
  })
}

test "a listed word is converted although every cost is negative" with scenarios {
  with_tool(() => {
    write_file(
      "below",
      "word,replacement,cost\n工,,-5\n程序,程式,-5\n号,號,-5\n工程,,-5\n序号,序號,-5\n",
    )
    expect run_command("below --text", input: "工程序号\n")
      == CommandResult { stdout: "工程式號\n  工程序号: 工程式號 | 工程序號 (+5)\n" }

    // A cost that's given is used as it is, even if it leaves the word out.
    expect run_command("below --text --unknown-cost=-4", input: "工程序号\n") == CommandResult {
      stdout: "工程序號\n  工程序号: 工程序號 | 工程式號 (+3)\n  not in the dictionary: [程序]\n",
    }
  })
}

test "by default, a missing character costs at least 1" with scenarios {
  with_tool(() => {
    write_file("halves", "word,replacement,cost\n占用,佔用,-0.5\n用,,-0.5\n")
    expect run_command("halves --text", input: "占用。\n") == CommandResult {
      stdout: "佔用。\n  占用: 佔用 | 占用 (+1)\n  not in the dictionary: [。]\n",
    }

    expect run_command("halves --text --unknown-cost=0", input: "占用\n")
      == CommandResult { stdout: "佔用\n  占用: 佔用 | 占用 (tie)\n" }
  })
}

test "empty rows and section titles are skipped" with scenarios {
  with_tool(() => {
    write_file(
      "sheet",
      each(
        "word,replacement,cost\n软件,軟體,3\n,,\n内存,記憶體,3\n",
        ",,,\nword,replacement,cost,note\n,,,computing\n软件,軟體,3,\n,,,\n \u{3000}\n,\n内存,記憶體,3,\n,,,\n",
      ),
    )

    expect run_command("sheet --text", input: "软件内存\n")
      == CommandResult { stdout: "軟體記憶體\n" }
  })
}

test "a line break may end a cell, or be anywhere in another column" with scenarios {
  with_tool(() => {
    write_file(
      "sheet",
      "word,replacement,cost,note\n软件,\"軟體\n\",3,\"software,\nnot hardware\"\n",
    )
    expect run_command("sheet --text", input: "软件\n") == CommandResult { stdout: "軟體\n" }
  })
}

test "spaces beside a quoted cell are dropped, in the dictionary and the choices" with scenarios {
  with_tool(() => {
    write_file(
      "d.csv",
      "word,replacement,cost\n{each("内存, \"記憶體\", 3", "内存,\"記憶體\" ,3")}\n",
    )
    expect run_command("d.csv --clean", input: "内存") == CommandResult { stdout: "記憶體" }

    words = """
      "word" , "replacement",\t"cost"\u{3000}, note
      内存, "記憶體", 3, "memory, of a computer"\u{20}
      \u{3000}"内"\t,"內" ,4, " a ""plain"" one"
      存, "" , "5" ,

      """
    rows = "source, \"wording\" ,line\r\n \"内存\" , \"內存\", \"2\" \r\n"
    expect run_on("--text", "内存\n内存\n", words, choices: rows) == CommandResult {
      stdout: "記憶體\n  内存: 記憶體 | 內存 (+6)\n內存\n  内存: 內存 (decided) | 記憶體 (-6)\n",
    }
  })
}

test "--clean converts each sentence, and leaves all else as it was" with scenarios {
  with_tool(() => {
    (mark, line_ending, last) = (each("", "\u{feff}"), each("\n", "\r\n"), each("", "\r", "\n \n"))
    lines: List<Text> = ["", " 软件\t", "\u{3000}", "\u{feff}8G\r内存 "]
    input = "{mark}{lines.join(line_ending)}{last}"
    write_file("in", input)
    expect run_command(each("words --clean", "words in --clean"), input)
      == CommandResult { stdout: input.replace("软件", "軟體").replace("内存", "記憶體") }
  })
}

test "--clean adds nothing to an input with no sentences" with scenarios {
  with_tool(() => {
    input = each("", "\u{feff}", " ", "\n\r\n")
    expect run_command("words --clean", input) == CommandResult { stdout: input }
  })
}

test "draws a picture, which grows if a stretch doesn't fit" with scenarios {
  with_tool(() => {
    expect run_command("words in").stdout.contains("viewBox=\"0 0 1200 ")
    expect run_command("words in --width 600").stdout.contains("viewBox=\"0 0 600 ")
    expect run_command("words in --width 1").stdout.contains("viewBox=\"0 0 448 ")
    expect run_command("words in --width 0").exit_code == 2
    expect run_command("words", input: "").stdout.ends_with("</svg>\n")
  })
}

fn sources_of(cards: [viewer.Shape]) -> List<Text> { cards.map(card => card.only("source").text) }

test "a word that changes nothing isn't orange, even between two that do" with scenarios {
  with_tool(() => {
    (replacement, choice, orange, above) = each(
      ("蒲隆地", "", "布|迪", "布|隆|迪"),
      ("蒲隆迪", "", "布", "布|隆|迪"),
      ("蒲隆地", "布隆迪,布隆迪\n", "布隆迪", "布隆迪"),
    )
    words = "word,replacement,cost\n布隆迪,{replacement},3\n布,,5\n隆,,5\n迪,,5\n"
    rows = "source,wording\n{choice}"
    page = viewer.read_svg(run_on("", "布隆迪\n", words, choices: rows).stdout)
    cards = page.all("card").sorted_by(card => card.area.left)
    expect sources_of(cards.filter(card => card.classes.has("rewording"))).join("|") == orange
    expect sources_of(cards.filter(card => card.classes.has("above"))).join("|") == above
  })
}

test "a heading gives its sentence's line, and blank lines count" with scenarios {
  with_tool(() => {
    page = viewer.read_svg(run_command("words", input: "\u{feff}\n软件\r\n \n\n内存").stdout)
    expect page.all("heading").map(heading => heading.text)
      == ["Line 2: cost 3, 0 open stretches", "Line 5: cost 3, 1 open stretch"]
  })
}

test "a house list decides the open stretches that it matches, and may match none" with scenarios {
  with_tool(() => {
    rows = "source,wording\n工程序号码,工程序號碼\n打印机密,列印機密\n软件,軟體\n内存,\n"
    expect run_on("--text", "软件工程序号码内存。\n", choices: rows) == CommandResult {
      stdout: """
        軟體工程序號碼記憶體。
          工程序号码: 工程序號碼 (decided) | 工程式號碼 (-1)
          内存: 記憶體 | 內存 (+6)
          not in the dictionary: [。]

        """,
    }
  })
}

test "the narrowest row wins, and blank lines and leading spaces count" with scenarios {
  with_tool(() => {
    rows = "wording,character,line,source,note\n內存,6,3,内存,\n內存,,,内存,house style\n,,,,\n記憶體,,3,内存,\n"
    expect run_on(
      "--clean",
      "\u{feff}内存\r\n \r\n\u{3000}\u{3000}内存，内存，内存 \n\n软件内存",
      choices: rows,
    )
      == CommandResult {
        stdout: "\u{feff}內存\r\n \r\n\u{3000}\u{3000}記憶體，內存，記憶體 \n\n軟體內存",
      }
  })
}

test "the byte order mark isn't a character, and a variation selector isn't either" with scenarios {
  with_tool(() => {
    rows = "source,wording,line,character\n内存,內存,1,2\n"
    expect run_on("--clean", "\u{feff}葛\u{e0100}内存内存", choices: rows)
      == CommandResult { stdout: "\u{feff}葛\u{e0100}內存記憶體" }
  })
}

test "a decision may pass a listed word through" with scenarios {
  with_tool(() => {
    words = "word,replacement,cost\n相信,,3\n相,,5\n信息,資訊,3\n息,,6\n息肉,瘜肉,6\n肉,,4\n占用,佔用,4\n用,,2.5\n"
    rows = "source,wording\n相信息肉,相信息肉\n占用,占用\n"
    expect run_on("--text", "相信息肉\n占用\n", words, choices: rows) == CommandResult {
      stdout: """
        相信息肉
          相信息肉: 相信息肉 (decided) | 相信瘜肉 (-4) | 相資訊肉 (-1)
        占用
          占用: 占用 (decided) | 佔用 (-5.5)
          not in the dictionary: [占]

        """,
    }
  })
}

test "any division's wording will do, however far down the list it is" with scenarios {
  with_tool(() => {
    (source, wording) = ("甲".repeat(100), "AB".repeat(30) + "BBBBB")
    words = "word,replacement,cost\n甲,A,1\n甲甲,B,3\n"
    rows = "source,wording\n{source},{wording}\n"
    expect run_on("--clean", "{source}。甲甲\n", words, choices: rows)
      == CommandResult { stdout: "{wording}。AA\n" }
  })
}

const mixed_input: Str =
  "内存\n\n葛\u{e0100}说\"iPad, iPhone\"的工程序号码和内存都已经写在下面的表格里了。\n"

const mixed_worksheet: Str = """
  \u{feff}line,character,source,wording,options,context
  1,1,内存,,記憶體 | 內存 (+6),【内存】
  3,18,工程序号码,工程序號碼,工程序號碼 (decided) | 工程式號碼 (-1),", iPhone""的【工程序号码】和内存都已经写在下面"
  3,24,内存,,記憶體 | 內存 (+6),"ne""的工程序号码和【内存】都已经写在下面的表格"

  """

test "the worksheet lists the open stretches, with the wordings that are decided" with scenarios {
  with_tool(() => {
    expect run_on("--worksheet", mixed_input, choices: "source,wording\n工程序号码,工程序號碼\n")
      == CommandResult { stdout: mixed_worksheet }
  })
}

test "a worksheet can be passed as the choices" with scenarios {
  with_tool(() => {
    expect run_on("--text", mixed_input, choices: mixed_worksheet) == CommandResult {
      stdout: """
        記憶體
          内存: 記憶體 | 內存 (+6)
        葛\u{e0100}说"iPad, iPhone"的工程序號碼和記憶體都已经写在下面的表格里了。
          工程序号码: 工程序號碼 (decided) | 工程式號碼 (-1)
          内存: 記憶體 | 內存 (+6)
          not in the dictionary: [葛\u{e0100}说"iPad, iPhone"的] [和] [都已经写在下面的表格里了。]

        """,
    }
  })
}

test "an unedited worksheet changes no output, whatever its cells hold" with scenarios {
  with_tool(() => {
    odd = each(",", "\"\"", " ", "\u{feff}", "\u{0}", "\u{2028}", "\u{301}")
    words = "word,replacement,cost\n\"\u{feff}a{odd}b\",X,1\nb,\"Y{odd}Y\",1\n"
    source = "\u{feff}a{odd}b".replace("\"\"", "\"")
    input = "\u{feff} {source}\r{source}\r\n\n{source}"
    rows = "source,wording,line\n\"\u{feff}a{odd}b\",\"\u{feff}a{odd}Y{odd}Y\",1\n"
    written = run_on("--worksheet", input, words, choices: rows).stdout
    expect written.count("(decided)") == 2 and written.count("【") == 3

    output = each("", "--text", "--worksheet", "--worksheet --group", "--clean")
    expect run_on(output, input, words, choices: written)
      == run_on(output, input, words, choices: rows)

    // The shared row is empty in the first case, and has a wording in the second.
    for choices in [rows.replace(",1\n", ",3\n"), rows.replace(",1\n", ",\n")] {
      grouped = run_on("--worksheet --group", input, words, choices).stdout
      expect grouped.count("\n,,") == 1
      expect run_on(output, input, words, choices: grouped) == run_on(output, input, words, choices)
    }
  })
}

const repeated_words: Str = """
  word,replacement,cost
  体内,體內,3
  体,體,5
  内,內,4
  内存,記憶體,3
  存,,5
  存在,,2.5
  在,,2
  占用,佔用,4
  用,,2.5
  软件,軟體,3
  """

const repeated_input: Str = "软件占用内存。\n\n内存不足。\n体内存在病毒，内存\n"
const grouped_header: Str = "\u{feff}line,character,source,wording,options,context,count"

const grouped_worksheet: Text = """
  {grouped_header}
  1,3,占用,,佔用 | 占用 (+4.5),软件【占用】内存。,1
  ,,内存,,記憶體 | 內存 (+6),软件占用【内存】。,3
  4,1,体内存在,,體內存在 | 體記憶體在 (+4.5),【体内存在】病毒，内存,1

  """

test "--group gives repeats one row, but not part of a longer stretch" with scenarios {
  with_tool(() => {
    expect run_on("--worksheet --group", repeated_input, repeated_words)
      == CommandResult { stdout: grouped_worksheet }
  })
}

test "repeats on one line share a row too, which is quoted as usual" with scenarios {
  with_tool(() => {
    expect run_on("--worksheet --group", "\u{feff}\"内存\",占用,占用,内存,内存\r\n", repeated_words)
      == CommandResult {
        stdout: """
          {grouped_header}
          ,,内存,,記憶體 | 內存 (+6),"\"\"【内存】"",占用,占用,内存",3
          ,,占用,,佔用 | 占用 (+4.5),"\"\"内存"",【占用】,占用,内存,内存",2

          """,
      }
  })
}

test "if nothing is open, a grouped worksheet is just its header" with scenarios {
  with_tool(() => {
    expect run_on("--worksheet --group", each("软件。\n软件\n", ""), repeated_words)
      == CommandResult { stdout: "{grouped_header}\n" }
  })
}

test "repeats that are decided alike share a row, with their wording" with scenarios {
  with_tool(() => {
    rows = "source,wording\n内存,內存\n"
    expect run_on("--worksheet --group", "内存不足。\n占用内存。\n", repeated_words, choices: rows)
      == CommandResult {
        stdout: """
          {grouped_header}
          ,,内存,內存,內存 (decided) | 記憶體 (-6),【内存】不足。,2
          2,1,占用,,佔用 | 占用 (+4.5),【占用】内存。,1

          """,
      }
  })
}

test "filling in a shared row decides all of its stretches" with scenarios {
  with_tool(() => {
    filled = grouped_worksheet.replace(",,内存,,", ",,内存,內存,")
    expect run_on("--clean", repeated_input, repeated_words, choices: filled)
      == CommandResult { stdout: "軟體佔用內存。\n\n內存不足。\n體內存在病毒，內存\n" }
  })
}

test "a repeat that's decided apart keeps its row, and its decision" with scenarios {
  with_tool(() => {
    input = "内存，内存\n内存\n"
    rows = "source,wording,line,character\n内存,記憶體,1,1\n"
    written = run_on("--worksheet --group", input, choices: rows)
    expect written == CommandResult {
      stdout: """
        {grouped_header}
        1,1,内存,記憶體,記憶體 (decided) | 內存 (+6),【内存】，内存,1
        ,,内存,,記憶體 | 內存 (+6),内存，【内存】,2

        """,
    }

    expect run_on("--worksheet --group", input, choices: written.stdout) == written
    expect run_on("--clean", input, choices: written.stdout.replace(",,内存,,", ",,内存,內存,"))
      == CommandResult { stdout: "記憶體，內存\n內存\n" }
  })
}

test "without --group, each repeat has a row, and there's no count" with scenarios {
  with_tool(() => {
    expect run_on("--worksheet", "内存，内存\n", repeated_words) == CommandResult {
      stdout: """
        \u{feff}line,character,source,wording,options,context
        1,1,内存,,記憶體 | 內存 (+6),【内存】，内存
        1,4,内存,,記憶體 | 內存 (+6),内存，【内存】

        """,
    }
  })
}

const example_sentences: Str = embed "../example/sentences.txt"

test "README.md's walk from the worksheet to the finished text" with scenarios {
  with_tool(() => {
    write_file("in", example_sentences)
    expect run_command("words in --worksheet -o sheet") == CommandResult {}
    written = read_file("sheet") else panic("it was saved")
    write_file("sheet", written.replace("\n4,16,工程序号码,,", "\n4,16,工程序号码,工程序號碼,"))
    expect run_command("words in --choices sheet --clean") == CommandResult {
      stdout: """
        病人體內存在病毒。
        研究生命的軟體佔用太多記憶體。
        他相信瘜肉會消失。
        她用iPad列印機密文件，這個工程序號碼已經消失。

        """,
    }
  })
}
