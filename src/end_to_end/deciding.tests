// Which stretches a file of choices decides, and how.
import server/scenarios { CommandResult }
import ../main { run_on, with_tool }

test "a house list decides the open stretches that it matches, and may match none" with scenarios {
  with_tool(() => {
    rows = "source,wording\n工程序号码,工程序號碼\n打印机密,列印機密\n软件,軟體\n内存,\n"
    expect run_on("--text", "软件工程序号码内存。\n", choices: rows) == CommandResult {
      stdout: """
        軟體工程序號碼記憶體。
          工程序号码: 工程序號碼 (decided) | 工程式號碼 (-1)
          内存: 記憶體 | 內存 (+6)
          not in the dictionary: [。]

        """,
    }
  })
}

test "a row doesn't reach a longer stretch that has its source in it" with scenarios {
  with_tool(() => {
    words = "word,replacement,cost\n内存,記憶體,3\n内,內,4\n存,,5\n存在,,2.5\n在,,2\n"
    expect run_on("--clean", "内存，内存在\n", words, choices: "source,wording\n内存,內存\n")
      == CommandResult { stdout: "內存，記憶體在\n" }
  })
}

test "the narrowest row wins, and blank lines and leading spaces count" with scenarios {
  with_tool(() => {
    rows = "wording,character,line,source,note\n內存,6,3,内存,\n內存,,,内存,house style\n,,,,\n記憶體,,3,内存,\n"
    expect run_on(
      "--clean",
      "\u{feff}内存\r\n \r\n\u{3000}\u{3000}内存，内存，内存 \n\n软件内存",
      choices: rows,
    )
      == CommandResult {
        stdout: "\u{feff}內存\r\n \r\n\u{3000}\u{3000}記憶體，內存，記憶體 \n\n軟體內存",
      }
  })
}

test "the byte order mark isn't a character, and a variation selector isn't either" with scenarios {
  with_tool(() => {
    rows = "source,wording,line,character\n内存,內存,1,2\n"
    expect run_on("--clean", "\u{feff}葛\u{e0100}内存内存", choices: rows)
      == CommandResult { stdout: "\u{feff}葛\u{e0100}內存記憶體" }
  })
}

test "a decision may pass a listed word through" with scenarios {
  with_tool(() => {
    words = "word,replacement,cost\n相信,,3\n相,,5\n信息,資訊,3\n息,,6\n息肉,瘜肉,6\n肉,,4\n占用,佔用,4\n用,,2.5\n"
    rows = "source,wording\n相信息肉,相信息肉\n占用,占用\n"
    expect run_on("--text", "相信息肉\n占用\n", words, choices: rows) == CommandResult {
      stdout: """
        相信息肉
          相信息肉: 相信息肉 (decided) | 相信瘜肉 (-4) | 相資訊肉 (-1)
        占用
          占用: 占用 (decided) | 佔用 (-5.5)
          not in the dictionary: [占]

        """,
    }
  })
}

test "a tie between divisions with the wording goes to the longer word" with scenarios {
  with_tool(() => {
    words = "word,replacement,cost\n内存,,3\n存在,,3\n内存在,內存在,1\n"
    expect run_on("--text", "内存在\n", words, choices: "source,wording\n内存在,内存在\n")
      == CommandResult {
        stdout: "内存在\n  内存在: 内存在 (decided) | 內存在 (-6)\n  not in the dictionary: [在]\n",
      }
  })
}

test "any division's wording will do, however far down the list it is" with scenarios {
  with_tool(() => {
    (source, wording) = ("甲".repeat(100), "AB".repeat(30) + "BBBBB")
    words = "word,replacement,cost\n甲,A,1\n甲甲,B,3\n"
    rows = "source,wording\n{source},{wording}\n"
    expect run_on("--clean", "{source}。甲甲\n", words, choices: rows)
      == CommandResult { stdout: "{wording}。AA\n" }
  })
}
