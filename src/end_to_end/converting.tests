// What --text, --clean and the picture show, and how the cost of a missing character affects it.
import server/scenarios { CommandResult, run_command, write_file }
import ../main { run_on, with_tool }
import ../viewer

test "with no words, every character of a sentence comes through" with scenarios {
  with_tool(() => {
    write_file("empty", "word,replacement,cost\n")
    sentence = "\u{3000} 葛\u{e0100}\t<&>'\"\r𠮷e\u{301} "
    expect run_command("--text empty", input: sentence)
      == CommandResult { stdout: "{sentence}\n  not in the dictionary: [{sentence}]\n" }

    page = viewer.read_svg(run_command("empty --width 200", input: sentence).stdout)
    [[path]] = viewer.paths_in(page) else panic("there's one sentence, with one path")
    expect path.map(word => word.output).join("") == sentence
    expect path.all(word => word.is_marked and word.source == word.output)
  })
}

test "--text says which characters came through unconverted" with scenarios {
  with_tool(() => {
    expect run_command("--text words", input: "这台电脑的软件。")
      == CommandResult { stdout: "這台电脑的軟體。\n  not in the dictionary: [台电脑] [。]\n" }
  })
}

test "--text ends a list of wordings with … only if it left some out" with scenarios {
  with_tool(() => {
    write_file("pairs", "word,replacement,cost\na,,1\naa,X,3\nb,,1\nbbb,Y,4\n")
    expect run_command("--text pairs", input: "aaaa").stdout.ends_with(" (+1) | …\n")
    three = run_command("--text pairs", input: "bbbbb").stdout
    expect three.count(" | ") == 3 and three.ends_with(" (+1)\n")
  })
}

test "--text lists three other wordings, from the cheapest" with scenarios {
  with_tool(() => {
    words = "word,replacement,cost\n甲,,1\n乙,,1\n丙,,1\n丁,,1\n甲乙,A,3\n乙丙,B,4\n丙丁,C,5\n"
    expect run_on("--text", "甲乙丙丁\n", words) == CommandResult {
      stdout: "甲乙丙丁\n  甲乙丙丁: 甲乙丙丁 | A丙丁 (+1) | 甲B丁 (+2) | 甲乙C (+3) | …\n",
    }
  })
}

test "costs add up exactly, and a tie goes to the longer word" with scenarios {
  with_tool(() => {
    words = "word,replacement,cost\n息肉,瘜肉,0.3\n息,,0.1\n肉,,0.2\n"
    expect run_on("--text", "息肉\n", words)
      == CommandResult { stdout: "瘜肉\n  息肉: 瘜肉 | 息肉 (tie)\n" }
  })
}

test "--unknown-cost can change the choice" with scenarios {
  with_tool(() => {
    write_file("few", "word,replacement,cost\n体内,體內,3\n内存,記憶體,3\n存在,,3\n")
    expect run_command("--text few in").stdout.starts_with("病人體內存在")
    expect run_command("--text few in --unknown-cost 1.25").stdout.starts_with("病人体記憶體在")
  })
}

test "a listed word is converted although every cost is negative" with scenarios {
  with_tool(() => {
    write_file(
      "below",
      "word,replacement,cost\n工,,-5\n程序,程式,-5\n号,號,-5\n工程,,-5\n序号,序號,-5\n",
    )
    expect run_command("below --text", input: "工程序号\n")
      == CommandResult { stdout: "工程式號\n  工程序号: 工程式號 | 工程序號 (+5)\n" }

    // A cost that's given is used as it is, even if it leaves the word out.
    expect run_command("below --text --unknown-cost=-4", input: "工程序号\n") == CommandResult {
      stdout: "工程序號\n  工程序号: 工程序號 | 工程式號 (+3)\n  not in the dictionary: [程序]\n",
    }
  })
}

test "by default, a missing character costs at least 1" with scenarios {
  with_tool(() => {
    write_file("halves", "word,replacement,cost\n占用,佔用,-0.5\n用,,-0.5\n")
    expect run_command("halves --text", input: "占用。\n") == CommandResult {
      stdout: "佔用。\n  占用: 佔用 | 占用 (+1)\n  not in the dictionary: [。]\n",
    }

    expect run_command("halves --text --unknown-cost=0", input: "占用\n")
      == CommandResult { stdout: "佔用\n  占用: 佔用 | 占用 (tie)\n" }
  })
}

test "--clean converts each sentence, and leaves all else as it was" with scenarios {
  with_tool(() => {
    (mark, line_ending, last) = (each("", "\u{feff}"), each("\n", "\r\n"), each("", "\r", "\n \n"))
    lines: List<Text> = ["", " 软件\t", "\u{3000}", "\u{feff}8G\r内存 "]
    input = "{mark}{lines.join(line_ending)}{last}"
    write_file("in", input)
    expect run_command(each("words --clean", "words in --clean"), input)
      == CommandResult { stdout: input.replace("软件", "軟體").replace("内存", "記憶體") }
  })
}

test "--clean adds nothing to an input with no sentences" with scenarios {
  with_tool(() => {
    input = each("", "\u{feff}", " ", "\n\r\n")
    expect run_command("words --clean", input) == CommandResult { stdout: input }
  })
}

test "draws a picture, which grows if a stretch doesn't fit" with scenarios {
  with_tool(() => {
    expect run_command("words in").stdout.contains("viewBox=\"0 0 1200 ")
    expect run_command("words in --width 600").stdout.contains("viewBox=\"0 0 600 ")
    expect run_command("words in --width 1").stdout.contains("viewBox=\"0 0 448 ")
    expect run_command("words in --width 0").exit_code == 2
    expect run_command("words", input: "").stdout.ends_with("</svg>\n")
  })
}

fn card_sources(cards: [viewer.Shape]) -> List<Text> { cards.map(card => card.only("source").text) }

test "a word that changes nothing isn't orange, even between two that do" with scenarios {
  with_tool(() => {
    (replacement, choice, orange, above) = each(
      ("蒲隆地", "", "布|迪", "布|隆|迪"),
      ("蒲隆迪", "", "布", "布|隆|迪"),
      ("蒲隆地", "布隆迪,布隆迪\n", "布隆迪", "布隆迪"),
    )
    words = "word,replacement,cost\n布隆迪,{replacement},3\n布,,5\n隆,,5\n迪,,5\n"
    rows = "source,wording\n{choice}"
    page = viewer.read_svg(run_on("", "布隆迪\n", words, choices: rows).stdout)
    cards = page.all("card").sorted_by(card => card.area.left)
    expect card_sources(cards.filter(card => card.classes.has("rewording"))).join("|") == orange
    expect card_sources(cards.filter(card => card.classes.has("above"))).join("|") == above
  })
}

test "a heading gives its sentence's line, and blank lines count" with scenarios {
  with_tool(() => {
    page = viewer.read_svg(run_command("words", input: "\u{feff}\n软件\r\n \n\n内存").stdout)
    expect page.all("heading").map(heading => heading.text)
      == ["Line 2: cost 3, 0 open stretches", "Line 5: cost 3, 1 open stretch"]
  })
}
