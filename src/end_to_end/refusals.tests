// The message and the exit code for each kind of mistake in an input.
import csv
import random
import server/scenarios { read_file, run_command, write_file }
import ../main { refusal, run_on, with_tool }

test "each mistake has a message and an exit code" with scenarios {
  with_tool(() => {
    write_file("twice", "word,replacement,cost\n发,發,1\n发,髮,2\n")
    write_file("gbk", [u8(0xc4), 0xda])
    expect run_command("twice in") == refusal(1, "twice: line 3: this word is already on line 2")
    expect run_command("words x") == refusal(2, "\"x\": no such file or folder")
    expect run_command("words gbk") == refusal(2, "line 1: the sentences aren't UTF-8")
    expect run_command("words in --unknown-cost dear").exit_code == 2
    expect run_command("words in -o no/folder").exit_code == 3
  })
}

test "a header is refused with the columns that it needs, or for one that's repeated"
    with scenarios {
  with_tool(() => {
    repeated = csv.ErrorKind.duplicate_column.message()
    expect run_on("", "", words: each("", "word,cost", "word,cost,cost")) == refusal(
      1,
      "d.csv: line 1: the first row has to name the columns word, replacement and cost",
    )
    expect run_on("", "", words: "word,word") == refusal(1, "d.csv: line 1: {repeated}")
    expect run_on("", "", choices: each("", "source", "source,line,line"))
      == refusal(1, "c.csv: line 1: the first row has to name the columns source and wording")
    expect run_on("", "", choices: "wording,wording") == refusal(1, "c.csv: line 1: {repeated}")
  })
}

test "a word is refused a second time, even with spaces around it" with scenarios {
  with_tool(() => {
    expect run_on("--text", "发\n", words: "word,replacement,cost\n发,發,1\n\n 发 ,髮,2\n")
      == refusal(1, "d.csv: line 4: this word is already on line 2")
  })
}

test "a row that only lacks its word is refused, and skipped rows count as lines" with scenarios {
  with_tool(() => {
    write_file("sheet", "word,replacement,cost\n软件,軟體,3\n,,\n{each(",記憶體,", ",,3")}\n")
    expect run_command("sheet --text", input: "软件\n")
      == refusal(1, "sheet: line 4: the word is empty")
  })
}

test "a line break inside a word or a replacement is refused, with no result" with scenarios {
  with_tool(() => {
    (rows, line) = each(("内存,記憶體,3\n软件,\"軟\n體\",3\n", 3), ("\"软\r件\",軟體,3\n", 2))
    write_file("broken", "word,replacement,cost\n{rows}")
    expect run_command("broken {each("--text", "-o saved")}", input: "软件\n")
      == refusal(1, "broken: line {line}: the word or its replacement has a line break in it")
    expect read_file("saved") is none
  })
}

test "other text after a closing quote is refused with its line" with scenarios {
  with_tool(() => {
    write_file("d.csv", "word,replacement,cost\n内, \"內\" ,4\n内存, \"記憶\" 體,3\n")
    refused = run_command("d.csv --text", input: "内存\n")
    expect refused.exit_code == 1 and refused.stdout == "" and refused.stderr.contains("line 3")
  })
}

test "choices that are malformed exit with 1, and unreadable ones with 2" with scenarios {
  with_tool(() => {
    expect run_on("", "", choices: "source,wording\n,內存\n")
      == refusal(1, "c.csv: line 2: the source is empty")
    write_file("gbk", [u8(0xc4), 0xda])
    expect run_command("words in --choices {each("gbk", "x")}").exit_code == 2
  })
}

test "a row of choices can't have a character but no line" with scenarios {
  with_tool(() => {
    expect run_on("--text", "内存\n", choices: "source,wording,line,character\n内存,內存,,1\n")
      == refusal(1, "c.csv: line 2: there's a character but no line")
  })
}

test "an impossible wording is refused, even if it loses or the stretch is collapsed"
    with scenarios {
  with_tool(() => {
    options = each("", "--clean", "-o saved")
    rows = "line,character,source,wording\n1,1,内存,記憶體\n\n,,内存,內儲\n"
    expect run_on(options, "内存\n", choices: rows)
      == refusal(1, "c.csv: line 4: no division of 内存 gives 內儲")
    expect run_on(options, "软件\n", choices: "source,wording\n软件,软件\n")
      == refusal(1, "c.csv: line 2: no division of 软件 gives 软件")
    expect read_file("saved") is none
  })
}

test "a row with a line has to match a whole stretch there" with scenarios {
  with_tool(() => {
    expect run_on(
      "--text",
      "工程序号码\n内存\n",
      choices: "line,source,wording\n2,内存,內存\n1,程序,程式\n",
    ) == refusal(1, "c.csv: line 3: no stretch in that place has 程序 as its whole source")
    expect run_on("--text", each("", "\n内存"), choices: "line,source,wording\n1,内存,內存\n")
      == refusal(1, "c.csv: line 2: no stretch in that place has 内存 as its whole source")
  })
}

test "a file that isn't UTF-8 is refused with the line of its first bad byte" with scenarios {
  with_tool(() => {
    sentences = concat(["内存\n\n", [u8(0xff)]])
    write_file("in", sentences)
    expect run_command(each("words in", "words"), input: sentences)
      == refusal(2, "line 3: the sentences aren't UTF-8")

    rows = "word,replacement,cost,note\n内存,記憶體,3,\"two\nlines\"\n"
    write_file("d.csv", concat([rows, [u8(0xc4), 0xda], ",,1,\n"]))
    expect run_command("d.csv") == refusal(2, "d.csv: line 4: it isn't UTF-8 text")

    write_file("c.csv", concat(["source,wording\n", [u8(0xe5), 0x85]]))
    expect run_command("words --choices c.csv") == refusal(2, "c.csv: line 2: it isn't UTF-8 text")
  })
}

const good_parts: List<Text> = [
  "\n",
  "\r\n",
  "\r",
  "\"",
  "\u{feff}",
  "\u{2028}",
  "\u{fffd}",
  "内",
  "𠮷",
]

// A stray byte or two, characters that are cut short, one that's too long, and a surrogate.
const bad_parts: List<List<u8>> = [
  [0xff],
  [0x80],
  [0xc4, 0xda],
  [0xe5],
  [0xf0, 0xa0, 0xae],
  [0xc0, 0x8a],
  [0xed, 0xa0, 0x80],
]

test "in every input, the first bad byte's line is counted by line feeds alone" with scenarios {
  with_tool(() => {
    var rng = random.new(u64(each(0..20)))
    parts = List.filled_by(rng.below(12), _ => good_parts[rng.below(good_parts.size)])
    line = 1 + parts.count(part => part.ends_with("\n"))
    bad = each(bad_parts)
    input = concat([parts.join(""), bad, if rng.below(2) == 0 { [] } else { concat(["\n", bad]) }])
    write_file("bad", input)

    command = each("bad in", "words bad", "words", "words in --choices bad")
    refused = run_command("{command} -o saved", input)
    expect refused.exit_code == 2 and refused.stderr.contains(" line {line}: ")
    expect read_file("saved") is none
  })
}
