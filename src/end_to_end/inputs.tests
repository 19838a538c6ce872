// The forms of sentences and of CSV that are accepted. refusals.tests has those that aren't.
import server/scenarios { CommandResult, run_command, write_file }
import ../main { run_on, with_tool }

test "reads standard input, and skips a byte-order mark and blank lines" with scenarios {
  with_tool(() => {
    expect run_command(
      each("--text words", "--text words -"),
      input: "\u{feff}软件\r\n\u{3000}\n\n 8G 内存",
    )
      == CommandResult {
        stdout: "軟體\n 8G 記憶體\n  内存: 記憶體 | 內存 (+6)\n  not in the dictionary: [ 8G ]\n",
      }
  })
}

test "empty rows and section titles are skipped" with scenarios {
  with_tool(() => {
    write_file(
      "sheet",
      each(
        "word,replacement,cost\n软件,軟體,3\n,,\n内存,記憶體,3\n",
        ",,,\nword,replacement,cost,note\n,,,computing\n软件,軟體,3,\n,,,\n \u{3000}\n,\n内存,記憶體,3,\n,,,\n",
      ),
    )

    expect run_command("sheet --text", input: "软件内存\n")
      == CommandResult { stdout: "軟體記憶體\n" }
  })
}

test "a line break may end a cell, or be anywhere in another column" with scenarios {
  with_tool(() => {
    write_file(
      "sheet",
      "word,replacement,cost,note\n软件,\"軟體\n\",3,\"software,\nnot hardware\"\n",
    )
    expect run_command("sheet --text", input: "软件\n") == CommandResult { stdout: "軟體\n" }
  })
}

test "spaces beside a quoted cell are dropped, in the dictionary and the choices" with scenarios {
  with_tool(() => {
    write_file(
      "d.csv",
      "word,replacement,cost\n{each("内存, \"記憶體\", 3", "内存,\"記憶體\" ,3")}\n",
    )
    expect run_command("d.csv --clean", input: "内存") == CommandResult { stdout: "記憶體" }

    words = """
      "word" , "replacement",\t"cost"\u{3000}, note
      内存, "記憶體", 3, "memory, of a computer"\u{20}
      \u{3000}"内"\t,"內" ,4, " a ""plain"" one"
      存, "" , "5" ,

      """
    rows = "source, \"wording\" ,line\r\n \"内存\" , \"內存\", \"2\" \r\n"
    expect run_on("--text", "内存\n内存\n", words, choices: rows) == CommandResult {
      stdout: "記憶體\n  内存: 記憶體 | 內存 (+6)\n內存\n  内存: 內存 (decided) | 記憶體 (-6)\n",
    }
  })
}
