// The help, and which options can be given together or twice.
import server/scenarios { CommandResult, read_file, run_command, write_file }
import ../main { basic_words, run_on, with_tool }

test "the help gives the default cost of a missing character" with scenarios {
  with_tool(() => {
    expect run_command("--help").stdout.contains("the dearest word's + 1, and at least 1")
  })
}

test "only one kind of output can be asked for" with scenarios {
  with_tool(() => {
    flags = each(
      "--text --clean",
      "--text --worksheet",
      "--worksheet --clean",
      "--text --worksheet --clean",
    )
    refused = run_command("words in {flags}")
    expect refused.exit_code == 2
      and refused.stdout == ""
      and refused.stderr.contains("only one of")
  })
}

test "--group needs --worksheet, as the help says" with scenarios {
  with_tool(() => {
    refused = run_on("{each("", "--text ", "--clean ", "-o saved ")}--group", "内存，内存\n")
    expect refused.exit_code == 2 and refused.stdout == "" and read_file("saved") is none
    expect refused.stderr.contains("--group needs --worksheet")
    help = run_command("--help").stdout
    expect help.lines().any(line => line.contains("--group") and line.contains("with --worksheet"))
  })
}

test "a second --choices is refused, and nothing is written" with scenarios {
  with_tool(() => {
    house = "source,wording\n内存,內存\n"
    write_file("house.csv", house)
    write_file("chapter.csv", "source,wording\n软件,軟體\n")
    options = each(
      "--choices house.csv --choices chapter.csv",
      "--choices=house.csv --choices chapter.csv -o house.csv",
    )
    refused = run_command("words --clean {options}", input: "内存\n")
    expect refused.exit_code == 2 and refused.stdout == ""
    expect refused.stderr.contains("--choices can be given only once")
    expect read_file("house.csv") == house
    expect run_command("words --clean --choices house.csv", input: "内存\n")
      == CommandResult { stdout: "內存\n" }
  })
}

test "no file of choices that's named is ignored or overwritten" with scenarios {
  with_tool(() => {
    write_file("d.csv", basic_words)
    decisions = [("内存", "內存"), ("工程序号码", "工程序號碼")]
    files = decisions.map(((source, wording)) => "source,wording\n{source},{wording}\n")
    for index, rows in files { write_file("c{index}", rows) }

    named = List.filled_by(each(1..=3), _ => each(0..files.size))
    options = named.map(index => "--choices{each(" ", "=")}c{index}")
    out = each("saved", "c{named[0]}")
    ran = run_command(
      "{options[0]} d.csv --clean -o {out} {options[1..].join(" ")}",
      "内存工程序号码",
    )

    for index, rows in files { expect read_file("c{index}") == rows }
    if named.size == 1 and out == "saved" {
      expect ran == CommandResult {} and read_file(out)?.contains(decisions[named[0]].1) == true
    } else {
      expect ran.exit_code == 2 and ran.stdout == "" and read_file("saved") is none
      expect named.size == 1 or ran.stderr.contains("--choices can be given only once")
    }
  })
}

test "a file may be named --choices" with scenarios {
  with_tool(() => {
    write_file("--choices", "内存")
    write_file("c.csv", "source,wording\n内存,內存\n")
    expect run_command("--clean --choices c.csv words -- --choices")
      == CommandResult { stdout: "內存" }
  })
}

test "of any other option that's repeated, the last counts" with scenarios {
  with_tool(() => {
    (first, last) = each(
      ("--width 600", "--width 700"),
      ("--unknown-cost 1", "--unknown-cost 2"),
      ("--text", "--text"),
      ("-o unused", "-o saved"),
    )
    repeated = run_command("words in {first} {last}")
    expect repeated.exit_code == 0 and repeated == run_command("words in {last}")
    expect read_file("unused") is none
  })
}
