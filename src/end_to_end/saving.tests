// Saving with -o, and what it may replace. test/saving.py tries real links, pipes and streams.
import server/scenarios {
  CommandResult, check_all_or_nothing, check_concurrent, read_file, read_file_bytes, run_command,
  write_file,
}
import ../main { refusal, run_on, with_tool }

test "--out saves what would be printed" with scenarios {
  with_tool(() => {
    expect run_command("words in -o saved") == CommandResult {}
    expect read_file("saved") == run_command("words in").stdout
  })
}

test "the other outputs replace what a file held" with scenarios {
  with_tool(() => {
    command = "words in {each("", "--text", "--clean")}"
    write_file("saved", "an earlier result")
    expect run_command("{command} -o saved") == CommandResult {}
    expect read_file("saved") == run_command(command).stdout
  })
}

test "whatever fails, the saved file is the old one or the new one" with scenarios {
  with_tool(() => check_all_or_nothing("words in -o saved"))
}

test "an input is never overwritten" with scenarios {
  with_tool(() => {
    input = each("words", "in")
    before = read_file(input)
    expect run_command("words in -o ./{input}") == refusal(2, "--out is one of the inputs")
    expect read_file(input) == before
  })
}

test "the choices are never overwritten, and a worksheet doesn't advise removing them"
    with scenarios {
  with_tool(() => {
    rows = each("source,wording\n", "source,wording\n内存,內存\n")
    expect run_on("{each("", "--worksheet ")}-o ./c.csv", "内存\n", choices: rows)
      == refusal(2, "--out is one of the inputs")
    expect read_file("c.csv") == rows
  })
}

fn already_exists(name: Str) -> CommandResult {
  refusal(2, "{name} already exists: remove it or choose another name")
}

test "saving a worksheet again keeps the one that's filled in" with scenarios {
  with_tool(() => {
    unedited = "\u{feff}line,character,source,wording,options,context\n1,1,内存,,記憶體 | 內存 (+6),【内存】\n"
    for _ in 0..2 {
      expect run_on("--worksheet -o sheet.csv", "内存\n") == CommandResult {}
      expect read_file("sheet.csv") == unedited
    }

    write_file("sheet.csv", unedited.replace("内存,,", "内存,內存,"))
    expect run_on("--worksheet -o sheet.csv", "内存\n") == already_exists("sheet.csv")
    expect run_on("--clean --choices sheet.csv", "内存\n") == CommandResult { stdout: "內存\n" }
  })
}

test "saving a worksheet never destroys what a file held" (other: List<u8>, place: Size)
    with scenarios {
  with_tool(() => {
    command = "words in --worksheet {each("", "--group")}"
    sheet = copy run_command(command).stdout.bytes

    // Some of the worksheet's bytes, or none or all of them, give way to others.
    at = place % sheet.size
    (from, to) =
      each((0, sheet.size), (at, at), (at, at + 1), (at, sheet.size), (sheet.size, sheet.size))
    held = concat([sheet[..from], other.first_items(each(0, 1, other.size)), sheet[to..]])
    write_file("saved", held)

    ran = run_command("{command} -o saved")
    if held.is_empty() or held == sheet {
      expect ran == CommandResult {} and read_file_bytes("saved") == sheet
    } else {
      expect ran == already_exists("saved") and read_file_bytes("saved") == held
    }
  })
}

test "saving a worksheet never destroys what another run saves at the same time" with scenarios {
  with_tool(() => {
    if each(false, true) { write_file("saved", "") }
    command = "words in --worksheet -o saved"
    check_concurrent(command, "{command} {each("", "--group")}")
  })
}

test "whatever fails, a worksheet is saved whole or not at all" with scenarios {
  with_tool(() => check_all_or_nothing("words in --worksheet -o saved"))
}
