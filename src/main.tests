// Runs the real main on a simulated machine. This file has README.md's examples, and the helpers
// for the other end-to-end tests, which are in end_to_end/ by subject.
import server/scenarios { CommandResult, read_file, run_command, write_file }

const example_words: Str = embed "../example/dictionary.csv"
const example_sentences: Str = embed "../example/sentences.txt"

// The machine starts with the example's dictionary in `words`, and one sentence in `in`.
pub fn with_tool(scene: fn()) {
  scenarios.run(main, autostart: false, files: [("in", "病人体内存在病毒。\n")], () => {
    write_file("words", example_words)
    scene()
  })
}

pub const basic_words: Str = """
  word,replacement,cost
  工,,5
  工程,,3
  程序,程式,3
  序号,序號,4
  号,號,4
  号码,號碼,3
  码,碼,5
  内存,記憶體,3
  内,內,4
  存,,5
  软件,軟體,3
  """

// Runs the command with a dictionary in d.csv, and any choices in c.csv.
pub fn run_on(
  options: Str,
  input: Str,
  words: Str = basic_words,
  choices: Str? = none,
) -> CommandResult {
  write_file("d.csv", words)
  rows = choices else return run_command("d.csv {options}", input)
  write_file("c.csv", rows)
  run_command("d.csv --choices c.csv {options}", input)
}

pub fn refusal(exit_code: u8, message: Str) -> CommandResult {
  CommandResult { exit_code, stderr: "lattice: {message}\n" }
}

test "converts a file, and lists the other wordings" with scenarios {
  with_tool(() => {
    expect run_command("--text words in") == CommandResult {
      stdout: "病人體內存在病毒。\n  体内存在: 體內存在 | 體記憶體在 (+4.5)\n  not in the dictionary: [。]\n",
    }
  })
}

test "README.md's walk from the worksheet to the finished text" with scenarios {
  with_tool(() => {
    write_file("in", example_sentences)
    expect run_command("words in --worksheet -o sheet") == CommandResult {}
    written = read_file("sheet") else panic("it was saved")
    write_file("sheet", written.replace("\n4,16,工程序号码,,", "\n4,16,工程序号码,工程序號碼,"))
    checked = run_command("words in --choices sheet --text").stdout
    expect checked.contains("\n  工程序号码: 工程序號碼 (decided) | 工程式號碼 (-1)\n")
    expect run_command("words in --choices sheet --clean") == CommandResult {
      stdout: """
        病人體內存在病毒。
        研究生命的軟體佔用太多記憶體。
        他相信瘜肉會消失。
        她用iPad列印機密文件，這個工程序號碼已經消失。

        """,
    }
  })
}

test "README.md's grouped worksheet" with scenarios {
  with_tool(() => {
    expect run_command("words --worksheet --group", input: "内存不足。\n占用内存。\n")
      == CommandResult {
        stdout: """
          \u{feff}line,character,source,wording,options,context,count
          ,,内存,,記憶體 | 內存 (+6),【内存】不足。,2
          2,1,占用,,佔用 | 占用 (+5.5),【占用】内存。,1

          """,
      }
  })
}
