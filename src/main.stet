// lattice DICTIONARY [SENTENCES]
//
// The command: it reads the arguments and the files, and writes the result.
import cli
import file_details
import io
import system
import ./choices
import ./cost
import ./dictionary { Dictionary }
import ./lattice { Lattice }
import ./manuscript { Manuscript }
import ./page
import ./reading { Reading }
import ./report
import ./worksheet

// Draws where word boundaries change the conversion of unspaced sentences. DICTIONARY is CSV with
// the columns word, replacement and cost. SENTENCES has one on each line, and is standard input if
// it's left out.
data Options {
  dictionary: cli.File,
  sentences: cli.FileOrDash?,
  // decide stretches by this CSV of source and wording, and perhaps line and character
  choices: cli.File?,
  out: cli.File?,       // save the result here instead of printing it
  text: Bool,           // write the conversion as text instead of SVG
  worksheet: Bool,      // write the open stretches as CSV, to fill in and pass to --choices
  group: Bool,          // with --worksheet, give the repeats of a stretch one row
  clean: Bool,          // write just the input, with each sentence converted
  width: Width = 1200,  // wrap rows at N pixels
  // cost of a missing character (default: the dearest word's + 1, and at least 1)
  unknown_cost: cost.Written?,
}
  where [text, worksheet, clean].count(is_given => is_given) <= 1,
    "give only one of --text, --worksheet and --clean",
    worksheet or not group, "--group needs --worksheet"

type Width = Int where it >= 1

Options is cli.Cli {
  dictionary as "DICTIONARY",
  sentences as "SENTENCES",
  choices as "--choices FILE",
  out as "-o --out",
  unknown_cost as "--unknown-cost COST"
}

// cli keeps just the last of a repeated option, and would offer a List as one that can be repeated.
// Once it has accepted the arguments, any before `--` that looks like an option is one.
fn read_options() -> Options {
  options = cli.read<Options>("lattice")
  var choices_count = 0
  for argument in Env.args() {
    if argument == "--" { break }
    if argument == "--choices" or argument.starts_with("--choices=") { choices_count += 1 }
  }

  if choices_count > 1 {
    fail cli.invalid("lattice", "--choices can be given only once")
  }

  options
}

type Failure = bad_csv(Text) | bad_input(Text) | write_failed(Text)

fn mistake_in(file: cli.File, line: Int, message: Str) -> Failure {
  :bad_csv("{file.text()}: line {line}: {message}")
}

fn first_bad_line(bytes: [u8]) -> Int {
  at = bytes.find_invalid_utf8() else panic("these bytes aren't UTF-8")
  1 + bytes[..at].count(byte => byte == '\n')
}

fn read_csv(file: cli.File) -> Text {
  bytes = io.read(file.path()) catch e { fail Failure.bad_input("{e}") }
  bytes.utf8()
    else fail Failure.bad_input("{file.text()}: line {first_bad_line(bytes)}: it isn't UTF-8 text")
}

fn read_dictionary(file: cli.File) -> Dictionary {
  text = read_csv(file)
  dictionary.parse(text) catch e { fail mistake_in(file, e.line, e.problem.message()) }
}

fn apply_choices(file: cli.File, edit readings: List<Reading>) {
  text = read_csv(file)
  choices.parse(text).apply(edit readings) catch e {
    fail mistake_in(file, e.line, e.problem.message())
  }
}

fn read_sentences(path: Path?) -> Manuscript {
  bytes = io.reader_or_stdin(path).read_all() catch e { fail Failure.bad_input("{e}") }
  text = bytes.utf8()
    else fail Failure.bad_input("line {first_bad_line(bytes)}: the sentences aren't UTF-8")
  manuscript.split(text)
}

// With no path, the input is the file that standard input is redirected from, if any. That can only
// be told before it's read.
fn stat_input(path: Path?) -> io.Stat? {
  if path is some(named) {
    return io.stat(named) catch e { fail Failure.bad_input("{e}") }
  }

  if Stdin.stat_file() is :ok(redirected) { redirected } else { none }
}

fn refuse_to_overwrite(input: Path?, out: Path?) {
  to = out else return
  from = stat_input(input) else return
  existing = io.stat(to) catch e { fail Failure.write_failed("{e}") }
  if existing?.is_same_file(from) == true { fail Failure.bad_input("--out is one of the inputs") }
}

fn is_descriptor(name: [u8]) -> Bool {
  number = name.strip_prefix("/dev/fd/") else name.strip_prefix("/proc/self/fd/")
  name == "/dev/stdout" or name == "/dev/stderr" or number?.parse_digits(10) is not none
}

// Whether a path names a stream that's already open, or is a link to such a name. A stream may lead
// to a file, but io.save_or_print never replaces that.
fn is_stream(path: Path) -> Bool {
  if is_descriptor(path.display()) { return true }
  file_details.metadata(path, follow: false)?.kind == :link
    and is_descriptor(file_details.link_target(path))
}

// A worksheet may have been filled in, so it only replaces a file that has nothing to lose.
fn save_worksheet(to: Path, sheet: Str) {
  taken = Failure.bad_input("{to.display()} already exists: remove it or choose another name")
  if io.stat(to) is some(existing) {
    if existing.kind != :file or is_stream(to) { return io.save_or_print(to, add => add(sheet)) }

    // This much can be told even of a file that's huge, or can't be read or replaced.
    if existing.size != 0 and existing.size != sheet.size { fail taken }
  }

  io.update(to, f: held => {
    if held is some(bytes) and not bytes.is_empty() and bytes != sheet.bytes { fail taken }
    copy sheet.bytes
  })
}

fn run(options: Options) {
  out = options.out?.path()
  refuse_to_overwrite(options.dictionary.path(), out)
  refuse_to_overwrite(options.sentences?.path(), out)
  if options.choices is some(file) { refuse_to_overwrite(file.path(), out) }

  words = read_dictionary(options.dictionary)
  input = read_sentences(options.sentences?.path())
  unknown_cost = options.unknown_cost.map(cost.of) else words.default_unknown_cost()
  var readings = input.sentences.map(sentence => {
    Reading.new(Lattice.new(sentence.text, words, unknown_cost), sentence.line)
  })

  if options.choices is some(file) { apply_choices(file, edit readings) }
  output = if options.text {
    readings.map(report.text).join("")
  } else if options.worksheet {
    if options.group { worksheet.grouped_csv(readings) } else { worksheet.csv(readings) }
  } else if options.clean {
    input.reworded(readings.map(sentence => sentence.converted()))
  } else {
    page.svg(readings, options.width)
  }

  {
    if options.worksheet and out is some(to) {
      save_worksheet(to, output)
    } else {
      io.save_or_print(out, add => add(output))
    }
  } catch io.Error(e) {
    fail Failure.write_failed("{e}")
  }
}

// Prints the message on standard error, with any control characters escaped, and returns the code.
fn report_error(exit_code: u8, message: Str) -> u8 {
  io.report(exit_code, "lattice: {system.unquoted_line(message)}")
}

fn main() -> u8 {
  options = read_options() catch e { return cli.report(e) }
  run(options) catch failure {
    return match failure {
      :bad_csv(message) => report_error(1, message)
      :bad_input(message) => report_error(2, message)
      :write_failed(message) => report_error(3, message)
    }
  }

  0
}
