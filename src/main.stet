// lattice DICTIONARY [SENTENCES]
//
// The command: it reads the options, and runs each step from the inputs to the result.
import cli
import io
import system
import ./cost
import ./failure { Failure }
import ./inputs
import ./lattice { Lattice }
import ./page
import ./reading { Reading }
import ./report
import ./saving { Destination, Replaces }
import ./worksheet

// Draws where word boundaries change the conversion of unspaced sentences. DICTIONARY is CSV with
// the columns word, replacement and cost. SENTENCES has one on each line, and is standard input if
// it's left out.
data Options {
  dictionary: cli.File,
  sentences: cli.FileOrDash?,
  // decide stretches by this CSV of source and wording, and perhaps line and character
  choices: cli.File?,
  out: cli.File?,       // save the result here instead of printing it
  text: Bool,           // write the conversion as text instead of SVG
  worksheet: Bool,      // write the open stretches as CSV, to fill in and pass to --choices
  group: Bool,          // with --worksheet, give the repeats of a stretch one row
  clean: Bool,          // write just the input, with each sentence converted
  width: Width = 1200,  // wrap rows at N pixels
  // cost of a missing character (default: the dearest word's + 1, and at least 1)
  unknown_cost: cost.Written?,
}
  where [text, worksheet, clean].count(is_given => is_given) <= 1,
    "give only one of --text, --worksheet and --clean",
    worksheet or not group, "--group needs --worksheet"

type Width = Int where it >= 1

Options is cli.Cli {
  dictionary as "DICTIONARY",
  sentences as "SENTENCES",
  choices as "--choices FILE",
  out as "-o --out",
  unknown_cost as "--unknown-cost COST"
}

// cli keeps just the last of a repeated option, and would offer a List as one that can be repeated.
// Once it has accepted the arguments, any before `--` that looks like an option is one.
fn read_options() -> Options {
  options = cli.read<Options>("lattice")
  var choices_count = 0
  for argument in Env.args() {
    if argument == "--" { break }
    if argument == "--choices" or argument.starts_with("--choices=") { choices_count += 1 }
  }

  if choices_count > 1 {
    fail cli.invalid("lattice", "--choices can be given only once")
  }

  options
}

// A worksheet's file may have been filled in since it was saved, so that has to be spared.
table Output        | replaces: Replaces {
  picture           | :any_file
  text              | :any_file
  worksheet         | :nothing_to_lose
  grouped_worksheet | :nothing_to_lose
  clean             | :any_file
}

// cli needs a Bool for each flag. Only this and the `where` above look at them.
fn Options.output(self) -> Output {
  if @text { return :text }
  if @clean { return :clean }
  if @group { return :grouped_worksheet }
  if @worksheet { :worksheet } else { :picture }
}

// Standard input has no path.
fn Options.input_paths(self) -> List<Path?> {
  var paths: List<Path?> = [@dictionary.path(), @sentences?.path()]
  if @choices is some(file) { paths.push(file.path()) }
  paths
}

fn run(options: Options) {
  destination = Destination.new(options.out?.path(), options.input_paths())

  words = inputs.read_dictionary(options.dictionary)
  input = inputs.read_sentences(options.sentences?.path())
  unknown_cost = options.unknown_cost.map(cost.of) else words.default_unknown_cost()
  var readings = input.sentences.map(sentence => {
    Reading.new(Lattice.new(sentence.text, words, unknown_cost), sentence.line)
  })

  if options.choices is some(file) { inputs.apply_choices(file, edit readings) }

  output = options.output()
  text = match output {
    :picture => page.svg(readings, options.width)
    :text => readings.map(report.text).join("")
    :worksheet => worksheet.csv(readings)
    :grouped_worksheet => worksheet.grouped_csv(readings)
    :clean => input.reworded(readings.map(sentence => sentence.converted()))
  }

  destination.write(text, output.replaces)
}

fn main() -> u8 {
  options = read_options() catch e { return cli.report(e) }
  run(options) catch Failure { kind, message } {
    // This escapes any control characters in the message.
    return io.report(kind.exit_code, "lattice: {system.unquoted_line(message)}")
  }

  0
}
