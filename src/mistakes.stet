// What can be wrong with the dictionary or the choices.
import csv

// `line` is where the mistake is in its file, counted from 1.
pub data Invalid { line: Int, problem: Problem }

pub type Problem =
  // In either file. `needed` lists the columns in words, for the message.
  | not_csv(csv.ErrorKind)
  | no_header(needed: Text)
  // In the dictionary.
  | empty_word
  | line_break
  | bad_cost
  | repeated_word(first_line: Int)
  // In the choices.
  | empty_source
  | bad_number
  | character_without_line
  | repeated_target(first_line: Int)
  | no_match(source: Text)
  | impossible_wording(source: Text, wording: Text)

pub fn Problem.message(self) -> Text {
  match self {
    :not_csv(kind) => "{kind.message()}"
    :no_header(needed) => "the first row has to name the columns {needed}"
    :empty_word => "the word is empty"
    :line_break => "the word or its replacement has a line break in it"
    :bad_cost => "the cost has to be a number within ±9 trillion, with at most 6 decimal places"
    :repeated_word(first_line) => "this word is already on line {first_line}"
    :empty_source => "the source is empty"
    :bad_number => "the line and the character have to be whole numbers from 1"
    :character_without_line => "there's a character but no line"
    :repeated_target(first_line) => "line {first_line} has the same source, line and character"
    :no_match(source) => "no stretch in that place has {source} as its whole source"
    :impossible_wording(source, wording) => "no division of {source} gives {wording}"
  }
}
