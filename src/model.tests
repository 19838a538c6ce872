// Small sample inputs, and a slow model of their divisions that's written from SPEC.md and
// NOTES.md. It calls none of the program's code.
import random

pub data Word { source: Text, output: Text, cost: Int, is_missing: Bool = false }
pub data Sample { characters: List<Text>, words: List<Word>, unknown_cost: Int }
pub data Division { words: List<Word> }

pub const sample_count = 1500

// With so few characters, words overlap, and different divisions often spell the same wording.
const alphabet: List<Text> = ["内", "存", "a"]

fn draw_characters(edit rng: random.Rng, most: Int) -> List<Text> {
  List.filled_by(1 + rng.below(most), _ => alphabet[rng.below(alphabet.size)])
}

pub fn sample(seed: Int) -> Sample {
  var rng = random.new(u64(seed)), words = List<Word>()
  for _ in 0..rng.below(24) {
    source = draw_characters(edit rng, 3).join("")
    output = if rng.below(3) == 0 { draw_characters(edit rng, 3).join("") } else { source }
    if not words.any(word => word.source == source) {
      words.push(Word { source, output, cost: rng.below(7) - 1 })
    }
  }

  Sample { characters: draw_characters(edit rng, 9), words, unknown_cost: rng.below(7) }
}

// Here, a replacement drops a character or repeats one, so divisions often get to the same boundary
// with more or less of the same wording.
pub fn shifting_sample(seed: Int) -> Sample {
  var rng = random.new(u64(seed)), words = List<Word>()
  characters = List.filled_by(7, _ => alphabet[rng.below(2)])
  for _ in 0..12 {
    start = rng.below(characters.size)
    var spelling = copy characters[start..].first_items(1 + rng.below(3))
    source = spelling.join("")
    at = rng.below(spelling.size)
    match rng.below(4) {
      0 => spelling.insert(at, spelling[at])
      1 if spelling.size > 1 => _ = spelling.remove(at)
      else => {}
    }

    if not words.any(word => word.source == source) {
      words.push(Word { source, output: spelling.join(""), cost: rng.below(7) })
    }
  }

  Sample { characters, words, unknown_cost: 7 }
}

// Here, a stretch comes at both ends of a line, and up to four times in all.
pub fn repeating_sample(seed: Int) -> Sample {
  half = shifting_sample(seed)
  Sample { ..half, characters: half.characters[..4] + ["。"] + half.characters[..4] }
}

// One of these starts with another, and they have different sizes in bytes.
const replacing_characters: List<Text> = ["内", "存", "a", "内\u{e0100}"]

// Here, every replacement has as many characters as its word, and often shares some with it.
pub fn even_sample(seed: Int) -> Sample {
  var rng = random.new(u64(seed)), words = List<Word>()
  characters = List.filled_by(7, _ => alphabet[rng.below(alphabet.size)])
  for _ in 0..12 {
    spelling = characters[rng.below(characters.size)..].first_items(1 + rng.below(4))
    source = spelling.join("")
    replaced = spelling.map(character => {
      if rng.below(3) > 0 { return character }
      replacing_characters[rng.below(replacing_characters.size)]
    })

    if not words.any(word => word.source == source) {
      words.push(Word { source, output: replaced.join(""), cost: rng.below(7) })
    }
  }

  Sample { characters, words, unknown_cost: 7 }
}

pub fn Sample.sentence(self) -> Text { @characters.join("") }

pub fn Sample.csv(self) -> Text {
  "word,replacement,cost\n" + @words.map(w => "{w.source},{w.output},{w.cost}\n").join("")
}

fn Sample.word_at(self, start: Int, end: Int) -> Word? {
  @words.first_where(word => word.source == @characters[start..end].join(""))
}

fn Sample.is_gap(self, from: Int, to: Int) -> Bool {
  length = @characters.size
  follows_word = from == 0 or any start in 0..from { @word_at(start, from) is not none }
  precedes_word = to == length or any end in to..=length { @word_at(to, end) is not none }
  holds_word = any start in from..to {
    any end in start..=to { @word_at(start, end) is not none }
  }

  follows_word and precedes_word and not holds_word
}

fn Sample.passes_through(self, at: Int) -> Bool {
  any from in 0..=at {
    any to in at + 1..=@characters.size { @is_gap(from, to) }
  }
}

// Every division of the characters between two positions.
pub fn Sample.divisions_between(self, from: Int, to: Int) -> List<Division> {
  if from == to { return [Division { words: [] }] }

  var first_words = List<Word>()
  for end in from..=to {
    if @word_at(from, end) is some(word) { first_words.push(word) }
  }

  if @passes_through(from) {
    source = @characters[from]
    first_words.push(Word { source, output: source, cost: @unknown_cost, is_missing: true })
  }

  var divisions = List<Division>()
  for first in first_words {
    for rest in @divisions_between(from + first.source.char_count(), to) {
      divisions.push(Division { words: [first] + rest.words })
    }
  }

  divisions
}

pub fn Sample.divisions(self) -> List<Division> { @divisions_between(0, @characters.size) }

fn cheapest_of(divisions: [Division]) -> Division {
  divisions.min_by(one => (one.cost(), one.words.map(word => -word.source.char_count())))
    else panic("every sentence has a division")
}

pub fn Sample.cheapest(self) -> Division { cheapest_of(@divisions()) }

pub fn cheapest_giving(divisions: [Division], wording: Str) -> Division? {
  giving = divisions.filter(one => one.wording() == wording)
  if giving.is_empty() { none } else { cheapest_of(giving) }
}

fn Sample.is_crossed(self, at: Int) -> Bool {
  any start in 0..at {
    any end in at + 1..=@characters.size { @word_at(start, end) is not none }
  }
}

// Where each stretch starts and ends.
pub fn Sample.stretches(self) -> List<(Int, Int)> {
  cuts = List.filled_by(@characters.size + 1, at => at).filter(at => not @is_crossed(at))
  List.filled_by(cuts.size - 1, index => (cuts[index], cuts[index + 1]))
}

// The paths of the sentence's picture. A stretch whose divisions agree shows only the cheapest.
pub fn Sample.drawn_divisions(self) -> List<Division> {
  var drawn: List<Division> = [Division { words: [] }]
  for (from, to) in @stretches() {
    var endings = @divisions_between(from, to)
    best = cheapest_of(endings)
    if endings.all(ending => ending.wording() == best.wording()) { endings = [best] }
    drawn = drawn.flat_map(before => {
      endings.map(ending => Division { words: before.words + ending.words })
    })
  }

  drawn
}

pub fn Division.wording(self) -> Text { @words.map(word => word.output).join("") }

pub fn Division.cost(self) -> Int { @words.sum(word => word.cost) }

// A word's place in the sentence.
pub data Span { start: Int, end: Int }

// `offsets` has the size of the sentence's wording up to each boundary inside the detour.
pub data Detour { spans: List<Span>, offsets: Map<Int, Int>, is_harmless: Bool }

pub fn Division.spans(self, from: Int) -> List<Span> {
  var spans = List<Span>(), start = from
  for word in @words {
    end = start + word.source.char_count()
    spans.push(Span { start, end })
    start = end
  }

  spans
}

// Every way to leave the chosen division, as far as the next boundary of it that the way meets.
pub fn Sample.detours(self, best: Division) -> List<Detour> {
  cuts = [0] + best.spans(0).map(span => span.end)
  var detours = List<Detour>()
  for last, to in cuts {
    for first, from in cuts[..last] {
      bypassed = Division { words: best.words[first..last] }
      for way in @divisions_between(from, to) {
        spans = way.spans(from)
        if way == bypassed or spans[1..].any(span => cuts.has(span.start)) { continue }
        var offsets = Map<Int, Int>()
        for index in 1..spans.size {
          before = Division { words: best.words[..first] + way.words[..index] }
          offsets[spans[index].start] = before.wording().size
        }

        detours.push(Detour { spans, offsets, is_harmless: way.wording() == bypassed.wording() })
      }
    }
  }

  detours
}

// Whether switching from one to the other, where they meet, would drop or repeat some wording.
pub fn Detour.clashes_with(self, other: Detour) -> Bool {
  @offsets.any((at, offset) => other.offsets.get(at) is some(theirs) and theirs != offset)
}

// A row of choices.
pub data Choice { source: Text, wording: Text, line: Int?, character: Int? }

// The lines of the input that have a sample's sentence, when choices are tried on it.
pub const sample_lines = [1, 3]

// Most of these rows fit a stretch, and some just miss.
pub fn Sample.draw_choices(self, seed: Int) -> List<Choice> {
  var rng = random.new(u64(seed) + 1_000_000), choices = List<Choice>()
  stretches = @stretches()
  for _ in 0..=rng.below(6) {
    (from, to) = stretches[rng.below(stretches.size)]
    divisions = @divisions_between(from, to)
    var wording = divisions[rng.below(divisions.size)].wording()
    if rng.below(25) == 0 { wording.add("a") }
    end = if to - from > 1 and rng.below(25) == 0 { to - 1 } else { to }
    source = @characters[from..end].join("")

    depth = rng.below(3)
    line: Int? = if depth == 0 {
      none
    } else if rng.below(25) == 0 {
      2
    } else {
      sample_lines[rng.below(2)]
    }

    character: Int? = if depth < 2 {
      none
    } else if rng.below(25) == 0 {
      from + 2
    } else {
      from + 1
    }

    if not choices.any(one => (one.source, one.line, one.character) == (source, line, character)) {
      choices.push(Choice { source, wording, line, character })
    }
  }

  choices
}

fn cell(number: Int?) -> Text { number.map(known => "{known}") else "" }

pub fn choices_csv(choices: [Choice]) -> Text {
  rows = choices.map(one => "{one.source},{one.wording},{cell(one.line)},{cell(one.character)}\n")
  "source,wording,line,character\n" + rows.join("")
}

fn Sample.matches(self, choice: Choice, line: Int, from: Int, to: Int) -> Bool {
  choice.source == @characters[from..to].join("")
    and (choice.line is none or choice.line == line)
    and (choice.character is none or choice.character == from + 1)
}

pub fn Sample.refuses(self, choice: Choice) -> Bool {
  matched =
    @stretches().filter(((from, to)) => sample_lines.any(line => @matches(choice, line, from, to)))
  (choice.line is not none and matched.is_empty())
    or matched.any(
      ((from, to)) => cheapest_giving(@divisions_between(from, to), choice.wording) is none
    )
}

// The drawn choices, without those that would be refused.
pub fn Sample.accepted_choices(self, seed: Int) -> List<Choice> {
  @draw_choices(seed).filter(choice => not @refuses(choice))
}

// How a stretch is converted.
pub data Outcome { division: Division, is_open: Bool, is_decided: Bool }

pub fn Sample.outcomes(self, choices: [Choice], line: Int) -> List<Outcome> {
  @stretches().map(((from, to)) => {
    divisions = @divisions_between(from, to)
    is_open = divisions.any(one => one.wording() != divisions[0].wording())
    matching = choices.filter(one => @matches(one, line, from, to))
    narrowest = matching.max_by(one => (one.character is not none, one.line is not none))
    if is_open and narrowest is some(choice) {
      division = cheapest_giving(divisions, choice.wording) else panic("the choice isn't refused")
      Outcome { division, is_open, is_decided: true }
    } else {
      Outcome { division: cheapest_of(divisions), is_open, is_decided: false }
    }
  })
}

// An open stretch. Its place is its line and character, as a worksheet has them.
data OpenStretch { place: Text, source: Text, wording: Text }

fn Sample.open_stretches(self, choices: [Choice]) -> List<OpenStretch> {
  var open = List<OpenStretch>()
  for line in sample_lines {
    outcomes = @outcomes(choices, line)
    for index, (from, to) in @stretches() {
      outcome = outcomes[index]
      if not outcome.is_open { continue }
      open.push(OpenStretch {
        place: "{line},{from + 1}",
        source: @characters[from..to].join(""),
        wording: if outcome.is_decided { outcome.division.wording() } else { "" },
      })
    }
  }

  open
}

// The worksheet's line, character, source and wording.
pub fn Sample.worksheet(self, choices: [Choice]) -> List<Text> {
  @open_stretches(choices).map(one => "{one.place},{one.source},{one.wording}")
}

// The grouped worksheet's line, character, source, wording and count.
pub fn Sample.grouped_worksheet(self, choices: [Choice]) -> List<Text> {
  open = @open_stretches(choices)
  open.filter_map(OpenStretch { place, source, wording } => {
    repeats = open.filter(other => other.source == source)
    wordings = repeats.map(other => other.wording)
    shared = wordings.max_by(one => (one.is_empty(), wordings.count(other => other == one)))
    alike = repeats.filter(other => other.wording == wording)
    if shared != wording or alike.size == 1 { return "{place},{source},{wording},1" }
    if alike[0].place == place { ",,{source},{wording},{alike.size}" } else { none }
  })
}
