// Finds the cheapest wordings that a stretch could have had instead.
import ./cost { Cost }
import ./lattice { Lattice }
import ./reading { Stretch }

// A wording, and how much more its cheapest division costs than the chosen one. That can be
// negative if the stretch is decided.
pub data Rival { wording: Text, extra_cost: Cost }

pub data Rivals { cheapest: List<Rival>, has_more: Bool }

const most_listed = 3

pub fn of(stretch: Stretch) -> Rivals {
  // One extra may be the chosen wording, and another shows that there are more.
  others = cheapest_wordings(stretch.lattice, most_listed + 2)
    .filter(((wording, _)) => wording != stretch.wording.text)
  listed = others.first_items(most_listed)
    .map(((wording, total)) => Rival { wording, extra_cost: total - stretch.cost() })
  Rivals { cheapest: listed, has_more: others.size > most_listed }
}

pub fn Rival.margin(self) -> Text {
  if @extra_cost == 0 { return "tie" }
  amount = cost.text(@extra_cost)
  if @extra_cost > 0 { "+{amount}" } else { amount }
}

data Candidate { prefix: Size, cost: Cost }

// It's enough to keep `count` different prefixes at each position: whatever follows a dearer one
// could follow each of those, and give `count` different wordings that cost no more.
fn cheapest_wordings(stretch: Lattice, count: Size) -> List<(Text, Cost)> {
  var prefixes = Prefixes {}
  var reaching = List.filled(stretch.length() + 1, List<Candidate>())
  reaching[0].push(Candidate { prefix: empty_prefix, cost: 0 })
  for piece in stretch.pieces {
    extended = reaching[piece.start].map(before => Candidate {
      prefix: prefixes.extend(before.prefix, piece.output),
      cost: before.cost + piece.cost,
    })

    edit arrivals = reaching[piece.end]
    arrivals.append(extended)
    arrivals = cheapest_distinct(arrivals, count)
  }

  reaching[stretch.length()].map(whole => (prefixes.spell(whole.prefix), whole.cost))
}

fn cheapest_distinct(candidates: [Candidate], count: Size) -> List<Candidate> {
  var kept = List<Candidate>()
  for candidate in candidates.sorted_by(one => one.cost) {
    is_new = not kept.any(other => other.prefix == candidate.prefix)
    if is_new and kept.size < count { kept.push(candidate) }
  }

  kept
}

// A trie that numbers texts, so that a long one is extended and compared without being copied.
// Text n is the one that the nth step ends.
type Prefixes { steps: List<(Size, Char)> = [], numbers: Map<(Size, Char), Size> = Map() }

const empty_prefix = 0

fn Prefixes.extend(edit self, prefix: Size, text: Str) -> Size {
  var number = prefix
  for char in text.chars {
    step = (number, char)
    number = @numbers.get_or_insert(step, @steps.size + 1)
    if number > @steps.size { @steps.push(step) }
  }

  number
}

fn Prefixes.spell(self, prefix: Size) -> Text {
  var backward = List<Char>(), number = prefix
  while number != empty_prefix {
    (shorter, char) = @steps[number - 1]
    backward.push(char)
    number = shorter
  }

  var text = ""
  for char in reverse backward { text.push_char(char) }
  text
}
