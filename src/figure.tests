import ./fixtures { lattice_of, paired_stretches, sample_lattice }
import ./model { Division, Word }

// Follows the links as a reader would, by where they are drawn alone.
fn walks(cards: [Card], from: Point, goal: Point) -> List<Division> {
  if from == goal { return [Division { words: [] }] }

  next = cards.filter(card => card.entry == from)
  expect not next.is_empty()
  next.flat_map(card => {
    word = Word {
      source: card.source,
      output: card.piece.output,
      cost: Int(card.piece.cost / cost.one),
      is_missing: card.piece.is_missing,
    }

    walks(cards, card.exit, goal).map(rest => Division { words: [word] + rest.words })
  })
}

const origin = Point { x: 0, y: 0 }

test "every path is one of the model's divisions, and an open stretch draws them all" {
  sample = model.sample(each(0..model.sample_count))
  for (stretch, divisions) in paired_stretches(sample) {
    drawn = Figure.new(stretch)
    paths = walks(drawn.cards, origin, Point { x: drawn.width(), y: 0 })
    expect paths.all(path => divisions.has(path))
    expect if stretch.is_open { divisions.all(one => paths.has(one)) } else { paths.size == 1 }
    for card in drawn.cards {
      expect card.entry == origin or drawn.cards.any(other => other.exit == card.entry)
    }
  }
}

test "a path that never goes above the middle has the chosen wording" {
  seed = each(0..model.sample_count)
  sample = each(model.sample(seed), model.shifting_sample(seed))
  for stretch in reading.Reading.new(sample_lattice(sample)).stretches {
    drawn = Figure.new(stretch)
    lower = drawn.cards.filter(card => card.y >= 0)
    for path in walks(lower, origin, Point { x: drawn.width(), y: 0 }) {
      expect path.wording() == stretch.wording.text
    }
  }
}

test "a card holds its text, and hides no other card or junction" {
  sample = model.sample(each(0..model.sample_count))
  for stretch in reading.Reading.new(sample_lattice(sample)).stretches {
    cards = Figure.new(stretch).cards
    for index, card in cards {
      expect card.right - card.left > measure.width(card.piece.output, :output)
      expect card.right - card.left > measure.width(card.source, :source)
      for other in cards[..index].filter(one => (one.y - card.y).abs() <= card_height) {
        expect other.right < card.left or card.right < other.left
      }

      for junction in cards.map(other => other.entry) {
        expect junction.y != card.y or not (card.left < junction.x < card.right)
      }
    }
  }
}

test "a card is as wide as the cost below it" {
  stretch = reading.Reading.new(lattice_of("ab", "a,,-1234.567891 b,,1 ab,X,1")).stretches[0]
  card = Figure.new(stretch).cards[0]
  expect card.right - card.left > measure.width("-1234.567891", :note)
}
