import ./fixtures { sample_lattice }
import ./model { Division }
import ./page
import ./viewer { Shape }

fn expect_panel(drawn: Shape, characters: [Text], divisions: [Division]) {
  texts = drawn.leaves().filter(leaf => leaf.name == "text")
  cards = drawn.all("card")
  above_cards = texts.filter(text => cards.all(card => text.area.bottom <= card.area.top))
  expect above_cards.sorted_by(text => text.area.left).map(text => text.text) == characters

  words = divisions.flat_map(division => division.words)
  for card in cards {
    (source, output) = (card.only("source"), card.only("output"))
    word = words.first_where(one => one.source == source.text) else panic("a card is a word")
    below_face = card.leaves().filter(leaf => leaf.area.top >= card.only("face").area.bottom)
    expect below_face.map(leaf => leaf.text) == ["{word.cost}"]
    expect output.classes.has("changed") == (word.output != word.source)
  }

  other_count = Set.of(divisions.map(division => division.wording())).size - 1
  listed = drawn.all("rival").map(line => line.text)
  expect listed.size == min(other_count, 4) and listed.has("≠ …") == (other_count > 3)
}

fn expect_stack(drawn: Shape, division_count: Int) {
  counts = drawn.leaves().filter_map(leaf => leaf.text.strip_prefix("×")?.to_int())
  expect if division_count == 1 { counts.is_empty() } else { counts == [division_count] }
}

test "each stretch is a panel or a stack as the model says, with the model's costs and counts" {
  sample = model.sample(each(0..model.sample_count))
  picture = viewer.read_svg(page.svg([reading.Reading.new(sample_lattice(sample))], 1200))
  drawn = picture.children.flat_map(block => block.all("open") + block.all("collapsed"))
  expect drawn.size == sample.stretches().size

  for index, (from, to) in sample.stretches() {
    divisions = sample.divisions_between(from, to)
    is_open = divisions.any(division => division.wording() != divisions[0].wording())
    expect drawn[index].all("panel").size == if is_open { 1 } else { 0 }
    if is_open {
      expect_panel(drawn[index], sample.characters[from..to], divisions)
    } else {
      expect_stack(drawn[index], divisions.size)
    }
  }
}
