import ./fixtures { lattice_of, paired_stretches }
import ./model { Division }

fn rivals_of(sentence: Str, rows: Str) -> List<Text> {
  stretch = reading.Reading.new(lattice_of(sentence, rows)).stretches[0]
  of(stretch).cheapest.map(rival => "{rival.wording} {rival.margin()}")
}

test "a rival is found behind cheaper divisions that change nothing" {
  rows = "体,體,2 内,內,2 存,,2 在,,2 体内,體內,1 存在,,1 内存,記憶體,20.5"
  expect rivals_of("体内存在", rows) == ["體記憶體在 +22.5"]
}

expect rivals_of("内存在", "内存,記憶體,1 存在,,1") == ["内存在 tie"]

fn expect_rivals(stretch: Stretch, divisions: [Division]) {
  chosen = model.cheapest_giving(divisions, stretch.wording.text) else panic("it's a real wording")
  var extra_costs = Map<Text, Cost>()
  for division in divisions.sorted_by(one => one.cost()) {
    if division.wording() == chosen.wording() { continue }
    _ = extra_costs.get_or_insert(division.wording(), (division.cost() - chosen.cost()) * cost.one)
  }

  found = of(stretch)
  expect found.has_more == (extra_costs.size > 3)
  expect found.cheapest.map(rival => rival.extra_cost) == extra_costs.values().first_items(3)
  for rival in found.cheapest {
    expect extra_costs.swap_remove(rival.wording) == rival.extra_cost
  }
}

test "lists the model's cheapest other wordings, whichever is decided on" {
  sample = model.sample(each(0..model.sample_count))
  for (stretch, divisions) in paired_stretches(sample) {
    expect divisions.all(division => stretch.cost() <= division.cost() * cost.one)
    expect_rivals(stretch, divisions)
    for wanted in Set.of(divisions.map(division => division.wording())) {
      var reworded = copy stretch
      expect reworded.reword(wanted)
      expect_rivals(reworded, divisions)
    }
  }
}
