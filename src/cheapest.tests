import ./fixtures { as_division, lattice_of, sample_lattice, sources_of }
import ./model

fn chosen(sentence: Str, rows: Str) -> Text {
  whole = lattice_of(sentence, rows)
  sources_of(whole, division(whole))
}

test "the cheapest division needn't start with the longest or the cheapest word" {
  expect chosen("研究生命", "研究生,,1 研究,,2 生命,,2 命,,4") == "研究|生命"
}

test "a tie goes to the longer word" {
  expect chosen("研究生命", "研究生,,0.1 命,,0.2 研究,,0.3 生命,,0") == "研究生|命"
  expect chosen("内存在", "存在,,1 内存,,1") == "内存|在?"
}

test "picks the model's cheapest division" {
  sample = model.sample(each(0..model.sample_count))
  whole = sample_lattice(sample)
  expect as_division(whole, division(whole)) == sample.cheapest()
}
