import ./fixtures { as_division, lattice_of, sample_lattice, sources_of }
import ./model

fn chosen(sentence: Str, rows: Str, wanted: Str) -> Text? {
  whole = lattice_of(sentence, rows)
  sources_of(whole, try division_giving(whole, wanted))
}

test "the cheapest division with the wording is found, however dear it is" {
  rows = "体,體,2 内,內,2 存,,2 在,,2 体内,體內,9 存在,,1 内存,記憶體,-50"
  expect chosen("体内存在", rows, "體內存在") == "体|内|存在"
}

test "a tie goes to the longer word" { expect chosen("aaa", "a,,1 aa,,2 aaa,X,1", "aaa") == "aa|a" }

test "a part of a wording won't do, and nor will more than all of it" {
  expect chosen("内存", "内,內,1 存,,1 内存,記憶體,1", each("", "內", "存", "內存存", "內內存"))
    is none
}

test "finds the model's cheapest division for each wording, and none for a near miss" {
  seed = each(0..model.sample_count)
  sample = each(model.sample(seed), model.shifting_sample(seed))
  whole = sample_lattice(sample)
  divisions = sample.divisions()
  for real in Set.of(divisions.map(one => one.wording())) {
    for wanted in [
      real,
      "{real}a",
      "内{real}",
      real.replace("存", "内"),
      real.replace("内内", "内"),
    ] {
      found = division_giving(whole, wanted).map(path => as_division(whole, path))
      expect found == model.cheapest_giving(divisions, wanted)
    }
  }
}

test "a wording is found among more divisions than could be listed" {
  expect chosen("甲".repeat(300), "甲,A,1 甲甲,B,3", "AB".repeat(100))
    == "甲|甲甲|".repeat(99) + "甲|甲甲"
  expect chosen("甲".repeat(300), "甲,A,1 甲甲,A,3", "A".repeat(200))
    == "甲甲|".repeat(100) + "甲|".repeat(99) + "甲"
}
