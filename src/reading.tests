import ./fixtures { lattice_of, paired_stretches, sample_lattice }
import ./model

fn opens(sentence: Str, rows: Str) -> Bool {
  Reading.new(lattice_of(sentence, rows)).stretches.any(stretch => stretch.is_open)
}

test "a stretch opens if a boundary changes the wording, however dear that division is" {
  expect opens("体内存在", "体,體,1 体内,體內,1 内存,記憶體,999999 存在,,1 在,,1")
}

test "a stretch collapses if its divisions agree" {
  expect not opens("研究生命", "研究生,,1 研究,,1 生命,,1 命,,1")
}

test "divisions can agree although their replacements have other lengths than their words" {
  expect not opens("abc", "a,XY,1 b,Z,1 c,W,1 ab,XYZ,1 bc,ZW,1")
}

test "a division with a stranded character counts, although the others agree" {
  // ab|c and a|bc both give XYZW, but a|b|c gives XYZbYZW.
  expect opens("abc", "ab,X,1 c,YZW,1 a,XYZ,1 bc,W,1")
}

test "a wording that's only longer or shorter is different" {
  longer = each("ab,XYY,1 a,X,1 b,Y,1", "ab,XYY,9 a,X,1 b,Y,1")
  expect opens("ab", longer)
}

test "a stretch with more divisions than could be listed is decided" {
  expect not opens("哈".repeat(500), "哈,,1 哈哈,,1")
  expect opens("哈".repeat(500) + "罗", "哈,,1 哈哈,,1 罗,羅,1 哈罗,哈囉,9")
}

test "a stretch is open exactly when the model finds two wordings for it" {
  sample = model.sample(each(0..model.sample_count))
  for (stretch, divisions) in paired_stretches(sample) {
    wordings = Set.of(divisions.map(division => division.wording()))
    expect stretch.is_open == (wordings.size > 1)
  }
}

test "a sentence is converted by the model's cheapest division" {
  sample = model.sample(each(0..model.sample_count))
  found = Reading.new(sample_lattice(sample))
  best = sample.cheapest()
  expect found.stretches.map(stretch => stretch.lattice.source()).join("") == sample.sentence()
  expect found.converted() == best.wording()
  expect found.cost() == best.cost() * cost.one
}

test "an open stretch is decided even by the wording that it had, and stays open" {
  var stretch = copy Reading.new(lattice_of("内存", "内存,記憶體,1 内,內,1 存,,1")).stretches[0]
  wanted = each("記憶體", "內存")
  expect not stretch.reword("内存") and not stretch.is_decided
  expect stretch.reword(wanted)
  expect stretch.is_decided and stretch.is_open and stretch.wording.text == wanted
}

test "a collapsed stretch takes only its own wording, and isn't decided by it" {
  var stretch = copy Reading.new(lattice_of("软件", "软件,軟體,1")).stretches[0]
  expect not stretch.reword("软件")
  expect stretch.reword("軟體") and not stretch.is_decided
}
