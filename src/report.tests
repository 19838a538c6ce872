import ./fixtures { decided, lattice_of, sample_lattice }
import ./model

test "the model's missing characters are listed in order, below a sentence that's left plain" {
  sample = model.sample(each(0..model.sample_count))
  best = sample.cheapest()
  lines = text(Reading.new(sample_lattice(sample))).lines().map(line => "{line}")
  expect lines[0] == best.wording()

  spaced = best.words.map(word => if word.is_missing { word.source } else { " " }).join("")
  runs = spaced.words().map(run => "[{run}]")
  listed = lines.filter(line => line.contains("not in the dictionary"))
  expect listed == if runs.is_empty() { [] } else { ["  not in the dictionary: {runs.join(" ")}"] }
}

test "the margins and the missing characters follow a decision" {
  expect text(decided(lattice_of("占用", "占用,佔用,4 用,,2.5"), "占用"))
    == "占用\n  占用: 占用 (decided) | 佔用 (-3.5)\n  not in the dictionary: [占]\n"
}
