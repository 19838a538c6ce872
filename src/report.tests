import ./fixtures { sample_lattice }
import ./model

test "the model's missing characters are listed in order, below a sentence that's left plain" {
  sample = model.sample(each(0..model.sample_count))
  best = sample.cheapest()
  lines = text(Reading.new(sample_lattice(sample))).lines().map(line => "{line}")
  expect lines[0] == best.wording()

  spaced = best.words.map(word => if word.is_missing { word.source } else { " " }).join("")
  runs = spaced.words().map(run => "[{run}]")
  listed = lines.filter(line => line.contains("not in the dictionary"))
  expect listed == if runs.is_empty() { [] } else { ["  not in the dictionary: {runs.join(" ")}"] }
}
