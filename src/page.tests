import ./fixtures { decided, lattice_of, sample_lattice }
import ./model { Division, Sample }
import ./viewer { Label, Shape }

fn picture(sentence: Str, rows: Str) -> Text {
  svg([Reading.new(lattice_of(sentence, rows))], 1200)
}

test "an open stretch has a panel, with its wordings and the word that changes them" {
  drawn = picture("体内存在", "体,體,2 内,內,2 存,,2 在,,2 体内,體內,1 存在,,1 内存,記憶體,2")
  expect drawn.count("class='panel'") == 1
  expect drawn.count("class='card ") == 9
  expect drawn.count("class='card other above rewording'") == 1
  expect drawn.contains(">Line 1: cost 2, 1 open stretch<")
  expect drawn.contains(">✓ 體內存在 2<") and drawn.contains(">≠ 體記憶體在 +4<")
}

test "the heading counts the open stretches, and the converted text picks them out" {
  drawn = picture("内存和软件，内存", "内存,記憶體,1 内,,1 存,,1 软件,軟體,1")
  expect drawn.contains(", 2 open stretches<")
  expect drawn.contains("<tspan class='doubtful'>記憶體</tspan>和軟體，<tspan class='doubtful'>")
}

fn decided_picture(width: Int) -> Text {
  svg([decided(lattice_of("内存，内存", "内存,記憶體,1 内,內,2 存,,2"), "內存")], width)
}

test "the heading, the costs, the line and the orange word follow a decision" {
  drawn = decided_picture(1200)
  expect drawn.contains(">Line 1: cost 8, 2 open stretches, 1 decided<")
  expect drawn.contains("<tspan class='settled'>內存</tspan>，<tspan class='doubtful'>記憶體<")
  expect drawn.contains(">✓ 內存 4 (decided)<") and drawn.contains(">≠ 記憶體 -3<")

  stretch = viewer.read_svg(drawn).all("open")[0]
  outputs = ["chosen", "rewording"].map(class => {
    stretch.all("card")
      .filter(card => card.classes.has(class))
      .map(card => card.only("output").text)
  })

  expect outputs == [["內", "存"], ["記憶體"]]
}

test "a decided panel has a look of its own, which the legend shows" {
  [key, settled, undecided] =
    viewer.read_svg(decided_picture(1200)).all("panel") else panic("the legend has a panel too")
  expect key.style == settled.style
  property = each("fill", "stroke", "stroke-width")
  expect settled.style.get(property) != undecided.style.get(property)
}

test "the legend calls the line the cheapest division only if nothing is decided" {
  expect not decided_picture(1200).contains("cheapest")
  plain = picture("内存", "内存,記憶體,1 内,內,2 存,,2")
  expect plain.contains(">cheapest division<") and not plain.contains("decided by")
}

test "a word isn't blamed for the change that the one before it makes" {
  drawn = picture("息肉", "息肉,瘜肉,1 息,,1 肉,,1")
  expect drawn.count("class='card other above rewording'") == 1
  expect drawn.count("class='card other above'") == 1
}

test "a word that drops a character is blamed, and not the harmless detour that it joins" {
  rows = "一点,一點,1 儿戏,兒戲,1 一点儿,一點,3 儿,兒,3 戏,戲,3"
  cards = viewer.read_svg(picture("一点儿戏", rows)).all("card")
  orange = cards.filter(card => card.classes.has("rewording"))
  below = cards.filter(card => card.area.top > cards[0].area.bottom)
  expect orange.map(card => card.only("source").text) == ["一点儿"]
  expect below.map(card => card.only("source").text) == ["儿", "戏"]
}

test "a word that drops a character is blamed, and not the one after it" {
  rows = "女孩,,1 儿子,兒子,1 女孩儿,女孩,3 子,,3"
  cards = viewer.read_svg(picture("女孩儿子", rows)).all("card")
  orange = cards.filter(card => card.classes.has("rewording"))

  // 儿 isn't in the dictionary, so it passes through where the chosen wording has 兒.
  expect orange.map(card => card.only("source").text) == ["儿", "女孩儿"]
}

test "a collapsed stretch shows one division, and counts them all" {
  drawn = picture("研究生命", "研究生,,2 研究,,1 生命,,1 命,,1")
  expect not drawn.contains("class='panel'")
  expect drawn.count("class='card ") == 2
  expect drawn.contains(">×3<")  // The third is 研究|生|命, where 生 passes through.
}

test "missing characters are marked" {
  expect picture("8G内存", "内存,記憶體,1").count("class='card chosen missing") == 2
}

// Writes each path as in "内存|在?", where ? is a mark that the reader can see.
fn marked_paths(sentence: Str, rows: Str) -> List<Text> {
  paths = viewer.paths_in(viewer.read_svg(picture(sentence, rows)))[0]
  written = paths.map(path => {
    path.map(word => if word.is_marked { "{word.output}?" } else { word.output }).join("|")
  })

  written.sorted()
}

test "a missing character is marked on a detour, even where it's the word that's highlighted" {
  rows = "内存,記憶體,1 存在,,1"
  expect picture("内存在", rows).count("class='card other above rewording missing'") == 1
  expect marked_paths("内存在", rows) == ["内?|存在", "記憶體|在?"]
}

test "a missing character is marked on a harmless detour" {
  rows = "abc,,1 ab,,5 bc,X,5"
  expect picture("abc", rows).count("class='card other missing'") == 1
  expect marked_paths("abc", rows) == ["a?|X", "abc", "ab|c?"]
}

test "a sentence or a replacement can't add markup, or characters that XML forbids" {
  drawn = picture("<b>\u{1}", "<b>,<script>,1")
  expect not drawn.contains(each("<b>", "<script>", "\u{1}"))
}

expect svg([], 1200).contains(">not in the dictionary<")

expect wrap([4, 6, 1, 20, 3], 10) == [(0, 2), (2, 3), (3, 4), (4, 5)]
expect wrap([], 10).is_empty()

const sentences_per_page = 3
const page_count = model.sample_count / sentences_per_page

fn samples_on(page_number: Int) -> List<Sample> {
  List.filled_by(
    sentences_per_page,
    index => model.sample(page_number * sentences_per_page + index),
  )
}

// These put one stretch on each row, a few, and all of them.
const page_widths = [1, 300, 450, 5000]

fn sample_page(page_number: Int) -> Shape {
  samples = samples_on(page_number)
  sentences = List.filled_by(samples.size, at => Reading.new(sample_lattice(samples[at]), at + 1))
  viewer.read_svg(svg(sentences, page_widths[page_number % page_widths.size]))
}

fn labels_of(division: Division) -> List<Label> {
  division.words.map(word => Label {
    source: word.source,
    output: word.output,
    is_marked: word.is_missing,
  })
}

test "however sentences wrap, their lines lead along exactly the model's paths and marks" {
  page_number = each(0..page_count)
  drawn = viewer.paths_in(sample_page(page_number))
  expected = samples_on(page_number).map(sample => sample.drawn_divisions().map(labels_of))
  expect drawn.map(paths => Set.of(paths)) == expected.map(paths => Set.of(paths))
}

test "a long sentence wraps to the page's width, and is followed from row to row" {
  sentence = "用iPad和软件，".repeat(20) + "内存在。"
  whole = lattice_of(sentence, "软件,軟體,1 内存,記憶體,1 存在,,1")
  page = viewer.read_svg(svg([Reading.new(whole)], 500))
  expect page.area.right == 500
  expect page.all("converted").map(line => line.text).join("")
    == "用iPad和軟體，".repeat(20) + "記憶體在。"

  [paths] = viewer.paths_in(page) else panic("there's one sentence")
  expect paths.map(path => path.map(word => word.source).join("")) == [sentence, sentence]
}

fn expect_apart(shapes: [Shape]) {
  for index, shape in shapes {
    expect shapes[..index].first_where(earlier => earlier.area.overlaps(shape.area)) is none
  }
}

fn expect_nothing_hidden(page: Shape) {
  [paper, ..] = page.children else panic("a page has paper")
  expect paper.area == page.area

  blocks = page.children[1..]
  expect_apart(blocks)
  for block in blocks {
    expect page.area.holds(block.area)
    leaves = block.leaves()
    for index, leaf in leaves {
      if leaf.name != "text" { continue }
      expect leaves[index + 1..].first_where(later => later.area.overlaps(leaf.area)) is none
    }
  }

  expect_apart(page.all("card"))
  for card in page.all("card") {
    face = card.only("face").area
    expect face.holds(card.only("source").area) and face.holds(card.only("output").area)
  }

  for stretch in page.all("open") {
    panel = stretch.only("panel").area
    for leaf in stretch.leaves() { expect leaf.classes.has("lead") or panel.holds(leaf.area) }
  }
}

test "no row, panel, card or text covers another, or runs off the page" {
  expect_nothing_hidden(sample_page(each(0..page_count)))
}

test "a decided sentence keeps all of its paths, and nothing is hidden" {
  seed = each(0..page_count)
  sample = model.shifting_sample(seed)
  (from, to) = sample.stretches()[0]
  divisions = sample.divisions_between(from, to)
  sentence = decided(sample_lattice(sample), divisions[seed % divisions.size].wording())
  page = viewer.read_svg(svg([sentence], page_widths[seed % page_widths.size]))
  expect Set.of(viewer.paths_in(page)[0]) == Set.of(sample.drawn_divisions().map(labels_of))
  expect_nothing_hidden(page)
}

test "there's room for long texts and costs, deep stacks of lanes and large counts" {
  sentences = [
    lattice_of("内存在", "内存,{"記".repeat(40)},1 存在,{"x".repeat(90)},1"),
    lattice_of("ab", "a,,9000000000000.000001 b,,9000000000000 ab,X,-9000000000000.000001"),
    lattice_of("ab", "a,,1 b,,1 ab,XXXXXXXX,9000000000000.000001"),
    lattice_of("中华人民共和国", "中华人民共和国,C,1"),
    lattice_of("a".repeat(12), "a,,1 aa,,3 aaa,X,4 aaaa,,5 aaaaa,Y,6"),
    lattice_of("a".repeat(30) + "。", "a,,1 aa,,1"),
    lattice_of("iPad 8G ".repeat(30), ""),
  ]

  page = viewer.read_svg(svg(sentences.map(whole => Reading.new(whole)), each(page_widths)))
  expect_nothing_hidden(page)
}

test "emoji and long arrows stay on their card, and on the page" {
  symbol = each("😀", "⟹")
  whole =
    each(lattice_of("哈哈", "哈,{symbol.repeat(6)},1"), lattice_of("好{symbol}".repeat(40), ""))
  expect_nothing_hidden(viewer.read_svg(svg([Reading.new(whole)], 1200)))
}

test "a very long line of ASCII stays on the page" {
  whole = lattice_of("x".repeat(2500), "")
  expect_nothing_hidden(viewer.read_svg(svg([Reading.new(whole)], 20_000)))
}

test "each sentence's heading, converted text and rows come in that order down the page" {
  page_number = each(0..page_count)
  page = sample_page(page_number)
  tops = page.all("heading").map(heading => heading.area.top) + [page.area.bottom]
  for index, sample in samples_on(page_number) {
    blocks = page.children.filter(block => tops[index] <= block.area.top < tops[index + 1])
    section = Shape { ..page, children: blocks.sorted_by(block => block.area.top) }
    best = sample.cheapest()
    expect section.only("heading").text.starts_with("Line {index + 1}: cost {best.cost()},")

    (lines, cards) = (section.all("converted"), section.all("card"))
    expect lines.map(line => line.text).join("") == best.wording()
    expect cards.count(card => card.classes.has("chosen")) == best.words.size
    expect lines.all(line => cards.all(card => line.area.bottom <= card.area.top))
  }
}
