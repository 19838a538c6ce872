import ./fixtures { lattice_of }

fn picture(sentence: Str, rows: Str) -> Text {
  svg([Reading.new(lattice_of(sentence, rows))], 1200)
}

test "an open stretch has a panel, with its wordings and the word that changes them" {
  drawn = picture("体内存在", "体,體,2 内,內,2 存,,2 在,,2 体内,體內,1 存在,,1 内存,記憶體,2")
  expect drawn.count("class='panel'") == 1
  expect drawn.count("class='card ") == 9
  expect drawn.count("class='card other above rewording'") == 1
  expect drawn.contains(">Sentence 1: cost 2, 1 open stretch<")
  expect drawn.contains(">✓ 體內存在 2<") and drawn.contains(">≠ 體記憶體在 +4<")
}

test "a word isn't blamed for the change that the one before it makes" {
  drawn = picture("息肉", "息肉,瘜肉,1 息,,1 肉,,1")
  expect drawn.count("class='card other above rewording'") == 1
  expect drawn.count("class='card other above'") == 1
}

test "a collapsed stretch shows one division, and counts them all" {
  drawn = picture("研究生命", "研究生,,2 研究,,1 生命,,1 命,,1")
  expect not drawn.contains("class='panel'")
  expect drawn.count("class='card ") == 2
  expect drawn.contains(">×3<")  // The third is 研究|生|命, where 生 passes through.
}

test "missing characters are marked" {
  expect picture("8G内存", "内存,記憶體,1").count("class='card chosen missing") == 2
}

test "a sentence or a replacement can't add markup, or characters that XML forbids" {
  drawn = picture("<b>\u{1}", "<b>,<script>,1")
  expect not drawn.contains(each("<b>", "<script>", "\u{1}"))
}

expect svg([], 1200).contains(">not in the dictionary<")

expect wrap([4, 6, 1, 20, 3], 10) == [(0, 2), (2, 3), (3, 4), (4, 5)]
expect wrap([], 10).is_empty()
