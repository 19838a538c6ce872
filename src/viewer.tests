// Reads an SVG back into shapes at their places on the page, and follows its lines as a reader
// would. It calls none of the program's code.
import html
import ./style_sheet { StyleSheet }

pub data Point { x: Int, y: Int }
pub data Area { left: Int, top: Int, right: Int, bottom: Int }

// `lines` has the points of each line in a path, and `area` covers the children too.
pub data Shape {
  name: Text,
  classes: List<Text>,
  style: Map<Text, Text>,
  text: Text,
  lines: List<List<Point>>,
  area: Area,
  children: List<Shape>,
}

fn Area.around(points: [Point]) -> Area {
  (xs, ys) = (points.map(point => point.x).sorted(), points.map(point => point.y).sorted())
  Area { left: xs[0], top: ys[0], right: xs[xs.size - 1], bottom: ys[ys.size - 1] }
}

fn Area.corners(self) -> List<Point> {
  [Point { x: @left, y: @top }, Point { x: @right, y: @bottom }]
}

fn Area.has(self, point: Point) -> Bool {
  @left <= point.x <= @right and @top <= point.y <= @bottom
}

pub fn Area.holds(self, other: Area) -> Bool { other.corners().all(corner => @has(corner)) }

// Areas that only touch don't overlap.
pub fn Area.overlaps(self, other: Area) -> Bool {
  @left < other.right and other.left < @right and @top < other.bottom and other.top < @bottom
}

fn Point.moved(self, x: Int, y: Int) -> Point { Point { x: @x + x, y: @y + y } }

// The page's own area is just what a browser would show of it.
pub fn read_svg(svg: Str) -> Shape {
  var tokens = html.tokens(svg).reversed()
  some(:start(tag)) = tokens.pop() else panic("an SVG starts with a tag")
  area = Area { left: 0, top: 0, right: number(tag, "width"), bottom: number(tag, "height") }
  expect tag.get("viewbox") == "0 0 {area.right} {area.bottom}"
  (_, some(css)) = svg.cut_text("</style>").0.cut_text("<style>") else panic("it has a style sheet")
  outside = Context { origin: Point { x: 0, y: 0 }, lineage: [] }
  Shape { ..read_shape(tag, edit tokens, StyleSheet.new(css), outside), area }
}

// What an element gets from those around it.
data Context { origin: Point, lineage: List<List<Text>> }

// The next token is the last one.
fn read_shape(
  tag: html.Tag,
  edit tokens: List<html.Token>,
  sheet: StyleSheet,
  outer: Context,
) -> Shape {
  origin = match numbers_in(tag.get("transform") else "") {
    [x, y] => outer.origin.moved(x, y)
    else => outer.origin
  }

  var classes = List<Text>(), text = "", children = List<Shape>()
  for name in (tag.get("class") else "").words() { classes.push(name) }
  lineage = outer.lineage + [[tag.name] + classes.map(name => ".{name}")]
  context = Context { origin, lineage }
  while not tag.is_self_closing {
    match tokens.pop() else panic("every element is closed") {
      :start(inner) if inner.name == "title" or inner.name == "style" => _ = read_text(edit tokens)
      :start(inner) if inner.name == "tspan" => text.add(read_text(edit tokens))
      :start(inner) => children.push(read_shape(inner, edit tokens, sheet, context))
      :text(more) => text.add(more)
      :comment(_) => {}
      :end(_) => break
    }
  }

  lines = read_path(tag.get("d") else "", origin)
  style = sheet.style_of(lineage)
  points = outline(tag, style, text, origin) + lines.flat_map(line => line)
  area = Area.around(points + children.flat_map(child => child.area.corners()))
  Shape { name: tag.name, classes, style, text, lines, area, children }
}

fn read_text(edit tokens: List<html.Token>) -> Text {
  var text = ""
  while tokens.pop() is some(:text(more)) { text.add(more) }
  text
}

fn numbers_in(text: Str) -> List<Int> {
  text.split_in(ascii_set("() ")).filter_map(word => word.to_int())
}

// SVG takes a number that's left out as 0.
fn number(tag: html.Tag, name: Str) -> Int {
  (tag.get(name) else "0").to_int() else panic("every length is a whole number")
}

fn outline(tag: html.Tag, style: Map<Text, Text>, text: Str, origin: Point) -> List<Point> {
  corner = origin.moved(number(tag, "x"), number(tag, "y"))
  match tag.name {
    "rect" => [corner, corner.moved(number(tag, "width"), number(tag, "height"))]
    "circle" => {
      (center, radius) = (origin.moved(number(tag, "cx"), number(tag, "cy")), number(tag, "r"))
      [center.moved(-radius, -radius), center.moved(radius, radius)]
    }
    "text" => {
      expect style.get("white-space") == "pre"  // A browser would drop spaces otherwise.

      // An eighth of the font's size is below the baseline.
      size = number(tag, "font-size")
      width = text.char_list().sum(glyph_width) * size / 1000
      is_centered = style.get("text-anchor") == "middle"
      start = corner.moved(if is_centered { -width / 2 } else { 0 }, size.ceil_div(8))
      [start, start.moved(width, -size)]
    }
    else => []
  }
}

// In thousandths of the font's size, as measured in a browser. Chinese characters are square.
table glyph_width(char: Char) -> Int {
  '\u{0}'..='\u{7f}' => 602
  '😀'               => 1250
  '⟹'                => 1434
  else               => 1000
}

fn read_path(commands: Str, origin: Point) -> List<List<Point>> {
  arguments = commands.split_in(ascii_set("MLQHVlz"))[1..].map(numbers_in)
  var lines = List<List<Point>>(), pen = origin
  for index, command in commands.bytes.filter(byte => byte.is_letter()) {
    if command == 'M' { lines.push([]) }
    edit line = lines[lines.size - 1]
    pen = match (command, arguments[index][..]) {
      ('M' | 'L', [x, y]) | ('Q', [_, _, x, y]) => origin.moved(x, y)
      ('H', [x]) => Point { x: origin.x + x, y: pen.y }
      ('V', [y]) => Point { x: pen.x, y: origin.y + y }
      ('l', [x, y]) => pen.moved(x, y)
      ('z', []) => line[0]
      else => panic("the viewer doesn't know this path command")
    }

    line.push(pen)
  }

  lines
}

// The shapes in this one that have a class, in the order that they're painted.
pub fn Shape.all(self, class: Str) -> List<Shape> {
  if @classes.has(class) { [self] } else { @children.flat_map(child => child.all(class)) }
}

pub fn Shape.only(self, class: Str) -> Shape {
  [shape] = @all(class) else panic("just one shape has this class")
  shape
}

// The shapes that aren't groups, in the order that they're painted.
pub fn Shape.leaves(self) -> List<Shape> {
  if @children.is_empty() { [self] } else { @children.flat_map(child => child.leaves()) }
}

// What a card says.
pub data Label { source: Text, output: Text, is_marked: Bool }

fn Shape.label(self) -> Label {
  Label { source: @only("source").text, output: @only("output").text, is_marked: @is_marked() }
}

const yellow = "#fff3b0"

// Whether a card is yellow, with a dotted underline that nothing is painted over. No card may have
// just one of the two.
fn Shape.is_marked(self) -> Bool {
  (face, leaves) = (@only("face"), @leaves())
  is_underlined = any index, leaf in leaves {
    leaf.is_dotted_line()
      and face.area.holds(leaf.area)
      and not leaves[index + 1..].any(later => later.area.overlaps(leaf.area))
  }

  expect is_underlined == (face.style.get("fill") == yellow)
  is_underlined
}

fn Shape.is_dotted_line(self) -> Bool {
  @name == "path"
    and @area.right - @area.left >= 10
    and @style.has("stroke-dasharray")
    and @is_stroked()
    and @style.get("stroke") != yellow
}

fn Shape.is_stroked(self) -> Bool { @style.get("stroke") is some(color) and color != "none" }

// A way to get from one point to another, and what's read on the way.
data Step { from: Point, to: Point, labels: List<Label> = [] }

fn steps_in(page: Shape) -> List<Step> {
  visible = (page.all("link") + page.all("lead")).filter(shape => shape.is_stroked())
  lines = visible.flat_map(shape => shape.lines)
  for line in lines {
    // A line that strayed could seem to lead somewhere else.
    expect Area.around(line) == Area.around([line[0], line[line.size - 1]])
  }

  along_lines = lines.map(line => Step { from: line[0], to: line[line.size - 1] })
  across_cards = page.all("card").map(card => {
    Area { left, top, right, bottom } = card.only("face").area
    y = (top + bottom) / 2
    Step { from: Point { x: left, y }, to: Point { x: right, y }, labels: [card.label()] }
  })

  along_lines + across_cards
}

// Every path of each sentence. A line may only start or stop at a dot, which bounds a sentence, or
// at an arrow, which leads to the one on the next row down.
pub fn paths_in(page: Shape) -> List<List<List<Label>>> {
  var steps = steps_in(page)
  (froms, tos) = (Set.of(steps.map(step => step.from)), Set.of(steps.map(step => step.to)))
  starts = froms.difference(tos).keys().sorted_by(point => point.y)
  ends = tos.difference(froms).keys().sorted_by(point => point.y)
  expect starts.map(point => point.y) == ends.map(point => point.y)

  symbols = page.all("junction")
  var sentences = List<List<List<Label>>>(), first_row = 0
  for row, end in ends {
    expect symbols_at(symbols, starts[row]) == [if row == first_row { dot } else { arrow }]
    if symbols_at(symbols, end) == [dot] {
      sentences.push(walks(steps, starts[first_row], end))
      first_row = row + 1
    } else {
      expect symbols_at(symbols, end) == [arrow]
      steps.push(Step { from: end, to: starts[row + 1] })
    }
  }

  sentences
}

const dot: Text = "circle"
const arrow: Text = "path"

fn symbols_at(symbols: [Shape], point: Point) -> List<Text> {
  symbols.filter(symbol => symbol.area.has(point)).map(symbol => symbol.name)
}

fn walks(steps: [Step], from: Point, goal: Point) -> List<List<Label>> {
  if from == goal { return [[]] }

  next = steps.filter(step => step.from == from)
  expect not next.is_empty()
  next.flat_map(step => walks(steps, step.to, goal).map(rest => step.labels + rest))
}
