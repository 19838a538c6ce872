// Works out which of a style sheet's rules wins, for as much of CSS as the pictures use.

// A selector lists names such as `text` or `.face`, each of which is inside the one before.
data Rule { selector: List<Text>, property: Text, value: Text }

// The rules that win come last.
pub type StyleSheet { rules: List<Rule> }

pub fn StyleSheet.new(css: Str) -> StyleSheet {
  var rules = List<Rule>()
  for block in css.split('}') {
    (selectors, some(declarations)) = block.cut('{') else continue
    for written in selectors.split(',') {
      var selector = List<Text>()
      for name in written.words() { selector.push(name) }
      for declaration in declarations.split(';') {
        (property, some(value)) = declaration.cut(':') else continue
        rules.push(Rule { selector, property: property.trim(), value: value.trim() })
      }
    }
  }

  rules.sort_by(rule => (rule.selector.count(name => name.starts_with(".")), rule.selector.size))
  StyleSheet { rules }
}

// `lineage` has the names that select each element, from the outermost to the one that's styled.
pub fn StyleSheet.style_of(self, lineage: [List<Text>]) -> Map<Text, Text> {
  var style = Map<Text, Text>()
  for rule in @rules {
    if selects(rule.selector, lineage) { style[rule.property] = rule.value }
  }

  style
}

fn selects(selector: [Text], lineage: [List<Text>]) -> Bool {
  last = selector.size - 1
  if not lineage[lineage.size - 1].has(selector[last]) { return false }
  last == 0 or any depth in 1..lineage.size { selects(selector[..last], lineage[..depth]) }
}

test "the more specific rule wins, and then the later one" {
  sheet = StyleSheet.new(`.a .c { fill: red } .b .c { fill: blue } .c, .d .c { fill: tan; x: 1 }`)
  style = sheet.style_of([[".a", ".b"], ["g"], [".c"]])
  expect style.get("fill") == "blue" and style.get("x") == "1"
}
