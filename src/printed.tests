// Reads a sheet back, as a browser would.
import html { Tag }

// `classes` has those of the element and all that are around it, and `text` is all that's in it.
pub data Element { tag: Tag, classes: List<Text>, text: Text = "" }

pub fn Element.number(self, attribute: Str) -> F64 {
  @tag.get(attribute)?.to_float() else panic("{@tag.name} has no {attribute}")
}

pub fn Element.points(self) -> List<(Int, Int)> {
  (@tag.get("points") else panic("not a line")).words().map(point => {
    numbers = point.split(',').map(number => number.to_int() else panic("not a point"))
    (numbers[0], numbers[1])
  })
}

// Returns every element, in order. Each has to be closed by its own end tag.
pub fn elements(source: Str) -> List<Element> {
  var found = List<Element>(), open = List<Int>()
  for token in html.tokens(source) {
    match token {
      :start(tag) => {
        var classes = if open.last() is some(parent) { copy found[parent].classes } else { [] }
        if tag.get("class") is some(class) { classes.push(class) }
        if not tag.is_self_closing and not html.is_void(tag.name) { open.push(found.size) }
        found.push(Element { tag, classes })
      }
      :end(name) => expect open.pop() is some(last) and found[last].tag.name == name
      :text(text) => for i in open { found[i].text.add(text) }
      :comment(_) => {}
    }
  }

  expect open.is_empty()
  found
}

// Returns the elements of one name that have this class, or are inside one that has.
pub fn select(all: [Element], class: Str, name: Str) -> List<Element> {
  all.filter(element => element.tag.name == name and element.classes.any(own => own == class))
}

// Returns the number in a scale's "45° NE".
pub fn Element.degrees(self) -> F64? { @text.cut_text("°").0.to_float() }

// Returns the index's rows, with their cells joined by bars.
pub fn index_rows(all: [Element]) -> List<Text> {
  var rows = List<List<Text>>()
  for element in all {
    if not element.classes.any(class => class == "rows") { continue }
    if element.tag.name == "tr" { rows.push([]) }
    if element.tag.name == "td" { rows[rows.size - 1].push(element.text) }
  }

  rows.map(cells => cells.join("|"))
}
