// Helpers that read a screen back, for any scene. This file has no tests.
import test_tabs { BrowserTab, css }

// The shape's attributes, to a tenth of the drawing's unit.
pub fn measured(tab: BrowserTab, shape: Str, names: [Str]) -> Text {
  values = names.map(name => tab.attribute(css(".drawing {shape}"), name)?.to_float())
  values.map(value => value?.to_fixed(1) else "none").join(" ")
}

pub fn clashes_on(tab: BrowserTab) -> List<Text> { tab.texts(css(".clashes h3, .clashes p")) }

pub fn dig_order_on(tab: BrowserTab) -> Text {
  tab.texts(css(".dig-order .turn, .dig-order .tag, .dig-order .when > *")).join(" | ")
}

// The tags of the lines whose rows have this mark. Each row has to show one line's tag.
pub fn tags_marked(tab: BrowserTab, rows: Str, mark: Str) -> List<Text> {
  (texts, tags) = (tab.texts(css(rows)), tab.texts(css("{rows} .tag")))
  expect tags.size == texts.size
  var marked = List<Text>()
  for at, text in texts {
    if text.lower_ascii().contains(mark.lower_ascii()) { marked.push(tags[at]) }
  }

  marked.sorted()
}
