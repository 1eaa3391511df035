// What a pasted element's style says of where its text is drawn. As a browser copies a page, it
// writes each element's rules into its `style` attribute.
import browser
import html/css_syntax

// A box sits in a line as a letter does, whatever it holds. Each of a row's children is an item
// that stands apart, as in a flex row or a grid.
pub table Display | is_block: Bool | is_box: Bool | is_row: Bool {
  inline          | false          | false        | false
  contents        | false          | false        | false
  inline_block    | false          | true         | false
  inline_row      | false          | true         | true
  block           | true           | false        | false
  row             | true           | false        | true
}

const semicolon = ascii_set(";")
const word_ends = ascii_set(" -")

pub fn display_of(element: ParsedElement) -> Display {
  value = declared(element, "display") else return :inline
  words = value.split_in(word_ends)
  is_inline = words.has("inline")
  if words.any(it => it is "flex" | "grid") {
    return if is_inline { :inline_row } else { :row }
  }

  if words.any(it => it is "block" | "root" | "table" | "item" | "box") {
    return if is_inline { :inline_block } else { :block }
  }

  if value == "contents" { :contents } else { :inline }
}

// Whether it floats or is placed by itself, and so is no part of the line round it.
pub fn is_lifted(element: ParsedElement) -> Bool {
  declared(element, "float") is some("left" | "right" | "inline-start" | "inline-end")
    or declared(element, "position") is some("absolute" | "fixed")
}

// The last declaration wins, unless only an earlier one is important.
fn declared(element: ParsedElement, property: Str) -> Text? {
  style = (try element.attributes.get("style")).lower_ascii()
  if not style.contains(property) { return none }
  var found: Text? = none, is_important = false
  for declaration in css_syntax.split_outside(style, semicolon) {
    (name, some(rest)) = declaration.cut(':') else continue
    (value, priority) = rest.cut('!')
    if name.trim() != property or (is_important and priority is none) { continue }
    (found, is_important) = (value.trim(), priority is not none)
  }

  found
}
