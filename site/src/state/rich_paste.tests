import ../rules/article
import ../rules/block { Block }
import ../rules/examples { Token, code_of }

fn element(
  tag: Str,
  children: List<ParsedNode>,
  attributes: List<(Text, Text)> = [],
) -> ParsedNode {
  :element(ParsedElement { tag, attributes: Map.of(attributes, pair => pair), children })
}

fn pasted(nodes: [ParsedNode]) -> List<Block> { article.parse(walk(nodes).writer.markdown()) }

fn outline(nodes: [ParsedNode]) -> List<Text> {
  pasted(nodes).map(block => "{block.role().label}: {block.text}")
}

test "whatever a <pre> holds is one block of body text, as typed" (tokens: List<Token>) {
  code = "{code_of(tokens)};"
  for holder in ["div", "li", "blockquote", "figcaption"] {
    block = element(holder, [element("pre", [element("code", [:text(code)])])])
    expect outline([block, element("h2", [:text("Next")])]) == ["Body: {code}", "H2: Next"]
  }
}

test "whatever inline code holds stays in its paragraph, as typed" (pieces: List<List<Token>>) {
  codes = pieces.map(tokens => code_of(tokens))
  nodes = codes.map(code => element("code", [:text(code)]))
  shown = "{codes.join("")};".words().list().join(" ")
  expect outline([element("p", nodes + [:text(";")])]) == ["Body: {shown}"]
}

test "no words of a web page open a fence, or reach into the code after them" (
  tokens: List<Token>,
) {
  paragraph = element("p", [:text(code_of(tokens)), element("code", [:text("*a*")])])
  [first, second] = outline([paragraph, element("h2", [:text("Next")])]) else panic("not 2 blocks")
  expect first.ends_with("*a*") and second == "H2: Next"
}

test "a web page's words come through as they are, in the role that it gave them" (
  tokens: List<Token>,
) {
  words = code_of(tokens).words().list().join(" ")
  if words.is_empty() { return }
  nodes = tokens.map(token => ParsedNode.text(token.typed))
  for (tag, role) in [
    ("p", "Body"), ("h3", "H3"), ("li", "Body"), ("blockquote", "Body"), ("figcaption", "Caption"),
  ] {
    // A word processor may type a list's marks, so such a paragraph is an item.
    shown = if tag == "p" and words.cut(' ') is ("-" | "1.", some(rest)) { rest } else { words[..] }
    expect outline([element("h1", [:text("Top")]), element(tag, nodes)])
      == ["H1: Top", "{role}: {shown}"]
  }
}

expect outline([element("li", [:text("~~~")]), element("h2", [:text("Next")])])
  == ["Body: ~~~", "H2: Next"]

type Holding = nothing | words | two_paragraphs | bullets | numbers | code
data Item { holding: Holding, value: i32? }

fn item(marker: Str, text: Str) -> Block { Block { kind: :item(marker), text } }

// An item's contents, and the blocks that should show for them.
fn sample(holding: Holding, marker: Str) -> (List<ParsedNode>, List<Block>) {
  (a, b) = (ParsedNode.text("A."), ParsedNode.text("B."))
  first = item(marker, "A.")
  match holding {
    :nothing => ([], [])
    :words => ([a], [first])
    :two_paragraphs =>
      ([element("p", [a]), element("p", [b])], [first, Block { kind: :paragraph, text: "B." }])
    :bullets =>
      ([a, element("ul", [element("li", [b])])], [first, Block { ..item("•", "B."), depth: 1 }])
    :numbers =>
      ([a, element("ol", [element("li", [b])])], [first, Block { ..item("1.", "B."), depth: 1 }])
    :code =>
      ([element("pre", [:text(" # a")])], [item(marker, ""), Block { kind: :code, text: " # a" }])
  }
}

fn attribute(name: Str, number: i32?) -> List<(Text, Text)> {
  if number is some(given) { [(name, "{given}")] } else { [] }
}

test "each item has the number that a browser gives it" (
  start: i32?,
  is_reversed: Bool,
  items: List<Item>,
) {
  var number = Int(start else if is_reversed { i32(items.size) } else { 1 })
  var nodes = List<ParsedNode>(), expected = List<Block>()
  for each_item in items {
    if each_item.value is some(value) { number = value }
    (contents, blocks) = sample(each_item.holding, "{number}.")
    nodes += [:text("\n"), element("li", contents, attribute("value", each_item.value))]
    expected += blocks
    number += if is_reversed { -1 } else { 1 }
  }

  var attributes = attribute("start", start)
  if is_reversed { attributes.push(("reversed", "")) }
  expect pasted([element("ol", nodes, attributes), :text("End.")])
    == expected + [Block { kind: :paragraph, text: "End." }]
}

test "a quotation's last word doesn't run into its author's name" {
  expect outline([element("blockquote", [:text("Go"), element("footer", [:text("Ann")])])])
    == ["Body: Go", "Body: Ann"]
}

// A list may hold another directly, as a word processor's does, or within an item.
type Content = words | paragraph | heading | quote | code | list(Listing) | bare_list(Listing)
data Listing { is_numbered: Bool, items: List<List<Content>> }

// Each piece of text ends with its list's depth. `texts` gathers them in order.
fn list_of(listing: Listing, depth: Int, edit texts: List<Text>) -> ParsedNode {
  var children = List<ParsedNode>()
  for contents in listing.items {
    var nodes = List<ParsedNode>()
    for content in contents {
      text = if content is :code { " - code\n\n {depth}" } else { "At {depth}" }
      if content is not :list(_) | :bare_list(_) { texts.push(text) }
      match content {
        :words => nodes += [:text(text), element("hr", [])]
        :paragraph => nodes.push(element("p", [:text(text)]))
        :heading => nodes.push(element("h2", [:text(text)]))
        :quote => nodes.push(element("blockquote", [:text(text)]))
        :code => nodes.push(element("pre", [:text(text)]))
        :list(inner) => nodes.push(list_of(inner, depth + 1, edit texts))
        :bare_list(inner) => children += [
          element("li", replace(edit nodes, [])),
          list_of(inner, depth + 1, edit texts),
        ]
      }
    }

    children.push(element("li", nodes))
  }

  element(if listing.is_numbered { "ol" } else { "ul" }, children)
}

test "an item is as deep as its list, whatever else the lists hold" (listings: List<Listing>) {
  var nodes: List<ParsedNode> = [element("h1", [:text("Top")])], texts: List<Text> = ["Top"]
  for listing in listings { nodes.push(list_of(listing, 0, edit texts)) }

  // Items that begin with code show only their numbers.
  blocks = pasted(nodes).filter(block => block.kind is not :item(_) or block.text.contains("At"))
  expect blocks.size == texts.size
  for i, block in blocks {
    expect block.text.ends_with(texts[i]) and (block.kind is :code) == texts[i].contains("code")
    if block.kind is :item(_) { expect block.text.ends_with("At {block.depth}") }
  }
}

// What stands between two words. As a browser copies an ordinary space that's beside a tag, it may
// write a no-break one in a span.
table Gap       | typed: Str {
  nothing       | ""
  space         | " "
  no_break      | "&nbsp;"
  both          | "&nbsp; "
  narrow        | "&#x202f;"
  copied        | " "
  copied_inside | " "
  apple         | " "
}

type Wrapper = bare | em | span | code
data Phrase { gap: Gap, wrapper: Wrapper }

fn nodes_of(phrase: Phrase) -> List<ParsedNode> {
  (word, glue) = (ParsedNode.text("Word"), ParsedNode.text("\u{a0}"))
  wrapped = if phrase.wrapper == :bare { word } else { element(phrase.wrapper.name, [word]) }
  match phrase.gap {
    :copied => [element("span", [glue]), element("b", [wrapped])]
    :copied_inside => [element("b", [element("span", [glue]), wrapped])]
    :apple => [element("span", [glue], [("class", "Apple-converted-space")]), wrapped]
    else => [:text(escapes.read(phrase.gap.typed)), wrapped]
  }
}

test "a web page's heading has the same words and spaces as it would in Markdown" (
  phrases: List<Phrase>,
  last: Gap,
) {
  nodes = [ParsedNode.text("First")].map(it => it)
    + phrases.flat_map(nodes_of)
    + [:text(escapes.read(last.typed))]
  typed = "# First{phrases.map(it => "{it.gap.typed}Word").join("")}{last.typed}"
  expect pasted([element("h1", nodes)]) == article.parse(typed)
}

test "a no-break space is its author's if a span of it stands between two words" {
  glue = element("span", [:text("\u{a0}")])
  expect outline([element("h1", [:text("A"), glue, :text("B")])]) == ["H1: A\u{a0}B"]
}

test "no-break spaces make no block of their own, indent none, and hide no typed bullet" {
  spaces = each("\u{a0}", "\u{a0}\u{a0} ", " \u{a0}")
  for tag in ["h2", "p", "li", "blockquote", "figcaption", "code"] {
    expect pasted([element(tag, [:text(spaces)])]).is_empty()
  }

  for (mark, shown) in [("•", "•"), ("-", "•"), ("7.", "7.")] {
    expect pasted([element("p", [:text("{spaces}{mark}{spaces}10\u{a0}km{spaces}")])])
      == [item(shown, "10\u{a0}km")]
  }
}

test "words that float or are placed by themselves are apart, but a drop cap or an ornament isn't" {
  style = each("float: left", "float:right", "position: absolute", "position: fixed")
  for (held, shown) in [("May 5", "Jane May 5 on"), ("“O", "Jane“Oon"), ("", "Janeon")] {
    lifted = element("span", [element("b", [:text(held)])], [("style", style)])
    expect outline([element("h1", [:text("Jane"), lifted, :text("on")])]) == ["H1: {shown}"]
  }
}

test "a highlighter's lines end where its styles make them blocks" {
  lines =
    ["a", "b\n", "c"].map(line => element("span", [:text(line)], [("style", "display: block")]))
  expect outline([element("pre", lines)]) == ["Body: a\nb\nc"]
}
