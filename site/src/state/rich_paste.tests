import ../rules/article { Block }
import ../rules/examples { Token, code_of }

fn element(tag: Str, children: List<ParsedNode>) -> ParsedNode {
  :element(ParsedElement { tag, attributes: Map(), children })
}

fn pasted(nodes: [ParsedNode]) -> List<Block> {
  var writer = Writer {}
  writer.add_block("", nodes)
  article.parse(writer.blocks.join("\n\n"))
}

fn outline(nodes: [ParsedNode]) -> List<Text> {
  pasted(nodes).map(block => "{block.role().label}: {block.text}")
}

test "whatever a <pre> holds is one block of body text, as typed" (tokens: List<Token>) {
  code = "{code_of(tokens)};"
  for holder in ["div", "li", "blockquote", "figcaption"] {
    block = element(holder, [element("pre", [element("code", [:text(code)])])])
    expect outline([block, element("h2", [:text("Next")])]) == ["Body: {code}", "H2: Next"]
  }
}

test "whatever inline code holds stays in its paragraph, as typed" (pieces: List<List<Token>>) {
  codes = pieces.map(tokens => code_of(tokens))
  nodes = codes.map(code => element("code", [:text(code)]))
  shown = "{codes.join("")};".words().list().join(" ")
  expect outline([element("p", nodes + [:text(";")])]) == ["Body: {shown}"]
}

test "no words of a web page open a fence, or reach into the code after them" (
  tokens: List<Token>,
) {
  paragraph = element("p", [:text(code_of(tokens)), element("code", [:text("*a*")])])
  [first, second] = outline([paragraph, element("h2", [:text("Next")])]) else panic("not 2 blocks")
  expect first.ends_with("*a*") and second == "H2: Next"
}

expect outline([element("li", [:text("~~~")]), element("h2", [:text("Next")])])
  == ["Body: ~~~", "H2: Next"]
