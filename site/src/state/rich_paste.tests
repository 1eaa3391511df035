import ../rules/article { Block }
import ../rules/examples { Token, code_of }

fn element(tag: Str, children: List<ParsedNode>) -> ParsedNode {
  :element(ParsedElement { tag, attributes: Map(), children })
}

fn pasted(nodes: [ParsedNode]) -> List<Block> {
  var writer = Writer {}
  writer.add_block("", nodes)
  article.parse(writer.blocks.join("\n\n"))
}

fn outline(nodes: [ParsedNode]) -> List<Text> {
  pasted(nodes).map(block => "{block.role().label}: {block.text}")
}

test "whatever a <pre> holds is one block of body text, as typed" (tokens: List<Token>) {
  code = "{code_of(tokens)};"
  for holder in ["div", "li", "blockquote", "figcaption"] {
    block = element(holder, [element("pre", [element("code", [:text(code)])])])
    expect outline([block, element("h2", [:text("Next")])]) == ["Body: {code}", "H2: Next"]
  }
}
