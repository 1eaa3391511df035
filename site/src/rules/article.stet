// Reads a pasted article, which may be Markdown or plain text, into blocks.
import ./block { Block, Kind }
import ./code_blocks { Part }
import ./front_matter
import ./inline_code
import ./line_marks { is_break, is_heading, marked_block }
import ./markdown_signs
import ./plain_text
import ./plain_words { plain_words }

// The indents of the items that a later line could be nested in, from the outermost.
type OpenItems { indents: List<Int> = [] }

pub fn parse(source: Str) -> List<Block> {
  lines = source.lines()
  front = front_matter.read(lines)
  reads_indents = markdown_signs.indents_mean_code(front, lines)
  parts = code_blocks.split(lines[(front?.size else 0)..], reads_indents)
  is_markdown = markdown_signs.is_markdown(front, parts)
  var blocks = List<Block>(), open = OpenItems {}
  for i, part in parts {
    match part {
      :code(lead, text) => add_code(edit blocks, edit open, lead, text)
      :line(line, indent) => {
        if is_markdown and underlined_heading(parts, i) is some(heading) {
          blocks.push(heading)
          continue
        }

        is_wrapped = parts.get(i - 1) is some(:line(earlier, _))
          and not is_break(earlier)
          and not is_break(line)
          and (is_markdown or plain_text.looks_wrapped(earlier, line))
        add_line(edit blocks, edit open, line, indent, is_wrapped)
      }
    }
  }

  if front?.title is some(title)
      and not title.is_empty()
      and not blocks.any(block => block.role() == :h1) {
    blocks.insert(0, Block { kind: :heading(:h1), text: title })
  }

  for i, edit block in blocks {
    if block.kind is :code { continue }
    may_be_heading = not is_markdown and not inline_code.is_all_code(block.text)
    block.text = plain_words(block.text)
    if may_be_heading and plain_text.looks_like_a_heading(block) {
      block.kind = :heading(if i == 0 { :h1 } else { :h2 })
    }
  }

  blocks
}

// A line that stands alone is an H1 if it has a row of = under it, and an H2 if it has one of -.
fn underlined_heading(parts: [Part], at: Int) -> Block? {
  [:line(text, _), :line(under, _), ..] = parts[at..] else return none
  if is_break(text) or marked_block(text) is not none { return none }
  if parts.get(at - 1) is some(:line(above, _)) and not (above.is_empty() or is_heading(above)) {
    return none
  }

  mark = try under.get(0)
  if mark is not '=' | '-' or under.bytes.any(c => c != mark) { return none }
  Block { kind: :heading(if mark == '=' { :h1 } else { :h2 }), text }
}

fn add_code(edit blocks: List<Block>, edit open: OpenItems, lead: Str, text: Str) {
  block = marked_block(lead.trim_start()) else Block { kind: :code, text: "" }
  depth = open.place(line_marks.indent_of(lead), block.kind is :item(_))

  // An item that begins with code keeps its number, on a line of its own.
  if block.kind is :item(marker) and marker != "•" { blocks.push(Block { ..block, depth }) }
  if not text.is_blank() { blocks.push(Block { kind: :code, text }) }
}

fn add_line(
  edit blocks: List<Block>,
  edit open: OpenItems,
  line: Str,
  indent: Int,
  is_wrapped: Bool,
) {
  if is_break(line) {
    // An empty item isn't shown, but others can be nested in it.
    if not line.is_empty() { _ = open.place(indent, line is "-" | "*") }
    return
  }

  block = marked_block(line) else Block { kind: :paragraph, text: line }
  if is_wrapped and blocks.last() is some(last) and can_run_on(last.kind, block.kind) {
    blocks[blocks.size - 1].text += " {block.text}"
  } else {
    depth = open.place(indent, block.kind is :item(_))
    blocks.push(Block { ..block, depth })
  }
}

// Any block ends the items that aren't indented less than it is. Returns the block's `depth`.
fn OpenItems.place(edit self, indent: Int, is_item: Bool) -> Int {
  while @indents.last() is some(last) and last >= indent { _ = @indents.pop() }
  if not is_item { return 0 }
  @indents.push(indent)
  @indents.size - 1
}

table can_run_on(earlier: Kind, later: Kind) -> Bool {
  :paragraph or :item(_) or :quote | :paragraph => true
  :quote                           | :quote     => true
  _                                | _          => false
}
