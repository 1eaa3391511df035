// An article that's copied from a web page or a word processor comes with HTML, which says what
// its headings and captions are. This writes that as Markdown, so that it can be edited.
import browser

// Returns none if the HTML has no headings, since its plain text then does as well.
pub fn as_markdown(html: Str) -> Text? {
  if html.is_blank() { return none }
  var writer = Writer {}
  writer.add_block("", parse_html(html))
  if writer.has_heading { writer.blocks.join("\n\n") } else { none }
}

// `mark` and `words` are those of the block that's being gathered.
type Writer {
  blocks: List<Text> = [],
  mark: Text = "",
  words: Text = "",
  has_heading: Bool = false,
}

table mark_for(tag: Str) -> Str? {
  "h1"                      => "# "
  "h2"                      => "## "
  "h3"                      => "### "
  "h4"                      => "#### "
  "h5"                      => "##### "
  "h6"                      => "###### "
  "li"                      => "- "
  "blockquote"              => "> "
  "figcaption" or "caption" => "Caption: "
  else                      => none
}

fn Writer.add_block(edit self, mark: Str, nodes: [ParsedNode]) {
  @end_block()
  outer_mark = replace(edit @mark, mark)
  for node in nodes { @add(node) }
  @end_block()
  @mark = outer_mark
}

fn Writer.add(edit self, node: ParsedNode) {
  match node {
    :text(text) => @words.add(text)
    :element(element) => @add_element(element.tag, element.children)
  }
}

fn Writer.add_element(edit self, tag: Str, children: [ParsedNode]) {
  if mark_for(tag) is some(mark) { return @add_block(mark, children) }
  match tag {
    "script" | "style" | "title" | "svg" => {}
    "p" | "div" | "tr" | "pre" | "dt" | "dd" => @add_block(copy @mark, children)
    else => {
      if tag is "br" | "td" | "th" { @words.add(" ") }
      for child in children { @add(child) }
    }
  }
}

fn Writer.end_block(edit self) {
  line = @words.replace("\u{a0}", " ").words().list().join(" ")
  @words.clear()
  if line.is_empty() { return }
  @blocks.push("{@mark}{line}")
  if @mark.starts_with("#") { @has_heading = true }
}
