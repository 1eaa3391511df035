// An article that's copied from a web page or a word processor comes with HTML, which says what
// its headings and captions are. This writes that as Markdown, so that it can be edited.
import browser
import ../rules/block { Kind }
import ../rules/block_writer { BlockWriter }
import ../rules/escapes
import ../rules/list_writer { Numbering }
import ../rules/markdown_signs
import ../rules/no_break
import ./page_styles
import ./parting { Parting }

// If the HTML has only plain paragraphs, and its plain text does as well, that text is used.
pub type Pasted = markdown(Text) | plain(Text)

pub fn read(html: Str, text: Str) -> Pasted {
  if html.is_blank() { return :plain(text) }
  page = walk(parse_html(html))
  if not page.writer.needs_marks {
    // Markdown comes with HTML too, if it's copied from a document, or from a code editor, which
    // gives it this style.
    if markdown_signs.looks_like_source(text) or html.contains("white-space: pre;") {
      return :plain(text)
    }

    // A page's backslashes and ampersands mean themselves.
    if escapes.read(text) == text { return :plain(no_break.restored(text, page.all_text)) }
  }

  :markdown(page.writer.markdown())
}

// Goes through a page's nodes in order, and tells the writer what each one is.
type PageWalk {
  writer: BlockWriter = BlockWriter(),
  parting: Parting = Parting(),
  // The page's own characters, with nothing to mark them.
  all_text: Text = "",
  is_in_code: Bool = false,
}

fn walk(nodes: [ParsedNode]) -> PageWalk {
  var page = PageWalk {}
  page.add_block(:paragraph, nodes)
  page
}

table kind_of(tag: Str) -> Kind? {
  "h1"                      => :heading(:h1)
  "h2"                      => :heading(:h2)
  "h3"                      => :heading(:h3)
  "h4"                      => :heading(:h4)
  "h5"                      => :heading(:h5)
  "h6"                      => :heading(:h6)
  "li"                      => :item("•")
  "blockquote"              => :quote
  "figcaption" or "caption" => :figure
  else                      => none
}

// A browser gives these lines of their own, and they take the kind of whatever holds them.
fn is_plain_block(tag: Str) -> Bool {
  tag is "p" | "div" | "tr" | "dl" | "dt" | "dd" | "hr" | "figure" | "address" | "center"
    or tag is "main" | "article" | "section" | "aside" | "nav" | "header" | "footer" | "hgroup"
    or tag is "details" | "summary" | "form" | "fieldset" | "legend" | "search"
}

fn PageWalk.add_block(edit self, kind: Kind, nodes: [ParsedNode]) {
  outer_kind = copy @writer.kind
  @writer.begin_block(kind)
  @add_all(nodes)
  @writer.begin_block(outer_kind)
}

fn PageWalk.add_all(edit self, nodes: [ParsedNode]) {
  for i, node in nodes {
    match node {
      :text(text) => @add_text(text)
      :element(_) if is_copied_space(nodes, i) => @add_text(" ")
      :element(element) => {
        entered = @parting.enter(element)
        @add_element(element)
        @parting.leave(entered)
      }
    }
  }
}

// As a browser copies an ordinary space that's beside a tag, it may write a no-break one in a span.
fn is_copied_space(nodes: [ParsedNode], at: Int) -> Bool {
  :element(span) = nodes[at] else return false
  if span.tag != "span" or span.children is not [:text("\u{a0}")] { return false }
  is_within_text = nodes.get(at - 1) is some(:text(_)) and nodes.get(at + 1) is some(:text(_))
  span.attributes.get("class") == "Apple-converted-space"
    or (span.attributes.is_empty() and not is_within_text)
}

fn PageWalk.add_element(edit self, element: ParsedElement) {
  ParsedElement { tag, children, .. } = element
  if is_unseen(tag) { return }
  if tag == "li" and @writer.is_in_numbered_list() { return @add_numbered_item(element) }
  if kind_of(tag) is some(kind) { return @add_block(kind, children) }
  if is_plain_block(tag) { return @add_block(copy @writer.kind, children) }
  match tag {
    "ol" | "ul" | "menu" => @add_list(element)
    "pre" => @writer.add_code_block(as_typed(children))
    "code" | "kbd" | "samp" | "tt" => @add_inline_code(children)
    else => {
      if tag is "br" | "td" | "th" { @add_text(" ") }
      @add_all(children)
    }
  }
}

fn PageWalk.add_list(edit self, list: ParsedElement) {
  @writer.begin_list(numbering_of(list))
  @add_all(list.children)
  @writer.end_list()
}

fn PageWalk.add_numbered_item(edit self, item: ParsedElement) {
  @writer.begin_numbered_item(number_in(item, "value"))
  @add_block(:paragraph, item.children)
  @writer.end_numbered_item()
}

fn numbering_of(list: ParsedElement) -> Numbering? {
  if list.tag != "ol" { return none }
  start = number_in(list, "start")
  if not list.attributes.has("reversed") { return Numbering { next: start else 1, step: 1 } }
  count = list.children.count(node => node is :element(child) and child.tag == "li")
  Numbering { next: start else count, step: -1 }
}

// Like a browser, this ignores a number that doesn't fit in 32 bits.
fn number_in(element: ParsedElement, attribute: Str) -> Int? {
  number = try (try element.attributes.get(attribute)).trim().to_int()
  Int(try i32.of(number))
}

fn PageWalk.add_text(edit self, text: Str) {
  if text.is_empty() { return }
  if @parting.pass_text() { @add_text(" ") }
  @all_text.add(text)
  if @is_in_code { @writer.line.add_code(text) } else { @writer.line.add_words(text) }
}

fn PageWalk.add_inline_code(edit self, nodes: [ParsedNode]) {
  was_in_code = replace(edit @is_in_code, true)
  @add_all(nodes)
  @is_in_code = was_in_code
  @writer.note_inline_code()
}

fn as_typed(nodes: [ParsedNode]) -> Text {
  var pieces = List<Text>()
  add_as_typed(edit pieces, nodes)
  pieces.join("")
}

// A highlighter may end its lines with <br>, or put each in an element of its own.
fn add_as_typed(edit pieces: List<Text>, nodes: [ParsedNode]) {
  for node in nodes {
    match node {
      :text(text) => pieces.push(text)
      :element(element) => if not is_unseen(element.tag) {
        is_line =
          element.tag is "div" | "p" | "li" | "tr" or page_styles.display_of(element).is_block
        if is_line { end_line(edit pieces) }
        if element.tag == "br" { pieces.push("\n") }
        add_as_typed(edit pieces, element.children)
        if is_line { end_line(edit pieces) }
      }
    }
  }
}

fn end_line(edit pieces: List<Text>) {
  if pieces.last() is some(last) and not last.ends_with("\n") { pieces.push("\n") }
}

fn is_unseen(tag: Str) -> Bool { tag is "script" | "style" | "title" | "svg" }
