// Sets Markdown's blocks of code apart from its other lines, before anything looks for marks in
// them.
import ./line_marks { code_indent, could_mark_an_item, indent_of, is_indented, spaces }

// A line is trimmed, and its `indent` is in columns. A block's `lead` is its indent, or what came
// before its opening fence, such as "> " or "3. ".
pub type Part = line(text: Str, indent: Int) | code(lead: Str, text: Text)

type Fence { lead: Str, margin: Text, marks: Str }

const spaces_and_quotes = ascii_set(" \t>")

// With `reads_indents`, lines that are indented further than a list accounts for are code too.
pub fn split(lines: [Str], reads_indents: Bool) -> List<Part> {
  var parts = List<Part>(), at = 0, list_indent = 0
  while at < lines.size {
    line = unquoted(lines[at])
    is_mid_paragraph = parts.last() is some(:line(earlier, _)) and can_go_on(unquoted(earlier))
    depth = list_indent + code_indent
    if opening_fence(lines[at]) is some(fence) {
      code = fence.contents(lines[at + 1..])
      parts.push(:code(fence.lead, code.join("\n")))
      at += code.size + 2
    } else if reads_indents and not is_mid_paragraph and is_indented(line, by: depth) {
      code = indented_lines(lines[at..], depth)
      parts.push(:code(lines[at][..lines[at].bytes.skip(0, spaces)], code.join("\n")))
      at += code.size
    } else {
      if not is_mid_paragraph and not line.is_blank() {
        list_indent = min(list_indent, indent_of(line))
      }

      parts.push(:line(lines[at].trim(), indent_of(lines[at])))
      at += 1
    }

    if not lead_of(line).is_blank() and not is_indented(line, by: depth) {
      list_indent = indent_of(margin_under(lead_of(line)))
    }
  }

  parts
}

// Writes code between fences that nothing in it can close.
pub fn fenced(code: Str, lead: Str) -> Text {
  var marks = "```"
  while code.contains(marks) { marks.add("`") }
  "{lead}{marks}\n{code}\n{marks}".replace("\n", "\n{margin_under(lead)}")
}

pub fn opens_a_fence(line: Str) -> Bool { opening_fence(line) is not none }

pub fn ends_inside_a_fence(source: Str) -> Bool {
  continued = "{source}\nmore"
  split(continued.lines(), false).last() is some(:code(_, _))
}

fn opening_fence(line: Str) -> Fence? {
  lead = lead_of(line)
  rest = line[lead.size..]
  if not (rest.starts_with("```") or rest.starts_with("~~~")) { return none }
  size = rest.bytes.find_where(c => c != rest[0]) else rest.size

  // With more of its marks further on, it's inline code or an ornament.
  if rest[size..].has(rest[0]) { return none }
  Fence { lead, margin: margin_under(lead), marks: rest[..size] }
}

// The lines up to the closing fence, or all of them if there's none.
fn Fence.contents(self, lines: [Str]) -> List<Text> {
  var code = List<Text>()
  for line in lines {
    typed = line[line.common_prefix(@margin).size..]
    is_fence = typed.trim().starts_with(@marks) and typed.trim().bytes.all(c => c == @marks[0])
    if is_fence and not is_indented(typed) { break }
    code.push(typed)
  }

  code
}

fn indented_lines(lines: [Str], depth: Int) -> List<Str> {
  var code = List<Str>()
  for quoted in lines {
    line = unquoted(quoted)
    if not line.is_blank() and not is_indented(line, by: depth) { break }
    var start = 0
    while start < line.size and indent_of(line[..start]) < depth { start += 1 }
    code.push(line[start..])
  }

  while code.last() is some(last) and last.is_blank() { _ = code.pop() }
  code
}

fn can_go_on(line: Str) -> Bool { not line.is_blank() and not line.starts_with("#") }

fn unquoted(line: Str) -> Str {
  var rest = line
  while rest.starts_with(">") { rest = rest[1..].trim_prefix(" ") }
  rest
}

// The indent that a line begins with, and any marks of lists and quotations.
fn lead_of(line: Str) -> Str {
  var rest = line.trim_start_chars(spaces_and_quotes)
  while rest.cut_in(spaces) is (mark, some(after)) and could_mark_an_item(mark) {
    rest = after.trim_start_chars(spaces_and_quotes)
  }

  line[..line.size - rest.size]
}

// What the later lines of a block begin with, if its first begins with this lead.
fn margin_under(lead: Str) -> Text {
  var margin = ""
  for c in lead.chars {
    margin.push_char(if c is '>' | '\t' { c } else { ' ' })
  }

  margin
}
