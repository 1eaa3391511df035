// Writes a block's words as a line of Markdown that reads back as just those words. Any character
// that would be read as something else is written as inline code, so that it stays as it is.
import ./block { Kind }
import ./code_blocks
import ./escapes
import ./inline_code
import ./line_marks
import ./no_break

pub type LineWriter {
  words: Text = "",
  // Code waits here for the next words, since the backticks of two pieces would run together.
  code: Text = "",
  last_character: Char = ' ',
  is_in_entity: Bool = false,
}

pub fn LineWriter.new() -> LineWriter { LineWriter {} }

pub fn LineWriter.add_words(edit self, text: Str) {
  for c in text.chars {
    if @would_be_read(c) {
      @code.push_char(c)
    } else {
      if not @code.is_empty() { @end_code() }
      @words.push_char(c)
    }

    @last_character = c
    @is_in_entity = c == '&' or (@is_in_entity and escapes.can_be_in_a_name(c))
  }
}

// Whether this character could make code, emphasis, an escape, a link or an entity.
fn LineWriter.would_be_read(self, c: Char) -> Bool {
  c is '`' | '*' | '_' | '\\'
    or (c == '(' and @last_character == ']')
    or (c == ';' and @is_in_entity)
}

pub fn LineWriter.add_code(edit self, text: Str) { @code.add(text) }

fn LineWriter.end_code(edit self) {
  @words.add(inline_code.marked(@code))
  @code.clear()
}

// Gives the line, unless it has no words, and starts the next. `numbers` are those of the items
// that begin with it.
pub fn LineWriter.finish(edit self, kind: Kind, numbers: [Int]) -> Text? {
  @end_code()
  words = no_break.tidied(kind, @words.words().list().join(" "))
  @words.clear()
  if words.is_empty() { none } else { marked_line(kind, numbers, words) }
}

fn marked_line(kind: Kind, numbers: [Int], words: Str) -> Text {
  marks = mark_of(kind) + marks_of_items(numbers)
  if kind is :heading(_) and line_marks.without_closing_hashes(words) != words {
    return "{marks}{words.trim_suffix("#")}{inline_code.marked("#")}"
  }

  line = "{marks}{words}"
  is_misread = (kind is :paragraph and numbers.is_empty() and begins_with_a_stray_mark(words))
    or line_marks.is_break(line)
    or code_blocks.opens_a_fence(line)
  if not is_misread { return line }
  first = words.first_chars(1)
  "{marks}{inline_code.marked(first)}{words[first.size..]}"
}

// An item's mark isn't stray, since word processors type theirs. But "1)" would be shown as "1.".
fn begins_with_a_stray_mark(words: Str) -> Bool {
  line_marks.marked_block(words) is some(marked)
    and (marked.kind is not :item(_) or words.cut(' ').0.ends_with(")"))
}

// An item is a bulleted one here. A numbered one is a paragraph with its number in front.
fn mark_of(kind: Kind) -> Text {
  match kind {
    :heading(role) => "{"#".repeat(Int(role) + 1)} "
    :item(_) => "- "
    :quote => "> "
    :figure => "Caption: "
    :paragraph | :code => ""
  }
}

// A number that would be taken for a year needs a tab after it.
pub fn marks_of_items(numbers: [Int]) -> Text {
  numbers
    .map(it => if 0 <= it <= line_marks.largest_item_number { "{it}. " } else { "{it}.\t" })
    .join("")
}
