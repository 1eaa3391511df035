// What one line says by itself: how far it's indented, and which block its mark makes it.
import ./block { Block, Kind }
import ./escapes
import ./inline_code
import ./plain_words { address_size }
import ./roles { Role }

pub const spaces = ascii_set(" \t")
pub const code_indent = 4

// A larger number is likelier to be a year that ends a sentence, unless a tab follows it.
pub const largest_item_number = 999

const hashes = ascii_set("#")

// A tab goes on to the next multiple of four columns.
pub fn indent_of(line: Str) -> Int {
  var columns = 0
  for c in line.bytes[..line.bytes.skip(0, spaces)] {
    columns += if c == '\t' { 4 - columns % 4 } else { 1 }
  }

  columns
}

pub fn is_indented(line: Str, by: Int = code_indent) -> Bool {
  not line.is_blank() and indent_of(line) >= by
}

// A line with nothing to show: a blank one, a rule or a gap in a quotation.
pub fn is_break(line: Str) -> Bool {
  line.bytes.all(c => c is '-' | '*' | '_' | '=' | '`' | '>' | ' ')
    and inline_code.set_apart(line).codes.is_empty()
}

pub fn marked_block(line: Str) -> Block? {
  if line.strip_prefix("![") is some(picture)
      and escapes.find(picture, "](") is some(end)
      and address_size(picture[end + 1..]) == picture.size - end - 1 {
    return Block { kind: :figure, text: picture[..end] }
  }

  if line.cut('\t') is (label, some(text)) and item_number(label) is some(number) {
    return Block { kind: :item("{number}."), text: text.trim() }
  }

  (mark, rest) = line.cut_in(spaces)
  (kind, text) = (try kind_marked_by(mark), (try rest).trim())
  Block { kind, text: if kind is :heading(_) { without_closing_hashes(text) } else { text } }
}

pub fn is_heading(line: Str) -> Bool { marked_block(line)?.kind is some(:heading(_)) }

// Whether this is just some words, which could go in the middle of a line.
pub fn is_phrase(source: Str) -> Bool { not source.has('\n') and marked_block(source) is none }

pub fn without_closing_hashes(heading: Str) -> Str {
  open = heading.trim_end_chars(hashes)
  if open.is_empty() or spaces.has(open[open.size - 1]) { open.trim_end() } else { heading }
}

// Whether a line that began with this word and a space would be some other block than a paragraph.
pub fn is_mark(word: Str) -> Bool { kind_marked_by(word) is not none }

fn kind_marked_by(mark: Str) -> Kind? {
  if 1 <= mark.size <= 6 and mark.bytes.all(c => c == '#') {
    return :heading(Role.all[mark.size - 1])
  }

  if is_bullet(mark) { return :item("•") }
  if mark == ">" { return :quote }
  if mark == "Caption:" { return :figure }

  number = try item_number(mark)
  if (try number.parse_digits(10)) <= largest_item_number { :item("{number}.") } else { none }
}

// This takes any number, where `kind_marked_by` takes only 0 to 999. It isn't told what follows the
// mark, and a tab makes an item of any number.
pub fn could_mark_an_item(mark: Str) -> Bool { is_bullet(mark) or item_number(mark) is not none }

fn is_bullet(mark: Str) -> Bool { mark is "-" | "*" | "+" | "•" }

// The number in a mark such as "3." or "3)".
fn item_number(mark: Str) -> Str? {
  number = mark.strip_suffix(".") else try mark.strip_suffix(")")
  if number.to_int() is none { none } else { number }
}
