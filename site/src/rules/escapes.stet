// Markdown's two ways to write a character so that it's no mark: an escape, and an entity.
import unicode

const punctuation = ascii_set_where(c => c is '!'..='/' | ':'..='@' | '['..='`' | '{'..='~')

// What may stand between an entity's & and its semicolon.
const entity_name = ascii_set_where(c => c is '#' | '0'..='9' | 'a'..='z' | 'A'..='Z')

pub fn can_be_in_a_name(c: Char) -> Bool { u8.of(Int(c)) is some(byte) and entity_name.has(byte) }

// Whatever looks for marks goes on by this many bytes, so that it never sees an escaped one.
pub fn step_at(text: Str, at: Int) -> Int {
  if text[at] == '\\' and text.get(at + 1) is some(next) and punctuation.has(next) { 2 } else { 1 }
}

// Where this mark first stands with no backslash before it.
pub fn find(text: Str, mark: Str) -> Int? {
  var at = 0
  while at < text.size {
    if text[at] == mark[0] and text[at..].starts_with(mark) { return at }
    at += step_at(text, at)
  }

  none
}

// Puts each escape's or entity's character in its place.
pub fn read(text: Str) -> Text {
  var words = "", copied = 0, at = 0
  while at < text.size {
    if character_at(text, at) is some((character, end)) {
      words.add(text[copied..at])
      words.push_char(character)
      (copied, at) = (end, end)
    } else {
      at += 1
    }
  }

  words + text[copied..]
}

// The character that an escape or an entity gives, and where that ends.
fn character_at(text: Str, at: Int) -> (Char, Int)? {
  if step_at(text, at) == 2 { return (Char(text[at + 1]), at + 2) }
  if text[at] != '&' { return none }
  end = text.bytes.skip(at + 1, entity_name)
  if text.get(end) != ';' { return none }
  name = text[at + 1..end]
  (named(name) else try numbered(name), end + 1)
}

table named(name: Str) -> Char? {
  "amp"    => '&'
  "lt"     => '<'
  "gt"     => '>'
  "quot"   => '"'
  "nbsp"   => '\u{a0}'
  "ndash"  => '–'
  "mdash"  => '—'
  "hellip" => '…'
  "copy"   => '©'
  else     => none
}

fn numbered(name: Str) -> Char? {
  digits = try name.strip_prefix("#")
  number = try if digits.get(0) is some('x' | 'X') {
    digits[1..].parse_digits(16)
  } else {
    digits.parse_digits(10)
  }

  character = try Char.of(try u32.of(number))
  is_printable = unicode.is_printable(character) or unicode.category(character) == :space_separator
  if is_printable { character } else { none }
}
