// Markdown's marks of emphasis, which are *, **, _ and __. Each needs a partner just like it.
import unicode
import ./escapes
import ./inline_code { stand_in }

pub const marks = ascii_set("*_")

// Takes out the marks that have partners, and leaves any others.
pub fn without_emphasis(line: Str) -> Text {
  var words = "", copied = 0
  for (start, end) in partners_in(line).sorted() {
    words.add(line[copied..start])
    copied = end
  }

  words + line[copied..]
}

// Where each mark that has a partner starts and ends.
fn partners_in(line: Str) -> List<(Int, Int)> {
  var partners = List<(Int, Int)>(), unclosed = Map<Text, List<Int>>(), at = 0
  while at < line.size {
    if not marks.has(line[at]) {
      at += escapes.step_at(line, at)
      continue
    }

    // Marks in a row all have the same neighbors, and none of them closes another.
    (start, end) = (at, line.bytes.skip(at, marks))
    var earlier = line[..start], later = line[end..]
    (before, after) = (earlier.next_back() else ' ', later.next_char() else ' ')
    while at < end {
      mark = line[at..at + if line.get(at + 1) == line[at] { 2 } else { 1 }]
      edit openings = unclosed.get_or_insert(mark, [])
      if openings.last() is some(opening) and opening < start and can_close(mark, before, after) {
        partners += [(opening, opening + mark.size), (at, at + mark.size)]
        _ = openings.pop()
      } else if can_open(mark, before, after) {
        openings.push(at)
      }

      at += mark.size
    }
  }

  partners
}

// The star in "(*)" neither opens nor closes anything.
fn can_open(mark: Str, before: Char, after: Char) -> Bool {
  if unicode.category(after) == :close_punctuation { return false }
  faces(mark, side_of(after), side_of(before))
}

// Bold words may run straight into the next, though "2**3" is a sum.
fn can_close(mark: Str, before: Char, after: Char) -> Bool {
  if unicode.category(before) == :open_punctuation { return false }
  faces(mark, side_of(before), side_of(after))
    or (mark == "**" and side_of(before) != :space and unicode.is_letter(after))
}

type Side = space | punctuation | ascii_word | other_word | code

fn side_of(c: Char) -> Side {
  if c == stand_in { return :code }
  if c.is_space() or unicode.category(c) == :space_separator { return :space }
  if not unicode.is_word_char(c) { return :punctuation }
  if Int(c) < 128 { :ascii_word } else { :other_word }
}

// Whether a mark could stand at one end of some emphasis, with these inside it and outside it.
table faces(mark: Str, inside: Side, outside: Side) -> Bool {
  _           | :space                     | _                          => false
  _           | _                          | :space or :punctuation     => true
  // "snake_case" and "2*3" have no emphasis.
  "_" or "__" | :ascii_word or :other_word | :ascii_word or :other_word => false
  _           | :ascii_word                | :ascii_word                => false
  // Chinese and Japanese put no space before a bold phrase, even if it's in brackets.
  "**"        | :punctuation               | :other_word                => true
  _           | :punctuation               | _                          => false
  _           | _                          | _                          => true
}
