// Which of a web page's no-break spaces are kept.
import unicode
import ./block { Kind }
import ./line_marks

const space = "\u{a0}"

fn is_space(c: Char) -> Bool { c == '\u{a0}' or c.is_space() }

// Pages also use no-break spaces to fill a blank paragraph, to indent one, and after a typed
// bullet, and those go. A heading with any words keeps them all, since they take up its room.
pub fn tidied(kind: Kind, words: Str) -> Text {
  trimmed = unicode.trim_where(words, is_space)
  if kind is :heading(_) and not trimmed.is_empty() { return words }
  (first, rest) = unicode.split_prefix_where(trimmed, c => not is_space(c))
  if kind is not :paragraph or rest.is_empty() or not line_marks.is_mark(first) { return trimmed }
  "{first} {unicode.trim_where(rest, is_space)}"
}

// A browser makes them all ordinary in the plain `text` that it copies. This puts back those that
// the `page` has between two words.
pub fn restored(text: Str, page: Str) -> Text {
  if not page.contains(space) { return text }
  var lines = List<Text>(), unmatched = Unmatched(page)
  for line in text.split('\n') { lines.push(restored_line(line, edit unmatched)) }
  lines.join("\n")
}

fn restored_line(given: Str, edit page: Unmatched) -> Text {
  var line = "", gap = "", words = 0
  for c in given.chars {
    if is_space(c) {
      gap.push_char(c)
      continue
    }

    page_gap = page.go_past(c)
    begins_a_word = words == 0 or not gap.is_empty()
    if begins_a_word {
      was_lost = page_gap.contains(space) and page_gap.replace(space, " ") == gap
      line.add(if was_lost and not is_only_a_lead(line, words) { page_gap } else { gap })
      gap.clear()
      words += 1
    }

    line.push_char(c)
  }

  line + gap
}

// Whether the next gap is an indent, or follows a typed mark. Those stay ordinary, or the line
// would be misread. The count of its words saves reading a long line again at every gap.
fn is_only_a_lead(line: Str, words: Int) -> Bool {
  words == 0 or (words == 1 and line_marks.is_mark(line.trim()))
}

// What's left of the page, as the plain text is matched to it: a gap, and all that follows that.
type Unmatched { gap: Str, rest: Str }

fn Unmatched.new(page: Str) -> Unmatched {
  (gap, rest) = unicode.split_prefix_where(page, is_space)
  Unmatched { gap, rest }
}

// Returns the gap that the page has before this character. The plain text may have more than the
// page, such as a picture's name, so one that isn't the page's next has no gap, and moves nothing.
fn Unmatched.go_past(edit self, c: Char) -> Str {
  var after = @rest
  if after.next_char() != c { return "" }
  gap = @gap
  (@gap, @rest) = unicode.split_prefix_where(after, is_space)
  gap
}
