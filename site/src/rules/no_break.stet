// Which of a web page's no-break spaces are kept.
import unicode
import ./block { Kind }
import ./line_marks

const space = "\u{a0}"

fn is_space(c: Char) -> Bool { c == '\u{a0}' or c.is_space() }

// Pages also use no-break spaces to fill a blank paragraph, to indent one, and after a typed
// bullet, and those go. A heading with any words keeps them all, since they take up its room.
pub fn tidied(kind: Kind, words: Str) -> Text {
  trimmed = unicode.trim_where(words, is_space)
  if kind is :heading(_) and not trimmed.is_empty() { return words }
  (first, rest) = unicode.split_prefix_where(trimmed, c => not is_space(c))
  if kind is not :paragraph or rest.is_empty() or not line_marks.is_mark(first) { return trimmed }
  "{first} {unicode.trim_where(rest, is_space)}"
}

// A browser makes them all ordinary in the plain `text` that it copies. This puts back those that
// the `page` has between two words. The text may have more than the page, such as a picture's name.
pub fn restored(text: Str, page: Str) -> Text {
  if not page.contains(space) { return text }
  var lines = List<Text>()
  var (page_gap, rest) = unicode.split_prefix_where(page, is_space)
  for given in text.split('\n') {
    var line = "", gap = "", words = 0
    for c in given.chars {
      if is_space(c) {
        gap.push_char(c)
        continue
      }

      var after = rest
      if after.next_char() == c {
        was_lost = page_gap.contains(space) and page_gap.replace(space, " ") == gap
        if was_lost and (words > 1 or (words == 1 and not line_marks.is_mark(line.trim()))) {
          gap = page_gap
        }

        (page_gap, rest) = unicode.split_prefix_where(after, is_space)
      }

      if words == 0 or not gap.is_empty() { words += 1 }
      line.add(gap)
      line.push_char(c)
      gap.clear()
    }

    lines.push(line + gap)
  }

  lines.join("\n")
}
