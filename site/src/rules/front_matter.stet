// The settings that a blog post begins with, between two lines of ---.
import unicode
import ./line_marks

// Its `size` is in lines, and counts those two. Its `title` is empty if it has none.
pub data FrontMatter { size: Int, title: Text }

const quotation_marks = [("\"", "\""), ("'", "'"), ("“", "”"), ("‘", "’")]

pub fn read(lines: [Str]) -> FrontMatter? {
  [first, second, ..] = lines else return none
  if not (is_edge(first) and begins_a_setting(second)) { return none }
  count = try lines[1..].find_where(is_edge)
  FrontMatter { size: count + 2, title: unquoted(title_in(lines[1..count + 1])) }
}

fn is_edge(line: Str) -> Bool { line.trim_end() == "---" }

fn begins_a_setting(line: Str) -> Bool {
  (name, rest) = unicode.split_prefix_where(line, c => unicode.is_word_char(c) or c is '_' | '-')
  not name.is_empty() and rest.starts_with(":")
}

// A long title goes on over indented lines, which a > or a | may announce.
fn title_in(settings: [Str]) -> Text {
  at = settings.find_where(line => line.starts_with("title:")) else return ""
  first = settings[at].trim_prefix("title:").trim()
  var title: Text = if first is ">" | ">-" | "|" | "|-" { "" } else { first }
  for line in settings[at + 1..] {
    if not line_marks.is_indented(line, by: 1) { break }
    title.add(" {line.trim()}")
  }

  title.trim()
}

fn unquoted(title: Str) -> Str {
  for (opening, closing) in quotation_marks {
    if title.strip_prefix(opening)?.strip_suffix(closing) is some(inner) { return inner.trim() }
  }

  title
}
