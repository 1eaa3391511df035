import ./emphasis { without_emphasis }
import ./escapes
import ./inline_code { stand_in }

// Takes Markdown's links, emphasis and escapes out of a line, and leaves the words that a reader
// would see. Inline code loses only its backticks.
pub fn plain_words(line: Str) -> Text {
  require not line.has(stand_in)

  apart = inline_code.set_apart(line)
  prose = without_emphasis(without_links(apart.prose))
  var words = ""
  for i, piece in prose.split(stand_in).list() {
    if i > 0 { words.add(apart.codes[i - 1]) }
    words.add(escapes.read(piece))
  }

  words
}

// Leaves each link's label, and each picture's description.
fn without_links(line: Str) -> Text {
  // These say where in `kept` each "[" or "![" that's still open starts and ends.
  var openings = List<(Int, Int)>()
  var kept = List<u8>(), at = 0
  while at < line.size {
    if line[at] == ']'
        and openings.pop() is some((start, end))
        and address_size(line[at + 1..]) is some(size) {
      kept.remove_range(start, end)
      at += 1 + size
      continue
    }

    opens_a_picture = line[at] == '!' and line.get(at + 1) == '['
    step = if opens_a_picture { 2 } else { escapes.step_at(line, at) }
    if opens_a_picture or line[at] == '[' { openings.push((kept.size, kept.size + step)) }
    for i in at..at + step { kept.push(line[i]) }
    at += step
  }

  kept.utf8_lossy()
}

// The size of the address in round brackets that this begins with. It may hold more such brackets.
pub fn address_size(text: Str) -> Int? {
  if not text.starts_with("(") { return none }
  var depth = 0, at = 0
  while at < text.size {
    c = text[at]
    if c == stand_in { return none }
    if c == '(' { depth += 1 }
    if c == ')' { depth -= 1 }
    at += escapes.step_at(text, at)
    if depth == 0 { return at }
  }

  none
}

expect plain_words("A **bold.** move, *café*, `code`") == "A bold. move, café, code"
expect plain_words("See [1] and [the map](/a_b).") == "See [1] and the map."
expect plain_words("**`a_`**, [`[b](c)`](d), [e](`f`) and `` `g ``") == "a_, [b](c), [e](f) and `g"
expect plain_words("2 * 3 in snake_case") == "2 * 3 in snake_case"
