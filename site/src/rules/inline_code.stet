// Markdown's code within a line, which stands between two runs of backticks of the same length.
import unicode
import ./escapes

// No line has a line break in it, so one can stand for each piece of code that was taken out.
pub const stand_in = '\n'

pub data Apart { prose: Text, codes: List<Str> }

const backticks = ascii_set("`")

pub fn set_apart(line: Str) -> Apart {
  var apart = Apart { prose: "", codes: [] }, rest = line
  while escapes.find(rest, "`") is some(start) {
    end = rest.bytes.skip(start, backticks)
    if closing_run(rest, end, end - start) is some((close, after)) {
      apart.prose.add(rest[..start])
      apart.prose.push(stand_in)
      apart.codes.push(unpadded(rest[end..close]))
      rest = rest[after..]
    } else {
      apart.prose.add(rest[..end])
      rest = rest[end..]
    }
  }

  apart.prose.add(rest)
  apart
}

pub fn is_all_code(line: Str) -> Bool { set_apart(line).prose.is_blank() }

// Writes code between backticks, and leaves any space at its ends outside them.
pub fn marked(code: Str) -> Text {
  if unicode.trim(code).is_empty() { return code }
  var marks = "`"
  while code.contains(marks) { marks.add("`") }
  pad = if marks.size > 1 { " " } else { "" }
  code.replace_first(code.trim(), "{marks}{pad}{code.trim()}{pad}{marks}")
}

// Where the next run of backticks starts and ends.
fn next_run(text: Str, from: Int) -> (Int, Int)? {
  start = from + (try text.bytes[from..].find('`'))
  (start, text.bytes.skip(start, backticks))
}

fn closing_run(text: Str, from: Int, size: Int) -> (Int, Int)? {
  var run = try next_run(text, from)
  while run.1 - run.0 != size { run = try next_run(text, run.1) }
  run
}

// A space at each end keeps the code's own backticks away from those round it.
fn unpadded(code: Str) -> Str { code.strip_prefix(" ")?.strip_suffix(" ") else code }
