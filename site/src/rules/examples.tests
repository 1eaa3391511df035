import ./design { Design, Limits, Screen }

// A design whose sizes are easy to work out by hand. Its range's middle is 800 px.
pub const plain = Design {
  narrow: Screen { width: 400, base: 16, ratio: 1.25 },
  wide: Screen { width: 1200, base: 20, ratio: 1.5 },
  minimum: 12,
  widest_column: 720,
  limits: Limits { longest_line: 90 },
}

// Pieces of code that would mean something else in Markdown.
pub table Token | typed: Str {
  word          | "npm"
  space         | " "
  indent        | "    "
  tab           | "\t"
  new_line      | "\n"
  heading       | "\n# a"
  bullet        | "\n- a"
  number        | "\n1. a"
  quote         | "\n> a"
  caption       | "\nCaption: a"
  picture       | "\n![a](b)"
  rule          | "\n---"
  emphasis      | "*_é_*"
  backtick      | "`"
  fence         | "\n```"
  tildes        | "\n~~~"
}

pub fn code_of(tokens: [Token]) -> Text { tokens.map(token => token.typed).join("") }
