import ./design { Design, Limits, Rhythm, Screen }
import ./headings { Ems, Heading, Headings, Word }
import ./lines { CharacterWidth }
import ./roles { Role, Steps }
import ./trouble { Measures }
import ./words

// A design whose sizes are easy to work out by hand. Its range's middle is 800 px.
pub const plain = Design {
  narrow: Screen { width: 400, base: 16, ratio: 1.25 },
  wide: Screen { width: 1200, base: 20, ratio: 1.5 },
  minimum: 12,
  widest_column: 720,
  limits: Limits { longest_line: 90 },
}

// With a body whose average character is 0.4 em wide, it has no trouble but its headings'.
pub const settled = Design {
  narrow: Screen { width: 320, base: 17, ratio: 1.2 },
  widest_column: 560,
}

pub fn measures(character: CharacterWidth, all: [Heading] = []) -> Measures {
  Measures { character, headings: Headings(all) }
}

// Every character of it is 0.6 em wide.
pub fn even_heading(role: Role, text: Str, block: Int = 0) -> Heading {
  measured = words.split(text).map(word => {
    Word { text: word.text, width: even_width(word.text), advance: even_width(word.run_on) }
  })

  Heading { block, role, text, words: measured }
}

fn even_width(text: Str) -> Ems { Ems.units(text.char_count() * 600_000) }

// Every number is as large as it can be.
pub const largest = Design {
  narrow: Screen { width: 3839, base: 40, ratio: 2 },
  wide: Screen { width: 3840, base: 40, ratio: 2 },
  steps: Steps { h1: 8, h2: 8, h3: 8, h4: 8, h5: 8, h6: 8, body: 8, caption: 8 },
  minimum: 40,
  rhythm: Rhythm {
    body_leading: 2.5,
    heading_leading: 2.5,
    above_heading: 4,
    below_heading: 4,
    below_paragraph: 4,
    grid_unit: 16,
  },
  widest_column: 3840,
  margin: 80,
  limits: Limits {
    contrast: 50,
    headings: 6,
    heading_lines: 10,
    longest_line: 160,
    shortest_line: 160,
  },
}

// Every number is as small as it can be.
pub const smallest = Design {
  narrow: Screen { width: 200, base: 6, ratio: 1 },
  wide: Screen { width: 201, base: 6, ratio: 1 },
  steps: Steps { h1: -3, h2: -3, h3: -3, h4: -3, h5: -3, h6: -3, body: -3, caption: -3 },
  minimum: 6,
  rhythm: Rhythm {
    body_leading: 1,
    heading_leading: 1,
    above_heading: 0,
    below_heading: 0,
    below_paragraph: 0,
    grid_unit: 2,
  },
  widest_column: 200,
  margin: 0,
  limits: Limits {
    contrast: 1,
    headings: 2,
    heading_lines: 1,
    longest_line: 10,
    shortest_line: 10,
  },
}

// Pieces of code that would mean something else in Markdown.
pub table Token | typed: Str {
  word          | "npm"
  space         | " "
  indent        | "    "
  tab           | "\t"
  new_line      | "\n"
  heading       | "\n# a"
  closing       | " ##"
  bullet        | "\n- a"
  number        | "\n1. a"
  bracket       | "\n1) a"
  quote         | "\n> a"
  caption       | "\nCaption: a"
  picture       | "\n![a](b)"
  rule          | "\n---"
  emphasis      | "*_é_*"
  backslash     | "\\"
  ampersand     | "&"
  entity_name   | "amp;"
  entity        | "&#42;"
  backtick      | "`"
  fence         | "\n```"
  tildes        | "\n~~~"
}

pub fn code_of(tokens: [Token]) -> Text { tokens.map(token => token.typed).join("") }
