import ./examples { even_heading, settled }

fn worst(from: Width, to: Width, all: [Heading], design: Design = settled) -> Text {
  found = worst_in(Span { from, to }, design, all) else return "none"
  match found.fault {
    :wide_word(word) => "{found.width} px, heading {found.at}, {word.text}"
    :line_count(count) => "{found.width} px, heading {found.at}, {count} lines"
  }
}

const council = "Council Approves New Plan for the Old Waterfront"

expect worst(320, 1440, []) == "none"

test "the worst word is the one that overruns by the most pixels, and not the longest" {
  all = [even_heading(:h6, "Antidisestablishmentarianism"), even_heading(:h1, "On Troubleshooting")]
  expect worst(320, 445, all) == "320 px, heading 1, Troubleshooting"
  expect worst(1219, 1440, all) == "1440 px, heading 1, Troubleshooting"
}

test "a word that overruns anywhere in the span comes before any count of lines" {
  all = [even_heading(:h1, "a ".repeat(200)), even_heading(:h1, "Troubleshooting")]
  expect worst(1000, 1440, all) == "1440 px, heading 1, Troubleshooting"
}

test "ties go to the narrowest width, and then to the first heading" {
  all = [even_heading(:h1, "Hello"), even_heading(:h1, council), even_heading(:h1, council)]
  expect worst(320, 412, all) == "320 px, heading 1, 5 lines"
  expect worst(1300, 1440, all) == "1419 px, heading 1, 5 lines"

  // Every size is 20 px, and the column is full from 600 px.
  var level = settled
  (level.narrow.base, level.narrow.ratio, level.wide.base, level.wide.ratio) = (20, 1, 20, 1)
  (x, y) = ("x".repeat(50), "y".repeat(50))
  expect worst(700, 900, [even_heading(:h3, "{x} {y}"), even_heading(:h1, y)], design: level)
    == "700 px, heading 0, {x}"
}
