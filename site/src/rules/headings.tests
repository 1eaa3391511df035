import ./examples { even_heading, settled }

test "a line takes as many words as fit, exactly or not, and the space at its end takes no room" {
  heading = even_heading(:h1, "aa bb cc-dd e")
  expect [4, 5, 7, 8, 12, 13].map(letters => heading.lines_in(letters * 600_000))
    == [4, 3, 2, 2, 2, 1]
  expect heading.fits(3_000_000, 3) and not heading.fits(2_999_999, 3)
}

test "a word that's wider than the column doesn't fit, however many lines are allowed" {
  heading = even_heading(:h1, "a Troubleshooting b")
  expect heading.fits(9_000_000, 10) and not heading.fits(8_999_999, 10)
}

test "a level needs the room of its most demanding heading" {
  all = [even_heading(:h2, "a b c d"), even_heading(:h2, "abcde"), even_heading(:h3, "abcdefghi")]
  expect [1, 2].map(limit => room_needed(all, :h2, limit)) == [4_200_000, 3_000_000]
  expect room_needed(all, :h1, 1) == 0
}

test "a heading that's too long for any column never fits" {
  design = Design { ..examples.smallest, widest_column: 3840 }
  for (letters, fits) in [(1066, true), (1067, false)] {
    expect Headings([even_heading(:h6, "x".repeat(letters))]).all_fit(design, 3840) == fits
  }
}

test "each level is tried at its own size, and by the design's Heading lines" {
  // At 320 px, an H1 has room for 11 characters and an H2 for 13.
  var design = settled
  measured = Headings([even_heading(:h1, "abcde abcde"), even_heading(:h2, "abcdef abcdefg")])
  design.limits.heading_lines = 1
  expect measured.level_fits(design, :h1, 320) and not measured.all_fit(design, 320)
  design.limits.heading_lines = 2
  expect measured.all_fit(design, 320)
}
