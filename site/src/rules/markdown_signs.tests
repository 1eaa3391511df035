// Whether it's read as Markdown, whether its indents mean code, and whether it looks like source.
fn answers(text: Str) -> (Bool, Bool, Bool) {
  lines = text.lines()
  front = front_matter.read(lines)
  has_code = indents_mean_code(front, lines)
  (is_markdown(front, code_blocks.split(lines, has_code)), has_code, looks_like_source(text))
}

test answers {
  "Tides\nThey rise."    => (false, false, false)
  "# Tides"              => (true, true, true)
  "---\ndate: 1\n---"    => (true, true, true)
  "Run:\n```\n# a\n```"  => (false, true, true)
  "Run:\n\n    # a"      => (false, true, false)
  "Top\n\n  # Tides"     => (true, true, false)
  "    # Tides\n\n    b" => (true, false, false)
}
