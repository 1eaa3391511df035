const all = Span { from: 300, to: 310 }

test "runs can touch either end, or be one width long" {
  runs = all.runs_where(width => width <= 302 or width == 304 or width >= 309)
  expect runs.map(run => run.text()) == ["300–302 px", "304 px", "309–310 px"]
}

expect all.runs_where(_ => true) == [all]
expect all.runs_where(_ => false).is_empty()
