// Unbroken runs of screen widths.
import ./design { Width }

// Both ends are included.
pub data Span { from: Width, to: Width } where from <= to

pub fn Span.has(self, width: Int) -> Bool { @from <= width <= @to }

pub fn Span.text(self) -> Text {
  if @from == @to { "{@from} px" } else { "{@from}–{@to} px" }
}

// Tries every width in this span, and gathers those that match into runs.
pub fn Span.runs_where(self, matches: pure fn(Width) -> Bool) -> List<Span> {
  claim every width: Width {
    result.any(run => run.has(width)) == (@has(width) and matches(width))
  }

  claim every i in 1..result.size { result[i - 1].to + 1 < result[i].from }

  var runs = List<Span>()
  for width in @from..=@to {
    invariant every tried: Width {
      runs.any(run => run.has(tried)) == (@from <= tried < width and matches(tried))
    }

    if not matches(width) { continue }
    if runs.last() is some(last) and last.to == width - 1 {
      runs[runs.size - 1] = Span { from: last.from, to: width }
    } else {
      runs.push(Span { from: width, to: width })
    }
  }

  runs
}

// The first width with the lowest score.
pub fn Span.lowest(self, score: pure fn(Width) -> i128) -> Width {
  claim @has(result)
  claim every width: Width {
    if @has(width) { score(result) <= score(width) }
  }

  var lowest = (score(@from), @from)
  for width in @from..=@to {
    invariant @has(lowest.1) and lowest.0 == score(lowest.1)
    invariant every earlier: Width {
      if @from <= earlier < width { lowest.0 <= score(earlier) }
    }

    tried = score(width)
    if tried < lowest.0 { lowest = (tried, width) }
  }

  lowest.1
}
