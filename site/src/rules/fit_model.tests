// Holds the marks, "See it" and the remedies for headings that don't fit to a slow, plain model. It
// counts characters, each 0.6 em wide, and shares only the sizes with the code.
import random
import ./design { Design, FontSize, Hundredths, Limits, Ratio, Screen, SizeLimit, Width }
import ./examples { even_heading, measures }
import ./misfits
import ./remedies
import ./roles { Role, Step, Steps }
import ./scale
import ./spans { Span }
import ./trouble

data Title { role: Role, words: List<Text> }

// In ten-millionths of a pixel.
fn excess(text: Str, chosen: Design, role: Role, width: Width) -> Int {
  column = min(width - 2 * chosen.margin, chosen.widest_column)
  text.size * 6 * scale.size_at(chosen, role, width).units - column * 10_000_000
}

fn lines_taken(title: Title, chosen: Design, width: Width) -> Int {
  var lines = List<Text>()
  for word in title.words {
    if lines.last() is some(last) and excess("{last} {word}", chosen, title.role, width) <= 0 {
      lines[lines.size - 1] += " {word}"
    } else {
      lines.push(word)
    }
  }

  lines.size
}

fn all_fit(titles: [Title], chosen: Design, width: Width) -> Bool {
  titles.all(title => {
    title.words.all(word => excess(word, chosen, title.role, width) <= 0)
      and lines_taken(title, chosen, width) <= chosen.limits.heading_lines
  })
}

fn widths_in(span: Span) -> List<Width> {
  List.filled_by(span.to - span.from + 1, i => span.from + i)
}

fn fit_everywhere(titles: [Title], chosen: Design) -> Bool {
  widths_in(trouble.chosen_range(chosen)).all(width => all_fit(titles, chosen, width))
}

// The width, the heading, and the word or the count of lines.
fn worst(titles: [Title], chosen: Design, span: Span) -> (Int, Int, Text) {
  var by_word: (Int, (Int, Int, Text)) = (0, (0, 0, ""))
  var by_lines = by_word
  for width in span.from..=span.to {
    for at, title in titles {
      count = lines_taken(title, chosen, width)
      if count > by_lines.0 { by_lines = (count, (width, at, "{count}")) }
      for word in title.words {
        over = excess(word, chosen, title.role, width)
        if over > by_word.0 { by_word = (over, (width, at, word)) }
      }
    }
  }

  if by_word.0 > 0 { by_word.1 } else { by_lines.1 }
}

fn by_ratio(titles: [Title], chosen: Design) -> Design? {
  var mended = chosen
  while not all_fit(titles, mended, mended.narrow.width) {
    mended.narrow.ratio = try Ratio.of(mended.narrow.ratio - 0.005)
  }

  while not all_fit(titles, mended, mended.wide.width) {
    mended.wide.ratio = try Ratio.of(mended.wide.ratio - 0.005)
  }

  if fit_everywhere(titles, mended) { mended } else { none }
}

fn by_steps(titles: [Title], chosen: Design) -> Design? {
  var mended = chosen
  for level, role in Role.all[..6] {
    own = chosen.steps.step(role)
    allowed = List.filled_by(12, i => Step(8 - i)).filter(step => {
      above = Role.all.get(level - 1) else return step <= own
      now_above = mended.steps.step(above)
      step <= own and (step < now_above or (step == now_above and own == chosen.steps.step(above)))
    })

    step = try allowed.first_where(it => {
      trial = Design { ..mended, steps: mended.steps.moved(role, it) }
      fit_everywhere(titles.filter(title => title.role == role), trial)
    })

    mended.steps = mended.steps.moved(role, step)
  }

  mended
}

// The range is short, so that the model can try all of it. Some sizes shrink as the screen grows.
fn any_design(edit dice: random.Rng) -> Design {
  narrow = any_screen(300, edit dice)
  wide = if dice.below(4) == 0 {
    Screen { ..narrow, width: 420 }
  } else {
    any_screen(420, edit dice)
  }

  var steps = Steps {}
  for _ in 0..3 {
    steps = steps.moved(Role.all[dice.below(6)], dice.below(8) - 1)
  }

  limits = Limits { heading_lines: 1 + dice.below(5), longest_line: 45 }
  largest_h1 = if dice.below(3) == 0 {
    SizeLimit.of(Hundredths.units(2000 + dice.below(2000)))
  } else {
    none
  }

  Design { narrow, wide, steps, limits, largest_h1, widest_column: 240 + dice.below(160) }
}

fn any_screen(width: Width, edit dice: random.Rng) -> Screen {
  base = FontSize.units(1400 + 100 * dice.below(7))
  Screen { width, base, ratio: Ratio.units(1000 + dice.below(250)) }
}

fn any_title(edit dice: random.Rng) -> Title {
  longest = 4 + dice.below(14)
  words = List.filled_by(
    1 + dice.below(8),
    _ => ["a", "b"][dice.below(2)].repeat(1 + dice.below(longest)),
  )
  Title { role: Role.all[dice.below(4) * dice.below(3) % 6], words }
}

test "the marks, the worst heading and the remedies are the model's" (seed: Int) {
  var dice = random.new(seed)
  chosen = any_design(edit dice)
  titles = List.filled_by(dice.below(6), _ => any_title(edit dice))
  all = titles.map(title => even_heading(title.role, title.words.join(" ")))
  measured = measures(0.4, all: all)
  marks = trouble.spans_with(:misfit, chosen, measured)
  for width in widths_in(trouble.chosen_range(chosen)) {
    expect marks.any(span => span.has(width)) != all_fit(titles, chosen, width)
  }

  for span in marks {
    found = misfits.worst_in(span, chosen, all) else panic("a mark has a worst heading")
    what = match found.fault {
      :wide_word(word) => word.text
      :line_count(count) => "{count}"
    }

    expect (Int(found.width), found.at, what) == worst(titles, chosen, span)
  }

  if marks.is_empty() { return }
  expect remedies.remedies_for(:misfit, chosen, measured).map(remedy => remedy.mended)
    == [by_ratio(titles, chosen), by_steps(titles, chosen)].filter_map(it => it)
}
