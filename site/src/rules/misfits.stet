// Finds the heading that fits worst in a span of widths.
import ./design { Design, Width }
import ./headings { Heading, Word }
import ./lines
import ./roles { Role }
import ./scale
import ./spans { Span }

must not panic

// How much wider than the column a word is, in trillionths of a pixel.
pub type Overrun = i128 where -most_overrun <= it <= most_overrun

// The longest word, at the largest size.
const most_overrun: i128 = 10_240 * 1_000_000_000 * 1_000_000_000_000

pub type Fault = wide_word(Word) | line_count(Int)

// `at` is the heading's place in the list.
pub data Misfit { width: Width, at: Int, fault: Fault }

// Ties go to the narrowest width, and then to the first heading.
pub fn worst_in(span: Span, design: Design, all: [Heading]) -> Misfit? {
  claim if result is some(found) { span.has(found.width) and 0 <= found.at < all.size }

  // No word overruns by more anywhere in the span. Lines are only counted if none overruns at all.
  claim if result is some(Misfit { width, at, fault: :wide_word(word) }) {
    spec most = overrun(word, design, all[at].role, width)
    most > 0 and all[at].words.has(word) and overruns_at_most(most, span, design, all)
  } else {
    overruns_at_most(0, span, design, all)
  }

  // No heading takes more lines anywhere in the span.
  claim if result is some(Misfit { width, at, fault: :line_count(count) }) {
    count == all[at].lines_in(headings.room_at(design, all[at].role, width))
      and takes_at_most(count, span, design, all)
  }

  worst_overrun(span, design, all) else most_lines(span, design, all)
}

spec fn overruns_at_most(most: Int, span: Span, design: Design, all: [Heading]) -> Bool {
  every role: Role { level_overruns_at_most(most, span, design, all, role) }
}

spec fn level_overruns_at_most(
  most: Int,
  span: Span,
  design: Design,
  all: [Heading],
  role: Role,
) -> Bool {
  every heading in all {
    every word in heading.words {
      every width: Width {
        if heading.role == role and span.has(width) { overrun(word, design, role, width) <= most }
      }
    }
  }
}

spec fn takes_at_most(count: Int, span: Span, design: Design, all: [Heading]) -> Bool {
  every heading in all {
    every width: Width {
      if span.has(width) {
        heading.lines_in(headings.room_at(design, heading.role, width)) <= count
      }
    }
  }
}

pub fn overrun(word: Word, design: Design, role: Role, width: Width) -> Overrun {
  claim (result > 0) == (word.width.units > headings.room_at(design, role, width))

  i128(word.width.units) * scale.size_at(design, role, width).units
    - i128(lines.column_at(design, width)) * 1_000_000_000_000
}

fn worst_overrun(span: Span, design: Design, all: [Heading]) -> Misfit? {
  var worst: Misfit? = none, most: i128 = 0
  for i, role in Role.all {
    invariant every earlier: Role {
      if Int(earlier) < i { level_overruns_at_most(most, span, design, all, earlier) }
    }

    invariant if worst is some(found) {
      span.has(found.width)
        and 0 <= found.at < all.size
        and most > 0
        and found.fault is :wide_word(word)
        and all[found.at].words.has(word)
        and most == overrun(word, design, all[found.at].role, found.width)
    } else {
      most == 0
    }

    (at, word) = widest_word(all, role) else continue
    width = span.lowest(it => -overrun(word, design, role, it))
    excess = overrun(word, design, role, width)
    proof narrower_words_overrun_less(word, design, role)
    prove level_overruns_at_most(excess, span, design, all, role)
    if excess > most
        or (excess == most and worst is some(other) and (width, at) < (other.width, other.at)) {
      (worst, most) = (Misfit { width, at, fault: :wide_word(word) }, excess)
    }
  }

  worst
}

proof fn narrower_words_overrun_less(word: Word, design: Design, role: Role) {
  claim every other: Word {
    every width: Width {
      if other.width <= word.width {
        overrun(other, design, role, width) <= overrun(word, design, role, width)
      }
    }
  }
}

// The first of a level's widest words, and its heading's place.
fn widest_word(all: [Heading], role: Role) -> (Int, Word)? {
  claim is_widest(result, all, role)

  var widest: (Int, Word)? = none
  for at, heading in all {
    if heading.role != role { continue }
    word = heading.words.min_by(it => -it.width.units) else continue
    if widest is some((_, other)) and word.width <= other.width { continue }
    widest = (at, word)
  }

  widest
}

spec fn is_widest(found: (Int, Word)?, all: [Heading], role: Role) -> Bool {
  (at, word) = found
    else return every heading in all { heading.role != role or heading.words.is_empty() }
  0 <= at < all.size and all[at].role == role and all[at].words.has(word) and every heading in all {
    heading.role != role or every other in heading.words { other.width <= word.width }
  }
}

// Trying every heading at every width would hold up a slider. But less room never takes fewer
// lines, so the most are taken where a level has the least.
fn most_lines(span: Span, design: Design, all: [Heading]) -> Misfit? {
  claim if result is some(Misfit { width, at, fault }) {
    span.has(width)
      and 0 <= at < all.size
      and fault is :line_count(count)
      and count == all[at].lines_in(headings.room_at(design, all[at].role, width))
      and takes_at_most(count, span, design, all)
  }

  least = Role.all.map(role => {
    headings.room_at(design, role, span.lowest(it => headings.room_at(design, role, it)))
  })

  most = try all.map(heading => heading.lines_in(least[Int(heading.role)])).max()
  prove every heading in all {
    every width: Width {
      if span.has(width) {
        heading.lines_in(headings.room_at(design, heading.role, width)) <= most
      }
    }
  } by {
    if span.has(width) {
      headings.more_room_takes_no_more_lines(
        heading,
        least[Int(heading.role)],
        headings.room_at(design, heading.role, width),
      )
    }
  }

  for_fewer = Role.all.map(role => headings.room_needed(all, role, most - 1))
  for width in span.from..=span.to {
    if Role.all.all(role => headings.room_at(design, role, width) >= for_fewer[Int(role)]) {
      continue
    }

    rooms = Role.all.map(role => headings.room_at(design, role, width))
    at = try all.find_where(heading => heading.lines_in(rooms[Int(heading.role)]) == most)
    return Misfit { width, at, fault: :line_count(most) }
  }

  none
}
