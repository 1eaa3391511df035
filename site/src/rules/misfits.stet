// Finds the heading that fits worst in a span of widths.
import ./design { Design, Width }
import ./headings { Heading, Word }
import ./lines
import ./roles { Role }
import ./scale
import ./spans { Span }

must not panic

pub type Fault = wide_word(Word) | line_count(Int)

// `at` is the heading's place in the list.
pub data Misfit { width: Width, at: Int, fault: Fault }

// Ties go to the narrowest width, and then to the first heading.
pub fn worst_in(span: Span, design: Design, all: [Heading]) -> Misfit? {
  worst_overrun(span, design, all) else most_lines(span, design, all)
}

// How much wider than the column a word is, in trillionths of a pixel.
pub fn overrun(word: Word, design: Design, role: Role, width: Width) -> i128 {
  i128(word.width.units) * scale.size_at(design, role, width).units
    - i128(lines.column_at(design, width)) * 1_000_000_000_000
}

fn worst_overrun(span: Span, design: Design, all: [Heading]) -> Misfit? {
  var worst: Misfit? = none, most: i128 = 0
  for role in Role.all {
    (at, word) = widest_word(all, role) else continue
    width = span.lowest(it => -overrun(word, design, role, it))
    excess = overrun(word, design, role, width)
    if excess > most
        or (excess == most and worst is some(other) and (width, at) < (other.width, other.at)) {
      (worst, most) = (Misfit { width, at, fault: :wide_word(word) }, excess)
    }
  }

  worst
}

// The first of a level's widest words, and its heading's place.
fn widest_word(all: [Heading], role: Role) -> (Int, Word)? {
  var widest: (Int, Word)? = none
  for at, heading in all {
    if heading.role != role { continue }
    for word in heading.words {
      if widest is some((_, other)) and word.width <= other.width { continue }
      widest = (at, word)
    }
  }

  widest
}

// Trying every heading at every width would hold up a slider. But less room never takes fewer
// lines, so the most are taken where a level has the least.
fn most_lines(span: Span, design: Design, all: [Heading]) -> Misfit? {
  least = Role.all.map(role => {
    headings.room_at(design, role, span.lowest(it => headings.room_at(design, role, it)))
  })

  most = try all.map(heading => heading.lines_in(least[Int(heading.role)])).max()
  for_fewer = Role.all.map(role => headings.room_needed(all, role, most - 1))
  for width in span.from..=span.to {
    if Role.all.all(role => headings.room_at(design, role, width) >= for_fewer[Int(role)]) {
      continue
    }

    rooms = Role.all.map(role => headings.room_at(design, role, width))
    at = try all.find_where(heading => heading.lines_in(rooms[Int(heading.role)]) == most)
    return Misfit { width, at, fault: :line_count(most) }
  }

  none
}
