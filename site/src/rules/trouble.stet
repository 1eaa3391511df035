// Finds the widths at which a design reads badly.
import ./design { Design, Width }
import ./headings { Headings }
import ./lines { CharacterWidth }
import ./pixels
import ./roles { Role }
import ./scale
import ./spans { Span }

must not panic

pub table Trouble | title: Str            | lane: Str {
  collapse        | "Headings collapse"   | "Headings"
  misfit          | "Headings don’t fit"  | "Heading fit"
  long_lines      | "Lines run long"      | "Long lines"
  short_lines     | "Lines run short"     | "Short lines"
  held            | "Held at the minimum" | "Minimum"
}

// The article, as this browser draws it in the design's fonts.
pub data Measures { character: CharacterWidth, headings: Headings }

pub data Finding { trouble: Trouble, span: Span }

// A heading and the one just below it.
pub data Pair { higher: Role, lower: Role }

const pairs = [
  Pair { higher: :h1, lower: :h2 },
  Pair { higher: :h2, lower: :h3 },
  Pair { higher: :h3, lower: :h4 },
  Pair { higher: :h4, lower: :h5 },
  Pair { higher: :h5, lower: :h6 },
]

pub fn chosen_range(design: Design) -> Span {
  Span { from: design.narrow.width, to: design.wide.width }
}

// What each kind of trouble means to a reader. It shares only the sizes with the checks below.
spec fn is_troubled(kind: Trouble, design: Design, measures: Measures, width: Width) -> Bool {
  match kind {
    :collapse => any level in 1..design.limits.headings {
      are_too_close(design, Role.all[level - 1], Role.all[level], width)
    }
    :misfit => any heading in measures.headings.all { not heading.fits_at(design, width) }
    :long_lines => lines.fits(design.limits.longest_line + 1, design, measures.character, width)
    :short_lines => not lines.fits(design.limits.shortest_line, design, measures.character, width)
    :held => any role: Role {
      scale.size_at(design, role, width) != scale.limited_size(design, role, width)
    }
  }
}

spec fn are_too_close(design: Design, higher: Role, lower: Role, width: Width) -> Bool {
  smaller = scale.size_at(design, lower, width).units
  gap = scale.size_at(design, higher, width).units - smaller

  // A shortfall of up to 0.01255 px is put down to rounding.
  (gap + 12_550) * 100 < smaller * design.limits.contrast
}

pub fn findings(design: Design, measures: Measures) -> List<Finding> {
  // The ruler's marks cover each width in the chosen range that has their trouble, and no other.
  claim every kind: Trouble {
    every width: Width {
      result.any(finding => finding.trouble == kind and finding.span.has(width))
        == (design.narrow.width <= width <= design.wide.width
          and is_troubled(kind, design, measures, width))
    }
  }

  Trouble.all.flat_map(trouble => {
    spans_with(trouble, design, measures).map(span => Finding { trouble, span })
  })
}

pub spec fn marks(found: [Finding], kind: Trouble, width: Width) -> Bool {
  found.any(finding => finding.trouble == kind and finding.span.has(width))
}

// The widths that would be newly marked for each kind of trouble, if one design became the other.
pub fn brought_on(before: Design, after: Design, measures: Measures) -> List<Finding> {
  require chosen_range(before) == chosen_range(after)
  claim every kind: Trouble {
    every width: Width {
      marks(result, kind, width)
        == (chosen_range(after).has(width)
          and is_troubled(kind, after, measures, width)
          and not is_troubled(kind, before, measures, width))
    }
  }

  Trouble.all.flat_map(trouble => {
    new_spans_with(trouble, before, after, measures).map(span => Finding { trouble, span })
  })
}

fn new_spans_with(
  trouble: Trouble,
  before: Design,
  after: Design,
  measures: Measures,
) -> List<Span> {
  claim every width: Width {
    result.any(span => span.has(width))
      == (chosen_range(after).has(width)
        and is_troubled(trouble, after, measures, width)
        and not is_troubled(trouble, before, measures, width))
  }

  chosen_range(after).runs_where(width => {
    occurs(trouble, after, measures, width) and not occurs(trouble, before, measures, width)
  })
}

pub fn spans_with(trouble: Trouble, design: Design, measures: Measures) -> List<Span> {
  // No troubled width in the chosen range is missed, and no other width is marked.
  claim every width: Width {
    result.any(span => span.has(width))
      == (design.narrow.width <= width <= design.wide.width
        and occurs(trouble, design, measures, width))
  }

  chosen_range(design).runs_where(width => occurs(trouble, design, measures, width))
}

pub fn occurs(trouble: Trouble, design: Design, measures: Measures, width: Width) -> Bool {
  claim result == is_troubled(trouble, design, measures, width)

  match trouble {
    :collapse => has_collapse(design, width)
    :misfit => not measures.headings.all_fit(design, width)
    :long_lines => lines.length_at(design, measures.character, width) > design.limits.longest_line
    :short_lines => lines.length_at(design, measures.character, width) < design.limits.shortest_line
    :held => Role.all.any(role => is_held(design, role, width))
  }
}

pub fn compared_pairs(design: Design) -> [Pair] { pairs[..design.limits.headings - 1] }

// The levels of heading in use that the findings say nothing about, from the highest down.
pub fn uncompared(design: Design, used: [Role]) -> List<Role> {
  claim every role: Role {
    result.has(role)
      == (used.has(role) and role.is_heading() and Int(role) >= design.limits.headings)
  }

  claim every i in 1..result.size { result[i - 1].outranks(result[i]) }

  Role.all[design.limits.headings..6].filter(role => used.has(role))
}

pub fn has_collapse(design: Design, width: Width) -> Bool {
  compared_pairs(design).any(pair => is_collapsed(design, pair, width))
}

// Whether the higher heading is too close in size to the lower to be told from it.
pub fn is_collapsed(design: Design, pair: Pair, width: Width) -> Bool {
  claim result == are_too_close(design, pair.higher, pair.lower, width)

  // Two headings of the same size are always reported, however low the limit is set.
  claim if scale.size_at(design, pair.higher, width) == scale.size_at(design, pair.lower, width) {
    result
  }

  higher = scale.size_at(design, pair.higher, width)
  lower = scale.size_at(design, pair.lower, width)
  (higher + scale.rounding_loss) * 100 < lower * (100 + design.limits.contrast)
}

// Whether a heading is too close to the one above it or the one below.
pub fn is_crowded(design: Design, role: Role, width: Width) -> Bool {
  claim result == any level in 1..design.limits.headings {
    level - 1 <= Int(role) <= level
      and are_too_close(design, Role.all[level - 1], Role.all[level], width)
  }

  compared_pairs(design)
    .any(pair => (pair.higher == role or pair.lower == role) and is_collapsed(design, pair, width))
}

// Whether the scale, or Largest H1, asks for less than the minimum.
pub fn is_held(design: Design, role: Role, width: Width) -> Bool {
  scale.limited_size(design, role, width) < pixels.exactly(design.minimum)
}

// Ratios that give the gap that was asked for raise no false alarm, however the sizes are rounded.
pub proof fn enough_ratio_never_collapses(design: Design, pair: Pair, width: Width) {
  require min(design.narrow.ratio, design.wide.ratio).units >= 1000 + 10 * design.limits.contrast
  require design.steps.step(pair.higher) > design.steps.step(pair.lower)
  require not is_held(design, pair.lower, width)
  require scale.limited_size(design, pair.higher, width)
    == scale.fluid_size(design, pair.higher, width)
  claim not is_collapsed(design, pair, width)

  scale.steps_keep_their_gap(design, pair.higher, pair.lower, width, design.limits.contrast)
}

// Reaching Largest H1 gets no mark of its own. It only changes the marks that are about headings.
pub proof fn the_limit_is_no_trouble(design: Design, measures: Measures, width: Width) {
  require if design.largest_h1 is some(limit) { limit >= design.minimum }

  spec unlimited = Design { ..design, largest_h1: none }
  claim every kind: Trouble {
    if kind is not :collapse | :misfit {
      occurs(kind, design, measures, width) == occurs(kind, unlimited, measures, width)
    }
  }
}
