// Says where a finding is at its worst, and how bad it is there.
import ./design { Design, Hundredths, Width }
import ./headings { Heading }
import ./lines { CharacterWidth }
import ./misfits { Overrun }
import ./pixels
import ./roles { Role }
import ./scale
import ./spans { Span }
import ./trouble { Finding, Measures, Pair }

must not panic

// `block` is the place in the article of the heading that it's about, if it's about one.
pub data Diagnosis { worst: Width, detail: Text, block: Int? = none }

pub type Tenths = Decimal(1)

pub fn diagnose(finding: Finding, design: Design, measures: Measures) -> Diagnosis {
  // "See it" goes to a width in the finding, and for lines, to where they're longest or shortest.
  claim finding.span.has(result.worst)
  claim every width: Width {
    if finding.span.has(width) {
      here = lines.length_at(design, measures.character, width)
      at_worst = lines.length_at(design, measures.character, result.worst)
      match finding.trouble {
        :long_lines => here <= at_worst
        :short_lines => here >= at_worst
        :collapse | :misfit | :held => true
      }
    }
  }

  // For headings, no compared pair is closer anywhere in the finding than some pair is there.
  claim if finding.trouble == :collapse {
    any closest in trouble.compared_pairs(design) {
      every width: Width {
        every pair in trouble.compared_pairs(design) {
          if finding.span.has(width) {
            gap_at(design, closest, result.worst) <= gap_at(design, pair, width)
          }
        }
      }
    }
  }

  (span, character) = (finding.span, measures.character)
  match finding.trouble {
    :collapse => closest_headings(design, span)
    :misfit => worst_heading(design, measures.headings.all, span)
    :held => smallest_text(design, span)
    :long_lines => {
      worst = span.lowest(width => -lines.length_at(design, character, width))
      line_at(design, character, worst, "at most {design.limits.longest_line}")
    }
    :short_lines => {
      worst = span.lowest(width => lines.length_at(design, character, width))
      line_at(design, character, worst, "at least {design.limits.shortest_line}")
    }
  }
}

// How many percent larger the higher heading is. It's rounded down, so that a gap that's under the
// limit is never shown as reaching it. One that only rounding keeps from the limit does reach it.
pub fn gap_at(design: Design, pair: Pair, width: Width) -> Tenths {
  claim (result.units < design.limits.contrast * 10) == trouble.is_collapsed(design, pair, width)
  spec smaller = scale.size_at(design, pair.lower, width).units
  spec difference = scale.size_at(design, pair.higher, width).units - smaller
  claim difference * 1000 < (result.units + 1) * smaller
  claim result.units * smaller <= difference * 1000 or result.units == design.limits.contrast * 10

  higher = scale.size_at(design, pair.higher, width)
  lower = scale.size_at(design, pair.lower, width)
  tenths = higher.units * 1000 / lower.units - 1000
  if trouble.is_collapsed(design, pair, width) { return Tenths.units(tenths) }
  Tenths.units(max(tenths, design.limits.contrast * 10))
}

fn closest_headings(design: Design, span: Span) -> Diagnosis {
  worst = span.lowest(width => gap_at(design, closest_pair(design, width), width).units)
  pair = closest_pair(design, worst)
  gap = gap_at(design, pair, worst)
  comparison = if gap == 0 { "the same size as" } else { "only {pixels.trimmed(gap)}% larger than" }
  found = "At {worst} px, {pair.higher.label} is {comparison} {pair.lower.label}."
  Diagnosis { worst, detail: "{found} You asked for a gap of {design.limits.contrast}%." }
}

fn closest_pair(design: Design, width: Width) -> Pair {
  trouble.compared_pairs(design).min_by(pair => gap_at(design, pair, width))
    else panic("at least two headings are compared")
}

fn worst_heading(design: Design, all: [Heading], span: Span) -> Diagnosis {
  found = misfits.worst_in(span, design, all)
    else return Diagnosis { worst: span.from, detail: "Every heading fits." }
  (worst, heading) = (found.width, all[found.at])
  detail = match found.fault {
    :wide_word(word) => {
      excess = in_pixels(misfits.overrun(word, design, heading.role, worst))
      "“{word.text}” in an {heading.role.label} is {excess} px wider than the column."
    }
    :line_count(count) => "the {heading.role.label} “{heading.text}” takes {count} lines. "
      + "You asked for at most {design.limits.heading_lines}."
  }

  Diagnosis { worst, detail: "At {worst} px, {detail}", block: heading.block }
}

fn in_pixels(trillionths: Overrun) -> Text {
  hundredths = Hundredths.units(Int((trillionths + 5_000_000_000) / 10_000_000_000))
  if hundredths == 0 { "less than 0.01" } else { pixels.trimmed(hundredths) }
}

fn line_at(design: Design, character: CharacterWidth, worst: Width, limit: Str) -> Diagnosis {
  length = lines.length_at(design, character, worst).with_noun("character", "characters")
  Diagnosis { worst, detail: "At {worst} px, a line holds about {length}. You asked for {limit}." }
}

fn smallest_text(design: Design, span: Span) -> Diagnosis {
  var role = Role.all.min_by(it => design.steps.step(it)) else panic("there are roles")
  var worst = span.lowest(width => scale.fluid_size(design, role, width).units)

  // If Largest H1 asks for less still, it does so at every width.
  if scale.limited_size(design, :h1, worst) < scale.fluid_size(design, role, worst) {
    (role, worst) = (:h1, span.from)
  }

  wanted = pixels.text(scale.limited_size(design, role, worst))
  minimum = pixels.trimmed(design.minimum)
  Diagnosis {
    worst,
    detail: "At {worst} px, {role.label} would be {wanted} px, so it’s held at {minimum}.",
  }
}
