// Prints the style rules of several designs as JSON, with the lengths that they ought to give.
import json { Json }
import random
import /site/src/rules/design { Design, Rhythm, Screen, Width }
import /site/src/rules/lines
import /site/src/rules/pixels { Pixels }
import /site/src/rules/presets { Preset }
import /site/src/rules/rhythm
import /site/src/rules/roles { Role, Steps }
import /site/src/rules/stylesheet
import /site/src/rules/typefaces { Typeface }
import ./generated_designs

data Sample is Json { width: Int, column: Int, styles: List<List<Pixels>> }

data Case is Json {
  name: Text,
  is_generated: Bool = false,
  design: Design,
  rules: Text,
  unit: Int?,
  minimum: Pixels,
  samples: List<Sample>,
  // How many articles to generate for it.
  articles: Int,
  // The widths at which to compare it with the preview.
  previewed: List<Width> = [],
}

// A check can ask for one of these by its name.
type Chosen =
  | default
  | gridless
  | large_body
  | limited
  | all_limited
  | minimum_over_limit
  | gridless_held
  | ties
  | near_tie
  | shrinking

fn Chosen.design(self) -> Design {
  match self {
    :default => Design {}
    :gridless => Design { rhythm: Rhythm { has_grid: false, below_paragraph: 0.5 } }
    :large_body => Design { steps: Steps { body: 4, h6: -3, caption: -3 } }
    :limited => Design {
      narrow: Screen { width: 320, base: 17, ratio: 1.2 },
      widest_column: 560,
      largest_h1: 62,
    }
    // Every heading reaches Largest H1, and the body and the captions pass it.
    :all_limited => Design {
      steps: Steps { h5: 2, h6: 2, body: 5, caption: 3 },
      rhythm: Rhythm { has_grid: false },
      largest_h1: 21.37,
    }
    // The minimum outranks Largest H1.
    :minimum_over_limit => Design {
      steps: Steps { h5: 2, h6: 2, body: 5, caption: 3 },
      minimum: 24,
      largest_h1: 20,
    }
    :gridless_held => Design {
      rhythm: Rhythm { has_grid: false, body_leading: 1.62 },
      minimum: 19.5,
    }
    // Many of its lengths are exactly between two grid lines, and a float puts 40 × 1.15 just
    // under.
    :ties => Design {
      narrow: Screen { width: 400, base: 20, ratio: 1.25 },
      wide: Screen { width: 1200, base: 40, ratio: 1.5 },
      rhythm: Rhythm { body_leading: 1.3, heading_leading: 1.15, below_paragraph: 0.7 },
    }
    // 23.33 × 0.3 is 6.999, so a tie-break of just 0.001 px would make a tie of its own.
    :near_tie => Design {
      wide: Screen { width: 1440, base: 23.33, ratio: 1.25 },
      rhythm: Rhythm { below_paragraph: 0.3, grid_unit: 2 },
    }
    // Its sizes shrink as the screen grows, on a coarse grid.
    :shrinking => Design {
      narrow: Screen { width: 333, base: 23.45, ratio: 1.414 },
      wide: Screen { width: 1777, base: 11, ratio: 1.001 },
      steps: Steps { h1: 8, h2: 3, body: 1, caption: -3 },
      rhythm: Rhythm { grid_unit: 13, heading_leading: 1 },
      margin: 80,
    }
  }
}

// Whether a line grows depends on its font, and a line with no leading has the least room to spare.
fn set_solid(face: Typeface) -> Design {
  Design {
    narrow: Screen { width: 200, base: 6, ratio: 1.1 },
    wide: Screen { width: 2000, base: 40, ratio: 1.3 },
    minimum: 6,
    rhythm: Rhythm { body_leading: 1, heading_leading: 1, grid_unit: 2 + Int(face) },
    heading_face: face,
    body_face: face,
  }
}

// Chromium sets no text larger than 10,000 px, and works out the other lengths from that size.
fn style_in_chromium(chosen: Design, role: Role, width: Width) -> rhythm.Style {
  style = rhythm.style_at(chosen, role, width)
  if style.size <= 10_000 { return style }

  // Only step 8 gets so large. On these screens it goes from 9,984 px to 10,240, by 16 at a time.
  narrow = Screen { width: 200, base: 39, ratio: 2 }
  wide = Screen { width: 216, base: 40, ratio: 2 }
  rhythm.style_at(Design { ..chosen, narrow, wide }, role, 201)
}

fn sample(chosen: Design, width: Width) -> Sample {
  var styles = List<List<Pixels>>()
  for role in Role.all {
    style = style_in_chromium(chosen, role, width)
    styles.push([style.size, style.line_height, style.above, style.below])
  }

  Sample { width, column: lines.column_at(chosen, width), styles }
}

// Evenly spaced widths over all that can be previewed, those round the range's ends, and some
// within.
fn widths_for(chosen: Design, spacing: Int, edit dice: random.Rng) -> List<Width> {
  (narrow, wide) = (chosen.narrow.width, chosen.wide.width)
  var widths: List<Int> = [narrow - 1, narrow, narrow + 1, wide - 1, wide, wide + 1]
  for width in design.least_width..=design.greatest_width by spacing { widths.push(width) }
  for _ in 0..10 { widths.push(narrow + dice.below(wide - narrow)) }
  widths.filter_map(width => Width.of(width))
}

fn case_of(name: Str, chosen: Design, widths: [Width], articles: Int) -> Case {
  Case {
    name,
    design: chosen,
    rules: stylesheet.write(chosen),
    unit: if chosen.rhythm.has_grid { chosen.rhythm.grid_unit } else { none },
    minimum: pixels.exactly(chosen.minimum),
    samples: widths.map(width => sample(chosen, width)),
    articles,
  }
}

// The designs that were written to be hard get the most widths and articles, and the preview.
fn thorough_case(name: Str, chosen: Design, edit dice: random.Rng) -> Case {
  tried = case_of(name, chosen, widths_for(chosen, 8, edit dice), 100)
  Case { ..tried, previewed: [200, 320, 361, 768, 1440, 3840] }
}

fn brief_case(name: Str, chosen: Design, edit dice: random.Rng) -> Case {
  case_of(name, chosen, widths_for(chosen, 728, edit dice), 2)
}

fn main() {
  // The seed is fixed, so that a failure repeats.
  var dice = random.new(1), cases = List<Case>()
  for chosen in Chosen.all {
    cases.push(thorough_case(chosen.name, chosen.design(), edit dice))
  }

  for face in Typeface.all {
    cases.push(thorough_case("solid_{face.name}", set_solid(face), edit dice))
  }

  var generated = List<Design>()
  for _ in 0..300 { generated.push(generated_designs.next(edit dice)) }
  for _ in 0..60 { generated.push(generated_designs.next_limited(edit dice)) }
  for preset in Preset.all {
    cases.push(brief_case(preset.name, preset.design(), edit dice))
  }

  for i, chosen in generated {
    cases.push(Case { ..brief_case("generated_{i}", chosen, edit dice), is_generated: true })
  }

  Console.print(json.encode(cases))
}
