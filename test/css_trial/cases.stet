// Prints the style rules of several designs as JSON, with the lengths that they ought to give.
import json { Json }
import /site/src/rules/design { Design, Rhythm, Screen, Width }
import /site/src/rules/lines
import /site/src/rules/pixels { Pixels }
import /site/src/rules/rhythm
import /site/src/rules/roles { Role, Steps }
import /site/src/rules/stylesheet
import /site/src/rules/typefaces { Typeface }

data Sample is Json { width: Int, column: Int, styles: List<List<Pixels>> }
data Case is Json { rules: Text, unit: Int?, minimum: Pixels, samples: List<Sample> }

const designs: List<Design> = [
  // examples.js uses these first two.
  Design {},
  Design { rhythm: Rhythm { has_grid: false, below_paragraph: 0.5 } },
  Design { rhythm: Rhythm { has_grid: false, body_leading: 1.62 }, minimum: 19.5 },
  // Many of its lengths are exactly between two grid lines, and a float puts 40 × 1.15 just under.
  Design {
    narrow: Screen { width: 400, base: 20, ratio: 1.25 },
    wide: Screen { width: 1200, base: 40, ratio: 1.5 },
    rhythm: Rhythm { body_leading: 1.3, heading_leading: 1.15, below_paragraph: 0.7 },
  },
  // Its sizes shrink as the screen grows, on a coarse grid.
  Design {
    narrow: Screen { width: 333, base: 23.45, ratio: 1.414 },
    wide: Screen { width: 1777, base: 11, ratio: 1.001 },
    steps: Steps { h1: 8, h2: 3, body: 1, caption: -3 },
    rhythm: Rhythm { grid_unit: 13, heading_leading: 1 },
    margin: 80,
  },
]

// Whether a line grows depends on its font, and a line with no leading has the least room to spare.
fn set_solid(face: Typeface) -> Design {
  Design {
    narrow: Screen { width: 200, base: 6, ratio: 1.1 },
    wide: Screen { width: 2000, base: 40, ratio: 1.3 },
    minimum: 6,
    rhythm: Rhythm { body_leading: 1, heading_leading: 1, grid_unit: 2 + Int(face) },
    heading_face: face,
    body_face: face,
  }
}

fn sample(chosen: Design, width: Width) -> Sample {
  var styles = List<List<Pixels>>()
  for role in Role.all {
    style = rhythm.style_at(chosen, role, width)
    styles.push([style.size, style.line_height, style.above, style.below])
  }

  Sample { width, column: lines.column_at(chosen, width), styles }
}

fn main() {
  cases = (designs + Typeface.all.map(set_solid)).map(chosen => Case {
    rules: stylesheet.write(chosen),
    unit: if chosen.rhythm.has_grid { chosen.rhythm.grid_unit } else { none },
    minimum: pixels.exactly(chosen.minimum),
    samples: List.filled_by(225, i => sample(chosen, 200 + 8 * i)),
  })

  Console.print(json.encode(cases))
}
