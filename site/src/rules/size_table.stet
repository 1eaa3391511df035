// The table of sizes, line heights and spacing, as it's shown, copied and downloaded.
import fields
import ./design { Design, Width }
import ./pixels { Length }
import ./rhythm
import ./roles { Role }

must not panic

// Each length is given for every width that was asked for, as in "16 → 20".
pub data Row { role: Text, step: Int, size: Text, line_height: Text, above: Text, below: Text }

pub Row is fields.Fields

pub fn rows(chosen: Design, widths: [Width]) -> List<Row> {
  Role.all.map(role => {
    styles = widths.map(width => rhythm.style_at(chosen, role, width))
    Row {
      role: role.label,
      step: chosen.steps.step(role),
      size: series(styles.map(style => style.size)),
      line_height: series(styles.map(style => style.line_height)),
      above: series(styles.map(style => style.above)),
      below: series(styles.map(style => style.below)),
    }
  })
}

fn series(lengths: [Length]) -> Text { lengths.map(pixels.text).join(" → ") }

pub fn caption(widths: [Width]) -> Text {
  "In pixels, on a screen of {widths.map(width => "{width}").join(" → ")} px."
}

pub fn as_markdown(chosen: Design, widths: [Width]) -> Text {
  var text = "{caption(widths)}\n\n"
  text.add("| Text | Step | Size | Line height | Space above | Space below |\n")
  text.add("|---|--:|--:|--:|--:|--:|\n")
  for row in rows(chosen, widths) {
    text.add("| {row.role} | {row.step} | {row.size} | {row.line_height} ")
    text.add("| {row.above} | {row.below} |\n")
  }

  text
}

// A spreadsheet wants one number to a cell, so here each width has rows of its own.
pub fn as_csv(chosen: Design, widths: [Width]) -> Text {
  var text = "screen_px,text,step,size_px,line_height_px,space_above_px,space_below_px\n"
  for width in widths {
    for row in rows(chosen, [width]) {
      text.add("{width},{row.role},{row.step},{row.size},{row.line_height},")
      text.add("{row.above},{row.below}\n")
    }
  }

  text
}
