// The style rules that a designer takes away. They do the same sums as scale.stet and rhythm.stet.
//
// The usual `clamp(a, b + c * 1vw, d)` needs a rounded slope for each size, and two rounded lines
// can cross. Here every size is an exact multiple of one shared `--fluid`, so none can.
import ./design { Design, Rhythm }
import ./pixels { Pixels, trimmed }
import ./rhythm
import ./roles { Role }
import ./scale

const headings = "h1, h2, h3, h4, h5, h6"
const blocks = ".article :where({headings}, p, li, blockquote, figcaption)"

pub fn write(chosen: Design) -> Text {
  var rules: List<Text> = [
    "/* Give class=\"article\" to the element that holds the text. */",
    column_rule(chosen),
  ]
  for role in Role.all { rules.push(role_rule(chosen, role)) }
  rules.append(shared_rules(chosen))
  rules.join("\n\n") + "\n"
}

fn column_rule(chosen: Design) -> Text {
  (narrow, wide) = (chosen.narrow.width, chosen.wide.width)
  (start, span) = (in_rem(pixels.whole(narrow)), in_rem(pixels.whole(wide - narrow)))
  rule(".article", [
    "/* This grows from 0 on a {narrow}px screen to 1rem on a {wide}px one. */",
    "--fluid: clamp(0rem, (100vw - {start}rem) / {span}, 1rem);",
    "box-sizing: content-box;",
    "max-width: {chosen.widest_column}px;",
    "margin-inline: auto;",
    "padding-inline: {chosen.margin}px;",
    "font-family: {chosen.body_face.stack};",
    "overflow-wrap: anywhere;",
  ])
}

fn role_rule(chosen: Design, role: Role) -> Text {
  step = chosen.steps.step(role)
  (narrow, wide) = (scale.step_size(chosen.narrow, step), scale.step_size(chosen.wide, step))
  sign = if wide < narrow { "-" } else { "+" }
  rule(selector_of(role), [
    "/* {role.label} is step {step}, from {trimmed(narrow)}px to {trimmed(wide)}px. */",
    "--size: calc({in_rem(narrow)}rem {sign} {in_rem((wide - narrow).abs())} * var(--fluid));",
    "--leading: {trimmed(rhythm.leading(chosen.rhythm, role))}em;",
    "--above: {trimmed(rhythm.gap_above(chosen.rhythm, role))}em;",
    "--below: {trimmed(rhythm.gap_below(chosen.rhythm, role))}em;",
  ])
}

// Paragraphs, lists and quotations inherit the body's values from the article.
fn selector_of(role: Role) -> Text {
  match role {
    :body => ".article"
    :caption => ".article figcaption"
    else => ".article {role.name}"
  }
}

fn shared_rules(chosen: Design) -> List<Text> {
  minimum = "{trimmed(chosen.minimum)}px"
  [
    rule(".article,\n{blocks}", [
      "font-size: max({minimum}, var(--size));",
      "line-height: {line_height(chosen.rhythm)};",
    ]),
    rule(blocks, [
      "margin-top: {snapped(chosen.rhythm, "var(--above)")};",
      "margin-bottom: {snapped(chosen.rhythm, "var(--below)")};",
    ]),
    rule(".article :where({headings})", [
      "font-family: {chosen.heading_face.stack};",
      "font-weight: 700;",
    ]),
    // A browser's own rules would take these under the minimum, and off the grid.
    rule(".article :where(small, sub, sup)", ["font-size: max({minimum}, 0.8em);"]),
    rule(".article :where(sub, sup)", ["line-height: 0;"]),
  ]
}

fn line_height(spacing: Rhythm) -> Text {
  if not spacing.has_grid { return "var(--leading)" }
  snapped(spacing, "max(var(--leading), 1em + {trimmed(rhythm.half_unit(spacing))}px)")
}

fn snapped(spacing: Rhythm, length: Str) -> Text {
  if not spacing.has_grid { return length }
  "round({length} + {trimmed(rhythm.tie_break)}px, {spacing.grid_unit}px)"
}

// A rem is 16 pixels. A sixteenth of a hundredth has six places, so this rounds nothing.
fn in_rem(length: Pixels) -> Text {
  proved require length.units % 16 == 0

  trimmed(Pixels.units(length.units / 16))
}

fn rule(selector: Str, declarations: [Text]) -> Text {
  "{selector} \{\n  {declarations.join("\n  ")}\n}"
}
