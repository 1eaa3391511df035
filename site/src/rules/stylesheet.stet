// The style rules that a designer takes away. They do the same sums as scale.stet and rhythm.stet.
//
// The usual `clamp(a, b + c * 1vw, d)` needs a rounded slope for each size, and two rounded lines
// can cross. Here every size is an exact multiple of one shared `--fluid`, so none can.
import ./design { Design, Rhythm, SizeLimit }
import ./indents
import ./pixels { Pixels, trimmed }
import ./rhythm
import ./roles { Role, Step }
import ./scale

must not panic

const headings = "h1, h2, h3, h4, h5, h6"

const blocks =
  ".article :where({headings}, p, ul, ol, li, dl, blockquote, figure, figcaption, caption, pre, hr)"

const pictures = "img, svg, video, canvas, iframe"
const code = "code, kbd, samp, tt"
const emphasis = "b, strong, i, em, cite, dfn, var"

const small_math =
  ":is(msub, msup, msubsup, mmultiscripts, munder, mover, munderover, mroot) > * + *"
    + ", math:not([display=block]) mfrac > *"

pub fn write(chosen: Design) -> Text {
  var rules: List<Text> = [
    "/* Give class=\"article\" to the element that holds the text. */",
    column_rule(chosen),
  ]
  for role in Role.all { rules.push(role_rule(chosen, role)) }
  rules.append(shared_rules(chosen))
  rules.append(block_rules(chosen))
  rules.append(inline_rules(chosen))
  rules.join("\n\n") + "\n"
}

fn column_rule(chosen: Design) -> Text {
  (narrow, wide) = (chosen.narrow.width, chosen.wide.width)
  (start, span) = (in_rem(pixels.whole(narrow)), in_rem(pixels.whole(wide - narrow)))
  rule(".article", [
    "/* This grows from 0 on a {narrow}px screen to 1rem on a {wide}px one. */",
    "--fluid: clamp(0rem, (100vw - {start}rem) / {span}, 1rem);",
    "box-sizing: content-box;",
    "max-width: {chosen.widest_column}px;",
    "margin-inline: auto;",
    "padding-inline: {chosen.margin}px;",
    "font-family: {chosen.body_face.stack};",
    "overflow-wrap: anywhere;",
  ])
}

fn role_rule(chosen: Design, role: Role) -> Text {
  step = chosen.steps.step(role)
  (narrow, wide) = (scale.step_size(chosen.narrow, step), scale.step_size(chosen.wide, step))
  limit = chosen.size_limit_of(role)
  stop = if limit is some(most) { ", but at most {trimmed(most)}px" } else { "" }
  rule(selector_of(role), [
    "/* {role.label} is step {step}, from {trimmed(narrow)}px to {trimmed(wide)}px{stop}. */",
    "--size: {size_of(chosen, step, limit)};",
    "--leading: {trimmed(rhythm.leading(chosen.rhythm, role))}em;",
    "--above: {trimmed(rhythm.gap_above(chosen.rhythm, role))}em;",
    "--below: {trimmed(rhythm.gap_below(chosen.rhythm, role))}em;",
  ])
}

fn size_of(chosen: Design, step: Step, limit: SizeLimit?) -> Text {
  (narrow, wide) = (scale.step_size(chosen.narrow, step), scale.step_size(chosen.wide, step))
  sign = if wide < narrow { "-" } else { "+" }
  fluid = "{in_rem(narrow)}rem {sign} {in_rem((wide - narrow).abs())} * var(--fluid)"
  most = limit else return "calc({fluid})"
  "min({fluid}, {in_rem(pixels.exactly(most))}rem)"
}

// Paragraphs, lists and quotations inherit the body's values from the article.
fn selector_of(role: Role) -> Text {
  match role {
    :body => ".article"
    :caption => ".article caption,\n.article figcaption"
    else => ".article {role.name}"
  }
}

fn shared_rules(chosen: Design) -> List<Text> {
  [
    rule(".article,\n{blocks}", [
      "font-size: max({trimmed(chosen.minimum)}px, var(--size));",
      "line-height: {line_height(chosen.rhythm)};",
    ]),
    rule(blocks, [
      "margin-top: {snapped(chosen.rhythm, "var(--above)")};",
      "margin-bottom: {snapped(chosen.rhythm, "var(--below)")};",
    ]),
    rule(".article :where({headings})", [
      "font-family: {chosen.heading_face.stack};",
      "font-weight: 700;",
    ]),
  ]
}

// These take the place of a browser's own.
fn block_rules(chosen: Design) -> List<Text> {
  spacing = chosen.rhythm
  smallest = size_of(chosen, min(chosen.steps.h6, chosen.steps.caption), chosen.largest_h1)
  [
    rule(".article :where(ul, ol)", ["padding-inline-start: {indents.item};"]),
    rule(".article :where(li > ul, li > ol)", ["margin-top: {snapped(spacing, "var(--below)")};"]),
    rule(".article :where(li:has(> *))::marker", [
      "/* A marker would push down a first line that's in another font. */",
      "line-height: 0;",
    ]),
    rule(".article :where(li:has({headings}, figcaption))::marker", [
      "/* So would one that's more than twice the size of that line's text. */",
      "font-size: min(1em, 2 * max({trimmed(chosen.minimum)}px, {smallest}));",
    ]),
    rule(".article :where(blockquote)", [
      "margin-inline: 0;",
      "padding-inline-start: {indents.quote};",
      "border-inline-start: {indents.quote_bar} solid rgb(128 128 128 / 0.3);",
      "font-style: italic;",
    ]),
    rule(".article :where(caption)", ["text-align: start;"]),
    rule(".article :where(figure)", ["margin-inline: 0;"]),
    rule(".article :where(figure:has(> figcaption:last-child))", [
      "/* The space below it is its caption's. */",
      "margin-bottom: 0;",
    ]),
    rule(".article :where(figure :is({pictures}):not(figcaption *, p *))", ["display: block;"]),
    rule(".article :where({pictures})", [
      "/* On the baseline, a picture would have a sliver of its line under it. */",
      "vertical-align: top;",
    ]),
    rule(".article :where(pre)", ["white-space: pre-wrap;"]),
    rule(".article :where(hr)", [
      "box-sizing: border-box;",
      "height: {if spacing.has_grid { spacing.grid_unit } else { 2 }}px;",
      "border: 0;",
      "border-top: 1px solid;",
    ]),
  ]
}

// A browser's own rules would take these under the minimum, and make their lines taller.
fn inline_rules(chosen: Design) -> List<Text> {
  tightened = ".article :where(small, sub, sup, {code}, {emphasis})"
  [
    shrunk(chosen, "small, sub, sup, button, input, select, textarea", "0.8em"),
    shrunk(chosen, "rt", "0.5em"),
    rule(".article :where(math *)", ["font-size: inherit;"]),
    shrunk(chosen, small_math, "0.7em"),
    rule(".article :where(small, sub, sup, {code})", [
      "/* The block alone sets a line's height. This needs <!doctype html>. */",
      "line-height: 0;",
    ]),
    rule(".article :where({emphasis})", [
      "/* In some fonts, the bold or the italic sits a little higher in its line. */",
      "line-height: calc(1lh - 0.1em - 2px);",
    ]),
    rule("{tightened}::first-line,\n{tightened} ::first-line", [
      "/* In a flex row or a grid they're blocks, and need a line of their own. */",
      "line-height: {line_height(chosen.rhythm)};",
    ]),
    rule(tightened, [
      "/* One that's a row itself has no first line. */",
      "min-height: {line_height(chosen.rhythm)};",
    ]),
    rule(".article :where(:is({code}):not(pre *))", [
      "/* Beside another font, a full line of code would stick out. */",
      "--leading: 1em;",
    ]),
    rule(".article :where(sub, sup)", ["position: relative;", "vertical-align: baseline;"]),
    rule(".article :where(sub)", ["top: 0.3em;"]),
    rule(".article :where(sup)", ["top: -0.5em;"]),
    // Highlighters often make this a block, which needs a line height of its own.
    rule(".article :where(pre > code)", ["font: inherit;"]),
  ]
}

fn shrunk(chosen: Design, selectors: Str, size: Str) -> Text {
  rule(".article :where({selectors})", ["font-size: max({trimmed(chosen.minimum)}px, {size});"])
}

fn line_height(spacing: Rhythm) -> Text {
  if not spacing.has_grid { return "var(--leading)" }
  snapped(spacing, "max(var(--leading), 1em + {trimmed(rhythm.half_unit(spacing))}px)")
}

fn snapped(spacing: Rhythm, length: Str) -> Text {
  if not spacing.has_grid { return length }
  "round({length} + {trimmed(rhythm.tie_break)}px, {spacing.grid_unit}px)"
}

// A rem is 16 pixels. A sixteenth of a hundredth has six places, so this rounds nothing.
fn in_rem(length: Pixels) -> Text {
  proved require length.units % 16 == 0

  trimmed(Pixels.units(length.units / 16))
}

fn rule(selector: Str, declarations: [Text]) -> Text {
  "{selector} \{\n  {declarations.join("\n  ")}\n}"
}
