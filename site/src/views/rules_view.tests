import test_tabs { BrowserTab }
import ../rules/examples { plain }
import ../state/fonts { Fonts }
import ./driving { EvenFonts, enter, open_with }

with test_tabs, Fonts = EvenFonts {}

fn downloaded_rules(tab: BrowserTab) -> Text {
  tab.click("CSS")
  tab.click("Download CSS")
  file = tab.downloads().last() else panic("nothing was downloaded")
  expect file.name == "type-scale.css"
  file.text()
}

test "the rules have the design's exact sizes" {
  rules = downloaded_rules(open_with(plain))
  expect rules.contains("--fluid: clamp(0rem, (100vw - 25rem) / 50, 1rem);")
  expect rules.contains("max-width: 720px;")
    and rules.contains("padding-inline: 20px;\n  font-family: Charter")
  expect rules.contains("""
    .article h4 \{
      /* H4 is step 2, from 25px to 45px. */
      --size: calc(1.5625rem + 1.25 * var(--fluid));
      --leading: 1.15em;
      --above: 1.25em;
      --below: 0.5em;
    """)
  expect rules.contains("h5, h6) \{\n  font-family: 'Helvetica Neue'")
  expect rules.contains("line-height: round(max(var(--leading), 1em + 2px) + 0.00105px, 4px);")
}

test "the rules follow the settings, even to a size that shrinks as the screen grows" {
  tab = open_with(plain)
  tab.click("CSS")
  tab.click("Baseline grid")
  enter(tab, "Wide base", "14")
  rules = downloaded_rules(tab)
  expect rules.contains("--size: calc(1rem - 0.125 * var(--fluid));")
  expect not rules.contains("round(")
}

test "the rules stop each heading at Largest H1, in rem, and no other text" {
  tab = open_with(plain)
  enter(tab, "Largest H1", "62.25")
  rules = downloaded_rules(tab)
  expect rules.contains("""
    .article h1 \{
      /* H1 is step 5, from 48.83px to 151.88px, but at most 62.25px. */
      --size: min(3.051875rem + 6.440625 * var(--fluid), 3.890625rem);
    """)
  expect rules.lines().filter(it => it.contains("--size:")).map(it => it.contains("3.890625rem"))
    == [true, true, true, true, true, true, false, false]
}
