import test_tabs { css }
import ../rules/examples { plain }
import ../state/fonts { Fonts }
import ./driving { EvenFonts, open_with, paste_anywhere, sample_title, set_as }

with test_tabs, Fonts = EvenFonts {}

test "an article that's typed is counted, previewed and kept" {
  tab = open_with(plain)
  tab.click("Article")
  tab.type("Your article", "# Tides\nThey <b>rise.\n\nThey fall.\nCaption: Low water")
  expect tab.texts(css("#contents")) == ["7 words: 1 × H1, 2 × Body, 1 × Caption"]
  tab.reload()
  expect set_as(tab, "h1") == ["Tides"] and set_as(tab, "caption") == ["Low water"]
  expect set_as(tab, "body") == ["They <b>rise.", "They fall."]
}

test "an empty article says what to do, and an edit withdraws the offer to bring the old one back" {
  tab = open_with(plain)
  tab.click("Article")
  tab.click("Clear")
  tab.click("Preview")
  expect tab.has_text(css(".sheet"), "There’s no article yet.") and tab.is_visible("Bring it back")
  tab.click("Article")
  tab.type("Your article", "New")
  expect not tab.is_visible("Bring it back")
  tab.click("Use the sample")
  expect tab.value("Your article").contains(sample_title)
}

test "the page still works when nothing can be saved" {
  tab = open_with(plain)
  tab.set_storage_full(true)
  paste_anywhere(tab, "# Tides")
  tab.type("H1 step", "-1")
  expect set_as(tab, "h1") == ["Tides"] and tab.value("H2 step") == "-1"
}
