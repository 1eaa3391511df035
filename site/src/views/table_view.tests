import test_tabs { BrowserTab }
import ../rules/examples { plain }
import ../state/fonts { Fonts }
import ./driving { EvenFonts, open_fresh, open_with, table_rows }

with test_tabs, Fonts = EvenFonts {}

const from_end_to_end: List<Text> = [
  "H1 | 5 | 48.83 → 151.88 | 56 → 176 | 60 → 188 | 24 → 76",
  "H2 | 4 | 39.06 → 101.25 | 44 → 116 | 48 → 128 | 20 → 52",
  "H3 | 3 | 31.25 → 67.5 | 36 → 76 | 40 → 84 | 16 → 32",
  "H4 | 2 | 25 → 45 | 28 → 52 | 32 → 56 | 12 → 24",
  "H5 | 1 | 20 → 30 | 24 → 36 | 24 → 36 | 12 → 16",
  "H6 | 0 | 16 → 20 | 20 → 24 | 20 → 24 | 8 → 12",
  "Body | 0 | 16 → 20 | 24 → 32 | 0 → 0 | 16 → 20",
  "Caption | -1 | 12.8 → 13.33 | 20 → 20 | 0 → 0 | 12 → 12",
]

fn open_table() -> BrowserTab {
  tab = open_with(plain)
  tab.click("Table")
  tab
}

test "the table has every role at both ends of the range, and so does its copy" {
  tab = open_with(plain)
  expect table_rows(tab) == from_end_to_end
  tab.click("Copy as Markdown")
  markdown = tab.copied() else ""
  copied = markdown.lines()
  expect copied[0] == "In pixels, on a screen of 400 → 1200 px."
  expect copied[4..].join("\n") == from_end_to_end.map(row => "| {row} |").join("\n")
  expect tab.is_visible("Copied the table.")
}

test "the table can follow the ruler" {
  tab = open_table()
  tab.click("This width")
  tab.type("Ruler", "600")
  expect table_rows(tab)[3] == "H4 | 2 | 30 | 36 | 36 | 16"
}

test "the download has a row for each role at each end" {
  tab = open_table()
  tab.click("Download CSV")
  text = tab.downloads()[0].text()
  rows = text.lines()
  expect rows.size == 17
  expect rows[1] == "400,H1,5,48.83,56,60,24" and rows[15] == "1200,Body,0,20,32,0,20"
}

test "the download for this width has a row for each role" {
  tab = open_fresh()
  for button in ["Laptop", "Table", "This width", "Download CSV"] { tab.click(button) }
  text = tab.downloads()[0].text()
  rows = text.lines()
  expect rows.size == 9
  expect rows[1] == "1280,H1,5,61.46,72,76,32" and rows[7] == "1280,Body,0,21.29,32,0,20"
}

test "a preset fills the table with its own lengths" {
  (preset, h1, body) = each(
    (
      "Long read",
      "H1 | 5 | 37.81 → 67.14 | 44 → 76 | 48 → 84 | 20 → 32",
      "Body | 0 | 18 → 22 | 28 → 32 | 0 → 0 | 20 → 24",
    ),
    (
      "Handbook",
      "H1 | 5 | 27.03 → 42.3 | 32 → 52 | 32 → 52 | 12 → 20",
      "Body | 0 | 15 → 17 | 24 → 28 | 0 → 0 | 16 → 16",
    ),
  )
  tab = open_fresh()
  tab.click("Presets")
  tab.click(preset)
  rows = table_rows(tab)
  expect rows[0] == h1 and rows[6] == body
}
