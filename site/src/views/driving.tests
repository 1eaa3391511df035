// What the page tests share.
import json
import test_tabs { BrowserTab, css, open_blank_tab }
import ../rules/design { Design }
import ../rules/examples { settled }
import ../rules/trouble { Trouble }
import ../state/fonts { Fonts }

pub const sample_title = "The Long Way Back to the Margin"

// Every character is this share of its font's size, or 0.6 in the monospace font.
pub data EvenFonts { regular: F64 = 0.5, bold: F64 = 0.5 }

pub EvenFonts is Fonts {
  fn width_of(self, text: Str, stack: Str) -> F64 { even_width(text, stack, @regular) }

  fn bold_widths(self, texts: [Text], stack: Str) -> Map<Text, F64> {
    Map.of(texts, text => (text, even_width(text, stack, @bold)))
  }
}

fn even_width(text: Str, stack: Str, share: F64) -> F64 {
  F64(text.char_count()) * if stack.contains("monospace") { 0.6 } else { share }
}

// As on a first visit, with nothing saved.
pub fn open_fresh() -> BrowserTab {
  tab = open_blank_tab()
  tab.resize(1600, 900)
  tab.visit("/")
  tab
}

pub fn open_with(saved: Design) -> BrowserTab {
  tab = open_blank_tab()
  tab.resize(1600, 900)
  tab.store(:local, "design", json.encode(saved))
  tab.visit("/")
  tab
}

pub fn open_article(text: Str, chosen: Design = settled) -> BrowserTab {
  tab = open_with(chosen)
  paste_anywhere(tab, text)
  tab
}

// Pastes with no field to take it, which makes it the new article. A paste needs a target, and the
// page's title is one that's always there and can't have the focus.
pub fn paste_anywhere(tab: BrowserTab, text: Str, html: Str = "") {
  tab.paste(css("h1"), text, html: html)
}

pub fn enter(tab: BrowserTab, field: Str, text: Str) {
  tab.type(field, text)
  tab.press("enter")
}

// The words of each block that the preview sets in this role, such as "h1" or "body".
pub fn set_as(tab: BrowserTab, role: Str) -> List<Text> { tab.texts(css("[data-role={role}] p")) }

// Each row of the table, with bars between its cells. It goes to the table if that isn't showing.
pub fn table_rows(tab: BrowserTab) -> List<Text> {
  if tab.count(css("tbody")) == 0 { tab.click("Table") }
  tab.texts(css("tbody td, tbody th")).chunks(6).map(cells => cells.join(" | "))
}

// What each of the ruler's marks is called.
pub fn marks(tab: BrowserTab) -> List<Text> {
  Trouble.all.flat_map(kind => {
    lane = ".lane.{kind.name}"
    List.filled_by(
      tab.count(css("{lane} .mark")),
      i => tab.name_of(css("{lane} :nth-child({i + 2})")),
    )
  })
}

pub fn misfits_at(spans: [Str]) -> List<Text> {
  spans.map(span => "Headings don’t fit at {span} px")
}

// The remedies in the first finding of this kind, each followed by its warnings.
pub fn offers(tab: BrowserTab, kind: Trouble = :misfit) -> List<Text> {
  tab.texts(css(".finding.{kind.name}:not(.{kind.name} + *) :is(.remedy, .caution)"))
}

// Presses the remedy with this label in the first finding.
pub fn apply(tab: BrowserTab, label: Str) {
  tab.click(css(".finding:not(.finding + *) .remedy", text: label))
}

pub fn ratios(tab: BrowserTab) -> Text { "{tab.value("Narrow ratio")} {tab.value("Wide ratio")}" }

// From H1 to H6, and then the body's and the captions'.
pub fn steps(tab: BrowserTab) -> Text { tab.texts(css(".step-field b")).join(" ") }
