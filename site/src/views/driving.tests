// What the page tests share.
import json
import test_tabs { BrowserTab, open_blank_tab }
import ../rules/design { Design }
import ../state/fonts { Fonts }

// Every character is this share of its font's size, or 0.6 in the monospace font.
pub data EvenFonts { regular: F64 = 0.5, bold: F64 = 0.5 }

pub EvenFonts is Fonts {
  fn width_of(self, text: Str, stack: Str) -> F64 { even_width(text, stack, @regular) }

  fn bold_widths(self, texts: [Text], stack: Str) -> Map<Text, F64> {
    Map.of(texts, text => (text, even_width(text, stack, @bold)))
  }
}

fn even_width(text: Str, stack: Str, share: F64) -> F64 {
  F64(text.char_count()) * if stack.contains("monospace") { 0.6 } else { share }
}

pub fn open_with(saved: Design) -> BrowserTab {
  tab = open_blank_tab()
  tab.resize(1600, 900)
  tab.store(:local, "design", json.encode(saved))
  tab.visit("/")
  tab
}

pub fn enter(tab: BrowserTab, field: Str, text: Str) {
  tab.type(field, text)
  tab.press("enter")
}
