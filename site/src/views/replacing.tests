// Replacing the whole article in the editor, and getting it back.
import test_tabs { BrowserTab, css }
import ../rules/examples { plain }
import ../state/fonts { Fonts }
import ./driving { EvenFonts, open_with }

with test_tabs, Fonts = EvenFonts {}

const editor = "Your article"
const draft = "# My draft\n\nMy words."

fn open_draft() -> BrowserTab {
  tab = open_with(plain)
  tab.click("Article")
  tab.type(editor, draft)
  tab
}

fn press_all(tab: BrowserTab, keys: Str) {
  for key in keys.words() { tab.press_in(editor, key) }
}

// Goes all the way round, and so back to the article that was showing.
fn earlier_articles(tab: BrowserTab) -> List<Text> {
  var found = List<Text>()
  showing = tab.value(editor)
  while tab.is_enabled("Earlier article") {
    tab.click("Earlier article")
    if tab.value(editor) == showing or found.has(tab.value(editor)) { break }
    found.push(tab.value(editor))
  }

  found
}

test "a draft that's pasted over comes back, and so does what was pasted" {
  tab = open_draft()
  press_all(tab, "ctrl+a")
  tab.paste(editor, "# Other")
  tab.click("Preview")
  tab.click("Article")
  expect tab.is_enabled("Earlier article")
  tab.click("Earlier article")
  expect tab.value(editor) == draft and earlier_articles(tab).has("# Other")
}

test "a draft comes back after plain paragraphs, a letter, a cut or Backspace took all of it" {
  set_time_limit(120s)
  tab = open_draft()
  for way in ["page", "x", "ctrl+x", "backspace"] {
    press_all(tab, "ctrl+a")
    if way == "page" {
      tab.paste(
        editor,
        "Their words.\n\nMore words.",
        html: "<p>Their words.</p><p>More words.</p>",
      )
    } else {
      press_all(tab, way)
    }

    expect not tab.value(editor).contains("draft")
    tab.click("Preview")
    tab.click("Article")
    expect tab.is_enabled("Earlier article")
    tab.click("Earlier article")
    expect tab.value(editor) == draft
  }
}

test "a paste over a word adds no earlier article, and Ctrl+Z undoes a paste over them all" {
  set_time_limit(120s)
  tab = open_draft()
  noted = earlier_articles(tab)
  press_all(tab, "ctrl+end left ctrl+shift+left")
  tab.paste(editor, "notes")
  expect tab.value(editor) == "# My draft\n\nMy notes." and earlier_articles(tab) == noted
  press_all(tab, "ctrl+a")
  tab.paste(editor, "# Other")
  tab.press("ctrl+z")
  expect tab.value(editor) == "# My draft\n\nMy notes."
}
