// Where a paste goes: into a field, into the editor at its caret, or in the article's place.
import json
import test_tabs { css }
import ../rules/examples { plain }
import ../state/fonts { Fonts }
import ./driving { EvenFonts, open_fresh, open_with, paste_anywhere, sample_title, set_as }

with test_tabs, Fonts = EvenFonts {}

test "a paste into a setting, or of nothing, leaves the article alone" {
  tab = open_with(plain)
  tab.paste("Minimum size", "1")
  paste_anywhere(tab, " ")
  expect set_as(tab, "h1") == [sample_title]
}

test "a paste after choosing from a drop-down list replaces the article, and not the design" {
  tab = open_with(plain)
  for (list, choice) in [
    ("Narrow ratio by name", "Minor third"),
    ("Wide ratio by name", "Major third"),
    ("Heading font", "Monospace"),
    ("Body font", "Monospace"),
  ] {
    tab.type(list, choice)
    design = tab.stored(:local, "design")
    tab.paste(list, "# Other {list}")
    expect set_as(tab, "h1") == ["Other {list}"] and tab.stored(:local, "design") == design
  }
}

test "wherever Tab puts the focus, a paste goes into that field or else replaces the article" {
  set_time_limit(120s)
  tab = open_with(plain)
  focused = css(":focus")
  var lists = Set<Text>()
  tab.focus("Presets")
  for i in 0..80 {
    if tab.count(focused) == 1 {
      is_typed_in = tab.count(css("input:not([type]):focus")) == 1
      if tab.count(css("select:focus")) == 1 { lists.add(tab.name_of(focused)) }
      tab.paste(focused, "Paste {i}")
      expect (set_as(tab, "h1") == ["Paste {i}"]) != is_typed_in
      if is_typed_in { expect tab.value(focused).contains("Paste {i}") }
    }

    tab.press("tab")
  }

  expect lists.size == tab.count(css("select"))
}

test "a number that's pasted over a setting's goes there" {
  tab = open_with(plain)
  tab.press_in("Narrow base", "ctrl+a")
  tab.paste("Narrow base", "18")
  expect tab.value("Narrow base") == "18" and set_as(tab, "h1") == [sample_title]
}

test "a paste from a web page goes in at the caret" {
  tab = open_with(plain)
  paste_anywhere(tab, "One\r\ncafé")
  tab.click("Article")
  tab.press_in("Your article", "ctrl+end")
  tab.paste("Your article", "Next", html: "<h2>Next</h2>")
  expect tab.value("Your article") == "One\ncafé\n\n## Next\n\n"
}

test "a web page's heading parts the paragraph that it's pasted into, and the caret follows it" {
  tab = open_fresh()
  tab.click("Article")
  tab.type("Your article", "# T\n\nWe run it here.")
  tab.press_in("Your article", "ctrl+end")
  for _ in "here.".chars { tab.press("left") }
  for _ in "it ".chars { tab.press("shift+left") }
  tab.paste("Your article", "More", html: "<h2>More</h2>")
  expect tab.value("Your article") == "# T\n\nWe run\n\n## More\n\nhere."
  tab.press("!")
  expect tab.value("Your article") == "# T\n\nWe run\n\n## More!\n\nhere."
}

test "a paste from a web page leaves the indent of the code after it" {
  tab = open_with(plain)
  paste_anywhere(tab, "    # install it\n\n## Done")
  tab.click("Article")
  tab.press_in("Your article", "ctrl+home")
  tab.paste("Your article", "Setup", html: "<h1>Setup</h1>")
  expect tab.value("Your article") == "# Setup\n\n    # install it\n\n## Done"
}

test "code that's pasted inside a fence gets no fence of its own" {
  tab = open_with(plain)
  paste_anywhere(tab, "```\n")
  tab.click("Article")
  tab.press_in("Your article", "ctrl+end")
  tab.paste("Your article", "# a", html: "<pre># a</pre>")
  expect tab.value("Your article") == "```\n# a"
}

test "a phrase with inline code doesn't break the line that it's pasted into" {
  tab = open_with(plain)
  paste_anywhere(tab, "Now")
  tab.click("Article")
  tab.press_in("Your article", "ctrl+end")
  tab.paste("Your article", " call _a", html: " call <code>_a</code>")
  expect tab.value("Your article") == "Now call `_a`"
}

test "a carriage return in the article doesn't misplace a later paste" {
  tab = open_with(plain)
  paste_anywhere(tab, "One\r\r\ncafé")
  tab.click("Article")
  tab.press_in("Your article", "ctrl+end")
  tab.paste("Your article", "Next", html: "<h2>Next</h2>")
  expect tab.value("Your article") == "One\n\ncafé\n\n## Next\n\n"
}

test "whatever ends its lines, and however it came, the article is what the editor shows" {
  ending = each("\r\n", "\r", "\r\r\n")
  source = "# One{ending}café"
  tab = open_with(plain)
  match each("saved", "text", "page") {
    "saved" => tab.store(:local, "article", json.encode(source))
    "text" => paste_anywhere(tab, source)
    else =>
      paste_anywhere(tab, "", html: "<h1>One</h1><pre>a{ending.replace("\r", "&#13;")}b</pre>café")
  }

  expect set_as(tab, "h1") == ["One"]
  tab.click("Article")
  shown = tab.value("Your article")
  tab.press_in("Your article", "ctrl+end")
  tab.paste("Your article", "c", html: "<code>c</code>")
  expect tab.value("Your article") == "{shown}`c`"
}

test "a block of code in Markdown is body text, without its fences or their label" {
  tab = open_with(plain)
  paste_anywhere(tab, "# Setup\n\n```sh\n# install it\nnpm i\n```\n\nDone.")
  expect set_as(tab, "h1") == ["Setup"]
  expect set_as(tab, "body") == ["# install it npm i", "Done."]
}

test "four spaces under any bullet are a paragraph, and under a paragraph they're code" {
  tab = open_fresh()
  for bullet in ["+", "-", "*", "•"] {
    paste_anywhere(tab, "# A\n\n{bullet} One\n\n    Two\n\nEnd.\n\n    Three")
    expect tab.texts(css(".block p")) == ["A", "• One", "Two", "End.", "Three"]
    expect tab.texts(css(".block .item")) == ["• One"]
      and tab.texts(css(".block .code")) == ["Three"]
    expect set_as(tab, "body").size == 4
  }
}
