import json
import random
import test_tabs { BrowserTab, css, wait }
import ../rules/examples { plain }
import ../state/fonts { Fonts }
import ./driving { EvenFonts, open_with, paste_anywhere, set_as }

with test_tabs, Fonts = EvenFonts {}

const sample_title = "The Long Way Back to the Margin"

test "an article that's typed is counted, previewed and kept" {
  tab = open_with(plain)
  tab.click("Article")
  tab.type("Your article", "# Tides\nThey <b>rise.\n\nThey fall.\nCaption: Low water")
  expect tab.texts(css("#contents")) == ["7 words: 1 × H1, 2 × Body, 1 × Caption"]
  tab.reload()
  expect set_as(tab, "h1") == ["Tides"] and set_as(tab, "caption") == ["Low water"]
  expect set_as(tab, "body") == ["They <b>rise.", "They fall."]
}

test "a paste anywhere replaces the article, which can be brought back even after a second paste" {
  tab = open_with(plain)
  tab.click("Table")
  for _ in 0..2 { paste_anywhere(tab, "Tides\r\nThey rise.") }
  expect set_as(tab, "h1") == ["Tides"]
  tab.click("Bring it back")
  expect set_as(tab, "h1") == [sample_title]
}

test "an article outlasts two stray pastes, their notice and a reload" {
  tab = open_with(plain)
  tab.click("Article")
  tab.type("Your article", "# Mine")
  for stray in ["16", "1.25"] { paste_anywhere(tab, stray) }
  wait(1m)
  tab.reload()
  tab.click("Article")
  for _ in 0..2 { tab.click("Earlier article") }
  expect tab.value("Your article") == "# Mine"
}

type Move = paste | paste_over | add_words | clear | use_sample | bring_back | earlier | reload

// This runs in Chromium, where one long run costs much less than many short ones.
test "whatever replaced an article, it can be had again" {
  set_time_limit(120s)
  var dice = random.new(1)
  moves = List.filled_by(70, _ => Move.all[dice.below(Move.all.size)])
  tab = open_with(plain)
  tab.click("Article")
  var made = Set.of([tab.value("Your article")])
  for i, move in moves {
    before = tab.value("Your article")
    match move {
      :paste => paste_anywhere(tab, "Pasted {i}")
      :paste_over => {
        tab.press_in("Your article", "ctrl+a")
        tab.paste("Your article", "Page {i}", html: "<h1>Page {i}</h1>")
      }
      :add_words => {
        tab.paste("Your article", "Added {i}")
        _ = made.swap_remove(before)
      }
      :clear => press_if_offered(tab, "Clear")
      :use_sample => press_if_offered(tab, "Use the sample")
      :bring_back => press_if_offered(tab, "Bring it back")
      :earlier => press_if_offered(tab, "Earlier article")
      :reload => tab.reload()
    }

    if move is :paste | :reload { tab.click("Article") }
    made.add(tab.value("Your article"))
  }

  var found = Set<Text>()
  for _ in 0..made.size {
    found.add(tab.value("Your article"))
    press_if_offered(tab, "Earlier article")
  }

  for text in made { expect text.is_empty() or found.has(text) }
}

fn press_if_offered(tab: BrowserTab, button: Str) {
  if tab.count(button) == 1 and tab.is_enabled(button) { tab.click(button) }
}

test "a paste into a setting, or of nothing, leaves the article alone" {
  tab = open_with(plain)
  tab.paste("Minimum size", "1")
  paste_anywhere(tab, " ")
  expect set_as(tab, "h1") == [sample_title]
}

test "a paste after choosing from a drop-down list replaces the article, and not the design" {
  tab = open_with(plain)
  for (list, choice) in [
    ("Narrow ratio by name", "Minor third"),
    ("Wide ratio by name", "Major third"),
    ("Heading font", "Monospace"),
    ("Body font", "Monospace"),
  ] {
    tab.type(list, choice)
    design = tab.stored(:local, "design")
    tab.paste(list, "# Other {list}")
    expect set_as(tab, "h1") == ["Other {list}"] and tab.stored(:local, "design") == design
  }
}

test "wherever Tab puts the focus, a paste goes into that field or else replaces the article" {
  set_time_limit(120s)
  tab = open_with(plain)
  focused = css(":focus")
  var lists = Set<Text>()
  tab.focus("Presets")
  for i in 0..80 {
    if tab.count(focused) == 1 {
      is_typed_in = tab.count(css("input:not([type]):focus")) == 1
      if tab.count(css("select:focus")) == 1 { lists.add(tab.name_of(focused)) }
      tab.paste(focused, "Paste {i}")
      expect (set_as(tab, "h1") == ["Paste {i}"]) != is_typed_in
      if is_typed_in { expect tab.value(focused).contains("Paste {i}") }
    }

    tab.press("tab")
  }

  expect lists.size == tab.count(css("select"))
}

test "a number that's pasted over a setting's goes there" {
  tab = open_with(plain)
  tab.press_in("Narrow base", "ctrl+a")
  tab.paste("Narrow base", "18")
  expect tab.value("Narrow base") == "18" and set_as(tab, "h1") == [sample_title]
}

test "a paste from a web page keeps its headings and captions" {
  tab = open_with(plain)
  html = "<style>x</style><h3>Low <i>tide</i></h3><ul><li><p>Mud</p></ul><p>A<br>B<figcaption>Mull"
  paste_anywhere(tab, "Low tide", html: html)
  expect set_as(tab, "h3") == ["Low tide"]
  tab.click("Article")
  expect tab.value("Your article") == "### Low tide\n\n- Mud\n\nA B\n\nCaption: Mull"
}

test "a paste from a web page goes in at the caret" {
  tab = open_with(plain)
  paste_anywhere(tab, "One\r\ncafé")
  tab.click("Article")
  tab.press_in("Your article", "ctrl+end")
  tab.paste("Your article", "Next", html: "<h2>Next</h2>")
  expect tab.value("Your article") == "One\ncafé\n\n## Next\n\n"
}

test "an empty article says what to do, and an edit withdraws the offer to bring the old one back" {
  tab = open_with(plain)
  tab.click("Article")
  tab.click("Clear")
  tab.click("Preview")
  expect tab.has_text(css(".sheet"), "There’s no article yet.") and tab.is_visible("Bring it back")
  tab.click("Article")
  tab.type("Your article", "New")
  expect not tab.is_visible("Bring it back")
  tab.click("Use the sample")
  expect tab.value("Your article").contains(sample_title)
}

test "the page still works when nothing can be saved" {
  tab = open_with(plain)
  tab.set_storage_full(true)
  paste_anywhere(tab, "# Tides")
  tab.type("H1 step", "-1")
  expect set_as(tab, "h1") == ["Tides"] and tab.value("H2 step") == "-1"
}

test "a block of code in Markdown is body text, without its fences or their label" {
  tab = open_with(plain)
  paste_anywhere(tab, "# Setup\n\n```sh\n# install it\nnpm i\n```\n\nDone.")
  expect set_as(tab, "h1") == ["Setup"]
  expect set_as(tab, "body") == ["# install it npm i", "Done."]
}

test "a block of code from a web page is body text, even if the page has no heading" {
  tab = open_with(plain)
  paste_anywhere(tab, "Setup\n# install it", html: "<h1>Setup</h1><pre># install it</pre>")
  expect set_as(tab, "h1") == ["Setup"] and set_as(tab, "body") == ["# install it"]
  paste_anywhere(tab, "# run it", html: "<pre># run it</pre>")
  expect set_as(tab, "h1").is_empty() and set_as(tab, "body") == ["# run it"]
}

test "highlighted code keeps its lines and indents, and the preview draws them" {
  tab = open_with(plain)
  tab.type("Ruler", "400")
  paste_anywhere(
    tab,
    "",
    html: "<pre>a<br>  <b>b</b><div>c</div><div>d\n</div><style>e</style></pre>",
  )
  expect tab.bounding_box(css(".block")).height == 4.0 * 24.0
  tab.click("Article")
  expect tab.value("Your article") == "```\na\n  b\nc\nd\n```"
}

test "code that's pasted inside a fence gets no fence of its own" {
  tab = open_with(plain)
  paste_anywhere(tab, "```\n")
  tab.click("Article")
  tab.press_in("Your article", "ctrl+end")
  tab.paste("Your article", "# a", html: "<pre># a</pre>")
  expect tab.value("Your article") == "```\n# a"
}

test "inline code from a web page isn't taken for a mark" {
  tab = open_with(plain)
  paste_anywhere(tab, "# a is a comment.", html: "<p><code># a</code> is a comment.</p>")
  expect set_as(tab, "body") == ["# a is a comment."]
}

test "a phrase with inline code doesn't break the line that it's pasted into" {
  tab = open_with(plain)
  paste_anywhere(tab, "Now")
  tab.click("Article")
  tab.press_in("Your article", "ctrl+end")
  tab.paste("Your article", " call _a", html: " call <code>_a</code>")
  expect tab.value("Your article") == "Now call `_a`"
}

test "a numbered list from a web page keeps its numbers, even if the page has no heading" {
  tab = open_with(plain)
  list = `<ol start="3"><li>Open it.</li><li>Run it.</li></ol>`
  paste_anywhere(tab, "Setup", html: "<h1>Setup</h1>{list}<pre># install it</pre>")
  expect set_as(tab, "h1") == ["Setup"] and tab.texts(css(".item span")) == ["3.", "4."]
  expect set_as(tab, "body")[2..] == ["# install it"]
  paste_anywhere(tab, "Mud", html: "<ol><li>Mud</ol>")
  expect tab.texts(css(".item span")) == ["1."]
}

test "a paste from a web page over the whole article can be undone" {
  tab = open_with(plain)
  tab.click("Article")
  tab.type("Your article", "# Mine")
  for (html, markdown) in [("<h2>Next</h2>", "## Next\n\n"), ("<code>Next</code>", "`Next`")] {
    tab.press_in("Your article", "ctrl+a")
    tab.paste("Your article", "Next", html: html)
    expect tab.value("Your article") == markdown
    tab.click("Undo the paste")
    expect tab.value("Your article") == "# Mine"
  }

  tab.reload()
  expect set_as(tab, "h1") == ["Mine"]
}

test "a carriage return in the article doesn't misplace a later paste" {
  tab = open_with(plain)
  paste_anywhere(tab, "One\r\r\ncafé")
  tab.click("Article")
  tab.press_in("Your article", "ctrl+end")
  tab.paste("Your article", "Next", html: "<h2>Next</h2>")
  expect tab.value("Your article") == "One\n\ncafé\n\n## Next\n\n"
}

test "whatever ends its lines, and however it came, the article is what the editor shows" {
  ending = each("\r\n", "\r", "\r\r\n")
  source = "# One{ending}café"
  tab = open_with(plain)
  match each("saved", "text", "page") {
    "saved" => tab.store(:local, "article", json.encode(source))
    "text" => paste_anywhere(tab, source)
    else =>
      paste_anywhere(tab, "", html: "<h1>One</h1><pre>a{ending.replace("\r", "&#13;")}b</pre>café")
  }

  expect set_as(tab, "h1") == ["One"]
  tab.click("Article")
  shown = tab.value("Your article")
  tab.press_in("Your article", "ctrl+end")
  tab.paste("Your article", "c", html: "<code>c</code>")
  expect tab.value("Your article") == "{shown}`c`"
}

test "a web page's words aren't taken for Markdown" {
  tab = open_with(plain)
  paste_anywhere(tab, "", html: "<h1>Stay</h1><p># of guests: 2</p><p>A 5* hotel, __new__</p>")
  expect set_as(tab, "h1") == ["Stay"]
  expect set_as(tab, "body") == ["# of guests: 2", "A 5* hotel, __new__"]
}

test "a web page's bullets and captions are kept, even if it has no heading" {
  tab = open_with(plain)
  paste_anywhere(tab, "Milk\nEggs\nA stall", html: "<ul><li>Milk<li>Eggs</ul><figcaption>A stall")
  expect tab.texts(css(".item span")) == ["•", "•"] and set_as(tab, "caption") == ["A stall"]
}

test "each kind of block is read the same with a heading before it or without" {
  tab = open_with(plain)
  for opening in [
    "<ul><li>", "<ol><li>", "<blockquote>", "<figcaption>", "<table><caption>", "<pre>", "<h6>",
  ] {
    paste_anywhere(tab, "Top\nMilk", html: "<h1>Top</h1>{opening}Milk")
    expected = tab.texts(css(".block"))
    paste_anywhere(tab, "Milk", html: "{opening}Milk")
    expect tab.texts(css(".block")) == expected[1..]
  }
}

test "words that a browser puts on separate lines are separate blocks, and no others are" {
  blocks = "address article aside center dd details div dl dt fieldset figure footer form header"
    + " hgroup legend main menu nav ol p search section summary ul"
  inlines = "a abbr b cite del em font i ins label mark my-widget q s small span sub sup time u"
  tab = open_with(plain)
  for tag in "{blocks} {inlines}".words() {
    paste_anywhere(tab, "", html: "<h1>{tag}</h1>a<{tag}>b</{tag}>c<hr>d")
    expected = if blocks.words().list().has(tag) { "a, b, c, d" } else { "abc, d" }
    expect tab.texts(css(".block p")).join(", ") == "{tag}, {expected}"
  }
}

test "a paste from a web page leaves the indent of the code after it" {
  tab = open_with(plain)
  paste_anywhere(tab, "    # install it\n\n## Done")
  tab.click("Article")
  tab.press_in("Your article", "ctrl+home")
  tab.paste("Your article", "Setup", html: "<h1>Setup</h1>")
  expect tab.value("Your article") == "# Setup\n\n    # install it\n\n## Done"
}

test "a web page's backslashes and ampersands stay, even if it has only paragraphs" {
  tab = open_with(plain)
  for heading in ["<h1>T</h1>", ""] {
    paste_anywhere(tab, `a \* b &amp; c.`, html: "{heading}<p>a \\* b &amp;amp; c.</p>")
    expect set_as(tab, "body") == [`a \* b &amp; c.`]
  }
}

test "Markdown is still read if it's copied from a code editor or a document" {
  tab = open_with(plain)
  paste_anywhere(tab, "*Q*&amp;A.", html: `<div style="white-space: pre;">*Q*&amp;amp;A.</div>`)
  expect set_as(tab, "body") == ["Q&A."]
  paste_anywhere(tab, "## Q&amp;A", html: "<p>## Q&amp;amp;A</p>")
  expect set_as(tab, "h2") == ["Q&A"]
}

test "a web page of plain paragraphs keeps the no-break spaces that its plain text has lost" {
  set_time_limit(120s)
  html = "<p>Getting&nbsp;Started<br>Getting Started.&nbsp;</p><img alt=Map><p>&nbsp;</p>"
    + "<p>-&nbsp;It’s <b>10</b>&nbsp;km<span>&nbsp;</span><i>off</i>.</p>"
  text = "Getting Started\nGetting Started. \nMap\n \n- It’s 10 km off."
  expected = "Getting\u{a0}Started\nGetting Started. \nMap\n \n- It’s 10\u{a0}km off."
  tab = open_with(plain)
  paste_anywhere(tab, text, html: html)
  tab.click("Article")
  expect tab.value("Your article") == expected
  tab.click("Clear")
  tab.paste("Your article", text, html: html)
  expect tab.value("Your article") == expected
}

test "a code editor's no-break spaces are ordinary ones" {
  tab = open_with(plain)
  paste_anywhere(tab, "Low tide", html: `<div style="white-space: pre;">Low&nbsp;tide</div>`)
  tab.click("Article")
  expect tab.value("Your article") == "Low tide"
}
