// What a pasted web page is read as. state/rich_paste.tests tries generated ones, with no browser.
import test_tabs { css }
import ../rules/examples { plain, settled }
import ../state/fonts { Fonts }
import ./driving { EvenFonts, marks, misfits_at, open_fresh, open_with, paste_anywhere, set_as }

with test_tabs, Fonts = EvenFonts { regular: 0.4, bold: 0.6 }

test "a paste from a web page keeps its headings and captions" {
  tab = open_with(plain)
  html = "<style>x</style><h3>Low <i>tide</i></h3><ul><li><p>Mud</p></ul><p>A<br>B<figcaption>Mull"
  paste_anywhere(tab, "Low tide", html: html)
  expect set_as(tab, "h3") == ["Low tide"]
  tab.click("Article")
  expect tab.value("Your article") == "### Low tide\n\n- Mud\n\nA B\n\nCaption: Mull"
}

test "a web page's bullets and captions are kept, even if it has no heading" {
  tab = open_with(plain)
  paste_anywhere(tab, "Milk\nEggs\nA stall", html: "<ul><li>Milk<li>Eggs</ul><figcaption>A stall")
  expect tab.texts(css(".item span")) == ["•", "•"] and set_as(tab, "caption") == ["A stall"]
}

test "a numbered list from a web page keeps its numbers, even if the page has no heading" {
  tab = open_with(plain)
  list = `<ol start="3"><li>Open it.</li><li>Run it.</li></ol>`
  paste_anywhere(tab, "Setup", html: "<h1>Setup</h1>{list}<pre># install it</pre>")
  expect set_as(tab, "h1") == ["Setup"] and tab.texts(css(".item span")) == ["3.", "4."]
  expect set_as(tab, "body")[2..] == ["# install it"]
  paste_anywhere(tab, "Mud", html: "<ol><li>Mud</ol>")
  expect tab.texts(css(".item span")) == ["1."]
}

test "a table gives its caption, and a paragraph for each row" {
  tab = open_fresh()
  rows = "<tr><th>Port</th><th>High</th></tr><tr><td>Oban</td><td>6:10</td></tr>"
  html = "<h1>Tides</h1><table><caption>May</caption>{rows}</table>"
  paste_anywhere(tab, "Tides\nMay\nPort\tHigh\nOban\t6:10", html: html)
  expect set_as(tab, "h1") == ["Tides"] and set_as(tab, "caption") == ["May"]
  expect set_as(tab, "body") == ["Port High", "Oban 6:10"]
}

test "each kind of block is read the same with a heading before it or without" {
  tab = open_with(plain)
  for opening in [
    "<ul><li>", "<ol><li>", "<blockquote>", "<figcaption>", "<table><caption>", "<pre>", "<h6>",
  ] {
    paste_anywhere(tab, "Top\nMilk", html: "<h1>Top</h1>{opening}Milk")
    expected = tab.texts(css(".block"))
    paste_anywhere(tab, "Milk", html: "{opening}Milk")
    expect tab.texts(css(".block")) == expected[1..]
  }
}

test "words that a browser puts on separate lines are separate blocks, and no others are" {
  blocks = "address article aside center dd details div dl dt fieldset figure footer form header"
    + " hgroup legend main menu nav ol p search section summary ul"
  inlines = "a abbr b cite del em font i ins label mark my-widget q s small span sub sup time u"
  tab = open_with(plain)
  for tag in "{blocks} {inlines}".words() {
    paste_anywhere(tab, "", html: "<h1>{tag}</h1>a<{tag}>b</{tag}>c<hr>d")
    expected = if blocks.words().list().has(tag) { "a, b, c, d" } else { "abc, d" }
    expect tab.texts(css(".block p")).join(", ") == "{tag}, {expected}"
  }
}

test "words that a web page's styles set apart are separate, and a word with emphasis is one" {
  tab = open_with(settled)
  block = `<span style="display:block">`
  paste_anywhere(tab, "", html: "<h1>{block}Review</span>{block}Summer Books</span></h1>")
  expect set_as(tab, "h1") == ["Review Summer Books"] and marks(tab).is_empty()
  byline = `<div style="display:flex"><span>Jane</span><span>May 5</span></div>`
  paste_anywhere(tab, "", html: "<h1>Hi</h1>{byline}")
  expect set_as(tab, "body") == ["Jane May 5"]
  paste_anywhere(tab, "", html: "<h1>Trouble<em>shooting</em></h1>")
  expect marks(tab) == misfits_at(["320–445", "1219–1440"])
}

test "a block of code from a web page is body text, even if the page has no heading" {
  tab = open_with(plain)
  paste_anywhere(tab, "Setup\n# install it", html: "<h1>Setup</h1><pre># install it</pre>")
  expect set_as(tab, "h1") == ["Setup"] and set_as(tab, "body") == ["# install it"]
  paste_anywhere(tab, "# run it", html: "<pre># run it</pre>")
  expect set_as(tab, "h1").is_empty() and set_as(tab, "body") == ["# run it"]
}

test "highlighted code keeps its lines and indents, and the preview draws them" {
  tab = open_with(plain)
  tab.type("Ruler", "400")
  paste_anywhere(
    tab,
    "",
    html: "<pre>a<br>  <b>b</b><div>c</div><div>d\n</div><style>e</style></pre>",
  )
  expect tab.bounding_box(css(".block")).height == 4.0 * 24.0
  tab.click("Article")
  expect tab.value("Your article") == "```\na\n  b\nc\nd\n```"
}

test "inline code from a web page isn't taken for a mark" {
  tab = open_with(plain)
  paste_anywhere(tab, "# a is a comment.", html: "<p><code># a</code> is a comment.</p>")
  expect set_as(tab, "body") == ["# a is a comment."]
}

test "a web page's words aren't taken for Markdown" {
  tab = open_with(plain)
  paste_anywhere(tab, "", html: "<h1>Stay</h1><p># of guests: 2</p><p>A 5* hotel, __new__</p>")
  expect set_as(tab, "h1") == ["Stay"]
  expect set_as(tab, "body") == ["# of guests: 2", "A 5* hotel, __new__"]
}

test "a web page's backslashes and ampersands stay, even if it has only paragraphs" {
  tab = open_with(plain)
  for heading in ["<h1>T</h1>", ""] {
    paste_anywhere(tab, `a \* b &amp; c.`, html: "{heading}<p>a \\* b &amp;amp; c.</p>")
    expect set_as(tab, "body") == [`a \* b &amp; c.`]
  }
}

test "Markdown is still read if it's copied from a code editor or a document" {
  tab = open_with(plain)
  paste_anywhere(tab, "*Q*&amp;A.", html: `<div style="white-space: pre;">*Q*&amp;amp;A.</div>`)
  expect set_as(tab, "body") == ["Q&A."]
  paste_anywhere(tab, "## Q&amp;A", html: "<p>## Q&amp;amp;A</p>")
  expect set_as(tab, "h2") == ["Q&A"]
}

test "a web page's no-break space is marked as Markdown's is, wherever it's pasted" {
  set_time_limit(120s)
  (text, html) = ("Getting Started", "<h1>Getting&nbsp;Started</h1>")
  expected = misfits_at(["320–445", "1219–1440"])
  tab = open_with(settled)
  paste_anywhere(tab, text, html: html)
  expect marks(tab) == expected
  tab.reload()
  expect marks(tab) == expected
  tab.click("Article")
  tab.click("Clear")
  tab.paste("Your article", text, html: html)
  expect marks(tab) == expected
}

test "a web page's ordinary spaces stay ordinary, and its blank paragraphs go" {
  tab = open_with(settled)
  for space in [" ", "<span>&nbsp;</span>"] {
    paste_anywhere(tab, "Getting Started", html: "<h1>Getting{space}<em>Started</em></h1>")
    expect marks(tab).is_empty() and tab.count(css(".all-clear")) == 1
  }

  paste_anywhere(tab, "Hi\n \n\nWords.", html: "<h1>Hi</h1><p>&nbsp;</p><p>Words.</p>")
  tab.click("Article")
  expect tab.value("Your article") == "# Hi\n\nWords."
}

test "a web page of plain paragraphs keeps the no-break spaces that its plain text has lost" {
  set_time_limit(120s)
  html = "<p>Getting&nbsp;Started<br>Getting Started.&nbsp;</p><img alt=Map><p>&nbsp;</p>"
    + "<p>-&nbsp;It’s <b>10</b>&nbsp;km<span>&nbsp;</span><i>off</i>.</p>"
  text = "Getting Started\nGetting Started. \nMap\n \n- It’s 10 km off."
  expected = "Getting\u{a0}Started\nGetting Started. \nMap\n \n- It’s 10\u{a0}km off."
  tab = open_with(plain)
  paste_anywhere(tab, text, html: html)
  tab.click("Article")
  expect tab.value("Your article") == expected
  tab.click("Clear")
  tab.paste("Your article", text, html: html)
  expect tab.value("Your article") == expected
}

test "a code editor's no-break spaces are ordinary ones" {
  tab = open_with(plain)
  paste_anywhere(tab, "Low tide", html: `<div style="white-space: pre;">Low&nbsp;tide</div>`)
  tab.click("Article")
  expect tab.value("Your article") == "Low tide"
}
