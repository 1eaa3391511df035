# Reviews

## 2027-01-08, of f8ace5e

I worked the built page in Chromium, with real keys, clicks and the clipboard. A "web page" below was opened in another tab, and copied with Ctrl+A and Ctrl+C.

These showed nothing wrong:

- The proved rules, against a model written apart from the code. It had 200 random designs, most with a Largest H1, and every mark agreed at every width. All 278 remedies that were offered cleared their trouble, kept Largest H1, and brought on just what they warned of. For 50 of the designs, the exported CSS gave the preview's sizes, line heights and space below, at three widths each.
- Twenty odd or borderline entries in Largest H1, old and damaged links, a saved design that was cut short, two tabs, and full storage.
- Large articles: 1 MB of prose, 5,000 headings, a 60 KB heading and a 2 MB inline picture. Each paste took under half a second.

I also pasted some 50 odd pieces of HTML, Markdown and plain text, and replaced articles in several ways. The bugs came from those.

### Bugs, worst first

Bugs 2 and 3 use the default design with a narrow ratio of 1.2 and a 560 px column. Their figures are for Liberation Sans, which is what the default heading font is here.

1. **Pasting text over the article in the editor loses it.**
   - Input: under Article, type `# My draft` and a paragraph. Press Ctrl+A, and paste `# Other` as plain text. Look at Preview, and go back to Article.
   - Right: Earlier article brings back "My draft". README.md says "An article that you replace or clear is kept until you close the tab, and Earlier article brings it back." The same steps with a web page that has a heading do keep it.
   - Seen: Earlier article is disabled, Ctrl+Z does nothing, and the draft is in neither local nor session storage. Ctrl+Z only works until you leave the Article tab. A web page of plain paragraphs loses it too. If other articles were replaced before, the button goes round those, and leaves this one out.

2. **A web page's heading loses its no-break spaces, which gives a false "No trouble".**
   - Input: paste the web page `<h1>Getting&nbsp;Started</h1>`.
   - Right: "Headings don't fit" at 320–350 px, as the Markdown `# Getting&nbsp;Started` gets. README.md says that a word doesn't end at a no-break space. Under the exported CSS at 320 px, that page is drawn as "Getting Starte / d".
   - Seen: "No trouble at any width in this range", and the preview draws "Getting / Started".

3. **Words on separate lines of a web page's heading are joined into one, which gives a false finding.**
   - Input: paste the web page `<h1><span style="display:block">Review</span><span style="display:block">Summer Books</span></h1>`, a headline with a kicker.
   - Right: the words "Review", "Summer" and "Books", and no trouble. That's how the page reads, and each word fits under the exported CSS.
   - Seen: the H1 is "ReviewSummer Books". It's marked at 320–361 px, as "“ReviewSummer” in an H1 is 35.04 px wider than the column", with two remedies that shrink the headings. Two spans in a flex row are joined too, so a byline becomes "JaneMay 5".

4. **A paste does nothing after choosing from a drop-down list.**
   - Input: choose "Major third" under the narrow ratio, and then press Ctrl+V with an article on the clipboard. It's the same with the focus on Heading font.
   - Right: the article is replaced. These are README.md's steps 1 and 2, and the page says "Paste your article anywhere". It works with the focus on a slider, a checkbox or a button.
   - Seen: the old article stays, with no message, though the browser does send the paste to the page.

5. **A bulleted item from a web page gets a bullet for each of its paragraphs.**
   - Input: paste the web page `<h1>Hi</h1><ul><li><p>First paragraph.</p><p>Second paragraph.</p></li></ul>`.
   - Right: one item and then a paragraph, as with `<ol>`. README.md says that an item's later paragraphs are drawn at the column's full width.
   - Seen: two bulleted items. Text that follows a nested list in the same item gets a bullet too.

### For the owner to decide

These may be deliberate, but each can mislead. The design is the same as in bugs 2 and 3.

- **Should a heading keep its `<br>`s?** They become spaces. `<h1>Eat.<br>Sleep.<br>Code.<br>Ship.<br>Repeat.</h1>` gets "No trouble" with Heading lines at 4, and takes five lines under the exported CSS. Paragraphs that are parted by `<br><br>` run together too.
- **Should a heading in a list or a quotation be judged at its indented width?** README.md says that it's drawn at the full width. `<blockquote><h1>Fundamental</h1></blockquote>`, or the same in an `<li>`, gets "No trouble". The exported CSS draws "Fundamenta / l" at 320 px.
- **Should captions count towards long lines?** Only the body does. At 640 px a caption's lines held 82 to 90 characters, with Longest line at 80 and "No trouble".
- **Should headings be guessed in a web page that has none?** `<p>By Jane Doe</p><ul><li>a</li></ul><p>Read more</p>` gives an H1 and an H2, which are then judged as headings.
- **Should the rest of a blog post's Markdown be read?** An HTML comment, a reference link and its address, and a heading's `{#id}` are all shown as typed. A `# Heading` inside a comment becomes an H1.
- **Should "the same size" mean exactly that?** With Largest H1 at 50, the finding says "At 1212 px, H1 is the same size as H2", and See it shows 50 and 49.95.

The limits that the owner has already accepted are as README.md gives them. For one, `# $1,000-$10,000` gets "No trouble", and is drawn as "$1,000-$10,00 / 0" at 320 px.

## 2027-01-08, a second review, of acbce00

The code is as the first review found it, so its bugs and questions still stand, and aren't repeated. I worked the built page in Chromium in the same way, and a "web page" means the same.

These showed nothing wrong, apart from what's listed below:

- The controls: odd entries in the number fields and the screen width, the sliders, the ruler, the sheet's edge, Sweep, and 151 Undos in a row. "See it" scrolled to its heading in a long article, from another tab of the page, and at a phone's size.
- Links with Back and Forward, Escape, a query, no padding, or a percent-encoded `=`.
- The table and the CSS, as they're copied after a change. The exported CSS kept the grid round 15 of 17 other pieces of markup, at three widths. `<menu>` and `<big>` put it off by up to 2 px, and README.md promises neither.
- The tints, against the lines that the preview draws, for ten headlines at 51 widths. They had Russian, Greek, German, French, Arabic, Hebrew, Vietnamese, emoji and tabs.
- Changing the design under articles of up to 1 MB or 5,000 headings, most with a range of 200–3840 px. No change took 2 seconds. Only a made-up paragraph of 20,000 unclosed links was slow, at 9 seconds for a paste or a key.

### Bugs, worst first

Findings are for the default design with a narrow ratio of 1.2 and a 560 px column, in Liberation Sans.

1. **A plain-text headline runs into the line below it, which gives a false "No trouble".**
   - Input: paste two lines of plain text, `Why Your Home Internet Keeps Dropping and What You Can Do About It` and `A router is a small computer, and it gets tired.`
   - Right: an H1 that doesn't fit at 320–480 px, where it takes up to 8 lines. That's what it gets with a blank line between them. README.md says that "a short line with no closing punctuation is taken for a heading", and a shorter headline needs no blank line.
   - Seen: one paragraph of body text, and "No trouble". `Troubleshooting` over `iPhone owners often ask us this.` goes the same way, though over `Phone owners often ask us this.` it's an H1, and is marked at 320–382 px.

2. **Ctrl+Z in the editor joins two articles into one.**
   - Input: paste `# My draft` and a paragraph `My words.` Under Article, press Ctrl+A and Backspace. Paste the web page `<h1>Other</h1><p>Their words.</p>` there, and press Ctrl+Z.
   - Right: nothing changes, since README.md says that Ctrl+Z can't undo that paste. Or else the editor goes back to a text that it once had.
   - Seen: the article is "Other", "Their words.", "My draft" and "My words.", with two H1s. It's saved like that, and the "Undo the paste" button goes. Likewise, delete the whole sample, press Use the sample, and press Ctrl+Z in the editor: the sample is there twice.

3. **A web page's heading is split into a heading for each block in it, which gives a false "No trouble".**
   - Input: paste the web page `<h1><div>Big Ideas for Small Screens</div><div>and How to Make Them Work</div></h1>`.
   - Right: one H1 that doesn't fit. Under the exported CSS it takes 6 lines at 320 px, and Heading lines is 4. The same words without the `<div>`s are marked at 320–399 px.
   - Seen: two H1s, and "No trouble". A `<figcaption>` with two `<p>`s is split too, and its one picture is drawn twice.

4. **A web page's heading loses its `<wbr>`, which gives a false finding.**
   - Input: paste the web page `<h1>Micro<wbr>transactions</h1>`. That tag is a usual cure for a word that doesn't fit.
   - Right: no trouble. The exported CSS draws "Micro / transactions" at 320 px. The page does follow a soft hyphen or a zero-width space.
   - Seen: it's marked at 320–424 px, as "“Microtransactions” in an H1 is 84.34 px wider than the column", with two remedies that shrink the headings.

5. **Text that's only for screen readers becomes part of a heading's word, which gives a false finding.**
   - Input: paste the web page `<h2>Installation<span style="position:absolute;width:1px;height:1px;overflow:hidden;clip:rect(0,0,0,0)">Permalink</span></h2>`. That's the usual "sr-only" style.
   - Right: no trouble, since the page shows only "Installation".
   - Seen: the H2 is "InstallationPermalink", and is marked at 320–409 px, with two remedies.

6. **Pasting a web page's headline over your own leaves a stray "#" in the article.**
   - Input: under Article, with `# Old title` and a paragraph, select "Old title". Paste the web page `<h1>New title</h1>`.
   - Right: the H1 "New title", and then the paragraph.
   - Seen: the preview begins with a paragraph that says "#", above the H1.

### For the owner to decide

The design is the same. The first three give a misleading all-clear.

- **Should inline code in a heading be measured in its own font?** README.md says that the preview leaves it in its line's font. ``# Using `localStorage` `` gets "No trouble", and the exported CSS draws "localStora / ge" at 320 px.
- **Should a heading that a web page shows in capitals be pasted in capitals?** `<h1 style="text-transform:uppercase">Fundamental</h1>` gets "No trouble". With that style and the exported CSS, it's drawn as "FUNDAMENT / AL" at 320 px.
- **Should guessed headings outlast a paste into the editor?** Plain text headed "Troubleshooting" is marked at 320–382 px. Paste the web page `<h2>More</h2><p>Their words.</p>` at its end, and it's all Markdown, so the headline becomes body text and there's "No trouble".
- **Should replaced work outlast the tab that replaced it?** Replace the article in a second tab, and close that. The first tab, still open, shows the new one, and its Earlier article doesn't have the old. A design goes the same way after "Open it" on a link in a second tab. A preset asks nothing, and after a reload Undo can't bring back the design that it replaced.
- **Should Ctrl+Z undo the last thing that you did?** After a paste outside the editor, it keeps the new article and takes back the last change to the design, with no message. In a number field that you haven't typed in, with the Article tab open, it takes back your typing in the article.
- **Should a word that's copied from a heading be pasted as a word?** "Kubernetes", copied from the middle of an `<h1>` and pasted into a sentence, splits the paragraph and becomes an H1.
- **Should the other headings come back within one drag?** Drag H1's step from 5 to 0 and back without letting go, and H2 to H5 are left on step 0. Undo brings them back.
- **Should the CSS tab say that the rules assume a 16 px root?** Only README.md does. On a site with the common `html { font-size: 62.5% }`, the body is 13.75 px at 1440 px, where the table says 22.
