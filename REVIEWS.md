# Reviews

## 2027-01-08, of f8ace5e

I worked the built page in Chromium, with real keys, clicks and the clipboard. A "web page" below was opened in another tab, and copied with Ctrl+A and Ctrl+C.

These showed nothing wrong:

- The proved rules, against a model written apart from the code. It had 200 random designs, most with a Largest H1, and every mark agreed at every width. All 278 remedies that were offered cleared their trouble, kept Largest H1, and brought on just what they warned of. For 50 of the designs, the exported CSS gave the preview's sizes, line heights and space below, at three widths each.
- Twenty odd or borderline entries in Largest H1, old and damaged links, a saved design that was cut short, two tabs, and full storage.
- Large articles: 1 MB of prose, 5,000 headings, a 60 KB heading and a 2 MB inline picture. Each paste took under half a second.

I also pasted some 50 odd pieces of HTML, Markdown and plain text, and replaced articles in several ways. The bugs came from those.

### Bugs, worst first

Bugs 2 and 3 use the default design with a narrow ratio of 1.2 and a 560 px column. Their figures are for Liberation Sans, which is what the default heading font is here.

1. **Pasting text over the article in the editor loses it.**
   - Input: under Article, type `# My draft` and a paragraph. Press Ctrl+A, and paste `# Other` as plain text. Look at Preview, and go back to Article.
   - Right: Earlier article brings back "My draft". README.md says "An article that you replace or clear is kept until you close the tab, and Earlier article brings it back." The same steps with a web page that has a heading do keep it.
   - Seen: Earlier article is disabled, Ctrl+Z does nothing, and the draft is in neither local nor session storage. Ctrl+Z only works until you leave the Article tab. A web page of plain paragraphs loses it too. If other articles were replaced before, the button goes round those, and leaves this one out.

2. **A web page's heading loses its no-break spaces, which gives a false "No trouble".**
   - Input: paste the web page `<h1>Getting&nbsp;Started</h1>`.
   - Right: "Headings don't fit" at 320–350 px, as the Markdown `# Getting&nbsp;Started` gets. README.md says that a word doesn't end at a no-break space. Under the exported CSS at 320 px, that page is drawn as "Getting Starte / d".
   - Seen: "No trouble at any width in this range", and the preview draws "Getting / Started".

3. **Words on separate lines of a web page's heading are joined into one, which gives a false finding.**
   - Input: paste the web page `<h1><span style="display:block">Review</span><span style="display:block">Summer Books</span></h1>`, a headline with a kicker.
   - Right: the words "Review", "Summer" and "Books", and no trouble. That's how the page reads, and each word fits under the exported CSS.
   - Seen: the H1 is "ReviewSummer Books". It's marked at 320–361 px, as "“ReviewSummer” in an H1 is 35.04 px wider than the column", with two remedies that shrink the headings. Two spans in a flex row are joined too, so a byline becomes "JaneMay 5".

4. **A paste does nothing after choosing from a drop-down list.**
   - Input: choose "Major third" under the narrow ratio, and then press Ctrl+V with an article on the clipboard. It's the same with the focus on Heading font.
   - Right: the article is replaced. These are README.md's steps 1 and 2, and the page says "Paste your article anywhere". It works with the focus on a slider, a checkbox or a button.
   - Seen: the old article stays, with no message, though the browser does send the paste to the page.

5. **A bulleted item from a web page gets a bullet for each of its paragraphs.**
   - Input: paste the web page `<h1>Hi</h1><ul><li><p>First paragraph.</p><p>Second paragraph.</p></li></ul>`.
   - Right: one item and then a paragraph, as with `<ol>`. README.md says that an item's later paragraphs are drawn at the column's full width.
   - Seen: two bulleted items. Text that follows a nested list in the same item gets a bullet too.

### For the owner to decide

These may be deliberate, but each can mislead. The design is the same as in bugs 2 and 3.

- **Should a heading keep its `<br>`s?** They become spaces. `<h1>Eat.<br>Sleep.<br>Code.<br>Ship.<br>Repeat.</h1>` gets "No trouble" with Heading lines at 4, and takes five lines under the exported CSS. Paragraphs that are parted by `<br><br>` run together too.
- **Should a heading in a list or a quotation be judged at its indented width?** README.md says that it's drawn at the full width. `<blockquote><h1>Fundamental</h1></blockquote>`, or the same in an `<li>`, gets "No trouble". The exported CSS draws "Fundamenta / l" at 320 px.
- **Should captions count towards long lines?** Only the body does. At 640 px a caption's lines held 82 to 90 characters, with Longest line at 80 and "No trouble".
- **Should headings be guessed in a web page that has none?** `<p>By Jane Doe</p><ul><li>a</li></ul><p>Read more</p>` gives an H1 and an H2, which are then judged as headings.
- **Should the rest of a blog post's Markdown be read?** An HTML comment, a reference link and its address, and a heading's `{#id}` are all shown as typed. A `# Heading` inside a comment becomes an H1.
- **Should "the same size" mean exactly that?** With Largest H1 at 50, the finding says "At 1212 px, H1 is the same size as H2", and See it shows 50 and 49.95.

The limits that the owner has already accepted are as README.md gives them. For one, `# $1,000-$10,000` gets "No trouble", and is drawn as "$1,000-$10,00 / 0" at 320 px.
