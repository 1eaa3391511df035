# Fluid Type Scale

Text sizes that look right on a laptop often fail on a phone. This web page lets you design a type scale and preview your own article in it at any screen width. It finds the widths where headings collapse together or don't fit, or lines grow too long, and it gives you a table of sizes and the CSS.

It has no server, so your design and your article stay in your browser. It's written in Stet, whose pages are experimental, and it has only been tried in Chromium.

## Running it

You need Stet, and Node 22.15 or later. Run this in the project's folder, and open the address that it prints:

    stet run --watch

## From an article to its CSS

This example starts from the design that a first visit has. If you've changed that, choose First draft under Presets.

**1. Paste your article anywhere on the page.** It can come from a web page, a document or Markdown. Copy this one as plain text, since a web page's block of code would be pasted as code:

```
# Low Tide

## When to go

Walk out an hour before low water, and come back when the gulls do.
```

**2. Find the trouble.** Drag the ruler, or press Sweep, to see the article at each width. Each mark on the ruler has a finding that says where it's worst. Here the first is "Headings collapse", at 320–574 px. Press "See it at 320 px", and the H1 is 27.38 px and the H2 is 24.89, which are hard to tell apart.

**3. Mend it.** For headings and long lines, a finding usually has a button that mends it, called a remedy. Press "Set the narrow ratio to 1.15". The mark goes, and the two headings become 34.19 and 29.73 px. Your fonts may also give "Lines run long", whose remedy narrows the column.

You can also start from a preset, or work by hand. Choose a base size and a ratio for a narrow screen and a wide one, and put the headings, the body and the captions on steps.

**4. Take it away.** The Table tab has the lengths in pixels, from the narrow screen to the wide one, as Markdown or CSV. Its first row is now this:

| Text | Step | Size | Line height | Space above | Space below |
|-|-|-|-|-|-|
| H1 | 5 | 34.19 → 67.14 | 40 → 76 | 44 → 84 | 16 → 32 |

In the CSS tab, press Download CSS. Add type-scale.css to your site, and give `class="article"` to the element that holds the text. Its rule for the H1 begins like this:

```css
.article h1 {
  /* H1 is step 5, from 34.19px to 67.14px. */
  --size: calc(2.136875rem + 2.059375 * var(--fluid));
```

## What is proved

**The lengths.** These hold for every design, at every whole width from 200 to 3840 px:

- A higher heading is never smaller than a lower one, so no remedy makes it so.
- No text is smaller than the chosen minimum.
- A heading of any level that the scale would make larger than Largest H1 is that size, or the minimum if that's larger. Largest H1 changes no other size.
- With the baseline grid on, every line height, and the space above and below each block, is a whole number of grid units.
- A line height is never less than its text's size.
- On each of the two screens, a step's size is the base times the ratio to the power of the step, to within 0.0053 px. Between them it follows a straight line, to within a millionth of a pixel, and beyond them it's level. Only the minimum and Largest H1 take a size off that line.
- Each line height and space is its text's size times the leading or gap that you chose for it. On the grid it's the nearest unit to that, and a tie goes up, as does anything within 0.00105 px of one. A line that would then be no taller than its text gets the first unit that's taller.
- A line's length is the most average characters of body text that fit both between the margins and in the widest column. Measuring that character is only tested.

**The findings.** These take your article's headings, its words and their widths as given, since reading and measuring those is only tested. They also go by the full column, though a list or a quotation indents its text.

- The findings cover every width in the chosen range that has their trouble, and no other:
  - Lines are long where more characters of body text fit than your longest line, and short where your shortest doesn't fit. Captions and code aren't checked.
  - Headings collapse where a compared one exceeds the next by less than your gap, allowing 0.01255 px for rounding.
  - Headings don't fit where one of any level has a word wider than the column, or takes more than Heading lines when each line takes as many words as fit.
  - Text is held where the minimum changes any size, after Largest H1 is applied.
- Two compared headings of the same size always collapse. Two on different steps never do if both ratios give your gap, unless the minimum or Largest H1 changes one of them.
- Largest H1 changes no mark for lines or for held text, unless it's under the minimum.
- The headings that are picked for tinting are just those that don't fit at the previewed width.
- The levels that are listed as not compared are just those that your article has below Levels compared.
- "See it" names a width within its finding. That's where lines are longest or shortest, or where headings are closest, to a tenth of a percent. For held text and headings that don't fit, that it's the worst width is only tested.
- A word that's named as a finding's worst overruns by the most pixels there. A heading is named for its lines only if no word overruns, and then none takes more. That one is always named, and how ties are settled, are only tested.

**The remedies.** These hold of any remedy that's offered. That one is offered when it should be is only tested.

- It changes only the column, or only the ratios and the headings' steps. It never changes Largest H1.
- It clears its trouble across the whole range. That's checked on every call, and one that wouldn't isn't offered.
- It may bring on other trouble, and its warnings give exactly the widths that it would newly mark, for each kind.
- For a collapse, it raises each ratio only to the first step of 0.005, counted from your own ratio, that clears the collapse on that screen. Which headings it moves to other steps, and how far, is only tested.
- For long lines, it narrows the column only to the widest multiple of 10 px that your longest line would fill, wherever lines run long.
- For headings that don't fit, the remedy by ratio leaves the steps. It lowers each ratio only to the first step of 0.005 at which all headings fit on that screen.
- The remedy by steps leaves the ratios. From H1 down, it gives each level the highest step, up to its own, on which its headings fit. A level stays below the one above it, or no higher if they shared a step.

**The settings, and your work.**

- No design can cause a panic in working out its lengths, findings, remedies, chart, table or CSS, and the search for a remedy always ends. Nothing that's typed into a setting can cause one, and nor can decoding a link. A link or a saved design is checked against the settings' limits each time it's read.
- A setting takes just the numbers that are within its limits and its precision, and that keep the narrow screen narrower than the wide one. It changes nothing else in the design. Reading the number from what you typed is only tested.
- Emptying Largest H1 takes the limit off, and nothing else that's typed does.
- Moving a heading to another step takes along just those that it would have passed.
- When your article is set aside, it and every earlier one are still in the list of earlier articles, unless one is blank or is the one that shows next. Noticing that it has to be set aside, and saving that list, are only tested.

## What is only tested

The proofs stop at the numbers. What's written or drawn from them is only tested, and so is the rest of the page.

test/in_chromium.sh has Chromium check these:

- The exported CSS gives the page's lengths from 200 to 3840 px, and keeps the headings' order, the minimum and the grid. It's tried on 19 chosen designs, the presets and 360 generated designs, and once with a reader's text size of 20 px.
- The CSS alone draws some 2,600 generated articles with the table's lines and spacing, on the grid and no smaller than the minimum. Ruby, formulas and form controls keep the minimum too.
- A row of one line, of small print, code, bold or italics, is on the grid and as tall as its text.
- The preview and the CSS put each line of a heading, paragraph, list, nested list, quotation, caption and block of code in the same place.
- For 13 English headlines in all nine fonts, the marks and the tints for headings that don't fit are what the preview draws, unless a line is within 1% of the column's width.
- The words that are pasted from 600 generated blocks are those that Chromium draws apart.

The other tests check these:

- The marks, the worst heading and both remedies for headings that don't fit agree with a slow model, on generated designs.
- The preview, the ruler, the findings, the table, the remedies' buttons and the advice show what they should, and so does the example above.
- A web page's heading has the words and spaces that it would have in Markdown.
- A replaced article can be brought back, and Ctrl+Z in the editor only gives texts that it has had.
- Reading an article, measuring its fonts, saving, Undo and links work, and neither the views nor reading an article panics.

## The other rules, and the known limits

### Sizes and the grid

- The minimum holds even with the grid off. The grid snaps line heights and spacing, but it doesn't shift each font's baseline onto a grid line.
- Largest H1 is a size from 20 to 400 px, with up to two decimals, that stops the headline growing. Empty means no limit. It's empty by default, in the presets, and in designs and links from before it was added.
- Line heights, spacing, findings, remedies and warnings all go by the limited sizes. Reaching Largest H1 isn't trouble, but two compared headings that both reach it collapse. If it's set and a collapse has no remedy, the advice also suggests raising it.
- If Largest H1 is under the minimum, every heading is marked as held at the minimum, and the advice says why.

### Findings and remedies

- The ruler and the findings cover the chosen range. You can preview beyond it, where the sizes stay level.
- Headings collapse where one is less than 15% larger than the next, from H1 to H4. A line is long above 80 characters, and short below 30. All of these are settings. A heading that's smaller than the body isn't marked, and a finding calls two headings the same size if they're within a tenth of a percent.
- "No trouble" names the levels that were compared. If your article has deeper ones, the findings always say so, and a button raises Levels compared to its deepest. That button isn't a remedy and has no warning, and Undo takes it back.
- The average character is that of the first 8,000 bytes of body text, leaving out blocks of code, in the body font as this browser draws it.

These limits can change a finding:

- A device with other fonts gets other line lengths, and other marks.
- Captions aren't checked for long lines, which can give a false "No trouble".

### Headings that don't fit

- Heading lines, which is the most lines that a heading may take, is a setting from 1 to 10. It's 4 by default, in the presets, and in designs and links from before it was added. So in some fonts, Poster's H1 doesn't fit the sample article on the widest screens.
- Headings are measured in the heading font, bold, as this browser draws it. An exact fit is a fit, a space at a line's end takes no room, and a run of plain spaces counts as one.
- A word keeps its punctuation. It ends at a space, or after a hyphen or a dash, but not at a no-break space, a no-break hyphen or the minus sign in "-5". Marks that close a word stay with it even after a dash, as in “Wait—”. A soft hyphen ends a word, and is measured as a hyphen only at a line's end. Each Chinese or Japanese character is a word.
- "See it" goes to where a word overruns by the most pixels or, if none does in that finding, to where a heading takes the most lines. Ties go to the narrowest width, and then to the first heading. It scrolls the preview to that heading, and the preview tints every heading that doesn't fit.
- There's no remedy by ratio if no step of 0.005 from your own ratio fits, down to 1, even if exactly 1 would. There's none by steps if H6 would have to go below −3. With neither, there's advice.

A browser's own rule for words is longer, even in English. Where the two differ, the marks and the tints follow the rule above, and the preview draws what the CSS would. These are the limits:

- Chromium may also end a line before an em dash, after a `?` or a `…` that has no space after it, and between `)` and `(`. A heading may then be marked though no letters are parted, or take fewer lines than its finding says.
- It doesn't end a line at every hyphen or dash. It keeps one with a `“`, `$` or `/` that follows it, for instance, and keeps an en dash that begins a word. So a heading with "$5-$10" in it may be drawn worse than the ruler says.
- Thai, Lao, Khmer and Burmese have no spaces between words, so a whole phrase counts as one. Korean words end only at spaces, though a browser may end a line at any syllable. Emoji count as letters. In Chinese and Japanese, a browser may set adjacent punctuation closer.
- Words are measured at 40 px and scaled. A font that changes its shapes with its size, as Apple's system font does, may be off by more than 1% in small headings.
- A heading is measured as it was typed, in the heading font and the full column. That's so even if it has inline code, your site shows it in capitals, or it's in a list or a quotation, so it can get a false "No trouble".

### Plain text and Markdown

- Text is Markdown if it has a `#` heading or front matter. There, a line that stands alone over `===` or `---` is a heading too.
- In other text, a short line with no closing punctuation, or with a question mark, is taken for a heading. That includes a web page that has no headings.
- A heading's closing `#`s go, if a space precedes them. A caption, or a Markdown picture on a line of its own, gets a placeholder.
- Front matter runs from a first line of `---` to the next such line, and its own first line begins with a word and a colon. It isn't shown. If the article has no H1, its `title:` becomes one, without enclosing quotation marks.
- Emphasis and links become plain words. A `*` or `_` with no partner in its block stays, and so does a lone backtick. A partner is the same mark, single or doubled, at the other end of some words. A line of nothing but such marks is a rule, and isn't shown.
- A backslash before ASCII punctuation gives that character, as itself. Numeric entities are read, and so are amp, lt, gt, quot, nbsp, ndash, mdash, hellip and copy. Other names, and numbers that are no printable character, stay as typed. Controls and invisible marks such as the soft hyphen aren't printable, but spaces are.
- A block of code is a web page's `<pre>`, or what's between fences of backticks or tildes. Fences and their labels aren't shown, and an unclosed fence runs to the end. In text that has front matter or a line marked as a Markdown heading, a block that's indented by four spaces is code too, unless that only nests it in a list.
- A block of code shows at the body's size, in the browser's monospace font as under the CSS, with its characters, indents and line breaks as typed. Inline code keeps its characters as well, but the preview leaves it in its line's font.
- `1)` marks an item as `1.` does, and is shown as `1.`, as the CSS has it. A number over 999 marks one only if a tab follows its mark, since it's likelier to be a year.
- An item is nested in the nearest item above it in its list that's indented less, and any other block ends the items that aren't indented less than it is. The preview indents nested items as the CSS does.

These are the limits, and the first two can give a false "No trouble":

- In plain text, a headline runs into the line right under it, and becomes body text, if it has 60 characters or more, or if that line begins in lower case. Put a blank line between them.
- Headings that were guessed in plain text become body text once the article has a `#` heading, as after you paste a web page into it.
- Markdown's tables, and marks inside a quotation, aren't read. A table's rows run together as a paragraph, and a `#` or a `-` after `>` is shown as typed, though a quotation's emphasis, links and escapes are read.
- An HTML comment, a reference link and a heading's `{#id}` are shown as typed, and a `#` heading inside a comment is a heading.
- An item's later paragraphs, and any heading, quotation or code in it, are drawn at the column's full width.

### Pasted web pages

- A web page's words are never read as Markdown, apart from a list's typed bullets and `1.`s. In the editor, a character that could be has backticks round it. So Markdown that's copied from a `<pre>` is one block of code.
- The exception is a paste that has only plain paragraphs, which may be Markdown from a document or a code editor. It's read as text, and has the words of the browser's plain text. Even then its backslashes and entities stay, unless it has a `#` heading or front matter, or a code editor's style.
- Words are parted by the tags and the `style` attributes in what's pasted: at a block, an item of a flex row or a grid, a picture, a button, and anything of over two characters that floats or is placed absolutely.
- No-break spaces stay between words, and anywhere in a heading. They go from a blank block, from the ends of any other, and after a typed bullet or number.
- A numbered list keeps its numbers, wherever it starts and even if it counts down. Letters and Roman numerals become plain numbers.
- Pictures are left out, though a caption gets its placeholder.

These limits can change a page's words, and so give a false finding or a false "No trouble":

- A heading is split into a heading for each `<div>` or `<p>` in it, and a caption is split in the same way. A bulleted item gets a bullet for each of its paragraphs.
- A `<br>` becomes a space, and so does a line break that a style makes. A heading may then take fewer lines than on your site.
- A heading's `<wbr>` is dropped, and text that's only for screen readers is kept.
- Words that only a margin, padding or generated content sets apart are joined. So are those whose style the browser didn't copy, as when your selection is all inside the row. A word that's made of several items of a row is parted.
- A no-break space that's alone in a bare `<span>`, beside another tag, is taken for an ordinary one, since some browsers copy an ordinary space like that. Markdown that's copied from a page, a document or a code editor has only the spaces of its plain text.
- A heading, or even a word that's copied from one, is pasted as a heading on a line of its own. So pasting a headline over the words of your own leaves your `#` as a paragraph.

### Keeping your work

- Your design and your article outlast a reload. Copy link shares the design alone.
- An article that you replace or remove in one go is kept until you close the tab, and Earlier article brings it back. That includes selecting all of it in the editor and then pasting, typing, cutting or deleting. Ordinary edits to a part of it add no earlier article.
- In the editor, Ctrl+Z only gives a text that the editor has had. It goes back no further than the last change that the page made itself, such as Clear, or a web page that was "Pasted as Markdown". Earlier article undoes those.

These limits can cost you work:

- An article or a design that you replace in a second tab is replaced in the first too. Only the second tab can bring it back, until it's closed.
- A preset replaces your design without asking, and after a reload Undo can't bring it back.
- Outside the editor, Ctrl+Z takes back your last change to the design, even just after a paste. In a number field that you haven't typed in, it may take back your typing in the editor.
- If you paste over all of an article that ends in a line break, as the sample does, and press Ctrl+Z and then Redo, Chromium leaves the editor empty, as it does any text box. Earlier article has both texts.
- Dragging a heading's step past others and back leaves them moved, until you press Undo.

### The exported CSS

- It gives sizes and Largest H1 in rem, so they follow a reader's own text size. It needs CSS's `:has()` and `lh`, and the grid needs `round()`.
- It gives headings, paragraphs, lists, quotations and captioned figures the preview's spacing and text widths, with the grid on or off. Only the space above the first block may differ. A quotation gets the preview's bar and italics too, so that its lines break in the same places.
- It sets a table's caption as a caption, as the preview does. That's as wide as its table, so its lines match the preview's only if the table fills the column.
- If a list's item holds a heading or a figure's caption, the CSS keeps its marker to twice the size of the smallest heading or caption. A larger one could push the item off the grid.
- Nested lists, blocks of code and horizontal rules keep the grid, with a paragraph's space below them. A block of code has the body's size, and its long lines wrap.
- Inline code, small print, bold, italics, subscripts and superscripts don't make a line taller. For that, your page has to begin with `<!doctype html>`. As a block, or in a flex row or a grid, one of them gets a line for its own size, which is on the grid.
- Ruby and formulas keep the minimum, and may make a line taller.

These are its limits:

- The page's sizes assume that your site leaves the root's text at 16 px, and that nothing round the article takes up any width. Otherwise "No trouble" may be false.
- The heights of your pictures and tables are up to you. The CSS doesn't snap them, so the text after one is on the grid only if its height is a whole number of units.
- A flex row or a grid keeps the grid only while its small print, code, bold and italics don't wrap. CSS can't tell that a row has made blocks of them, so only their first lines get a full height. Later lines of small print or code overprint, and those of bold or italics are off the grid. Give such an item `line-height: inherit`. Do the same if one of those tags is itself the row, and holds bare text.
- A row that aligns different fonts or sizes by their baselines may be a pixel off the grid.
- A browser's lengths can differ from the table's in two known ways, neither of which breaks the headings' order, the minimum or the grid. Chromium sets no text larger than 10,000 px, though the page allows a design that asks for 10,240. And its floats have about seven digits, so a length that close to where snapping changes direction may go to the neighboring unit.

## The code

    stet prove --thorough
    stet test --thorough --scripts    # needs Chromium and Python 3
    stet release                      # writes the site to site/dist

site/src/rules has the types and the sums, with their claims, and no vars or views. Its lemmas are in proofs/. site/src/state has what the page remembers, and what it asks of the browser. site/src/views has the views, beside their styles and the page tests, which are filed by subject and share driving.tests.

- The lengths come from rules/scale and rules/rhythm, the findings from rules/trouble, and the CSS from rules/stylesheet.
- rules/remedies checks and offers what the searches in rules/remedies/ propose.
- rules/article reads an article, by line_marks, code_blocks, markdown_signs and plain_text.
- state/pasting decides where a paste goes. state/rich_paste reads a web page, parts its words by state/parting, and writes Markdown by block_writer, list_writer and line_writer.
- state/manuscript makes every change to the article, and rules/earlier_articles says what's kept.
- test/in_chromium.sh runs each file in test/chromium/checks, on the designs in test/chromium/cases.stet.

The page uses Stet's look, icons, panes and their divider, data_table, code_view, undo, tabs, menus, dialog, toasts, tooltips and shortcuts. These parts might have fitted, and were left:

- zoomable pans over a picture, but an article has to scroll, and to be seen at exactly its real size.
- range_slider lets its thumbs meet, and the two widths are exact breakpoints, which are easier to type.
- combobox is for lists to search, and the longest here has nine fonts.
