# Fluid Type Scale

A web page for designing a type scale. It previews your article at any screen width, and finds the widths where headings collapse together or don't fit, or lines grow too long. It's written in Stet, whose pages are experimental, and it has only been tried in Chromium.

1. Choose a base size and a ratio for a narrow screen and a wide one, and put the headings, the body and the captions on steps. Or start from a preset. Largest H1 stops the headline growing.
2. Paste your article anywhere on the page, from a web page, a document or Markdown.
3. Drag the ruler, or press Sweep. Each mark on the ruler has a finding that says where it's worst. For headings and long lines, there's usually a button that mends it, with a warning of any trouble that it would bring on.
4. Take away the Table, as Markdown or CSV, and the CSS.

Your design and your article stay in your browser. Copy link shares the design alone. An article that you replace or remove in one go is kept until you close the tab, and Earlier article brings it back. That includes selecting all of it in the editor and then pasting, typing, cutting or deleting. Ordinary edits to a part of it add no earlier article.

In the editor, Ctrl+Z only gives a text that the editor has had. It goes back no further than the last change that the page made itself, such as Clear, or a web page that was "Pasted as Markdown". Earlier article undoes those.

    stet run --watch                  # serves the page, and needs Node 22.15 or later
    stet prove --thorough
    stet test --thorough --scripts    # needs Chromium and Python 3
    stet release                      # writes the site to site/dist

## The rules that it keeps

These are **proved** of the lengths that the page works out, for every design and every whole width from 200 to 3840 px:

- A higher heading is never smaller than a lower one, so no remedy makes it so.
- No text is smaller than the chosen minimum.
- A heading that the scale would make larger than Largest H1 is that size, or the minimum if that's larger. Largest H1 changes no other size.
- With the baseline grid on, every line height, and the space above and below each block, is a whole number of grid units.
- A line height is never less than its text's size.
- On each of the two screens, a step's size is the base times the ratio to the power of the step, to within 0.0053 px. Between them it follows a straight line, to within a millionth of a pixel, and beyond them it's level. Only the minimum and Largest H1 take a size off that line.
- Each line height and space is its text's size times the leading or gap that you chose for it. On the grid it's the nearest unit to that, and a tie goes up, as does anything within 0.00105 px of one. A line that would then be no taller than its text gets the first unit that's taller.
- A line's length is the most average characters of body text that fit both between the margins and in the widest column. Measuring that character is only tested.

These are proved of the findings. They take your article's headings, its words and their widths as given, since reading and measuring those is only tested. They also go by the full column, though a list or a quotation indents its text.

- The findings cover every width in the chosen range that has their trouble, and no other:
  - Lines are long where more characters of body text fit than your longest line, and short where your shortest doesn't fit. Captions and code aren't checked.
  - Headings collapse where a compared one exceeds the next by less than your gap, allowing 0.01255 px for rounding.
  - Headings don't fit where one of any level has a word wider than the column, or takes more than Heading lines when each line takes as many words as fit.
  - Text is held where the minimum changes any size, after Largest H1 is applied.
- Two compared headings of the same size always collapse. Two on different steps never do if both ratios give your gap, unless the minimum or Largest H1 changes one of them.
- Largest H1 changes no mark for lines or for held text, unless it's under the minimum.
- The headings that are picked for tinting are just those that don't fit at the previewed width.
- The levels that are listed as not compared are just those that your article has below Levels compared.
- "See it" names a width within its finding. That's where lines are longest or shortest, or where headings are closest, to a tenth of a percent. For held text and headings that don't fit, that it's the worst width is only tested.
- A word that's named as a finding's worst overruns by the most pixels there. A heading is named for its lines only if no word overruns, and then none takes more. That one is always named, and how ties are settled, are only tested.

These are proved of any remedy that's offered. That one is offered when it should be is only tested.

- It changes only the column, or only the ratios and the headings' steps. It never changes Largest H1.
- It clears its trouble across the whole range. That's checked on every call, and one that wouldn't isn't offered.
- Its warnings give exactly the widths that it would newly mark, for each kind of trouble.
- For a collapse, it raises each ratio only to the first step of 0.005, counted from your own ratio, that clears the collapse on that screen. Which headings it moves to other steps, and how far, is only tested.
- For long lines, it narrows the column only to the widest multiple of 10 px that your longest line would fill, wherever lines run long.
- For headings that don't fit, the remedy by ratio leaves the steps. It lowers each ratio only to the first step of 0.005 at which all headings fit on that screen.
- The remedy by steps leaves the ratios. It gives each level the highest step that it may have and that its headings fit on.

These are proved too:

- **No design can cause a panic** in working out its lengths, findings, remedies, chart, table or CSS, and the search for a remedy always ends. Nothing that's typed into a setting can cause one, and nor can decoding a link. A link or a saved design is checked against the settings' limits each time it's read.
- A setting takes just the numbers that are within its limits and its precision, and that keep the narrow screen narrower than the wide one. It changes nothing else in the design. Reading the number from what you typed is only tested.
- Emptying Largest H1 takes the limit off, and nothing else that's typed does.
- Moving a heading to another step takes along just those that it would have passed.

The proofs stop at the numbers. What's written or drawn from them is **only tested**, as is the rest:

- That the exported CSS gives the same lengths as the page, and keeps the headings in order, the text at the minimum or above, and line heights on the grid. test/in_chromium.sh has Chromium work them out from 200 to 3840 px: for 19 chosen designs at every 8 px, and for the presets and 360 generated designs at about 20 widths each, which include the ends of the range. Three of the chosen ones and 60 of the generated have a Largest H1, and one is also tried with a reader's text size of 20 px.
- That the exported CSS alone draws an article with the table's lines and spacing, on the grid and no smaller than the minimum. The same script measures some 2,600 generated articles, and holds ruby, formulas and form controls to the minimum.
- That the preview and the exported CSS put each line of a heading, paragraph, list, nested list, quotation, caption and block of code in the same place. The script compares them for the 19 designs, at six widths each.
- That the marks and the tints for headings that don't fit are what the preview draws, unless a line is within 1% of the column's width. The script compares them for 13 English headlines, in all nine fonts at 31 widths, and in the default font at the ends of each one's marks. A slow model checks the marks, the worst heading and both remedies on generated designs.
- What the preview, the ruler, the findings and the table show, what a remedy's button says, and the advice.
- That a row of one line, of small print, code, bold or italics, is on the grid and as tall as its text. The script tries each inline tag in eight kinds of row, for 23 designs at three widths.
- That a web page's heading has the words and spaces that it would have in Markdown. The script also holds the words of 600 generated blocks to those that Chromium draws apart.
- That a replaced article can be brought back, and that Ctrl+Z in the editor only gives texts that it has had.
- Reading an article, measuring its fonts, saving, Undo and links.
- That the views and reading an article don't panic.

A browser's lengths can differ from the table's in two known ways, neither of which breaks the headings' order, the minimum or the grid. Chromium sets no text larger than 10,000 px, though the largest design asks for 10,240. And its floats have about seven digits, so a length that close to where snapping changes direction may go to the neighboring unit.

## Largest H1

Largest H1 is a size from 20 to 400 px, with up to two decimals. Wherever the scale would make the H1 larger, the H1 is that size. Empty means no limit. It's empty by default, in the presets, and in designs and links from before it was added.

- Line heights, spacing, the findings, the remedies and their warnings all go by the limited sizes. Body text and captions aren't affected. The CSS gives the limit in rem.
- Reaching the limit isn't trouble, and no remedy changes it. If it's set and headings collapse with no remedy, the advice also suggests raising it.
- **A lower heading that would pass the limit stops there too,** since a higher heading is never smaller than a lower one. The two are then the same size, which is a collapse if they're compared.
- **The minimum outranks it,** since no text is smaller than the minimum. If Largest H1 is the lower of the two, every heading is at the minimum and is marked as held there, and the advice says why.

## Headings that don't fit

A heading of any level doesn't fit where it has a word that's wider than the column, or takes more lines than Heading lines. That's a setting from 1 to 10. It's 4 by default, and in designs and links from before it was added.

- Headings are measured in the heading font, bold, as this browser draws it. A line takes as many words as fit. An exact fit is a fit, and a space at a line's end takes no room.
- A word keeps its punctuation. It ends at a space, though not a no-break one, or after a hyphen or a dash. Each Chinese or Japanese character is a word.
- "See it" goes to where a word overruns by the most pixels or, if none does in that finding, to where a heading takes the most lines. Ties go to the narrowest width, and then to the first heading. It scrolls the preview to that heading, and the preview tints every heading that doesn't fit.
- The remedy **by ratio** lowers the ratio of each screen where a heading doesn't fit, by steps of 0.005, to the first at which all fit there. It never goes below 1.
- The remedy **by steps** gives each level, from H1 down, the highest step that's no higher than its own and at which its headings fit across the range. It stays below the level above it, or no higher if they shared a step. Body and captions stay put.
- Each is offered only if it clears this trouble across the whole range. With neither, there's advice. So there's none by ratio if no step of 0.005 from your own ratio fits, even if exactly 1 would, and none by steps if H6 would have to go below −3.

These details of a word follow the browser. A no-break hyphen ends no word, and nor does the minus sign in "-5". Marks that close a word stay with it even after a dash, as in “Wait—”. A soft hyphen ends a word, and is measured as a hyphen only at a line's end. A run of plain spaces counts as one.

**The limits of the word rule.** A browser's own rule is longer. Where the two differ, the marks and the tints follow the word rule, and the preview draws what the CSS would:

- Chromium may also end a line before an em dash, after a `?` or a `…` that has no space after it, and between `)` and `(`. A heading may then be marked though no letters are parted, or take fewer lines than its finding says.
- It doesn't end a line at every hyphen or dash. It keeps one with a `“`, `$` or `/` that follows it, for instance, and keeps an en dash that begins a word. So a heading with "$5-$10" in it may be drawn worse than the ruler says.
- Thai, Lao, Khmer and Burmese have no spaces between words, so a whole phrase counts as one. Korean words end only at spaces, though a browser may end a line at any syllable. Emoji count as letters. In Chinese and Japanese, a browser may set adjacent punctuation closer.
- Words are measured at 40 px and scaled. A font that changes its shapes with its size, as Apple's system font does, may be off by more than 1% in small headings. A device with other fonts gets other marks.

## Known limits

These can give a false "No trouble":

- In plain text, a headline runs into the line right under it, and becomes body text, if it has 60 characters or more, or if that line begins in lower case. Put a blank line between them.
- Headings that were guessed in plain text become body text once the article has a `#` heading, as after you paste a web page into it.
- A web page's heading is split into a heading for each `<div>` or `<p>` in it. A caption is split in the same way.
- A `<br>` becomes a space, and so does a line break that a style makes. A heading may then take fewer lines than on your site.
- A heading is measured in the heading font, as it was typed, in the full column. That's so even if it has inline code, your site shows it in capitals, or it's in a list or a quotation.
- Captions aren't checked for long lines.
- The sizes assume that your site leaves the root's text at 16 px.

These can cost you work:

- An article or a design that you replace in a second tab is replaced in the first too. Only the second tab can bring it back, until it's closed.
- A preset replaces your design without asking, and after a reload Undo can't bring it back.
- Outside the editor, Ctrl+Z takes back your last change to the design, even just after a paste. In a number field that you haven't typed in, it may take back your typing in the editor.
- If you paste over all of an article that ends in a line break, as the sample does, and press Ctrl+Z and then Redo, Chromium leaves the editor empty, as it does any text box. Earlier article has both texts.
- Dragging a heading's step past others and back leaves them moved, until you press Undo.

These can change a web page's words, and so give a false finding or miss one:

- Words are parted by the tags and the `style` attributes in what's pasted: at a block, an item of a flex row or a grid, a picture, a button, and anything of over two characters that floats or is placed absolutely. Words that only a margin, padding or generated content sets apart are joined. So are those whose style the browser didn't copy, as when your selection is all inside the row. A word that's made of several items of a row is parted. A page of only plain paragraphs has the words of the browser's plain text.
- A no-break space that's alone in a bare `<span>`, beside another tag, is taken for an ordinary one, since some browsers copy an ordinary space like that. Markdown that's copied from a page, a document or a code editor has only the spaces of its plain text.
- A heading's `<wbr>` is dropped, and text that's only for screen readers is kept.
- A bulleted item gets a bullet for each of its paragraphs.
- Pasting a web page's headline over the words of your own leaves your `#` as a paragraph.

In the CSS:

- **A flex row or a grid keeps the grid only while its small print, code, bold and italics don't wrap.** CSS can't tell that a row has made blocks of them, so only their first lines get a full height. Later lines of small print or code overprint, and those of bold or italics are off the grid. Give such an item `line-height: inherit`. Do the same if one of those tags is itself the row, and holds bare text.
- A row that aligns different fonts or sizes by their baselines may be a pixel off the grid.

## What was decided

- The minimum holds even with the grid off. The brief could be read either way.
- The grid snaps line heights and spacing to the nearest unit, but rounds a line up if it would be no taller than its text. It doesn't shift each font's baseline onto a grid line.
- Headings collapse where one is less than 15% larger than the next, from H1 to H4. A line is long above 80 characters, and short below 30. All of these are settings. A heading that's smaller than the body isn't marked.
- "No trouble" names the levels that were compared. If your article has deeper ones, the findings always say so, and a button raises Levels compared to its deepest. Undo takes that back.
- A remedy may bring on other trouble. Beside it are the kinds that it would bring on, each with the widths that would be newly marked. The button that raises Levels compared isn't a remedy, and has no warning.
- The word rule doesn't follow Chromium, even in English headings. The owner has decided that it stays as it is, and accepts the limits that are listed above.
- The presets keep their sizes, and all have Heading lines at 4. So in some fonts, Poster's H1 doesn't fit the sample article on the widest screens.
- The allowance of 0.01255 px for rounding stands, and no design is refused for Chromium's cap of 10,000 px.
- Replaced articles go when the tab closes.
- On every question in REVIEWS.md, the owner has decided that the page stays as it is.
- A line's length is how many of your article's average characters fit in the column, in the body font as this browser draws it. The average is over the first 8,000 bytes of body text, leaving out blocks of code. A device with other fonts gets other numbers.
- The ruler and the findings cover the chosen range. You can preview beyond it, where the sizes stay level.
- In text that isn't Markdown, a short line with no closing punctuation, or with a question mark, is taken for a heading. Emphasis and links become plain words. A caption, or a Markdown picture on a line of its own, gets a placeholder. A web page's other pictures are left out.
- Text is Markdown if it has a `#` heading or front matter. There, a line that stands alone over `===` or `---` is a heading too.
- A heading's closing `#`s go, if a space precedes them.
- Front matter runs from a first line of `---` to the next such line, and its own first line begins with a word and a colon. It isn't shown. If the article has no H1, its `title:` becomes one, without enclosing quotation marks.
- A `*` or `_` with no partner in its block stays, and so does a lone backtick. A partner is the same mark, single or doubled, at the other end of some words. A line of nothing but such marks is a rule, and isn't shown.
- A backslash before ASCII punctuation gives that character, as itself. Numeric entities are read, and so are amp, lt, gt, quot, nbsp, ndash, mdash, hellip and copy. Other names, and numbers that are no printable character, stay as typed. Controls and invisible marks such as the soft hyphen aren't printable, but spaces are.
- **Markdown's tables, and marks inside a quotation, aren't read.** A table's rows run together as a paragraph, and a `#` or a `-` after `>` is shown as typed, though a quotation's emphasis, links and escapes are read. Markdown that's copied from a web page's `<pre>` is one block of code.
- A web page's words are never read as Markdown, apart from a list's typed bullets and `1.`s. In the editor, a character that could be has backticks round it. The exception is a paste that has only plain paragraphs, which may be Markdown from a document or a code editor, and is read as text. Even then its backslashes and entities stay, unless it has a `#` heading or front matter, or a code editor's style.
- A web page's no-break spaces stay between its words, and anywhere in a heading. They go from a blank block, from the ends of any other, and after a typed bullet or number.
- A block of code shows at the body's size, in the browser's monospace font as under the CSS, with its characters, indents and line breaks as typed. It's a web page's `<pre>`, or what's between fences of backticks or tildes. Fences and their labels aren't shown, and an unclosed fence runs to the end. In text that has front matter or a line marked as a Markdown heading, a block that's indented by four spaces is code too, unless that only nests it in a list. Inline code keeps its characters as well, but the preview leaves it in its line's font.
- The preview indents nested items as the CSS does. In text, an item is nested in the nearest item above it in its list that's indented less, and any other block ends the items that aren't indented less than it is. An item's later paragraphs, and any heading, quotation or code in it, are still drawn at the column's full width.
- A numbered list from a web page keeps its numbers, wherever it starts and even if it counts down. Letters and Roman numerals become plain numbers. In typed text, `1)` marks an item as `1.` does, and is shown as `1.`, as the CSS has it. A number over 999 marks one only if a tab follows its mark, since it's likelier to be a year.
- The CSS gives sizes in rem, so they follow a reader's own text size. The page assumes the usual 16 px, and that nothing round the article takes up any width. The rules need CSS's `:has()` and `lh`, and the grid needs `round()`.
- The CSS gives headings, paragraphs, lists, quotations and captioned figures the preview's spacing and text widths, with the grid on or off. Only the space above the first block may differ. A quotation gets the preview's bar and italics too, so that its lines break in the same places.
- The CSS sets a table's caption as a caption, as the preview does. It's as wide as its table, so its lines match the preview's only if the table fills the column.
- If a list's item holds a heading or a figure's caption, the CSS keeps its marker to twice the size of the smallest heading or caption. A larger one could push the item off the grid.
- Nested lists, blocks of code and horizontal rules keep the grid, with a paragraph's space below them. A block of code has the body's size, and its long lines wrap.
- Inline code, small print, bold, italics, subscripts and superscripts don't make a line taller. For that, your page has to begin with `<!doctype html>`. As a block, or in a flex row or a grid, one of them gets a line for its own size, which is on the grid.
- Ruby and formulas keep the minimum, and may make a line taller.
- **The heights of your pictures and tables are up to you.** The CSS doesn't snap them, so the text after one is on the grid only if its height is a whole number of units.

## The code

- site/src/rules has the types and the sums, with their claims. It has no vars or views. The lemmas are in its proofs folder.
- site/src/state has what the page remembers, and what it asks of the browser.
- site/src/views has the views, beside their styles and their page tests.

It uses Stet's look, icons, panes and their divider, data_table, code_view, undo, tabs, menus, dialog, toasts, tooltips and shortcuts. These parts might have fitted, and were left:

- zoomable pans over a picture, but an article has to scroll, and to be seen at exactly its real size.
- range_slider lets its thumbs meet, and the two widths are exact breakpoints, which are easier to type.
- combobox is for lists to search, and the longest here has nine fonts.
