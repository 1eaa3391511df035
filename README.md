# Fluid Type Scale

A web page for designing a type scale. It previews your article at any screen width, and finds the widths where headings collapse together or lines grow too long. It's written in Stet, whose pages are experimental, and it has only been tried in Chromium.

1. Choose a base size and a ratio for a narrow screen and a wide one, and put the headings, the body and the captions on steps. Or start from a preset.
2. Paste your article anywhere on the page, from a web page, a document or Markdown.
3. Drag the ruler, or press Sweep. Each mark on the ruler has a finding that says where it's worst. For collapsed headings and long lines, there's usually a button that mends it.
4. Take away the Table, as Markdown or CSV, and the CSS.

Your design and your article stay in your browser. Copy link shares the design alone.

    stet run --watch                  # serves the page, and needs Node 22.15 or later
    stet prove --thorough
    stet test --thorough --scripts    # needs Chromium
    stet release                      # writes the site to site/dist

## The rules that it keeps

These are **proved** of the lengths that the page works out, for every design and every whole width from 200 to 3840 px:

- A higher heading is never smaller than a lower one.
- No text is smaller than the chosen minimum.
- With the baseline grid on, every line height, and the space above and below each block, is a whole number of grid units.
- A line height is never less than its text's size.

These are proved too:

- Moving a heading to another step takes along just those that it would have passed.
- The search for a kind of trouble returns every width in the chosen range that fails the check for it, and no other. The checks themselves are only tested, apart from this: two compared headings of the same size always count as collapsed.
- A remedy never changes your minimum, or what you count as trouble. That it clears its trouble across the whole range is checked on every call, and one that wouldn't isn't offered. Finding one is only tested, and it may bring on trouble of another kind, which the ruler then shows.

The proofs are about calls that return. The rest is **only tested**:

- That nothing panics, and that the sizes follow the ratio, on generated designs.
- That the exported CSS gives the same lengths as the page. test/css_in_browser.sh has Chromium work them out, for 14 designs at 225 widths each.
- That the exported CSS alone draws an article with the preview's lines, spacing and text widths, on the grid and no smaller than the minimum. The same script measures 100 generated articles for each design.
- What the preview, the ruler, the findings and the table show.
- Reading an article, measuring its font, saving, Undo and links.

## What was decided

- The minimum holds even with the grid off. The brief could be read either way.
- The grid snaps line heights and spacing to the nearest unit, but rounds a line up if it would be no taller than its text. It doesn't shift each font's baseline onto a grid line.
- Headings collapse where one is less than 15% larger than the next, from H1 to H4. A line is long above 80 characters, and short below 30. All of these are settings.
- A line's length is how many of your article's average characters fit in the column, in the body font as this browser draws it. A device with other fonts gets other numbers.
- The ruler and the findings cover the chosen range. You can preview beyond it, where the sizes stay level.
- In text that has no Markdown headings, a short line with no closing punctuation is taken for a heading. Emphasis and links become plain words, and a picture becomes a placeholder.
- A block of code shows as body text, with its characters, indents and line breaks as typed. It's a web page's `<pre>`, or what's between fences of backticks or tildes. Fences and their labels aren't shown, and an unclosed fence runs to the end. In text that has a line marked as a Markdown heading, a block that's indented by four spaces is code too, unless that only nests it in a list. Inline code keeps its characters as well.
- A numbered list from a web page keeps its numbers, wherever it starts and even if it counts down. Letters and Roman numerals become plain numbers. In typed text, a number over 999 marks an item only if a tab follows its full stop, since it's likelier to be a year.
- The CSS gives sizes in rem, so they follow a reader's own text size. The page assumes the usual 16 px, and that nothing round the article takes up any width. The rules need CSS's `:has()` and `lh`, and the grid needs `round()`.
- The CSS gives headings, paragraphs, lists, quotations and captioned figures the preview's spacing and text widths, with the grid on or off. Only the space above the first block may differ. A quotation gets the preview's bar and italics too, so that its lines break in the same places.
- Nested lists, blocks of code and horizontal rules keep the grid, with a paragraph's space below them. A block of code has the body's size, and its long lines wrap.
- Inline code, small print, bold, italics, subscripts and superscripts don't make a line taller. For that, your page has to begin with `<!doctype html>`, and if you display one of them as a block, give it a line height.
- **The heights of your pictures and tables are up to you.** The CSS doesn't snap them, so the text after one is on the grid only if its height is a whole number of units.

## The code

- site/src/rules has the types and the sums, with their claims. It has no vars or views.
- site/src/state has what the page remembers, and what it asks of the browser.
- site/src/views has the views, beside their styles and their page tests.

It uses Stet's look, icons, panes and their divider, data_table, code_view, undo, tabs, menus, dialog, toasts, tooltips and shortcuts. These parts might have fitted, and were left:

- zoomable pans over a picture, but an article has to scroll, and to be seen at exactly its real size.
- range_slider lets its thumbs meet, and the two widths are exact breakpoints, which are easier to type.
- combobox is for lists to search, and the longest here has nine fonts.
