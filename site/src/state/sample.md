# The Long Way Back to the Margin

## How a reader finds the next line

Reading feels like gliding, but the eye moves in hops. It lands on a word, takes in a few letters on either side, and jumps again. At the end of each line comes the longest jump of all, back across the page to a place that it has never seen. When the line is short, the landing is easy. When it runs on and on, the eye comes down a row too high, and reads the same words twice.

### Sizes are signposts

#### What a phone leaves out

On a wide screen a title can tower over the page, and nobody wonders which heading belongs to which. A phone has no such room. Each size gives a little ground, the steps between them shrink, and soon a chapter looks just like a footnote that got above itself.

![Eight sizes from one ratio. Each is a fixed multiple of the one below, as the notes of a scale are.](scale.png)

## An old problem in a new frame

Printers settled these things once for each book, because paper stays the size that it was cut. A web page is cut again for every reader, so its designer has to choose a rule and trust it at widths that she will never look at.

> A page is right when nobody notices that it could have been otherwise.

### Three things to check

1. Each heading is plainly larger than the one beneath it.
2. A line holds enough words for a phrase, and few enough to find the way back.
3. The smallest caption can be read at arm’s length.

#### The widths in between

The phone gets tested, and so does the laptop. Trouble tends to wait between them, on a tablet held upright or in a window dragged to half the screen, where the column has reached its full width and the letters have yet to catch up.
