// Text is Markdown if it has front matter or a `#` heading. Three choices rest on that, and each
// counts a different set of lines as headings.
import ./code_blocks { Part }
import ./front_matter { FrontMatter }
import ./line_marks { is_heading, is_indented }

// Whether the article's marks are trusted, so that nothing is guessed. A `#` in a block of code is
// only a comment, and doesn't count.
pub fn is_markdown(front: FrontMatter?, parts: [Part]) -> Bool {
  front is not none or parts.any(part => part is :line(line, _) and is_heading(line))
}

// Plain text indents its paragraphs and lists, so only Markdown's indents mean code. This is asked
// in order to find the code, so a `#` on any line counts, unless the whole article was indented.
pub fn indents_mean_code(front: FrontMatter?, lines: [Str]) -> Bool {
  front is not none
    or (lines.any(line => is_heading(line.trim()))
      and not lines.all(line => line.is_blank() or is_indented(line)))
}

// Whether the paragraphs that were copied from a page or a document are really Markdown's source.
// That changes what their backslashes and entities mean, so only a `#` at the margin counts.
pub fn looks_like_source(text: Str) -> Bool {
  lines = text.lines()
  front_matter.read(lines) is not none or lines.any(is_heading)
}
